// The requests that tests send to a running server.
import json
import server/scenarios { Reply, TestClient, as_user }
import ./seed

pub const admin_token: Str = "the admin's token for tests"

pub fn with_token(name: Str, token: Str) -> TestClient {
  as_user(name).with_header("authorization", "Bearer {token}")
}

pub fn breeder() -> TestClient { with_token("breeder", admin_token) }

pub fn add_account(name: Str, role: Str = "technician") -> TestClient {
  id = created(
    breeder().post("/accounts", json.object().put("name", name).put("role", role).finish())
  )
  with_token(name, breeder().post("/accounts/{id}/token", "").text_at("token"))
}

pub fn created(reply: Reply) -> Int {
  expect reply.status() == 201
  reply.int_at("id")
}

pub fn add_line(name: Str, reserve: Int = 0) -> Int {
  created(
    breeder().post("/lines", json.object().put("name", name).put("reserve", reserve).finish())
  )
}

// A thousand of these seeds weigh 40 g.
pub fn weights_of(seeds: Int) -> json.Writer {
  json.object().put("grams", seed.Grams.units(seeds * 40)).put("thousand_seed_grams", 40)
}

pub fn post_lot(line: Int, take body: json.Writer) -> Reply {
  breeder().post("/lines/{line}/lots", body.finish())
}

pub fn add_lot(line: Int, seeds: Int) -> Int { created(post_lot(line, weights_of(seeds))) }

pub fn add_other_seed(line: Int, seeds: Int) -> Int {
  created(post_lot(line, weights_of(seeds).put("is_other_seed", true)))
}

pub fn record_test(
  lot: Int,
  sprouted: Int,
  tested: Int = 100,
  on_day: Str = "2027-03-01",
) -> Reply {
  body = json.object().put("tested_on", on_day).put("tested", tested).put("sprouted", sprouted)
  breeder().post("/lots/{lot}/tests", body.finish())
}

pub fn stock_of(line: Int) -> Reply { breeder().get("/lines/{line}/seed") }

pub fn set_season(number: Int) -> Reply {
  breeder().put("/season", json.object().put("season", number).finish())
}

pub fn post_trial(in_season: Int, replicates: Int = 2, plants: Int = 50) -> Reply {
  body = json.object().put("name", "Yield").put("season", in_season).put("replicates", replicates)
  breeder().post("/trials", body.put("plants_per_plot", plants).finish())
}

pub fn post_site(trial: Int, name: Str, priority: Int) -> Reply {
  body = json.object().put("name", name).put("priority", priority).finish()
  breeder().post("/trials/{trial}/sites", body)
}

pub fn enter(line: Int, trial: Int) -> Reply { breeder().put("/trials/{trial}/lines/{line}", "") }

// A lot that has this many seeds left after its test.
pub fn add_tested_lot(line: Int, seeds: Int, percent: Int = 100) -> Int {
  lot = add_lot(line, seeds + 100)
  _ = created(record_test(lot, sprouted: percent))
  lot
}

pub fn change_line(line: Int, body: Str) {
  expect breeder().patch("/lines/{line}", body).status() == 200
}

pub fn plan_of(line: Int) -> Reply { breeder().get("/lines/{line}/plan") }

// The request's body for the packets at this place in a plan, such as "packet_list.0".
fn packets_at(plan: Reply, place: Str) -> Text {
  "\{\"packets\":{plan.json_at("{place}.packets")}}"
}

pub fn fill_site(client: TestClient, plan: Reply, at: Int) -> Reply {
  (line, site) = (plan.int_at("line_id"), plan.int_at("packet_list.{at}.site_id"))
  client.post("/lines/{line}/sites/{site}/packets", packets_at(plan, "packet_list.{at}"))
}

pub fn fill_multiplication(plan: Reply) -> Reply {
  breeder()
    .post("/lines/{plan.int_at("line_id")}/multiplications", packets_at(plan, "multiplication"))
}

pub fn harvest(line: Int, multiplication: Int, seeds: Int) -> Reply {
  post_lot(line, weights_of(seeds).put("multiplication_id", multiplication))
}

pub fn post_sample(lot: Int, seeds: Int, recipient: Str = "Quality lab") -> Reply {
  body = json.object().put("recipient", recipient).put("seeds", seeds).finish()
  breeder().post("/lots/{lot}/samples", body)
}

pub fn samples_of(line: Int) -> Reply { breeder().get("/lines/{line}/samples") }
