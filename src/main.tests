// Generated tests of the whole server. Each subject's own scenes are in a file of scenes/.
import sim
import server/access_test { Customer }
import server/request_search
import server/scenarios { Reply }
import server/test_db
import ./client {
  add_account, add_line, add_tested_lot, breeder, change_line, created, enter, fill_multiplication,
  fill_site, harvest, plan_of, post_sample, stock_of,
}
import ./history
import ./scenes/names { expect_no_stray_space }
import ./scenes/setup { add_trial }

with main

// ## Generated histories

test "two lines keep the rules through fillings, harvests, tests, samples and seasons" (
  steps: [history.Step; 16],
) {
  set_time_limit(2m)
  with_server(() => history.play(steps))
}

// ## Every route

// A line whose plan has a site to fill and seed to multiply.
fn add_busy_line(name: Str) -> Int {
  line = add_line(name, reserve: 10)
  change_line(line, `{"assumed_rate":10}`)
  _ = add_tested_lot(line, seeds: 400, percent: 90)
  add_trial(line, 1, ["A", "C"], priorities: [1, 3])
  add_trial(line, 2, ["B"], plants: 400, priorities: [2])
  line
}

fn undo(filled: Reply) {
  expect breeder().delete("/fillings/{created(filled)}").status() == 204
}

// Takes a line through each kind of record, so that generated requests have examples to start from.
fn set_up_program(name: Str) -> Customer {
  (chief, technician) = (add_account("{name} chief", "breeder"), add_account(name))

  // This line's packets are undone, so that they're accepted when a generated request sends them.
  waiting = add_busy_line("{name} 2")
  undo(fill_site(technician, plan_of(waiting), 0))
  trial = plan_of(waiting).int_at("later_sites.0.trial_id")
  expect breeder().delete("/trials/{trial}/lines/{waiting}").status() == 204
  expect enter(waiting, trial).status() == 204
  expect breeder().patch("/trials/{trial}", `{"plants_per_plot":390}`).status() == 200

  line = add_busy_line(name)
  _ = created(post_sample(stock_of(line).int_at("lots.0.id"), 2))
  _ = created(fill_site(technician, plan_of(line), 0))
  _ = created(harvest(line, created(fill_multiplication(plan_of(line))), seeds: 700))
  fillings = "/lines/{line}/fillings"
  _ = technician.get("{fillings}?after={technician.get("{fillings}?limit=1").text_at("next")}")
  undo(fill_multiplication(plan_of(waiting)))
  Customer {
    people: [chief, technician],
    refused: [(technician, "/accounts/*")],
    never_changes: [
      ([technician], "select id, name, role, token_hash::text from account"),
      ([technician], "select * from program"),
      ([technician], "select * from line"),
      ([technician], "select * from trial"),
      ([technician], "select * from site"),
      ([technician], "select * from entry"),
    ],
  }
}

test "no route lets a technician change what the breeder decides" {
  set_time_limit(5m)
  access_test.run(with_server, set_up_program, [:shared("/*")], read_rows: test_db.rows)
}

// Each search makes some 80,000 calls to Postgres, so all 128 of them take over 20 minutes.
type SearchSeed = sim.Seed where it < 12

// The search also finds routes that are added later, which `Naming` may not list.
fn with_names_checked(scene: fn()) {
  with_server(() => {
    scene()
    expect_no_stray_space()
  })
}

test "no sequence of requests makes the server fail" (seed_number: SearchSeed) {
  set_time_limit(5m)
  request_search.run(with_names_checked, seed_number, set_up_program, requests: 300)
}
