// Samples of a lot, which are sent to a lab or a colleague.
import tasks
import server/scenarios { anonymous }
import ../client {
  add_account, add_line, add_lot, add_tested_lot, breeder, change_line, created, fill_site, harvest,
  plan_of, post_sample, record_test, samples_of, set_season, stock_of,
}
import ../history
import ../main { with_server }
import ./replies { expect_standing, sites_at_risk, sites_in }
import ./setup { add_line_to_sample, add_perfect_line, add_sown_line, add_trial }

with main

// ## Recording and undoing

test "a sample leaves its lot at once, but not its weight, and undoing it puts the seeds back" {
  with_server(() => {
    (line, lot) = add_line_to_sample()
    (tom, before) = (add_account("tom"), stock_of(line))
    sent = tom.post("/lots/{lot}/samples", `{"recipient":"Quality lab","seeds":25}`)
    expect sent.status() == 201
    expect sent.body
      == `{"id":1,"lot_id":1,"recipient":"Quality lab","seeds":25,"season":2027,"grams":1.000}`

    stock = stock_of(line)
    expect stock.int_at("lots.0.seeds_left") == 275 and stock.int_at("living") == 220
    expect stock.json_at("lots.0.grams") == "12.000"
    expect stock.int_at("lots.0.seeds_harvested") == 300
    expect_standing(line, available: 200, shortfall: 0)
    expect tom.get("/lines/{line}/samples").json_at("items") == "[{sent.body}]"

    expect tom.delete("/samples/1").status() == 204
    expect stock_of(line).body == before.body and before.int_at("lots.0.seeds_left") == 300
    expect_standing(line, available: 220, shortfall: 0)
    expect samples_of(line).json_at("items") == "[]"
    expect tom.delete("/samples/1").status() == 404
  })
}

test "a sample is weighed to the milligram above, and keeps that weight after a correction" {
  with_server(() => {
    (line, lot) = add_line_to_sample()
    weights = `{"grams":10,"thousand_seed_grams":3.333}`
    expect breeder().patch("/lots/{lot}", weights).status() == 200
    expect post_sample(lot, 7).json_at("grams") == "0.024"

    expect breeder().patch("/lots/{lot}", `{"thousand_seed_grams":5}`).status() == 200
    expect samples_of(line).json_at("items.0.grams") == "0.024"
  })
}

test "a sample needs a token, a lot, a recipient and a whole number of seeds" {
  with_server(() => {
    (line, lot) = add_line_to_sample()
    path = "/lots/{lot}/samples"
    for seeds in ["0", "2.5", "1000001"] {
      expect breeder().post(path, "\{\"recipient\":\"Lab\",\"seeds\":{seeds}}").status() == 400
    }

    for recipient in ["", "Lab "] { expect post_sample(lot, 25, recipient).status() == 400 }
    expect post_sample(99, 25).status() == 404
    expect anonymous().post(path, `{"recipient":"Lab","seeds":25}`).status() == 401
    expect stock_of(line).int_at("lots.0.seeds_left") == 300
  })
}

test "a retry doesn't record a sample twice, even if a reply is lost" {
  with_server(() => {
    (line, lot) = add_line_to_sample()
    tom = add_account("tom").with_header("idempotency-key", "k")
    (path, body) = ("/lots/{lot}/samples", `{"recipient":"Lab","seeds":25}`)
    _ = simulate(only: [:lost_reply], () => tom.post(path, body))
    expect tom.post(path, body).status() == 201
    expect stock_of(line).int_at("lots.0.seeds_left") == 275
  })
}

test "a sample can't be undone once its season is over" {
  with_server(() => {
    (line, lot) = add_line_to_sample()
    sample = created(post_sample(lot, 25))
    expect set_season(2028).status() == 200
    expect breeder().delete("/samples/{sample}").status() == 409
    expect samples_of(line).int_at("items.0.season") == 2027
    expect stock_of(line).int_at("lots.0.seeds_left") == 275
  })
}

test "a line's samples come a page at a time, oldest first, from all of its lots and no others" {
  with_server(() => {
    (line, first) = add_line_to_sample()
    (second, other) = (add_lot(line, seeds: 300), add_lot(add_line("B-18"), seeds: 300))
    sent = [second, other, first, second].map(lot => post_sample(lot, 5).body)
    page = breeder().get("/lines/{line}/samples?limit=2")
    expect page.json_at("items") == "[{sent[0]},{sent[2]}]"
    expect breeder().get("/lines/{line}/samples?after={page.text_at("next")}").body
      == "\{\"items\":[{sent[3]}]}"

    expect samples_of(99).status() == 404
    expect anonymous().get("/lines/{line}/samples").status() == 401
    expect anonymous().delete("/samples/1").status() == 401
  })
}

// ## What a sample costs the plan

test "a sample can cost a site that isn't filled, until it's undone" {
  with_server(() => {
    (line, lot) = add_line_to_sample()
    add_trial(line, 2027, ["X", "Y"], plots: 2, plants: 40)
    before = plan_of(line)
    for site in 0..2 {
      packet = `{"seeds":50,"scoops":[{"lot_id":1,"seeds":50,"grams":2.000}]}`
      expect before.json_at("packet_list.{site}.packets") == "[{packet},{packet}]"
    }

    sample = created(post_sample(lot, 120))
    plan = plan_of(line)
    expect plan.json_at("packet_list") == "[{before.json_at("packet_list.0")}]"
    expect sites_in(plan, "dropped_sites") == "Y"
    expect plan.text_at("dropped_sites.0.reason") == "too_little_seed"
    expect fill_site(breeder(), before, 1).status() == 409

    expect breeder().delete("/samples/{sample}").status() == 204
    expect plan_of(line).body == before.body
  })
}

test "a sample can cost the most important site, while a filled one keeps its packets" {
  with_server(() => {
    line = add_perfect_line([200])
    add_trial(line, 2027, ["A", "B"], plots: 2, plants: 50)
    _ = created(fill_site(breeder(), plan_of(line), 1))
    sample = created(post_sample(1, 1))
    plan = plan_of(line)
    expect plan.int_at("available") == 99 and sites_in(plan, "dropped_sites") == "A"
    expect plan.text_at("dropped_sites.0.reason") == "too_little_seed"
    expect breeder().get("/lines/{line}/fillings").int_at("items.0.site_id") == 2

    expect breeder().delete("/samples/{sample}").status() == 204
    expect sites_in(plan_of(line), "packet_list") == "A"
  })
}

test "a sample of this season's harvest lowers what's incoming, and not the line's rate" {
  with_server(() => {
    (line, multiplication) = add_sown_line()
    fresh = created(harvest(line, multiplication, seeds: 1620))
    before = plan_of(line)
    expect before.int_at("incoming") == 1620 and sites_in(before, "later_sites") == "A B C"
    expect before.json_at("rate") == "20.00" and before.json_at("is_rate_measured") == "true"

    sample = created(post_sample(fresh, 100))
    plan = plan_of(line)
    expect plan.int_at("incoming") == 1520 and plan.json_at("rate") == "20.00"
    expect sites_in(plan, "later_sites") == "A B" and sites_in(plan, "dropped_sites") == "C"
    expect plan.text_at("dropped_sites.0.reason") == "too_little_seed"

    expect breeder().delete("/samples/{sample}").status() == 204
    expect plan_of(line).body == before.body
  })
}

// The 2,025 seeds are as many as the rate expects, if 80% sprout.
test "a sample takes its share of a harvest whose germination isn't known" {
  with_server(() => {
    (line, multiplication) = add_sown_line()
    _ = created(record_test(1, sprouted: 1, tested: 1))
    change_line(line, `{"assumed_germination_percent":null,"harvest_margin_percent":30}`)
    fresh = created(harvest(line, multiplication, seeds: 2025))
    before = plan_of(line)
    expect before.int_at("incoming") == 1620 and sites_in(before, "later_sites") == "A B C"
    expect sites_at_risk(before) == "C"

    _ = created(post_sample(fresh, 405))
    plan = plan_of(line)
    expect plan.int_at("incoming") == 1296 and sites_in(plan, "later_sites") == "A B"
    expect sites_at_risk(plan) == "B"

    change_line(line, `{"assumed_germination_percent":80}`)
    expect plan_of(line).int_at("incoming") == 1296 and plan_of(line).json_at("rate") == "20.00"
  })
}

// ## What a sample can't take

test "a sample can empty a lot but not overdraw it, and its seeds can't be used again" {
  with_server(() => {
    (line, lot) = add_line_to_sample()
    _ = add_lot(line, seeds: 300)
    refused = post_sample(lot, 301)
    expect refused.status() == 409 and refused.text_at("code") == "too_few_seeds"
    _ = created(post_sample(lot, 300))

    expect record_test(lot, sprouted: 8, tested: 10).status() == 409
    expect breeder().patch("/lots/{lot}", `{"grams":11}`).status() == 409
    expect breeder().delete("/lots/{lot}").status() == 409
  })
}

test "the heaviest lot can be sampled whole, and no more" {
  with_server(() => {
    heaviest = `{"grams":10000000,"thousand_seed_grams":100000}`
    lot = created(breeder().post("/lines/{add_line("B-17")}/lots", heaviest))
    expect post_sample(lot, 1_000_000).status() == 409
    expect post_sample(lot, 100_000).json_at("grams") == "10000000.000"
  })
}

test "a sample never takes the reserve, even by one seed" {
  with_server(() => {
    (line, lot) = add_line_to_sample()
    refused = post_sample(lot, 276)  // The 24 seeds that are left are 19 living.
    expect refused.status() == 409 and refused.text_at("code") == "reserve"
    expect_standing(line, available: 220, shortfall: 0)

    _ = created(post_sample(lot, 275))
    expect_standing(line, available: 0, shortfall: 0)
    expect post_sample(lot, 1).status() == 409
  })
}

// The shelf has 219 living seeds.
test "this season's harvest can all be sampled, and doesn't free the reserve on the shelf" {
  with_server(() => {
    (line, multiplication) = add_sown_line()
    fresh = created(harvest(line, multiplication, seeds: 1620))
    expect post_sample(1, 200).status() == 409
    _ = (created(post_sample(1, 199)), created(post_sample(fresh, 1620)))
    expect_standing(line, available: 0, shortfall: 0)
  })
}

test "a line that's below its reserve only gives the harvest that won't be needed to make it up" {
  with_server(() => {
    (line, multiplication) = add_sown_line()
    fresh = created(harvest(line, multiplication, seeds: 1000))
    change_line(line, `{"reserve":250}`)
    expect post_sample(1, 1).status() == 409 and post_sample(fresh, 970).status() == 409
    _ = created(post_sample(fresh, 969))
    expect_standing(line, available: 0, shortfall: 31)

    expect set_season(2028).status() == 200
    expect_standing(line, available: 0, shortfall: 0)
  })
}

test "a lot with no known germination is only sampled if other lots hold the reserve" {
  with_server(() => {
    line = add_line("B-17", reserve: 20)
    untested = add_lot(line, seeds: 300)
    expect post_sample(untested, 300).status() == 409

    _ = add_tested_lot(line, seeds: 20)
    expect post_sample(untested, 300).status() == 201
  })
}

// Each of these takes more than half of what's beyond the reserve.
test "samples and packets at the same moment can't reach the reserve between them" {
  with_server(() => {
    (line, lot) = add_line_to_sample()
    other = add_lot(line, seeds: 300)
    change_line(line, `{"reserve":240}`)
    add_trial(line, 2027, ["A"], plants: 80)
    plan = plan_of(line)
    statuses = tasks.map_index(4, at => match at {
      0 => fill_site(breeder(), plan, 0).status()
      1 => post_sample(lot, 200).status()
      else => post_sample(other, 200).status()
    })

    expect statuses.sorted() == [201, 409, 409, 409]
    expect_standing(line, available: 80, shortfall: 0)
  })
}

test "samples follow a harvest through its test and the next season, whatever the reserve" {
  line = each(history.Line.all)
  (reserve, seeds) = (each(1, 10), each(0, 20, 250))
  with_server(() => history.play([
    :fill_multiplication(line),
    :harvest(line, 0, u8(seeds)),
    :set_reserve(line, reserve),
    :sample(line, 0, 6),
    :sample_all_that_can_go(line, 1),
    :test_lot(line, 0, 9, 1),
    :set_reserve(line, 10),
    :sample_all_that_can_go(line, 0),
    :undo_sample(line, 1),
    :next_season,
    :undo_sample(line, 0),
    :sample(line, 0, 0),
    :previous_season,
    :undo_sample(line, 0),
  ]))
}
