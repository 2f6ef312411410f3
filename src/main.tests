// These tests run the real server beside an empty database, on a simulated network and clock.
import error
import sim
import sql
import tasks
import server/access_test { Customer }
import server/db { Db }
import server/request_search
import server/row
import server/scenarios { Reply, anonymous, wait }
import server/test_db
import ./client {
  add_account, add_line, add_lot, add_tested_lot, breeder, change_line, created, enter,
  fill_multiplication, fill_site, harvest, plan_of, post_sample, record_test, samples_of,
  set_season, stock_of,
}
import ./history
import ./scenes/names { expect_no_stray_space }
import ./scenes/replies { expect_standing, sites_at_risk, sites_in }
import ./scenes/setup {
  add_growing_line, add_line_to_sample, add_short_line, add_sown_line, add_trial, sow,
}

with main

// ## Filling packets

test "the database itself refuses part of a site, and an overdrawn lot" {
  with_server(() => {
    line = add_short_line()
    _ = created(fill_site(breeder(), plan_of(line), 0))
    with db.Pool = db.new_pool(), Db = test_db.of_scene() {
      expect db.transaction(
        tx => tx.execute("delete from {access.scoops()} where packet = 2")
      ) fails error.Error { status: 409, .. }
      expect db.transaction(
        tx => tx.execute("update {access.scoops()} set seeds = 201 where lot_id = 1")
      ) fails error.Error { status: 409, .. }
    }

    expect stock_of(line).int_at("lots.0.seeds_left") == 288
  })
}

// ## Samples

test "a sample leaves its lot at once, but not its weight, and undoing it puts the seeds back" {
  with_server(() => {
    (line, lot) = add_line_to_sample()
    (tom, before) = (add_account("tom"), stock_of(line))
    sent = tom.post("/lots/{lot}/samples", `{"recipient":"Quality lab","seeds":25}`)
    expect sent.status() == 201
    expect sent.body
      == `{"id":1,"lot_id":1,"recipient":"Quality lab","seeds":25,"season":2027,"grams":1.000}`

    stock = stock_of(line)
    expect stock.int_at("lots.0.seeds_left") == 275 and stock.int_at("living") == 220
    expect stock.json_at("lots.0.grams") == "12.000"
    expect stock.int_at("lots.0.seeds_harvested") == 300
    expect_standing(line, available: 200, shortfall: 0)
    expect tom.get("/lines/{line}/samples").json_at("items") == "[{sent.body}]"

    expect tom.delete("/samples/1").status() == 204
    expect stock_of(line).body == before.body and before.int_at("lots.0.seeds_left") == 300
    expect_standing(line, available: 220, shortfall: 0)
    expect samples_of(line).json_at("items") == "[]"
    expect tom.delete("/samples/1").status() == 404
  })
}

test "a sample is weighed to the milligram above, and keeps that weight after a correction" {
  with_server(() => {
    (line, lot) = add_line_to_sample()
    weights = `{"grams":10,"thousand_seed_grams":3.333}`
    expect breeder().patch("/lots/{lot}", weights).status() == 200
    expect post_sample(lot, 7).json_at("grams") == "0.024"

    expect breeder().patch("/lots/{lot}", `{"thousand_seed_grams":5}`).status() == 200
    expect samples_of(line).json_at("items.0.grams") == "0.024"
  })
}

test "a sample can cost a site that isn't filled, until it's undone" {
  with_server(() => {
    (line, lot) = add_line_to_sample()
    add_trial(line, 2027, ["X", "Y"], plots: 2, plants: 40)
    before = plan_of(line)
    for site in 0..2 {
      packet = `{"seeds":50,"scoops":[{"lot_id":1,"seeds":50,"grams":2.000}]}`
      expect before.json_at("packet_list.{site}.packets") == "[{packet},{packet}]"
    }

    sample = created(post_sample(lot, 120))
    plan = plan_of(line)
    expect plan.json_at("packet_list") == "[{before.json_at("packet_list.0")}]"
    expect sites_in(plan, "dropped_sites") == "Y"
    expect plan.text_at("dropped_sites.0.reason") == "too_little_seed"
    expect fill_site(breeder(), before, 1).status() == 409

    expect breeder().delete("/samples/{sample}").status() == 204
    expect plan_of(line).body == before.body
  })
}

test "a sample of this season's harvest lowers what's incoming, and not the line's rate" {
  with_server(() => {
    (line, sown) = add_sown_line()
    fresh = created(harvest(line, sown, seeds: 1620))
    before = plan_of(line)
    expect before.int_at("incoming") == 1620 and sites_in(before, "later_sites") == "A B C"
    expect before.json_at("rate") == "20.00" and before.json_at("is_rate_measured") == "true"

    sample = created(post_sample(fresh, 100))
    plan = plan_of(line)
    expect plan.int_at("incoming") == 1520 and plan.json_at("rate") == "20.00"
    expect sites_in(plan, "later_sites") == "A B" and sites_in(plan, "dropped_sites") == "C"
    expect plan.text_at("dropped_sites.0.reason") == "too_little_seed"

    expect breeder().delete("/samples/{sample}").status() == 204
    expect plan_of(line).body == before.body
  })
}

// The 2,025 seeds are as many as the rate expects, if 80% sprout.
test "a sample takes its share of a harvest whose germination isn't known" {
  with_server(() => {
    (line, sown) = add_sown_line()
    _ = created(record_test(1, sprouted: 1, tested: 1))
    change_line(line, `{"assumed_germination_percent":null,"harvest_margin_percent":30}`)
    fresh = created(harvest(line, sown, seeds: 2025))
    before = plan_of(line)
    expect before.int_at("incoming") == 1620 and sites_in(before, "later_sites") == "A B C"
    expect sites_at_risk(before) == "C"

    _ = created(post_sample(fresh, 405))
    plan = plan_of(line)
    expect plan.int_at("incoming") == 1296 and sites_in(plan, "later_sites") == "A B"
    expect sites_at_risk(plan) == "B"

    change_line(line, `{"assumed_germination_percent":80}`)
    expect plan_of(line).int_at("incoming") == 1296 and plan_of(line).json_at("rate") == "20.00"
  })
}

test "a sample can't be undone once its season is over" {
  with_server(() => {
    (line, lot) = add_line_to_sample()
    sample = created(post_sample(lot, 25))
    expect set_season(2028).status() == 200
    expect breeder().delete("/samples/{sample}").status() == 409
    expect samples_of(line).int_at("items.0.season") == 2027
    expect stock_of(line).int_at("lots.0.seeds_left") == 275
  })
}

test "a line's samples come a page at a time, oldest first, from all of its lots and no others" {
  with_server(() => {
    (line, first) = add_line_to_sample()
    (second, other) = (add_lot(line, seeds: 300), add_lot(add_line("B-18"), seeds: 300))
    sent = [second, other, first, second].map(lot => post_sample(lot, 5).body)
    page = breeder().get("/lines/{line}/samples?limit=2")
    expect page.json_at("items") == "[{sent[0]},{sent[2]}]"
    expect breeder().get("/lines/{line}/samples?after={page.text_at("next")}").body
      == "\{\"items\":[{sent[3]}]}"

    expect samples_of(99).status() == 404
    expect anonymous().get("/lines/{line}/samples").status() == 401
    expect anonymous().delete("/samples/1").status() == 401
  })
}

test "a sample needs a token, a lot, a recipient and a whole number of seeds" {
  with_server(() => {
    (line, lot) = add_line_to_sample()
    path = "/lots/{lot}/samples"
    for seeds in ["0", "2.5", "1000001"] {
      expect breeder().post(path, "\{\"recipient\":\"Lab\",\"seeds\":{seeds}}").status() == 400
    }

    for recipient in ["", "Lab "] { expect post_sample(lot, 25, recipient).status() == 400 }
    expect post_sample(99, 25).status() == 404
    expect anonymous().post(path, `{"recipient":"Lab","seeds":25}`).status() == 401
    expect stock_of(line).int_at("lots.0.seeds_left") == 300
  })
}

test "a sample can empty a lot but not overdraw it, and its seeds can't be used again" {
  with_server(() => {
    (line, lot) = add_line_to_sample()
    _ = add_lot(line, seeds: 300)
    refused = post_sample(lot, 301)
    expect refused.status() == 409 and refused.text_at("code") == "too_few_seeds"
    _ = created(post_sample(lot, 300))

    expect record_test(lot, sprouted: 8, tested: 10).status() == 409
    expect breeder().patch("/lots/{lot}", `{"grams":11}`).status() == 409
    expect breeder().delete("/lots/{lot}").status() == 409
  })
}

test "the heaviest lot can be sampled whole, and no more" {
  with_server(() => {
    heaviest = `{"grams":10000000,"thousand_seed_grams":100000}`
    lot = created(breeder().post("/lines/{add_line("B-17")}/lots", heaviest))
    expect post_sample(lot, 1_000_000).status() == 409
    expect post_sample(lot, 100_000).json_at("grams") == "10000000.000"
  })
}

test "a sample never takes the reserve, even by one seed" {
  with_server(() => {
    (line, lot) = add_line_to_sample()
    refused = post_sample(lot, 276)  // The 24 seeds that are left are 19 living.
    expect refused.status() == 409 and refused.text_at("code") == "reserve"
    expect_standing(line, available: 220, shortfall: 0)

    _ = created(post_sample(lot, 275))
    expect_standing(line, available: 0, shortfall: 0)
    expect post_sample(lot, 1).status() == 409
  })
}

// The shelf has 219 living seeds.
test "this season's harvest can all be sampled, and doesn't free the reserve on the shelf" {
  with_server(() => {
    (line, sown) = add_sown_line()
    fresh = created(harvest(line, sown, seeds: 1620))
    expect post_sample(1, 200).status() == 409
    _ = (created(post_sample(1, 199)), created(post_sample(fresh, 1620)))
    expect_standing(line, available: 0, shortfall: 0)
  })
}

test "a line that's below its reserve only gives the harvest that won't be needed to make it up" {
  with_server(() => {
    (line, sown) = add_sown_line()
    fresh = created(harvest(line, sown, seeds: 1000))
    change_line(line, `{"reserve":250}`)
    expect post_sample(1, 1).status() == 409 and post_sample(fresh, 970).status() == 409
    _ = created(post_sample(fresh, 969))
    expect_standing(line, available: 0, shortfall: 31)

    expect set_season(2028).status() == 200
    expect_standing(line, available: 0, shortfall: 0)
  })
}

test "a lot with no known germination is only sampled if other lots hold the reserve" {
  with_server(() => {
    line = add_line("B-17", reserve: 20)
    untested = add_lot(line, seeds: 300)
    expect post_sample(untested, 300).status() == 409

    _ = add_tested_lot(line, seeds: 20)
    expect post_sample(untested, 300).status() == 201
  })
}

// Each of these takes more than half of what's beyond the reserve.
test "samples and packets at the same moment can't reach the reserve between them" {
  with_server(() => {
    (line, lot) = add_line_to_sample()
    other = add_lot(line, seeds: 300)
    change_line(line, `{"reserve":240}`)
    add_trial(line, 2027, ["A"], plants: 80)
    plan = plan_of(line)
    statuses = tasks.map_index(4, at => match at {
      0 => fill_site(breeder(), plan, 0).status()
      1 => post_sample(lot, 200).status()
      else => post_sample(other, 200).status()
    })

    expect statuses.sorted() == [201, 409, 409, 409]
    expect_standing(line, available: 80, shortfall: 0)
  })
}

test "a retry doesn't record a sample twice, even if a reply is lost" {
  with_server(() => {
    (line, lot) = add_line_to_sample()
    tom = add_account("tom").with_header("idempotency-key", "k")
    (path, body) = ("/lots/{lot}/samples", `{"recipient":"Lab","seeds":25}`)
    _ = simulate(only: [:lost_reply], () => tom.post(path, body))
    expect tom.post(path, body).status() == 201
    expect stock_of(line).int_at("lots.0.seeds_left") == 275
  })
}

// ## The database's own checks

// Records one packet of line 1 as a faulty route might, with no plan. Each scoop is a lot and its
// seeds. Returns "saved", or why the database refused.
fn fill_unplanned(plants: Int, scoops: [(Int, Int)], site: Int? = none) -> Text {
  with db.Pool = db.new_pool(), Db = test_db.of_scene() {
    db.transaction(tx => {
      (now, trial) = (season.current(edit tx), site.map(_ => 1))
      id = row.required(tx.execute_one<Int>("""
        insert into {access.fillings()}
          (line_id, season, trial_id, site_id, plants_per_packet, plots, filled_by)
        values (1, {now}, {trial}, {site}, {plants}, 1, 1) returning id
        """))
      for (lot, seeds) in scoops {
        tx.execute("""
          insert into {access.scoops()} (filling_id, packet, lot_id, seeds)
          values ({id}, 1, {lot}, {seeds})
          """)
      }
    }) catch e {
      return "{e.detail()}"
    }
  }

  "saved"
}

test "the database refuses a packet that reaches the reserve by one seed" {
  with_server(() => {
    line = add_line("B-17", reserve: 51)
    lot = add_tested_lot(line, seeds: 268, percent: 90)
    _ = created(record_test(lot, sprouted: 100, on_day: "2026-10-01"))  // an older one
    _ = add_lot(line, seeds: 5000)
    _ = add_tested_lot(add_line("B-18"), seeds: 5000)

    // The 56 seeds that are left are 50 living.
    expect fill_unplanned(100, [(lot, 112)]).contains("filling_leaves_reserve")
    change_line(line, `{"reserve":50}`)
    expect fill_unplanned(100, [(lot, 112)]) == "saved"
    expect fill_unplanned(1, [(lot, 2)]).contains("filling_leaves_reserve")

    change_line(line, `{"assumed_germination_percent":1,"reserve":98}`)
    expect fill_unplanned(1, [(lot, 2)]) == "saved"
    expect fill_unplanned(1, [(lot, 2)]).contains("filling_leaves_reserve")
  })
}

test "the database doesn't count or pack a harvest until the next season" {
  with_server(() => {
    line = add_growing_line()
    lot = created(harvest(line, sow(line, plants: 40), seeds: 700))
    _ = created(record_test(lot, sprouted: 100))
    expect fill_unplanned(11, [(1, 11)]).contains("filling_leaves_reserve")
    expect fill_unplanned(11, [(lot, 11)]).contains("packets_give_their_plants")

    expect set_season(2).status() == 200
    expect fill_unplanned(11, [(1, 11)]) == "saved" and fill_unplanned(11, [(lot, 11)]) == "saved"
  })
}

test "the database refuses a packet that's short, too full, or from another line" {
  with_server(() => {
    line = add_line("B-17")
    (good, poor) = (add_tested_lot(line, 500, percent: 90), add_tested_lot(line, 500, percent: 50))
    other = add_tested_lot(add_line("B-18"), seeds: 500)
    wrong: List<List<(Int, Int)>> = [
      [],
      [(good, 55)],
      [(good, 57)],
      [(good, 44), (poor, 21)],
      [(other, 50)],
    ]
    for scoops in wrong {
      expect fill_unplanned(50, scoops).contains("packets_give_their_plants")
    }

    expect fill_unplanned(50, [(good, 44), (poor, 22)]) == "saved"
  })
}

test "the database keeps a recorded packet from being changed" {
  with_server(() => {
    line = add_line("B-17", reserve: 100)
    lots = List.filled_by(3, _ => add_tested_lot(line, seeds: 100))
    expect fill_unplanned(50, [(lots[0], 30), (lots[1], 20)]) == "saved"
    wait(1s)

    with db.Pool = db.new_pool(), Db = test_db.of_scene() {
      (fillings, scoops) = (access.fillings(), access.scoops())
      expect db.transaction(tx => tx.execute("update {scoops} set seeds = 100")) fails error.Error {
        status: 409,
        ..,
      }

      expect db.transaction(
        tx => tx.execute("delete from {scoops} where seeds = 20")
      ) fails error.Error { status: 409, .. }
      expect db.transaction(
        tx => tx.execute(
          "insert into {scoops} (filling_id, packet, lot_id, seeds) values (1, 1, 3, 100)"
        )
      ) fails error.Error { status: 409, .. }
      expect db.transaction(
        tx => tx.execute("update {fillings} set plants_per_packet = 60")
      ) fails error.Error { status: 409, .. }
    }

    expect stock_of(line).int_at("living") == 250
    expect breeder().delete("/fillings/1").status() == 204
    expect stock_of(line).int_at("living") == 300
  })
}

// Each of these packets is right for its plants, and leaves the reserve.
test "the database refuses a new filling for part of a site, or from an overdrawn lot" {
  with_server(() => {
    line = add_short_line()
    _ = add_tested_lot(line, seeds: 5000)
    expect fill_unplanned(450, [(1, 500)]).contains("more seeds than the lot has")
    expect fill_unplanned(50, [(1, 56)], site: 1).contains("its trial's season and plots")
  })
}

test "the database lets only one of several packets have the last seed beyond the reserve" {
  with_server(() => {
    line = add_line("B-17", reserve: 250)
    lots = List.filled_by(3, _ => add_tested_lot(line, seeds: 100))
    verdicts = tasks.map_index(3, at => fill_unplanned(50, [(lots[at], 50)]))
    expect verdicts.count(verdict => verdict == "saved") == 1
    expect verdicts.count(verdict => verdict.contains("filling_leaves_reserve")) == 2
    expect stock_of(line).int_at("living") == 250
  })
}

test "the database doesn't count sampled seed toward the reserve that a packet leaves" {
  with_server(() => {
    line = add_line("B-17", reserve: 50)
    lot = add_tested_lot(line, seeds: 200)
    _ = created(post_sample(lot, 100))
    expect fill_unplanned(51, [(lot, 51)]).contains("filling_leaves_reserve")
    expect fill_unplanned(50, [(lot, 50)]) == "saved"
  })
}

// Records a sample as a faulty route might. Returns "saved", or why the database refused.
fn sample_unchecked(lot: Int, seeds: Int) -> Text {
  with db.Pool = db.new_pool(), Db = test_db.of_scene() {
    db.transaction(tx => {
      now = season.current(edit tx)
      tx.execute("""
        insert into {access.samples()} (lot_id, recipient, seeds, season, grams)
        values ({lot}, 'Lab', {seeds}, {now}, 1)
        """)
    }) catch e {
      return "{e.detail()}"
    }
  }

  "saved"
}

// The shelf has 219 living seeds, and the harvest 1,000.
test "the database refuses a sample that overdraws its lot, or reaches the reserve by one seed" {
  with_server(() => {
    (line, sown) = add_sown_line()
    fresh = created(harvest(line, sown, seeds: 1000))
    _ = add_tested_lot(add_line("B-18"), seeds: 5000)
    expect sample_unchecked(fresh, 1001).contains("more seeds than the lot has")
    expect sample_unchecked(1, 200).contains("sample_leaves_reserve")
    expect sample_unchecked(1, 199) == "saved"

    change_line(line, `{"reserve":120}`)
    expect sample_unchecked(fresh, 901).contains("sample_leaves_reserve")
    expect sample_unchecked(fresh, 900) == "saved"
  })
}

test "the database keeps a recorded sample from being changed" {
  with_server(() => {
    (_, lot) = add_line_to_sample()
    _ = created(post_sample(lot, 25))
    with db.Pool = db.new_pool(), Db = test_db.of_scene() {
      expect db.transaction(
        tx => tx.execute("update {access.samples()} set seeds = 300")
      ) fails error.Error { status: 409, .. }
    }
  })
}

// ## Generated histories

test "two lines keep the rules through fillings, harvests, tests, samples and seasons" (
  steps: [history.Step; 16],
) {
  set_time_limit(2m)
  with_server(() => history.play(steps))
}

test "samples follow a harvest through its test and the next season, whatever the reserve" {
  line = each(history.Line.all)
  (reserve, seeds) = (each(1, 10), each(0, 20, 250))
  with_server(() => history.play([
    :fill_multiplication(line),
    :harvest(line, 0, u8(seeds)),
    :set_reserve(line, reserve),
    :sample(line, 0, 6),
    :sample_all_that_can_go(line, 1),
    :test_lot(line, 0, 9, 1),
    :set_reserve(line, 10),
    :sample_all_that_can_go(line, 0),
    :undo_sample(line, 1),
    :next_season,
    :undo_sample(line, 0),
    :sample(line, 0, 0),
    :previous_season,
    :undo_sample(line, 0),
  ]))
}

// ## Every route

// A line whose plan has a site to fill and seed to multiply.
fn add_busy_line(name: Str) -> Int {
  line = add_line(name, reserve: 10)
  change_line(line, `{"assumed_rate":10}`)
  _ = add_tested_lot(line, seeds: 400, percent: 90)
  add_trial(line, 1, ["A", "C"], priorities: [1, 3])
  add_trial(line, 2, ["B"], plants: 400, priorities: [2])
  line
}

fn undo(filled: Reply) {
  expect breeder().delete("/fillings/{created(filled)}").status() == 204
}

// Takes a line through each kind of record, so that generated requests have examples to start from.
fn set_up_program(name: Str) -> Customer {
  (chief, technician) = (add_account("{name} chief", "breeder"), add_account(name))

  // This line's packets are undone, so that they're accepted when a generated request sends them.
  waiting = add_busy_line("{name} 2")
  undo(fill_site(technician, plan_of(waiting), 0))
  trial = plan_of(waiting).int_at("later_sites.0.trial_id")
  expect breeder().delete("/trials/{trial}/lines/{waiting}").status() == 204
  expect enter(waiting, trial).status() == 204
  expect breeder().patch("/trials/{trial}", `{"plants_per_plot":390}`).status() == 200

  line = add_busy_line(name)
  _ = created(post_sample(stock_of(line).int_at("lots.0.id"), 2))
  _ = created(fill_site(technician, plan_of(line), 0))
  _ = created(harvest(line, created(fill_multiplication(plan_of(line))), seeds: 700))
  fillings = "/lines/{line}/fillings"
  _ = technician.get("{fillings}?after={technician.get("{fillings}?limit=1").text_at("next")}")
  undo(fill_multiplication(plan_of(waiting)))
  Customer {
    people: [chief, technician],
    refused: [(technician, "/accounts/*")],
    never_changes: [
      ([technician], "select id, name, role, token_hash::text from account"),
      ([technician], "select * from program"),
      ([technician], "select * from line"),
      ([technician], "select * from trial"),
      ([technician], "select * from site"),
      ([technician], "select * from entry"),
    ],
  }
}

test "no route lets a technician change what the breeder decides" {
  set_time_limit(5m)
  access_test.run(with_server, set_up_program, [:shared("/*")], read_rows: test_db.rows)
}

// Each search makes some 35,000 calls to Postgres, so all 128 of them take over 20 minutes.
type SearchSeed = sim.Seed where it < 12

// The search also finds routes that are added later, which `Naming` may not list.
fn with_names_checked(scene: fn()) {
  with_server(() => {
    scene()
    expect_no_stray_space()
  })
}

test "no sequence of requests makes the server fail" (seed_number: SearchSeed) {
  set_time_limit(5m)
  request_search.run(with_names_checked, seed_number, set_up_program, requests: 300)
}
