// These tests run the real server beside an empty database, on a simulated network and clock.
import error
import sim
import sql
import tasks
import server/access_test { Customer }
import server/db { Db }
import server/request_search
import server/row
import server/scenarios { Reply, wait }
import server/test_db
import ./client {
  add_account, add_line, add_lot, add_tested_lot, breeder, change_line, created, enter,
  fill_multiplication, fill_site, harvest, plan_of, post_sample, record_test, set_season, stock_of,
}
import ./history
import ./scenes/names { expect_no_stray_space }
import ./scenes/setup {
  add_growing_line, add_line_to_sample, add_short_line, add_sown_line, add_trial, sow,
}

with main

// ## Filling packets

test "the database itself refuses part of a site, and an overdrawn lot" {
  with_server(() => {
    line = add_short_line()
    _ = created(fill_site(breeder(), plan_of(line), 0))
    with db.Pool = db.new_pool(), Db = test_db.of_scene() {
      expect db.transaction(
        tx => tx.execute("delete from {access.scoops()} where packet = 2")
      ) fails error.Error { status: 409, .. }
      expect db.transaction(
        tx => tx.execute("update {access.scoops()} set seeds = 201 where lot_id = 1")
      ) fails error.Error { status: 409, .. }
    }

    expect stock_of(line).int_at("lots.0.seeds_left") == 288
  })
}

// ## The database's own checks

// Records one packet of line 1 as a faulty route might, with no plan. Each scoop is a lot and its
// seeds. Returns "saved", or why the database refused.
fn fill_unplanned(plants: Int, scoops: [(Int, Int)], site: Int? = none) -> Text {
  with db.Pool = db.new_pool(), Db = test_db.of_scene() {
    db.transaction(tx => {
      (now, trial) = (season.current(edit tx), site.map(_ => 1))
      id = row.required(tx.execute_one<Int>("""
        insert into {access.fillings()}
          (line_id, season, trial_id, site_id, plants_per_packet, plots, filled_by)
        values (1, {now}, {trial}, {site}, {plants}, 1, 1) returning id
        """))
      for (lot, seeds) in scoops {
        tx.execute("""
          insert into {access.scoops()} (filling_id, packet, lot_id, seeds)
          values ({id}, 1, {lot}, {seeds})
          """)
      }
    }) catch e {
      return "{e.detail()}"
    }
  }

  "saved"
}

test "the database refuses a packet that reaches the reserve by one seed" {
  with_server(() => {
    line = add_line("B-17", reserve: 51)
    lot = add_tested_lot(line, seeds: 268, percent: 90)
    _ = created(record_test(lot, sprouted: 100, on_day: "2026-10-01"))  // an older one
    _ = add_lot(line, seeds: 5000)
    _ = add_tested_lot(add_line("B-18"), seeds: 5000)

    // The 56 seeds that are left are 50 living.
    expect fill_unplanned(100, [(lot, 112)]).contains("filling_leaves_reserve")
    change_line(line, `{"reserve":50}`)
    expect fill_unplanned(100, [(lot, 112)]) == "saved"
    expect fill_unplanned(1, [(lot, 2)]).contains("filling_leaves_reserve")

    change_line(line, `{"assumed_germination_percent":1,"reserve":98}`)
    expect fill_unplanned(1, [(lot, 2)]) == "saved"
    expect fill_unplanned(1, [(lot, 2)]).contains("filling_leaves_reserve")
  })
}

test "the database doesn't count or pack a harvest until the next season" {
  with_server(() => {
    line = add_growing_line()
    lot = created(harvest(line, sow(line, plants: 40), seeds: 700))
    _ = created(record_test(lot, sprouted: 100))
    expect fill_unplanned(11, [(1, 11)]).contains("filling_leaves_reserve")
    expect fill_unplanned(11, [(lot, 11)]).contains("packets_give_their_plants")

    expect set_season(2).status() == 200
    expect fill_unplanned(11, [(1, 11)]) == "saved" and fill_unplanned(11, [(lot, 11)]) == "saved"
  })
}

test "the database refuses a packet that's short, too full, or from another line" {
  with_server(() => {
    line = add_line("B-17")
    (good, poor) = (add_tested_lot(line, 500, percent: 90), add_tested_lot(line, 500, percent: 50))
    other = add_tested_lot(add_line("B-18"), seeds: 500)
    wrong: List<List<(Int, Int)>> = [
      [],
      [(good, 55)],
      [(good, 57)],
      [(good, 44), (poor, 21)],
      [(other, 50)],
    ]
    for scoops in wrong {
      expect fill_unplanned(50, scoops).contains("packets_give_their_plants")
    }

    expect fill_unplanned(50, [(good, 44), (poor, 22)]) == "saved"
  })
}

test "the database keeps a recorded packet from being changed" {
  with_server(() => {
    line = add_line("B-17", reserve: 100)
    lots = List.filled_by(3, _ => add_tested_lot(line, seeds: 100))
    expect fill_unplanned(50, [(lots[0], 30), (lots[1], 20)]) == "saved"
    wait(1s)

    with db.Pool = db.new_pool(), Db = test_db.of_scene() {
      (fillings, scoops) = (access.fillings(), access.scoops())
      expect db.transaction(tx => tx.execute("update {scoops} set seeds = 100")) fails error.Error {
        status: 409,
        ..,
      }

      expect db.transaction(
        tx => tx.execute("delete from {scoops} where seeds = 20")
      ) fails error.Error { status: 409, .. }
      expect db.transaction(
        tx => tx.execute(
          "insert into {scoops} (filling_id, packet, lot_id, seeds) values (1, 1, 3, 100)"
        )
      ) fails error.Error { status: 409, .. }
      expect db.transaction(
        tx => tx.execute("update {fillings} set plants_per_packet = 60")
      ) fails error.Error { status: 409, .. }
    }

    expect stock_of(line).int_at("living") == 250
    expect breeder().delete("/fillings/1").status() == 204
    expect stock_of(line).int_at("living") == 300
  })
}

// Each of these packets is right for its plants, and leaves the reserve.
test "the database refuses a new filling for part of a site, or from an overdrawn lot" {
  with_server(() => {
    line = add_short_line()
    _ = add_tested_lot(line, seeds: 5000)
    expect fill_unplanned(450, [(1, 500)]).contains("more seeds than the lot has")
    expect fill_unplanned(50, [(1, 56)], site: 1).contains("its trial's season and plots")
  })
}

test "the database lets only one of several packets have the last seed beyond the reserve" {
  with_server(() => {
    line = add_line("B-17", reserve: 250)
    lots = List.filled_by(3, _ => add_tested_lot(line, seeds: 100))
    verdicts = tasks.map_index(3, at => fill_unplanned(50, [(lots[at], 50)]))
    expect verdicts.count(verdict => verdict == "saved") == 1
    expect verdicts.count(verdict => verdict.contains("filling_leaves_reserve")) == 2
    expect stock_of(line).int_at("living") == 250
  })
}

test "the database doesn't count sampled seed toward the reserve that a packet leaves" {
  with_server(() => {
    line = add_line("B-17", reserve: 50)
    lot = add_tested_lot(line, seeds: 200)
    _ = created(post_sample(lot, 100))
    expect fill_unplanned(51, [(lot, 51)]).contains("filling_leaves_reserve")
    expect fill_unplanned(50, [(lot, 50)]) == "saved"
  })
}

// Records a sample as a faulty route might. Returns "saved", or why the database refused.
fn sample_unchecked(lot: Int, seeds: Int) -> Text {
  with db.Pool = db.new_pool(), Db = test_db.of_scene() {
    db.transaction(tx => {
      now = season.current(edit tx)
      tx.execute("""
        insert into {access.samples()} (lot_id, recipient, seeds, season, grams)
        values ({lot}, 'Lab', {seeds}, {now}, 1)
        """)
    }) catch e {
      return "{e.detail()}"
    }
  }

  "saved"
}

// The shelf has 219 living seeds, and the harvest 1,000.
test "the database refuses a sample that overdraws its lot, or reaches the reserve by one seed" {
  with_server(() => {
    (line, sown) = add_sown_line()
    fresh = created(harvest(line, sown, seeds: 1000))
    _ = add_tested_lot(add_line("B-18"), seeds: 5000)
    expect sample_unchecked(fresh, 1001).contains("more seeds than the lot has")
    expect sample_unchecked(1, 200).contains("sample_leaves_reserve")
    expect sample_unchecked(1, 199) == "saved"

    change_line(line, `{"reserve":120}`)
    expect sample_unchecked(fresh, 901).contains("sample_leaves_reserve")
    expect sample_unchecked(fresh, 900) == "saved"
  })
}

test "the database keeps a recorded sample from being changed" {
  with_server(() => {
    (_, lot) = add_line_to_sample()
    _ = created(post_sample(lot, 25))
    with db.Pool = db.new_pool(), Db = test_db.of_scene() {
      expect db.transaction(
        tx => tx.execute("update {access.samples()} set seeds = 300")
      ) fails error.Error { status: 409, .. }
    }
  })
}

// ## Generated histories

test "two lines keep the rules through fillings, harvests, tests, samples and seasons" (
  steps: [history.Step; 16],
) {
  set_time_limit(2m)
  with_server(() => history.play(steps))
}

// ## Every route

// A line whose plan has a site to fill and seed to multiply.
fn add_busy_line(name: Str) -> Int {
  line = add_line(name, reserve: 10)
  change_line(line, `{"assumed_rate":10}`)
  _ = add_tested_lot(line, seeds: 400, percent: 90)
  add_trial(line, 1, ["A", "C"], priorities: [1, 3])
  add_trial(line, 2, ["B"], plants: 400, priorities: [2])
  line
}

fn undo(filled: Reply) {
  expect breeder().delete("/fillings/{created(filled)}").status() == 204
}

// Takes a line through each kind of record, so that generated requests have examples to start from.
fn set_up_program(name: Str) -> Customer {
  (chief, technician) = (add_account("{name} chief", "breeder"), add_account(name))

  // This line's packets are undone, so that they're accepted when a generated request sends them.
  waiting = add_busy_line("{name} 2")
  undo(fill_site(technician, plan_of(waiting), 0))
  trial = plan_of(waiting).int_at("later_sites.0.trial_id")
  expect breeder().delete("/trials/{trial}/lines/{waiting}").status() == 204
  expect enter(waiting, trial).status() == 204
  expect breeder().patch("/trials/{trial}", `{"plants_per_plot":390}`).status() == 200

  line = add_busy_line(name)
  _ = created(post_sample(stock_of(line).int_at("lots.0.id"), 2))
  _ = created(fill_site(technician, plan_of(line), 0))
  _ = created(harvest(line, created(fill_multiplication(plan_of(line))), seeds: 700))
  fillings = "/lines/{line}/fillings"
  _ = technician.get("{fillings}?after={technician.get("{fillings}?limit=1").text_at("next")}")
  undo(fill_multiplication(plan_of(waiting)))
  Customer {
    people: [chief, technician],
    refused: [(technician, "/accounts/*")],
    never_changes: [
      ([technician], "select id, name, role, token_hash::text from account"),
      ([technician], "select * from program"),
      ([technician], "select * from line"),
      ([technician], "select * from trial"),
      ([technician], "select * from site"),
      ([technician], "select * from entry"),
    ],
  }
}

test "no route lets a technician change what the breeder decides" {
  set_time_limit(5m)
  access_test.run(with_server, set_up_program, [:shared("/*")], read_rows: test_db.rows)
}

// Each search makes some 35,000 calls to Postgres, so all 128 of them take over 20 minutes.
type SearchSeed = sim.Seed where it < 12

// The search also finds routes that are added later, which `Naming` may not list.
fn with_names_checked(scene: fn()) {
  with_server(() => {
    scene()
    expect_no_stray_space()
  })
}

test "no sequence of requests makes the server fail" (seed_number: SearchSeed) {
  set_time_limit(5m)
  request_search.run(with_names_checked, seed_number, set_up_program, requests: 300)
}
