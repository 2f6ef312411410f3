// The database's own checks, which no route should be able to break.
import error
import sql { Statement }
import tasks
import server/db { Db }
import server/scenarios { wait }
import server/test_db
import ../access
import ../client {
  add_line, add_lot, add_tested_lot, breeder, change_line, created, fill_site, harvest, plan_of,
  post_sample, record_test, set_season, stock_of,
}
import ../main { with_server }
import ./setup { add_growing_line, add_line_to_sample, add_short_line, add_sown_line, sow }

with main

// The verdicts of the rules that have no message. They're compared whole, since one rule's name can
// begin with another's.
const broke_reserve: Str = "it broke the rule filling_leaves_reserve_after_samples"
const broke_plants: Str = "it broke the rule packets_give_their_plants"
const broke_sample_reserve: Str = "it broke the rule sample_leaves_reserve"

// Sends these in one transaction, as a faulty route might, with none of a handler's checks.
fn write_unchecked(statements: [Statement]) {
  with db.Pool = db.new_pool(), Db = test_db.of_scene() {
    db.transaction(tx => {
      for statement in statements { tx.execute(statement) }
    })
  }
}

// Returns "saved", or why the database refused.
fn verdict_on(statements: [Statement]) -> Text {
  write_unchecked(statements) catch e { return "{e.detail()}" }
  "saved"
}

// Records one packet of line 1, with no plan. Each scoop is a lot and its seeds.
fn fill_unplanned(plants: Int, scoops: [(Int, Int)], site: Int? = none) -> Text {
  trial = site.map(_ => 1)
  var statements = List<Statement>()
  statements.push("""
    insert into {access.fillings()}
      (line_id, season, trial_id, site_id, plants_per_packet, plots, filled_by)
    values (1, (select season from {access.program()}), {trial}, {site}, {plants}, 1, 1)
    """)
  for (lot, seeds) in scoops {
    statements.push("""
      insert into {access.scoops()} (filling_id, packet, lot_id, seeds)
      values (currval('filling_id_seq'), 1, {lot}, {seeds})
      """)
  }

  verdict_on(statements)
}

fn sample_unchecked(lot: Int, seeds: Int) -> Text {
  insert: Statement = """
    insert into {access.samples()} (lot_id, recipient, seeds, season, grams)
    values ({lot}, 'Lab', {seeds}, (select season from {access.program()}), 1)
    """
  verdict_on([insert])
}

fn expect_conflict(statement: Statement) {
  expect write_unchecked([statement]) fails error.Error { status: 409, .. }
}

// ## Packets

test "the database refuses a packet that reaches the reserve by one seed" {
  with_server(() => {
    line = add_line("B-17", reserve: 51)
    lot = add_tested_lot(line, seeds: 268, percent: 90)
    _ = created(record_test(lot, sprouted: 100, on_day: "2026-10-01"))  // an older one
    _ = add_lot(line, seeds: 5000)
    _ = add_tested_lot(add_line("B-18"), seeds: 5000)

    // The 56 seeds that are left are 50 living.
    expect fill_unplanned(100, [(lot, 112)]) == broke_reserve
    change_line(line, `{"reserve":50}`)
    expect fill_unplanned(100, [(lot, 112)]) == "saved"
    expect fill_unplanned(1, [(lot, 2)]) == broke_reserve

    change_line(line, `{"assumed_germination_percent":1,"reserve":98}`)
    expect fill_unplanned(1, [(lot, 2)]) == "saved"
    expect fill_unplanned(1, [(lot, 2)]) == broke_reserve
  })
}

test "the database doesn't count sampled seed toward the reserve that a packet leaves" {
  with_server(() => {
    line = add_line("B-17", reserve: 50)
    lot = add_tested_lot(line, seeds: 200)
    _ = created(post_sample(lot, 100))
    expect fill_unplanned(51, [(lot, 51)]) == broke_reserve
    expect fill_unplanned(50, [(lot, 50)]) == "saved"
  })
}

test "the database doesn't count or pack a harvest until the next season" {
  with_server(() => {
    line = add_growing_line()
    lot = created(harvest(line, sow(line, plants: 40), seeds: 700))
    _ = created(record_test(lot, sprouted: 100))
    expect fill_unplanned(11, [(1, 11)]) == broke_reserve
    expect fill_unplanned(11, [(lot, 11)]) == broke_plants

    expect set_season(2).status() == 200
    expect fill_unplanned(11, [(1, 11)]) == "saved" and fill_unplanned(11, [(lot, 11)]) == "saved"
  })
}

test "the database lets only one of several packets have the last seed beyond the reserve" {
  with_server(() => {
    line = add_line("B-17", reserve: 250)
    lots = List.filled_by(3, _ => add_tested_lot(line, seeds: 100))
    verdicts = tasks.map_index(3, at => fill_unplanned(50, [(lots[at], 50)]))
    expect verdicts.count(verdict => verdict == "saved") == 1
    expect verdicts.count(verdict => verdict == broke_reserve) == 2
    expect stock_of(line).int_at("living") == 250
  })
}

test "the database refuses a packet that's short, too full, or from another line" {
  with_server(() => {
    line = add_line("B-17")
    (good, poor) = (add_tested_lot(line, 500, percent: 90), add_tested_lot(line, 500, percent: 50))
    other = add_tested_lot(add_line("B-18"), seeds: 500)
    wrong: List<List<(Int, Int)>> = [
      [],
      [(good, 55)],
      [(good, 57)],
      [(good, 44), (poor, 21)],
      [(other, 50)],
    ]
    for scoops in wrong { expect fill_unplanned(50, scoops) == broke_plants }

    expect fill_unplanned(50, [(good, 44), (poor, 22)]) == "saved"
  })
}

// Each of these packets is right for its plants, and leaves the reserve.
test "the database refuses a new filling for part of a site, or from an overdrawn lot" {
  with_server(() => {
    line = add_short_line()
    _ = add_tested_lot(line, seeds: 5000)
    expect fill_unplanned(450, [(1, 500)]).contains("more seeds than the lot has")
    expect fill_unplanned(50, [(1, 56)], site: 1).contains("its trial's season and plots")
  })
}

test "the database itself refuses part of a site, and an overdrawn lot" {
  with_server(() => {
    line = add_short_line()
    _ = created(fill_site(breeder(), plan_of(line), 0))
    expect_conflict("delete from {access.scoops()} where packet = 2")
    expect_conflict("update {access.scoops()} set seeds = 201 where lot_id = 1")

    expect stock_of(line).int_at("lots.0.seeds_left") == 288
  })
}

test "the database keeps a recorded packet from being changed" {
  with_server(() => {
    line = add_line("B-17", reserve: 100)
    lots = List.filled_by(3, _ => add_tested_lot(line, seeds: 100))
    expect fill_unplanned(50, [(lots[0], 30), (lots[1], 20)]) == "saved"
    wait(1s)

    (fillings, scoops) = (access.fillings(), access.scoops())
    expect_conflict("update {scoops} set seeds = 100")
    expect_conflict("delete from {scoops} where seeds = 20")
    expect_conflict(
      "insert into {scoops} (filling_id, packet, lot_id, seeds) values (1, 1, 3, 100)"
    )
    expect_conflict("update {fillings} set plants_per_packet = 60")

    expect stock_of(line).int_at("living") == 250
    expect breeder().delete("/fillings/1").status() == 204
    expect stock_of(line).int_at("living") == 300
  })
}

// ## Samples

// The shelf has 219 living seeds, and the harvest 1,000.
test "the database refuses a sample that overdraws its lot, or reaches the reserve by one seed" {
  with_server(() => {
    (line, multiplication) = add_sown_line()
    fresh = created(harvest(line, multiplication, seeds: 1000))
    _ = add_tested_lot(add_line("B-18"), seeds: 5000)
    expect sample_unchecked(fresh, 1001).contains("more seeds than the lot has")
    expect sample_unchecked(1, 200) == broke_sample_reserve
    expect sample_unchecked(1, 199) == "saved"

    change_line(line, `{"reserve":120}`)
    expect sample_unchecked(fresh, 901) == broke_sample_reserve
    expect sample_unchecked(fresh, 900) == "saved"
  })
}

test "the database keeps a recorded sample from being changed" {
  with_server(() => {
    (_, lot) = add_line_to_sample()
    _ = created(post_sample(lot, 25))
    expect_conflict("update {access.samples()} set seeds = 300")
  })
}
