// A line's rate, which is the living seed harvested over the living seed sown.
import server/scenarios { move_clock }
import ../client {
  add_line, add_other_seed, breeder, change_line, created, harvest, plan_of, record_test,
  set_season, stock_of,
}
import ../growth
import ../history
import ../main { with_server }
import ./replies { lists_multiplication, rate_in, sites_in }
import ./setup { add_growing_line, add_perfect_line, add_trial, sow }

with main

const a_week_ago: Str = "2027-02-22"  // A scene begins on March 1.

// In 2027, a line has 59 plants and 1 extra one in the field, and seed for the first two of its six
// sites. Returns the line and those two multiplications.
fn add_twice_sown_line() -> (Int, Int, Int) {
  line = add_perfect_line([100])
  add_trial(line, 2028, ["A", "B"], plots: 3, plants: 200)
  most = sow(line, plants: 59)
  change_line(line, `{"harvest_margin_percent":2}`)
  single = sow(line, plants: 1)
  add_trial(line, 2028, ["C", "D", "E", "F"], plots: 3, plants: 200, priorities: [3, 4, 5, 6])
  (line, most, single)
}

// ## The living seed that was sown

test "a test that's entered after a multiplication's packet counts toward what was sown" {
  with_server(() => {
    line = add_perfect_line([1000])
    add_trial(line, 2028, ["A"], plots: 4, plants: 1000)
    first = sow(line, plants: 159)
    _ = created(record_test(1, sprouted: 50, on_day: a_week_ago))
    plan = plan_of(line)
    expect plan.int_at("available") == 370 and plan.int_at("incoming") == 1580
    expect plan.int_at("multiplication.packets.0.seeds") == 218

    recorded = breeder().get("/lines/{line}/fillings")
    expect recorded.int_at("items.0.scoops.0.seeds") == 159
    expect recorded.int_at("items.0.plants_per_packet") == 159

    second = sow(line, plants: 109)
    _ = (created(harvest(line, first, seeds: 1580)), created(harvest(line, second, seeds: 2180)))
    harvested = plan_of(line)
    expect harvested.int_at("incoming") == 3760 and rate_in(harvested) == "20.00 measured"
    expect sites_in(harvested, "later_sites") == "A"
  })
}

// The packet is recorded early, in the morning or late on March 1, in UTC.
test "a test that's dated over 30 days after the packet is put down to aging" {
  (day, incoming) = each(("2027-03-31", 1580), ("2027-04-01", 3180))
  shift = each(-9h, 0h, 14h + 55m)
  with_server(() => {
    line = add_perfect_line([1000])
    add_trial(line, 2028, ["A"], plots: 4, plants: 1000)
    move_clock(shift)
    _ = sow(line, plants: 159)
    move_clock(24h * 90)
    _ = created(record_test(1, sprouted: 50, on_day: day))
    expect plan_of(line).int_at("incoming") == incoming and plan_of(line).int_at("available") == 370
  })
}

test "a late test of a lot that packets have emptied needs its weight corrected first" {
  with_server(() => {
    line = add_perfect_line([27])
    add_trial(line, 2028, ["A"], plots: 1, plants: 530)
    _ = sow(line, plants: 27)
    expect plan_of(line).int_at("incoming") == 540 and sites_in(plan_of(line), "later_sites") == "A"
    expect record_test(1, sprouted: 10, tested: 20).status() == 409

    expect breeder().patch("/lots/1", `{"grams":1.88}`).int_at("seeds") == 47
    expect record_test(1, sprouted: 10, tested: 20).status() == 201
    plan = plan_of(line)
    expect plan.int_at("incoming") == 260
    expect plan.text_at("dropped_sites.0.reason") == "too_little_seed"
  })
}

test "each scoop goes by its own lot, and a packet with an unknown one counts as it was filled" {
  with_server(() => {
    line = add_perfect_line([100, 900])
    add_trial(line, 2028, ["A"], plots: 4, plants: 1000)
    expect plan_of(line).int_at("multiplication.packets.0.scoops.1.seeds") == 59
    _ = sow(line, plants: 159)
    _ = created(record_test(2, sprouted: 50, on_day: a_week_ago))
    expect plan_of(line).int_at("incoming") == 2580

    change_line(line, `{"assumed_germination_percent":90}`)
    expect plan_of(line).int_at("incoming") == 2380
    change_line(line, `{"assumed_germination_percent":null}`)
    expect plan_of(line).int_at("incoming") == 3180
  })
}

test "a packet can turn out to have more living seed than the heaviest lot has seeds" {
  with_server(() => {
    line = add_line("B-17")
    change_line(line, `{"assumed_germination_percent":100,"assumed_rate":2}`)
    heaviest = `{"grams":10000000,"thousand_seed_grams":0.01}`
    lots = List.filled_by(3, _ => created(breeder().post("/lines/{line}/lots", heaviest)))
    tests = lots.map(lot => created(record_test(lot, sprouted: 1, tested: 10_000)))
    sites = List.filled_by(250, at => "Site {at}")
    add_trial(line, 2, sites.map(name => name[..]), plots: 20, plants: 100_000)
    plants = plan_of(line).int_at("multiplication.plants")
    multiplication = sow(line, plants)

    for test in tests { expect breeder().delete("/tests/{test}").status() == 204 }
    expect plants > 200_000_000 and plan_of(line).int_at("incoming") == plants * 10_000 * 2

    _ = created(harvest(line, multiplication, seeds: 0))
    expect rate_in(plan_of(line)) == "0.00 measured"
  })
}

// The tests are dated from two days before the packet to 31 days after, and entered in any order.
test "the seed that was sown follows its lot's tests, by their dates" {
  line = each(history.Line.all)
  pause = each(history.Step.next_day, history.Step.next_month)
  (first_day, second_day, sprouted) = (each(0, 2, 3), each(1, 3), each(0, 4))
  with_server(() => history.play([
    :add_lot(line, 60),
    :fill_multiplication(line),
    :test_lot(line, 1, 6, first_day),
    pause,
    :test_lot(line, 1, sprouted, first_day),
    :test_lot(line, 1, 8, second_day),
    :harvest(line, 0, 200),
    :assume(line, 6, 5),
    :delete_test(line, 2),
    :next_season,
    :assume(line, 0, 5),
  ]))
}

// ## The living seed that was harvested

test "seed that ages in the store doesn't lower the line's rate" {
  with_server(() => {
    line = add_growing_line()
    lot = created(harvest(line, sow(line, plants: 40), seeds: 1000))
    _ = created(record_test(lot, sprouted: 80, on_day: "2025-10-01"))
    _ = created(record_test(lot, sprouted: 20))
    expect plan_of(line).json_at("rate") == "20.00" and plan_of(line).int_at("incoming") == 160
  })
}

test "a harvest's best test counts, whatever its date and whenever it's entered" {
  with_server(() => {
    line = add_growing_line()
    lot = created(harvest(line, sow(line, plants: 40), seeds: 1000))
    _ = created(record_test(lot, sprouted: 20))
    _ = created(record_test(lot, sprouted: 80, on_day: "2025-10-01"))  // entered late
    _ = created(record_test(lot, sprouted: 60, on_day: "2025-10-01"))
    expect plan_of(line).json_at("rate") == "20.00"
  })
}

test "a harvest's best test is by the share that sprouted, however close, and isn't an assumption" {
  with_server(() => {
    line = add_growing_line()
    change_line(line, `{"assumed_germination_percent":100}`)
    lot = created(harvest(line, sow(line, plants: 40), seeds: 40_000_000))
    for (sprouted, tested) in [
      (9997, 9999),
      (9998, 10_000),
      (4999, 5000),
      (9998, 9999),
      (9996, 9997),
    ] {
      _ = created(record_test(lot, sprouted, tested))
    }

    expect stock_of(line).int_at("lots.1.living_at_harvest") == 40_000_000 * 9998 / 9999
  })
}

test "seed that was dormant at its first test doesn't lower the line's rate" {
  with_server(() => {
    line = add_perfect_line([27])
    add_trial(line, 2028, ["A"], plots: 1, plants: 530)
    lot = created(harvest(line, sow(line, plants: 27), seeds: 800))
    _ = created(record_test(lot, sprouted: 0, tested: 20, on_day: "2027-02-01"))
    expect plan_of(line).json_at("rate") == "0.00"  // It counts as dead until it's retested.

    _ = created(record_test(lot, sprouted: 19, tested: 20, on_day: "2027-02-15"))
    expect stock_of(line).int_at("lots.1.living_at_harvest") == 760
    expect plan_of(line).int_at("incoming") == 722 and plan_of(line).json_at("rate") == "28.14"

    _ = created(record_test(lot, sprouted: 18, tested: 20))
    expect plan_of(line).int_at("incoming") == 666 and plan_of(line).json_at("rate") == "28.14"
  })
}

data DrawnTest { day: u8, sprouted: u8, dead: u8 }

test "however a harvest is tested, no test shows more living seed than it's credited with" (
  tests: [DrawnTest; 4],
) {
  with_server(() => {
    line = add_growing_line()
    lot = created(harvest(line, sow(line, plants: 40), seeds: 5000))
    var shown = List<Int>()
    for DrawnTest { day, sprouted, dead } in tests {
      tested = max(Int(sprouted) + dead, 1)
      _ = created(record_test(lot, sprouted, tested, "2027-02-1{day % 3}"))
      shown.push(5000 * Int(sprouted) / tested)

      stock = stock_of(line)
      credited = stock.int_at("lots.1.living_at_harvest")
      expect shown.has(credited) and shown.all(living => living <= credited)
      expect stock.int_at("lots.1.living") <= credited
      expect plan_of(line).json_at("rate") == "{growth.Rate.units(100 * credited / 40)}"
    }
  })
}

// ## What's left out

test "a failed crop counts against the line's rate, unless the breeder ignores its season" {
  with_server(() => {
    line = add_growing_line()
    _ = created(harvest(line, sow(line, plants: 40), seeds: 0))
    expect set_season(2).status() == 200
    expect breeder().patch("/trials/1", `{"season":4}`).status() == 200
    expect plan_of(line).json_at("rate") == "0.00" and plan_of(line).int_at("later_sites.size") == 0

    change_line(line, `{"ignored_seasons":[1]}`)
    plan = plan_of(line)
    expect plan.json_at("rate") == "10.00" and plan.int_at("multiplication.plants") == 4
  })
}

test "a multiplication of dead seed is expected to give nothing, and is left out of the rate" {
  with_server(() => {
    line = add_perfect_line([1000])
    add_trial(line, 2028, ["A"], plots: 4, plants: 1000)
    multiplication = sow(line, plants: 159)
    _ = created(record_test(1, sprouted: 0, on_day: a_week_ago))
    expect plan_of(line).int_at("incoming") == 0
    expect plan_of(line).text_at("dropped_sites.0.reason") == "too_little_seed"

    _ = created(harvest(line, multiplication, seeds: 100))
    expect plan_of(line).int_at("incoming") == 100 and rate_in(plan_of(line)) == "20.00 assumed"
  })
}

test "a harvest of over a million living seeds for each one sown is left out of the rate" {
  (seeds, rate) = each((1_000_000, "1000000.00 measured"), (1_000_001, "20.00 assumed"))
  with_server(() => {
    line = add_perfect_line([1000])
    add_trial(line, 2028, ["A"], plots: 4, plants: 1000)
    _ = created(harvest(line, sow(line, plants: 159), seeds))
    _ = created(record_test(1, sprouted: 1, on_day: a_week_ago))
    expect plan_of(line).int_at("incoming") == seeds and rate_in(plan_of(line)) == rate
  })
}

test "a multiplication of dead seed holds up its season's rate until it's harvested, and no longer" {
  with_server(() => {
    line = add_perfect_line([1000])
    add_trial(line, 2028, ["A"], plots: 4, plants: 1000)
    dead = sow(line, plants: 159)
    _ = created(record_test(1, sprouted: 0, on_day: a_week_ago))
    _ = add_other_seed(line, seeds: 1000)
    _ = created(harvest(line, sow(line, plants: 159), seeds: 2385))
    expect plan_of(line).int_at("incoming") == 2385 and rate_in(plan_of(line)) == "20.00 assumed"

    _ = created(harvest(line, dead, seeds: 100))
    expect plan_of(line).int_at("incoming") == 2485 and rate_in(plan_of(line)) == "15.00 measured"
  })
}

// ## A rate waits for the whole season

test "one plant's harvest doesn't set the rate for those that are still standing" {
  with_server(() => {
    (line, most, single) = add_twice_sown_line()
    _ = created(harvest(line, single, seeds: 65))
    plan = plan_of(line)
    expect plan.int_at("incoming") == 1245 and rate_in(plan) == "20.00 assumed"
    expect not lists_multiplication(plan) and sites_in(plan, "later_sites") == "A B"

    _ = created(harvest(line, most, seeds: 1180))
    expect rate_in(plan_of(line)) == "20.75 measured"
    expect sites_in(plan_of(line), "later_sites") == "A B"
  })
}

test "a season's harvests stop waiting once the rest is undone, or the season is over" {
  is_undone = each(true, false)
  with_server(() => {
    (line, most, single) = add_twice_sown_line()
    _ = created(harvest(line, single, seeds: 65))
    expect rate_in(plan_of(line)) == "20.00 assumed"

    if is_undone {
      expect breeder().delete("/fillings/{most}").status() == 204
    } else {
      expect set_season(2028).status() == 200
    }

    expect rate_in(plan_of(line)) == "65.00 measured"
  })
}

test "a rate also waits for a harvest whose living seed isn't known" {
  with_server(() => {
    (line, most, single) = add_twice_sown_line()
    change_line(line, `{"assumed_germination_percent":null}`)
    (small, large) = (created(harvest(line, single, 65)), created(harvest(line, most, 1180)))
    _ = created(record_test(small, sprouted: 10, tested: 10))
    expect rate_in(plan_of(line)) == "20.00 assumed" and plan_of(line).int_at("incoming") == 1235

    _ = created(record_test(large, sprouted: 10, tested: 10))
    expect rate_in(plan_of(line)) == "20.75 measured"
  })
}

// A higher margin lists a second multiplication, which is harvested before or after the first.
test "a rate follows two multiplications of a season, with or without an earlier season's" {
  (pick, germination, has_past) = (each(0, 1), each(0, 9), each(false, true))
  past: List<history.Step> = if has_past { [:grow_on(:second, 250, 9)] } else { [] }
  steps: List<history.Step> = [
    :add_lot(:second, 200),
    :add_site(0, 1, 3, 10),
    :fill_multiplication(:second),
    :set_margin(:second, 4, 3),
    :fill_multiplication(:second),
    :assume(:second, germination, 4),
    :harvest(:second, pick, 200),
    :test_lot(:second, 0, 9, 1),
    :harvest(:second, 1 - pick, 90),
    :test_lot(:second, 0, 7, 1),
    :delete_test(:second, 1),
    :next_season,
  ]

  with_server(() => history.play(past + steps))
}
