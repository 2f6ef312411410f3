// A line's living seed: its germination tests, and how it stands against its reserve.
import tasks
import ../client {
  add_line, add_lot, breeder, change_line, created, fill_site, harvest, plan_of, record_test,
  set_season, stock_of, weights_of,
}
import ../main { with_server }
import ./replies { expect_standing }
import ./setup { add_perfect_line, add_sown_line, add_trial }

with main

// ## Living seed

test "living seed is what the tests leave, at each lot's latest germination" {
  with_server(() => {
    line = add_line("B-17", reserve: 500)
    (first, second) = (add_lot(line, seeds: 1200), add_lot(line, seeds: 28))
    latest = created(record_test(first, sprouted: 80))
    _ = created(record_test(first, sprouted: 95, on_day: "2026-10-01"))  // entered late
    _ = created(record_test(second, sprouted: 2, tested: 3))

    stock = stock_of(line)
    expect stock.int_at("lots.0.seeds_left") == 1000 and stock.int_at("lots.0.living") == 800
    expect stock.int_at("lots.1.seeds_left") == 25 and stock.int_at("lots.1.living") == 16
    expect stock.int_at("living") == 816 and stock.int_at("available") == 316
    expect breeder().get("/lots/{first}/tests").int_at("items.1.id") == latest

    expect breeder().delete("/tests/{latest}").status() == 204
    expect stock_of(line).int_at("lots.0.living") == 1045
  })
}

test "an untested lot counts for nothing, unless the breeder assumes a germination" {
  with_server(() => {
    line = add_line("B-17", reserve: 10)
    lot = add_lot(line, seeds: 30)
    expect stock_of(line).int_at("living") == 0 and stock_of(line).int_at("available") == 0

    expect breeder().patch("/lines/{line}", `{"assumed_germination_percent":80}`).status() == 200
    expect stock_of(line).int_at("living") == 24

    _ = created(record_test(lot, sprouted: 5, tested: 10))
    expect stock_of(line).int_at("living") == 10
  })
}

test "a germination test that can't be true is refused" {
  with_server(() => {
    lot = add_lot(add_line("B-17"), seeds: 150)
    expect record_test(lot, sprouted: 101).status() == 400
    expect record_test(lot, sprouted: 0, tested: 0).status() == 400
    expect record_test(lot, sprouted: 90, on_day: "2072-03-01").status() == 400
    expect record_test(lot, sprouted: 90, tested: 151).status() == 409
    expect record_test(99, sprouted: 90).status() == 404
  })
}

test "tests and corrections never overdraw a lot, even at the same moment" {
  with_server(() => {
    lot = add_lot(add_line("B-17"), seeds: 150)
    expect tasks.map_index(3, _ => record_test(lot, sprouted: 90).status()).sorted()
      == [201, 409, 409]
    expect breeder().patch("/lots/{lot}", weights_of(99).finish()).status() == 409
    expect breeder().patch("/lots/{lot}", weights_of(100).finish()).status() == 200
    expect breeder().delete("/lots/{lot}").status() == 409
  })
}

// ## A reserve that's short

test "a harvest doesn't make up a short reserve until the next season" {
  with_server(() => {
    (line, multiplication) = add_sown_line()
    _ = created(harvest(line, multiplication, seeds: 1000))
    change_line(line, `{"reserve":250}`)
    expect_standing(line, available: 0, shortfall: 31)

    expect set_season(2028).status() == 200
    expect_standing(line, available: 969, shortfall: 0)
  })
}

test "a correction shows that filled packets took the reserve, while they can still be undone" {
  with_server(() => {
    line = add_perfect_line([100], reserve: 100)
    second = add_lot(line, seeds: 100)
    add_trial(line, 2027, ["A"], plants: 40)
    filling = created(fill_site(breeder(), plan_of(line), 0))
    expect_standing(line, available: 20, shortfall: 0)

    expect breeder().delete("/lots/{second}").status() == 204
    expect_standing(line, available: 0, shortfall: 80)

    expect breeder().delete("/fillings/{filling}").status() == 204
    expect_standing(line, available: 0, shortfall: 0)
  })
}
