// A line's plan: its packets, its multiplication and the sites that it drops.
import ../client {
  add_line, add_lot, add_tested_lot, breeder, change_line, enter, plan_of, set_season,
}
import ../main { with_server }
import ./replies { sites_at_risk, sites_in }
import ./setup { add_perfect_line, add_trial }

with main

test "the plan lists packets for the important sites, and drops the rest to spare the reserve" {
  with_server(() => {
    line = add_line("B-17", reserve: 100)
    lot = add_tested_lot(line, seeds: 400, percent: 90)
    add_trial(line, 1, ["A", "B", "C", "D"], priorities: [4, 1, 3, 2])  // Their ids are 1 to 4.

    plan = plan_of(line)
    expect plan.int_at("available") == 260 and plan.int_at("packet_list.size") == 2
    expect plan.int_at("packet_list.0.site_id") == 2
    expect plan.int_at("packet_list.1.site_id") == 4
    packet =
      `{"seeds":56,"scoops":[{"lot_id":LOT,"seeds":56,"grams":2.240}]}`.replace("LOT", "{lot}")
    expect plan.json_at("packet_list.1.packets") == "[{packet},{packet}]"
    expect plan.int_at("dropped_sites.0.site_id") == 3
    expect plan.text_at("dropped_sites.0.reason") == "too_little_seed"
    expect plan.text_at("dropped_sites.1.reason") == "outranked"
    expect not plan.contains(`"multiplication"`)
  })
}

test "packets skip an untested lot, and each lot is weighed at its own seed size" {
  with_server(() => {
    line = add_line("B-17")
    untested = add_lot(line, seeds: 5000)
    (first, second) =
      (add_tested_lot(line, seeds: 70), add_tested_lot(line, seeds: 500, percent: 50))
    expect breeder().patch("/lots/{second}", `{"thousand_seed_grams":20}`).status() == 200
    add_trial(line, 1, ["A"])

    plan = plan_of(line)
    expect (untested, first, second) == (1, 2, 3) and plan.json_at("untested_lot_ids") == "[1]"
    expect plan.json_at("packet_list.0.packets.1.scoops")
      == `[{"lot_id":2,"seeds":20,"grams":0.800},{"lot_id":3,"seeds":60,"grams":1.200}]`
  })
}

test "the plan works backward from a future trial to this season's multiplication plots" {
  with_server(() => {
    line = add_line("B-17", reserve: 10)
    _ = add_tested_lot(line, seeds: 100, percent: 80)
    add_trial(line, 3, ["A", "B"], plants: 999)
    expect plan_of(line).int_at("dropped_sites.size") == 2  // There's no rate yet.

    change_line(line, `{"assumed_rate":10,"plants_per_multiplication_plot":15}`)
    plan = plan_of(line)
    expect plan.int_at("later_sites.size") == 2 and plan.int_at("packet_list.size") == 0
    expect plan.json_at("outlook")
      == `[{"season":2,"for_trials":0,"needed":401},{"season":3,"for_trials":4000,"needed":4000}]`
    expect plan.int_at("multiplication.plants") == 37 and plan.int_at("multiplication.plots") == 3
    expect plan.int_at("multiplication.packets.0.seeds") == 47

    expect set_season(4).status() == 200
    expect plan_of(line).int_at("later_sites.size") == 0
    expect plan_of(line).int_at("dropped_sites.size") == 0
  })
}

test "a site that misses by the allowance for rounding comes back, and takes a promised one's seed" {
  with_server(() => {
    line = add_perfect_line([200])
    change_line(line, `{"assumed_rate":null}`)
    add_trial(line, 2028, ["A"], plots: 4, plants: 50)
    add_trial(line, 2029, ["B"], plots: 3, plants: 50, priorities: [2])
    plan = plan_of(line)
    expect sites_in(plan, "dropped_sites") == "A" and sites_in(plan, "later_sites") == "B"
    expect plan.text_at("dropped_sites.0.reason") == "too_little_seed" and sites_at_risk(plan) == ""

    expect set_season(2028).status() == 200
    next = plan_of(line)
    expect sites_in(next, "packet_list") == "A" and sites_in(next, "dropped_sites") == "B"
    expect next.text_at("dropped_sites.0.reason") == "too_little_seed"
  })
}

test "the program's plans come a page at a time, and each line drops its own sites" {
  with_server(() => {
    (plenty, scarce) = (add_line("B-17"), add_line("B-18"))
    _ = (add_tested_lot(plenty, seeds: 200), add_tested_lot(scarce, seeds: 199))
    add_trial(plenty, 1, ["A", "B"])
    expect enter(scarce, 1).status() == 204
    for number in 3..=101 { _ = add_line("C-{number}") }

    first = breeder().get("/plans")
    expect first.int_at("items.size") == 100 and first.json_at("items.1") == plan_of(scarce).body
    expect first.int_at("items.0.dropped_sites.size") == 0
    expect first.int_at("items.1.dropped_sites.size") == 1
    last = breeder().get("/plans?after={first.int_at("next")}")
    expect last.text_at("items.0.line") == "C-101" and not last.contains(`"next"`)
  })
}
