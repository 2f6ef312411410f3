// Poor harvests: the sites that they put at risk, and the extra plants that are sown against them.
import tasks
import server/scenarios { Reply }
import ../client {
  add_line, breeder, change_line, created, fill_multiplication, fill_site, harvest, plan_of,
  record_test, set_season, stock_of,
}
import ../history
import ../main { with_server }
import ./replies { lists_multiplication, sites_at_risk, sites_in }
import ./setup { add_growing_line, add_perfect_line, add_sown_line, add_trial, sow }

with main

// A line with a reserve of 20, a margin of 30 and 50 seeds per test.
fn add_insured_line(seeds: Int = 300) -> Int {
  line = add_perfect_line([seeds], reserve: 20)
  change_line(line, `{"harvest_margin_percent":30,"seeds_per_test":50}`)
  line
}

// An insured line whose sites A, B and C need 1,809 living seeds in 2028. Priority 1 is left free.
fn add_insured_line_in_trial(seeds: Int = 300) -> Int {
  line = add_insured_line(seeds)
  add_trial(line, 2028, ["A", "B", "C"], plots: 3, plants: 200, priorities: [2, 3, 4])
  line
}

// The plan's plants, its extra plants and their poor harvest.
fn multiplied(plan: Reply) -> (Int, Int, Int) {
  (
    plan.int_at("multiplication.plants"),
    plan.int_at("multiplication.extra_plants"),
    plan.int_at("multiplication.poor_harvest"),
  )
}

test "a line only has a poor rate if it has a rate" {
  with_server(() => {
    line = add_line("B-17")
    change_line(line, `{"harvest_margin_percent":30}`)
    expect not plan_of(line).contains(`"poor_rate"`)

    change_line(line, `{"assumed_rate":12.34}`)
    expect plan_of(line).json_at("poor_rate") == "8.63"
    expect breeder().get("/plans").json_at("items.0.poor_rate") == "8.63"
  })
}

test "with no seeds per test, a harvest at the rate is short by its test, which costs a site" {
  with_server(() => {
    line = add_growing_line()
    lot = created(harvest(line, sow(line, plants: 40), seeds: 400))
    _ = created(record_test(lot, sprouted: 50, tested: 50))
    plan = plan_of(line)
    expect plan.json_at("rate") == "10.00" and plan.int_at("incoming") == 350
    expect not lists_multiplication(plan) and plan.int_at("later_sites.size") == 0
    expect plan.text_at("dropped_sites.0.reason") == "too_little_seed"

    expect set_season(2).status() == 200
    expect plan_of(line).text_at("dropped_sites.0.reason") == "too_little_seed"
  })
}

// ## Extra plants

test "idle seed is multiplied until no site is at risk, and only that packet can be recorded" {
  with_server(() => {
    line = add_insured_line_in_trial()
    plan = plan_of(line)
    expect plan.json_at("poor_rate") == "14.00"
    expect sites_in(plan, "later_sites") == "A B C" and sites_at_risk(plan) == ""
    expect multiplied(plan) == (122, 41, 1658)
    expect plan.int_at("multiplication.expected_harvest") == 2440
    expect breeder().get("/plans").json_at("items.0") == plan.body

    least = `{"packets":[{"scoops":[{"lot_id":1,"seeds":81}]}]}`
    expect breeder().post("/lines/{line}/multiplications", least).status() == 409
    expect tasks.map_index(2, _ => fill_multiplication(plan).status()).sorted() == [201, 409]
    in_field = plan_of(line)
    expect in_field.int_at("available") == 158 and in_field.int_at("incoming") == 2440
    expect not lists_multiplication(in_field)
    expect sites_in(in_field, "later_sites") == "A B C" and sites_at_risk(in_field) == ""
  })
}

test "a poor harvest and its test cost an insured line no site" {
  with_server(() => {
    line = add_insured_line_in_trial()
    lot = created(harvest(line, sow(line, plants: 122), seeds: 1708))
    _ = created(record_test(lot, sprouted: 50, tested: 50))
    plan = plan_of(line)
    expect plan.int_at("incoming") == 1658
    expect plan.json_at("rate") == "14.00" and plan.json_at("poor_rate") == "9.80"
    expect sites_in(plan, "later_sites") == "A B C" and sites_at_risk(plan) == ""

    expect set_season(2028).status() == 200
    expect sites_in(plan_of(line), "packet_list") == "A B C"
  })
}

test "raising the margin lists a second multiplication, with a test of its own" {
  with_server(() => {
    line = add_insured_line_in_trial()
    _ = sow(line, plants: 122)
    change_line(line, `{"harvest_margin_percent":50}`)
    plan = plan_of(line)
    expect plan.json_at("poor_rate") == "10.00" and multiplied(plan) == (59, 59, 540)
    expect sites_in(plan, "later_sites") == "A B C" and sites_at_risk(plan) == ""

    _ = created(fill_multiplication(plan))
    expect not lists_multiplication(plan_of(line)) and sites_at_risk(plan_of(line)) == ""
    change_line(line, `{"seeds_per_test":51}`)
    expect multiplied(plan_of(line)) == (6, 6, 9)
  })
}

test "extra plants take only the seed that this season's sites leave" {
  with_server(() => {
    line = add_insured_line_in_trial()
    add_trial(line, 2027, ["E"], plots: 2, plants: 80, priorities: [5])
    plan = plan_of(line)
    expect sites_in(plan, "packet_list") == "E" and plan.int_at("packet_list.0.packets.size") == 2
    for at in 0..2 { expect plan.int_at("packet_list.0.packets.{at}.seeds") == 80 }
    expect sites_in(plan, "later_sites") == "A B C" and sites_at_risk(plan) == "C"
    expect multiplied(plan) == (120, 31, 1630)

    _ = created(fill_multiplication(plan))
    _ = created(fill_site(breeder(), plan, 0))
    expect stock_of(line).int_at("living") == 20 and sites_at_risk(plan_of(line)) == "C"
  })
}

test "a far trial is insured with plants that it wouldn't otherwise need yet" {
  with_server(() => {
    line = add_insured_line()
    add_trial(line, 2029, ["D"], plots: 3, plants: 1500)
    plan = plan_of(line)
    expect multiplied(plan) == (8, 8, 62)
    expect sites_in(plan, "later_sites") == "D" and sites_at_risk(plan) == ""

    change_line(line, `{"harvest_margin_percent":0,"seeds_per_test":0}`)
    expect not lists_multiplication(plan_of(line))
  })
}

test "a line whose poor harvest gains nothing only multiplies what it would anyway" {
  with_server(() => {
    line = add_insured_line_in_trial()
    change_line(line, `{"assumed_rate":5,"harvest_margin_percent":80}`)
    plan = plan_of(line)
    expect sites_in(plan, "later_sites") == "A B" and sites_in(plan, "dropped_sites") == "C"
    expect plan.text_at("dropped_sites.0.reason") == "too_little_seed"
    expect plan.json_at("poor_rate") == "1.00" and multiplied(plan) == (232, 0, 182)
    expect sites_at_risk(plan) == "A B"
  })
}

// The first line assumes no germination, and the second does.
test "a margin follows a multiplication through its harvest, its test and the next season" {
  line = each(history.Line.all)
  (margin, per_test, seeds) = (each(0, 3, 10), each(0, 10), each(20, 200))
  with_server(() => history.play([
    :set_margin(line, margin, per_test),
    :fill_multiplication(line),
    :harvest(line, 0, u8(seeds)),
    :test_lot(line, 0, 9, 1),
    :fill_all_at_once(line),
    :next_season,
  ]))
}

// ## Sites at risk

test "a harvest that's worse than poor shows which site its test would cost" {
  with_server(() => {
    line = add_insured_line_in_trial()
    _ = created(harvest(line, sow(line, plants: 122), seeds: 1660))
    plan = plan_of(line)
    expect sites_in(plan, "later_sites") == "A B C" and sites_at_risk(plan) == "C"
    expect not lists_multiplication(plan)
  })
}

test "the most important site can be at risk, since earlier seasons' sites get packed first" {
  with_server(() => {
    line = add_insured_line_in_trial(seeds: 150)
    add_trial(line, 2029, ["D"], plots: 3, plants: 1500)
    plan = plan_of(line)
    expect sites_in(plan, "later_sites") == "D A B C" and sites_at_risk(plan) == "D C"
    expect multiplied(plan) == (130, 29, 1770)
  })
}

// The shelf has 199 living seeds to spare, and each site needs 603.
test "a harvest counts at the poor rate until its living seed is known, and is tested once" {
  with_server(() => {
    (line, multiplication) = add_sown_line()
    expect plan_of(line).json_at("later_sites.2.at_risk") == "false"
    _ = created(record_test(1, sprouted: 1, tested: 1))
    change_line(line, `{"assumed_germination_percent":null}`)
    lot = created(harvest(line, multiplication, seeds: 1700))
    change_line(line, `{"harvest_margin_percent":1}`)
    expect sites_at_risk(plan_of(line)) == "C"  // 81 plants give 1,603.

    change_line(line, `{"assumed_germination_percent":100,"seeds_per_test":89}`)
    change_line(line, `{"harvest_margin_percent":90}`)
    expect sites_at_risk(plan_of(line)) == ""
    change_line(line, `{"seeds_per_test":90}`)
    expect sites_at_risk(plan_of(line)) == "C"

    _ = created(record_test(lot, sprouted: 89, tested: 89))
    expect sites_in(plan_of(line), "later_sites") == "A B C" and sites_at_risk(plan_of(line)) == ""
  })
}

test "a line that's below its reserve multiplies nothing, but shows its sites at risk" {
  with_server(() => {
    (line, _) = add_sown_line()
    change_line(line, `{"reserve":250,"harvest_margin_percent":30}`)
    plan = plan_of(line)
    expect plan.int_at("reserve_shortfall") == 31 and not lists_multiplication(plan)
    expect sites_in(plan, "later_sites") == "A B" and sites_at_risk(plan) == "B"
  })
}

// This and the next show that rule 12 in NOTES.md doesn't bind a later season's plan.
test "a later plan can sow, for a less important site, the seed that a safe one could have held" {
  with_server(() => {
    line = add_insured_line(seeds: 170)
    change_line(line, `{"assumed_rate":10,"harvest_margin_percent":90}`)
    add_trial(line, 2029, ["X"], plots: 1, plants: 139)
    add_trial(line, 2029, ["Y"], plots: 1, plants: 599, priorities: [2])
    expect sites_at_risk(plan_of(line)) == "Y" and not lists_multiplication(plan_of(line))

    expect set_season(2028).status() == 200
    expect multiplied(plan_of(line)) == (66, 0, 16) and sites_at_risk(plan_of(line)) == "X Y"
  })
}

test "a later plan can pack a site that was dropped, with the seed that made another safe" {
  with_server(() => {
    line = add_insured_line(seeds: 120)
    change_line(line, `{"assumed_rate":10,"harvest_margin_percent":50,"ignored_seasons":[2027]}`)
    add_trial(line, 2029, ["X"], plots: 1, plants: 2000)
    add_trial(line, 2029, ["Y"], plots: 1, plants: 7900, priorities: [2])
    add_trial(line, 2028, ["Z"], plots: 1, plants: 200, priorities: [3])
    plan = plan_of(line)
    expect sites_in(plan, "dropped_sites") == "Z" and sites_at_risk(plan) == "Y"

    lot = created(harvest(line, created(fill_multiplication(plan)), seeds: 500))
    _ = created(record_test(lot, sprouted: 50, tested: 50))
    expect set_season(2028).status() == 200
    next = plan_of(line)
    expect sites_in(next, "packet_list") == "Z" and sites_in(next, "dropped_sites") == "Y"
    expect sites_at_risk(next) == "X"
  })
}
