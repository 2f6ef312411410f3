// A multiplication, from its packet to its harvest, which ends the season's sowing.
import tasks
import ../client {
  add_other_seed, breeder, change_line, created, fill_multiplication, fill_site, harvest, plan_of,
  record_test, set_season, stock_of,
}
import ../main { with_server }
import ./replies { lists_multiplication, rate_in, sites_at_risk, sites_in }
import ./setup { add_growing_line, add_perfect_line, add_sown_line, add_trial, sow }

with main

test "a handful is multiplied, harvested, and packed for next season's trial" {
  with_server(() => {
    line = add_growing_line()
    plan = plan_of(line)
    expect plan.int_at("multiplication.plants") == 40
      and plan.json_at("is_rate_measured") == "false"
    multiplication = created(fill_multiplication(plan))
    expect fill_multiplication(plan).text_at("code") == "not_listed"
    in_field = plan_of(line)
    expect in_field.int_at("incoming") == 400 and in_field.int_at("later_sites.size") == 1
    expect in_field.json_at("unharvested_multiplication_ids") == "[{multiplication}]"

    lot = created(harvest(line, multiplication, seeds: 700))
    expect plan_of(line).int_at("incoming") == 400
    _ = created(record_test(lot, sprouted: 80))
    harvested = plan_of(line)
    expect harvested.json_at("rate") == "14.00" and harvested.json_at("is_rate_measured") == "true"
    expect harvested.int_at("incoming") == 480
    expect harvested.int_at("available") == 10 and stock_of(line).int_at("available") == 10

    expect set_season(2).status() == 200
    expect plan_of(line).int_at("incoming") == 0 and stock_of(line).int_at("available") == 490
    _ = created(fill_site(breeder(), plan_of(line), 0))
    expect stock_of(line).int_at("living") == 92
    expect set_season(1).status() == 409
  })
}

test "a multiplication that was never harvested isn't counted on in a later season" {
  with_server(() => {
    line = add_growing_line()
    multiplication = sow(line, plants: 40)
    expect set_season(2).status() == 200
    plan = plan_of(line)
    expect plan.int_at("incoming") == 0 and plan.int_at("dropped_sites.size") == 1
    expect plan.json_at("unharvested_multiplication_ids") == "[{multiplication}]"
  })
}

test "a harvest of unknown germination is counted on, but next season waits for its test" {
  with_server(() => {
    line = add_perfect_line([150])
    change_line(line, `{"assumed_germination_percent":null}`)
    _ = created(record_test(1, sprouted: 20, tested: 20))
    add_trial(line, 2028, ["A"], plots: 3, plants: 600)
    lot = created(harvest(line, sow(line, plants: 89), seeds: 2000))
    plan = plan_of(line)
    expect plan.int_at("incoming") == 1780
    expect sites_in(plan, "later_sites") == "A" and sites_at_risk(plan) == ""

    expect set_season(2028).status() == 200
    untested = plan_of(line)
    expect untested.int_at("available") == 41 and untested.json_at("untested_lot_ids") == "[{lot}]"
    expect untested.text_at("dropped_sites.0.reason") == "too_little_seed"

    _ = created(record_test(lot, sprouted: 96))
    tested = plan_of(line)
    expect tested.int_at("available") == 1865 and rate_in(tested) == "21.57 measured"
    expect sites_in(tested, "packet_list") == "A"
  })
}

// ## A season's sowing ends with its harvest

test "a short harvest drops next season's sites at once, and nothing more can be sown" {
  with_server(() => {
    (line, multiplication) = add_sown_line()
    _ = created(harvest(line, multiplication, seeds: 1000))

    plan = plan_of(line)
    expect plan.int_at("available") == 199 and plan.int_at("incoming") == 1000
    expect plan.json_at("rate") == "12.34"
    expect sites_in(plan, "later_sites") == "A" and sites_in(plan, "dropped_sites") == "B C"
    expect plan.text_at("dropped_sites.0.reason") == "too_little_seed"
    expect plan.text_at("dropped_sites.1.reason") == "outranked"
    expect not lists_multiplication(plan)

    packets = `{"packets":[{"scoops":[{"lot_id":1,"seeds":54}]}]}`
    expect breeder().post("/lines/{line}/multiplications", packets).status() == 409
  })
}

// Here and below, site D needs more in 2029 than the line has.
test "later seasons still multiply, and only a recorded harvest of this one ends its sowing" {
  with_server(() => {
    (line, multiplication) = add_sown_line()
    lot = created(harvest(line, multiplication, seeds: 1000))
    add_trial(line, 2029, ["D"], plots: 3, plants: 1000, priorities: [4])
    ended = plan_of(line)
    expect sites_in(ended, "later_sites") == "A D" and sites_in(ended, "dropped_sites") == "B C"
    expect not lists_multiplication(ended)

    expect breeder().delete("/lots/{lot}").status() == 204
    reopened = plan_of(line)
    expect reopened.int_at("incoming") == 1620 and sites_in(reopened, "later_sites") == "A B C D"
    expect reopened.int_at("multiplication.plants") == 8

    expect set_season(2028).status() == 200
    _ = created(harvest(line, multiplication, seeds: 1000))  // entered late
    next = plan_of(line)
    expect sites_in(next, "packet_list") == "A" and sites_in(next, "dropped_sites") == "B C"
    expect sites_in(next, "later_sites") == "D" and next.int_at("multiplication.plants") == 212
    expect fill_multiplication(next).status() == 201
  })
}

test "a harvest of nothing ends the sowing, and what's still in the field counts" {
  with_server(() => {
    (line, first) = add_sown_line()
    change_line(line, `{"ignored_seasons":[2027]}`)  // This keeps the rate at 20.
    add_trial(line, 2029, ["D"], plots: 3, plants: 1000, priorities: [4])
    second = sow(line, plants: 8)
    _ = created(harvest(line, second, seeds: 0))

    plan = plan_of(line)
    expect plan.int_at("incoming") == 1620 and not lists_multiplication(plan)
    expect sites_in(plan, "later_sites") == "A B C" and sites_in(plan, "dropped_sites") == "D"
    expect plan.json_at("unharvested_multiplication_ids") == "[{first}]"
    expect breeder().get("/lines/{line}/fillings").int_at("items.size") == 2
  })
}

test "another line's harvest doesn't end the sowing, and nor does a lot from elsewhere" {
  with_server(() => {
    (line, _) = add_sown_line()
    (other, multiplication) = add_sown_line("B-18")
    add_trial(line, 2029, ["D"], plots: 3, plants: 1000, priorities: [4])
    _ = created(harvest(other, multiplication, seeds: 1000))
    _ = add_other_seed(line, seeds: 10)
    expect fill_multiplication(plan_of(line)).status() == 201
  })
}

test "a multiplication that was listed before the harvest can't be recorded after it" {
  with_server(() => {
    (line, multiplication) = add_sown_line()
    add_trial(line, 2029, ["D"], plots: 3, plants: 1000, priorities: [4])
    printed = plan_of(line)
    _ = created(harvest(line, multiplication, seeds: 1620))  // just as expected
    expect tasks.map_index(2, _ => fill_multiplication(printed).status()) == [409, 409]
    expect stock_of(line).int_at("living") == 219
  })
}
