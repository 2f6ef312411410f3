// Recording a lot, and telling a harvest from other seed.
import tasks
import server/scenarios { Reply }
import ../client {
  add_account, add_line, add_lot, add_other_seed, breeder, created, fill_multiplication, harvest,
  plan_of, post_lot, set_season, stock_of, weights_of,
}
import ../history
import ../main { with_server }
import ./replies { sites_in }
import ./setup { add_growing_line, add_perfect_line, add_trial, sow }

with main

// In 2027, a line of 100 seeds has 90 plants in the field, which should do for three of its five
// sites. Returns the line and that multiplication.
fn add_line_to_harvest() -> (Int, Int) {
  line = add_perfect_line([100])
  add_trial(line, 2028, ["A", "B", "C", "D", "E"], plots: 3, plants: 200)
  (line, sow(line, plants: 90))
}

fn expect_which_seed(reply: Reply) {
  expect reply.status() == 409 and reply.text_at("code") == "which_seed"
  message = reply.text_at("error")
  expect message.contains("multiplication_id") and message.contains("is_other_seed")
}

// ## Weights

test "a lot is counted from its weight and its seed size" {
  with_server(() => {
    (tom, line) = (add_account("tom"), add_line("B-17"))
    weights = `{"grams":12.5,"thousand_seed_grams":45}`
    expect tom.post("/lines/{line}/lots", weights).int_at("seeds") == 277
    expect tom.post("/lines/99/lots", weights).status() == 404
    for bad in [`{"grams":-1,"thousand_seed_grams":45}`, `{"grams":1,"thousand_seed_grams":0}`] {
      expect tom.post("/lines/{line}/lots", bad).status() == 400
    }
  })
}

test "a mistaken lot can be corrected or deleted" {
  with_server(() => {
    (tom, lot) = (add_account("tom"), add_lot(add_line("B-17"), seeds: 1000))
    expect tom.patch("/lots/{lot}", `{"thousand_seed_grams":50}`).int_at("seeds") == 800
    expect tom.patch("/lots/{lot}", `{"grams":4}`).int_at("seeds") == 80
    expect tom.delete("/lots/{lot}").status() == 204
    expect tom.delete("/lots/{lot}").status() == 404
  })
}

// ## Which seed a lot is

test "a harvest without its multiplication_id is refused, and so isn't counted twice" {
  with_server(() => {
    (line, multiplication) = add_line_to_harvest()
    expect_which_seed(post_lot(line, weights_of(1900)))
    expect_which_seed(post_lot(line, weights_of(1900).put("is_other_seed", false)))
    both = weights_of(1900).put("multiplication_id", multiplication).put("is_other_seed", true)
    expect post_lot(line, both).status() == 400
    expect stock_of(line).int_at("lots.size") == 1

    _ = created(harvest(line, multiplication, seeds: 1900))
    plan = plan_of(line)
    expect plan.int_at("available") == 10 and plan.int_at("incoming") == 1900
    expect plan.json_at("rate") == "21.11" and sites_in(plan, "later_sites") == "A B C"
  })
}

test "other seed can be packed at once, and the harvest is still expected" {
  with_server(() => {
    (line, _) = add_line_to_harvest()
    _ = add_other_seed(line, seeds: 1900)
    expect plan_of(line).int_at("available") == 1910 and plan_of(line).int_at("incoming") == 1800
  })
}

test "a lot needn't say which seed it is, unless its own line has a multiplication this season" {
  with_server(() => {
    (line, _) = add_line_to_harvest()
    other = add_line("B-18")
    _ = (add_lot(other, seeds: 1900), add_other_seed(other, seeds: 1900))

    expect set_season(2028).status() == 200
    _ = add_lot(line, seeds: 1900)
  })
}

test "a lot can't be both a harvest and other seed, whatever else is wrong with it" {
  with_server(() => {
    (line, multiplication) = add_line_to_harvest()
    _ = created(
      post_lot(
        line,
        weights_of(900).put("multiplication_id", multiplication).put("is_other_seed", false),
      )
    )
    for (of_line, id) in [
      (line, multiplication),
      (line, 99),
      (add_line("B-18"), multiplication),
      (99, multiplication),
    ] {
      both = weights_of(900).put("multiplication_id", id).put("is_other_seed", true)
      expect post_lot(of_line, both).status() == 400
    }
  })
}

test "a lot and a multiplication at the same moment are recorded as if one came first" {
  with_server(() => {
    line = add_perfect_line([100])
    add_trial(line, 2028, ["A", "B", "C", "D", "E"], plots: 3, plants: 200)
    plan = plan_of(line)
    statuses = tasks.map_index(2, at => {
      reply = if at == 0 { fill_multiplication(plan) } else { post_lot(line, weights_of(5000)) }
      reply.status()
    })

    // Whichever is first, the other is refused: with 5,000 more seeds, nothing has to be sown.
    expect statuses.sorted() == [201, 409]
  })
}

test "a new lot is only taken for other seed, unasked, while nothing is sown in its season" {
  steps: List<history.Step> = [
    :fill_site(:first, 0),
    :fill_multiplication(:first),
    :undo(:first, 0),
    :fill_multiplication(:first),
    :harvest(:first, 0, 200),
    :next_season,
    :previous_season,
    :delete_lot(:first, 0),
  ]

  done = each(1..=steps.size)
  with_server(() => history.play(steps[..done] + [:add_lot(:first, 50), :add_lot(:second, 50)]))
}

// ## A multiplication has one harvest

test "a harvest belongs to one multiplication of its own line" {
  with_server(() => {
    line = add_growing_line()
    plan = plan_of(line)
    expect tasks.map_index(2, _ => fill_multiplication(plan).status()).sorted() == [201, 409]
    multiplication = plan_of(line).int_at("unharvested_multiplication_ids.0")
    expect harvest(add_line("B-18"), multiplication, seeds: 400).status() == 404
    expect harvest(line, multiplication, seeds: 40_000_001).status() == 409
    expect harvest(line, multiplication, seeds: 40_000_000).status() == 201
    expect harvest(line, multiplication, seeds: 400).status() == 409
    expect breeder().delete("/fillings/{multiplication}").status() == 409
  })
}

test "a second bag of a harvest is refused, with the lot to correct, and doesn't halve the rate" {
  with_server(() => {
    (line, multiplication) = add_line_to_harvest()
    _ = add_lot(add_line("B-18"), seeds: 10)  // so that the bag's id is no other record's
    bag = created(harvest(line, multiplication, seeds: 900))
    expect_which_seed(post_lot(line, weights_of(900)))
    refused = harvest(line, multiplication, seeds: 900)
    expect refused.status() == 409 and refused.text_at("code") == "harvested"
    expect refused.text_at("error").contains("lot {bag}.")
    expect refused.text_at("error").contains("correct that lot's weight to the total")

    expect breeder().patch("/lots/{bag}", `{"grams":72}`).status() == 200
    plan = plan_of(line)
    expect plan.int_at("incoming") == 1800 and plan.json_at("rate") == "20.00"
    expect sites_in(plan, "later_sites") == "A B C"
  })
}

test "of two bags at the same moment, one is recorded, and the other's refusal names it" {
  with_server(() => {
    (line, multiplication) = add_line_to_harvest()
    replies = tasks
      .map_index(2, _ => harvest(line, multiplication, seeds: 900))
      .sorted_by(reply => reply.status())
    expect replies[1].status() == 409 and replies[1].text_at("code") == "harvested"
    expect replies[1].text_at("error").contains("lot {created(replies[0])}.")
  })
}

test "a second harvest is sent to the multiplication's own lot, in any season" {
  (pick, pause) = (each(0, 1), each(history.Step.next_day, history.Step.next_season))
  with_server(() => history.play([
    :add_lot(:second, 200),
    :fill_multiplication(:second),
    :set_margin(:second, 4, 3),
    :fill_multiplication(:second),
    :harvest(:second, 0, 200),
    :harvest(:second, 1, 90),
    pause,
    :harvest(:second, pick, 50),
    :delete_lot(:second, pick),
    :harvest(:second, 0, 50),
    :harvest(:second, 1, 50),
    :harvest(:second, 1 - pick, 50),
  ]))
}
