// Recording the packets that a plan lists, and undoing them.
import tasks
import ../client {
  add_account, breeder, change_line, created, fill_site, plan_of, record_test, set_season, stock_of,
  weights_of,
}
import ../main { with_server }
import ./setup { add_short_line }

with main

test "filled packets leave the lot and the list, and undoing them puts them back" {
  with_server(() => {
    (tom, line) = (add_account("tom"), add_short_line())
    plan = plan_of(line)
    filling = created(fill_site(tom, plan, 1))
    expect stock_of(line).int_at("lots.0.seeds_left") == 288
    expect plan_of(line).json_at("packet_list") == "[{plan.json_at("packet_list.0")}]"
    recorded = tom.get("/lines/{line}/fillings")
    expect recorded.int_at("items.0.filled_by") == 2 and recorded.int_at("items.0.scoops.size") == 2

    expect tom.delete("/fillings/{filling}").status() == 204
    expect plan_of(line).body == plan.body
  })
}

test "packets are refused for a dropped site, for part of a site, or with the wrong seeds" {
  with_server(() => {
    line = add_short_line()
    (right, short) =
      (`{"scoops":[{"lot_id":1,"seeds":56}]}`, `{"scoops":[{"lot_id":1,"seeds":55}]}`)
    for (site, packets, status) in [
      (3, [right, right], 409),
      (1, [right, short], 409),
      (1, [right, right], 201),
      (1, [right, right], 409),
    ] {
      body = "\{\"packets\":[{packets.join(",")}]}"
      expect breeder().post("/lines/{line}/sites/{site}/packets", body).status() == status
    }

    half = breeder().post("/lines/{line}/sites/2/packets", "\{\"packets\":[{right}]}")
    expect half.text_at("code") == "not_as_listed"
    expect stock_of(line).int_at("lots.0.seeds_left") == 288
  })
}

test "a list that was printed before the reserve rose can't be filled" {
  with_server(() => {
    line = add_short_line()
    printed = plan_of(line)
    change_line(line, `{"reserve":200}`)
    expect fill_site(breeder(), printed, 1).text_at("code") == "not_listed"
    expect fill_site(breeder(), printed, 0).status() == 201
  })
}

test "technicians with different lists can't reach the reserve between them" {
  with_server(() => {
    (people, line) = ([add_account("tom"), add_account("una")], add_short_line())
    earlier = plan_of(line)
    expect breeder().patch("/sites/1", `{"priority":9}`).status() == 200
    lists = [earlier, plan_of(line)]
    statuses = tasks.map_index(4, i => fill_site(people[i / 2], lists[i / 2], i % 2).status())
    expect statuses.sorted() == [201, 201, 409, 409]
    expect stock_of(line).int_at("living") == 158
  })
}

test "a retry doesn't fill a site twice, even if a reply is lost" {
  with_server(() => {
    (tom, line) = (add_account("tom").with_header("idempotency-key", "k"), add_short_line())
    plan = plan_of(line)
    _ = simulate(only: [:lost_reply], () => fill_site(tom, plan, 0))
    expect fill_site(tom, plan, 0).status() == 201
    expect stock_of(line).int_at("lots.0.seeds_left") == 288
  })
}

test "nothing can be changed from under filled packets" {
  with_server(() => {
    line = add_short_line()
    filling = created(fill_site(breeder(), plan_of(line), 0))
    for change in [`{"replicates":3}`, `{"plants_per_plot":60}`, `{"season":2}`] {
      expect breeder().patch("/trials/1", change).status() == 409
    }

    for path in ["/trials/1", "/sites/1", "/trials/1/lines/{line}"] {
      expect breeder().delete(path).status() == 409
    }

    expect breeder().patch("/lots/1", weights_of(211).finish()).status() == 409
    expect record_test(1, sprouted: 0, tested: 289).status() == 409
    expect set_season(2).status() == 200
    expect breeder().delete("/fillings/{filling}").status() == 409
  })
}
