// Seasons, trials and their sites.
import ../client { add_line, breeder, created, enter, plan_of, post_site, post_trial, set_season }
import ../main { with_server }
import ../planner
import ./replies { sites_in }
import ./setup { add_perfect_line, add_trial }

with main

test "a trial lies between the current season and the horizon" {
  with_server(() => {
    expect breeder().get("/season").int_at("season") == 1
    expect set_season(2027).status() == 200
    expect post_trial(2026).status() == 409
    expect post_trial(2027 + planner.horizon + 1).status() == 409
    far = created(post_trial(2027 + planner.horizon))
    expect set_season(2026).status() == 409
    expect breeder().patch("/trials/{far}", `{"season":2026}`).status() == 409
    expect post_trial(2027, replicates: 0).status() == 400
  })
}

test "a breeder changes or deletes a trial" {
  with_server(() => {
    trial = created(post_trial(1))
    expect breeder().patch("/trials/{trial}", `{"season":2,"replicates":4}`).status() == 200
    expect breeder().get("/trials").json_at("items.0")
      == `{"id":1,"name":"Yield","season":2,"replicates":4,"plants_per_plot":50}`
    expect breeder().delete("/trials/{trial}").status() == 204
    expect breeder().get("/trials").int_at("items.size") == 0
  })
}

test "a trial has sites in priority order, and lines" {
  with_server(() => {
    (line, trial) = (add_line("B-17"), created(post_trial(1)))
    (hill, vale) = (created(post_site(trial, "Hill", 2)), created(post_site(trial, "Vale", 1)))
    expect post_site(trial, "Hill", 3).status() == 409 and post_site(99, "Hill", 3).status() == 404
    expect enter(line, trial).status() == 204 and enter(line, trial).status() == 204
    expect enter(99, trial).status() == 404 and enter(line, 99).status() == 404
    shown = breeder().get("/trials/{trial}")
    expect shown.int_at("sites.0.id") == vale and shown.json_at("line_ids") == "[{line}]"

    expect breeder().patch("/sites/{vale}", `{"priority":3}`).status() == 200
    expect breeder().get("/trials/{trial}").int_at("sites.0.id") == hill

    expect breeder().delete("/sites/{hill}").status() == 204
    expect breeder().delete("/trials/{trial}/lines/{line}").status() == 204
    smaller = breeder().get("/trials/{trial}")
    expect smaller.int_at("sites.size") == 1 and smaller.int_at("line_ids.size") == 0
  })
}

test "a past trial still accepts sites, lines and a new name, though no plan lists it" {
  with_server(() => {
    (first, second) = (add_perfect_line([300]), add_perfect_line([300], name: "B-18"))
    add_trial(first, 2027, ["A"], plots: 2, plants: 50)
    expect set_season(2028).status() == 200
    expect post_site(1, "B", 2).status() == 201 and enter(second, 1).status() == 204
    expect breeder().patch("/trials/1", `{"name":"Last year's"}`).status() == 200

    for plan in [plan_of(first), plan_of(second)] {
      expect plan.int_at("available") == 300
      for list in ["packet_list", "later_sites", "dropped_sites"] {
        expect sites_in(plan, list) == ""
      }
    }
  })
}
