// Lines, and what the breeder sets on each.
import json
import sql
import server/scenarios { anonymous }
import ../client { add_account, add_line, breeder, change_line }
import ../main { with_server, with_stored_before }

with main

test "a breeder adds a line, under a name of its own" {
  with_server(() => {
    line = `{"name":"B-17","reserve":50}`
    expect anonymous().post("/lines", line).status() == 401
    expect add_account("tom").post("/lines", line).status() == 403
    expect breeder().post("/lines", line).int_at("reserve") == 50
    expect breeder().post("/lines", line).status() == 409
    expect breeder().post("/lines", `{"name":"B-18","reserve":-1}`).status() == 400
    expect breeder().post("/lines", `{"name":"B-18"}`).status() == 400
  })
}

test "everyone sees the lines, and only a breeder changes one" {
  with_server(() => {
    (tom, line) = (add_account("tom"), add_line("B-17", reserve: 50))
    _ = add_line("B-18")
    expect anonymous().get("/lines").status() == 401
    expect tom.get("/lines").text_at("items.1.name") == "B-18"
    expect tom.get("/lines/99").status() == 404

    expect tom.patch("/lines/{line}", `{"reserve":0}`).status() == 403
    expect breeder().patch("/lines/{line}", `{"name":"B-18"}`).status() == 409
    expect breeder().patch("/lines/{line}", `{"reserve":80}`).status() == 200
    expect tom.get("/lines/{line}").body
      == `{"id":1,"name":"B-17","reserve":80,"ignored_seasons":[],"plants_per_multiplication_plot":100,"harvest_margin_percent":0,"seeds_per_test":0}`
  })
}

test "a line's margin and seeds per test are whole numbers in range, which only a breeder sets" {
  (setting, most) = each(("harvest_margin_percent", 90), ("seeds_per_test", 1000))
  with_server(() => {
    (tom, line) = (add_account("tom"), add_line("B-17"))
    expect tom.get("/lines/{line}").int_at(setting) == 0
    for bad in ["{most + 1}", "-1", "12.5", "null", "\"5\""] {
      expect breeder().patch("/lines/{line}", "\{\"{setting}\":{bad}}").status() == 400
      new = "\{\"name\":\"B-18\",\"reserve\":0,\"{setting}\":{bad}}"
      expect breeder().post("/lines", new).status() == 400
    }

    change = json.object().put(setting, most).finish()
    expect tom.patch("/lines/{line}", change).status() == 403
    change_line(line, change)
    change_line(line, `{"reserve":5}`)
    expect tom.get("/lines/{line}").int_at(setting) == most

    new = json.object().put("name", "B-18").put("reserve", 0).put(setting, most).finish()
    expect breeder().post("/lines", new).int_at(setting) == most
  })
}

test "an upgrade gives a stored line no margin, and no seeds per test" {
  stored: Sql = """
    insert into line (name, reserve, ignored_seasons, plants_per_multiplication_plot)
      values ('B-17', 0, array[]::bigint[], 100)
    """
  with_stored_before("add column harvest_margin_percent", stored, () => {
    line = breeder().get("/lines/1")
    expect line.int_at("harvest_margin_percent") == 0 and line.int_at("seeds_per_test") == 0
  })
}
