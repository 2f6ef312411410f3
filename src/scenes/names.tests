// The names of records, and white space at their ends.
import json
import sql
import server/scenarios { Reply }
import server/test_db
import ../client {
  add_line, add_lot, add_tested_lot, breeder, created, enter, fill_site, plan_of, post_sample,
  post_site, post_trial, with_token,
}
import ../main { with_server, with_stored }
import ./setup { add_trial }

with main

// All that Unicode counts as white space.
const white_space: List<u32> = [
  0x09, 0x0A, 0x0B, 0x0C, 0x0D, 0x20, 0x85, 0xA0, 0x1680, 0x2000, 0x2001, 0x2002, 0x2003, 0x2004,
  0x2005, 0x2006, 0x2007, 0x2008, 0x2009, 0x200A, 0x2028, 0x2029, 0x202F, 0x205F, 0x3000,
]

// Each way to give a record a name.
type Naming = new_account | new_line | new_trial | new_site | line | trial | site | recipient

fn Naming.send(self, name: Str) -> Reply {
  body = json.object().put("name", name)
  match self {
    :new_account => breeder().post("/accounts", body.put("role", "technician").finish())
    :new_line => breeder().post("/lines", body.put("reserve", 0).finish())
    :new_trial => breeder().post(
      "/trials",
      body.put("season", 1).put("replicates", 1).put("plants_per_plot", 1).finish(),
    )
    :new_site => post_site(1, name, 1)
    :line => breeder().patch("/lines/1", body.finish())
    :trial => breeder().patch("/trials/1", body.finish())
    :site => breeder().patch("/sites/1", body.finish())
    :recipient => post_sample(1, 1, name)
  }
}

fn stored_names() -> List<Text> {
  rows = test_db.rows("""
    select name from account union all select name from line
    union all select name from trial union all select name from site
    union all select recipient from sample
    """)
  rows.map(columns => columns[0] else panic("a name is never null"))
}

pub fn expect_no_stray_space() {
  for name in stored_names() {
    chars = name.char_list()
    expect not white_space.has(u32(chars[0])) and not white_space.has(u32(chars[chars.size - 1]))
  }
}

test "a stray space doesn't make a second line, or rename a site" {
  with_server(() => {
    _ = add_line("B-17")
    for name in ["B-17 ", " B-17", " ", "\t"] {
      body = json.object().put("name", name).put("reserve", 0).finish()
      expect breeder().post("/lines", body).status() == 400
    }

    site = created(post_site(created(post_trial(1)), "Upland", 1))
    expect breeder().patch("/sites/{site}", `{"name":"Upland "}`).status() == 400
    _ = (add_line("b-17"), add_line("B 17"))
  })
}

test "however a record is named, white space is refused at either end, and kept inside" {
  naming = each(Naming.all)
  with_server(() => {
    line = add_line("B-17")
    add_trial(line, 1, ["A"])
    _ = add_lot(line, seeds: 100)
    for space in white_space.map(code => Char(code)) {
      for name in ["{space}", "{space}B", "B{space}", "{space}B{space}"] {
        expect naming.send(name).status() == 400
      }

      // The last byte of "à" is also that of a no-break space.
      inside = "É{space}à"
      expect naming.send(inside).status() is 200 | 201
      expect stored_names().has(inside)
    }

    expect_no_stray_space()
  })
}

test "a record that already has a stray space is still read, planned and corrected" {
  stored: Sql = """
    insert into account (name, role) values ('tom ', 'technician');
    insert into line (name, reserve, ignored_seasons, plants_per_multiplication_plot)
      values ('B-17 ', 0, array[]::bigint[], 100);
    insert into trial (name, season, replicates, plants_per_plot) values (' Yield', 1, 2, 50);
    insert into site (trial_id, name, priority) values (1, ' ', 1)
    """
  with_stored(stored, () => {
    tom = with_token("tom", breeder().post("/accounts/2/token", "").text_at("token"))
    expect breeder().get("/accounts").text_at("items.1.name") == "tom "
    expect tom.get("/lines").text_at("items.0.name") == "B-17 "
    expect tom.get("/trials/1").text_at("sites.0.name") == " "
    expect breeder().patch("/lines/1", `{"reserve":5}`).text_at("name") == "B-17 "
    expect breeder().patch("/trials/1", `{"replicates":3}`).text_at("name") == " Yield"
    expect breeder().patch("/sites/1", `{"priority":2}`).text_at("name") == " "

    _ = add_tested_lot(1, seeds: 200)
    expect enter(1, 1).status() == 204
    expect fill_site(tom, plan_of(1), 0).status() == 201

    for (naming, name) in [(Naming.line, "B-17 "), (Naming.trial, " Yield"), (Naming.site, " ")] {
      expect naming.send(name).status() == 200
      expect naming.send("{name} ").status() == 400
      expect naming.send("Mended").status() == 200
      expect naming.send(name).status() == 400
    }
  })
}
