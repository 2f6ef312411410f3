// The season that's being planned and packed. Seasons are consecutive numbers, such as years.
import json { Json }
import server/db { Tx }
import server/http
import server/row
import server/verbs { Verbs }
import ./access { Breeder, User }

pub fn add_routes(edit router: http.Router<Text>) {
  router.query("GET /season", show_season)
  router.change("PUT /season", set_season)
}

pub type Season = Int where 1 <= it <= 9999

data Current is Json { season: Season }

pub fn current(edit tx: Tx) -> Season {
  row.required(tx.one<Season>("select season from {access.program()}"))
}

fn show_season(_: User, edit tx: Tx) -> Current { Current { season: current(edit tx) } }

fn set_season(breeder: Breeder, edit tx: Tx, new: Current) -> Current {
  tx.must_change("update {access.editable_program(breeder)} set season = {new.season} where id = 1")
  new
}
