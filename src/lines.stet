// The breeding lines, and what the breeder decides about each.
import error
import json { Json }
import sql { Row }
import server/db { Tx }
import server/http { Created }
import server/row_ids { Id }
import server/verbs { Verbs }
import ./access { Breeder, Lines }

pub fn add_routes(edit router: http.Router<Text>) { router.change("POST /lines", add_line) }

type Name = Text where 1 <= it.char_count() <= 100
type Reserve = Int where 0 <= it <= 1_000_000_000_000

data NewLine is Json { name: Name, reserve: Reserve }
data Line is Json, Row { id: Id<Lines>, name: Text, reserve: Reserve }

fn add_line(breeder: Breeder, edit tx: Tx, new: NewLine) -> Created<Line> {
  Created(
    tx.execute_one<Line>("""
      insert into {access.editable_lines(breeder)} (name, reserve)
      values ({new.name}, {new.reserve})
      on conflict (name) do nothing returning *
      """)
      else fail error.conflict("Another line has that name.", code: "name_taken")
  )
}
