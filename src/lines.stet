// The breeding lines, and what the breeder decides about each.
import error
import format { Flat }
import json { Json }
import sql { Row }
import server/db { Page, Tx }
import server/http { Created }
import server/owned
import server/row
import server/row_ids { Id }
import server/verbs { Verbs }
import ./access { Breeder, Lines, User }
import ./growth { Margin, Rate, SeedsPerTest }
import ./names { Name }
import ./planner { PlantsPerPlot }
import ./season { Season }
import ./seed { Germination, Seeds }

pub fn add_routes(edit router: http.Router<Text>) {
  router.read("GET /lines", list_lines)
  router.change("POST /lines", add_line)
  router.query("GET /lines/:id", show_line)
  router.change("PATCH /lines/:id", change_line)
}

type Percent = Int where 1 <= it <= 100
type Seasons = List<Season> where it.size <= 100

pub data Settings is Json, Row {
  name: Name,
  reserve: Seeds,                                // in living seeds
  assumed_germination_percent: Percent? = none,  // for a lot that's too small to spare a test
  assumed_rate: Rate? = none,                    // whenever no harvest counts toward the past rate

  // Left out of the past rate. Otherwise a line whose only crop was lost to hail would have a rate
  // of 0, and never be multiplied again.
  ignored_seasons: Seasons = [],
  plants_per_multiplication_plot: PlantsPerPlot = 100,
  harvest_margin_percent: Margin = 0,
  seeds_per_test: SeedsPerTest = 0,
}

pub data Line is Json, Row { id: Id<Lines>, settings: Flat<Settings> }

pub fn Line.assumed_germination(self) -> Germination? {
  Germination { sprouted: try @settings.value.assumed_germination_percent, tested: 100 }
}

fn list_lines(_: User, paging: owned.Wanted<500>) -> Page<Line> {
  db.page<Line>(access.lines(), "id", paging.page())
}

fn show_line(_: User, edit tx: Tx, id: Int) -> Line { find(edit tx, id) }

pub fn find(edit tx: Tx, id: Int) -> Line { error.found(tx.find<Line>(access.lines(), id)) }

fn add_line(breeder: Breeder, edit tx: Tx, new: Settings) -> Created<Line> {
  names.check_new(new.name)
  tx.insert(access.editable_lines(breeder), new)
  Created(row.required(tx.one<Line>("select * from {access.lines()} where name = {new.name}")))
}

fn change_line(breeder: Breeder, edit tx: Tx, id: Int, patch: http.Patch<Settings>) -> Line {
  line = find(edit tx, id)
  changed = Line { id: line.id, settings: Flat(patch.applied_to(line.settings.value)) }
  names.check_change(line.settings.value.name, changed.settings.value.name)
  tx.save(access.editable_lines(breeder), line, changed)
  changed
}
