// Trials. Each is sown in one season, with the same plots for every line at every site.
import error
import format { Flat }
import json { Json }
import sql { Row }
import server/db { Page, Tx }
import server/http { Created }
import server/owned
import server/row
import server/row_ids { Id }
import server/verbs { Verbs }
import ./access { Breeder, Trials, User }
import ./lines { Name }
import ./planner { PlantsPerPlot, Replicates }
import ./season { Season }

pub fn add_routes(edit router: http.Router<Text>) {
  router.read("GET /trials", list_trials)
  router.change("POST /trials", add_trial)
  router.change("PATCH /trials/:id", change_trial)
  router.change("DELETE /trials/:id", delete_trial)
}

data Design is Json, Row {
  name: Name,
  season: Season,
  replicates: Replicates,
  plants_per_plot: PlantsPerPlot,
}

data Trial is Json, Row { id: Id<Trials>, design: Flat<Design> }

fn find(edit tx: Tx, id: Int) -> Trial { error.found(tx.find<Trial>(access.trials(), id)) }

fn list_trials(_: User, paging: owned.Wanted<500>) -> Page<Trial> {
  db.page<Trial>(access.trials(), "id", paging.page())
}

// No plan would ever look at a trial that was put in a past season.
fn check_not_past(edit tx: Tx, design: Design) {
  if design.season < season.current(edit tx) {
    fail error.conflict("That season is over.", code: "season_over")
  }
}

fn add_trial(breeder: Breeder, edit tx: Tx, new: Design) -> Created<Trial> {
  check_not_past(edit tx, new)
  Created(row.required(tx.execute_one<Trial>("""
    insert into {access.editable_trials(breeder)} (name, season, replicates, plants_per_plot)
    values ({new.name}, {new.season}, {new.replicates}, {new.plants_per_plot})
    returning *
    """)))
}

fn change_trial(breeder: Breeder, edit tx: Tx, id: Int, patch: http.Patch<Design>) -> Trial {
  trial = find(edit tx, id)
  design = patch.applied_to(trial.design.value)
  if design.season != trial.design.value.season { check_not_past(edit tx, design) }
  changed = Trial { id: trial.id, design: Flat(design) }
  tx.save(access.editable_trials(breeder), trial, changed)
  changed
}

fn delete_trial(breeder: Breeder, edit tx: Tx, id: Int) {
  tx.must_change("delete from {access.editable_trials(breeder)} where id = {id}")
}
