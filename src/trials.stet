// Trials. Each is sown in one season, with the same plots for every line at every site.
import error
import format { Flat }
import json { Json }
import sql { Row }
import server/db { Page, Tx }
import server/http { Created }
import server/owned
import server/row
import server/row_ids { Id }
import server/verbs { Verbs }
import ./access { Breeder, Sites, Trials, User }
import ./lines
import ./names { Name }
import ./planner { PlantsPerPlot, Replicates }
import ./season { Season }

pub fn add_routes(edit router: http.Router<Text>) {
  router.read("GET /trials", list_trials)
  router.change("POST /trials", add_trial)
  router.query("GET /trials/:id", show_trial)
  router.change("PATCH /trials/:id", change_trial)
  router.change("DELETE /trials/:id", delete_trial)
  router.change("POST /trials/:trial_id/sites", add_site)
  router.change("PATCH /sites/:id", change_site)
  router.change("DELETE /sites/:id", delete_site)
  router.change("PUT /trials/:trial_id/lines/:line_id", enter_line)
  router.change("DELETE /trials/:trial_id/lines/:line_id", withdraw_line)
}

data Design is Json, Row {
  name: Name,
  season: Season,
  replicates: Replicates,
  plants_per_plot: PlantsPerPlot,
}

data Trial is Json, Row { id: Id<Trials>, design: Flat<Design> }

fn find(edit tx: Tx, id: Int) -> Trial { error.found(tx.find<Trial>(access.trials(), id)) }

fn list_trials(_: User, paging: owned.Wanted<500>) -> Page<Trial> {
  db.page<Trial>(access.trials(), "id", paging.page())
}

data Details is Json { trial: Flat<Trial>, sites: List<Site>, line_ids: List<Int> }

fn show_trial(_: User, edit tx: Tx, id: Int) -> Details {
  Details {
    trial: Flat(find(edit tx, id)),
    sites: tx.all<Site>(
      "select * from {access.sites()} where trial_id = {id} order by priority, id"
    ),
    line_ids: tx.all<Int>(
      "select line_id from {access.entries()} where trial_id = {id} order by line_id"
    ),
  }
}

// No plan would ever look at a trial that was put in a past season.
fn check_not_past(edit tx: Tx, design: Design) {
  if design.season < season.current(edit tx) {
    fail error.conflict("That season is over.", code: "season_over")
  }
}

fn add_trial(breeder: Breeder, edit tx: Tx, new: Design) -> Created<Trial> {
  names.check_new(new.name)
  check_not_past(edit tx, new)
  Created(row.required(tx.execute_one<Trial>("""
    insert into {access.editable_trials(breeder)} (name, season, replicates, plants_per_plot)
    values ({new.name}, {new.season}, {new.replicates}, {new.plants_per_plot})
    returning *
    """)))
}

fn change_trial(breeder: Breeder, edit tx: Tx, id: Int, patch: http.Patch<Design>) -> Trial {
  trial = find(edit tx, id)
  design = patch.applied_to(trial.design.value)
  names.check_change(trial.design.value.name, design.name)
  if design.season != trial.design.value.season { check_not_past(edit tx, design) }
  changed = Trial { id: trial.id, design: Flat(design) }
  tx.save(access.editable_trials(breeder), trial, changed)
  changed
}

fn delete_trial(breeder: Breeder, edit tx: Tx, id: Int) {
  tx.must_change("delete from {access.editable_trials(breeder)} where id = {id}")
}

// ## Sites

// The most important sites have 1.
type Priority = Int where 1 <= it <= 1_000_000

data SiteSettings is Json, Row { name: Name, priority: Priority }
data Site is Json, Row { id: Id<Sites>, trial_id: Int, settings: Flat<SiteSettings> }

fn add_site(breeder: Breeder, edit tx: Tx, trial_id: Int, new: SiteSettings) -> Created<Site> {
  names.check_new(new.name)
  _ = find(edit tx, trial_id)
  Created(
    tx.execute_one<Site>("""
      insert into {access.editable_sites(breeder)} (trial_id, name, priority)
      values ({trial_id}, {new.name}, {new.priority})
      on conflict (trial_id, name) do nothing returning *
      """)
      else fail error.conflict("The trial has a site of that name.", code: "name_taken")
  )
}

fn change_site(breeder: Breeder, edit tx: Tx, id: Int, patch: http.Patch<SiteSettings>) -> Site {
  site = error.found(tx.find<Site>(access.sites(), id))
  changed = Site { ..copy site, settings: Flat(patch.applied_to(site.settings.value)) }
  names.check_change(site.settings.value.name, changed.settings.value.name)
  tx.save(access.editable_sites(breeder), site, changed)
  changed
}

fn delete_site(breeder: Breeder, edit tx: Tx, id: Int) {
  tx.must_change("delete from {access.editable_sites(breeder)} where id = {id}")
}

// ## The lines in a trial

fn enter_line(breeder: Breeder, edit tx: Tx, trial_id: Int, line_id: Int) {
  _ = find(edit tx, trial_id)
  _ = lines.find(edit tx, line_id)
  tx.execute("""
    insert into {access.editable_entries(breeder)} (trial_id, line_id) values ({trial_id}, {line_id})
    on conflict (trial_id, line_id) do nothing
    """)
}

fn withdraw_line(breeder: Breeder, edit tx: Tx, trial_id: Int, line_id: Int) {
  entries = access.editable_entries(breeder)
  tx.must_change("delete from {entries} where trial_id = {trial_id} and line_id = {line_id}")
}
