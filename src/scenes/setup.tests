// The records that scenes of several subjects start from. What one subject alone needs is at the
// top of its own file.
import ../client {
  add_line, add_lot, add_tested_lot, change_line, created, enter, fill_multiplication, plan_of,
  post_site, post_trial, set_season,
}

// Enters the line in a new trial that has a site of each name. Unless they're given, the sites'
// priorities are 1, 2 and so on.
pub fn add_trial(
  line: Int,
  season: Int,
  sites: [Str],
  plots: Int = 2,
  plants: Int = 50,
  priorities: [Int] = [],
) {
  trial = created(post_trial(season, plots, plants))
  expect enter(line, trial).status() == 204
  for at, site in sites {
    _ = created(post_site(trial, site, if priorities.is_empty() { at + 1 } else { priorities[at] }))
  }
}

// Records the plan's multiplication, which has to have this many plants, and returns its id.
pub fn sow(line: Int, plants: Int) -> Int {
  plan = plan_of(line)
  expect plan.int_at("multiplication.plants") == plants
  created(fill_multiplication(plan))
}

// ## Lines in season 1, whose lots are tested

// A line with enough for two of its three sites, whose ids are 1 to 3.
pub fn add_short_line() -> Int {
  line = add_line("B-17", reserve: 100)
  _ = add_tested_lot(line, seeds: 400, percent: 90)
  add_trial(line, 1, ["A", "B", "C"])
  line
}

// A line of 50 seeds beyond its reserve, whose trial next season needs 410. It's expected to
// multiply by 10, so 40 are to be sown.
pub fn add_growing_line() -> Int {
  line = add_line("B-17", reserve: 10)
  change_line(line, `{"assumed_rate":10}`)
  _ = add_tested_lot(line, seeds: 60)
  add_trial(line, 2, ["A"], plants: 204)
  line
}

// ## Lines in 2027, whose germination is assumed

// A line with untested lots of these sizes. It assumes that all of their seeds sprout, and that
// they multiply by 20.
pub fn add_perfect_line(lots: [Int], reserve: Int = 0, name: Str = "B-17") -> Int {
  expect set_season(2027).status() == 200
  line = add_line(name, reserve)
  change_line(line, `{"assumed_germination_percent":100,"assumed_rate":20}`)
  for seeds in lots { _ = add_lot(line, seeds) }
  line
}

// A line of 300 seeds has 81 plants in the field, for sites A, B and C in 2028. Returns the line
// and that multiplication.
pub fn add_sown_line(name: Str = "B-17") -> (Int, Int) {
  line = add_perfect_line([300], reserve: 20, name: name)
  add_trial(line, 2028, ["A", "B", "C"], plots: 3, plants: 200)
  (line, sow(line, plants: 81))
}

// A line whose lot of 300 seeds has 240 living, of which 20 are its reserve. Returns the line and
// that lot.
pub fn add_line_to_sample() -> (Int, Int) {
  line = add_perfect_line([], reserve: 20)
  change_line(line, `{"assumed_germination_percent":80}`)
  (line, add_lot(line, seeds: 300))
}
