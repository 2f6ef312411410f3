// The records that scenes of several subjects start from. What one subject alone needs is at the
// top of its own file.
import ../client { created, enter, post_site, post_trial }

// Enters the line in a new trial that has a site of each name. Unless they're given, the sites'
// priorities are 1, 2 and so on.
pub fn add_trial(
  line: Int,
  season: Int,
  sites: [Str],
  plots: Int = 2,
  plants: Int = 50,
  priorities: [Int] = [],
) {
  trial = created(post_trial(season, plots, plants))
  expect enter(line, trial).status() == 204
  for at, site in sites {
    _ = created(post_site(trial, site, if priorities.is_empty() { at + 1 } else { priorities[at] }))
  }
}
