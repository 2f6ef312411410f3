import ./seed { Germination, Seeds }

fn supply_of(seeds: Seeds, reserve: Seeds = 0, rate: Rate = 0, incoming: Int = 0) -> Supply {
  lot = packing.Lot { seeds, germination: Germination { sprouted: 1, tested: 1 } }
  Supply { store: Store { lots: [lot], reserve }, incoming, rate }
}

// A site of two plots.
fn site_of(id: Int, priority: Int, plants: PlantsPerPlot, ahead: SeasonsAhead = 0) -> Site {
  Site { id, priority, seasons_ahead: ahead, replicates: 2, plants_per_plot: plants }
}

fn Plan.kept(self) -> List<Int> {
  @decisions.filter(decision => decision.verdict == :kept).map(decision => decision.site.id)
}

test "sites are dropped whole, from the least important up" {
  sites = [site_of(1, 3, 50), site_of(2, 1, 50), site_of(3, 2, 50)]
  expect plan(sites, supply_of(320, reserve: 20)).kept() == [2, 3, 1]
  expect plan(sites, supply_of(319, reserve: 20)).kept() == [2, 3]
  expect plan(sites, supply_of(119, reserve: 20)).kept() == []
  expect plan([], supply_of(0)).kept() == []
}

test "a small site doesn't pass a dropped one of its season" {
  decisions = plan([site_of(1, 1, 500), site_of(2, 2, 5)], supply_of(100)).decisions
  expect decisions.map(decision => decision.verdict) == [:too_little_seed, :outranked]
}

test "a tie goes to the sooner season, and then to the older site" {
  sites = [site_of(1, 1, 50, ahead: 1), site_of(3, 1, 50), site_of(2, 1, 50)]
  expect plan(sites, supply_of(150)).kept() == [2]
}

test "the priorities decide between testing now and multiplying" {
  supply = supply_of(130, rate: 10)
  testing = plan([site_of(1, 1, 50), site_of(2, 2, 499, ahead: 1)], supply)
  expect testing.kept() == [1] and testing.allotment.sowing.plants == 0

  multiplying = plan([site_of(1, 2, 50), site_of(2, 1, 499, ahead: 1)], supply)
  expect multiplying.kept() == [2] and multiplying.allotment.sowing.plants == 97
}

test "a handful that's too small to test now is multiplied for a trial two seasons off" {
  result = plan([site_of(1, 1, 50), site_of(2, 2, 499, ahead: 2)], supply_of(20, 5, rate: 10))
  expect result.kept() == [2] and result.allotment.sowing.plants == 10
}

test "seed that's in the field supplies later seasons only, and makes up the reserve first" {
  sites = [site_of(1, 1, 49), site_of(2, 2, 49, ahead: 1)]
  expect plan(sites, supply_of(0, reserve: 30, incoming: 130)).kept() == [2]
  expect plan(sites, supply_of(0, reserve: 30, incoming: 129)).kept() == []
}

test "a trial at the horizon is reached by holding the seed until it's needed" {
  result = plan([site_of(1, 1, 100_000, ahead: horizon)], supply_of(10, rate: 10))
  expect result.kept() == [1] and result.allotment.sowing.plants == 0
}
