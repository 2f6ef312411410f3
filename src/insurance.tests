import ./seed { Germination }

fn store_of(seeds: Seeds, percent: seed.Sprouted = 100, reserve: Seeds = 0) -> Store {
  germination = Germination { sprouted: percent, tested: 100 }
  Store { lots: [packing.Lot { seeds, germination }], reserve }
}

// Each site is its seasons ahead and the living seed that it needs, the most important first.
fn sites_of(sites: [(Int, Int)]) -> List<Site> {
  List.filled_by(sites.size, id => Site {
    id,
    priority: id,
    seasons_ahead: sites[id].0,
    replicates: 1,
    plants_per_plot: sites[id].1 - 1,
  })
}

// The sites are all promised, on a harvest that turns out to give just `carried`. Later ones double
// the seed, and lose 10 to their test.
fn risks_with(carried: Int, sites: [(Int, Int)]) -> List<Bool> {
  supply = planner.Supply { store: store_of(0), incoming: 10_000, rate: 10, can_sow: true }
  allotment = planner.plan(sites_of(sites), supply).allotment
  poor = Poor { rate: 2, seeds_per_test: 10, incoming: carried }
  poor.risks(sites_of(sites), allotment.demands, allotment.sowing)
}

test "a season's sites are covered in the order that they were decided" {
  sites = [(1, 100), (1, 50)]
  expect risks_with(150, sites) == [false, false]
  expect risks_with(149, sites) == [false, true]
  expect risks_with(99, sites) == [true, true]
  expect risks_with(0, []) == []
}

// The first site needs 106 carried into its season's multiplication.
test "a later site waits for less important ones of earlier seasons, and they wait for it" {
  sites = [(2, 200), (1, 50), (1, 30)]
  expect risks_with(186, sites) == [false, false, false]
  expect risks_with(185, sites) == [true, false, true]
  expect risks_with(155, sites) == [true, true, true]
}

test "a less important site of a later season puts no other at risk" {
  expect risks_with(50, [(1, 50), (2, 200)]) == [false, true]
}

// The plants for one site next season, which needs `demand`.
fn plants_for(demand: Int, store: Store, rate: Rate, poor_rate: Rate, per_test: Int = 0) -> Int {
  supply = Supply { store, incoming: 0, rate, can_sow: true }
  plan = planner.plan(sites_of([(1, demand)]), supply)
  expect plan.decisions[0].verdict == :kept
  poor = Poor { rate: poor_rate, seeds_per_test: per_test, incoming: 0 }
  poor.insure(plan.allotment, supply).plants
}

test "nothing is sown, or lost to a test, if the shelf will do" {
  expect plants_for(100, store_of(100), 10, 5, per_test: 50) == 0
  expect plants_for(101, store_of(100), 10, 5, per_test: 50) == 13
}

test "all of the seed is only sown if its poor harvest is more than the plants" {
  expect plants_for(190, store_of(100), 10, 1.5, per_test: 49) == 100
  expect plants_for(190, store_of(100), 10, 1.5, per_test: 50) == 10
}

// 85 plants would take 95 seeds, and the five that are left are only four living.
test "the most plants stop short of a packet whose rounding would take the reserve" {
  expect plants_for(500, store_of(100, percent: 90, reserve: 5), 10, 2) == 84
}

// The shelf has 115 to spare. From 109 plants on, rounding loses one, and the harvest is no larger.
test "the most plants stop short of a packet whose rounding would break a promise" {
  expect plants_for(117, store_of(129, percent: 90, reserve: 1), 1.02, 1.01) == 108
}
