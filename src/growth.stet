// How seed multiplies from one season to the next, and how much has to be in hand today to supply
// the seasons to come. Every amount here is in living seeds.
import ./seed { Seeds }

// The living seeds harvested for each one sown.
pub type Rate = Decimal(2) where 0 <= it <= 1_000_000

// How far below a line's rate a harvest may fall, in percent.
pub type Margin = Int where 0 <= it <= 90

// What each harvest loses to its germination test.
pub type SeedsPerTest = Int where 0 <= it <= 1000

// A multiplication that has been harvested.
pub data Crop { living_sown: Int, living_harvested: Seeds }
  where is_plausible(living_sown, living_harvested)

// Whether some Rate takes the one to the other.
pub fn is_plausible(living_sown: Int, living_harvested: Seeds) -> Bool {
  living_sown > 0 and living_harvested.ceil_div(1_000_000) <= living_sown
}

// Pools the crops, so that a large one counts for more than a small one. It's rounded down.
pub fn past_rate(crops: [Crop]) -> Rate? {
  claim (result is none) == crops.is_empty()
  claim if result is some(rate) {
    rate.units
      == 100 * crops.sum(crop => crop.living_harvested) / crops.sum(crop => crop.living_sown)
  }

  if crops.is_empty() { return none }
  Rate.units(100 * crops.sum(crop => crop.living_harvested) / crops.sum(crop => crop.living_sown))
}

pub spec fn harvest_of(plants: Int, rate: Rate) -> Int { plants * rate.units / 100 }

pub fn expected_harvest(plants: Size, rate: Rate) -> Int {
  claim result == harvest_of(plants, rate)

  Int(i128(plants) * rate.units / 100)
}

pub fn poor_rate(rate: Rate, margin: Margin) -> Rate {
  claim result.units * 100 <= rate.units * (100 - margin) < (result.units + 1) * 100
  claim result <= rate

  Rate.units(rate.units * (100 - margin) / 100)
}

pub spec fn tested_harvest_of(plants: Int, rate: Rate, per_test: SeedsPerTest) -> Int {
  max(harvest_of(plants, rate) - per_test, 0)
}

// What's left of a harvest after its germination test.
pub fn tested_harvest(plants: Seeds, rate: Rate, per_test: SeedsPerTest) -> Int {
  claim result == tested_harvest_of(plants, rate, per_test)

  max(expected_harvest(plants, rate) - per_test, 0)
}

// The fewest plants whose harvest exceeds the seed sown by `gain`.
pub fn plants_to_gain(gain: Int, rate: Rate) -> Int {
  require gain > 0, rate > 1
  claim result > 0
  claim harvest_of(result, rate) - result >= gain
  claim harvest_of(result - 1, rate) - (result - 1) < gain

  (100 * gain).ceil_div(rate.units - 100)
}

// The most that some seed can become in a season, either on the shelf or all sown. Its packet may
// lose one living seed to rounding, and its harvest loses `per_test`.
pub spec fn grown(seed: Int, rate: Rate, per_test: SeedsPerTest) -> Int {
  if seed > 0 { max(seed, harvest_of(seed - 1, rate) - per_test) } else { seed }
}

// Whether this seed supplies each season's demand in turn, when what's left over is grown on.
pub spec fn is_enough(seed: Int, demands: [Int], rate: Rate, per_test: SeedsPerTest) -> Bool {
  if demands.is_empty() { return seed >= 0 }
  seed >= demands[0]
    and is_enough(grown(seed - demands[0], rate, per_test), demands[1..], rate, per_test)
}

pub proof fn more_is_enough(
  less: Int,
  more: Int,
  demands: [Int],
  rate: Rate,
  per_test: SeedsPerTest,
) {
  claim if less <= more and is_enough(less, demands, rate, per_test) {
    is_enough(more, demands, rate, per_test)
  }

  if demands.is_empty() { return }
  more_is_enough(
    grown(less - demands[0], rate, per_test),
    grown(more - demands[0], rate, per_test),
    demands[1..],
    rate,
    per_test,
  )
}

// What's enough with poor harvests is enough with better ones.
pub proof fn better_is_enough(
  less: Int,
  more: Int,
  demands: [Int],
  poor: Rate,
  per_test: SeedsPerTest,
  rate: Rate,
) {
  require poor <= rate
  claim if less <= more and is_enough(less, demands, poor, per_test) {
    is_enough(more, demands, rate, 0)
  }

  if demands.is_empty() { return }
  better_is_enough(
    grown(less - demands[0], poor, per_test),
    grown(more - demands[0], rate, 0),
    demands[1..],
    poor,
    per_test,
    rate,
  )
}

pub proof fn smaller_demands_are_met(
  less: Int,
  more: Int,
  larger: [Int],
  smaller: [Int],
  rate: Rate,
  per_test: SeedsPerTest,
) {
  require smaller.size == larger.size, every at in 0..larger.size { smaller[at] <= larger[at] }
  claim if less <= more and is_enough(less, larger, rate, per_test) {
    is_enough(more, smaller, rate, per_test)
  }

  if larger.is_empty() { return }
  smaller_demands_are_met(
    grown(less - larger[0], rate, per_test),
    grown(more - smaller[0], rate, per_test),
    larger[1..],
    smaller[1..],
    rate,
    per_test,
  )
}

// The least seed that becomes `wanted` in a season.
fn seed_before(wanted: Int, rate: Rate, per_test: SeedsPerTest) -> Int {
  require wanted >= 0
  claim 0 <= result <= wanted
  claim grown(result - 1, rate, per_test) < wanted <= grown(result, rate, per_test)

  if rate <= 1 { return wanted }
  min(wanted, (100 * (wanted + per_test)).ceil_div(rate.units) + 1)
}

// Works backward from the last season, to the least seed that the first has to start with.
pub fn needed_for(demands: [Int], rate: Rate, per_test: SeedsPerTest = 0) -> Int {
  require demands.all(demand => demand >= 0)
  claim 0 <= result <= demands.sum()
  claim is_enough(result, demands, rate, per_test)
    and not is_enough(result - 1, demands, rate, per_test)
  claim every seed: Int { is_enough(seed, demands, rate, per_test) == (seed >= result) } by {
    more_is_enough(result, seed, demands, rate, per_test)
  }

  var needed = 0
  for at, demand in reverse demands {
    // It's enough for the seasons that have been looked at.
    invariant is_enough(needed, demands[at..], rate, per_test)

    carried = seed_before(needed, rate, per_test)
    needed = demand + carried
  }

  needed
}
