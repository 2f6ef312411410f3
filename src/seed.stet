// Counting seed: from a weight to seeds, from seeds to living seeds, and back. A "living seed" is
// one that's expected to sprout. What a line has is rounded down, and what it needs is rounded up.
must not panic

import json { Json }

// The heaviest lot, of the smallest seed, has this many.
pub type Seeds = Int where 0 <= it <= 1_000_000_000_000

pub type Grams = Decimal(3)
pub type LotWeight = Grams where 0 <= it <= 10_000_000

// The weight of a thousand seeds.
pub type SeedSize = Grams where 0.01 <= it <= 100_000

pub type Tested = Int where 1 <= it <= 10_000
pub type Sprouted = Int where 0 <= it <= 10_000

// Kept as the test's own counts, since a percentage would round two of three.
pub data Germination { sprouted: Sprouted, tested: Tested } where sprouted <= tested
pub Germination is Json

// The whole seeds in a weight.
pub fn count(weight: LotWeight, size: SeedSize) -> Seeds {
  claim result * size.units <= weight.units * 1000 < (result + 1) * size.units

  weight.units * 1000 / size.units
}

// What to weigh out to get these seeds, to the milligram above.
pub fn weigh(seeds: Seeds, size: SeedSize) -> Grams {
  require seeds * size.units <= 10_000_000_000_000  // They come from one lot.
  claim (result.units - 1) * 1000 < seeds * size.units <= result.units * 1000

  Grams.units((seeds * size.units).ceil_div(1000))
}

// The claims' own word for how many whole plants to expect.
pub spec fn sprouts(seeds: Int, germination: Germination) -> Int {
  seeds * germination.sprouted / germination.tested
}

// With one seed fewer, these would give fewer plants.
pub spec fn are_all_needed(seeds: Int, germination: Germination) -> Bool {
  seeds > 0 and sprouts(seeds - 1, germination) < sprouts(seeds, germination)
}

pub fn Germination.living(self, seeds: Seeds) -> Seeds {
  claim result == sprouts(seeds, self)
  claim result * @tested <= seeds * @sprouted < (result + 1) * @tested

  seeds * @sprouted / @tested
}

// The fewest whole seeds that are expected to give this many plants.
pub fn Germination.seeds_for(self, plants: Seeds) -> Int {
  require @sprouted > 0
  claim sprouts(result, self) == plants
  claim plants == 0 or are_all_needed(result, self)
  claim (result - 1) * @sprouted < plants * @tested <= result * @sprouted

  (plants * @tested).ceil_div(@sprouted)
}
