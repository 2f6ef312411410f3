// A part of a seed isn't counted.
expect count(100, 40) == 2500
expect count(1, 45) == 22
expect count(0.039, 40) == 0
expect count(10_000_000, 0.01) == 1_000_000_000_000

expect weigh(112, 40) == 4.48
expect weigh(3, 0.5) == 0.002

expect Germination { sprouted: 90, tested: 100 }.living(25) == 22
expect Germination { sprouted: 0, tested: 100 }.living(25) == 0

expect Germination { sprouted: 90, tested: 100 }.seeds_for(100) == 112
expect Germination { sprouted: 90, tested: 100 }.seeds_for(90) == 100
expect Germination { sprouted: 2, tested: 3 }.seeds_for(100) == 150

test "what's weighed out has at least the seeds asked for" (seeds: u16, size: SeedSize) {
  expect count(weigh(seeds, size), size) >= seeds
}
