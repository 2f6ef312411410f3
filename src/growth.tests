expect past_rate([]) is none
expect past_rate([Crop { living_sown: 3, living_harvested: 50 }]) == 16.66

expect past_rate([
  Crop { living_sown: 90, living_harvested: 900 },
  Crop { living_sown: 10, living_harvested: 0 },
]) == 9

expect expected_harvest(3, 16.66) == 49
expect expected_harvest(1_000_000_000_000, 1_000_000) == 1_000_000_000_000_000_000
expect plants_to_gain(90, 10) == 10
expect plants_to_gain(91, 10) == 11

expect poor_rate(20, 30) == 14
expect poor_rate(12.34, 30) == 8.63
expect poor_rate(0.09, 90) == 0
expect poor_rate(1_000_000, 0) == 1_000_000

expect tested_harvest(3, 16.66, 10) == 39
expect tested_harvest(3, 16.66, 50) == 0

test "a far trial is divided by the rate once for each season" {
  expect needed_for([], 10) == 0
  expect needed_for([5000], 10) == 5000
  expect needed_for([0, 5000], 10) == 501
  expect needed_for([0, 0, 5000], 10) == 52
  expect needed_for([30, 200, 5000], 10) == 102
}

test "seed is kept on the shelf when sowing it would gain nothing" {
  for rate in [Rate.units(0), Rate.units(50), Rate.units(100)] {
    expect needed_for([10, 0, 500], rate) == 510
  }

  expect needed_for([0, 1], 10) == 1
}

test "each harvest on the way loses its test, and seed that's held loses nothing" {
  expect needed_for([5000], 10, per_test: 50) == 5000
  expect needed_for([0, 5000], 10, per_test: 50) == 506
  expect needed_for([0, 0, 5000], 10, per_test: 50) == 57
  expect needed_for([0, 0, 100], 10, per_test: 1000) == 100
}
