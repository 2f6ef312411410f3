import ./packing
import ./seed

fn store_of(seeds: Seeds, percent: seed.Sprouted = 100, reserve: Seeds = 0) -> Store {
  germination = seed.Germination { sprouted: percent, tested: 100 }
  Store { lots: [packing.Lot { seeds, germination }], reserve }
}

test "only the shortfall is multiplied" {
  expect to_carry(100, store_of(100), 10)?.plants == 0
  expect to_carry(190, store_of(100), 10)?.plants == 10
  expect to_carry(191, store_of(100), 10)?.plants == 11
}

test "a handful can all be sown, apart from its reserve" {
  expect to_carry(100, store_of(15, reserve: 5), 10)?.plants == 10
  expect to_carry(101, store_of(15, reserve: 5), 10) is none
  expect to_carry(1, store_of(4, reserve: 5), 10) is none
}

test "a line that doesn't multiply isn't sown" { expect to_carry(101, store_of(100), 1) is none }

test "a living seed that's lost to rounding is made up" {
  // Ten plants take 12 seeds, which leaves 79 living of the 90, and not 80.
  expect to_carry(179, store_of(100, percent: 90), 10)?.plants == 10
  expect to_carry(180, store_of(100, percent: 90), 10)?.plants == 11
}

test "it sows the fewest plants that would do, and only gives up if none would" {
  store = store_of(40, percent: each(35, 90, 100), reserve: each(0, 7))
  rate = Rate.units(each(0, 101, 130, 200, 950))
  for wanted in 0..400 {
    fewest = List.filled_by(41, i => i).find_where(plants => {
      left = store.pack(min(plants, 1), plants)?.left else return false
      left.spare() + plants * rate.units / 100 >= wanted
    })

    expect to_carry(wanted, store, rate)?.plants == fewest
  }
}
