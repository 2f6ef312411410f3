fn lot(seeds: Seeds, percent: seed.Sprouted) -> Lot {
  Lot { seeds, germination: Germination { sprouted: percent, tested: 100 } }
}

// Each packet, as its scoops' lots and seeds.
fn scoops_of(packed: Packed?) -> Text {
  packets = packed?.packets else return "none"
  "{packets.map(packet => packet.scoops.map(scoop => (scoop.lot, scoop.seeds)))}"
}

test "a packet is rounded up for the seeds that won't sprout" {
  store = Store { lots: [lot(1000, 90)], reserve: 0 }
  expect scoops_of(store.pack(2, 100)) == "[[(0, 112)], [(0, 112)]]"
}

test "a packet is topped up from the next lot that has living seed" {
  store = Store { lots: [lot(140, 100), lot(500, 0), lot(500, 50)], reserve: 0 }
  expect scoops_of(store.pack(3, 100)) == "[[(0, 100)], [(0, 40), (2, 120)], [(2, 200)]]"
}

test "packets may reach the reserve, but not by one seed more" {
  expect Store { lots: [lot(250, 100)], reserve: 50 }.pack(2, 100) is not none
  expect Store { lots: [lot(249, 100)], reserve: 50 }.pack(2, 100) is none
  expect Store { lots: [], reserve: 0 }.pack(1, 1) is none
}

test "the seeds added by rounding up don't come from the reserve" {
  // Of these, 150 are living. But the packet takes 112, and the other 55 are only 49 living.
  expect Store { lots: [lot(167, 90)], reserve: 50 }.pack(1, 100) is none
  expect Store { lots: [lot(168, 90)], reserve: 50 }.pack(1, 100) is not none
}
