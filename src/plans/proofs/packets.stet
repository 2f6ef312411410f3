// The planner names a lot by its position, and a reply names it by its id. These lemmas carry
// what's proved of the planner's packets over to the reply.
part of plans

spec fn have_rising_ids(lots: [stock.Lot]) -> Bool {
  every later in 0..lots.size {
    every at in 0..later { lots[at].id < lots[later].id }
  }
}

spec fn as_stored(lots: [stock.Lot]) -> [packing.Lot] {
  lots.map(lot => packing.Lot {
    seeds: lot.seeds_left,
    germination: lot.germination else seed.Germination { sprouted: 0, tested: 1 },
  })
}

spec fn is_scoop_listed_as(scoop: packing.Scoop, shown: Scoop, lots: [stock.Lot]) -> Bool {
  lot = lots.get(scoop.lot) else return false
  shown.lot_id == lot.id
    and shown.seeds == scoop.seeds
    and (shown.grams.units - 1) * 1000
      < shown.seeds * lot.thousand_seed_grams.units
      <= shown.grams.units * 1000
}

spec fn is_listed_as(packet: packing.Packet, shown: Packet, lots: [stock.Lot]) -> Bool {
  shown.scoops.size == packet.scoops.size
    and shown.seeds == shown.scoops.sum(scoop => scoop.seeds)
    and every at in 0..packet.scoops.size {
      is_scoop_listed_as(packet.scoops[at], shown.scoops[at], lots)
    }
}

spec fn are_listed_as(packets: [packing.Packet], shown: [Packet], lots: [stock.Lot]) -> Bool {
  shown.size == packets.size
    and every at in 0..packets.size { is_listed_as(packets[at], shown[at], lots) }
}

proof fn shelf_has_rising_ids(lots: [stock.Lot], now: Season) {
  require every at in 1..lots.size { lots[at - 1].id < lots[at].id }
  claim have_rising_ids(shelf_of(lots, now))
}

proof fn listing_takes_the_same(packets: [packing.Packet], shown: [Packet], lots: [stock.Lot]) {
  require are_listed_as(packets, shown, lots), have_rising_ids(lots)
  claim every at in 0..lots.size {
    taken_by(shown, lots[at].id) == packing.taken_by(packets, at)
  } by {
    prove every i in 0..packets.size {
      shown[i].seeds_from(lots[at].id) == packing.seeds_from(packets[i], at)
    }
  }
}

proof fn packet_is_right(packet: packing.Packet, shown: Packet, plants: Int, lots: [stock.Lot]) {
  require is_listed_as(packet, shown, lots), have_rising_ids(lots)
  require packing.is_right_for(packet, plants, as_stored(lots))
  claim shown.is_right_for(plants, lots)

  prove every i in 0..packet.scoops.size {
    shown.scoops[i].lot_in(lots) == some(lots[packet.scoops[i].lot])
  }
}

proof fn listing_is_right(
  packets: [packing.Packet],
  shown: [Packet],
  plants: Int,
  lots: [stock.Lot],
) {
  require are_listed_as(packets, shown, lots), have_rising_ids(lots)
  require every packet in packets { packing.is_right_for(packet, plants, as_stored(lots)) }
  claim are_right_for(shown, packets.size, plants, lots)

  prove every i in 0..shown.size { shown[i].is_right_for(plants, lots) } by {
    packet_is_right(packets[i], shown[i], plants, lots)
  }
}

// Lot by lot, the reply's packets leave what the planner's do.
proof fn leaves_the_same(plan: LinePlan, decided: planner.Plan, sowing: Sowing, lots: [stock.Lot]) {
  spec left = sowing.left.lots

  require packing.are_same_lots(as_stored(lots), left)
  require every at in 0..lots.size {
    taken_by_sites(plan.packet_list, lots[at].id) == planner.taken_by_sites(decided.decisions, at)
      and taken_by_multiplication(plan.multiplication, lots[at].id)
        == packing.taken_by(sowing.packets, at)
      and left[at].seeds
          + planner.taken_by_sites(decided.decisions, at)
          + packing.taken_by(sowing.packets, at)
        == lots[at].seeds_left
  }

  claim every at in 0..lots.size { plan.seeds_left_in(lots[at]) == left[at].seeds }
  claim plan.living_left_in(lots) == packing.living_in(left)
  claim packing.living_in(left) <= packing.living_in(as_stored(lots)) by {
    packing_adds_no_seed(decided, sowing, as_stored(lots))
  }
}

proof fn packing_adds_no_seed(plan: planner.Plan, sowing: Sowing, lots: [packing.Lot]) {
  require packing.are_same_lots(lots, sowing.left.lots)
  require every at in 0..lots.size {
    sowing.left.lots[at].seeds
        + planner.taken_by_sites(plan.decisions, at)
        + packing.taken_by(sowing.packets, at)
      == lots[at].seeds
  }

  claim packing.living_in(sowing.left.lots) <= packing.living_in(lots)

  prove every at in 0..lots.size { sowing.left.lots[at].seeds <= lots[at].seeds }
}
