// How much of a line to multiply this season, so that the next one starts with enough.
import ./growth { Rate, grown, harvest_of }
import ./packing {
  Packet, Store, are_same_lots, is_right_for, living_in, take_oldest_first, taken_by,
}
import ./seed { Seeds, sprouts }

// `packets` has one packet for all of the plants, or is empty if there are none to sow.
pub data Sowing { plants: Seeds, packets: List<Packet>, left: Store }

// The living seed beyond the reserve that this leaves for next season.
pub spec fn carried_by(sowing: Sowing, rate: Rate) -> Int {
  living_in(sowing.left.lots) - sowing.left.reserve + harvest_of(sowing.plants, rate)
}

// The packet is right for the plants, it holds just what's gone from the store, and it leaves the
// reserve.
pub spec fn is_sown_from(sowing: Sowing, store: Store) -> Bool {
  sowing.packets.size == min(sowing.plants, 1)
    and (every packet in sowing.packets { is_right_for(packet, sowing.plants, store.lots) })
    and take_oldest_first(sowing.packets, sowing.left.lots)
    and sowing.left.reserve == store.reserve
    and are_same_lots(store.lots, sowing.left.lots)
    and (every at in 0..store.lots.size {
      sowing.left.lots[at].seeds + taken_by(sowing.packets, at) == store.lots[at].seeds
    })
    and ((sowing.plants == 0 and sowing.left == store)
      or living_in(sowing.left.lots) >= store.reserve)
}

// The most that's sure to be carried over by sowing one plant fewer, whose packet may lose a living
// seed to rounding.
pub spec fn carried_by_fewer(sowing: Sowing, store: Store, rate: Rate) -> Int {
  living_in(store.lots) - store.reserve - sowing.plants + harvest_of(sowing.plants - 1, rate)
}

pub proof fn needs_spare_seed(sowing: Sowing, store: Store) {
  require is_sown_from(sowing, store)
  claim sowing.plants == 0 or living_in(store.lots) >= store.reserve

  prove every at in 0..store.lots.size {
    sprouts(sowing.left.lots[at].seeds, sowing.left.lots[at].germination)
      <= sprouts(store.lots[at].seeds, store.lots[at].germination)
  }
}

pub fn nothing(store: Store) -> Sowing {
  claim is_sown_from(result, store) and result.plants == 0 and result.left == store

  Sowing { plants: 0, packets: [], left: store }
}

// Sows the fewest plants for next season to have `wanted` living seeds beyond the reserve, or
// returns none if the store can't do that.
pub fn to_carry(wanted: Int, store: Store, rate: Rate) -> Sowing? {
  claim if result is some(sowing) {
    is_sown_from(sowing, store) and carried_by(sowing, rate) >= wanted
  }

  // Nothing is sown if what's on the shelf will do.
  claim if living_in(store.lots) - store.reserve >= wanted { result?.plants == some(0) }

  // It only gives up if sowing all that's spare would fall short, and sows no more than it has to.
  claim if grown(living_in(store.lots) - store.reserve, rate, 0) >= wanted { result is not none }
  claim if result is some(sowing) and sowing.plants > 0 {
    carried_by_fewer(sowing, store, rate) < wanted
  }

  spare = store.spare()
  if spare >= wanted { return nothing(store) }
  if rate <= 1 { return none }

  // Rounding the packet up may cost a living seed, and then it takes a few more plants.
  for plants in growth.plants_to_gain(wanted - spare, rate)..=spare {
    invariant spare - plants + harvest_of(plants - 1, rate) < wanted

    packed = try store.pack(1, plants)
    if packed.left.spare() + growth.expected_harvest(plants, rate) >= wanted {
      return Sowing { plants, packets: packed.packets, left: packed.left }
    }
  }

  none
}
