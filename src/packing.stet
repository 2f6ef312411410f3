// Putting a line's seed into packets, without touching its reserve.
import ./seed { Germination, Seeds, are_all_needed, sprouts }

pub data Lot { seeds: Seeds, germination: Germination }

// A line's seed. The lots are used in order, and the reserve is in living seeds.
pub data Store { lots: List<Lot>, reserve: Seeds }

// Seeds from one lot, which is named by its position in the store.
pub data Scoop { lot: Size, seeds: Seeds }

// It has several scoops if a lot ran out part way.
pub data Packet { scoops: List<Scoop> }

// Some packets, and the store as they leave it.
pub data Packed { packets: List<Packet>, left: Store }

// ## Terms for the claims

pub spec fn living_in(lots: [Lot]) -> Int { lots.sum(lot => sprouts(lot.seeds, lot.germination)) }

pub spec fn plants_from(scoop: Scoop, lots: [Lot]) -> Int {
  if scoop.lot < lots.size { sprouts(scoop.seeds, lots[scoop.lot].germination) } else { 0 }
}

// How many plants to expect of a packet that was filled from these lots.
pub spec fn plants_in(packet: Packet, lots: [Lot]) -> Int {
  packet.scoops.sum(scoop => plants_from(scoop, lots))
}

// It has at most one scoop from each lot, and no seed that it could do without.
pub spec fn is_lean(packet: Packet, lots: [Lot]) -> Bool {
  scoops = packet.scoops
  (every later in 0..scoops.size {
    every at in 0..later { scoops[at].lot < scoops[later].lot }
  })
    and every scoop in scoops {
      scoop.lot < lots.size and are_all_needed(scoop.seeds, lots[scoop.lot].germination)
    }
}

// It gives exactly these plants, and would fall short with any seed taken out.
pub spec fn is_right_for(packet: Packet, plants: Int, lots: [Lot]) -> Bool {
  plants_in(packet, lots) == plants and is_lean(packet, lots)
}

// The oldest `count` lots have no living seed left.
pub spec fn are_used_up(lots: [Lot], count: Int) -> Bool {
  every at in 0..min(count, lots.size) { sprouts(lots[at].seeds, lots[at].germination) == 0 }
}

// The packets take nothing from a lot while they leave living seed in an older one.
pub spec fn take_oldest_first(packets: [Packet], left: [Lot]) -> Bool {
  every packet in packets {
    every scoop in packet.scoops { are_used_up(left, scoop.lot) }
  }
}

pub spec fn seeds_from(packet: Packet, lot: Int) -> Int {
  packet.scoops.sum(scoop => if scoop.lot == lot { scoop.seeds } else { 0 })
}

pub spec fn taken_by(packets: [Packet], lot: Int) -> Int {
  packets.sum(packet => seeds_from(packet, lot))
}

pub spec fn are_same_lots(before: [Lot], after: [Lot]) -> Bool {
  after.size == before.size
    and every at in 0..before.size { after[at].germination == before[at].germination }
}

pub spec fn has_only_shrunk(before: [Lot], after: [Lot]) -> Bool {
  are_same_lots(before, after)
    and every at in 0..before.size { after[at].seeds <= before[at].seeds }
}

pub proof fn used_up_stays_so(packets: [Packet], before: [Lot], after: [Lot]) {
  require take_oldest_first(packets, before), has_only_shrunk(before, after)
  claim take_oldest_first(packets, after)
}

pub proof fn right_for_the_same_lots(packets: [Packet], plants: Int, before: [Lot], after: [Lot]) {
  require are_same_lots(before, after),
    every packet in packets { is_right_for(packet, plants, after) }
  claim every packet in packets { is_right_for(packet, plants, before) }
}

// ## Packing

// The living seeds beyond the reserve. It's negative if the line has fallen below its reserve.
pub fn Store.spare(self) -> Int {
  claim result == living_in(@lots) - @reserve

  @lots.sum(lot => lot.germination.living(lot.seeds)) - @reserve
}

// A lot that gives all of its living seed loses just that, and any other at most one more.
proof fn rounding_costs_little(lot: Lot, share: Int, seeds: Int) {
  require 0 < share <= sprouts(lot.seeds, lot.germination), seeds >= 0
  require sprouts(seeds, lot.germination) == share
  require (seeds - 1) * lot.germination.sprouted < share * lot.germination.tested
  claim seeds <= lot.seeds
  claim share
    <= sprouts(lot.seeds, lot.germination) - sprouts(lot.seeds - seeds, lot.germination)
    <= share + 1
  claim sprouts(lot.seeds - seeds, lot.germination) >= 0
}

// Takes a packet for this many plants. Returns none, with the lots emptied, if they run out.
fn take_packet(edit lots: List<Lot>, plants: Seeds) -> Packet? {
  claim are_same_lots(old lots, lots)
  claim (result is none) == (living_in(old lots) < plants)
  claim if result is some(packet) {
    is_right_for(packet, plants, old lots)
      and (every scoop in packet.scoops { are_used_up(lots, scoop.lot) })
      and plants <= living_in(old lots) - living_in(lots) <= plants + 1
      and every at in 0..lots.size {
        lots[at].seeds + seeds_from(packet, at) == (old lots)[at].seeds
      }
  }

  var packet = Packet { scoops: [] }, wanted = plants
  for at in 0..lots.size {
    invariant is_right_for(packet, plants - wanted, old lots)
    invariant every scoop in packet.scoops { scoop.lot < at and are_used_up(lots, scoop.lot) }
    invariant wanted == 0 or are_used_up(lots, at)
    invariant plants - wanted == min(plants, living_in((old lots)[..at]))
    invariant plants - wanted
      <= living_in(old lots) - living_in(lots)
      <= plants - wanted + if wanted == 0 { 1 } else { 0 }

    lot = lots[at]
    share = min(wanted, lot.germination.living(lot.seeds))
    if share == 0 { continue }
    seeds = lot.germination.seeds_for(share)
    proof rounding_costs_little(lot, share, seeds)
    packet.scoops.push(Scoop { lot: at, seeds })
    lots[at].seeds -= seeds
    wanted -= share
  }

  if wanted == 0 { packet } else { none }
}

// Fills `count` packets, each for this many plants. It fills all of them, or returns none.
pub fn Store.pack(self, count: Size, plants: Seeds) -> Packed? {
  claim if result is some(packed) {
    packed.packets.size == count
      and take_oldest_first(packed.packets, packed.left.lots)
      and every packet in packed.packets { is_right_for(packet, plants, @lots) }
  }

  // The packets hold just what's gone from the lots, and the reserve is still there.
  claim if result is some(Packed { packets, left }) {
    left.reserve == @reserve
      and living_in(left.lots) >= @reserve
      and are_same_lots(@lots, left.lots)
      and every at in 0..@lots.size {
        left.lots[at].seeds + taken_by(packets, at) == @lots[at].seeds
      }
  }

  // Rounding up costs at most one living seed for each packet.
  claim if living_in(@lots) - @reserve >= count * (plants + 1) { result is not none }
  claim if result is some(packed) {
    count * plants <= living_in(@lots) - living_in(packed.left.lots) <= count * (plants + 1)
  }

  var packets = List<Packet>(), left = self
  for _ in 0..count { packets.push(try take_packet(edit left.lots, plants)) }
  if left.spare() < 0 { return none }
  Packed { packets, left }
}
