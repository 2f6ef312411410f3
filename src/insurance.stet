// What poor harvests would do to a plan's promises, and how much to multiply against them. The
// sites have already been decided and packed, at the full rate, and nothing here changes that.
import ./growth { Rate, SeedsPerTest, grown, harvest_of, is_enough, tested_harvest_of }
import ./packing { Store, living_in }
import ./planner { Allotment, Site, Supply, horizon, most_taken_by }
import ./seed { Seeds }
import ./sowing { Sowing, carried_by_fewer, is_sown_from }

// `incoming` is what next season gets from multiplications that are already sown, if they're poor.
pub data Poor { rate: Rate, seeds_per_test: SeedsPerTest, incoming: Int }

// ## Terms for the claims

// The living seed beyond the reserve that next season starts with.
pub spec fn Poor.carried_by(self, sowing: Sowing) -> Int {
  living_in(sowing.left.lots)
    - sowing.left.reserve
    + tested_harvest_of(sowing.plants, @rate, @seeds_per_test)
    + @incoming
}

pub spec fn Poor.covers(self, sowing: Sowing, demands: [Int]) -> Bool {
  is_enough(@carried_by(sowing), demands, @rate, @seeds_per_test)
}

// Whether this seed is enough, on top of what's already sown.
spec fn Poor.is_enough(self, seed: Int, demands: [Int]) -> Bool {
  is_enough(seed + @incoming, demands, @rate, @seeds_per_test)
}

spec fn Poor.gains_by(self, plants: Int) -> Bool {
  tested_harvest_of(plants, @rate, @seeds_per_test) > plants
}

pub spec fn demand_in(sites: [Site], seasons_ahead: Int) -> Int {
  sites.sum(site => if site.seasons_ahead == seasons_ahead { most_taken_by(site) } else { 0 })
}

// The demands of one site, the sites decided before it, and all the sites of earlier seasons.
pub spec fn demands_through(sites: [Site], at: Int) -> [Int] {
  range_list(0, horizon).map(due => {
    demand_in(if due + 1 < sites[at].seasons_ahead { sites } else { sites[..at + 1] }, due + 1)
  })
}

// ## Sites at risk

fn Poor.carried(self, sowing: Sowing) -> Int {
  sowing.left.spare() + growth.tested_harvest(sowing.plants, @rate, @seeds_per_test) + @incoming
}

// Says whether each promised site is at risk. They're in the order that they were decided, and
// `demands` is what they all need in each season.
pub fn Poor.risks(self, promised: [Site], demands: [Int], sowing: Sowing) -> List<Bool> {
  proved require demands.size == horizon, every site in promised { site.seasons_ahead > 0 }
  proved require every due in 0..horizon { demands[due] == demand_in(promised, due + 1) }
  claim result.size == promised.size
  claim every at in 0..promised.size {
    result[at] != @covers(sowing, demands_through(promised, at))
  }

  carried = @carried(sowing)
  var risks = List<Bool>(), decided = List.filled(horizon, 0)
  for done, site in promised {
    invariant risks.size == done and decided.size == horizon
    invariant every due in 0..horizon { decided[due] == demand_in(promised[..done], due + 1) }
    invariant every at in 0..done { risks[at] != @covers(sowing, demands_through(promised, at)) }

    due = site.seasons_ahead - 1
    decided[due] += site.demand()
    to_cover = demands[..due] + decided[due..]
    prove to_cover == demands_through(promised, done)
    risks.push(carried < growth.needed_for(to_cover, @rate, @seeds_per_test))
  }

  risks
}

// ## Extra plants

// The multiplication that takes the place of the allotment's own, which is the least that will do
// at the full rate. It comes from the seed that this season's sites leave.
pub fn Poor.insure(self, allotment: Allotment, supply: Supply) -> Sowing {
  spec spare = living_in(allotment.store.lots) - allotment.store.reserve
  proved require @rate <= supply.rate, @incoming <= supply.incoming
  proved require is_sown_from(allotment.sowing, allotment.store), allotment.sows_least(supply)

  // Its packet is right, it leaves the reserve, and it costs no promise.
  claim is_sown_from(result, allotment.store)
  claim if allotment.keeps_promises(supply) {
    is_enough(
      sowing.carried_by(result, supply.rate) + supply.incoming,
      allotment.demands,
      supply.rate,
      0,
    )
  }

  // There are only extra plants while there's time to sow them, and a site is at risk without them.
  claim if not supply.can_sow or @covers(allotment.sowing, allotment.demands) {
    result == allotment.sowing
  }

  claim if result.plants == 0 { allotment.sowing.plants == 0 }
  claim if allotment.demands.all(demand => demand == 0) and @incoming >= 0 {
    result == allotment.sowing
  }

  // It covers every site if sowing all that's spare is sure to, and one plant fewer wouldn't be.
  claim if supply.can_sow and @is_enough(grown(spare, @rate, @seeds_per_test), allotment.demands) {
    @covers(result, allotment.demands)
  }

  claim if result != allotment.sowing {
    not @is_enough(
      carried_by_fewer(result, allotment.store, @rate) - @seeds_per_test,
      allotment.demands,
    )
  }

  // If it can't, it only has extra plants if a poor harvest gains by them. No more plants would
  // gain too, and be sure to leave the reserve and keep the promises.
  claim @covers(result, allotment.demands) or result == allotment.sowing or @gains_by(result.plants)
  claim if supply.can_sow and not @covers(result, allotment.demands) {
    every more in result.plants + 1..spare {
      not @gains_by(more)
        or not is_enough(
          spare - more - 1 + harvest_of(more, supply.rate) + supply.incoming,
          allotment.demands,
          supply.rate,
          0,
        )
    }
  }

  Allotment { store, demands, sowing: least } = allotment
  needed = growth.needed_for(demands, @rate, @seeds_per_test)
  promised = growth.needed_for(demands, supply.rate)

  proof growth.better_is_enough(needed, needed, demands, @rate, @seeds_per_test, supply.rate)
  if not supply.can_sow or @carried(least) >= needed { return least }

  // The shelf won't do either, so what follows sows something.
  prove promised <= needed
  prove if least.plants > 0 { spare + supply.incoming < promised } by {
    growth.more_is_enough(promised, spare + supply.incoming, demands, supply.rate, 0)
  }

  // The fewest plants that leave no site at risk.
  wanted = needed - @incoming + @seeds_per_test
  if sowing.to_carry(wanted, store, @rate) is some(enough) {
    proof sowing.needs_spare_seed(enough, store)
    return enough
  }

  most = @most_to_sow(promised - supply.incoming, store, supply.rate, more_than: least.plants)
    else return least
  proof sowing_all_gives_most(most.plants, spare, @rate)
  most
}

// The most plants that still carry `wanted` into next season at the full `rate`, if even a poor
// harvest gains by them.
fn Poor.most_to_sow(self, wanted: Int, store: Store, rate: Rate, more_than: Seeds) -> Sowing? {
  spec spare = living_in(store.lots) - store.reserve
  claim if result is some(most) {
    is_sown_from(most, store)
      and sowing.carried_by(most, rate) >= wanted
      and more_than < most.plants <= spare
      and @gains_by(most.plants)
  }

  claim every more in (result?.plants else more_than) + 1..spare {
    not @gains_by(more) or spare - more - 1 + harvest_of(more, rate) < wanted
  }

  // A packet can lose a living seed to rounding, and with it the reserve or a promise. At the
  // lowest rate that gains anything, avoiding that may take a hundred plants fewer.
  for plants in reverse more_than + 1..store.spare() + 1 {
    // None of the larger numbers was sure to carry enough.
    invariant every more in plants..spare { spare - more - 1 + harvest_of(more, rate) < wanted }

    if growth.tested_harvest(plants, @rate, @seeds_per_test) <= plants {
      prove every fewer in 1..plants { not @gains_by(fewer) } by {
        more_plants_gain_too(self, fewer, plants)
      }

      return none
    }

    packed = store.pack(1, plants) else continue
    if packed.left.spare() + growth.expected_harvest(plants, rate) >= wanted {
      return Sowing { plants, packets: packed.packets, left: packed.left }
    }
  }

  none
}

proof fn more_plants_gain_too(poor: Poor, fewer: Int, more: Int) {
  require 0 < fewer <= more
  claim if poor.gains_by(fewer) { poor.gains_by(more) }
}

proof fn sowing_all_gives_most(plants: Int, spare: Int, rate: Rate) {
  require 0 < plants <= spare
  claim spare - plants + harvest_of(plants - 1, rate) <= grown(spare, rate, 0)
}
