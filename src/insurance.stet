// What poor harvests would do to a plan's promises, and how much to multiply against them. The
// sites have already been decided and packed, at the full rate, and nothing here changes that.
import ./growth { Rate, SeedsPerTest, is_enough, tested_harvest_of }
import ./packing { living_in }
import ./planner { Allotment, Site, Supply, horizon, most_taken_by }
import ./sowing { Sowing }

// `incoming` is what next season gets from multiplications that are already sown, if they're poor.
pub data Poor { rate: Rate, seeds_per_test: SeedsPerTest, incoming: Int }

// ## Terms for the claims

// The living seed beyond the reserve that next season starts with.
pub spec fn Poor.carried_by(self, sown: Sowing) -> Int {
  living_in(sown.left.lots)
    - sown.left.reserve
    + tested_harvest_of(sown.plants, @rate, @seeds_per_test)
    + @incoming
}

pub spec fn Poor.covers(self, sown: Sowing, demands: [Int]) -> Bool {
  is_enough(@carried_by(sown), demands, @rate, @seeds_per_test)
}

pub spec fn demand_in(sites: [Site], seasons_ahead: Int) -> Int {
  sites.sum(site => if site.seasons_ahead == seasons_ahead { most_taken_by(site) } else { 0 })
}

// The demands of one site, the sites decided before it, and all the sites of earlier seasons.
pub spec fn demands_through(sites: [Site], at: Int) -> [Int] {
  range_list(0, horizon).map(due => {
    demand_in(if due + 1 < sites[at].seasons_ahead { sites } else { sites[..at + 1] }, due + 1)
  })
}

// ## Sites at risk

fn Poor.carried(self, sown: Sowing) -> Int {
  sown.left.spare() + growth.tested_harvest(sown.plants, @rate, @seeds_per_test) + @incoming
}

// Says whether each promised site is at risk. They're in the order that they were decided, and
// `demands` is what they all need in each season.
pub fn Poor.risks(self, promised: [Site], demands: [Int], sown: Sowing) -> List<Bool> {
  proved require demands.size == horizon, every site in promised { site.seasons_ahead > 0 }
  proved require every due in 0..horizon { demands[due] == demand_in(promised, due + 1) }
  claim result.size == promised.size
  claim every at in 0..promised.size { result[at] != @covers(sown, demands_through(promised, at)) }

  carried = @carried(sown)
  var risks = List<Bool>(), decided = List.filled(horizon, 0)
  for site in promised {
    due = site.seasons_ahead - 1
    decided[due] += site.demand()
    to_cover = demands[..due] + decided[due..]
    risks.push(carried < growth.needed_for(to_cover, @rate, @seeds_per_test))
  }

  risks
}

// ## Extra plants

// The multiplication that takes the place of the allotment's own, which is the least that will do
// at the full rate. It comes from the seed that this season's sites leave.
pub fn Poor.insure(self, allotment: Allotment, supply: Supply) -> Sowing {
  Allotment { store, demands, sowing: least } = allotment
  needed = growth.needed_for(demands, @rate, @seeds_per_test)
  if not supply.can_sow or @carried(least) >= needed { return least }

  // The fewest plants that leave no site at risk.
  wanted = needed - @incoming + @seeds_per_test
  if sowing.to_carry(wanted, store, @rate) is some(enough) { return enough }

  // Or else the most, if even a poor harvest gains by them. A packet can lose a living seed to
  // rounding, and with it the reserve or a promise, so it may take up to a hundred plants fewer.
  for_promises = growth.needed_for(demands, supply.rate) - supply.incoming
  for plants in reverse least.plants + 1..=store.spare() {
    if growth.tested_harvest(plants, @rate, @seeds_per_test) <= plants { break }
    packed = store.pack(1, plants) else continue
    if packed.left.spare() + growth.expected_harvest(plants, supply.rate) >= for_promises {
      return Sowing { plants, packets: packed.packets, left: packed.left }
    }
  }

  least
}
