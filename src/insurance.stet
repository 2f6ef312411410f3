// What poor harvests would do to a plan's promises. The sites have already been decided, at the
// full rate, and nothing here changes that.
import ./growth { Rate, SeedsPerTest, is_enough, tested_harvest_of }
import ./packing { living_in }
import ./planner { Site, horizon, most_taken_by }
import ./sowing { Sowing }

// `incoming` is what next season gets from multiplications that are already sown, if they're poor.
pub data Poor { rate: Rate, seeds_per_test: SeedsPerTest, incoming: Int }

// ## Terms for the claims

// The living seed beyond the reserve that next season starts with.
pub spec fn Poor.carried_by(self, sown: Sowing) -> Int {
  living_in(sown.left.lots)
    - sown.left.reserve
    + tested_harvest_of(sown.plants, @rate, @seeds_per_test)
    + @incoming
}

pub spec fn Poor.covers(self, sown: Sowing, demands: [Int]) -> Bool {
  is_enough(@carried_by(sown), demands, @rate, @seeds_per_test)
}

pub spec fn demand_in(sites: [Site], seasons_ahead: Int) -> Int {
  sites.sum(site => if site.seasons_ahead == seasons_ahead { most_taken_by(site) } else { 0 })
}

// The demands of one site, the sites decided before it, and all the sites of earlier seasons.
pub spec fn demands_through(sites: [Site], at: Int) -> [Int] {
  range_list(0, horizon).map(due => {
    demand_in(if due + 1 < sites[at].seasons_ahead { sites } else { sites[..at + 1] }, due + 1)
  })
}

// ## Sites at risk

fn Poor.carried(self, sown: Sowing) -> Int {
  sown.left.spare() + growth.tested_harvest(sown.plants, @rate, @seeds_per_test) + @incoming
}

// Says whether each promised site is at risk. They're in the order that they were decided, and
// `demands` is what they all need in each season.
pub fn Poor.risks(self, promised: [Site], demands: [Int], sown: Sowing) -> List<Bool> {
  proved require demands.size == horizon, every site in promised { site.seasons_ahead > 0 }
  proved require every due in 0..horizon { demands[due] == demand_in(promised, due + 1) }
  claim result.size == promised.size
  claim every at in 0..promised.size { result[at] != @covers(sown, demands_through(promised, at)) }

  carried = @carried(sown)
  var risks = List<Bool>(), decided = List.filled(horizon, 0)
  for site in promised {
    due = site.seasons_ahead - 1
    decided[due] += site.demand()
    to_cover = demands[..due] + decided[due..]
    risks.push(carried < growth.needed_for(to_cover, @rate, @seeds_per_test))
  }

  risks
}
