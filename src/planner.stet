// One line's plan: which sites it's sown at, their packets, and how much of it is multiplied.
import ./growth { Rate, is_enough }
import ./packing { Packet, Store, are_same_lots, living_in, plants_in, taken_by }
import ./sowing { Sowing, carried_by, is_sown_from }

// The most seasons ahead that a trial can be.
pub const horizon = 20

pub type SeasonsAhead = Int where 0 <= it <= horizon
pub type Replicates = Int where 1 <= it <= 20
pub type PlantsPerPlot = Int where 1 <= it <= 100_000

// A site where the line is entered, and whose packets haven't been filled.
pub data Site {
  id: Int,
  priority: Int,  // The largest number is dropped first.
  seasons_ahead: SeasonsAhead,
  replicates: Replicates,
  plants_per_plot: PlantsPerPlot,
}

// `incoming` is the living seed that next season gets from multiplications that are already sown.
pub data Supply { store: Store, incoming: Int, rate: Rate }

// A site is `outranked` if one before it in the same season was dropped.
pub type Verdict = kept | too_little_seed | outranked

// Only a site that's kept this season has packets.
pub data Decision { site: Site, verdict: Verdict, packets: List<Packet> }

pub data Plan {
  decisions: List<Decision>,  // from the most important site to the least
  allotment: Allotment,
}

// What the kept sites ask of the seed.
pub data Allotment {
  store: Store,        // after this season's sites, and before the multiplication
  demands: List<Int>,  // the living seed for each later season's sites, from the next one on
  sowing: Sowing,
}

// The most living seed that a site can take, since each packet may lose one to rounding.
fn Site.demand(self) -> Int { @replicates * (@plants_per_plot + 1) }

// Returns the allotment with one more site, and that site's packets, if the seed stretches to it.
fn Allotment.with_site(self, site: Site, supply: Supply) -> (Allotment, List<Packet>)? {
  var store = @store, demands = @demands, packets = List<Packet>()
  if site.seasons_ahead == 0 {
    packed = try store.pack(site.replicates, site.plants_per_plot)
    (store, packets) = (packed.left, packed.packets)
  } else {
    demands[site.seasons_ahead - 1] += site.demand()
  }

  needed = growth.needed_for(demands, supply.rate)
  to_sow = try sowing.to_carry(needed - supply.incoming, store, supply.rate)
  (Allotment { store, demands, sowing: to_sow }, packets)
}

// Goes down the sites in the breeder's order, and keeps each that fits beside those already kept.
pub fn plan(sites: [Site], supply: Supply) -> Plan {
  var decisions = List<Decision>(), has_dropped = [false; horizon + 1]
  var allotment = Allotment {
    store: supply.store,
    demands: List.filled(horizon, 0),
    sowing: sowing.nothing(supply.store),
  }

  for site in sites.sorted_by(site => (site.priority, site.seasons_ahead, site.id)) {
    if has_dropped[site.seasons_ahead] {
      decisions.push(Decision { site, verdict: :outranked, packets: [] })
    } else if allotment.with_site(site, supply) is some((larger, packets)) {
      allotment = larger
      decisions.push(Decision { site, verdict: :kept, packets })
    } else {
      has_dropped[site.seasons_ahead] = true
      decisions.push(Decision { site, verdict: :too_little_seed, packets: [] })
    }
  }

  Plan { decisions, allotment }
}
