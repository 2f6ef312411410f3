// One line's plan: which sites it's sown at, their packets, and how much of it is multiplied.
import json { Json }
import ./growth { Rate, grown, is_enough }
import ./packing {
  Packet, Store, are_same_lots, is_right_for, living_in, take_oldest_first, taken_by,
}
import ./seed { sprouts }
import ./sowing { Sowing, carried_by, carried_by_fewer, is_sown_from }

// The most seasons ahead that a trial can be.
pub const horizon = 20

pub type SeasonsAhead = Int where 0 <= it <= horizon
pub type Replicates = Int where 1 <= it <= 20
pub type PlantsPerPlot = Int where 1 <= it <= 100_000

// A site where the line is entered, and whose packets haven't been filled.
pub data Site {
  id: Int,
  priority: Int,  // The largest number is dropped first.
  seasons_ahead: SeasonsAhead,
  replicates: Replicates,
  plants_per_plot: PlantsPerPlot,
}

// `incoming` is the living seed that next season gets from multiplications that are already sown.
// `can_sow` is false once it's too late to multiply any more this season. Later seasons still can.
pub data Supply { store: Store, incoming: Int, rate: Rate, can_sow: Bool }

// A site is `outranked` if one before it in the same season was dropped.
pub type Verdict = kept | too_little_seed | outranked
pub Verdict is Json

// Only a site that's kept this season has packets.
pub data Decision { site: Site, verdict: Verdict, packets: List<Packet> }

pub data Plan {
  decisions: List<Decision>,  // from the most important site to the least
  allotment: Allotment,
}

// What the kept sites ask of the seed.
pub data Allotment {
  store: Store,        // after this season's sites, and before the multiplication
  demands: List<Int>,  // the living seed for each later season's sites, from the next one on
  sowing: Sowing,
}

// ## Terms for the claims

pub spec fn most_taken_by(site: Site) -> Int { site.replicates * (site.plants_per_plot + 1) }

// A site that's sown now has a packet for every plot, each right for its plants. Others have none.
pub spec fn is_whole(decision: Decision, lots: [packing.Lot]) -> Bool {
  Decision { site, verdict, packets } = decision
  packets.size == (if verdict == :kept and site.seasons_ahead == 0 { site.replicates } else { 0 })
    and every packet in packets { is_right_for(packet, site.plants_per_plot, lots) }
}

// No site is kept while a more important one of its season is dropped.
pub spec fn is_in_priority_order(decisions: [Decision]) -> Bool {
  every first in decisions {
    every second in decisions {
      if first.site.seasons_ahead == second.site.seasons_ahead
          and first.site.priority < second.site.priority
          and second.verdict == :kept {
        first.verdict == :kept
      }
    }
  }
}

// By priority. A tie goes to the sooner season, and then to the older site.
spec fn comes_before(first: Site, second: Site) -> Bool {
  if first.priority != second.priority { return first.priority < second.priority }
  if first.seasons_ahead != second.seasons_ahead {
    return first.seasons_ahead < second.seasons_ahead
  }

  first.id < second.id
}

pub spec fn taken_by_sites(decisions: [Decision], lot: Int) -> Int {
  decisions.sum(decision => taken_by(decision.packets, lot))
}

pub spec fn promised(decisions: [Decision], seasons_ahead: Int) -> Int {
  decisions.sum(decision => {
    is_due = decision.verdict == :kept and decision.site.seasons_ahead == seasons_ahead
    if is_due { most_taken_by(decision.site) } else { 0 }
  })
}

// The most that's sure to reach next season from the seed that this one can spare.
spec fn Supply.most_carried(self, spare: Int) -> Int {
  if @can_sow { grown(spare, @rate, 0) } else { spare }
}

// Whether `spare` living seeds are sure to stretch to this site, and still meet the later seasons'
// `demands`, if all that this season doesn't need is carried over.
spec fn stretches_to(site: Site, spare: Int, demands: [Int], supply: Supply) -> Bool {
  Supply { incoming, rate, .. } = supply
  asked = most_taken_by(site)
  if site.seasons_ahead == 0 {
    return spare >= asked
      and is_enough(supply.most_carried(spare - asked) + incoming, demands, rate, 0)
  }

  due = site.seasons_ahead - 1
  due < demands.size
    and is_enough(
      supply.most_carried(spare) + incoming,
      demands.with_item_at(due, demands[due] + asked),
      rate,
      0,
    )
}

// The living seed beyond the reserve, once these sites have their packets.
spec fn spare_after(decisions: [Decision], store: Store) -> Int {
  range_list(0, store.lots.size).sum(at => {
    sprouts(store.lots[at].seeds - taken_by_sites(decisions, at), store.lots[at].germination)
  }) - store.reserve
}

pub spec fn demands_of(decisions: [Decision]) -> [Int] {
  range_list(0, horizon).map(at => promised(decisions, at + 1))
}

spec fn drops_a_site_of(decisions: [Decision], seasons_ahead: Int) -> Bool {
  decisions.any(each => each.site.seasons_ahead == seasons_ahead and each.verdict != :kept)
}

// A site is only dropped for the reason that it's given, which looks at none of the sites after it.
spec fn has_true_reason(decision: Decision, earlier: [Decision], supply: Supply) -> Bool {
  is_outranked = drops_a_site_of(earlier, decision.site.seasons_ahead)
  match decision.verdict {
    :outranked => is_outranked
    :kept => not is_outranked
    :too_little_seed => not is_outranked
      and not stretches_to(
        decision.site,
        spare_after(earlier, supply.store),
        demands_of(earlier),
        supply,
      )
  }
}

// What's held back, multiplied and already in the field is enough for every later season.
pub spec fn Allotment.keeps_promises(self, supply: Supply) -> Bool {
  is_enough(carried_by(@sowing, supply.rate) + supply.incoming, @demands, supply.rate, 0)
}

// It only multiplies if there's still time, the shelf won't do, and one plant fewer wouldn't be
// sure to.
pub spec fn Allotment.sows_least(self, supply: Supply) -> Bool {
  Supply { incoming, rate, .. } = supply
  if @sowing.plants > 0 {
    supply.can_sow
      and not is_enough(living_in(@store.lots) - @store.reserve + incoming, @demands, rate, 0)
      and not is_enough(carried_by_fewer(@sowing, @store, rate) + incoming, @demands, rate, 0)
  } else {
    true
  }
}

// The living seed that would be spare if every later site were supplied from the shelf.
spec fn Allotment.unpromised(self) -> Int {
  living_in(@store.lots) - @store.reserve - @demands.sum()
}

// ## Planning

// The most living seed that a site can take, since each packet may lose one to rounding.
pub fn Site.demand(self) -> Int { @replicates * (@plants_per_plot + 1) }

// The least that has to be sown from `store` to meet the later seasons' demands, if that can be
// done.
fn Supply.least_sowing(self, store: Store, demands: [Int]) -> Sowing? {
  require demands.all(demand => demand >= 0)
  claim if result is some(least) {
    allotment = Allotment { store, demands, sowing: least }
    is_sown_from(least, store) and allotment.keeps_promises(self) and allotment.sows_least(self)
  } by {
    // It carries over at least what's needed, and more than that is enough too.
    if result is some(least) {
      carried = carried_by(least, @rate) + @incoming
      growth.more_is_enough(growth.needed_for(demands, @rate), carried, demands, @rate, 0)
    }
  }

  wanted = growth.needed_for(demands, @rate) - @incoming
  if @can_sow { return sowing.to_carry(wanted, store, @rate) }

  // This season's sowing is over, so the shelf has to hold all that next season still wants.
  // Later seasons can sow again, and `needed_for` has already allowed for that.
  if store.spare() >= wanted { sowing.nothing(store) } else { none }
}

// Returns the allotment with one more site, and that site's packets, if the seed stretches to it.
fn Allotment.with_site(self, site: Site, supply: Supply) -> (Allotment, List<Packet>)? {
  require @demands.size == horizon, @demands.all(demand => demand >= 0)
  claim if result is some((larger, _)) {
    larger.keeps_promises(supply)
      and larger.sows_least(supply)
      and is_sown_from(larger.sowing, larger.store)
      and larger.demands.size == horizon
      and every at in 0..horizon {
        larger.demands[at]
          == @demands[at] + if site.seasons_ahead == at + 1 { most_taken_by(site) } else { 0 }
      }
  }

  claim if result is some((larger, packets)) {
    is_whole(Decision { site, verdict: :kept, packets }, @store.lots)
      and take_oldest_first(packets, larger.store.lots)
      and packing.has_only_shrunk(@store.lots, larger.store.lots)
      and larger.store.reserve == @store.reserve
      and (living_in(larger.store.lots) >= @store.reserve
        or (larger.store == @store and packets.is_empty()))
      and are_same_lots(@store.lots, larger.store.lots)
      and every at in 0..@store.lots.size {
        larger.store.lots[at].seeds + taken_by(packets, at) == @store.lots[at].seeds
      }
  }

  claim if stretches_to(site, living_in(@store.lots) - @store.reserve, @demands, supply) {
    result is not none
  }

  claim if supply.incoming >= 0 and @unpromised() >= most_taken_by(site) { result is not none }
  claim if result is some((larger, _)) {
    larger.unpromised() >= @unpromised() - most_taken_by(site)
  }

  var store = @store, demands = @demands, packets = List<Packet>()
  if site.seasons_ahead == 0 {
    packed = try store.pack(site.replicates, site.plants_per_plot)
    (store, packets) = (packed.left, packed.packets)
  } else {
    demands[site.seasons_ahead - 1] += site.demand()
  }

  least = try supply.least_sowing(store, demands)
  (Allotment { store, demands, sowing: least }, packets)
}

// Goes down the sites in the breeder's order, and keeps each that fits beside those already kept.
pub fn plan(sites: [Site], supply: Supply) -> Plan {
  spec lots = supply.store.lots

  // Each site is decided once, and gets all of its plots or none.
  claim is_permutation(result.decisions.map(decision => decision.site), sites)
  claim every decision in result.decisions { is_whole(decision, lots) }

  // Sites are decided in the breeder's order. One is only dropped if the seed that's left by those
  // before it won't stretch to it, or if one of those in its season was dropped.
  claim every later in 0..result.decisions.size {
    every at in 0..later {
      not comes_before(result.decisions[later].site, result.decisions[at].site)
    }
  }

  claim every at in 0..result.decisions.size {
    has_true_reason(result.decisions[at], result.decisions[..at], supply)
  }

  claim is_in_priority_order(result.decisions)

  // All of the packets, and what's left, add up to each lot. So no lot is overdrawn.
  claim are_same_lots(lots, result.allotment.sowing.left.lots)
  claim every at in 0..lots.size {
    result.allotment.sowing.left.lots[at].seeds
        + taken_by_sites(result.decisions, at)
        + taken_by(result.allotment.sowing.packets, at)
      == lots[at].seeds
  }

  // A packet is only topped up, and rounded up again, when a lot has run out.
  claim every decision in result.decisions {
    take_oldest_first(decision.packets, result.allotment.store.lots)
  }

  // What's left has the whole reserve, unless nothing was taken.
  claim living_in(result.allotment.sowing.left.lots) >= supply.store.reserve
    or (result.allotment.sowing.left.lots == lots
      and result.allotment.sowing.plants == 0
      and result.decisions.all(decision => decision.packets.is_empty()))

  // The multiplication's packet is right, and every later site that's kept can be supplied.
  claim is_sown_from(result.allotment.sowing, result.allotment.store)
  claim are_same_lots(lots, result.allotment.store.lots)
  claim result.allotment.store.reserve == supply.store.reserve
  claim result.allotment.demands.size == horizon
  claim every at in 0..horizon {
    result.allotment.demands[at] == promised(result.decisions, at + 1)
  }

  claim if result.decisions.any(decision => decision.verdict == :kept) {
    result.allotment.keeps_promises(supply)
  }

  claim result.allotment.sows_least(supply)

  // A line with seed for everything loses no site.
  claim if supply.incoming >= 0
      and living_in(lots) - supply.store.reserve >= sites.sum(site => most_taken_by(site)) {
    every decision in result.decisions { decision.verdict == :kept }
  }

  var decisions = List<Decision>(), has_dropped = [false; horizon + 1]
  var allotment = Allotment {
    store: supply.store,
    demands: List.filled(horizon, 0),
    sowing: sowing.nothing(supply.store),
  }

  ranked = sites.sorted_by(site => (site.priority, site.seasons_ahead, site.id))
  spec has_plenty =
    supply.incoming >= 0 and allotment.unpromised() >= ranked.sum(site => most_taken_by(site))
  for rank, site in ranked {
    invariant decisions.map(decision => decision.site) == ranked[..rank]
    invariant every decision in decisions { is_whole(decision, lots) }
    invariant every decision in decisions {
      decision.verdict == :kept or has_dropped[decision.site.seasons_ahead]
    }

    invariant every decision in decisions {
      take_oldest_first(decision.packets, allotment.store.lots)
    }

    invariant are_same_lots(lots, allotment.store.lots)
      and allotment.store.reserve == supply.store.reserve
    invariant every at in 0..lots.size {
      allotment.store.lots[at].seeds + taken_by_sites(decisions, at) == lots[at].seeds
    }

    invariant living_in(allotment.store.lots) >= supply.store.reserve
      or (allotment.store.lots == lots and decisions.all(decision => decision.packets.is_empty()))
    invariant if decisions.any(decision => decision.verdict == :kept) {
      allotment.keeps_promises(supply)
    }

    invariant allotment.sows_least(supply)

    // A verdict is never revisited, so its reason only has to be true when it's given.
    invariant every at in 0..decisions.size {
      has_true_reason(decisions[at], decisions[..at], supply)
    }

    invariant every ahead in 0..=horizon { has_dropped[ahead] == drops_a_site_of(decisions, ahead) }
    invariant if has_plenty {
      allotment.unpromised() >= ranked[rank..].sum(site => most_taken_by(site))
        and not has_dropped.has(true)
    }

    prove allotment.demands == demands_of(decisions)
    prove living_in(allotment.store.lots) - allotment.store.reserve
      == spare_after(decisions, supply.store)
    if has_dropped[site.seasons_ahead] {
      decisions.push(Decision { site, verdict: :outranked, packets: [] })
    } else if allotment.with_site(site, supply) is some((larger, packets)) {
      prove every decision in decisions {
        take_oldest_first(decision.packets, larger.store.lots)
      } by {
        packing.used_up_stays_so(decision.packets, allotment.store.lots, larger.store.lots)
      }

      allotment = larger
      decisions.push(Decision { site, verdict: :kept, packets })
    } else {
      has_dropped[site.seasons_ahead] = true
      decisions.push(Decision { site, verdict: :too_little_seed, packets: [] })
    }
  }

  Plan { decisions, allotment }
}
