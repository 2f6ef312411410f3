// The planner names a lot by its position, and a reply names it by its id. These lemmas carry
// what's proved of the planner's answer over to the reply.
part of plans

spec fn have_rising_ids(lots: [stock.Lot]) -> Bool {
  every later in 0..lots.size {
    every at in 0..later { lots[at].id < lots[later].id }
  }
}

spec fn as_stored(lots: [stock.Lot]) -> [packing.Lot] {
  lots.map(lot => packing.Lot {
    seeds: lot.seeds_left,
    germination: lot.germination else seed.Germination { sprouted: 0, tested: 1 },
  })
}

spec fn is_planned_as(site: Site, planned: planner.Site, now: Season) -> Bool {
  planned.id == site.site_id
    and planned.priority == site.priority
    and planned.seasons_ahead == site.season - now
    and planned.replicates == site.replicates
    and planned.plants_per_plot == site.plants_per_plot
}

spec fn are_planned_as(sites: [Site], planned: [planner.Site], now: Season) -> Bool {
  planned.size == sites.size
    and every at in 0..sites.size { is_planned_as(sites[at], planned[at], now) }
}

spec fn is_known_by_id(planned: planner.Site, sites: [Site], now: Season) -> Bool {
  every site in sites {
    site.site_id != planned.id or is_planned_as(site, planned, now)
  }
}

spec fn is_scoop_listed_as(scoop: packing.Scoop, shown: Scoop, lots: [stock.Lot]) -> Bool {
  lot = lots.get(scoop.lot) else return false
  shown.lot_id == lot.id
    and shown.seeds == scoop.seeds
    and (shown.grams.units - 1) * 1000
      < shown.seeds * lot.thousand_seed_grams.units
      <= shown.grams.units * 1000
}

spec fn is_listed_as(packet: packing.Packet, shown: Packet, lots: [stock.Lot]) -> Bool {
  shown.scoops.size == packet.scoops.size
    and shown.seeds == shown.scoops.sum(scoop => scoop.seeds)
    and every at in 0..packet.scoops.size {
      is_scoop_listed_as(packet.scoops[at], shown.scoops[at], lots)
    }
}

spec fn are_listed_as(packets: [packing.Packet], shown: [Packet], lots: [stock.Lot]) -> Bool {
  shown.size == packets.size
    and every at in 0..packets.size { is_listed_as(packets[at], shown[at], lots) }
}

proof fn shelf_has_rising_ids(lots: [stock.Lot], now: Season) {
  require every at in 1..lots.size { lots[at - 1].id < lots[at].id }
  claim have_rising_ids(shelf_of(lots, now))
}

proof fn shelf_has_all_living_seed(lots: [stock.Lot], now: Season) {
  claim packing.living_in(as_stored(shelf_of(lots, now))) == stock.living_on_shelf(lots, now)
}

proof fn each_id_has_one_site(
  sites: [Site],
  planned: [planner.Site],
  decisions: [planner.Decision],
  now: Season,
) {
  require every at in 1..sites.size { sites[at - 1].site_id < sites[at].site_id }
  require are_planned_as(sites, planned, now)
  require is_permutation(decisions.map(decision => decision.site), planned)
  claim every decision in decisions { is_known_by_id(decision.site, sites, now) }
  claim every site in sites { decisions.count(each => each.site.id == site.site_id) == 1 }

  prove every later in 0..sites.size {
    every at in 0..later { sites[at].site_id < sites[later].site_id }
  }

  prove every each in planned { is_known_by_id(each, sites, now) }
  prove every each in decisions.map(decision => decision.site) { planned.has(each) }
  prove every at in 0..sites.size {
    decisions.count(each => each.site.id == sites[at].site_id) == 1
  } by {
    count_differs_at(planned, at, each => each.id == sites[at].site_id, _ => false)
    prove planned.count(each => each.id == sites[at].site_id) == 1
    prove decisions.map(each => each.site).count(each => each.id == sites[at].site_id) == 1
  }
}

proof fn listing_takes_the_same(packets: [packing.Packet], shown: [Packet], lots: [stock.Lot]) {
  require are_listed_as(packets, shown, lots), have_rising_ids(lots)
  claim every at in 0..lots.size {
    taken_by(shown, lots[at].id) == packing.taken_by(packets, at)
  } by {
    prove every i in 0..packets.size {
      shown[i].seeds_from(lots[at].id) == packing.seeds_from(packets[i], at)
    }
  }
}

proof fn packet_is_right(packet: packing.Packet, shown: Packet, plants: Int, lots: [stock.Lot]) {
  require is_listed_as(packet, shown, lots), have_rising_ids(lots)
  require packing.is_right_for(packet, plants, as_stored(lots))
  claim shown.is_right_for(plants, lots)

  prove every i in 0..packet.scoops.size {
    shown.scoops[i].lot_in(lots) == some(lots[packet.scoops[i].lot])
  }
}

proof fn listing_is_right(
  packets: [packing.Packet],
  shown: [Packet],
  plants: Int,
  lots: [stock.Lot],
) {
  require are_listed_as(packets, shown, lots), have_rising_ids(lots)
  require every packet in packets { packing.is_right_for(packet, plants, as_stored(lots)) }
  claim are_right_for(shown, packets.size, plants, lots)

  prove every i in 0..shown.size { shown[i].is_right_for(plants, lots) } by {
    packet_is_right(packets[i], shown[i], plants, lots)
  }
}

proof fn leaves_the_same(plan: LinePlan, lots: [stock.Lot], left: [packing.Lot]) {
  require packing.are_same_lots(as_stored(lots), left)
  require every at in 0..lots.size { plan.seeds_left_in(lots[at]) == left[at].seeds }
  claim plan.living_left_in(lots) == packing.living_in(left)
}

proof fn packing_adds_no_seed(plan: planner.Plan, sowing: Sowing, lots: [packing.Lot]) {
  require packing.are_same_lots(lots, sowing.left.lots)
  require every at in 0..lots.size {
    sowing.left.lots[at].seeds
        + planner.taken_by_sites(plan.decisions, at)
        + packing.taken_by(sowing.packets, at)
      == lots[at].seeds
  }

  claim packing.living_in(sowing.left.lots) <= packing.living_in(lots)

  prove every at in 0..lots.size { sowing.left.lots[at].seeds <= lots[at].seeds }
}

proof fn demands_are_planned_as(sites: [Site], planned: [planner.Site], now: Season) {
  require are_planned_as(sites, planned, now)
  claim every due in 0..planner.horizon {
    insurance.demand_in(planned, due + 1) == demand_in(sites, now + 1 + due)
  }
}

proof fn waits_for_the_same(sites: [Site], planned: [planner.Site], at: Int, now: Season) {
  require are_planned_as(sites, planned, now), 0 <= at < sites.size
  claim insurance.demands_through(planned, at) == demands_through(sites, at, now)

  demands_are_planned_as(sites, planned, now)
  demands_are_planned_as(sites[..at + 1], planned[..at + 1], now)
}

// Of the sites that aren't at risk, the last one of the last season. It waits for all the others.
spec fn last_safe(sites: [LaterSite]) -> Int? {
  claim match result {
    none => every each in sites { each.at_risk }
    some(last) => 0 <= last < sites.size and not sites[last].at_risk and every at in 0..sites.size {
      sites[at].at_risk
        or sites[at].site.value.season < sites[last].site.value.season
        or (sites[at].site.value.season == sites[last].site.value.season and at <= last)
    }
  }

  final = sites.last() else return none
  before = last_safe(sites[..sites.size - 1])
  if final.at_risk { return before }
  if before is some(at) and sites[at].site.value.season > final.site.value.season {
    at
  } else {
    sites.size - 1
  }
}

proof fn safe_demand_is_within(sites: [LaterSite], count: Int, season: Int) {
  require 0 <= count <= sites.size
  require every at in count..sites.size {
    sites[at].at_risk or sites[at].site.value.season != season
  }

  claim safe_demand_in(sites, season) <= demand_in(sites_of(sites)[..count], season)

  prove safe_demand_in(sites[count..], season) == 0
}

proof fn safe_sites_are_covered(
  sites: [LaterSite],
  carried: Int,
  rate: Rate,
  per_test: SeedsPerTest,
  now: Season,
) {
  require show_their_risks(sites, carried, rate, per_test, now)
  claim sites.all(each => each.at_risk)
    or is_enough(carried, safe_demands_of(sites, now), rate, per_test)

  last = last_safe(sites) else return
  through = demands_through(sites_of(sites), last, now)
  prove every due in 0..planner.horizon { safe_demands_of(sites, now)[due] <= through[due] } by {
    safe_demand_is_within(
      sites,
      if now + 1 + due < sites[last].site.value.season { sites.size } else { last + 1 },
      now + 1 + due,
    )
  }

  growth.smaller_demands_are_met(
    carried,
    carried,
    through,
    safe_demands_of(sites, now),
    rate,
    per_test,
  )
}

proof fn waits_for_no_more_than_all(sites: [Site], at: Int, now: Season) {
  require 0 <= at < sites.size
  claim every due in 0..planner.horizon {
    demands_through(sites, at, now)[due] <= demands_of(sites, now)[due]
  } by {
    prove demand_in(sites[at + 1..], now + 1 + due) >= 0
  }
}

proof fn none_is_at_risk(
  sites: [LaterSite],
  carried: Int,
  rate: Rate,
  per_test: SeedsPerTest,
  now: Season,
) {
  require show_their_risks(sites, carried, rate, per_test, now)
  claim if is_enough(carried, demands_of(sites_of(sites), now), rate, per_test) {
    every at in 0..sites.size { not sites[at].at_risk }
  }

  demands = demands_of(sites_of(sites), now)
  prove every at in 0..sites.size {
    not (sites[at].at_risk and is_enough(carried, demands, rate, per_test))
  } by {
    waits_for_no_more_than_all(sites_of(sites), at, now)
    growth.smaller_demands_are_met(
      carried,
      carried,
      demands,
      demands_through(sites_of(sites), at, now),
      rate,
      per_test,
    )
  }
}
