// Words the planner's answer for the breeder, with each site's names, and each lot's id and grams.
part of plans

data SiteLists {
  packet_list: List<SitePackets> = [],
  later_sites: List<Site> = [],
  dropped_sites: List<DroppedSite> = [],
}

fn list_sites(
  decisions: [planner.Decision],
  sites: [Site],
  lots: [stock.Lot],
  now: Season,
) -> SiteLists {
  proved require have_rising_ids(lots), every lot in lots { lot.germination is not none }
  proved require every decision in decisions {
    planner.is_whole(decision, as_stored(lots)) and is_known_by_id(decision.site, sites, now)
  }

  claim every each in result.packet_list { each.is_whole(lots) }
  claim every at in 0..lots.size {
    taken_by_sites(result.packet_list, lots[at].id) == planner.taken_by_sites(decisions, at)
  }

  claim if decisions.all(decision => decision.packets.is_empty()) { result.packet_list.is_empty() }

  claim result.are_drawn_from(sites, now) and result.drop_as_decided(decisions)
  claim result.promise_as_decided(decisions)
  claim every id: Int {
    result.times_listed(id) == decisions.count(each => each.site.id == id)
  }

  claim every at in 0..planner.horizon {
    demand_in(result.later_sites, now + 1 + at) == planner.promised(decisions, at + 1)
  }

  claim result.later_sites.is_empty() or decisions.any(decision => decision.verdict == :kept)

  sites_by_id = Map.of(sites, site => (site.site_id, site))
  var lists = SiteLists {}
  for done, decision in decisions {
    invariant every each in lists.packet_list { each.is_whole(lots) }
    invariant every at in 0..lots.size {
      taken_by_sites(lists.packet_list, lots[at].id)
        == planner.taken_by_sites(decisions[..done], at)
    }

    invariant lists.are_drawn_from(sites, now)
    invariant lists.drop_as_decided(decisions[..done])
    invariant lists.promise_as_decided(decisions[..done])
    invariant every id: Int {
      lists.times_listed(id) == decisions[..done].count(each => each.site.id == id)
    }

    invariant every at in 0..planner.horizon {
      demand_in(lists.later_sites, now + 1 + at) == planner.promised(decisions[..done], at + 1)
    }

    site = sites_by_id.get(decision.site.id) else panic("the planner was given this site")
    prove sites.has(site) and is_planned_as(site, decision.site, now)
    if decision.verdict != :kept {
      lists.dropped_sites.push(DroppedSite { site: Flat(site), reason: decision.verdict })
    } else if site.season > now {
      lists.later_sites.push(site)
    } else {
      packets = listed(decision.packets, lots)
      proof listing_is_right(decision.packets, packets, site.plants_per_plot, lots)
      proof listing_takes_the_same(decision.packets, packets, lots)
      lists.packet_list.push(SitePackets { site: Flat(site), packets })
    }
  }

  lists
}

// `sites` are the promised ones, in the order that they were decided.
fn with_risks(
  sites: [Site],
  poor: insurance.Poor,
  demands: [Int],
  sowing: Sowing,
  now: Season,
) -> List<LaterSite> {
  spec carried = poor.carried_by(sowing)
  proved require demands == demands_of(sites, now), every site in sites { site.season > now }
  claim sites_of(result) == sites
  claim show_their_risks(result, carried, poor.rate, poor.seeds_per_test, now)
  claim result.all(each => each.at_risk)
    or is_enough(carried, safe_demands_of(result, now), poor.rate, poor.seeds_per_test)
  claim if poor.covers(sowing, demands) { result.all(each => not each.at_risk) }

  planned = sites.map(site => site.for_planner(now))
  proof demands_are_planned_as(sites, planned, now)
  risks = poor.risks(planned, demands, sowing)
  later = List.filled_by(sites.size, at => LaterSite { site: Flat(sites[at]), at_risk: risks[at] })
  prove every at in 0..sites.size {
    insurance.demands_through(planned, at) == demands_through(sites, at, now)
  } by {
    waits_for_the_same(sites, planned, at, now)
  }

  proof safe_sites_are_covered(later, carried, poor.rate, poor.seeds_per_test, now)
  proof none_is_at_risk(later, carried, poor.rate, poor.seeds_per_test, now)
  later
}

// `sowing` takes the place of the allotment's own, which has no extra plants.
fn list_multiplication(
  sowing: Sowing,
  allotment: planner.Allotment,
  rates: Rates,
  line: Line,
  lots: [stock.Lot],
) -> PlannedMultiplication? {
  proved require have_rising_ids(lots), packing.are_same_lots(as_stored(lots), allotment.store.lots)
  proved require is_sown_from(sowing, allotment.store)
  claim if result is some(each) { are_right_for(each.packets, 1, sowing.plants, lots) }
  claim every at in 0..lots.size {
    taken_by_multiplication(result, lots[at].id) == packing.taken_by(sowing.packets, at)
  }

  if sowing.plants == 0 { return none }
  packets = listed(sowing.packets, lots)
  proof packing.right_for_the_same_lots(
    sowing.packets,
    sowing.plants,
    as_stored(lots),
    allotment.store.lots,
  )
  proof listing_is_right(sowing.packets, packets, sowing.plants, lots)

  settings = line.settings.value
  PlannedMultiplication {
    plants: sowing.plants,
    extra_plants: sowing.plants - allotment.sowing.plants,
    plots: sowing.plants.ceil_div(settings.plants_per_multiplication_plot),
    expected_harvest: growth.expected_harvest(sowing.plants, rates.full),
    poor_harvest: growth.tested_harvest(sowing.plants, rates.poor, settings.seeds_per_test),
    packets,
  }
}

// `lots` are those of the planner's store, in the same order.
fn listed(packets: [packing.Packet], lots: [stock.Lot]) -> List<Packet> {
  claim are_listed_as(packets, result, lots)

  packets.map(packet => Packet {
    seeds: packet.scoops.sum(scoop => scoop.seeds),
    scoops: packet.scoops.map(scoop => Scoop {
      lot_id: lots[scoop.lot].id,
      seeds: scoop.seeds,
      grams: seed.weigh(scoop.seeds, lots[scoop.lot].thousand_seed_grams),
    }),
  })
}

// From next season to the last one that has a kept site.
fn outlook_of(demands: [Int], rate: Rate, now: Season) -> List<LaterSeason> {
  last = demands.find_last_where(demand => demand > 0) else return []
  List.filled_by(last + 1, at => LaterSeason {
    season: now + 1 + at,
    for_trials: demands[at],
    needed: growth.needed_for(demands[at..], rate),
  })
}

fn Records.untested_lot_ids(self) -> List<Int> {
  @lots.filter(lot => not lot.is_tested and lot.seeds_left > 0).map(lot => lot.id)
}

fn Records.unharvested_ids(self) -> List<Int> {
  @multiplications.filter(each => each.lot_id is none).map(each => each.id)
}
