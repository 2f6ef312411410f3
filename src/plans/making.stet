// Gives the planner a line's records, and puts its answer together as a plan.
part of plans

fn make_plan(records: Records) -> LinePlan {
  require every at in 1..records.lots.size { records.lots[at - 1].id < records.lots[at].id }
  require every at in 1..records.sites.size {
    records.sites[at - 1].site_id < records.sites[at].site_id
  }

  spec shelf = shelf_of(records.lots, records.now)
  spec reserve = records.line.settings.value.reserve
  spec margin = records.line.settings.value.harvest_margin_percent
  spec seeds_per_test = records.line.settings.value.seeds_per_test

  // A filling is recorded in the plan's season, which decides when its harvest can be packed.
  claim result.line_id == records.line.id.value, result.season == records.now

  // All of the packets together overdraw no lot, and leave the whole reserve.
  claim every lot in shelf { result.seeds_left_in(lot) >= 0 }
  claim result.living_left_in(shelf) >= reserve
    or (result.packet_list.is_empty() and result.multiplication is none)
  claim result.available == max(stock.living_on_shelf(records.lots, records.now) - reserve, 0)

  // A line that's below its reserve says by how much, and gives up no seed.
  claim result.reserve_shortfall
    == max(reserve - stock.living_on_shelf(records.lots, records.now), 0)
  claim if result.reserve_shortfall > 0 {
    result.packet_list.is_empty() and result.multiplication is none
  }

  // A listed site has a packet for every plot, and each packet is right for its plants.
  claim every each in result.packet_list { each.is_whole(shelf) }
  claim if result.multiplication is some(each) {
    are_right_for(each.packets, 1, each.plants, shelf)
      and each.plots
        == each.plants.ceil_div(records.line.settings.value.plants_per_multiplication_plot)
      and each.expected_harvest == harvest_of(each.plants, result.rate else 0)
      and each.poor_harvest
        == tested_harvest_of(each.plants, result.poor_rate else 0, seeds_per_test)
  }

  // Every site is packed now, promised for later, or dropped, and only one of those.
  claim result.lists().are_drawn_from(records.sites, records.now)
  claim every site in records.sites { result.lists().times_listed(site.site_id) == 1 }

  // The rate and the seed in the field follow from the records.
  spec left_out = multiplications.seasons_left_out(
    records.multiplications, records.lots, records.line.settings.value.ignored_seasons, records.now,
  )
  claim match multiplications.measured_rate(records.multiplications, records.lots, left_out) {
    some(units) => result.rate?.units == some(units)
    none => result.rate == records.line.settings.value.assumed_rate
  }

  claim match result.rate {
    some(rate) => result.poor_rate?.units == some(rate.units * (100 - margin) / 100)
    none => result.poor_rate is none
  }

  claim result.incoming == multiplications.in_field(
    records.multiplications,
    records.lots,
    records.now,
    result.rate else 0,
    0,
  )

  // What's left, multiplied and in the field is enough for every site that's promised.
  claim result.later_sites.is_empty()
    or is_enough(
      result.living_left_in(shelf)
        - reserve
        + harvest_of(result.plants_multiplied(), result.rate else 0)
        + result.incoming,
      demands_of(sites_of(result.later_sites), records.now),
      result.rate else 0,
      0,
    )

  // A site is at risk just if poor harvests wouldn't cover it, the sites decided before it, and
  // those of earlier seasons.
  spec poor_field = multiplications.in_field(
    records.multiplications,
    records.lots,
    records.now,
    result.poor_rate else 0,
    seeds_per_test,
  )
  spec if_poor = result.living_left_in(shelf)
    - reserve
    + tested_harvest_of(result.plants_multiplied(), result.poor_rate else 0, seeds_per_test)
    + poor_field
  claim show_their_risks(
    result.later_sites,
    if_poor,
    result.poor_rate else 0,
    seeds_per_test,
    records.now,
  )

  // Poor harvests leave enough for all of the sites that aren't at risk, taken together.
  claim result.later_sites.all(each => each.at_risk)
    or is_enough(
      if_poor,
      safe_demands_of(result.later_sites, records.now),
      result.poor_rate else 0,
      seeds_per_test,
    )

  claim if margin == 0 and seeds_per_test == 0 {
    result.later_sites.all(each => not each.at_risk)
      and (result.multiplication?.extra_plants else 0) == 0
  }

  // Once a harvest of this season is in, none of that is seed that has yet to be sown.
  claim if multiplications.has_harvest_of(records.multiplications, records.now) {
    result.multiplication is none
  }

  // The planner is given all of the sites and seed, and just the sites that it drops are dropped.
  // So what's proved of its order and its reasons holds here too.
  claim any planner.plan(given, supply) returned plan {
    are_planned_as(records.sites, given, records.now)
      and supply.store.lots == as_stored(shelf)
      and supply.store.reserve == reserve
      and supply.incoming == result.incoming
      and supply.rate == (result.rate else 0)
      and supply.can_sow != multiplications.has_harvest_of(records.multiplications, records.now)
      and result.lists().drop_as_decided(plan.decisions)
      and result.lists().promise_as_decided(plan.decisions)
      and result.plants_multiplied() - (result.multiplication?.extra_plants else 0)
        == plan.allotment.sowing.plants
  }

  // None of that depends on the margin or the seeds per test, and nor do the sites' packets.
  claim any list_sites(decisions, given, usable, season) returned lists {
    (any planner.plan(_, _) returned plan { decisions == plan.decisions })
      and given == records.sites
      and usable == shelf
      and season == records.now
      and result.lists() == lists
  }

  claim planner.plan.calls.size == 1

  // It multiplies what's chosen against poor harvests, so what's proved of that holds here too.
  claim any insurance.Poor.insure(poor, allotment, insured) returned sowing {
    (any planner.plan(_, supply) returned plan {
      allotment == plan.allotment and insured == supply
    })
      and poor.rate == (result.poor_rate else 0)
      and poor.seeds_per_test == seeds_per_test
      and poor.incoming == poor_field
      and result.plants_multiplied() == sowing.plants
  }

  Records { line, now, lots, multiplications: recorded, sites } = records
  settings = line.settings.value
  past_rate = multiplications.past_rate(recorded, lots, settings.ignored_seasons, now)
  known_rate = past_rate else settings.assumed_rate
  rate = known_rate else 0  // With no rate, no harvest can be counted on.
  poor_rate = growth.poor_rate(rate, settings.harvest_margin_percent)
  usable = usable_lots(lots, now)
  store = packing.Store { lots: for_packing(usable), reserve: settings.reserve }
  proof shelf_has_rising_ids(lots, now)
  proof shelf_has_all_living_seed(lots, now)
  incoming = multiplications.incoming(recorded, lots, now, rate)
  supply = planner.Supply { store, incoming, rate, can_sow: multiplications.can_sow(recorded, now) }
  given = sites.map(site => site.for_planner(now))
  plan = planner.plan(given, supply)
  proof each_id_has_one_site(sites, given, plan.decisions, now)

  SiteLists { packet_list, later_sites, dropped_sites } =
    list_sites(plan.decisions, sites, usable, now)

  poor = insurance.Poor {
    rate: poor_rate,
    seeds_per_test: settings.seeds_per_test,
    incoming: multiplications.incoming(recorded, lots, now, poor_rate, settings.seeds_per_test),
  }

  proof multiplications.poor_field_gives_no_more(
    recorded, lots, now, poor_rate, rate, seeds_per_test,
  )
  sowing = poor.insure(plan.allotment, supply)
  multiplication = PlannedMultiplication {
    plants: sowing.plants,
    extra_plants: sowing.plants - plan.allotment.sowing.plants,
    plots: sowing.plants.ceil_div(settings.plants_per_multiplication_plot),
    expected_harvest: growth.expected_harvest(sowing.plants, rate),
    poor_harvest: growth.tested_harvest(sowing.plants, poor_rate, settings.seeds_per_test),
    packets: listed(sowing.packets, usable),
  }

  proof packing.right_for_the_same_lots(
    sowing.packets, sowing.plants, store.lots, plan.allotment.store.lots,
  )
  proof listing_is_right(sowing.packets, multiplication.packets, sowing.plants, usable)
  proof listing_takes_the_same(sowing.packets, multiplication.packets, usable)
  line_plan = LinePlan {
    line_id: line.id.value,
    line: settings.name,
    season: now,
    available: max(store.spare(), 0),
    reserve_shortfall: max(-store.spare(), 0),
    incoming,
    rate: known_rate,
    poor_rate: if known_rate is none { none } else { poor_rate },
    is_rate_measured: past_rate is not none,
    packet_list,
    multiplication: if sowing.plants > 0 { multiplication } else { none },
    later_sites: with_risks(later_sites, poor, plan.allotment.demands, sowing, now),
    dropped_sites,
    outlook: outlook_of(plan.allotment.demands, rate, now),
    untested_lot_ids: lots
      .filter(lot => not lot.is_tested and lot.seeds_left > 0)
      .map(lot => lot.id),
    unharvested_multiplication_ids: recorded
      .filter(each => each.lot_id is none)
      .map(each => each.id),
  }

  // Lot by lot, the reply's packets leave what the planner's do.
  prove every at in 0..usable.size {
    line_plan.seeds_left_in(usable[at]) == sowing.left.lots[at].seeds
  }

  proof packing_adds_no_seed(plan, sowing, store.lots)
  proof leaves_the_same(line_plan, usable, sowing.left.lots)

  // What the planner has provided for is what the reply promises.
  prove plan.allotment.demands == demands_of(sites_of(line_plan.later_sites), now)
  line_plan
}

fn usable_lots(lots: [stock.Lot], now: Season) -> List<stock.Lot> {
  claim identical(result, shelf_of(lots, now))

  lots.filter(lot => lot.living > 0 and lot.is_in_time_for(now))
}

fn for_packing(lots: [stock.Lot]) -> List<packing.Lot> {
  claim identical(result, as_stored(lots))

  lots.map(lot => packing.Lot {
    seeds: lot.seeds_left,
    germination: lot.germination else panic("a lot that has living seed has a germination"),
  })
}

fn Site.for_planner(self, now: Season) -> planner.Site {
  planner.Site {
    id: @site_id,
    priority: @priority,
    seasons_ahead: @season - now,
    replicates: @replicates,
    plants_per_plot: @plants_per_plot,
  }
}
