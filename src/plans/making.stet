// Gives the planner a line's records, and puts its answer together as a plan.
part of plans

fn make_plan(records: Records) -> LinePlan {
  require every at in 1..records.lots.size { records.lots[at - 1].id < records.lots[at].id }
  require every at in 1..records.sites.size {
    records.sites[at - 1].site_id < records.sites[at].site_id
  }

  spec shelf = shelf_of(records.lots, records.now)
  spec reserve = records.line.settings.value.reserve
  spec margin = records.line.settings.value.harvest_margin_percent
  spec seeds_per_test = records.line.settings.value.seeds_per_test

  // A filling is recorded in the plan's season, which decides when its harvest can be packed.
  claim result.line_id == records.line.id.value, result.season == records.now

  // All of the packets together overdraw no lot, and leave the whole reserve.
  claim every lot in shelf { result.seeds_left_in(lot) >= 0 }
  claim result.living_left_in(shelf) >= reserve
    or (result.packet_list.is_empty() and result.multiplication is none)
  claim result.available == max(stock.living_on_shelf(records.lots, records.now) - reserve, 0)

  // A line that's below its reserve says by how much, and gives up no seed.
  claim result.reserve_shortfall
    == max(reserve - stock.living_on_shelf(records.lots, records.now), 0)
  claim if result.reserve_shortfall > 0 {
    result.packet_list.is_empty() and result.multiplication is none
  }

  // A listed site has a packet for every plot, and each packet is right for its plants.
  claim every each in result.packet_list { each.is_whole(shelf) }
  claim if result.multiplication is some(each) {
    are_right_for(each.packets, 1, each.plants, shelf)
      and each.plots
        == each.plants.ceil_div(records.line.settings.value.plants_per_multiplication_plot)
      and each.expected_harvest == harvest_of(each.plants, result.rate else 0)
      and each.poor_harvest
        == tested_harvest_of(each.plants, result.poor_rate else 0, seeds_per_test)
  }

  // Every site is packed now, promised for later, or dropped, and only one of those.
  claim result.lists().are_drawn_from(records.sites, records.now)
  claim every site in records.sites { result.lists().times_listed(site.site_id) == 1 }

  // The rate and the seed in the field follow from the records.
  spec left_out = multiplications.seasons_left_out(
    records.multiplications, records.lots, records.line.settings.value.ignored_seasons, records.now,
  )
  claim match multiplications.measured_rate(records.multiplications, records.lots, left_out) {
    some(units) => result.rate?.units == some(units)
    none => result.rate == records.line.settings.value.assumed_rate
  }

  claim match result.rate {
    some(rate) => result.poor_rate?.units == some(rate.units * (100 - margin) / 100)
    none => result.poor_rate is none
  }

  claim result.incoming == multiplications.in_field(
    records.multiplications,
    records.lots,
    records.now,
    result.rate else 0,
    0,
  )

  // What's left, multiplied and in the field is enough for every site that's promised.
  claim result.later_sites.is_empty()
    or is_enough(
      result.living_left_in(shelf)
        - reserve
        + harvest_of(result.plants_multiplied(), result.rate else 0)
        + result.incoming,
      demands_of(sites_of(result.later_sites), records.now),
      result.rate else 0,
      0,
    )

  // A site is at risk just if poor harvests wouldn't cover it, the sites decided before it, and
  // those of earlier seasons.
  spec poor_field = multiplications.in_field(
    records.multiplications,
    records.lots,
    records.now,
    result.poor_rate else 0,
    seeds_per_test,
  )
  spec if_poor = result.living_left_in(shelf)
    - reserve
    + tested_harvest_of(result.plants_multiplied(), result.poor_rate else 0, seeds_per_test)
    + poor_field
  claim show_their_risks(
    result.later_sites,
    if_poor,
    result.poor_rate else 0,
    seeds_per_test,
    records.now,
  )

  // Poor harvests leave enough for all of the sites that aren't at risk, taken together.
  claim result.later_sites.all(each => each.at_risk)
    or is_enough(
      if_poor,
      safe_demands_of(result.later_sites, records.now),
      result.poor_rate else 0,
      seeds_per_test,
    )

  claim if margin == 0 and seeds_per_test == 0 {
    result.later_sites.all(each => not each.at_risk)
      and (result.multiplication?.extra_plants else 0) == 0
  }

  // Once a harvest of this season is in, none of that is seed that has yet to be sown.
  claim if multiplications.has_harvest_of(records.multiplications, records.now) {
    result.multiplication is none
  }

  // The planner is given all of the sites and seed, and just the sites that it drops are dropped.
  // So what's proved of its order and its reasons holds here too.
  claim any planner.plan(given, supply) returned plan {
    are_planned_as(records.sites, given, records.now)
      and supply.store.lots == as_stored(shelf)
      and supply.store.reserve == reserve
      and supply.incoming == result.incoming
      and supply.rate == (result.rate else 0)
      and supply.can_sow != multiplications.has_harvest_of(records.multiplications, records.now)
      and result.lists().drop_as_decided(plan.decisions)
      and result.lists().promise_as_decided(plan.decisions)
      and result.plants_multiplied() - (result.multiplication?.extra_plants else 0)
        == plan.allotment.sowing.plants
  }

  // None of that depends on the margin or the seeds per test, and nor do the sites' packets.
  claim any list_sites(decisions, given, usable, season) returned lists {
    (any planner.plan(_, _) returned plan { decisions == plan.decisions })
      and given == records.sites
      and usable == shelf
      and season == records.now
      and result.lists() == lists
  }

  claim planner.plan.calls.size == 1

  // It multiplies what's chosen against poor harvests, so what's proved of that holds here too.
  claim any insurance.Poor.insure(poor, allotment, insured) returned sowing {
    (any planner.plan(_, supply) returned plan {
      allotment == plan.allotment and insured == supply
    })
      and poor.rate == (result.poor_rate else 0)
      and poor.seeds_per_test == seeds_per_test
      and poor.incoming == poor_field
      and result.plants_multiplied() == sowing.plants
  }

  Records { line, now, lots, sites, .. } = records

  // First the sites are decided and packed, at the full rate.
  rates = records.rates()
  usable = usable_lots(lots, now)
  supply = records.supply(usable, rates.full)
  decided = decide_sites(sites, supply, now)

  // Then the seed that they leave is multiplied against poor harvests.
  poor = records.poor_harvests(rates)
  sowing = poor.insure(decided.allotment, supply)

  // Last, it's all worded for the breeder.
  SiteLists { packet_list, later_sites, dropped_sites } =
    list_sites(decided.decisions, sites, usable, now)
  plan = LinePlan {
    line_id: line.id.value,
    line: line.settings.value.name,
    season: now,
    available: max(supply.store.spare(), 0),
    reserve_shortfall: max(-supply.store.spare(), 0),
    incoming: supply.incoming,
    rate: if rates.is_known { rates.full } else { none },
    poor_rate: if rates.is_known { rates.poor } else { none },
    is_rate_measured: rates.is_measured,
    packet_list,
    multiplication: list_multiplication(sowing, decided.allotment, rates, line, usable),
    later_sites: with_risks(later_sites, poor, decided.allotment.demands, sowing, now),
    dropped_sites,
    outlook: outlook_of(decided.allotment.demands, rates.full, now),
    untested_lot_ids: records.untested_lot_ids(),
    unharvested_multiplication_ids: records.unharvested_ids(),
  }

  // The reply leaves the seed that the planner does, and promises what it has provided for.
  proof leaves_the_same(plan, decided, sowing, usable)
  prove decided.allotment.demands == demands_of(sites_of(plan.later_sites), now)
  plan
}

// ## Its steps

// A line with no rate has 0 for both, so that no harvest is counted on.
data Rates { full: Rate, poor: Rate, is_known: Bool, is_measured: Bool }

fn Records.rates(self) -> Rates {
  settings = @line.settings.value
  past = multiplications.past_rate(@multiplications, @lots, settings.ignored_seasons, @now)
  known = past else settings.assumed_rate
  full = known else 0
  Rates {
    full,
    poor: growth.poor_rate(full, settings.harvest_margin_percent),
    is_known: known is not none,
    is_measured: past is not none,
  }
}

fn usable_lots(lots: [stock.Lot], now: Season) -> List<stock.Lot> {
  proved require every at in 1..lots.size { lots[at - 1].id < lots[at].id }
  claim identical(result, shelf_of(lots, now))
  claim have_rising_ids(result) by { shelf_has_rising_ids(lots, now) }
  claim packing.living_in(as_stored(result)) == stock.living_on_shelf(lots, now) by {
    shelf_has_all_living_seed(lots, now)
  }

  lots.filter(lot => lot.living > 0 and lot.is_in_time_for(now))
}

fn Records.supply(self, usable: [stock.Lot], rate: Rate) -> planner.Supply {
  planner.Supply {
    store: packing.Store { lots: for_packing(usable), reserve: @line.settings.value.reserve },
    incoming: multiplications.incoming(@multiplications, @lots, @now, rate),
    rate,
    can_sow: multiplications.can_sow(@multiplications, @now),
  }
}

fn for_packing(lots: [stock.Lot]) -> List<packing.Lot> {
  claim identical(result, as_stored(lots))

  lots.map(lot => packing.Lot {
    seeds: lot.seeds_left,
    germination: lot.germination else panic("a lot that has living seed has a germination"),
  })
}

fn decide_sites(sites: [Site], supply: planner.Supply, now: Season) -> planner.Plan {
  proved require every at in 1..sites.size { sites[at - 1].site_id < sites[at].site_id }
  claim every decision in result.decisions { is_known_by_id(decision.site, sites, now) }
  claim every site in sites {
    result.decisions.count(each => each.site.id == site.site_id) == 1
  }

  given = sites.map(site => site.for_planner(now))
  decided = planner.plan(given, supply)
  proof each_id_has_one_site(sites, given, decided.decisions, now)
  decided
}

fn Site.for_planner(self, now: Season) -> planner.Site {
  planner.Site {
    id: @site_id,
    priority: @priority,
    seasons_ahead: @season - now,
    replicates: @replicates,
    plants_per_plot: @plants_per_plot,
  }
}

fn Records.poor_harvests(self, rates: Rates) -> insurance.Poor {
  proved require rates.poor <= rates.full
  claim result.incoming
      <= multiplications.in_field(@multiplications, @lots, @now, rates.full, 0) by {
    multiplications.poor_field_gives_no_more(
      @multiplications, @lots, @now, rates.poor, rates.full, result.seeds_per_test,
    )
  }

  seeds_per_test = @line.settings.value.seeds_per_test
  insurance.Poor {
    rate: rates.poor,
    seeds_per_test,
    incoming: multiplications.incoming(@multiplications, @lots, @now, rates.poor, seeds_per_test),
  }
}
