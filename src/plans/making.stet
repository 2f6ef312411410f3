// Gives the planner a line's records, and puts its answer together as a plan.
part of plans

// rules.stet spells out the longer claims.
fn make_plan(records: Records) -> LinePlan {
  require every at in 1..records.lots.size { records.lots[at - 1].id < records.lots[at].id }
  require every at in 1..records.sites.size {
    records.sites[at - 1].site_id < records.sites[at].site_id
  }

  // A filling is recorded in the plan's season, which decides when its harvest can be packed.
  claim result.line_id == records.line.id.value, result.season == records.now

  // All of the packets together overdraw no lot, and leave the whole reserve.
  claim every lot in records.shelf() { result.seeds_left_in(lot) >= 0 }
  claim result.spare_left(records) >= 0 or result.has_no_packets()

  // A line that's below its reserve says by how much, and gives up no seed.
  claim result.available == max(records.spare(), 0)
  claim result.reserve_shortfall == max(-records.spare(), 0)
  claim if result.reserve_shortfall > 0 { result.has_no_packets() }

  // A listed site has a packet for every plot, and each packet is right for its plants.
  claim every each in result.packet_list { each.is_whole(records.shelf()) }
  claim result.has_right_multiplication(records)

  // Every site is packed now, promised for later, or dropped, and only one of those.
  claim result.lists().are_drawn_from(records.sites, records.now)
  claim every site in records.sites { result.lists().times_listed(site.site_id) == 1 }

  // The rate and the seed in the field follow from the records.
  claim result.has_right_rate(records)
  claim result.has_right_poor_rate(records)
  claim result.incoming == records.in_field(result.rate else 0, 0)

  // There's seed for what's promised, and once a harvest is in, none of it has yet to be sown.
  claim result.covers_promised_sites(records)
  claim if records.has_harvest() { result.multiplication is none }

  // It shows just the sites that poor harvests would put at risk.
  claim result.shows_risks(records)
  claim result.covers_safe_sites(records)
  claim result.is_plain_without_margin(records)

  // What's proved of the planner and of the insurance holds here too.
  claim result.follows_planner(records)
  claim result.lists_decisions(records)
  claim planner.plan.calls.size == 1
  claim result.follows_insurance(records)

  Records { line, now, lots, sites, .. } = records

  // First the sites are decided and packed, at the full rate.
  rates = records.rates()
  usable = usable_lots(lots, now)
  supply = records.supply(usable, rates.full)
  decided = decide_sites(sites, supply, now)

  // Then the seed that they leave is multiplied against poor harvests.
  poor = records.poor_harvests(rates)
  sowing = poor.insure(decided.allotment, supply)

  // Last, it's all worded for the breeder.
  SiteLists { packet_list, later_sites, dropped_sites } =
    list_sites(decided.decisions, sites, usable, now)
  plan = LinePlan {
    line_id: line.id.value,
    line: line.settings.value.name,
    season: now,
    available: max(supply.store.spare(), 0),
    reserve_shortfall: max(-supply.store.spare(), 0),
    incoming: supply.incoming,
    rate: if rates.is_known { rates.full } else { none },
    poor_rate: if rates.is_known { rates.poor } else { none },
    is_rate_measured: rates.is_measured,
    packet_list,
    multiplication: list_multiplication(sowing, decided.allotment, rates, line, usable),
    later_sites: with_risks(later_sites, poor, decided.allotment.demands, sowing, now),
    dropped_sites,
    outlook: outlook_of(decided.allotment.demands, rates.full, now),
    untested_lot_ids: records.untested_lot_ids(),
    unharvested_multiplication_ids: records.unharvested_ids(),
  }

  // The reply leaves the seed that the planner does, and promises what it has provided for.
  proof leaves_the_same(plan, decided, sowing, usable)
  prove decided.allotment.demands == demands_of(sites_of(plan.later_sites), now)
  plan
}

// ## Its steps

// A line with no rate has 0 for both, so that no harvest is counted on.
data Rates { full: Rate, poor: Rate, is_known: Bool, is_measured: Bool }

fn Records.rates(self) -> Rates {
  settings = @line.settings.value
  past = multiplications.past_rate(@multiplications, @lots, settings.ignored_seasons, @now)
  known = past else settings.assumed_rate
  full = known else 0
  Rates {
    full,
    poor: growth.poor_rate(full, settings.harvest_margin_percent),
    is_known: known is not none,
    is_measured: past is not none,
  }
}

fn usable_lots(lots: [stock.Lot], now: Season) -> List<stock.Lot> {
  proved require every at in 1..lots.size { lots[at - 1].id < lots[at].id }
  claim identical(result, shelf_of(lots, now))
  claim have_rising_ids(result) by { shelf_has_rising_ids(lots, now) }
  claim packing.living_in(as_stored(result)) == stock.living_on_shelf(lots, now)

  lots.filter(lot => lot.living > 0 and lot.is_in_time_for(now))
}

fn Records.supply(self, usable: [stock.Lot], rate: Rate) -> planner.Supply {
  planner.Supply {
    store: packing.Store { lots: for_packing(usable), reserve: @line.settings.value.reserve },
    incoming: multiplications.incoming(@multiplications, @lots, @now, rate),
    rate,
    can_sow: multiplications.can_sow(@multiplications, @now),
  }
}

fn for_packing(lots: [stock.Lot]) -> List<packing.Lot> {
  claim identical(result, as_stored(lots))

  lots.map(lot => packing.Lot {
    seeds: lot.seeds_left,
    germination: lot.germination else panic("a lot that has living seed has a germination"),
  })
}

fn decide_sites(sites: [Site], supply: planner.Supply, now: Season) -> planner.Plan {
  proved require every at in 1..sites.size { sites[at - 1].site_id < sites[at].site_id }
  claim every decision in result.decisions { is_known_by_id(decision.site, sites, now) }
  claim every site in sites {
    result.decisions.count(each => each.site.id == site.site_id) == 1
  }

  given = sites.map(site => site.for_planner(now))
  decided = planner.plan(given, supply)
  proof each_id_has_one_site(sites, given, decided.decisions, now)
  decided
}

fn Site.for_planner(self, now: Season) -> planner.Site {
  planner.Site {
    id: @site_id,
    priority: @priority,
    seasons_ahead: @season - now,
    replicates: @replicates,
    plants_per_plot: @plants_per_plot,
  }
}

fn Records.poor_harvests(self, rates: Rates) -> insurance.Poor {
  proved require rates.poor <= rates.full
  claim result.incoming <= @in_field(rates.full, 0) by {
    multiplications.poor_field_gives_no_more(
      @multiplications, @lots, @now, rates.poor, rates.full, result.seeds_per_test,
    )
  }

  seeds_per_test = @line.settings.value.seeds_per_test
  insurance.Poor {
    rate: rates.poor,
    seeds_per_test,
    incoming: multiplications.incoming(@multiplications, @lots, @now, rates.poor, seeds_per_test),
  }
}
