// What a plan has to do, given its records. `make_plan` claims each of these.
part of plans

// ## Rates and the multiplication

spec fn LinePlan.has_right_rate(self, records: Records) -> Bool {
  Records { line, now, lots, multiplications: recorded, .. } = records
  settings = line.settings.value
  left_out = multiplications.seasons_left_out(recorded, lots, settings.ignored_seasons, now)
  match multiplications.measured_rate(recorded, lots, left_out) {
    some(units) => @rate?.units == some(units)
    none => @rate == settings.assumed_rate
  }
}

spec fn LinePlan.has_right_poor_rate(self, records: Records) -> Bool {
  match @rate {
    some(rate) => @poor_rate?.units == some(rate.units * (100 - records.margin()) / 100)
    none => @poor_rate is none
  }
}

spec fn LinePlan.has_right_multiplication(self, records: Records) -> Bool {
  each = @multiplication else return true
  settings = records.line.settings.value
  are_right_for(each.packets, 1, each.plants, records.shelf())
    and each.plots == each.plants.ceil_div(settings.plants_per_multiplication_plot)
    and each.expected_harvest == harvest_of(each.plants, @rate else 0)
    and each.poor_harvest == tested_harvest_of(each.plants, @poor_rate else 0, records.per_test())
}

// ## Promises

// What's left, multiplied and in the field is enough for every site that's promised.
spec fn LinePlan.covers_promised_sites(self, records: Records) -> Bool {
  carried = @spare_left(records) + harvest_of(@plants_multiplied(), @rate else 0) + @incoming
  @later_sites.is_empty()
    or is_enough(carried, demands_of(sites_of(@later_sites), records.now), @rate else 0, 0)
}

// What next season starts with, beyond the reserve, if this one's harvests are poor.
spec fn LinePlan.carried_if_poor(self, records: Records) -> Int {
  @spare_left(records)
    + tested_harvest_of(@plants_multiplied(), @poor_rate else 0, records.per_test())
    + records.in_field(@poor_rate else 0, records.per_test())
}

// A site is at risk just if poor harvests wouldn't cover it, the sites decided before it, and those
// of earlier seasons.
spec fn LinePlan.shows_risks(self, records: Records) -> Bool {
  carried = @carried_if_poor(records)
  show_their_risks(@later_sites, carried, @poor_rate else 0, records.per_test(), records.now)
}

// Poor harvests leave enough for all of the sites that aren't at risk, taken together.
spec fn LinePlan.covers_safe_sites(self, records: Records) -> Bool {
  demands = safe_demands_of(@later_sites, records.now)
  @later_sites.all(each => each.at_risk)
    or is_enough(@carried_if_poor(records), demands, @poor_rate else 0, records.per_test())
}

spec fn LinePlan.is_plain_without_margin(self, records: Records) -> Bool {
  if records.margin() == 0 and records.per_test() == 0 {
    @later_sites.all(each => not each.at_risk) and @extra_plants() == 0
  } else {
    true
  }
}

// ## The calls that it comes from

// The planner is given all of the sites and seed, and just the sites that it drops are dropped. So
// what's proved of its order and its reasons holds here too.
spec fn LinePlan.follows_planner(self, records: Records) -> Bool {
  any planner.plan(given, supply) returned plan {
    are_planned_as(records.sites, given, records.now)
      and supply.store.lots == as_stored(records.shelf())
      and supply.store.reserve == records.reserve()
      and supply.incoming == @incoming
      and supply.rate == (@rate else 0)
      and supply.can_sow != records.has_harvest()
      and @lists().drop_as_decided(plan.decisions)
      and @lists().promise_as_decided(plan.decisions)
      and @plants_multiplied() - @extra_plants() == plan.allotment.sowing.plants
  }
}

// None of that depends on the margin or the seeds per test, and nor do the sites' packets.
spec fn LinePlan.lists_decisions(self, records: Records) -> Bool {
  any list_sites(decisions, given, usable, season) returned lists {
    (any planner.plan(_, _) returned plan { decisions == plan.decisions })
      and given == records.sites
      and usable == records.shelf()
      and season == records.now
      and @lists() == lists
  }
}

// It multiplies what's chosen against poor harvests, so what's proved of that holds here too.
spec fn LinePlan.follows_insurance(self, records: Records) -> Bool {
  any insurance.Poor.insure(poor, allotment, insured) returned sowing {
    (any planner.plan(_, supply) returned plan {
      allotment == plan.allotment and insured == supply
    })
      and poor.rate == (@poor_rate else 0)
      and poor.seeds_per_test == records.per_test()
      and poor.incoming == records.in_field(@poor_rate else 0, records.per_test())
      and @plants_multiplied() == sowing.plants
  }
}
