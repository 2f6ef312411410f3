// Lemmas about sites at risk. They carry the insurance's answer over to the reply, and show that
// the sites which aren't at risk are covered together.
part of plans

proof fn demands_are_planned_as(sites: [Site], planned: [planner.Site], now: Season) {
  require are_planned_as(sites, planned, now)
  claim every due in 0..planner.horizon {
    insurance.demand_in(planned, due + 1) == demand_in(sites, now + 1 + due)
  }
}

proof fn waits_for_the_same(sites: [Site], planned: [planner.Site], at: Int, now: Season) {
  require are_planned_as(sites, planned, now), 0 <= at < sites.size
  claim insurance.demands_through(planned, at) == demands_through(sites, at, now)

  demands_are_planned_as(sites, planned, now)
  demands_are_planned_as(sites[..at + 1], planned[..at + 1], now)
}

// Of the sites that aren't at risk, the last one of the last season. It waits for all the others.
spec fn last_safe(sites: [LaterSite]) -> Int? {
  claim match result {
    none => every each in sites { each.at_risk }
    some(last) => 0 <= last < sites.size and not sites[last].at_risk and every at in 0..sites.size {
      sites[at].at_risk
        or sites[at].site.value.season < sites[last].site.value.season
        or (sites[at].site.value.season == sites[last].site.value.season and at <= last)
    }
  }

  final = sites.last() else return none
  before = last_safe(sites[..sites.size - 1])
  if final.at_risk { return before }
  if before is some(at) and sites[at].site.value.season > final.site.value.season {
    at
  } else {
    sites.size - 1
  }
}

proof fn safe_demand_is_within(sites: [LaterSite], count: Int, season: Int) {
  require 0 <= count <= sites.size
  require every at in count..sites.size {
    sites[at].at_risk or sites[at].site.value.season != season
  }

  claim safe_demand_in(sites, season) <= demand_in(sites_of(sites)[..count], season)

  prove safe_demand_in(sites[count..], season) == 0
}

proof fn safe_sites_are_covered(
  sites: [LaterSite],
  carried: Int,
  rate: Rate,
  per_test: SeedsPerTest,
  now: Season,
) {
  require show_their_risks(sites, carried, rate, per_test, now)
  claim sites.all(each => each.at_risk)
    or is_enough(carried, safe_demands_of(sites, now), rate, per_test)

  last = last_safe(sites) else return
  through = demands_through(sites_of(sites), last, now)
  prove every due in 0..planner.horizon { safe_demands_of(sites, now)[due] <= through[due] } by {
    safe_demand_is_within(
      sites,
      if now + 1 + due < sites[last].site.value.season { sites.size } else { last + 1 },
      now + 1 + due,
    )
  }

  growth.smaller_demands_are_met(
    carried,
    carried,
    through,
    safe_demands_of(sites, now),
    rate,
    per_test,
  )
}

proof fn waits_for_no_more_than_all(sites: [Site], at: Int, now: Season) {
  require 0 <= at < sites.size
  claim every due in 0..planner.horizon {
    demands_through(sites, at, now)[due] <= demands_of(sites, now)[due]
  } by {
    prove demand_in(sites[at + 1..], now + 1 + due) >= 0
  }
}

proof fn none_is_at_risk(
  sites: [LaterSite],
  carried: Int,
  rate: Rate,
  per_test: SeedsPerTest,
  now: Season,
) {
  require show_their_risks(sites, carried, rate, per_test, now)
  claim if is_enough(carried, demands_of(sites_of(sites), now), rate, per_test) {
    every at in 0..sites.size { not sites[at].at_risk }
  }

  demands = demands_of(sites_of(sites), now)
  prove every at in 0..sites.size {
    not (sites[at].at_risk and is_enough(carried, demands, rate, per_test))
  } by {
    waits_for_no_more_than_all(sites_of(sites), at, now)
    growth.smaller_demands_are_met(
      carried,
      carried,
      demands,
      demands_through(sites_of(sites), at, now),
      rate,
      per_test,
    )
  }
}
