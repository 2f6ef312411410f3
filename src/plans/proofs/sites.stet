// The planner has a site type of its own, and reorders the sites. This shows that each of its
// decisions is about just one of the line's sites.
part of plans

spec fn is_planned_as(site: Site, planned: planner.Site, now: Season) -> Bool {
  planned.id == site.site_id
    and planned.priority == site.priority
    and planned.seasons_ahead == site.season - now
    and planned.replicates == site.replicates
    and planned.plants_per_plot == site.plants_per_plot
}

spec fn are_planned_as(sites: [Site], planned: [planner.Site], now: Season) -> Bool {
  planned.size == sites.size
    and every at in 0..sites.size { is_planned_as(sites[at], planned[at], now) }
}

spec fn is_known_by_id(planned: planner.Site, sites: [Site], now: Season) -> Bool {
  every site in sites {
    site.site_id != planned.id or is_planned_as(site, planned, now)
  }
}

proof fn each_id_has_one_site(
  sites: [Site],
  planned: [planner.Site],
  decisions: [planner.Decision],
  now: Season,
) {
  require every at in 1..sites.size { sites[at - 1].site_id < sites[at].site_id }
  require are_planned_as(sites, planned, now)
  require is_permutation(decisions.map(decision => decision.site), planned)
  claim every decision in decisions { is_known_by_id(decision.site, sites, now) }
  claim every site in sites { decisions.count(each => each.site.id == site.site_id) == 1 }

  prove every later in 0..sites.size {
    every at in 0..later { sites[at].site_id < sites[later].site_id }
  }

  prove every each in planned { is_known_by_id(each, sites, now) }
  prove every each in decisions.map(decision => decision.site) { planned.has(each) }
  prove every at in 0..sites.size {
    decisions.count(each => each.site.id == sites[at].site_id) == 1
  } by {
    count_differs_at(planned, at, each => each.id == sites[at].site_id, _ => false)
    prove planned.count(each => each.id == sites[at].site_id) == 1
    prove decisions.map(each => each.site).count(each => each.id == sites[at].site_id) == 1
  }
}
