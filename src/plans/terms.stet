// Terms for the claims about a plan.
part of plans

// ## Records

// The lots that packets may come from.
spec fn shelf_of(lots: [stock.Lot], now: Season) -> [stock.Lot] {
  lots.filter(lot => lot.plants_from(lot.seeds_left) > 0 and lot.is_on_shelf(now))
}

spec fn Records.shelf(self) -> [stock.Lot] { shelf_of(@lots, @now) }
spec fn Records.reserve(self) -> Seeds { @line.settings.value.reserve }
spec fn Records.margin(self) -> Int { @line.settings.value.harvest_margin_percent }
spec fn Records.per_test(self) -> SeedsPerTest { @line.settings.value.seeds_per_test }

// The living seed beyond the reserve. It's negative if the reserve is short.
spec fn Records.spare(self) -> Int { stock.living_on_shelf(@lots, @now) - @reserve() }

spec fn Records.in_field(self, rate: Rate, per_test: SeedsPerTest) -> Int {
  multiplications.in_field(@multiplications, @lots, @now, rate, per_test)
}

// Whether any of this season's multiplications has been harvested.
spec fn Records.has_harvest(self) -> Bool { multiplications.has_harvest_of(@multiplications, @now) }

// ## Packets

spec fn Scoop.lot_in(self, lots: [stock.Lot]) -> stock.Lot? {
  lots.first_where(lot => lot.id == @lot_id)
}

spec fn Scoop.plants(self, lots: [stock.Lot]) -> Int {
  if @lot_in(lots) is some(lot) { lot.plants_from(@seeds) } else { 0 }
}

// It's from one of these lots, has no seed to spare, and is weighed to the milligram above.
spec fn Scoop.is_right(self, lots: [stock.Lot]) -> Bool {
  lot = @lot_in(lots) else return false
  lot.germination is some(germination)
    and are_all_needed(@seeds, germination)
    and (@grams.units - 1) * 1000 < @seeds * lot.thousand_seed_grams.units <= @grams.units * 1000
}

spec fn Packet.is_right_for(self, plants: Int, lots: [stock.Lot]) -> Bool {
  @scoops.sum(scoop => scoop.plants(lots)) == plants
    and @seeds == @scoops.sum(scoop => scoop.seeds)
    and every scoop in @scoops { scoop.is_right(lots) }
}

spec fn are_right_for(packets: [Packet], count: Int, plants: Int, lots: [stock.Lot]) -> Bool {
  packets.size == count and every packet in packets { packet.is_right_for(plants, lots) }
}

spec fn SitePackets.is_whole(self, lots: [stock.Lot]) -> Bool {
  are_right_for(@packets, @site.value.replicates, @site.value.plants_per_plot, lots)
}

pub spec fn Packet.seeds_from(self, lot_id: Int) -> Int {
  @scoops.sum(scoop => if scoop.lot_id == lot_id { scoop.seeds } else { 0 })
}

pub spec fn taken_by(packets: [Packet], lot_id: Int) -> Int {
  packets.sum(packet => packet.seeds_from(lot_id))
}

spec fn taken_by_sites(packet_list: [SitePackets], lot_id: Int) -> Int {
  packet_list.sum(each => taken_by(each.packets, lot_id))
}

spec fn taken_by_multiplication(multiplication: PlannedMultiplication?, lot_id: Int) -> Int {
  if multiplication is some(each) { taken_by(each.packets, lot_id) } else { 0 }
}

// What the lot would have left if all of the plan's packets were filled.
spec fn LinePlan.seeds_left_in(self, lot: stock.Lot) -> Int {
  lot.seeds_left
    - taken_by_sites(@packet_list, lot.id)
    - taken_by_multiplication(@multiplication, lot.id)
}

spec fn LinePlan.living_left_in(self, lots: [stock.Lot]) -> Int {
  lots.sum(lot => lot.plants_from(@seeds_left_in(lot)))
}

spec fn LinePlan.spare_left(self, records: Records) -> Int {
  @living_left_in(records.shelf()) - records.reserve()
}

spec fn LinePlan.has_no_packets(self) -> Bool {
  @packet_list.is_empty() and @multiplication is none
}

spec fn LinePlan.plants_multiplied(self) -> Int { @multiplication?.plants else 0 }
spec fn LinePlan.extra_plants(self) -> Int { @multiplication?.extra_plants else 0 }

// ## Sites

spec fn sites_of(later: [LaterSite]) -> [Site] { later.map(each => each.site.value) }

spec fn LinePlan.lists(self) -> SiteLists {
  SiteLists {
    packet_list: @packet_list,
    later_sites: sites_of(@later_sites),
    dropped_sites: @dropped_sites,
  }
}

spec fn SiteLists.times_listed(self, site_id: Int) -> Int {
  @packet_list.count(each => each.site.value.site_id == site_id)
    + @later_sites.count(site => site.site_id == site_id)
    + @dropped_sites.count(each => each.site.value.site_id == site_id)
}

// They have none but these sites, and only this season's get packets.
spec fn SiteLists.are_drawn_from(self, sites: [Site], now: Season) -> Bool {
  (every each in @packet_list { sites.has(each.site.value) and each.site.value.season == now })
    and (every site in @later_sites { sites.has(site) and site.season > now })
    and every each in @dropped_sites { sites.has(each.site.value) }
}

spec fn SiteLists.drop_as_decided(self, decisions: [planner.Decision]) -> Bool {
  @dropped_sites.map(each => (each.site.value.site_id, each.reason))
    == decisions.filter(each => each.verdict != :kept).map(each => (each.site.id, each.verdict))
}

spec fn SiteLists.promise_as_decided(self, decisions: [planner.Decision]) -> Bool {
  @later_sites.map(site => site.site_id)
    == decisions
      .filter(each => each.verdict == :kept and each.site.seasons_ahead > 0)
      .map(each => each.site.id)
}

// ## Later seasons

// The living seed that these sites may take in each season, from the next one on.
spec fn demands_of(sites: [Site], now: Season) -> [Int] {
  range_list(0, planner.horizon).map(at => demand_in(sites, now + 1 + at))
}

spec fn demand_in(sites: [Site], season: Int) -> Int {
  sites.sum(site => if site.season == season {
    site.replicates * (site.plants_per_plot + 1)
  } else {
    0
  })
}

// The demands of one site, the sites decided before it, and all the sites of earlier seasons.
spec fn demands_through(sites: [Site], at: Int, now: Season) -> [Int] {
  range_list(0, planner.horizon).map(due => {
    demand_in(if now + 1 + due < sites[at].season { sites } else { sites[..at + 1] }, now + 1 + due)
  })
}

// Next season starts with `carried`, and later harvests are at this rate, less their tests.
spec fn show_their_risks(
  sites: [LaterSite],
  carried: Int,
  rate: Rate,
  per_test: SeedsPerTest,
  now: Season,
) -> Bool {
  every at in 0..sites.size {
    sites[at].at_risk
      != is_enough(carried, demands_through(sites_of(sites), at, now), rate, per_test)
  }
}

// The demands of the sites that aren't at risk.
spec fn safe_demands_of(sites: [LaterSite], now: Season) -> [Int] {
  range_list(0, planner.horizon).map(at => safe_demand_in(sites, now + 1 + at))
}

spec fn safe_demand_in(sites: [LaterSite], season: Int) -> Int {
  sites.sum(each => if each.at_risk or each.site.value.season != season {
    0
  } else {
    each.site.value.replicates * (each.site.value.plants_per_plot + 1)
  })
}
