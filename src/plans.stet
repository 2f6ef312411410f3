// Gives the planner a line's records, and words its answer for the breeder. A plan is never stored,
// so it always follows the latest records.
part proofs/plans

import format { Flat }
import json { Json }
import sql { Row }
import server/db { Tx }
import server/http
import server/verbs { Verbs }
import ./access { User }
import ./growth { Rate, SeedsPerTest, harvest_of, is_enough, tested_harvest_of }
import ./insurance
import ./lines { Line }
import ./multiplications { Multiplication }
import ./packing
import ./planner { PlantsPerPlot, Replicates, Verdict }
import ./season { Season }
import ./seed { Grams, Seeds, are_all_needed }
import ./sowing { Sowing }
import ./stock

// For any route that makes a plan. The slowest line that the limits allow takes under a second.
pub const cpu_limit = 10s

pub fn add_routes(edit router: http.Router<Text>) {
  router.with(http.Options { cpu: cpu_limit }, group => {
    group.query("GET /lines/:line_id/plan", show_plan)
    group.query("GET /plans", list_plans)
  })
}

// ## What the breeder gets

pub data LinePlan is Json {
  line_id: Int,
  line: Text,
  season: Season,
  available: Int,  // the living seed beyond the reserve, before any of these packets are filled
  reserve_shortfall: Int,  // the living seed that's missing from the reserve
  incoming: Int,  // what next season can expect from multiplications that are already filled
  rate: Rate?,
  poor_rate: Rate?,  // the rate less the line's margin
  is_rate_measured: Bool,
  packet_list: List<SitePackets>,
  multiplication: PlannedMultiplication?,
  later_sites: List<LaterSite>,
  dropped_sites: List<DroppedSite>,
  outlook: List<LaterSeason>,
  untested_lot_ids: List<Int>,
  unharvested_multiplication_ids: List<Int>,
}

pub data Site is Json, Row {
  site_id: Int,
  site: Text,
  trial_id: Int,
  trial: Text,
  season: Season,
  priority: Int,
  replicates: Replicates,
  plants_per_plot: PlantsPerPlot,
}

pub data Scoop is Json { lot_id: Int, seeds: Seeds, grams: Grams }
pub data Packet is Json { seeds: Int, scoops: List<Scoop> }
pub data SitePackets is Json { site: Flat<Site>, packets: List<Packet> }
pub data LaterSite is Json { site: Flat<Site>, at_risk: Bool }
pub data DroppedSite is Json { site: Flat<Site>, reason: Verdict }

pub data PlannedMultiplication is Json {
  plants: Seeds,
  extra_plants: Int,  // how many of them are only sown against a poor harvest
  plots: Int,
  expected_harvest: Int,
  poor_harvest: Int,  // at the poor rate, and less its germination test
  packets: List<Packet>,
}

// `needed` is the living seed, beyond the reserve, that the season has to start with. That covers
// its own trials, and what it has to hold back or multiply for later ones.
pub data LaterSeason is Json { season: Int, for_trials: Int, needed: Int }

// ## Terms for the claims

// The lots that packets may come from.
spec fn shelf_of(lots: [stock.Lot], now: Season) -> [stock.Lot] {
  lots.filter(lot => lot.plants_from(lot.seeds_left) > 0 and lot.is_on_shelf(now))
}

spec fn Scoop.lot_in(self, lots: [stock.Lot]) -> stock.Lot? {
  lots.first_where(lot => lot.id == @lot_id)
}

spec fn Scoop.plants(self, lots: [stock.Lot]) -> Int {
  if @lot_in(lots) is some(lot) { lot.plants_from(@seeds) } else { 0 }
}

// It's from one of these lots, has no seed to spare, and is weighed to the milligram above.
spec fn Scoop.is_right(self, lots: [stock.Lot]) -> Bool {
  lot = @lot_in(lots) else return false
  lot.germination is some(germination)
    and are_all_needed(@seeds, germination)
    and (@grams.units - 1) * 1000 < @seeds * lot.thousand_seed_grams.units <= @grams.units * 1000
}

spec fn Packet.is_right_for(self, plants: Int, lots: [stock.Lot]) -> Bool {
  @scoops.sum(scoop => scoop.plants(lots)) == plants
    and @seeds == @scoops.sum(scoop => scoop.seeds)
    and every scoop in @scoops { scoop.is_right(lots) }
}

spec fn are_right_for(packets: [Packet], count: Int, plants: Int, lots: [stock.Lot]) -> Bool {
  packets.size == count and every packet in packets { packet.is_right_for(plants, lots) }
}

spec fn SitePackets.is_whole(self, lots: [stock.Lot]) -> Bool {
  are_right_for(@packets, @site.value.replicates, @site.value.plants_per_plot, lots)
}

pub spec fn Packet.seeds_from(self, lot_id: Int) -> Int {
  @scoops.sum(scoop => if scoop.lot_id == lot_id { scoop.seeds } else { 0 })
}

pub spec fn taken_by(packets: [Packet], lot_id: Int) -> Int {
  packets.sum(packet => packet.seeds_from(lot_id))
}

spec fn taken_by_sites(packet_list: [SitePackets], lot_id: Int) -> Int {
  packet_list.sum(each => taken_by(each.packets, lot_id))
}

// What the lot would have left if all of the plan's packets were filled.
spec fn LinePlan.seeds_left_in(self, lot: stock.Lot) -> Int {
  multiplied = if @multiplication is some(each) { taken_by(each.packets, lot.id) } else { 0 }
  lot.seeds_left - taken_by_sites(@packet_list, lot.id) - multiplied
}

spec fn LinePlan.living_left_in(self, lots: [stock.Lot]) -> Int {
  lots.sum(lot => lot.plants_from(@seeds_left_in(lot)))
}

spec fn LinePlan.plants_multiplied(self) -> Int { @multiplication?.plants else 0 }

spec fn sites_of(later: [LaterSite]) -> [Site] { later.map(each => each.site.value) }

spec fn LinePlan.lists(self) -> SiteLists {
  SiteLists {
    packet_list: @packet_list,
    later_sites: sites_of(@later_sites),
    dropped_sites: @dropped_sites,
  }
}

spec fn SiteLists.times_listed(self, site_id: Int) -> Int {
  @packet_list.count(each => each.site.value.site_id == site_id)
    + @later_sites.count(site => site.site_id == site_id)
    + @dropped_sites.count(each => each.site.value.site_id == site_id)
}

// They have none but these sites, and only this season's get packets.
spec fn SiteLists.are_drawn_from(self, sites: [Site], now: Season) -> Bool {
  (every each in @packet_list { sites.has(each.site.value) and each.site.value.season == now })
    and (every site in @later_sites { sites.has(site) and site.season > now })
    and every each in @dropped_sites { sites.has(each.site.value) }
}

spec fn SiteLists.drop_as_decided(self, decisions: [planner.Decision]) -> Bool {
  @dropped_sites.map(each => (each.site.value.site_id, each.reason))
    == decisions.filter(each => each.verdict != :kept).map(each => (each.site.id, each.verdict))
}

spec fn SiteLists.promise_as_decided(self, decisions: [planner.Decision]) -> Bool {
  @later_sites.map(site => site.site_id)
    == decisions
      .filter(each => each.verdict == :kept and each.site.seasons_ahead > 0)
      .map(each => each.site.id)
}

// The living seed that these sites may take in each season, from the next one on.
spec fn demands_of(sites: [Site], now: Season) -> [Int] {
  range_list(0, planner.horizon).map(at => demand_in(sites, now + 1 + at))
}

spec fn demand_in(sites: [Site], season: Int) -> Int {
  sites.sum(site => if site.season == season {
    site.replicates * (site.plants_per_plot + 1)
  } else {
    0
  })
}

// The demands of one site, the sites decided before it, and all the sites of earlier seasons.
spec fn demands_through(sites: [Site], at: Int, now: Season) -> [Int] {
  range_list(0, planner.horizon).map(due => {
    demand_in(if now + 1 + due < sites[at].season { sites } else { sites[..at + 1] }, now + 1 + due)
  })
}

// Next season starts with `carried`, and later harvests are at this rate, less their tests.
spec fn show_their_risks(
  sites: [LaterSite],
  carried: Int,
  rate: Rate,
  per_test: SeedsPerTest,
  now: Season,
) -> Bool {
  every at in 0..sites.size {
    sites[at].at_risk
      != is_enough(carried, demands_through(sites_of(sites), at, now), rate, per_test)
  }
}

// The demands of the sites that aren't at risk.
spec fn safe_demands_of(sites: [LaterSite], now: Season) -> [Int] {
  range_list(0, planner.horizon).map(at => safe_demand_in(sites, now + 1 + at))
}

spec fn safe_demand_in(sites: [LaterSite], season: Int) -> Int {
  sites.sum(each => if each.at_risk or each.site.value.season != season {
    0
  } else {
    each.site.value.replicates * (each.site.value.plants_per_plot + 1)
  })
}

// ## Making a plan

fn show_plan(_: User, edit tx: Tx, line_id: Int) -> LinePlan { plan_of(edit tx, line_id) }

pub fn plan_of(edit tx: Tx, line_id: Int) -> LinePlan {
  line = lines.find(edit tx, line_id)
  now = season.current(edit tx)
  plan_line(edit tx, line, now)
}

const lines_per_page = 100

// A page ends early once it has this many sites and packets, which keeps it to a few megabytes.
const entries_per_page = 20_000

data Paging is http.Query { after: Int = 0 }
data PlanPage is Json { items: List<LinePlan>, next: Int? }

fn list_plans(_: User, edit tx: Tx, paging: Paging) -> PlanPage {
  now = season.current(edit tx)
  found = tx.all<Line>("""
    select * from {access.lines()} where id > {paging.after} order by id limit {lines_per_page + 1}
    """)

  var items = List<LinePlan>(), entries = 0
  for line in found {
    if items.size == lines_per_page or entries >= entries_per_page {
      next = items.last()?.line_id
      return PlanPage { items, next }
    }

    plan = plan_line(edit tx, line, now)
    entries += plan.packet_list.sum(site => 1 + site.packets.size)
    entries += plan.later_sites.size + plan.dropped_sites.size
    items.push(plan)
  }

  PlanPage { items, next: none }
}

fn plan_line(edit tx: Tx, line: Line, now: Season) -> LinePlan {
  lots = stock.lots_of(edit tx, line)
  recorded = multiplications.of_line(edit tx, line)
  make_plan(line, now, lots, recorded, open_sites(edit tx, line, now))
}

// The line's sites, in this season and later ones, whose packets haven't been filled.
fn open_sites(edit tx: Tx, line: Line, now: Season) -> List<Site> {
  tx.all<Site>("""
    select site.id as site_id, site.name as site, trial.id as trial_id, trial.name as trial,
      trial.season, site.priority, trial.replicates, trial.plants_per_plot
    from {access.entries()}
      join {access.trials()} on trial.id = entry.trial_id
      join {access.sites()} on site.trial_id = entry.trial_id
    where entry.line_id = {line.id} and trial.season >= {now}
      and not exists (select 1 from {access.fillings()}
        where filling.site_id = site.id and filling.line_id = entry.line_id)
    order by site.id
    """)
}

fn make_plan(
  line: Line,
  now: Season,
  lots: [stock.Lot],
  recorded: [Multiplication],
  sites: [Site],
) -> LinePlan {
  require every at in 1..lots.size { lots[at - 1].id < lots[at].id }
  require every at in 1..sites.size { sites[at - 1].site_id < sites[at].site_id }
  spec shelf = shelf_of(lots, now)
  spec reserve = line.settings.value.reserve
  spec margin = line.settings.value.harvest_margin_percent
  spec seeds_per_test = line.settings.value.seeds_per_test

  // A filling is recorded in the plan's season, which decides when its harvest can be packed.
  claim result.line_id == line.id.value, result.season == now

  // All of the packets together overdraw no lot, and leave the whole reserve.
  claim every lot in shelf { result.seeds_left_in(lot) >= 0 }
  claim result.living_left_in(shelf) >= reserve
    or (result.packet_list.is_empty() and result.multiplication is none)
  claim result.available == max(stock.living_on_shelf(lots, now) - reserve, 0)

  // A line that's below its reserve says by how much, and gives up no seed.
  claim result.reserve_shortfall == max(reserve - stock.living_on_shelf(lots, now), 0)
  claim if result.reserve_shortfall > 0 {
    result.packet_list.is_empty() and result.multiplication is none
  }

  // A listed site has a packet for every plot, and each packet is right for its plants.
  claim every each in result.packet_list { each.is_whole(shelf) }
  claim if result.multiplication is some(each) {
    are_right_for(each.packets, 1, each.plants, shelf)
      and each.plots == each.plants.ceil_div(line.settings.value.plants_per_multiplication_plot)
      and each.expected_harvest == harvest_of(each.plants, result.rate else 0)
      and each.poor_harvest
        == tested_harvest_of(each.plants, result.poor_rate else 0, seeds_per_test)
  }

  // Every site is packed now, promised for later, or dropped, and only one of those.
  claim result.lists().are_drawn_from(sites, now)
  claim every site in sites { result.lists().times_listed(site.site_id) == 1 }

  // The rate and the seed in the field follow from the records.
  spec left_out =
    multiplications.seasons_left_out(recorded, lots, line.settings.value.ignored_seasons, now)
  claim match multiplications.measured_rate(recorded, lots, left_out) {
    some(units) => result.rate?.units == some(units)
    none => result.rate == line.settings.value.assumed_rate
  }

  claim match result.rate {
    some(rate) => result.poor_rate?.units == some(rate.units * (100 - margin) / 100)
    none => result.poor_rate is none
  }

  claim result.incoming == multiplications.in_field(recorded, lots, now, result.rate else 0, 0)

  // What's left, multiplied and in the field is enough for every site that's promised.
  claim result.later_sites.is_empty()
    or is_enough(
      result.living_left_in(shelf)
        - reserve
        + harvest_of(result.plants_multiplied(), result.rate else 0)
        + result.incoming,
      demands_of(sites_of(result.later_sites), now),
      result.rate else 0,
      0,
    )

  // A site is at risk just if poor harvests wouldn't cover it, the sites decided before it, and
  // those of earlier seasons.
  spec poor_field =
    multiplications.in_field(recorded, lots, now, result.poor_rate else 0, seeds_per_test)
  spec if_poor = result.living_left_in(shelf)
    - reserve
    + tested_harvest_of(result.plants_multiplied(), result.poor_rate else 0, seeds_per_test)
    + poor_field
  claim show_their_risks(result.later_sites, if_poor, result.poor_rate else 0, seeds_per_test, now)

  // Poor harvests leave enough for all of the sites that aren't at risk, taken together.
  claim result.later_sites.all(each => each.at_risk)
    or is_enough(
      if_poor,
      safe_demands_of(result.later_sites, now),
      result.poor_rate else 0,
      seeds_per_test,
    )

  claim if margin == 0 and seeds_per_test == 0 {
    result.later_sites.all(each => not each.at_risk)
      and (result.multiplication?.extra_plants else 0) == 0
  }

  // Once a harvest of this season is in, none of that is seed that has yet to be sown.
  claim if multiplications.has_harvest_of(recorded, now) { result.multiplication is none }

  // The planner is given all of the sites and seed, and just the sites that it drops are dropped.
  // So what's proved of its order and its reasons holds here too.
  claim any planner.plan(given, supply) returned plan {
    are_planned_as(sites, given, now)
      and supply.store.lots == as_stored(shelf)
      and supply.store.reserve == reserve
      and supply.incoming == result.incoming
      and supply.rate == (result.rate else 0)
      and supply.can_sow != multiplications.has_harvest_of(recorded, now)
      and result.lists().drop_as_decided(plan.decisions)
      and result.lists().promise_as_decided(plan.decisions)
      and result.plants_multiplied() - (result.multiplication?.extra_plants else 0)
        == plan.allotment.sowing.plants
  }

  // None of that depends on the margin or the seeds per test, and nor do the sites' packets.
  claim any list_sites(decisions, given, usable, season) returned lists {
    (any planner.plan(_, _) returned plan { decisions == plan.decisions })
      and given == sites
      and usable == shelf
      and season == now
      and result.lists() == lists
  }

  claim planner.plan.calls.size == 1

  // It multiplies what's chosen against poor harvests, so what's proved of that holds here too.
  claim any insurance.Poor.insure(poor, allotment, insured) returned sowing {
    (any planner.plan(_, supply) returned plan {
      allotment == plan.allotment and insured == supply
    })
      and poor.rate == (result.poor_rate else 0)
      and poor.seeds_per_test == seeds_per_test
      and poor.incoming == poor_field
      and result.plants_multiplied() == sowing.plants
  }

  settings = line.settings.value
  past_rate = multiplications.past_rate(recorded, lots, settings.ignored_seasons, now)
  known_rate = past_rate else settings.assumed_rate
  rate = known_rate else 0  // With no rate, no harvest can be counted on.
  poor_rate = growth.poor_rate(rate, settings.harvest_margin_percent)
  usable = usable_lots(lots, now)
  store = packing.Store { lots: to_pack(usable), reserve: settings.reserve }
  proof shelf_has_rising_ids(lots, now)
  proof shelf_has_all_living_seed(lots, now)
  incoming = multiplications.incoming(recorded, lots, now, rate)
  supply = planner.Supply { store, incoming, rate, can_sow: multiplications.can_sow(recorded, now) }
  to_plan = sites.map(site => site.to_plan(now))
  plan = planner.plan(to_plan, supply)
  proof each_id_has_one_site(sites, to_plan, plan.decisions, now)

  SiteLists { packet_list, later_sites, dropped_sites } =
    list_sites(plan.decisions, sites, usable, now)

  poor = insurance.Poor {
    rate: poor_rate,
    seeds_per_test: settings.seeds_per_test,
    incoming: multiplications.incoming(recorded, lots, now, poor_rate, settings.seeds_per_test),
  }

  proof multiplications.poor_field_gives_no_more(
    recorded, lots, now, poor_rate, rate, seeds_per_test,
  )
  sowing = poor.insure(plan.allotment, supply)
  multiplication = PlannedMultiplication {
    plants: sowing.plants,
    extra_plants: sowing.plants - plan.allotment.sowing.plants,
    plots: sowing.plants.ceil_div(settings.plants_per_multiplication_plot),
    expected_harvest: growth.expected_harvest(sowing.plants, rate),
    poor_harvest: growth.tested_harvest(sowing.plants, poor_rate, settings.seeds_per_test),
    packets: listed(sowing.packets, usable),
  }

  proof packing.right_for_the_same_lots(
    sowing.packets, sowing.plants, store.lots, plan.allotment.store.lots,
  )
  proof listing_is_right(sowing.packets, multiplication.packets, sowing.plants, usable)
  proof listing_takes_the_same(sowing.packets, multiplication.packets, usable)
  line_plan = LinePlan {
    line_id: line.id.value,
    line: settings.name,
    season: now,
    available: max(store.spare(), 0),
    reserve_shortfall: max(-store.spare(), 0),
    incoming,
    rate: known_rate,
    poor_rate: if known_rate is none { none } else { poor_rate },
    is_rate_measured: past_rate is not none,
    packet_list,
    multiplication: if sowing.plants > 0 { multiplication } else { none },
    later_sites: with_risks(later_sites, poor, plan.allotment.demands, sowing, now),
    dropped_sites,
    outlook: outlook_of(plan.allotment.demands, rate, now),
    untested_lot_ids: lots
      .filter(lot => not lot.is_tested and lot.seeds_left > 0)
      .map(lot => lot.id),
    unharvested_multiplication_ids: recorded
      .filter(each => each.lot_id is none)
      .map(each => each.id),
  }

  // Lot by lot, the reply's packets leave what the planner's do.
  prove every at in 0..usable.size {
    line_plan.seeds_left_in(usable[at]) == sowing.left.lots[at].seeds
  }

  proof packing_adds_no_seed(plan, sowing, store.lots)
  proof leaves_the_same(line_plan, usable, sowing.left.lots)

  // What the planner has provided for is what the reply promises.
  prove plan.allotment.demands == demands_of(sites_of(line_plan.later_sites), now)
  line_plan
}

data SiteLists {
  packet_list: List<SitePackets> = [],
  later_sites: List<Site> = [],
  dropped_sites: List<DroppedSite> = [],
}

fn list_sites(
  decisions: [planner.Decision],
  sites: [Site],
  lots: [stock.Lot],
  now: Season,
) -> SiteLists {
  proved require have_rising_ids(lots), every lot in lots { lot.germination is not none }
  proved require every decision in decisions {
    planner.is_whole(decision, as_stored(lots)) and is_known_by_id(decision.site, sites, now)
  }

  claim every each in result.packet_list { each.is_whole(lots) }
  claim every at in 0..lots.size {
    taken_by_sites(result.packet_list, lots[at].id) == planner.taken_by_sites(decisions, at)
  }

  claim if decisions.all(decision => decision.packets.is_empty()) { result.packet_list.is_empty() }

  claim result.are_drawn_from(sites, now) and result.drop_as_decided(decisions)
  claim result.promise_as_decided(decisions)
  claim every id: Int {
    result.times_listed(id) == decisions.count(each => each.site.id == id)
  }

  claim every at in 0..planner.horizon {
    demand_in(result.later_sites, now + 1 + at) == planner.promised(decisions, at + 1)
  }

  claim result.later_sites.is_empty() or decisions.any(decision => decision.verdict == :kept)

  sites_by_id = Map.of(sites, site => (site.site_id, site))
  var lists = SiteLists {}
  for done, decision in decisions {
    invariant every each in lists.packet_list { each.is_whole(lots) }
    invariant every at in 0..lots.size {
      taken_by_sites(lists.packet_list, lots[at].id)
        == planner.taken_by_sites(decisions[..done], at)
    }

    invariant lists.are_drawn_from(sites, now)
    invariant lists.drop_as_decided(decisions[..done])
    invariant lists.promise_as_decided(decisions[..done])
    invariant every id: Int {
      lists.times_listed(id) == decisions[..done].count(each => each.site.id == id)
    }

    invariant every at in 0..planner.horizon {
      demand_in(lists.later_sites, now + 1 + at) == planner.promised(decisions[..done], at + 1)
    }

    site = sites_by_id.get(decision.site.id) else panic("the planner was given this site")
    prove sites.has(site) and is_planned_as(site, decision.site, now)
    if decision.verdict != :kept {
      lists.dropped_sites.push(DroppedSite { site: Flat(site), reason: decision.verdict })
    } else if site.season > now {
      lists.later_sites.push(site)
    } else {
      packets = listed(decision.packets, lots)
      proof listing_is_right(decision.packets, packets, site.plants_per_plot, lots)
      proof listing_takes_the_same(decision.packets, packets, lots)
      lists.packet_list.push(SitePackets { site: Flat(site), packets })
    }
  }

  lists
}

// `sites` are the promised ones, in the order that they were decided.
fn with_risks(
  sites: [Site],
  poor: insurance.Poor,
  demands: [Int],
  sowing: Sowing,
  now: Season,
) -> List<LaterSite> {
  spec carried = poor.carried_by(sowing)
  proved require demands == demands_of(sites, now), every site in sites { site.season > now }
  claim sites_of(result) == sites
  claim show_their_risks(result, carried, poor.rate, poor.seeds_per_test, now)
  claim result.all(each => each.at_risk)
    or is_enough(carried, safe_demands_of(result, now), poor.rate, poor.seeds_per_test)
  claim if poor.covers(sowing, demands) { result.all(each => not each.at_risk) }

  planned = sites.map(site => site.to_plan(now))
  proof demands_are_planned_as(sites, planned, now)
  risks = poor.risks(planned, demands, sowing)
  later = List.filled_by(sites.size, at => LaterSite { site: Flat(sites[at]), at_risk: risks[at] })
  prove every at in 0..sites.size {
    insurance.demands_through(planned, at) == demands_through(sites, at, now)
  } by {
    waits_for_the_same(sites, planned, at, now)
  }

  proof safe_sites_are_covered(later, carried, poor.rate, poor.seeds_per_test, now)
  proof none_is_at_risk(later, carried, poor.rate, poor.seeds_per_test, now)
  later
}

fn usable_lots(lots: [stock.Lot], now: Season) -> List<stock.Lot> {
  claim identical(result, shelf_of(lots, now))

  lots.filter(lot => lot.living > 0 and lot.is_in_time_for(now))
}

fn to_pack(lots: [stock.Lot]) -> List<packing.Lot> {
  claim identical(result, as_stored(lots))

  lots.map(lot => packing.Lot {
    seeds: lot.seeds_left,
    germination: lot.germination else panic("a lot that has living seed has a germination"),
  })
}

fn Site.to_plan(self, now: Season) -> planner.Site {
  planner.Site {
    id: @site_id,
    priority: @priority,
    seasons_ahead: @season - now,
    replicates: @replicates,
    plants_per_plot: @plants_per_plot,
  }
}

// `lots` are those of the planner's store, in the same order.
fn listed(packets: [packing.Packet], lots: [stock.Lot]) -> List<Packet> {
  claim are_listed_as(packets, result, lots)

  packets.map(packet => Packet {
    seeds: packet.scoops.sum(scoop => scoop.seeds),
    scoops: packet.scoops.map(scoop => Scoop {
      lot_id: lots[scoop.lot].id,
      seeds: scoop.seeds,
      grams: seed.weigh(scoop.seeds, lots[scoop.lot].thousand_seed_grams),
    }),
  })
}

// From next season to the last one that has a kept site.
fn outlook_of(demands: [Int], rate: Rate, now: Season) -> List<LaterSeason> {
  last = demands.find_last_where(demand => demand > 0) else return []
  List.filled_by(last + 1, at => LaterSeason {
    season: now + 1 + at,
    for_trials: demands[at],
    needed: growth.needed_for(demands[at..], rate),
  })
}
