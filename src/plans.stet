// Gives the planner a line's records, and words its answer for the breeder. A plan is never stored,
// so it always follows the latest records.
import format { Flat }
import json { Json }
import sql { Row }
import server/db { Tx }
import server/http
import server/verbs { Verbs }
import ./access { User }
import ./growth { Rate }
import ./lines { Line }
import ./multiplications { Sown }
import ./packing
import ./planner { PlantsPerPlot, Replicates, Verdict }
import ./season { Season }
import ./seed { Grams, Seeds }
import ./stock

// For any route that makes a plan. The slowest line that the limits allow takes under a second.
pub const cpu_limit = 10s

pub fn add_routes(edit router: http.Router<Text>) {
  router.with(http.Options { cpu: cpu_limit }, group => {
    group.query("GET /lines/:line_id/plan", show_plan)
    group.query("GET /plans", list_plans)
  })
}

// ## What the breeder gets

pub data LinePlan is Json {
  line_id: Int,
  line: Text,
  season: Season,
  available: Int,  // the living seed beyond the reserve, before any of these packets are filled
  incoming: Int,   // what next season can expect from multiplications that are already filled
  rate: Rate?,
  is_rate_measured: Bool,
  packet_list: List<SitePackets>,
  multiplication: Multiplication?,
  later_sites: List<Site>,
  dropped_sites: List<DroppedSite>,
  outlook: List<LaterSeason>,
  untested_lot_ids: List<Int>,
  unharvested_multiplication_ids: List<Int>,
}

pub data Site is Json, Row {
  site_id: Int,
  site: Text,
  trial_id: Int,
  trial: Text,
  season: Season,
  priority: Int,
  replicates: Replicates,
  plants_per_plot: PlantsPerPlot,
}

pub data Scoop is Json { lot_id: Int, seeds: Seeds, grams: Grams }
pub data Packet is Json { seeds: Int, scoops: List<Scoop> }
pub data SitePackets is Json { site: Flat<Site>, packets: List<Packet> }
pub data DroppedSite is Json { site: Flat<Site>, reason: Verdict }

pub data Multiplication is Json {
  plants: Seeds,
  plots: Int,
  expected_harvest: Int,
  packets: List<Packet>,
}

// `needed` is the living seed, beyond the reserve, that the season has to start with. That covers
// its own trials, and what it has to hold back or multiply for later ones.
pub data LaterSeason is Json { season: Int, for_trials: Int, needed: Int }

// ## Making a plan

fn show_plan(_: User, edit tx: Tx, line_id: Int) -> LinePlan { plan_of(edit tx, line_id) }

pub fn plan_of(edit tx: Tx, line_id: Int) -> LinePlan {
  line = lines.find(edit tx, line_id)
  now = season.current(edit tx)
  plan_line(edit tx, line, now)
}

const lines_per_page = 100

// A page ends early once it has this many sites and packets, which keeps it to a few megabytes.
const entries_per_page = 20_000

data Paging is http.Query { after: Int = 0 }
data PlanPage is Json { items: List<LinePlan>, next: Int? }

fn list_plans(_: User, edit tx: Tx, paging: Paging) -> PlanPage {
  now = season.current(edit tx)
  found = tx.all<Line>("""
    select * from {access.lines()} where id > {paging.after} order by id limit {lines_per_page + 1}
    """)

  var items = List<LinePlan>(), entries = 0
  for line in found {
    if items.size == lines_per_page or entries >= entries_per_page {
      next = items.last()?.line_id
      return PlanPage { items, next }
    }

    plan = plan_line(edit tx, line, now)
    entries += plan.packet_list.sum(site => 1 + site.packets.size)
    entries += plan.later_sites.size + plan.dropped_sites.size
    items.push(plan)
  }

  PlanPage { items, next: none }
}

fn plan_line(edit tx: Tx, line: Line, now: Season) -> LinePlan {
  lots = stock.lots_of(edit tx, line)
  sown = multiplications.of_line(edit tx, line)
  make_plan(line, now, lots, sown, open_sites(edit tx, line, now))
}

// The line's sites, in this season and later ones, whose packets haven't been filled.
fn open_sites(edit tx: Tx, line: Line, now: Season) -> List<Site> {
  tx.all<Site>("""
    select site.id as site_id, site.name as site, trial.id as trial_id, trial.name as trial,
      trial.season, site.priority, trial.replicates, trial.plants_per_plot
    from {access.entries()}
      join {access.trials()} on trial.id = entry.trial_id
      join {access.sites()} on site.trial_id = entry.trial_id
    where entry.line_id = {line.id} and trial.season >= {now}
      and not exists (select 1 from {access.fillings()}
        where filling.site_id = site.id and filling.line_id = entry.line_id)
    """)
}

fn make_plan(line: Line, now: Season, lots: [stock.Lot], sown: [Sown], sites: [Site]) -> LinePlan {
  settings = line.settings.value
  past_rate = multiplications.past_rate(sown, lots, settings.ignored_seasons)
  known_rate = past_rate else settings.assumed_rate
  rate = known_rate else 0  // With no rate, no harvest can be counted on.
  usable = lots.filter(lot => lot.living > 0 and lot.is_in_time_for(now))
  store = packing.Store { lots: usable.map(lot => to_pack(lot)), reserve: settings.reserve }
  incoming = multiplications.incoming(sown, lots, now, rate)
  supply = planner.Supply { store, incoming, rate }
  plan = planner.plan(sites.map(site => site.to_plan(now)), supply)

  sites_by_id = Map.of(sites, site => (site.site_id, site))
  var packet_list = List<SitePackets>(), later_sites = List<Site>()
  var dropped_sites = List<DroppedSite>()
  for decision in plan.decisions {
    site = sites_by_id.get(decision.site.id) else panic("the planner was given this site")
    if decision.verdict != :kept {
      dropped_sites.push(DroppedSite { site: Flat(site), reason: decision.verdict })
    } else if site.season > now {
      later_sites.push(site)
    } else {
      packet_list.push(SitePackets { site: Flat(site), packets: listed(decision.packets, usable) })
    }
  }

  sowing = plan.allotment.sowing
  multiplication = Multiplication {
    plants: sowing.plants,
    plots: sowing.plants.ceil_div(settings.plants_per_multiplication_plot),
    expected_harvest: growth.expected_harvest(sowing.plants, rate),
    packets: listed(sowing.packets, usable),
  }

  LinePlan {
    line_id: line.id.value,
    line: settings.name,
    season: now,
    available: max(store.spare(), 0),
    incoming,
    rate: known_rate,
    is_rate_measured: past_rate is not none,
    packet_list,
    multiplication: if sowing.plants > 0 { multiplication } else { none },
    later_sites,
    dropped_sites,
    outlook: outlook_of(plan.allotment.demands, rate, now),
    untested_lot_ids: lots
      .filter(lot => not lot.is_tested and lot.seeds_left > 0)
      .map(lot => lot.id),
    unharvested_multiplication_ids: sown.filter(each => each.lot_id is none).map(each => each.id),
  }
}

fn to_pack(lot: stock.Lot) -> packing.Lot {
  germination = lot.germination else panic("a lot that has living seed has a germination")
  packing.Lot { seeds: lot.seeds_left, germination }
}

fn Site.to_plan(self, now: Season) -> planner.Site {
  planner.Site {
    id: @site_id,
    priority: @priority,
    seasons_ahead: @season - now,
    replicates: @replicates,
    plants_per_plot: @plants_per_plot,
  }
}

// `lots` are those of the planner's store, in the same order.
fn listed(packets: [packing.Packet], lots: [stock.Lot]) -> List<Packet> {
  packets.map(packet => Packet {
    seeds: packet.scoops.sum(scoop => scoop.seeds),
    scoops: packet.scoops.map(scoop => Scoop {
      lot_id: lots[scoop.lot].id,
      seeds: scoop.seeds,
      grams: seed.weigh(scoop.seeds, lots[scoop.lot].thousand_seed_grams),
    }),
  })
}

// From next season to the last one that has a kept site.
fn outlook_of(demands: [Int], rate: Rate, now: Season) -> List<LaterSeason> {
  last = demands.find_last_where(demand => demand > 0) else return []
  List.filled_by(last + 1, at => LaterSeason {
    season: now + 1 + at,
    for_trials: demands[at],
    needed: growth.needed_for(demands[at..], rate),
  })
}
