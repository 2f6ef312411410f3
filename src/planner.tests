import ./insurance { Poor }
import ./seed { Germination, Seeds }

fn supply_of(seeds: Seeds, reserve: Seeds = 0, rate: Rate = 0, incoming: Int = 0) -> Supply {
  lot = packing.Lot { seeds, germination: Germination { sprouted: 1, tested: 1 } }
  Supply { store: Store { lots: [lot], reserve }, incoming, rate, can_sow: true }
}

// A site of two plots.
fn site_of(id: Int, priority: Int, plants: PlantsPerPlot, ahead: SeasonsAhead = 0) -> Site {
  Site { id, priority, seasons_ahead: ahead, replicates: 2, plants_per_plot: plants }
}

fn Plan.kept(self) -> List<Int> {
  @decisions.filter(decision => decision.verdict == :kept).map(decision => decision.site.id)
}

test "sites are dropped whole, from the least important up" {
  sites = [site_of(1, 3, 50), site_of(2, 1, 50), site_of(3, 2, 50)]
  expect plan(sites, supply_of(320, reserve: 20)).kept() == [2, 3, 1]
  expect plan(sites, supply_of(319, reserve: 20)).kept() == [2, 3]
  expect plan(sites, supply_of(119, reserve: 20)).kept() == []
  expect plan([], supply_of(0)).kept() == []
}

test "a small site doesn't pass a dropped one of its season" {
  decisions = plan([site_of(1, 1, 500), site_of(2, 2, 5)], supply_of(100)).decisions
  expect decisions.map(decision => decision.verdict) == [:too_little_seed, :outranked]
}

test "a tie goes to the sooner season, and then to the older site" {
  sites = [site_of(1, 1, 50, ahead: 1), site_of(3, 1, 50), site_of(2, 1, 50)]
  expect plan(sites, supply_of(150)).kept() == [2]
}

test "the priorities decide between testing now and multiplying" {
  supply = supply_of(130, rate: 10)
  testing = plan([site_of(1, 1, 50), site_of(2, 2, 499, ahead: 1)], supply)
  expect testing.kept() == [1] and testing.allotment.sowing.plants == 0

  multiplying = plan([site_of(1, 2, 50), site_of(2, 1, 499, ahead: 1)], supply)
  expect multiplying.kept() == [2] and multiplying.allotment.sowing.plants == 97
}

test "a handful that's too small to test now is multiplied for a trial two seasons off" {
  result = plan([site_of(1, 1, 50), site_of(2, 2, 499, ahead: 2)], supply_of(20, 5, rate: 10))
  expect result.kept() == [2] and result.allotment.sowing.plants == 10
}

test "seed that's in the field supplies later seasons only, and makes up the reserve first" {
  sites = [site_of(1, 1, 49), site_of(2, 2, 49, ahead: 1)]
  expect plan(sites, supply_of(0, reserve: 30, incoming: 130)).kept() == [2]
  expect plan(sites, supply_of(0, reserve: 30, incoming: 129)).kept() == []
}

test "a trial at the horizon is reached by holding the seed until it's needed" {
  result = plan([site_of(1, 1, 100_000, ahead: horizon)], supply_of(10, rate: 10))
  expect result.kept() == [1] and result.allotment.sowing.plants == 0
}

// ## Generated lines
// The numbers are small, so that rounding and leftovers often decide whether a site fits.

type Few = Int where 0 <= it <= 3
type Tenths = Int where 1 <= it <= 10
type Handful = Int where 0 <= it <= 60

data SomeSite { priority: Few, ahead: Few, replicates: Few, plants: Tenths }
data SomeLot { seeds: u8, tenths: Tenths }

// The reserve can be more than the lots hold, so that the seed in the field has to make it up.
data SomeLine {
  sites: [SomeSite; 6],
  lots: [SomeLot; 3],
  reserve: Handful,
  in_field: Handful?,
  rate: Tenths,
}

fn SomeLine.open_sites(self) -> List<Site> {
  List.filled_by(@sites.size, id => Site {
    id,
    priority: @sites[id].priority,
    seasons_ahead: @sites[id].ahead,
    replicates: @sites[id].replicates + 1,
    plants_per_plot: @sites[id].plants * (1 + @sites[id].ahead * 2),
  })
}

fn SomeLine.supply(self, can_sow: Bool = true) -> Supply {
  lots = @lots.map(lot => packing.Lot {
    seeds: lot.seeds % 64,
    germination: Germination { sprouted: lot.tenths, tested: 10 },
  })

  Supply {
    store: Store { lots, reserve: @reserve },
    incoming: 3 * (@in_field else 0),
    rate: Rate.units(@rate * 55),
    can_sow,
  }
}

fn Supply.take_out(edit self, packets: [Packet]) {
  for packet in packets {
    for scoop in packet.scoops { @store.lots[scoop.lot].seeds -= scoop.seeds }
  }
}

test "a promised site gets its packets when its season comes, if harvests match the rate" (
  line: SomeLine,
  tenths: Tenths,
) {
  var supply = line.supply(can_sow: each(true, false))
  promised_ids = plan(line.open_sites(), supply).kept()
  var sites = line.open_sites().filter(site => promised_ids.has(site.id))
  while not sites.is_empty() {
    this_season = plan(sites, supply)
    expect this_season.kept().size == sites.size
    for decision in this_season.decisions { supply.take_out(decision.packets) }
    supply.take_out(this_season.allotment.sowing.packets)

    // A packet that's listed too late to be sown gives nothing.
    plants = if supply.can_sow { this_season.allotment.sowing.plants } else { 0 }
    living = supply.incoming + plants * supply.rate.units / 100
    supply.incoming = 0
    supply.can_sow = true
    germination = Germination { sprouted: tenths, tested: 10 }
    supply.store.lots.push(packing.Lot { seeds: (living * 10).ceil_div(tenths), germination })
    sites.retain(site => site.seasons_ahead > 0)
    for edit site in sites { site.seasons_ahead -= 1 }
  }
}

test "a site is never dropped for the sake of less important ones" (line: SomeLine, least: Few) {
  important = line.open_sites().filter(site => site.priority <= least)
  supply = line.supply(can_sow: each(true, false))
  with_others = plan(line.open_sites(), supply).kept()
  expect plan(important, supply).kept()
    == with_others.filter(id => line.sites[id].priority <= least)
}

test "filling one site's packets leaves the rest of the list as it was" (line: SomeLine) {
  can_sow = each(true, false)
  before = plan(line.open_sites(), line.supply(can_sow))
  for filled in before.decisions.filter(decision => not decision.packets.is_empty()) {
    var supply = line.supply(can_sow)
    supply.take_out(filled.packets)
    after = plan(line.open_sites().filter(site => site != filled.site), supply)
    expect after.decisions == before.decisions.filter(decision => decision != filled)
    expect after.allotment.sowing == before.allotment.sowing
  }
}

fn after_sowing(before: Plan, sites: [Site], take supply: Supply) -> Plan {
  supply.take_out(before.allotment.sowing.packets)
  supply.incoming += before.allotment.sowing.plants * supply.rate.units / 100
  plan(sites, supply)
}

test "filling the multiplication's packet leaves the kept sites as they were" (line: SomeLine) {
  before = plan(line.open_sites(), line.supply())
  kept = before.decisions.filter(decision => decision.verdict == :kept)
  after = after_sowing(before, kept.map(decision => decision.site), line.supply())
  expect after.decisions == kept and after.allotment.sowing.plants == 0
}

// Once the multiplication has its seed, the site's packets are rounded up in other lots, which here
// saves the one living seed that was missing.
test "a site that missed by one seed can come back after the multiplication is filled" {
  lots = [(42, 7), (20, 8), (45, 2)].map(((seeds, sprouted)) => {
    packing.Lot { seeds, germination: Germination { sprouted, tested: 10 } }
  })

  supply = Supply { store: Store { lots, reserve: 7 }, incoming: 0, rate: 3.85, can_sow: true }
  sites = [site_of(1, 1, 2), site_of(2, 1, 50, ahead: 1), site_of(3, 2, 8)]
  before = plan(sites, supply)
  expect before.kept() == [1, 2]
  expect after_sowing(before, sites, supply).kept() == [1, 2, 3]
}

test "a site that comes back can cost a less important one its promise" {
  lots = [(61, 95), (37, 90)].map(((seeds, sprouted)) => {
    packing.Lot { seeds, germination: Germination { sprouted, tested: 100 } }
  })

  supply = Supply { store: Store { lots, reserve: 5 }, incoming: 0, rate: 5, can_sow: true }
  three_plots = [site_of(1, 1, 60, ahead: 1), site_of(2, 2, 7), site_of(3, 3, 8)]
  sites = three_plots.map(site => Site { ..site, replicates: 3 }) + [site_of(4, 4, 27, ahead: 2)]
  before = plan(sites, supply)
  expect before.kept() == [1, 2, 4]
  expect after_sowing(before, sites, supply).kept() == [1, 2, 3]
}

test "filling the multiplication's packet spoils no listed packet, with dropped sites in the plan" (
  line: SomeLine,
) {
  before = plan(line.open_sites(), line.supply())
  after = after_sowing(before, line.open_sites(), line.supply())
  for decision in before.decisions.filter(decision => not decision.packets.is_empty()) {
    expect after.decisions.has(decision)
  }

  // The most important site whose verdict changes is one that comes back.
  for at, decision in after.decisions {
    if decision.verdict == before.decisions[at].verdict { continue }
    expect decision.verdict == :kept
    break
  }
}

// ## A plain planner
// It follows NOTES.md a seed at a time, and calls nothing of the real one. So it says just where a
// site stops fitting, which the claims only do to within the rounding of its packets.

fn plain_living(seeds: Int, lot: packing.Lot) -> Int {
  seeds * lot.germination.sprouted / lot.germination.tested
}

fn plain_spare(store: Store) -> Int {
  store.lots.sum(lot => plain_living(lot.seeds, lot)) - store.reserve
}

// Returns none if the lots run out, or the packet reaches the reserve.
fn plain_packet(edit store: Store, plants: Int) -> Packet? {
  var scoops = List<packing.Scoop>(), wanted = plants
  for at in 0..store.lots.size {
    lot = store.lots[at]
    share = min(wanted, plain_living(lot.seeds, lot))
    var seeds = 0
    while plain_living(seeds, lot) < share { seeds += 1 }
    if seeds > 0 { scoops.push(packing.Scoop { lot: at, seeds }) }
    store.lots[at].seeds -= seeds
    wanted -= share
  }

  if wanted == 0 and plain_spare(store) >= 0 { Packet { scoops } } else { none }
}

// Plays the later seasons forward, from the living seed that the next one starts with.
fn lasts_through(sites: [Site], carried: Int, rate: Rate, per_test: Int = 0) -> Bool {
  var seed = carried
  for ahead in 1..=3 {
    for site in sites {
      if site.seasons_ahead == ahead { seed -= site.replicates * (site.plants_per_plot + 1) }
    }

    if seed < 0 { return false }
    seed = max(seed, (seed - 1) * rate.units / 100 - per_test)
  }

  true
}

data PlainPlan { packets: List<Packet>, plants_multiplied: Int }

// Returns none unless the supply stretches to all of these sites.
fn plain_plan(sites: [Site], supply: Supply) -> PlainPlan? {
  var store = supply.store, packets = List<Packet>()
  for site in sites.filter(site => site.seasons_ahead == 0) {
    for _ in 0..site.replicates {
      packets.push(try plain_packet(edit store, site.plants_per_plot))
    }
  }

  most_plants = if supply.can_sow { max(plain_spare(store), 0) } else { 0 }
  for plants in 0..=most_plants {
    var left = copy store, all_packets = packets
    if plants > 0 {
      all_packets.push(plain_packet(edit left, plants) else continue)
    }

    carried = plain_spare(left) + plants * supply.rate.units / 100 + supply.incoming
    if lasts_through(sites, carried, supply.rate) {
      return PlainPlan { packets: all_packets, plants_multiplied: plants }
    }
  }

  none
}

test "the planner agrees with a plain one on every site, reason and packet" (line: SomeLine) {
  supply = line.supply(can_sow: each(true, false))
  var kept = List<Site>(), dropped = List<Site>(), verdicts = List<(Int, Verdict)>()
  var expected = PlainPlan { packets: [], plants_multiplied: 0 }
  for site in line.open_sites().sorted_by(site => (site.priority, site.seasons_ahead, site.id)) {
    if dropped.any(other => other.seasons_ahead == site.seasons_ahead) {
      verdicts.push((site.id, :outranked))
    } else if plain_plan(kept + [site], supply) is some(larger) {
      expected = larger
      kept.push(site)
      verdicts.push((site.id, :kept))
    } else {
      dropped.push(site)
      verdicts.push((site.id, :too_little_seed))
    }
  }

  Plan { decisions, allotment } = plan(line.open_sites(), supply)
  expect decisions.map(decision => (decision.site.id, decision.verdict)) == verdicts
  expect decisions.flat_map(decision => decision.packets) + allotment.sowing.packets
    == expected.packets
  expect allotment.sowing.plants == expected.plants_multiplied
}

// ## Poor harvests

type Ninths = Int where 0 <= it <= 9

data SomeMargin { tenths: Ninths, per_test: Tenths? }

// What's in the field is cut by the margin too.
fn SomeMargin.poor(self, supply: Supply) -> Poor {
  per_test = 2 * (@per_test else 0)
  Poor {
    rate: Rate.units(supply.rate.units * (10 - @tenths) / 10),
    seeds_per_test: per_test,
    incoming: max(supply.incoming * (10 - @tenths) / 10 - per_test, 0),
  }
}

fn plain_harvest(plants: Int, poor: Poor) -> Int {
  max(plants * poor.rate.units / 100 - poor.seeds_per_test, 0)
}

fn Plan.later_sites(self) -> List<Site> {
  @decisions
    .filter(decision => decision.verdict == :kept and decision.site.seasons_ahead > 0)
    .map(decision => decision.site)
}

// The plan with its extra plants, and whether each of its later sites is at risk.
fn insured_plan(sites: [Site], supply: Supply, poor: Poor) -> (Plan, List<Bool>) {
  var insured = plan(sites, supply)
  insured.allotment.sowing = poor.insure(insured.allotment, supply)
  risks = poor.risks(insured.later_sites(), insured.allotment.demands, insured.allotment.sowing)
  (insured, risks)
}

// A promised site, those decided before it, and those of earlier seasons.
fn sites_through(promised: [Site], at: Int) -> List<Site> {
  promised.filter(site => {
    promised[..at + 1].has(site) or site.seasons_ahead < promised[at].seasons_ahead
  })
}

data Choice { plants: Int, packets: List<Packet>, keeps_promises: Bool, risks: List<Bool> }

// Each multiplication that leaves the reserve whole, from no plants up.
fn plain_choices(promised: [Site], store: Store, supply: Supply, poor: Poor) -> List<Choice> {
  var choices = List<Choice>()
  for plants in 0..=(if supply.can_sow { max(plain_spare(store), 0) } else { 0 }) {
    var left = copy store, packets = List<Packet>()
    if plants > 0 { packets.push(plain_packet(edit left, plants) else continue) }

    at_rate = plain_spare(left) + plants * supply.rate.units / 100 + supply.incoming
    if_poor = plain_spare(left) + plain_harvest(plants, poor) + poor.incoming
    choices.push(Choice {
      plants,
      packets,
      keeps_promises: promised.is_empty() or lasts_through(promised, at_rate, supply.rate),
      risks: List.filled_by(promised.size, at => {
        not lasts_through(sites_through(promised, at), if_poor, poor.rate, poor.seeds_per_test)
      }),
    })
  }

  choices
}

test "the extra plants and the sites at risk agree with trying every multiplication" (
  line: SomeLine,
  margin: SomeMargin,
) {
  supply = line.supply(can_sow: each(true, false))
  poor = margin.poor(supply)
  (insured, risks) = insured_plan(line.open_sites(), supply, poor)

  choices = plain_choices(insured.later_sites(), insured.allotment.store, supply, poor)
  keeping = choices.filter(choice => choice.keeps_promises)
  (least, most) = (keeping[0], keeping[keeping.size - 1])
  expected = choices.first_where(choice => not choice.risks.has(true))
    else if plain_harvest(most.plants, poor) > most.plants { most } else { least }

  sowing = insured.allotment.sowing
  expect (sowing.plants, sowing.packets, risks)
    == (expected.plants, expected.packets, expected.risks)
  expect sowing.plants >= least.plants and expected.keeps_promises
}

// Each later plan has the site and those that it waits for, since others could take its seed.
test "a site that isn't at risk gets its packets, even if every harvest is poor" (
  line: SomeLine,
  margin: SomeMargin,
  tenths: Tenths,
) {
  first_supply = line.supply(can_sow: each(true, false))
  (first, risks) = insured_plan(line.open_sites(), first_supply, margin.poor(first_supply))
  for at, is_at_risk in risks {
    if is_at_risk { continue }

    var supply = copy first_supply
    var current = copy first
    var sites = sites_through(first.later_sites(), at)
    while not sites.is_empty() {
      poor = margin.poor(supply)
      for decision in current.decisions { supply.take_out(decision.packets) }
      supply.take_out(current.allotment.sowing.packets)

      living = poor.incoming + plain_harvest(current.allotment.sowing.plants, poor)
      supply.incoming = 0
      supply.can_sow = true
      germination = Germination { sprouted: tenths, tested: 10 }
      supply.store.lots.push(packing.Lot { seeds: (living * 10).ceil_div(tenths), germination })
      for edit site in sites { site.seasons_ahead -= 1 }

      (next, next_risks) = insured_plan(sites, supply, margin.poor(supply))
      expect next.kept().size == sites.size and not next_risks.has(true)
      sites = next.later_sites()
      current = next
    }
  }
}

test "filling a packet with extra plants spoils no site, and leaves nothing more to multiply" (
  line: SomeLine,
  margin: SomeMargin,
) {
  poor = margin.poor(line.supply())
  (before, risks) = insured_plan(line.open_sites(), line.supply(), poor)
  kept = before.decisions.filter(decision => decision.verdict == :kept)
  with_dropped = after_sowing(before, line.open_sites(), line.supply())
  for decision in kept.filter(decision => not decision.packets.is_empty()) {
    expect with_dropped.decisions.has(decision)
  }

  sowing = before.allotment.sowing
  var supply = line.supply()
  supply.take_out(sowing.packets)
  supply.incoming += sowing.plants * supply.rate.units / 100
  (after, risks_after) = insured_plan(kept.map(decision => decision.site), supply, Poor {
    ..poor,
    incoming: poor.incoming + plain_harvest(sowing.plants, poor),
  })

  expect after.decisions == kept and after.allotment.sowing.plants == 0 and risks_after == risks
}
