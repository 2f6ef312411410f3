// Takes two lines through generated steps on the real server, and keeps the same records in a plain
// ledger. The ledger says which steps have to be accepted, and what the server has to show after
// each. It calls none of the server's code except the planner and its insurance, which have their
// own claims and model.
import json { Json }
import tasks
import time
import server/scenarios { Reply, move_clock }
import ./client { breeder, created }
import ./growth { Rate }
import ./insurance
import ./packing
import ./planner { Verdict }
import ./seed { Germination }

// ## Steps
// The numbers are small, so that lines are often short, and lots often run out.

pub type Line = first | second
type Pick = Int where 0 <= it <= 5  // which lot, site or filling, counting back from the newest
type Few = Int where 0 <= it <= 3
type Tenths = Int where 0 <= it <= 10

pub type Step =
  | fill_site(Line, Pick)
  | fill_all_at_once(Line)
  | fill_multiplication(Line)
  | print_plan(Line)
  | fill_from_printed(Line, Pick)
  | undo(Line, Pick)
  | harvest(Line, Pick, seeds: u8)
  | add_lot(Line, seeds: u8)
  | correct_lot(Line, Pick, seeds: u8)
  | delete_lot(Line, Pick)
  | test_lot(Line, Pick, sprouted: Tenths, day: Few)  // from two days ago to tomorrow
  | delete_test(Line, Pick)
  | sample(Line, Pick, seeds: u8)
  | sample_all_that_can_go(Line, Pick)
  | undo_sample(Line, Pick)
  | set_reserve(Line, Tenths)
  | assume(Line, germination: Tenths, rate: Tenths)
  | set_margin(Line, margin: Tenths, per_test: Tenths)
  | ignore_season(Line, ago: Few)
  | add_site(priority: Few, ahead: Few, replicates: Few, plants: Tenths)
  | set_priority(Pick, Few)
  | delete_site(Pick)
  | next_day
  | next_month  // 30 days on
  | next_season
  | previous_season
  // Multiplies, harvests, tests and moves on, which the steps above would seldom do in that order.
  | grow_on(Line, seeds: u8, sprouted: Tenths)

// ## What the server shows

data Scoop is Json { lot_id: Int, seeds: Int }
data Packet is Json { scoops: List<Scoop> }
data Filled is Json { packets: List<Packet> }
data Listed is Json { site_id: Int, packets: List<Packet> }

data Multiplication is Json {
  plants: Int,
  extra_plants: Int,
  poor_harvest: Int,
  packets: List<Packet>,
}

data Later is Json { site_id: Int, at_risk: Bool }
data Dropped is Json { site_id: Int, reason: Verdict }

data Plan is Json {
  available: Int = 0,
  reserve_shortfall: Int = 0,
  incoming: Int = 0,
  rate: Rate? = none,
  poor_rate: Rate? = none,
  packet_list: List<Listed> = [],
  multiplication: Multiplication? = none,
  later_sites: List<Later> = [],
  dropped_sites: List<Dropped> = [],
}

data Plans is Json { items: List<Plan> }
data Left is Json { id: Int, seeds_left: Int, living: Int }
data Stock is Json { living: Int, reserve_shortfall: Int, lots: List<Left> }
data Sample is Json { id: Int, lot_id: Int, seeds: Int, season: Int }
data Samples is Json { items: List<Sample> }

// ## The ledger

const seeds_per_test = 10

// A day is counted from the start of the scene.
data Test { id: Int, day: Int, sprouted: Int }
data Filling { id: Int, season: Int, day: Int, site_id: Int?, plants: Int, packets: List<Packet> }
data Lot { id: Int, seeds: Int, grown_from: Filling?, tests: List<Test> = [] }

// Each has a trial of its own, which both lines are entered in.
data Site { id: Int, season: Int, priority: Int, replicates: Int, plants: Int }

// One line's records.
data Book {
  id: Int,
  reserve: Int = 0,
  assumed_percent: Int? = none,
  assumed_rate: Rate? = none,
  ignored_season: Int? = none,
  margin: Int = 0,
  per_test: Int = 0,
  lots: List<Lot> = [],
  fillings: List<Filling> = [],
  samples: List<Sample> = [],
  printed: Plan = Plan {},
}

data Ledger { season: Int, today: Int = 0, books: List<Book>, sites: List<Site> = [] }

fn Book.used(self, lot: Lot) -> Int {
  scoops = @fillings.flat_map(filling => filling.packets).flat_map(packet => packet.scoops)
  lot.tests.size * seeds_per_test
    + scoops.sum(each => if each.lot_id == lot.id { each.seeds } else { 0 })
    + @samples.sum(each => if each.lot_id == lot.id { each.seeds } else { 0 })
}

fn Book.left(self, lot: Lot) -> Int { lot.seeds - @used(lot) }

// The percentage that sprouts, by this test, or else by what the breeder assumes.
fn Book.percent(self, test: Test?) -> Int? {
  test.map(each => each.sprouted * 10) else @assumed_percent
}

fn Lot.in_order(self) -> List<Test> { @tests.sorted_by(test => (test.day, test.id)) }
fn Book.percent_now(self, lot: Lot) -> Int? { @percent(lot.in_order().last()) }
fn Book.plants(self, lot: Lot, seeds: Int) -> Int { seeds * (@percent_now(lot) else 0) / 100 }
fn Book.living(self, lot: Lot) -> Int { @plants(lot, @left(lot)) }

fn Book.shelf(self, now: Int) -> List<Lot> {
  @lots.filter(lot => (lot.grown_from?.season else 0) < now)
}

fn Book.living_on_shelf(self, now: Int) -> Int { @shelf(now).sum(lot => @living(lot)) }
fn Book.shortfall(self, now: Int) -> Int { max(@reserve - @living_on_shelf(now), 0) }

fn Book.harvest_of(self, filling: Filling) -> Lot? {
  @lots.first_where(lot => lot.grown_from?.id == some(filling.id))
}

fn Book.has_harvested(self, season: Int) -> Bool {
  @lots.any(lot => lot.grown_from?.season == some(season))
}

fn Book.living_sown(self, filling: Filling) -> Int {
  var living = 0
  for scoop in filling.packets[0].scoops {
    lot = @lots.first_where(each => each.id == scoop.lot_id) else panic("a used lot is kept")
    in_time = lot.in_order().filter(test => test.day - filling.day <= 30)
    percent = @percent(in_time.last()) else return filling.plants
    living += scoop.seeds * percent / 100
  }

  living
}

fn Book.sown_in(self, season: Int) -> List<Filling> {
  @fillings.filter(each => each.site_id is none and each.season == season)
}

fn Book.living_at_harvest(self, lot: Lot) -> Int? {
  if lot.seeds == 0 { return 0 }
  @percent(lot.tests.max_by(test => test.sprouted)).map(percent => lot.seeds * percent / 100)
}

fn Book.rate(self, now: Int) -> Rate? {
  is_all_in = @sown_in(now).all(filling => {
    @harvest_of(filling) is some(lot) and @living_at_harvest(lot) is not none
  })

  var total_sown = 0, total_harvested = 0
  for lot in @lots {
    filling = lot.grown_from else continue
    living = @living_at_harvest(lot) else continue
    if @ignored_season == some(filling.season) or (filling.season == now and not is_all_in) {
      continue
    }

    if @living_sown(filling) == 0 { continue }  // No harvest here is near a million seeds.
    total_sown += @living_sown(filling)
    total_harvested += living
  }

  if total_sown == 0 { @assumed_rate } else { Rate.units(100 * total_harvested / total_sown) }
}

// Of a harvest whose germination isn't known, if it had this many living seeds.
fn Book.share_left(self, lot: Lot, living: Int) -> Int {
  if living >= lot.seeds { @left(lot) } else { living * @left(lot) / lot.seeds }
}

fn Book.incoming(self, now: Int) -> Int {
  @sown_in(now).sum(filling => {
    hoped = @living_sown(filling) * (@rate(now)?.units else 0) / 100
    lot = @harvest_of(filling) else return hoped
    if @percent_now(lot) is none { @share_left(lot, hoped) } else { @living(lot) }
  })
}

fn Book.poor_rate(self, now: Int) -> Rate? {
  @rate(now).map(rate => Rate.units(rate.units * (100 - @margin) / 100))
}

fn Book.at_poor_rate(self, plants: Int, now: Int) -> Int {
  plants * (@poor_rate(now)?.units else 0) / 100
}

fn Book.poor_incoming(self, now: Int) -> Int {
  @sown_in(now).sum(filling => {
    feared = @at_poor_rate(@living_sown(filling), now)
    lot = @harvest_of(filling) else return max(feared - @per_test, 0)
    if not lot.tests.is_empty() { return @living(lot) }
    untested = if @assumed_percent is none { @share_left(lot, feared) } else { @living(lot) }
    max(untested - @per_test, 0)
  })
}

// The reserve has to be whole in the first season that the lot can be packed.
fn Book.can_give(self, lot: Lot, seeds: Int, now: Int) -> Bool {
  after = Book {
    ..self,
    samples: @samples + [Sample { id: 0, lot_id: lot.id, seeds, season: now }],
  }

  after.left(lot) >= 0 and after.shortfall(max(now, (lot.grown_from?.season else 0) + 1)) == 0
}

fn Book.has_filled(self, site: Site) -> Bool {
  @fillings.any(filling => filling.site_id == some(site.id))
}

fn Book.stock(self, now: Int) -> Stock {
  lots = @lots.map(lot => Left { id: lot.id, seeds_left: @left(lot), living: @living(lot) })
  Stock { living: @living_on_shelf(now), reserve_shortfall: @shortfall(now), lots }
}

fn by_lot_id(packets: [packing.Packet], lots: [Lot]) -> List<Packet> {
  packets.map(packet => Packet {
    scoops: packet.scoops.map(scoop => Scoop { lot_id: lots[scoop.lot].id, seeds: scoop.seeds }),
  })
}

fn Ledger.plan(self, line: Line) -> Plan {
  book = @books[Int(line)]
  shelf = book.shelf(@season)
  lots = shelf.map(lot => packing.Lot {
    seeds: book.left(lot),
    germination: Germination { sprouted: book.percent_now(lot) else 0, tested: 100 },
  })

  supply = planner.Supply {
    store: packing.Store { lots, reserve: book.reserve },
    incoming: book.incoming(@season),
    rate: book.rate(@season) else 0,
    can_sow: not book.has_harvested(@season),
  }

  open = @sites.filter(site => site.season >= @season and not book.has_filled(site))
  planned = planner.plan(
    open.map(site => planner.Site {
      id: site.id,
      priority: site.priority,
      seasons_ahead: site.season - @season,
      replicates: site.replicates,
      plants_per_plot: site.plants,
    }),
    supply,
  )

  var plan = Plan {
    available: max(book.living_on_shelf(@season) - book.reserve, 0),
    reserve_shortfall: book.shortfall(@season),
    incoming: book.incoming(@season),
    rate: book.rate(@season),
    poor_rate: book.poor_rate(@season),
  }

  var promised = List<planner.Site>()
  for decision in planned.decisions {
    site_id = decision.site.id
    if decision.verdict != :kept {
      plan.dropped_sites.push(Dropped { site_id, reason: decision.verdict })
    } else if decision.site.seasons_ahead > 0 {
      promised.push(decision.site)
    } else {
      plan.packet_list.push(Listed { site_id, packets: by_lot_id(decision.packets, shelf) })
    }
  }

  poor = insurance.Poor {
    rate: book.poor_rate(@season) else 0,
    seeds_per_test: book.per_test,
    incoming: book.poor_incoming(@season),
  }

  sowing = poor.insure(planned.allotment, supply)
  for at, at_risk in poor.risks(promised, planned.allotment.demands, sowing) {
    plan.later_sites.push(Later { site_id: promised[at].id, at_risk })
  }

  if sowing.plants > 0 {
    plan.multiplication = Multiplication {
      plants: sowing.plants,
      extra_plants: sowing.plants - planned.allotment.sowing.plants,
      poor_harvest: max(book.at_poor_rate(sowing.plants, @season) - book.per_test, 0),
      packets: by_lot_id(sowing.packets, shelf),
    }
  }

  plan
}

// ## The rules in NOTES.md

// Rules 1, 3 and 4, of packets that the server has just accepted.
fn Ledger.record(
  edit self,
  line: Line,
  reply: Reply,
  site_id: Int?,
  plants: Int,
  packets: [Packet],
) {
  edit book = @books[Int(line)]
  book.fillings.push(Filling {
    id: created(reply),
    season: @season,
    day: @today,
    site_id,
    plants,
    packets,
  })

  expect book.living_on_shelf(@season) >= book.reserve

  shelf = book.shelf(@season)
  for packet in packets {
    var expected = 0
    for scoop in packet.scoops {
      lot = shelf.first_where(each => each.id == scoop.lot_id) else panic("it's from the shelf")
      expect book.plants(lot, scoop.seeds - 1) < book.plants(lot, scoop.seeds)
      expected += book.plants(lot, scoop.seeds)
    }

    expect expected == plants
  }

  expect packets.size == (@sites.first_where(site => some(site.id) == site_id)?.replicates else 1)
}

// Rules 2, 9, 10, 15 and 16, and through the planner, rules 5, 6 and 12. It's given no margin,
// which checks rule 11. Its rates don't look at samples, and it forgets one that's undone, for
// rules 13 and 14.
fn Ledger.check(self) {
  plans = json.decode<Plans>(breeder().get("/plans").body).items
  for line in Line.all {
    book = @books[Int(line)]
    expect book.lots.all(lot => book.left(lot) >= 0)
    expect json.decode<Stock>(client.stock_of(book.id).body) == book.stock(@season)
    expect json.decode<Samples>(client.samples_of(book.id).body).items == book.samples

    shown = plans[Int(line)]
    if book.shortfall(@season) > 0 {
      expect shown.packet_list.is_empty() and shown.multiplication is none
    }

    if book.has_harvested(@season) { expect shown.multiplication is none }
    if book.margin == 0 and book.per_test == 0 {
      expect shown.later_sites.all(site => not site.at_risk)
      expect (shown.multiplication?.extra_plants else 0) == 0
    }

    expect shown == @plan(line)
  }
}

// ## Taking a step

// The position of a picked item, in a list of this size.
fn position(pick: Pick, size: Int) -> Int? {
  if size == 0 { none } else { size - 1 - pick % size }
}

// Expects the server to accept the request just if it's allowed, and returns whether it was.
fn is_done(reply: Reply, is_allowed: Bool) -> Bool {
  if is_allowed { expect reply.status() is 200 | 201 | 204 } else { expect reply.status() == 409 }
  is_allowed
}

fn post_site_packets(line_id: Int, listed: Listed) -> Reply {
  body = json.encode(Filled { packets: listed.packets })
  breeder().post("/lines/{line_id}/sites/{listed.site_id}/packets", body)
}

fn Ledger.record_site(edit self, line: Line, reply: Reply, listed: Listed) {
  site = @sites.first_where(each => each.id == listed.site_id) else panic("it was on a list")
  expect site.season == @season
  @record(line, reply, site.id, site.plants, listed.packets)
}

// The packets may be from an earlier plan, and are only accepted if they're still on the list.
fn Ledger.fill_site(edit self, line: Line, plan: Plan, pick: Pick) {
  listed = plan.packet_list[position(pick, plan.packet_list.size) else return]
  reply = post_site_packets(@books[Int(line)].id, listed)
  if is_done(reply, @plan(line).packet_list.has(listed)) { @record_site(line, reply, listed) }
}

// Each site is sent twice.
fn Ledger.fill_all_at_once(edit self, line: Line) {
  (line_id, list) = (@books[Int(line)].id, @plan(line).packet_list.first_items(3))
  replies = tasks.map_index(2 * list.size, at => post_site_packets(line_id, list[at / 2]))
  for at, listed in list {
    pair = replies[2 * at..2 * at + 2].sorted_by(reply => reply.status())
    expect pair[1].status() == 409
    @record_site(line, pair[0], listed)
  }
}

fn Ledger.fill_multiplication(edit self, line: Line, plan: Plan) {
  packets = plan.multiplication?.packets else return
  listed = @plan(line).multiplication
  body = json.encode(Filled { packets })
  reply = breeder().post("/lines/{@books[Int(line)].id}/multiplications", body)
  if is_done(reply, listed?.packets == some(packets)) {
    @record(line, reply, none, listed?.plants else 0, packets)
  }
}

fn Book.undo(edit self, pick: Pick, now: Int) {
  at = position(pick, @fillings.size) else return
  is_allowed = @fillings[at].season == now and @harvest_of(@fillings[at]) is none
  if is_done(breeder().delete("/fillings/{@fillings[at].id}"), is_allowed) { @fillings.remove(at) }
}

fn Book.harvest(edit self, pick: Pick, seeds: Int) {
  multiplications = @fillings.filter(filling => filling.site_id is none)
  filling = multiplications[position(pick, multiplications.size) else return]
  reply = client.harvest(@id, filling.id, seeds)
  if is_done(reply, @harvest_of(filling) is none) {
    @lots.push(Lot { id: created(reply), seeds, grown_from: filling })
  }

  if reply.status() == 409 and @harvest_of(filling) is some(lot) {
    expect reply.text_at("code") == "harvested" and reply.text_at("error").contains("lot {lot.id}.")
  }
}

// It first leaves out which seed this is, which only does if it can't be a harvest of this season.
fn Book.add_lot(edit self, seeds: Int, now: Int) {
  reply = client.post_lot(@id, client.weights_of(seeds))
  id = if is_done(reply, @sown_in(now).is_empty()) {
    created(reply)
  } else {
    expect reply.text_at("code") == "which_seed"
    client.add_other_seed(@id, seeds)
  }

  @lots.push(Lot { id, seeds, grown_from: none })
}

fn Book.correct_lot(edit self, pick: Pick, seeds: Int) {
  at = position(pick, @lots.size) else return
  reply = breeder().patch("/lots/{@lots[at].id}", client.weights_of(seeds).finish())
  if is_done(reply, seeds >= @used(@lots[at])) { @lots[at].seeds = seeds }
}

fn Book.delete_lot(edit self, pick: Pick) {
  at = position(pick, @lots.size) else return
  if is_done(breeder().delete("/lots/{@lots[at].id}"), @used(@lots[at]) == 0) { @lots.remove(at) }
}

fn Book.test_lot(edit self, pick: Pick, sprouted: Int, day: Int) {
  at = position(pick, @lots.size) else return
  date = time.Date { year: 2027, month: 3, day: 1 }.plus_days(day) else panic("it's within years")
  reply = client.record_test(@lots[at].id, sprouted, seeds_per_test, "{date}")
  if is_done(reply, @left(@lots[at]) >= seeds_per_test) {
    @lots[at].tests.push(Test { id: created(reply), day, sprouted })
  }
}

fn Book.delete_test(edit self, pick: Pick) {
  test = @lots[position(pick, @lots.size) else return].tests.pop() else return
  expect breeder().delete("/tests/{test.id}").status() == 204
}

fn Book.sample(edit self, pick: Pick, seeds: Int, now: Int) {
  lot = @lots[position(pick, @lots.size) else return]
  shortfall = @shortfall(now)
  reply = client.post_sample(lot.id, seeds)
  if is_done(reply, @can_give(lot, seeds, now)) {
    @samples.push(Sample { id: created(reply), lot_id: lot.id, seeds, season: now })
    expect @shortfall(now) == shortfall and @shortfall(now + 1) == 0  // rule 1
  }
}

// It first asks for one seed too many.
fn Book.sample_all_that_can_go(edit self, pick: Pick, now: Int) {
  lot = @lots[position(pick, @lots.size) else return]
  var most = 0
  while @can_give(lot, most + 1, now) { most += 1 }
  @sample(pick, most + 1, now)
  if most > 0 { @sample(pick, most, now) }
}

fn Book.undo_sample(edit self, pick: Pick, now: Int) {
  at = position(pick, @samples.size) else return
  is_allowed = now <= @samples[at].season
  if is_done(breeder().delete("/samples/{@samples[at].id}"), is_allowed) { @samples.remove(at) }
}

// An assumption of 0 is taken back.
fn Book.assume(edit self, germination: Tenths, rate: Tenths) {
  @assumed_percent = if germination == 0 { none } else { germination * 10 - 3 }
  @assumed_rate = if rate == 0 { none } else { Rate.units(rate * 85) }
  (percent, assumed) = (json.encode(@assumed_percent), json.encode(@assumed_rate))
  client.change_line(@id, "\{\"assumed_germination_percent\":{percent},\"assumed_rate\":{assumed}}")
}

fn Book.set_margin(edit self, margin: Tenths, per_test: Tenths) {
  @margin = margin * 9
  @per_test = per_test * 3
  body = json.object().put("harvest_margin_percent", @margin).put("seeds_per_test", @per_test)
  client.change_line(@id, body.finish())
}

fn Ledger.add_site(edit self, priority: Int, ahead: Int, replicates: Int, plants: Int) {
  trial = created(client.post_trial(@season + ahead, replicates, plants))
  for book in @books { expect client.enter(book.id, trial).status() == 204 }
  id = created(client.post_site(trial, "Hill", priority))
  @sites.push(Site { id, season: @season + ahead, priority, replicates, plants })
}

fn Ledger.set_priority(edit self, pick: Pick, priority: Int) {
  edit site = @sites[position(pick, @sites.size) else return]
  expect breeder().patch("/sites/{site.id}", "\{\"priority\":{priority}}").status() == 200
  site.priority = priority
}

fn Ledger.delete_site(edit self, pick: Pick) {
  at = position(pick, @sites.size) else return
  is_allowed = not @books.any(book => book.has_filled(@sites[at]))
  if is_done(breeder().delete("/sites/{@sites[at].id}"), is_allowed) { @sites.remove(at) }
}

// Sixteen steps can't take the season far enough back for a trial to pass the horizon.
fn Ledger.set_season(edit self, season: Int) {
  is_allowed = @books.all(book => book.fillings.all(filling => filling.season <= season))
  if is_done(client.set_season(season), is_allowed) { @season = season }
}

fn Ledger.pass(edit self, days: Int) {
  move_clock(24h * days)
  @today += days
}

fn Ledger.take_step(edit self, step: Step) {
  match step {
    :fill_site(line, pick) => @fill_site(line, @plan(line), pick)
    :fill_all_at_once(line) => @fill_all_at_once(line)
    :fill_multiplication(line) => @fill_multiplication(line, @plan(line))
    :print_plan(line) => @books[Int(line)].printed = @plan(line)
    :fill_from_printed(line, pick) => {
      printed = copy @books[Int(line)].printed
      @fill_site(line, printed, pick)
      @fill_multiplication(line, printed)
    }
    :undo(line, pick) => @books[Int(line)].undo(pick, @season)
    :harvest(line, pick, seeds) => @books[Int(line)].harvest(pick, seeds)
    :add_lot(line, seeds) => @books[Int(line)].add_lot(seeds, @season)
    :correct_lot(line, pick, seeds) => @books[Int(line)].correct_lot(pick, seeds)
    :delete_lot(line, pick) => @books[Int(line)].delete_lot(pick)
    :test_lot(line, pick, sprouted, day) => {
      @books[Int(line)].test_lot(pick, sprouted, @today - 2 + day)
    }
    :delete_test(line, pick) => @books[Int(line)].delete_test(pick)
    :sample(line, pick, seeds) => @books[Int(line)].sample(pick, Int(seeds) + 1, @season)
    :sample_all_that_can_go(line, pick) => @books[Int(line)].sample_all_that_can_go(pick, @season)
    :undo_sample(line, pick) => @books[Int(line)].undo_sample(pick, @season)
    :set_reserve(line, tenths) => {
      edit book = @books[Int(line)]
      book.reserve = tenths * 9
      client.change_line(book.id, "\{\"reserve\":{book.reserve}}")
    }
    :assume(line, germination, rate) => @books[Int(line)].assume(germination, rate)
    :set_margin(line, margin, per_test) => @books[Int(line)].set_margin(margin, per_test)
    :ignore_season(line, ago) => {
      edit book = @books[Int(line)]
      book.ignored_season = @season - ago
      client.change_line(book.id, "\{\"ignored_seasons\":[{@season - ago}]}")
    }
    :add_site(priority, ahead, replicates, plants) => {
      @add_site(priority + 1, ahead, replicates + 1, (plants + 1) * (1 + ahead * 4))
    }
    :set_priority(pick, priority) => @set_priority(pick, priority + 1)
    :delete_site(pick) => @delete_site(pick)
    :next_day => @pass(1)
    :next_month => @pass(30)
    :next_season => @set_season(@season + 1)
    :previous_season => @set_season(@season - 1)
    :grow_on(line, seeds, sprouted) => {
      @take_step(:fill_multiplication(line))
      @take_step(:harvest(line, 0, seeds))
      @take_step(:test_lot(line, 0, sprouted, 1))
      @set_season(@season + 1)
    }
  }

  @check()
}

// Both lines begin with sites to fill and seed to multiply. One is short, and has two small lots.
// The other has a margin.
const opening: List<Step> = [
  :add_lot(:first, 35),
  :test_lot(:first, 0, 7, 1),
  :add_lot(:first, 70),
  :test_lot(:first, 0, 9, 1),
  :assume(:first, 0, 7),
  :set_reserve(:first, 1),
  :add_lot(:second, 150),
  :assume(:second, 9, 4),
  :set_reserve(:second, 3),
  :set_margin(:second, 2, 3),
  :add_site(0, 0, 1, 9),
  :add_site(1, 1, 2, 8),
  :add_site(2, 0, 2, 6),
  :add_site(2, 2, 3, 10),
  :add_site(3, 1, 1, 2),
  :add_site(3, 0, 1, 10),
  :print_plan(:first),
  :print_plan(:second),
]

pub fn play(steps: [Step]) {
  books = ["B-17", "B-18"].map(name => Book { id: client.add_line(name) })
  var ledger = Ledger { season: 1, books }
  ledger.set_season(2027)
  for step in opening + steps { ledger.take_step(step) }
}
