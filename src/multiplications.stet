// A line's multiplications: the rate that the harvested ones show, and what this season's will add.
import json { Json }
import sql { Row }
import server/db { Tx }
import ./access
import ./growth { Crop, Rate, SeedsPerTest, harvest_of }
import ./lines { Line }
import ./season { Season }
import ./seed { Germination, Seeds, sprouts }
import ./stock

// A test that's dated longer than this after a packet shows how its lot has aged since.
const days_until_aging = 30

// The seeds of one scoop, and the latest test of their lot that isn't put down to aging.
data ScoopedSeeds is Json { seeds: Seeds, test: Germination? }

data MultiplicationRow is Row {
  id: Int,
  season: Season,
  plants: Seeds,  // that it was filled for
  scoops: json.AsText<List<ScoopedSeeds>>,
  lot_id: Int?,
}

// A packet can have all of a line's 500 lots, and turn out better than it was filled for.
type Living = Int where 0 <= it <= 500_000_000_000_000

// A packet that has been recorded for multiplication plots. `living` is the living seed sown, and
// `lot_id` is its harvest.
pub data Multiplication { id: Int, season: Season, living: Living, lot_id: Int? }

pub fn of_line(edit tx: Tx, line: Line) -> List<Multiplication> {
  // With a join to the lots, Postgres can expect so many rows that it spends 0.2 s compiling this.
  rows = tx.all<MultiplicationRow>("""
    select filling.id, filling.season, filling.plants_per_packet as plants,
      (select lot.id from {access.lots()} where lot.multiplication_id = filling.id) as lot_id,
      to_jsonb(array(select jsonb_build_object('seeds', scoop.seeds, 'test',
          (select jsonb_build_object('sprouted', sprouted, 'tested', tested) from {access.tests()}
            where germination_test.lot_id = scoop.lot_id
              and tested_on <= (filling.filled_at at time zone 'UTC')::date + {days_until_aging}::int
            order by tested_on desc, germination_test.id desc limit 1))
        from {access.scoops()} where scoop.filling_id = filling.id)) as scoops
    from {access.fillings()}
    where filling.line_id = {line.id} and filling.site_id is null order by filling.id
    """)

  rows.map(row => Multiplication {
    id: row.id,
    season: row.season,
    living: row.living(line.assumed_germination()),
    lot_id: row.lot_id,
  })
}

// The living seed that was sown.
fn MultiplicationRow.living(self, assumed: Germination?) -> Int {
  spec scoops = @scoops.value
  claim if assumed is none and scoops.any(scoop => scoop.test is none) {
    result == @plants
  } else {
    result == scoops.sum(scoop => scoop.plants(assumed))
  }

  // Every scoop had a germination when it was packed, but a test or the line's assumption can be
  // taken back. The plants that the packet was filled for are then the best count that's left.
  // Counting such a scoop as dead would drop sites, and overstate the rate.
  if assumed is none and @scoops.value.any(scoop => scoop.test is none) { return @plants }

  @scoops.value.sum(scoop => {
    germination = scoop.test else assumed else panic("an unknown scoop was ruled out above")
    germination.living(scoop.seeds)
  })
}

// ## Terms for the claims

spec fn ScoopedSeeds.plants(self, assumed: Germination?) -> Int {
  if (@test else assumed) is some(known) { sprouts(@seeds, known) } else { 0 }
}

spec fn Multiplication.lot_in(self, lots: [stock.Lot]) -> stock.Lot? {
  if @lot_id is some(id) { lots.first_where(lot => lot.id == id) } else { none }
}

// The living seed that it gave, if it counts toward the line's rate.
spec fn Multiplication.counted_yield(self, lots: [stock.Lot], ignored: [Season]) -> Seeds? {
  harvested = try @lot_in(lots)?.living_at_harvest
  is_plausible = @living > 0 and harvested <= 1_000_000 * @living
  if is_plausible and not ignored.has(@season) { harvested } else { none }
}

spec fn counted_living_sown(
  recorded: [Multiplication],
  lots: [stock.Lot],
  ignored: [Season],
) -> Int {
  recorded.sum(each => if each.counted_yield(lots, ignored) is none { 0 } else { each.living })
}

spec fn counted_living_harvested(
  recorded: [Multiplication],
  lots: [stock.Lot],
  ignored: [Season],
) -> Int {
  recorded.sum(each => each.counted_yield(lots, ignored) else 0)
}

// The pooled rate, in hundredths.
pub spec fn measured_rate(
  recorded: [Multiplication],
  lots: [stock.Lot],
  ignored: [Season],
) -> Int? {
  living = counted_living_sown(recorded, lots, ignored)
  if living == 0 {
    none
  } else {
    100 * counted_living_harvested(recorded, lots, ignored) / living
  }
}

// A rate goes by all of the current season's harvests, or by none of them.
pub spec fn seasons_left_out(
  recorded: [Multiplication],
  lots: [stock.Lot],
  ignored: [Season],
  now: Season,
) -> [Season] {
  has_unknown =
    recorded.any(each => each.season == now and each.lot_in(lots)?.living_at_harvest is none)
  if has_unknown { ignored + [now] } else { ignored }
}

proof fn ignoring_removes(
  recorded: [Multiplication],
  lots: [stock.Lot],
  ignored: [Season],
  season: Season,
) {
  spec others = recorded.filter(each => each.season != season)
  claim counted_living_sown(recorded, lots, ignored + [season])
    == counted_living_sown(others, lots, ignored)
  claim counted_living_harvested(recorded, lots, ignored + [season])
    == counted_living_harvested(others, lots, ignored)
}

// What a lot has left of the living seed that it was harvested with.
spec fn share_left(lot: stock.Lot, living: Int) -> Int {
  claim if living >= 0 { 0 <= result <= lot.seeds_left }

  if lot.seeds_harvested == 0 { return 0 }
  min(living, lot.seeds_harvested) * lot.seeds_left / lot.seeds_harvested
}

// A harvest that has been recorded takes the place of what the rate promised.
spec fn Multiplication.expected(self, lots: [stock.Lot], rate: Rate) -> Int {
  match @lot_in(lots) {
    none => harvest_of(@living, rate)
    some(lot) if lot.germination is none => share_left(lot, harvest_of(@living, rate))
    some(lot) => lot.plants_from(lot.seeds_left)
  }
}

// Each harvest that has no test yet loses `per_test`.
pub spec fn in_field(
  recorded: [Multiplication],
  lots: [stock.Lot],
  now: Season,
  rate: Rate,
  per_test: SeedsPerTest,
) -> Int {
  recorded.sum(each => {
    lost = if each.lot_in(lots)?.is_tested == some(true) { 0 } else { per_test }
    if each.season == now { max(each.expected(lots, rate) - lost, 0) } else { 0 }
  })
}

proof fn more_leaves_more(lot: stock.Lot, less: Int, more: Int) {
  require 0 <= less <= more
  claim share_left(lot, less) <= share_left(lot, more)
}

pub proof fn poor_field_gives_no_more(
  recorded: [Multiplication],
  lots: [stock.Lot],
  now: Season,
  poor_rate: Rate,
  rate: Rate,
  per_test: SeedsPerTest,
) {
  require poor_rate <= rate
  claim in_field(recorded, lots, now, poor_rate, per_test) <= in_field(recorded, lots, now, rate, 0)

  prove every each in recorded { each.expected(lots, poor_rate) <= each.expected(lots, rate) } by {
    if each.lot_in(lots) is some(lot) {
      more_leaves_more(lot, harvest_of(each.living, poor_rate), harvest_of(each.living, rate))
    }
  }
}

pub spec fn has_harvest_of(recorded: [Multiplication], season: Season) -> Bool {
  recorded.any(each => each.season == season and each.lot_id is not none)
}

// ## Rates and harvests

fn Multiplication.harvest(self, lots: [stock.Lot]) -> stock.Lot? {
  id = try @lot_id
  lots.first_where(lot => lot.id == id) else panic("a harvest is a lot of the same line")
}

// Leaves out those that haven't been harvested, or whose germination isn't known yet, and those
// that gave more than their living seed could have. This season's wait for each other, so that a
// few early plants don't set the rate for the whole field.
pub fn past_rate(
  recorded: [Multiplication],
  lots: [stock.Lot],
  ignored: [Season],
  now: Season,
) -> Rate? {
  spec left_out = seasons_left_out(recorded, lots, ignored, now)
  claim result?.units == measured_rate(recorded, lots, left_out)

  // What's still standing is never expected at a rate that this season has had a part in.
  claim if recorded.any(each => each.season == now and each.lot_id is none) {
    result?.units == measured_rate(recorded.filter(each => each.season != now), lots, ignored)
  } by {
    ignoring_removes(recorded, lots, ignored, now)
  }

  is_all_in =
    recorded.all(each => each.season != now or each.harvest(lots)?.living_at_harvest is not none)
  var crops = List<Crop>()
  for at, each in recorded {
    invariant crops.sum(crop => crop.living_sown)
      == counted_living_sown(recorded[..at], lots, left_out)
    invariant crops.sum(crop => crop.living_harvested)
      == counted_living_harvested(recorded[..at], lots, left_out)

    if ignored.has(each.season) or (each.season == now and not is_all_in) { continue }
    harvested = each.harvest(lots)?.living_at_harvest else continue
    if growth.is_plausible(each.living, harvested) {
      crops.push(Crop { living_sown: each.living, living_harvested: harvested })
    }
  }

  growth.past_rate(crops)
}

// Any harvest of this season's multiplications ends the line's sowing, even a harvest of nothing.
pub fn can_sow(recorded: [Multiplication], now: Season) -> Bool {
  recorded.all(each => each.season != now or each.lot_id is none)
}

// The living seed that next season can expect from this one's multiplications, if each harvest
// that has no test yet loses `per_test`.
pub fn incoming(
  recorded: [Multiplication],
  lots: [stock.Lot],
  now: Season,
  rate: Rate,
  per_test: SeedsPerTest = 0,
) -> Int {
  claim result == in_field(recorded, lots, now, rate, per_test)

  // Once the harvests are in, no rate can promise seed that isn't there.
  claim if recorded.all(each => each.season != now or each.lot_id is not none) {
    0 <= result <= recorded.sum(each => if each.season == now {
      each.lot_in(lots)?.seeds_left else 0
    } else {
      0
    })
  }

  recorded.filter(each => each.season == now).sum(each => {
    expected = growth.expected_harvest(each.living, rate)
    lot = each.harvest(lots) else return max(expected - per_test, 0)

    living = if lot.germination is none { presumed_living(lot, expected) } else { lot.living }
    if lot.is_tested { living } else { max(living - per_test, 0) }
  })
}

// Between a harvest and its test, all that's known is that it can't have more than its seeds.
// Samples are counted out as they come, so they take their share of the living ones.
fn presumed_living(harvest: stock.Lot, expected: Int) -> Int {
  claim if expected >= 0 { result == share_left(harvest, expected) }

  // With no samples it counts in full, and seed that has gone is never counted.
  claim if expected >= 0 and harvest.seeds_left == harvest.seeds_harvested {
    result == min(expected, harvest.seeds_left)
  }

  claim if expected >= 0 {
    0 <= result <= harvest.seeds_left
      and result * harvest.seeds_harvested <= expected * harvest.seeds_left
  }

  if harvest.seeds_harvested == 0 { return 0 }
  at_harvest = min(expected, harvest.seeds_harvested)
  Int(i128(at_harvest) * harvest.seeds_left / harvest.seeds_harvested)
}
