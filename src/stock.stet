// The living seed that a line has. It's worked out from the records each time, and never stored.
import json { Json }
import sql { Row }
import server/db { Tx }
import server/http
import server/verbs { Verbs }
import ./access { User }
import ./lines { Line }
import ./season { Season }
import ./seed { Germination, LotWeight, SeedSize, Seeds, sprouts }

pub fn add_routes(edit router: http.Router<Text>) {
  router.query("GET /lines/:line_id/seed", show_stock)
}

data LotRow is Row {
  id: Int,
  grams: LotWeight,
  thousand_seed_grams: SeedSize,
  seeds: Seeds,
  seeds_left: Seeds,
  grown_in: Season?,
  best_test: json.AsText<Germination>?,
  latest_test: json.AsText<Germination>?,
}

pub type Lot {
  pub readonly id: Int,
  pub readonly grams: LotWeight,
  pub readonly thousand_seed_grams: SeedSize,
  pub readonly seeds_harvested: Seeds,
  pub readonly seeds_left: Seeds,
  pub readonly is_tested: Bool,
  // none if it has no test, and the breeder assumes nothing
  pub readonly germination: Germination?,
  pub readonly living: Seeds,
  // by its best test, so that neither dormancy nor aging counts against the line
  pub readonly living_at_harvest: Seeds?,
  pub readonly grown_in: Season?,  // if it's the harvest of a multiplication
}
  claim @living == if @germination is some(known) { sprouts(@seeds_left, known) } else { 0 }

pub Lot is Json

// ## Terms for the claims

// The plants to expect of this many of the lot's seeds.
pub spec fn Lot.plants_from(self, seeds: Int) -> Int {
  if @germination is some(known) { sprouts(seeds, known) } else { 0 }
}

// The claims' own word for `is_in_time_for`. They're written apart, so that a slip in one shows.
pub spec fn Lot.is_on_shelf(self, now: Season) -> Bool {
  if @grown_in is some(grown) { grown + 1 <= now } else { true }
}

// The living seed that can be packed this season, or counts toward the reserve.
pub spec fn living_on_shelf(lots: [Lot], now: Season) -> Int {
  lots.sum(lot => if lot.is_on_shelf(now) { lot.plants_from(lot.seeds_left) } else { 0 })
}

spec fn test_or_assumed(test: json.AsText<Germination>?, line: Line) -> Germination? {
  if test is some(found) { return found.value }
  percent = try line.settings.value.assumed_germination_percent
  Germination { sprouted: percent, tested: 100 }
}

// ## Counting

// A season's harvest comes too late for that season's plots.
pub fn Lot.is_in_time_for(self, now: Season) -> Bool {
  claim result == @is_on_shelf(now)

  @grown_in is not some(grown) or grown < now
}

// Returns the line's lots, oldest first.
pub fn lots_of(edit tx: Tx, line: Line) -> List<Lot> {
  tests = access.tests()
  rows = tx.all<LotRow>("""
    select id, grams, thousand_seed_grams, seeds,
      (seeds - (select coalesce(sum(tested), 0) from {tests} where lot_id = lot.id)
        - (select coalesce(sum(scoop.seeds), 0) from {access.scoops()} where lot_id = lot.id)
        - (select coalesce(sum(sample.seeds), 0) from {access.samples()} where lot_id = lot.id)
        )::bigint as seeds_left,
      (select season from {access.fillings()} where filling.id = lot.multiplication_id) as grown_in,
      (select jsonb_build_object('sprouted', sprouted, 'tested', tested) from {tests}
        where lot_id = lot.id order by sprouted::numeric / tested desc limit 1) as best_test,
      (select jsonb_build_object('sprouted', sprouted, 'tested', tested) from {tests}
        where lot_id = lot.id order by tested_on desc, id desc limit 1) as latest_test
    from {access.lots()} where line_id = {line.id} order by id
    """)

  rows.map(row => row.counted(line))
}

fn LotRow.counted(self, line: Line) -> Lot {
  claim result.id == @id, result.seeds_left == @seeds_left, result.grown_in == @grown_in
  claim result.thousand_seed_grams == @thousand_seed_grams, result.seeds_harvested == @seeds

  // What's left goes by the latest test, and what was harvested by the best.
  claim result.germination == test_or_assumed(@latest_test, line)
  claim match test_or_assumed(@best_test, line) {
    some(best) => result.living_at_harvest is some(living) and living == sprouts(@seeds, best)
    none => result.living_at_harvest == if @seeds == 0 { some(0) } else { none }
  }

  germination = @latest_test?.value else line.assumed_germination()
  at_harvest = @best_test?.value else line.assumed_germination()
  Lot {
    id: @id,
    grams: @grams,
    thousand_seed_grams: @thousand_seed_grams,
    seeds_harvested: @seeds,
    seeds_left: @seeds_left,
    is_tested: @latest_test is not none,
    germination,
    living: germination?.living(@seeds_left) else 0,
    // A failed crop has nothing to test.
    living_at_harvest: if @seeds == 0 { 0 } else { at_harvest?.living(@seeds) },
    grown_in: @grown_in,
  }
}

data Stock is Json {
  living: Int,
  reserve: Seeds,
  available: Int,
  reserve_shortfall: Int,
  lots: List<Lot>,
}

fn show_stock(_: User, edit tx: Tx, line_id: Int) -> Stock {
  line = lines.find(edit tx, line_id)
  lots = lots_of(edit tx, line)
  add_up(lots, line.settings.value.reserve, season.current(edit tx))
}

fn add_up(take lots: List<Lot>, reserve: Seeds, now: Season) -> Stock {
  claim result.living == living_on_shelf(result.lots, now) and result.lots == old lots
  claim result.available == max(result.living - reserve, 0)
  claim result.reserve_shortfall == max(reserve - result.living, 0)

  living = lots.filter(lot => lot.is_in_time_for(now)).sum(lot => lot.living)
  Stock {
    living,
    reserve,
    available: max(living - reserve, 0),
    reserve_shortfall: max(reserve - living, 0),
    lots,
  }
}
