// The living seed that a line has. It's worked out from the records each time, and never stored.
import json { Json }
import sql { Row }
import server/db { Tx }
import server/http
import server/verbs { Verbs }
import ./access { User }
import ./lines { Line }
import ./season { Season }
import ./seed { Germination, LotWeight, SeedSize, Seeds }

pub fn add_routes(edit router: http.Router<Text>) {
  router.query("GET /lines/:line_id/seed", show_stock)
}

data LotRow is Row {
  id: Int,
  grams: LotWeight,
  thousand_seed_grams: SeedSize,
  seeds: Seeds,
  seeds_left: Seeds,
  grown_in: Season?,
  first_test: json.AsText<Germination>?,
  latest_test: json.AsText<Germination>?,
}

pub data Lot is Json {
  id: Int,
  grams: LotWeight,
  thousand_seed_grams: SeedSize,
  seeds_harvested: Seeds,
  seeds_left: Seeds,
  is_tested: Bool,
  germination: Germination?,  // none if it has no test, and the breeder assumes nothing
  living: Seeds,
  living_at_harvest: Seeds?,  // by its first test, so that aging doesn't count against the line
  grown_in: Season?,          // if it's the harvest of a multiplication
}

// A season's harvest comes too late for that season's plots.
pub fn Lot.is_in_time_for(self, now: Season) -> Bool { @grown_in is not some(grown) or grown < now }

// Returns the line's lots, oldest first.
pub fn lots_of(edit tx: Tx, line: Line) -> List<Lot> {
  tests = access.tests()
  rows = tx.all<LotRow>("""
    select id, grams, thousand_seed_grams, seeds,
      (seeds - (select coalesce(sum(tested), 0) from {tests} where lot_id = lot.id)
        - (select coalesce(sum(scoop.seeds), 0) from {access.scoops()} where lot_id = lot.id)
        )::bigint as seeds_left,
      (select season from {access.fillings()} where filling.id = lot.multiplication_id) as grown_in,
      (select jsonb_build_object('sprouted', sprouted, 'tested', tested) from {tests}
        where lot_id = lot.id order by tested_on, id limit 1) as first_test,
      (select jsonb_build_object('sprouted', sprouted, 'tested', tested) from {tests}
        where lot_id = lot.id order by tested_on desc, id desc limit 1) as latest_test
    from {access.lots()} where line_id = {line.id} order by id
    """)

  rows.map(lot => {
    germination = lot.latest_test?.value else line.assumed_germination()
    at_harvest = lot.first_test?.value else line.assumed_germination()
    Lot {
      id: lot.id,
      grams: lot.grams,
      thousand_seed_grams: lot.thousand_seed_grams,
      seeds_harvested: lot.seeds,
      seeds_left: lot.seeds_left,
      is_tested: lot.latest_test is not none,
      germination,
      living: germination?.living(lot.seeds_left) else 0,
      // A failed crop has nothing to test.
      living_at_harvest: if lot.seeds == 0 { 0 } else { at_harvest?.living(lot.seeds) },
      grown_in: lot.grown_in,
    }
  })
}

data Stock is Json { living: Int, reserve: Seeds, available: Int, lots: List<Lot> }

fn show_stock(_: User, edit tx: Tx, line_id: Int) -> Stock {
  line = lines.find(edit tx, line_id)
  lots = lots_of(edit tx, line)
  now = season.current(edit tx)
  living = lots.filter(lot => lot.is_in_time_for(now)).sum(lot => lot.living)
  reserve = line.settings.value.reserve
  Stock { living, reserve, available: max(living - reserve, 0), lots }
}
