// What technicians record about a lot, which is some seed of one line. It's either the harvest of a
// multiplication, or other seed.
import error
import format { Flat }
import json { Json }
import sql { Row }
import server/db { Tx }
import server/http { Created }
import server/row
import server/verbs { Verbs }
import ./access { User }
import ./lines
import ./multiplications { Multiplication }
import ./season { Season }
import ./seed { LotWeight, SeedSize, Seeds }

pub fn add_routes(edit router: http.Router<Text>) {
  router.change("POST /lines/:line_id/lots", record_lot)
  router.change("PATCH /lots/:id", correct_lot)
  router.change("DELETE /lots/:id", delete_lot)
}

data Weights is Json, Row { grams: LotWeight, thousand_seed_grams: SeedSize }

fn Weights.seeds(self) -> Seeds { seed.count(@grams, @thousand_seed_grams) }

// A harvest names its multiplication. Other seed, as from a cross or another program, has none.
data NewLot is Json {
  weights: Flat<Weights>,
  multiplication_id: Int? = none,
  is_other_seed: Bool = false,
}

data Lot is Json, Row {
  id: Int,
  line_id: Int,
  multiplication_id: Int?,
  weights: Flat<Weights>,
  seeds: Seeds,
}

fn record_lot(_: User, edit tx: Tx, line_id: Int, new: NewLot) -> Created<Lot> {
  check_which_seed(edit tx, line_id, new)

  weights = new.weights.value
  Created(row.required(tx.execute_one<Lot>("""
    insert into {access.lots()} (line_id, multiplication_id, grams, thousand_seed_grams, seeds)
    values ({line_id}, {new.multiplication_id}, {weights.grams}, {weights.thousand_seed_grams},
      {weights.seeds()})
    returning *
    """)))
}

// A new lot is other seed, or else the one harvest of a multiplication of its line.
fn check_which_seed(edit tx: Tx, line_id: Int, new: NewLot) {
  error.check(
    new.multiplication_id is none or not new.is_other_seed,
    "A lot can't have both a multiplication_id and is_other_seed.",
  )

  line = lines.find(edit tx, line_id)
  if new.is_other_seed { return }

  recorded = multiplications.of_line(edit tx, line)
  match new.multiplication_id {
    some(id) => check_awaits_harvest(recorded, id)
    none => check_nothing_sown(recorded, season.current(edit tx))
  }
}

fn check_awaits_harvest(recorded: [Multiplication], id: Int) {
  multiplication = recorded.first_where(each => each.id == id)
    else fail error.not_found("The line has no such multiplication.")
  if multiplication.lot_id is some(lot_id) {
    fail error.conflict(
      "That multiplication's harvest is lot {lot_id}. To add to it, correct that lot's weight to the total.",
      code: "harvested",
    )
  }
}

// A lot that doesn't say which seed it is counts as other seed. If it were really a harvest of this
// season, it would be counted both on the shelf and in the field.
fn check_nothing_sown(recorded: [Multiplication], now: Season) {
  if recorded.any(each => each.season == now) {
    fail error.conflict(
      "The line has a multiplication this season. If this is its harvest, send its multiplication_id. If not, set is_other_seed to true.",
      code: "which_seed",
    )
  }
}

fn correct_lot(_: User, edit tx: Tx, id: Int, patch: http.Patch<Weights>) -> Lot {
  lot = error.found(tx.find<Lot>(access.lots(), id))
  weights = patch.applied_to(lot.weights.value)
  corrected = Lot { ..lot, weights: Flat(weights), seeds: weights.seeds() }
  tx.save(access.lots(), lot, corrected)
  corrected
}

fn delete_lot(_: User, edit tx: Tx, id: Int) {
  tx.must_change("delete from {access.lots()} where id = {id}")
}
