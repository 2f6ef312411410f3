// What technicians record about a lot, which is one harvest of one line.
import error
import format { Flat }
import json { Json }
import sql { Row }
import server/db { Tx }
import server/http { Created }
import server/row
import server/verbs { Verbs }
import ./access { User }
import ./lines
import ./multiplications
import ./season
import ./seed { LotWeight, SeedSize, Seeds }

pub fn add_routes(edit router: http.Router<Text>) {
  router.change("POST /lines/:line_id/lots", record_harvest)
  router.change("PATCH /lots/:id", correct_harvest)
  router.change("DELETE /lots/:id", delete_lot)
}

data Weights is Json, Row { grams: LotWeight, thousand_seed_grams: SeedSize }

fn Weights.seeds(self) -> Seeds { seed.count(@grams, @thousand_seed_grams) }

// Seed that came from elsewhere, such as a cross or another program, has no multiplication.
data NewHarvest is Json {
  weights: Flat<Weights>,
  multiplication_id: Int? = none,
  is_other_seed: Bool = false,
}

data Harvest is Json, Row {
  id: Int,
  line_id: Int,
  multiplication_id: Int?,
  weights: Flat<Weights>,
  seeds: Seeds,
}

fn record_harvest(_: User, edit tx: Tx, line_id: Int, new: NewHarvest) -> Created<Harvest> {
  error.check(
    new.multiplication_id is none or not new.is_other_seed,
    "A lot can't have both a multiplication_id and is_other_seed.",
  )

  line = lines.find(edit tx, line_id)
  if new.multiplication_id is some(id) {
    sown = multiplications.of_line(edit tx, line).first_where(each => each.id == id)
      else fail error.not_found("The line has no such multiplication.")
    if sown.lot_id is some(lot_id) {
      fail error.conflict(
        "That multiplication's harvest is lot {lot_id}. To add to it, correct that lot's weight to the total.",
        code: "harvested",
      )
    }
  } else if not new.is_other_seed {
    // A harvest that was taken for other seed would be counted on the shelf and in the field.
    now = season.current(edit tx)
    if multiplications.of_line(edit tx, line).any(each => each.season == now) {
      fail error.conflict(
        "The line has a multiplication this season. If this is its harvest, send its multiplication_id. If not, set is_other_seed to true.",
        code: "which_seed",
      )
    }
  }

  weights = new.weights.value
  Created(row.required(tx.execute_one<Harvest>("""
    insert into {access.lots()} (line_id, multiplication_id, grams, thousand_seed_grams, seeds)
    values ({line_id}, {new.multiplication_id}, {weights.grams}, {weights.thousand_seed_grams},
      {weights.seeds()})
    returning *
    """)))
}

fn correct_harvest(_: User, edit tx: Tx, id: Int, patch: http.Patch<Weights>) -> Harvest {
  harvest = error.found(tx.find<Harvest>(access.lots(), id))
  weights = patch.applied_to(harvest.weights.value)
  corrected = Harvest { ..harvest, weights: Flat(weights), seeds: weights.seeds() }
  tx.save(access.lots(), harvest, corrected)
  corrected
}

fn delete_lot(_: User, edit tx: Tx, id: Int) {
  tx.must_change("delete from {access.lots()} where id = {id}")
}
