// What technicians record about a lot, which is one harvest of one line.
import error
import format { Flat }
import json { Json }
import sql { Row }
import server/db { Tx }
import server/http { Created }
import server/row
import server/verbs { Verbs }
import ./access { User }
import ./lines
import ./seed { LotWeight, SeedSize, Seeds }

pub fn add_routes(edit router: http.Router<Text>) {
  router.change("POST /lines/:line_id/lots", record_harvest)
  router.change("PATCH /lots/:id", correct_harvest)
  router.change("DELETE /lots/:id", delete_lot)
}

data Weights is Json, Row { grams: LotWeight, thousand_seed_grams: SeedSize }

fn Weights.seeds(self) -> Seeds { seed.count(@grams, @thousand_seed_grams) }

data Harvest is Json, Row { id: Int, line_id: Int, weights: Flat<Weights>, seeds: Seeds }

fn record_harvest(_: User, edit tx: Tx, line_id: Int, new: Weights) -> Created<Harvest> {
  _ = lines.find(edit tx, line_id)
  Created(row.required(tx.execute_one<Harvest>("""
    insert into {access.lots()} (line_id, grams, thousand_seed_grams, seeds)
    values ({line_id}, {new.grams}, {new.thousand_seed_grams}, {new.seeds()})
    returning *
    """)))
}

fn correct_harvest(_: User, edit tx: Tx, id: Int, patch: http.Patch<Weights>) -> Harvest {
  harvest = error.found(tx.find<Harvest>(access.lots(), id))
  weights = patch.applied_to(harvest.weights.value)
  corrected = Harvest { ..harvest, weights: Flat(weights), seeds: weights.seeds() }
  tx.save(access.lots(), harvest, corrected)
  corrected
}

fn delete_lot(_: User, edit tx: Tx, id: Int) {
  tx.must_change("delete from {access.lots()} where id = {id}")
}
