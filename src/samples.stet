// Small packets of seed that are sent to a lab or a colleague. A sample comes out of what its lot
// has left, and not out of what was harvested, so the line's past rate doesn't see it.
import error
import json { Json }
import sql { Row }
import server/db { Page, Tx }
import server/http { Created }
import server/owned
import server/row
import server/row_ids { Id }
import server/verbs { Verbs }
import ./access { Samples, User }
import ./lines
import ./names { Name }
import ./season { Season }
import ./seed { Grams, Seeds }
import ./stock { Lot }

pub fn add_routes(edit router: http.Router<Text>) {
  router.change("POST /lots/:lot_id/samples", record_sample)
  router.query("GET /lines/:line_id/samples", list_samples)
  router.change("DELETE /samples/:id", undo_sample)
}

type SampleSeeds = Int where 1 <= it <= 1_000_000

data NewSample is Json { recipient: Name, seeds: SampleSeeds }

data Sample is Json, Row {
  id: Id<Samples>,
  lot_id: Int,
  recipient: Name,
  seeds: SampleSeeds,
  season: Season,
  grams: Grams,
}

fn record_sample(_: User, edit tx: Tx, lot_id: Int, new: NewSample) -> Created<Sample> {
  // It only records a sample that the line's own lots and reserve allow, in the current season.
  claim before save(_, sampled, saved, saved_in) {
    sampled.id == lot_id
      and saved == new
      and (any season.current(_) returned current { saved_in == current })
      and any stock.lots_of(_, of_line) returned read_lots {
        read_lots.has(sampled)
          and check_can_give(
            read_lots, sampled, new.seeds, of_line.settings.value.reserve, saved_in,
          ) returned _
      }
  }

  line_id = error.found(tx.one<Int>("select line_id from {access.lots()} where id = {lot_id}"))
  names.check_new(new.recipient)

  line = lines.find(edit tx, line_id)
  now = season.current(edit tx)
  lots = stock.lots_of(edit tx, line)
  lot = lots.first_where(each => each.id == lot_id) else panic("a lot is one of its line's")
  check_can_give(lots, lot, new.seeds, line.settings.value.reserve, now)
  Created(save(edit tx, lot, new, now))
}

fn save(edit tx: Tx, lot: Lot, new: NewSample, now: Season) -> Sample {
  grams = seed.weigh(new.seeds, lot.thousand_seed_grams)
  row.required(tx.execute_one<Sample>("""
    insert into {access.samples()} (lot_id, recipient, seeds, season, grams)
    values ({lot.id}, {new.recipient}, {new.seeds}, {now}, {grams})
    returning *
    """))
}

// The living seed that would be on the shelf in a season, with these seeds gone from one lot.
spec fn living_without(lots: [Lot], lot_id: Int, seeds: Int, season: Int) -> Int {
  lots.sum(lot => if (lot.grown_in else 0) < season {
    lot.plants_from(lot.seeds_left - if lot.id == lot_id { seeds } else { 0 })
  } else {
    0
  })
}

// `lots` are all of the line's, including `lot`.
fn check_can_give(lots: [Lot], lot: Lot, seeds: SampleSeeds, reserve: Seeds, now: Season) {
  require every each in lots { each.id != lot.id or each == lot }
  require every each in lots { (each.grown_in else 0) <= now }

  // It's given just if the lot has the seeds, and the reserve is whole once the lot is shelved.
  spec shelved_in = if lot.is_on_shelf(now) { now } else { now + 1 }
  claim succeeds
    == (seeds <= lot.seeds_left and living_without(lots, lot.id, seeds, shelved_in) >= reserve)

  // No sample makes or deepens a shortfall now, or leaves the line short next season.
  claim if succeeds {
    living_without(lots, lot.id, seeds, now) >= min(reserve, stock.living_on_shelf(lots, now))
      and living_without(lots, lot.id, seeds, now + 1) >= reserve
  }

  if seeds > lot.seeds_left {
    fail error.conflict("That would use more seeds than the lot has.", code: "too_few_seeds")
  }

  // This season's harvests aren't part of the reserve yet, but they'll make up a short one.
  counted = lots.filter(each => each.is_in_time_for(now) or not lot.is_in_time_for(now))
  left_in_lot = lot.germination?.living(lot.seeds_left - seeds) else 0
  if counted.sum(each => if each.id == lot.id { left_in_lot } else { each.living }) < reserve {
    fail error.conflict("That wouldn't leave the line its reserve.", code: "reserve")
  }
}

fn list_samples(_: User, edit tx: Tx, line_id: Int, paging: owned.Wanted<500>) -> Page<Sample> {
  _ = lines.find(edit tx, line_id)
  of_line = access.samples()
    .where("lot_id in (select lot.id from {access.lots()} where lot.line_id = {line_id})")
  tx.page<Sample>(of_line, "id", paging.page())
}

// Puts the seeds back in their lot.
fn undo_sample(_: User, edit tx: Tx, id: Int) {
  sample = error.found(tx.find<Sample>(access.samples(), id))
  if sample.season < season.current(edit tx) {
    fail error.conflict("That sample was sent in an earlier season.", code: "season_over")
  }

  tx.delete(access.samples(), sample)
}
