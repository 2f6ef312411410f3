// The packets that technicians have filled. A filling is all of a line's packets for one site, or
// its packet for multiplication plots. It's only accepted if it's what the line's plan lists in the
// same transaction, so the rules that are proved of a plan hold for what's recorded. The database
// checks the reserve and the packets again (src/database.stet).
import error
import format { Flat }
import json { Json }
import sql { Row }
import server/db { Page, Tx }
import server/http { Created }
import server/owned
import server/row
import server/verbs { Verbs }
import ./access { User }
import ./lines
import ./plans
import ./season
import ./seed { Seeds }

pub fn add_routes(edit router: http.Router<Text>) {
  router.query("GET /lines/:line_id/fillings", list_fillings)
  router.change("DELETE /fillings/:id", undo_filling)

  // Unknown names are ignored so that the plan's packets can be sent back as they are.
  router.with(http.Options { ignores_unknown_names: true, cpu: plans.cpu_limit }, group => {
    group.change("POST /lines/:line_id/sites/:site_id/packets", fill_site)
    group.change("POST /lines/:line_id/multiplications", fill_multiplication)
  })
}

data Scoop is Json { lot_id: Int, seeds: Seeds }
data Packet is Json { scoops: List<Scoop> }
data Filled is Json { packets: List<Packet> }

data Filling is Json, Row {
  id: Int,
  line_id: Int,
  season: Int,
  site_id: Int?,  // none for a multiplication
  plants_per_packet: Int,
  plots: Int,
  filled_by: Int,
  filled_at: Moment,
}

data ScoopRow is Json, Row { filling_id: Int, packet: Int, lot_id: Int, seeds: Seeds }

// The same packets, each with the same seeds from the same lots.
spec fn Filled.is_as_listed(self, listed: [plans.Packet]) -> Bool {
  @packets.size == listed.size and every at in 0..listed.size {
    (ours, theirs) = (@packets[at].scoops, listed[at].scoops)
    ours.size == theirs.size and every i in 0..ours.size {
      ours[i].lot_id == theirs[i].lot_id and ours[i].seeds == theirs[i].seeds
    }
  }
}

fn fill_site(
  user: User,
  edit tx: Tx,
  line_id: Int,
  site_id: Int,
  filled: Filled,
) -> Created<Filling> {
  // It saves all of this site's packets from the line's plan, and only if those were filled.
  claim before save_scoops(_, _, packets) {
    any plans.current_plan(_, planned_id) returned plan {
      planned_id == line_id
        and plan.packet_list.any(
          each => each.site.value.site_id == site_id and each.packets == packets
        )
        and filled.is_as_listed(packets)
    }
  }

  claim if succeeds { save_scoops.calls.size == 1 }

  plan = plans.current_plan(edit tx, line_id)
  listed = plan.packet_list.first_where(each => each.site.value.site_id == site_id)
    else fail error.conflict("That site isn't on the line's packet list.", code: "not_listed")
  check_as_listed(filled, listed.packets)

  site = listed.site.value
  filling = row.required(tx.execute_one<Filling>("""
    insert into {access.fillings()}
      (line_id, season, trial_id, site_id, plants_per_packet, plots, filled_by)
    values ({line_id}, {plan.season}, {site.trial_id}, {site_id}, {site.plants_per_plot},
      {site.replicates}, {access.account_id(user)})
    returning *
    """))
  save_scoops(edit tx, filling, listed.packets)
  Created(filling)
}

fn fill_multiplication(user: User, edit tx: Tx, line_id: Int, filled: Filled) -> Created<Filling> {
  claim before save_scoops(_, _, packets) {
    any plans.current_plan(_, planned_id) returned plan {
      planned_id == line_id
        and plan.multiplication?.packets == some(packets)
        and filled.is_as_listed(packets)
    }
  }

  claim if succeeds { save_scoops.calls.size == 1 }

  plan = plans.current_plan(edit tx, line_id)
  listed = plan.multiplication
    else fail error.conflict("The line's plan has nothing to multiply.", code: "not_listed")
  check_as_listed(filled, listed.packets)

  filling = row.required(tx.execute_one<Filling>("""
    insert into {access.fillings()} (line_id, season, plants_per_packet, plots, filled_by)
    values ({line_id}, {plan.season}, {listed.plants}, {listed.plots}, {access.account_id(user)})
    returning *
    """))
  save_scoops(edit tx, filling, listed.packets)
  Created(filling)
}

// The technician says what went into the packets, so that a list that's out of date is noticed.
fn check_as_listed(filled: Filled, listed: [plans.Packet]) {
  claim succeeds == filled.is_as_listed(listed)

  expected = listed.map(packet => Packet {
    scoops: packet.scoops.map(scoop => Scoop { lot_id: scoop.lot_id, seeds: scoop.seeds }),
  })

  if filled.packets != expected {
    fail error.conflict("Those aren't the packets that the plan now lists.", code: "not_as_listed")
  }
}

fn save_scoops(edit tx: Tx, filling: Filling, packets: [plans.Packet]) {
  _ = tx.insert_all(access.scoops(), rows_of(filling.id, packets))
}

spec fn seeds_from(rows: [ScoopRow], lot_id: Int) -> Int {
  rows.sum(scoop => if scoop.lot_id == lot_id { scoop.seeds } else { 0 })
}

fn rows_of(filling_id: Int, packets: [plans.Packet]) -> List<ScoopRow> {
  // Each lot is charged just what the packets take from it.
  claim every lot_id: Int {
    seeds_from(result, lot_id) == plans.taken_by(packets, lot_id)
  }

  var rows = List<ScoopRow>()
  for at, packet in packets {
    invariant every lot_id: Int {
      seeds_from(rows, lot_id) == plans.taken_by(packets[..at], lot_id)
    }

    rows.append(packet.scoops.map(scoop => {
      ScoopRow { filling_id, packet: at + 1, lot_id: scoop.lot_id, seeds: scoop.seeds }
    }))
  }

  rows
}

data Recorded is Json { filling: Flat<Filling>, scoops: List<ScoopRow> }

fn list_fillings(_: User, edit tx: Tx, line_id: Int, paging: owned.Wanted<100>) -> Page<Recorded> {
  _ = lines.find(edit tx, line_id)
  page = tx.page<Filling>(access.fillings().where("line_id = {line_id}"), "id", paging.page())
  scoops = tx.all<ScoopRow>("""
    select * from {access.scoops()} where filling_id = any({page.items.map(filling => filling.id)})
    order by packet, lot_id
    """)

  items = page.items.map(filling => Recorded {
    filling: Flat(filling),
    scoops: scoops.filter(scoop => scoop.filling_id == filling.id),
  })

  Page { items, next: page.next }
}

// Puts the seed back in its lots.
fn undo_filling(_: User, edit tx: Tx, id: Int) {
  filling = error.found(tx.find<Filling>(access.fillings(), id))
  if filling.season < season.current(edit tx) {
    fail error.conflict("Those packets were sown in an earlier season.", code: "season_over")
  }

  tx.delete(access.fillings(), filling)
}
