// The routes that show plans. A plan is never stored, so it always follows the latest records.
part plans/records, plans/making, plans/wording, plans/reply, plans/rules, plans/terms
part plans/proofs/packets, plans/proofs/sites, plans/proofs/risks

import format { Flat }
import json { Json }
import sql { Row }
import server/db { Tx }
import server/http
import server/verbs { Verbs }
import ./access { User }
import ./growth { Rate, SeedsPerTest, harvest_of, is_enough, tested_harvest_of }
import ./insurance
import ./lines { Line }
import ./multiplications { Multiplication }
import ./packing
import ./planner { PlantsPerPlot, Replicates, Verdict }
import ./season { Season }
import ./seed { Grams, Seeds, are_all_needed }
import ./sowing { Sowing, is_sown_from }
import ./stock

// For any route that makes a plan. The slowest line that the limits allow takes under a second.
pub const cpu_limit = 10s

pub fn add_routes(edit router: http.Router<Text>) {
  router.with(http.Options { cpu: cpu_limit }, group => {
    group.query("GET /lines/:line_id/plan", show_plan)
    group.query("GET /plans", list_plans)
  })
}

fn show_plan(_: User, edit tx: Tx, line_id: Int) -> LinePlan { current_plan(edit tx, line_id) }

// The line's plan, by the records as this transaction sees them.
pub fn current_plan(edit tx: Tx, line_id: Int) -> LinePlan {
  line = lines.find(edit tx, line_id)
  now = season.current(edit tx)
  make_plan(read_records(edit tx, line, now))
}

const lines_per_page = 100

// A page ends early once it has this many sites and packets, which keeps it to a few megabytes.
const entries_per_page = 20_000

data Paging is http.Query { after: Int = 0 }
data PlanPage is Json { items: List<LinePlan>, next: Int? }

fn list_plans(_: User, edit tx: Tx, paging: Paging) -> PlanPage {
  now = season.current(edit tx)
  found = tx.all<Line>("""
    select * from {access.lines()} where id > {paging.after} order by id limit {lines_per_page + 1}
    """)

  var items = List<LinePlan>(), entries = 0
  for line in found {
    if items.size == lines_per_page or entries >= entries_per_page {
      next = items.last()?.line_id
      return PlanPage { items, next }
    }

    plan = make_plan(read_records(edit tx, line, now))
    entries += plan.packet_list.sum(site => 1 + site.packets.size)
    entries += plan.later_sites.size + plan.dropped_sites.size
    items.push(plan)
  }

  PlanPage { items, next: none }
}
