// Germination tests. Each one uses up the seeds that it tests.
import error
import json { Json }
import sql { Row }
import time { Date }
import server/db { Page, Tx }
import server/http { Created }
import server/owned
import server/row
import server/verbs { Verbs }
import ./access { User }
import ./seed { Sprouted, Tested }

pub fn add_routes(edit router: http.Router<Text>) {
  router.change("POST /lots/:lot_id/tests", record_test)
  router.query("GET /lots/:lot_id/tests", list_tests)
  router.change("DELETE /tests/:id", delete_test)
}

data NewTest is Json { tested_on: Date, tested: Tested, sprouted: Sprouted }
data Test is Json, Row { id: Int, lot_id: Int, tested_on: Date, tested: Int, sprouted: Int }

fn check_lot(edit tx: Tx, id: Int) {
  _ = error.found(tx.one<Int>("select id from {access.lots()} where id = {id}"))
}

fn record_test(_: User, edit tx: Tx, lot_id: Int, new: NewTest) -> Created<Test> {
  check_lot(edit tx, lot_id)
  error.check(new.sprouted <= new.tested, "More seeds sprouted than were tested.")

  // A mistyped year would stay the lot's latest test. No time zone is a whole day ahead of UTC.
  error.check(new.tested_on <= time.date(Clock.now() + 24h), "The test's date is in the future.")

  Created(row.required(tx.execute_one<Test>("""
    insert into {access.tests()} (lot_id, tested_on, tested, sprouted)
    values ({lot_id}, {new.tested_on}, {new.tested}, {new.sprouted})
    returning *
    """)))
}

fn list_tests(_: User, edit tx: Tx, lot_id: Int, paging: owned.Wanted<500>) -> Page<Test> {
  check_lot(edit tx, lot_id)
  tx.page<Test>(access.tests().where("lot_id = {lot_id}"), "tested_on, id", paging.page())
}

fn delete_test(_: User, edit tx: Tx, id: Int) {
  tx.must_change("delete from {access.tests()} where id = {id}")
}
