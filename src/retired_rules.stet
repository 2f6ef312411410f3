// Rules of the database that are no longer in force. Each is still a step of the migrations, and a
// later step drops it. They have run, so they can't be edited or removed.
import server/db_rules

// It didn't count samples, so lot_covers_its_uses has taken its place.
pub const lot_is_not_overdrawn = db_rules.always(
  "lot_is_not_overdrawn",
  "lot",
  """
    seeds >= (select coalesce(sum(tested), 0) from germination_test where lot_id = lot.id)
      + (select coalesce(sum(scoop.seeds), 0) from scoop where lot_id = lot.id)
    """,
  message: "That would use more seeds than the lot has.",
)

// It didn't count samples, so filling_leaves_reserve_after_samples has taken its place.
pub const filling_leaves_reserve = db_rules.on_insert(
  "filling_leaves_reserve",
  "filling",
  """
    (select line.reserve from line where line.id = new.line_id) <= (
      select coalesce(sum(div(
          (lot.seeds - (select coalesce(sum(tested), 0) from germination_test where lot_id = lot.id)
            - (select coalesce(sum(scoop.seeds), 0) from scoop where lot_id = lot.id))
            * coalesce(latest.sprouted, line.assumed_germination_percent, 0),
          coalesce(latest.tested, 100))), 0)
      from lot
        join line on line.id = lot.line_id
        left join lateral (select sprouted, tested from germination_test where lot_id = lot.id
          order by tested_on desc, id desc limit 1) latest on true
      where lot.line_id = new.line_id and not exists (select 1 from filling sown
        where sown.id = lot.multiplication_id and sown.season >= new.season))
    """,
)
