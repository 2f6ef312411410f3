// The tables, and the rules that the database keeps for every route. Every rule that's written out
// here is in force. When you drop one, move its step's text to src/retired_rules.stet.
import server/db
import server/db_rules
import server/idempotency_sql
import ./retired_rules

pub type Migrations {}

const packets_are_final: Literal = "Filled packets can't be changed, but they can be undone."

// At startup the server runs any of these that it hasn't run before. To change a table, add a step
// at the end, and never edit one that has run.
pub Migrations is db.Schema {
  steps = [
    db.app_id("9a0050945e180a76"),
    idempotency_sql.create_table,
    db.step(
      "create_account",
      """
        create table account (
          id bigserial primary key,
          name text not null,
          role text not null,
          token_hash bytea unique);
        insert into account (name, role) values ('admin', 'breeder')
        """,
    ),
    db.step(
      "create_line",
      """
        create table line (
          id bigserial primary key,
          name text not null unique,
          reserve bigint not null check (reserve >= 0),
          assumed_germination_percent integer check (assumed_germination_percent between 1 and 100),
          assumed_rate numeric(9, 2) check (assumed_rate >= 0),
          ignored_seasons bigint[] not null,
          plants_per_multiplication_plot integer not null check (plants_per_multiplication_plot > 0))
        """,
    ),
    db.step(
      "create_lot",
      """
        create table lot (
          id bigserial primary key,
          line_id bigint not null references line,
          grams numeric(11, 3) not null check (grams >= 0),
          thousand_seed_grams numeric(9, 3) not null check (thousand_seed_grams > 0),
          seeds bigint not null check (seeds >= 0));
        create index lot_by_line on lot (line_id, id)
        """,
    ),
    db_rules.always(
      "lots_of_line_are_limited",
      "line",
      "(select count(*) from lot where line_id = line.id) <= 500",
      message: "A line can have at most 500 lots.",
    ),
    db.step(
      "create_germination_test",
      """
        create table germination_test (
          id bigserial primary key,
          lot_id bigint not null references lot,
          tested_on date not null,
          tested integer not null check (tested > 0),
          sprouted integer not null check (sprouted between 0 and tested));
        create index test_by_lot on germination_test (lot_id, tested_on, id)
        """,
    ),
    db.step(
      "create_program",
      """
        create table program (
          id integer primary key check (id = 1),
          season integer not null);
        insert into program (id, season) values (1, 1)
        """,
    ),
    db.step(
      "create_trial",
      """
        create table trial (
          id bigserial primary key,
          name text not null,
          season integer not null,
          replicates integer not null check (replicates > 0),
          plants_per_plot integer not null check (plants_per_plot > 0))
        """,
    ),
    // This is planner.horizon.
    db_rules.always(
      "trial_is_within_horizon",
      "trial",
      "season <= 20 + (select program.season from program)",
      message: "A trial can be at most 20 seasons after the current one.",
    ),
    db.step(
      "create_site_and_entry",
      """
        create table site (
          id bigserial primary key,
          trial_id bigint not null references trial on delete cascade,
          name text not null,
          priority integer not null,
          unique (trial_id, name));
        create table entry (
          trial_id bigint not null references trial on delete cascade,
          line_id bigint not null references line,
          primary key (trial_id, line_id));
        create index entry_by_line on entry (line_id)
        """,
    ),
    db_rules.always(
      "sites_of_line_are_limited",
      "line",
      """
        (select count(*) from entry
          join trial on trial.id = entry.trial_id
          join site on site.trial_id = entry.trial_id
          where entry.line_id = line.id and trial.season >= (select program.season from program))
        <= 2000
        """,
      message: "A line can be at no more than 2,000 sites, over this season and later ones.",
    ),
    // A filling that has no site is a multiplication.
    db.step(
      "create_filling",
      """
        create table filling (
          id bigserial primary key,
          line_id bigint not null references line,
          season integer not null,
          trial_id bigint,
          site_id bigint references site,
          plants_per_packet bigint not null check (plants_per_packet > 0),
          plots bigint not null check (plots > 0),
          filled_by bigint not null references account,
          filled_at timestamptz not null default now(),
          check ((trial_id is null) = (site_id is null)),
          constraint site_is_filled_once unique (site_id, line_id),
          foreign key (trial_id, line_id) references entry);
        create index filling_by_line on filling (line_id, id);
        create index filling_by_entry on filling (trial_id, line_id);
        create table scoop (
          filling_id bigint not null references filling on delete cascade,
          packet integer not null,
          lot_id bigint not null references lot,
          seeds bigint not null check (seeds > 0),
          primary key (filling_id, packet, lot_id));
        create index scoop_by_lot on scoop (lot_id)
        """,
    ),
    retired_rules.lot_is_not_overdrawn,
    db_rules.always(
      "site_has_all_of_its_plots",
      "filling",
      """
        site_id is null or plots = (select count(distinct packet) from scoop where filling_id = filling.id)
          and exists (select 1 from trial where trial.id = filling.trial_id
            and trial.season = filling.season
            and trial.replicates = filling.plots
            and trial.plants_per_plot = filling.plants_per_packet)
        """,
      message: "A site's filled packets have to match its trial's season and plots.",
    ),
    db_rules.always(
      "filling_is_not_ahead_of_season",
      "filling",
      "season <= (select program.season from program)",
      message: "Packets have been filled in a later season than that.",
    ),
    db.step(
      "link_lot_to_multiplication",
      "alter table lot add column multiplication_id bigint unique references filling",
    ),
    // This is the largest growth.Rate.
    db_rules.always(
      "harvest_is_plausible",
      "lot",
      """
        not exists (select 1 from filling where filling.id = lot.multiplication_id
          and lot.seeds > filling.plants_per_packet * 1000000)
        """,
      message: "That's more than a million seeds for each plant that was sown.",
    ),
    retired_rules.filling_leaves_reserve,
    // This and filling_leaves_reserve_after_samples count living seed for themselves, as a check on
    // src/stock.stet and the planner. They only judge a filling as it's recorded, since a later
    // test or a higher reserve doesn't undo it. No request should be able to break them, so they
    // have no message. A packet's lots also have to be the line's own, and harvested in time.
    db_rules.on_insert(
      "packets_give_their_plants",
      "filling",
      """
        (select bool_and(packets.is_usable and packets.plants = new.plants_per_packet) from (
          select sum(div(scoop.seeds * coalesce(latest.sprouted, line.assumed_germination_percent, 0),
              coalesce(latest.tested, 100))) as plants,
            bool_and(lot.line_id = new.line_id and not exists (select 1 from filling sown
              where sown.id = lot.multiplication_id and sown.season >= new.season)) as is_usable
          from scoop
            join lot on lot.id = scoop.lot_id
            join line on line.id = lot.line_id
            left join lateral (select sprouted, tested from germination_test where lot_id = lot.id
              order by tested_on desc, id desc limit 1) latest on true
          where scoop.filling_id = new.id group by scoop.packet) packets)
        """,
    ),
    // A filling is recorded whole and undone whole, so that nothing gets around those two checks.
    // `filled_at` is the time of the transaction that recorded it.
    db_rules.on_update("filling_is_final", "filling", "false", message: packets_are_final),
    db_rules.on_update("scoop_is_final", "scoop", "false", message: packets_are_final),
    db_rules.on_insert(
      "scoop_comes_with_its_filling",
      "scoop",
      "not exists (select 1 from filling where filling.id = new.filling_id and filled_at <> now())",
      message: packets_are_final,
    ),
    db_rules.on_delete(
      "scoop_goes_with_its_filling",
      "scoop",
      "not exists (select 1 from filling where filling.id = old.filling_id)",
      message: packets_are_final,
    ),
    // The admin's only token is ADMIN_TOKEN. One that was stored would outlast a change of that.
    db.step(
      "admin_has_no_stored_token",
      """
        update account set token_hash = null where id = 1;
        alter table account
          add constraint admin_has_no_stored_token check (id <> 1 or token_hash is null)
        """,
    ).ignorable(),
    db.step(
      "add_line_margin",
      """
        alter table line
          add column harvest_margin_percent integer not null default 0
            check (harvest_margin_percent between 0 and 90),
          add column seeds_per_test integer not null default 0
            check (seeds_per_test between 0 and 1000)
        """,
    ),
    db.step(
      "create_sample",
      """
        create table sample (
          id bigserial primary key,
          lot_id bigint not null references lot,
          recipient text not null,
          seeds integer not null check (seeds between 1 and 1000000),
          season integer not null,
          grams numeric(11, 3) not null check (grams > 0));
        create index sample_by_lot on sample (lot_id, id)
        """,
    ),
    db_rules.always(
      "lot_covers_its_uses",
      "lot",
      """
        seeds >= (select coalesce(sum(tested), 0) from germination_test where lot_id = lot.id)
          + (select coalesce(sum(scoop.seeds), 0) from scoop where lot_id = lot.id)
          + (select coalesce(sum(sample.seeds), 0) from sample where lot_id = lot.id)
        """,
      message: "That would use more seeds than the lot has.",
    ),
    db_rules.drop("lot_is_not_overdrawn"),
    // The shelf still holds the reserve, once tests, packets and samples are out of their lots.
    db_rules.on_insert(
      "filling_leaves_reserve_after_samples",
      "filling",
      """
        (select line.reserve from line where line.id = new.line_id) <= (
          select coalesce(sum(div(
              (lot.seeds - (select coalesce(sum(tested), 0) from germination_test where lot_id = lot.id)
                - (select coalesce(sum(scoop.seeds), 0) from scoop where lot_id = lot.id)
                - (select coalesce(sum(sample.seeds), 0) from sample where lot_id = lot.id))
                * coalesce(latest.sprouted, line.assumed_germination_percent, 0),
              coalesce(latest.tested, 100))), 0)
          from lot
            join line on line.id = lot.line_id
            left join lateral (select sprouted, tested from germination_test where lot_id = lot.id
              order by tested_on desc, id desc limit 1) latest on true
          where lot.line_id = new.line_id and not exists (select 1 from filling sown
            where sown.id = lot.multiplication_id and sown.season >= new.season))
        """,
    ),
    db_rules.drop("filling_leaves_reserve"),
    // A check on src/samples.stet. This season's harvests only count for a sample of one of them.
    db_rules.on_insert(
      "sample_leaves_reserve",
      "sample",
      """
        (select line.reserve <= coalesce(sum(div(
              (lot.seeds - (select coalesce(sum(tested), 0) from germination_test where lot_id = lot.id)
                - (select coalesce(sum(scoop.seeds), 0) from scoop where lot_id = lot.id)
                - (select coalesce(sum(sample.seeds), 0) from sample where lot_id = lot.id))
                * coalesce(latest.sprouted, line.assumed_germination_percent, 0),
              coalesce(latest.tested, 100))), 0)
          from lot sampled
            join line on line.id = sampled.line_id
            join lot on lot.line_id = sampled.line_id
            left join lateral (select sprouted, tested from germination_test where lot_id = lot.id
              order by tested_on desc, id desc limit 1) latest on true
          where sampled.id = new.lot_id
            and (not exists (select 1 from filling sown
                where sown.id = lot.multiplication_id and sown.season >= new.season)
              or exists (select 1 from filling sown
                where sown.id = sampled.multiplication_id and sown.season >= new.season))
          group by line.reserve)
        """,
    ),
    db_rules.on_update(
      "sample_is_final",
      "sample",
      "false",
      message: "A sample can't be changed, but it can be undone.",
    ),
  ]
}
