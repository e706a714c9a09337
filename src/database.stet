// The tables, and the rules that the database keeps whichever route writes to them.
import server/db
import server/db_rules
import server/idempotency_sql

pub type Migrations {}

// At startup the server runs any of these that it hasn't run before. To change a table, add a step
// at the end, and never edit one that has run.
pub Migrations is db.Schema {
  steps = [
    db.app_id("852cd97391d9191a"),
    idempotency_sql.create_table,
    db.step(
      "create_account",
      """
        create table account (
          id bigserial primary key,
          name text not null,
          role text not null check (role in ('picker', 'foreman', 'manager')),
          token_hash bytea unique);
        insert into account (name, role) values ('admin', 'manager')
        """,
    ),
    db.step(
      "create_block",
      """
        create table block (
          id bigserial primary key,
          name text not null unique,
          grape text not null,
          slope text not null check (slope in ('flat', 'gentle', 'steep')))
        """,
    ),
    db.step(
      "create_rates",
      """
        create table rate (
          grape text not null,
          slope text not null check (slope in ('flat', 'gentle', 'steep')),
          from_day date not null,
          per_bin bigint not null check (per_bin >= 0),
          bonus bigint not null check (bonus >= 0),
          primary key (grape, slope, from_day));
        create table minimum (
          from_day date primary key,
          per_hour bigint not null check (per_hour >= 0))
        """,
    ),
    db.step(
      "create_crew",
      """
        create table crew (
          id bigserial primary key,
          name text not null unique,
          foreman_id bigint not null references account)
        """,
    ),
    // A stint with no end takes up the rest of its day. The ids and days are written as ranges so
    // that the exclusion constraint needs no extension.
    db.step(
      "create_stint",
      """
        create table stint (
          id bigserial primary key,
          picker_id bigint not null references account,
          crew_id bigint not null references crew,
          block_id bigint not null references block,
          day date not null,
          started_at timestamptz not null,
          ended_at timestamptz check (ended_at > started_at),
          constraint one_place_at_a_time exclude using gist (
            int8range(picker_id, picker_id, '[]') with &&,
            daterange(day, day, '[]') with &&,
            tstzrange(started_at, ended_at) with &&));
        create index stint_by_day on stint (day, crew_id, block_id);
        create index stint_by_picker on stint (picker_id, day)
        """,
    ),
    db.step(
      "create_bin",
      """
        create table bin (
          id bigserial primary key,
          crew_id bigint not null references crew,
          block_id bigint not null references block,
          day date not null,
          filled_at timestamptz not null,
          kilos numeric(6, 1) not null check (kilos > 0),
          quality text not null default 'unchecked'
            check (quality in ('unchecked', 'passed', 'failed')));
        create index bin_by_day on bin (day, crew_id, block_id)
        """,
    ),
    // A bin's pay has to have someone to go to. This means by "present" what Stint.was_present_for
    // does, as a test checks. It also refuses a change of attendance that would take a bin's last
    // picker away.
    db_rules.always(
      "bin_has_pickers",
      "bin",
      """
        exists (
          select 1 from stint
          where stint.day = bin.day and stint.crew_id = bin.crew_id and stint.block_id = bin.block_id
            and stint.started_at < bin.filled_at
            and (stint.ended_at is null or bin.filled_at <= stint.ended_at))
        """,
      message: "that would leave a bin with no picker present to be paid for it",
    ),
    // one_place_at_a_time only compares the stints of one day, so it needs each to stay within its
    // own. These two aren't check constraints, which could stop a backup from being restored once
    // Postgres has newer time zone data.
    db_rules.always(
      "stint_is_within_its_day",
      "stint",
      """
        (stint.started_at at time zone 'America/Santiago')::date = stint.day
          and (stint.ended_at is null
            or stint.ended_at <= (stint.day + 1)::timestamp at time zone 'America/Santiago')
        """,
    ),
    db_rules.always(
      "bin_is_within_its_day",
      "bin",
      """
        bin.filled_at > bin.day::timestamp at time zone 'America/Santiago'
          and bin.filled_at <= (bin.day + 1)::timestamp at time zone 'America/Santiago'
        """,
    ),
    // Pay can't be worked out without a minimum for each stint and a rate for each bin. As
    // db_rules, these would have all the foremen take turns to write, at half the speed. They need
    // no lock, since the rules after them refuse each change that could take a minimum or a rate
    // away.
    db.step(
      "stint_has_minimum",
      """
        create function stint_has_minimum() returns trigger language plpgsql as $$
        begin
          if not exists (select 1 from minimum where minimum.from_day <= new.day) then
            raise 'a stint needs a minimum' using errcode = '23R01', constraint = tg_name;
          end if;
          return null;
        end $$;
        create trigger stint_has_minimum after insert on stint
          for each row execute function stint_has_minimum()
        """,
    ),
    db.step(
      "bin_has_rate",
      """
        create function bin_has_rate() returns trigger language plpgsql as $$
        begin
          if not exists (
            select 1 from block join rate using (grape, slope)
            where block.id = new.block_id and rate.from_day <= new.day
          ) then
            raise 'a bin needs a rate' using errcode = '23R01', constraint = tg_name;
          end if;
          return null;
        end $$;
        create trigger bin_has_rate after insert on bin
          for each row execute function bin_has_rate()
        """,
    ),
    db_rules.on_update("stint_keeps_its_day", "stint", "new.day = old.day"),
    db_rules.on_update(
      "bin_keeps_its_day_and_block",
      "bin",
      "new.day = old.day and new.block_id = old.block_id",
    ),
    db_rules.on_update(
      "block_keeps_its_grape_and_slope",
      "block",
      "new.grape = old.grape and new.slope = old.slope",
    ),
    db_rules.on_update("minimum_keeps_its_day", "minimum", "new.from_day = old.from_day"),
    db_rules.on_update(
      "rate_keeps_its_key",
      "rate",
      "new.grape = old.grape and new.slope = old.slope and new.from_day = old.from_day",
    ),
    db_rules.on_delete("minimum_is_never_removed", "minimum", "false"),
    db_rules.on_delete("rate_is_never_removed", "rate", "false"),
    // `ended_by` is the stint whose check-in ended this one. Its key is checked at the commit, so
    // that stint can only be removed along with a change to this one.
    db.step(
      "add_stint_ended_by",
      """
        alter table stint add column ended_by bigint
          references stint deferrable initially deferred;
        create index stint_by_ended_by on stint (ended_by) where ended_by is not null
        """,
    ),
    db.step(
      "create_payroll",
      """
        create table payroll (
          id bigserial primary key,
          through date not null unique,
          closed_at timestamptz not null,
          total bigint not null,
          slip_count bigint not null);
        create table payslip (
          payroll_id bigint not null references payroll,
          picker_id bigint not null references account,
          name text not null,
          days jsonb not null,
          earned bigint not null,
          guaranteed bigint not null,
          adjustments jsonb not null,
          owed_before bigint not null,
          paid bigint not null,
          owed_after bigint not null,
          primary key (payroll_id, picker_id));
        create index payslip_by_picker on payslip (picker_id, payroll_id)
        """,
    ),
    db_rules.on_update("payroll_is_final", "payroll", "false"),
    db_rules.on_update("payslip_is_final", "payslip", "false"),
    db_rules.on_delete("payroll_is_never_removed", "payroll", "false"),
    // The count keeps a slip from being added later, even one that pays nothing.
    db_rules.always(
      "payroll_has_its_slips",
      "payroll",
      """
        slip_count = (select count(*) from payslip where payroll_id = payroll.id)
          and total = (select coalesce(sum(paid), 0) from payslip where payroll_id = payroll.id)
        """,
    ),
    db_rules.on_delete("payslip_is_never_removed", "payslip", "false"),
    // Its one row is changed by each closing, and read by every other write. Nothing uses the
    // number. The row only makes Postgres notice at once that a closing has waited for another
    // write, and so has to start again. waiting.pause_writes says how.
    db.step(
      "create_closing_turn",
      "create table closing_turn (turn bigint not null); insert into closing_turn values (0)",
    ),
  ]
}
