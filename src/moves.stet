// A move is a check-in of a picker who's in another stint, which it ends. That stint's `ended_by`
// names the new one, so that its end can follow a correction of the move, or be undone with it.
//
// Making, correcting and removing a move are the only ways for a foreman to change another crew's
// log. Any stint may be part of a move, so every check-in, correction and removal is saved here.
import error
import sql
import server/db { Tx }
import server/row
import server/row_ids { Id }
import ./access { Blocks, LogWriter, Stints }
import ./attendance { Span, Stint }

// ## Making a move

// Returns the pickers' new stints with the writer's crew.
pub fn check_in(
  writer: LogWriter,
  edit tx: Tx,
  picker_ids: [Int],
  block_id: Id<Blocks>,
  span: Span,
) -> List<Stint> {
  // A stint that's already over isn't a move, since that would drop the hours after it.
  if span.ended_at is not none {
    return add_stints(writer, edit tx, picker_ids, block_id, span)
  }

  at = span.started_at
  everyones = access.stints_of_any_crew(writer)
  leaving = everyones.where(
    "picker_id = any({picker_ids}) and day = {writer.day} and ended_at is null and started_at < {at}"
  )

  // The old stints have to end before the new ones fit, and can only name them after that.
  ended_ids = end_at(writer, edit tx, leaving, at)
  added = add_stints(writer, edit tx, picker_ids, block_id, span)
  if not ended_ids.is_empty() {
    run_until_next(writer, edit tx, everyones.where("id = any({ended_ids})"))
  }

  added
}

fn add_stints(
  writer: LogWriter,
  edit tx: Tx,
  picker_ids: [Int],
  block_id: Id<Blocks>,
  span: Span,
) -> List<Stint> {
  keeper = writer.keeper
  added = tx.execute_all<Stint>("""
    insert into {access.editable_stints(writer)}
      (picker_id, crew_id, block_id, day, started_at, ended_at)
    select id, {keeper.crew_id}, {block_id}, {span.day}::date, {span.started_at}, {span.ended_at}
    from {access.pickers(keeper)} where id = any({picker_ids}) order by id
    on conflict do nothing returning *
    """)
  if attendance.left_out(picker_ids, added) is some(id) { fail overlap(id) }
  added
}

// ## Correcting a move

// Gives one of the writer's stints these times. The stint that it ended, if any, follows its start.
pub fn correct(writer: LogWriter, edit tx: Tx, stint: Stint, span: Span) -> Stint {
  start = span.started_at
  {
    // The two can't overlap even between statements, so the one that gives up time changes first.
    if start < stint.started_at { follow_start(writer, edit tx, stint.id, start) }
    saved = save_times(writer, edit tx, stint.id, span)
    if start > stint.started_at { follow_start(writer, edit tx, stint.id, start) }
    saved
  } catch error.Error { cause: :duplicate(_), .. } {
    fail overlap(stint.picker_id)
  }
}

// An end that's changed here is no longer a later move's to follow or undo.
fn save_times(writer: LogWriter, edit tx: Tx, id: Int, span: Span) -> Stint {
  row.required(tx.execute_one<Stint>("""
    update {access.editable_stints(writer)}
    set started_at = {span.started_at}, ended_at = {span.ended_at},
      ended_by = case when ended_at = {span.ended_at} then ended_by end
    where id = {id} returning *
    """))
}

// If this stint of the writer's ended another, has that one end at `start`.
fn follow_start(writer: LogWriter, edit tx: Tx, id: Int, start: Moment) {
  moved = access.stints(writer.keeper).where("id = {id} and day = {writer.day}")
  ended = access.stints_of_any_crew(writer).where("ended_by = (select id from {moved})")
  if tx.one<Int>("select picker_id from {ended} where started_at >= {start}") is some(picker_id) {
    fail overlap(picker_id)
  }

  _ = end_at(writer, edit tx, ended, start)
}

// ## Removing a move

// Removes one of the writer's stints, and undoes the end that it gave to another, if any.
pub fn remove(writer: LogWriter, edit tx: Tx, id: Int) {
  tx.must_change("delete from {access.editable_stints(writer)} where id = {id}")
  run_until_next(writer, edit tx, access.stints_of_any_crew(writer).where("ended_by = {id}"))
}

// ## The stints that a move ends

// Returns their ids. It refuses to take anyone off a bin in a log that the writer doesn't keep.
fn end_at(
  writer: LogWriter,
  edit tx: Tx,
  leaving: sql.Writable<Stints, sql.Everyone>,
  at: Moment,
) -> List<Int> {
  losing_bins = tx.one<Int>("""
    select picker_id from {leaving}
    where crew_id not in (select id from {writer.keeper.kept_crews}) and exists (
      select 1 from {access.bins_of_any_crew(writer)}
      where bin.day = stint.day and bin.crew_id = stint.crew_id and bin.block_id = stint.block_id
        and bin.filled_at > {at} and (stint.ended_at is null or bin.filled_at <= stint.ended_at))
    order by picker_id limit 1
    """)
  if losing_bins is some(id) {
    fail error.conflict(
      "picker {id} would lose their share of a bin that's already logged. Their crew's foreman must check them out first.",
      code: "takes_bins",
    )
  }

  tx.execute_all<Int>("update {leaving} set ended_at = {at} returning id")
}

// Has each of these ended by its picker's next stint that day, or open if there's none.
fn run_until_next(writer: LogWriter, edit tx: Tx, ended: sql.Writable<Stints, sql.Everyone>) {
  tx.execute("""
    update {ended} set (ended_at, ended_by) = (
      select later.started_at, later.id from {access.stints_of_any_crew(writer)} later
      where later.picker_id = stint.picker_id and later.day = stint.day
        and later.started_at > stint.started_at
      order by later.started_at limit 1)
    """)
}

fn overlap(picker_id: Int) -> error.Error {
  error.conflict("picker {picker_id} has another stint at that time", code: "overlap")
}
