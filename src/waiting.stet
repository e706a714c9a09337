// Every write waits while a payroll is being closed. Transactions would be serializable without
// that, but a long closing would lose to each write, even a later day's bin or a new account, and
// never finish.
import server/db { Tx }
import server/http
import ./access { Manager }
import ./pricing

// A write has to outlast the longest closing, and then have time for its own work.
pub const route_limits = http.Options { time_limit: pricing.time_limit + 30s }

// Shows that no other request's closing is under way, or can be until this transaction ends. All
// the rows that can be changed take one, so a route can't forget to wait.
pub check Waited {}

// The key of a lock that other writes share, and that a closing holds alone.
const write_lock = 1

// pause_writes says why this also reads the turn.
pub fn for_closing(edit tx: Tx) -> Waited {
  tx.execute("select pg_advisory_xact_lock_shared({write_lock}) from {access.closing_turn()}")
  Waited {}
}

// Begins a closing. It waits for the writes that are under way, and has all others wait until this
// transaction ends.
pub fn pause_writes(manager: Manager, edit tx: Tx) -> Waited {
  // A closing that waited here starts again at once, rather than after working on a stale snapshot.
  tx.execute("update {access.closing_turn()} set turn = turn + 1")
  tx.execute("select pg_advisory_xact_lock({write_lock})")

  // So does one that waited for a write, which its snapshot lacks. Each write reads the turn, so
  // Postgres finds that conflict on this scan of what a closing reads, and not after all the work.
  tx.execute("""
    select (select count(*) from {access.accounts(manager)}),
      (select count(*) from {access.blocks()}),
      (select count(*) from {access.rates()}),
      (select count(*) from {access.minimums()}),
      (select count(*) from {access.all_stints(manager)}),
      (select count(*) from {access.all_bins(manager)})
    """)
  Waited {}
}
