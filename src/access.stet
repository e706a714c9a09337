// Who is calling, and which rows they may reach. A statement takes each table from one of these
// functions, so a handler can't forget the rule. Rows to change also take a Waited, or a LogWriter,
// which holds one.

import error
import json { Json }
import keys
import sql { Row }
import time { Date }
import server/auth
import server/db { Tx }
import server/http { SignedIn, Staff }
import server/row_ids
import server/tables
import server/verbs
import ./waiting { Waited }

// ## Callers

// In order of rank, since the library knows a role by its number.
pub type Role = picker | foreman | manager
pub Role is Json
pub Role is Row

// Whose request this is, and when it reached the service.
pub type Caller { pub readonly account_id: Int, arrived_at: Moment }

pub type Manager = Staff<Caller>

// A foreman or a manager.
pub type Foreman = verbs.HasRole<Caller, 1>

fn is_manager(caller: SignedIn<Caller>) -> Bool { caller.role == Int(Role.manager) }

fn account_id(caller: SignedIn<Caller>) -> Int { caller.id.account_id }

// The first migration adds this account, which is a manager's.
pub const admin_id = 1

data TokenOwner is Row { id: Int, role: Role }

// The admin's token is a setting. Every other is stored, as its hash.
pub fn sign_in(request: http.SignInRequest, admin_token: keys.Key) -> auth.SignIn<Caller> {
  // This is the first that we see of a request. Even looking up its token may wait for a closing.
  arrived_at = Clock.now()
  proof = auth.verify_key("ADMIN_TOKEN", request.bearer(), admin_token) catch e {
    return auth.key_unavailable(e)
  }

  if proof is not none {
    admin = Caller { account_id: admin_id, arrived_at }
    return auth.by_proof_lookup_with_id(proof, _ => :found(admin, Int(Role.manager)), account_of)
  }

  auth.by_hash_with_id(request.bearer(), hash => {
    owner = Accounts.whole().find_by_token<TokenOwner>("token_hash", hash) else return :unknown
    :found(Caller { account_id: owner.id, arrived_at }, Int(owner.role))
  }, account_of)
}

// The server library keeps a caller's idempotency keys under this.
fn account_of(caller: Caller) -> Text { "{caller.account_id}" }

// ## Accounts

pub type Accounts {}

Accounts is tables.Shared {
  name = "account"
  fixed = ["role"]
}

pub Accounts is row_ids.Table {
  Key = Int
  fn column() -> row_ids.Column { Accounts.whole().ids_in("id") }
}

pub fn accounts(_: Manager) -> sql.Rows<Accounts> { Accounts.rows().read_only() }

pub fn editable_accounts(_: Manager, _: Waited) -> sql.Writable<Accounts, sql.Everyone> {
  Accounts.rows()
}

// A manager sees every account, and a foreman sees the pickers'.
pub fn visible_accounts(foreman: Foreman) -> sql.Rows<Accounts> {
  everyone = Accounts.rows().read_only()
  if is_manager(foreman.caller) { everyone } else { everyone.where("role = 'picker'") }
}

// ## Blocks and rates
// Everyone who's signed in may read these, and only a manager may change them.

pub type Blocks {}

Blocks is tables.Shared {
  name = "block"
  fixed = ["grape", "slope"]
}

pub Blocks is row_ids.Table {
  Key = Int
  fn column() -> row_ids.Column { Blocks.whole().ids_in("id") }
}

pub fn blocks() -> sql.Rows<Blocks> { Blocks.rows().read_only() }

pub fn editable_blocks(_: Manager, _: Waited) -> sql.Writable<Blocks, sql.Everyone> {
  Blocks.rows()
}

pub type Rates {}
Rates is tables.Shared { name = "rate" }

pub fn rates() -> sql.Rows<Rates> { Rates.rows().read_only() }
pub fn editable_rates(_: Manager, _: Waited) -> sql.Writable<Rates, sql.Everyone> { Rates.rows() }

pub type Minimums {}
Minimums is tables.Shared { name = "minimum" }

pub fn minimums() -> sql.Rows<Minimums> { Minimums.rows().read_only() }

pub fn editable_minimums(_: Manager, _: Waited) -> sql.Writable<Minimums, sql.Everyone> {
  Minimums.rows()
}

// ## Crews

pub type Crews {}
Crews is tables.Shared { name = "crew" }

pub Crews is row_ids.Table {
  Key = Int
  fn column() -> row_ids.Column { Crews.whole().ids_in("id") }
}

pub fn editable_crews(_: Manager, _: Waited) -> sql.Writable<Crews, sql.Everyone> { Crews.rows() }

pub fn visible_crews(foreman: Foreman) -> sql.Rows<Crews> { crews_kept_by(foreman.caller) }

// A manager may keep any crew's log, and a foreman only their own crews'.
fn crews_kept_by(caller: SignedIn<Caller>) -> sql.Rows<Crews> {
  crews = Crews.rows().read_only()
  if is_manager(caller) { crews } else { crews.where("foreman_id = {account_id(caller)}") }
}

// ## A crew's log

// The foreman of the crew in the path, or a manager. To another foreman, the crew isn't there.
pub check LogKeeper {
  pub readonly crew_id: Int,
  pub readonly arrived_at: Moment,
  pub readonly kept_crews: sql.Rows<Crews>,
  is_manager: Bool,
}

data InCrew { crew_id: Int }

pub LogKeeper is verbs.Caller<Caller> {
  checks = ["keeps the crew's log"]
  role = Int(Role.foreman)

  fn admit(take by: SignedIn<Caller>, given: InCrew, edit tx: Tx) -> LogKeeper {
    kept_crews = crews_kept_by(by)
    found = tx.one<Int>("select id from {kept_crews} where id = {given.crew_id}")
    LogKeeper {
      crew_id: error.found(found),
      arrived_at: by.id.arrived_at,
      kept_crews,
      is_manager: is_manager(by),
    }
  }
}

// A keeper who may change the log of this day. Every write to a log needs one.
pub check LogWriter { pub readonly keeper: LogKeeper, pub readonly day: Date, waited: Waited }

// Only a manager may change a closed day. Ask this before any other check that gives a 409.
pub fn LogKeeper.writing_on(self, edit tx: Tx, day: Date) -> LogWriter {
  waited = waiting.for_closing(edit tx)
  if not @is_manager and closed_through(edit tx) is some(closed) and day <= closed {
    fail error.conflict("that day's payroll is closed. Ask the manager.", code: "day_closed")
  }

  LogWriter { keeper: self, day, waited }
}

// Any picker may join any crew.
pub fn pickers(_: LogKeeper) -> sql.Rows<Accounts> {
  Accounts.rows().read_only().where("role = 'picker'")
}

pub type Stints {}

Stints is tables.Shared {
  name = "stint"
  fixed = ["picker_id", "crew_id", "block_id", "day"]
}

pub fn stints(keeper: LogKeeper) -> sql.Rows<Stints> {
  Stints.rows().read_only().where("crew_id = {keeper.crew_id}")
}

pub fn editable_stints(writer: LogWriter) -> sql.Writable<Stints, sql.Everyone> {
  Stints.rows().restrict_to("crew_id = {writer.keeper.crew_id} and day = {writer.day}")
}

// Returns one of these pickers who has more than `most` stints that day, over all crews.
pub fn picker_with_more_stints(
  _: LogKeeper,
  edit tx: Tx,
  picker_ids: [Int],
  day: Date,
  most: Int,
) -> Int? {
  tx.one<Int>("""
    select picker_id from {Stints.rows()} where picker_id = any({picker_ids}) and day = {day}
    group by picker_id having count(*) > {most} order by picker_id limit 1
    """)
}

pub type Bins {}

Bins is tables.Shared {
  name = "bin"
  fixed = ["crew_id", "block_id", "day", "filled_at"]
}

pub fn bins(keeper: LogKeeper) -> sql.Rows<Bins> {
  Bins.rows().read_only().where("crew_id = {keeper.crew_id}")
}

pub fn editable_bins(writer: LogWriter) -> sql.Writable<Bins, sql.Everyone> {
  Bins.rows().restrict_to("crew_id = {writer.keeper.crew_id} and day = {writer.day}")
}

// A move changes another crew's log, so package.stet keeps these two to src/moves.stet.
pub fn stints_of_any_crew(_: LogWriter) -> sql.Writable<Stints, sql.Everyone> { Stints.rows() }
pub fn bins_of_any_crew(_: LogWriter) -> sql.Rows<Bins> { Bins.rows().read_only() }

// ## Pay

pub fn all_stints(_: Manager) -> sql.Rows<Stints> { Stints.rows().read_only() }
pub fn all_bins(_: Manager) -> sql.Rows<Bins> { Bins.rows().read_only() }

// The part of the log that pay is worked out from. It's all of it, or one picker's crews'.
pub check PayLog { picker_id: Int? }

pub fn whole_log(_: Manager) -> PayLog { PayLog { picker_id: none } }

// The stints that are being paid for.
pub fn PayLog.stints(self) -> sql.Rows<Stints> {
  everyones = Stints.rows().read_only()
  if @picker_id is some(id) { everyones.where("picker_id = {id}") } else { everyones }
}

pub data DayLog { day: Date, stints: sql.Rows<Stints>, bins: sql.Rows<Bins> }

// A share depends on who else was there, so for a picker this has each crew that they were in.
// sheets.picker_and_manager_agree needs those crews' whole day, since it decides the odd pesos.
pub fn PayLog.on(self, day: Date) -> DayLog {
  claim result.day == day

  stints = Stints.rows().read_only().where("day = {day}")
  bins = Bins.rows().read_only().where("day = {day}")
  if @picker_id is none { return DayLog { day, stints, bins } }

  own = @stints().where("day = {day}")
  DayLog {
    day,
    stints: stints.where("crew_id in (select crew_id from {own})"),
    bins: bins.where("crew_id in (select crew_id from {own})"),
  }
}

// Someone who may see this picker's pay: the picker, or a manager.
pub check PayReader { pub readonly picker_id: Int }

pub fn own_pay(caller: SignedIn<Caller>) -> PayReader {
  if caller.role != Int(Role.picker) { fail error.forbidden("only pickers have pay sheets") }
  PayReader { picker_id: account_id(caller) }
}

pub fn pay_of(manager: Manager, edit tx: Tx, id: Int) -> PayReader {
  found = tx.one<Int>("select id from {accounts(manager)} where id = {id} and role = 'picker'")
  if found is none { fail error.not_found() }
  PayReader { picker_id: id }
}

// Of the sheets that come from this, only the picker's own is complete, and only that may be shown.
pub fn PayReader.crews_log(self) -> PayLog { PayLog { picker_id: @picker_id } }

// ## Payrolls

pub type Payrolls {}
Payrolls is tables.Shared { name = "payroll" }

pub fn payrolls(_: Manager) -> sql.Rows<Payrolls> { Payrolls.rows().read_only() }

pub fn editable_payrolls(_: Manager, _: Waited) -> sql.Writable<Payrolls, sql.Everyone> {
  Payrolls.rows()
}

// Every day up to and including this one is closed.
pub fn closed_through(edit tx: Tx) -> Date? {
  tx.one<Date>("select through from {Payrolls.rows()} order by through desc limit 1")
}

pub type Payslips {}
Payslips is tables.Shared { name = "payslip" }

pub fn payslips(_: Manager) -> sql.Rows<Payslips> { Payslips.rows().read_only() }

pub fn editable_payslips(_: Manager, _: Waited) -> sql.Writable<Payslips, sql.Everyone> {
  Payslips.rows()
}

pub fn PayReader.payslips(self) -> sql.Rows<Payslips> {
  Payslips.rows().read_only().where("picker_id = {@picker_id}")
}

pub data PayrollDay { payroll_id: Int, through: Date }
pub PayrollDay is Row

// All that a picker may know of a payroll. Its total would tell her what the others were paid.
pub fn payroll_days() -> sql.Rows<PayrollDay> {
  "select id as payroll_id, through from {Payrolls.rows()}"
}

pub type ClosingTurn {}
ClosingTurn is tables.Shared { name = "closing_turn" }

// package.stet keeps this to src/waiting.stet.
pub fn closing_turn() -> sql.Writable<ClosingTurn, sql.Everyone> { ClosingTurn.rows() }
