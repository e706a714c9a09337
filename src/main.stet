// Grape picking pay sheets: an HTTP service on Postgres that shares each bin's pay among the
// pickers present, tops up slow days, and reports what each block cost to harvest. Any number of
// copies can share the database. NOTES.md lists the rules that must always hold.

import cores
import error
import keys
import settings
import system
import url
import server/config
import server/db { Db, Tx }
import server/http
import ./access { Caller, Role }
import ./accounts
import ./attendance
import ./bins
import ./blocks
import ./closing
import ./crews
import ./database
import ./pay
import ./rates
import ./report
import ./waiting

fn add_routes(edit router: http.Router<Caller>) {
  // The writes among these may wait for a closing. The lists don't, but they share the limit.
  router.with(waiting.route_limits, group => {
    accounts.add_routes(edit group)
    blocks.add_routes(edit group)
    rates.add_routes(edit group)
    crews.add_routes(edit group)
    attendance.add_routes(edit group)
    bins.add_routes(edit group)
  })

  pay.add_routes(edit router)
  report.add_routes(edit router)
  closing.add_routes(edit router)
  router.health("/healthz", () => true)
}

// The library's usual order, except that a write's query is refused where it would be ignored.
data NoQueryOnWrites {}

NoQueryOnWrites is http.Order<Caller> {
  fn answer(
    self,
    edit arrived: http.Arrived<Caller>,
    steps: http.OrderSteps<Caller>,
  ) -> http.Response {
    arrived.require_path()
    route = arrived.require_route()
    if route.writes and name_in_query(arrived.request().target()) is some(name) {
      arrived.require_caller()
      fail error.with_field(error.bad_request("can't be in the address of a write"), name)
    }

    arrived.run(steps, route)
  }
}

fn name_in_query(target: Str) -> Text? {
  (_, query) = target.cut('?')
  url.parse_query(try query).first_where(param => not param.name.is_empty())?.name
}

// HOSTS lists the names that the server answers to, and DATABASE_URL names the database.
pub fn main() {
  system.private_file_modes()  // so that this machine's other users can't read what it saves
  host = settings.host("HOST") else "127.0.0.1"
  port = settings.port("PORT") else 8080
  admin_token = Keys.get("ADMIN_TOKEN") else fail config.invalid("ADMIN_TOKEN", "it isn't set")
  if not keys.has_min_size(admin_token, 16) {
    fail config.invalid("ADMIN_TOKEN", "it's under 16 bytes, so it could be guessed")
  }

  http_config = http.Config { max_body: 65_536, staff_role: Int(Role.manager) }

  // Check the settings first, since a migration can't be undone.
  http_config.validate(host)

  // Transactions behave as if they ran one at a time, across all copies of the server. So what a
  // handler has checked is still true when it commits.
  var opened = db.open_from_settings(db.all_serializable())
  opened.migrate<database.Migrations>()

  // Up to four cores serve requests. They share what's created above, and the database's
  // connections. Each has its own copy of anything that's created inside this call.
  cores.each(config.core_count(port), _ => {
    with Db = opened {
      http.serve(
        host,
        port,
        http_config,
        request => access.sign_in(request, admin_token),
        http.json_errors,
        add_routes,
        order: NoQueryOnWrites {},
      )
    }
  })
}
