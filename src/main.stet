// A riders' association's service, which works out what each rider should have been paid.
// NOTES.md lists the rules that must always hold, and README.md says how each is checked.

import cores
import keys
import settings
import system
import server/config
import server/db { Db }
import server/http
import server/owned
import server/tables
import ./access { Role }
import ./accounts
import ./api
import ./database
import ./districts
import ./offer_routes
import ./work_routes
import ./statement_routes
import ./payout_routes

// Only these two reach past the caller's own rows, and they reach the accounts. So no route has
// another rider's orders, periods or payouts, even if its caller is an admin.
claim never uses tables.OfMember.whole except [access.sign_in, access.accounts_for_admin]

// Nothing else can write a table that isn't the caller's, and each of these takes a Volunteer.
claim never uses owned.Whole.for_staff except [
  access.accounts_for_admin,
  access.districts_for_volunteer,
  access.offers_for_volunteer,
]

// A rider never counts as a Volunteer.
claim before http.serve(config: chosen) { chosen.staff_role > Int(Role.rider) }

fn add_routes(edit router: http.Router<Text>) {
  add_signed_in_routes(edit router)
  router.health("/healthz", () => true)
}

fn add_signed_in_routes(edit router: http.Router<Text>) {
  claim before http.Router.adds(_, route, _) { route.entry is :credential | :staff }

  accounts.add_routes(edit router)
  districts.add_routes(edit router)
  offer_routes.add_routes(edit router)
  work_routes.add_routes(edit router)
  statement_routes.add_routes(edit router)
  payout_routes.add_routes(edit router)
}

// HOSTS lists the names that the server answers to, and DATABASE_URL names the database.
fn main() {
  system.private_file_modes()  // so that this machine's other users can't read what it saves
  host = settings.host("HOST") else "127.0.0.1"
  port = settings.port("PORT") else 8080
  admin_token = Keys.get("ADMIN_TOKEN") else fail config.invalid("ADMIN_TOKEN", "it isn't set")
  if not keys.has_min_size(admin_token, 16) {
    fail config.invalid("ADMIN_TOKEN", "it's under 16 bytes, so it could be guessed")
  }

  http_config = http.Config { max_body: 65_536, staff_role: Int(Role.volunteer) }

  // Check the settings first, since a migration can't be undone.
  http_config.validate(host)

  // Transactions behave as if they ran one at a time, across all copies of the server. So what a
  // handler has checked is still true when it commits.
  var opened = db.open_from_settings(db.all_serializable())
  opened.migrate<database.Migrations>()

  cores.each(config.core_count(port), _ => {
    with Db = opened {
      http.serve(
        host,
        port,
        http_config,
        request => access.sign_in(request, admin_token),
        api.show_error,
        add_routes,
      )
    }
  })
}
