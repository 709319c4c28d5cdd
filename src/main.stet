// A service that follows conditional pledges as they set one another off. Any number of copies can
// share the database. NOTES.md has the rules that must always hold.

import cores
import keys
import runs
import settings
import system
import server/config
import server/db { Db, Tx }
import server/http
import ./access { Role, User }
import ./accounts
import ./appeals
import ./database
import ./entries
import ./funds
import ./gifts
import ./ledger
import ./outlook
import ./payments
import ./pledges
import ./settling
import ./strict { Routes }
import ./voids

// Nobody saves anything once their token has been ended.
claim before Db.write inside db.change { access.hold_token returned _ }

// Only these write gifts, pledges or what's due. A handler that's added here has to claim
// `settling.ends_settled` or `voids.ends_resettled`, unless it only takes back a pledge that isn't
// due, or its agreement, or only changes whether one is marked as paid.
claim never uses access.gifts_for_staff except [gifts.record_gift, voids.void_gift]

claim never uses access.own_pledges except [
  pledges.enter_pledge,
  pledges.agree,
  pledges.withdraw,
  pledges.take_back_agreement,
]

claim never uses access.entries_to_settle except [settling.settle, voids.resettle]
claim never uses access.own_entries except [pledges.withdraw]
claim never uses access.entries_to_mark except [payments.mark_paid, payments.take_mark_off]

// A void, and nothing else, can suspend a pledge.
claim never uses voids.resettle except [voids.void_gift]

// Everyone's gifts are only read for their totals, and to list those that the caller may see.
claim never uses access.recorded_gifts except [access.gifts_to_tally, access.visible_gifts]
claim never uses access.gifts_to_tally except [ledger.load, funds.list_funds]

// What's loaded says who has given, so a new caller of it has to keep that from other donors.
claim never uses ledger.load except [
  settling.settle,
  voids.resettle,
  outlook.list_circles,
  outlook.preview_gift,
  outlook.list_smallest_gifts,
]

fn add_setup_routes(edit routes: any Routes of User) {
  accounts.add_routes(edit routes)
  appeals.add_routes(edit routes)
}

fn add_giving_routes(edit routes: any Routes of User) {
  funds.add_routes(edit routes)
  gifts.add_routes(edit routes)
  voids.add_routes(edit routes)
  pledges.add_routes(edit routes)
  payments.add_routes(edit routes)
  entries.add_routes(edit routes)
  outlook.add_routes(edit routes)
}

fn add_routes(edit router: http.Router<User>) {
  add_setup_routes(edit router)

  // The longest cascade in a full appeal takes about 0.1 s, which is too near the usual limit.
  router.with(http.Options { cpu: 2s }, group => add_giving_routes(edit group))
  router.health("/healthz", () => true)
}

// This only records what each route takes. No handler runs in a pure scope, so it needs no
// database.
fn input_checker(max_body: Size) -> strict.Checker {
  runs.pure_scope(() => {
    var checker = strict.Checker { max_body }
    add_setup_routes(edit checker)
    add_giving_routes(edit checker)
    checker
  })
}

// HOSTS lists the names that the server answers to, and DATABASE_URL names the database.
pub fn main() {
  system.private_file_modes()  // so that this machine's other users can't read what it saves
  host = settings.host("HOST") else "127.0.0.1"
  port = settings.port("PORT") else 8080
  admin_token = Keys.get("ADMIN_TOKEN") else fail config.invalid("ADMIN_TOKEN", "it isn't set")
  if not keys.has_min_size(admin_token, 16) {
    fail config.invalid("ADMIN_TOKEN", "it's under 16 bytes, so it could be guessed")
  }

  http_config = http.Config { max_body: 65_536, staff_role: Int(Role.staff) }

  // Check the settings first, since a migration can't be undone.
  http_config.validate(host)

  // Writes to one appeal take turns under its lock (access.Locked), across all copies of the
  // server. At this level, each sees what was saved while it waited, and needn't be run again.
  var opened = db.open_from_settings(db.all_read_committed())
  opened.migrate<database.Migrations>()

  // Up to four cores serve requests, and share the database's connections.
  cores.each(config.core_count(port), _ => {
    with Db = opened {
      http.serve(
        host,
        port,
        http_config,
        request => access.sign_in(request, admin_token),
        http.json_errors,
        add_routes,
        order: input_checker(http_config.max_body),
      )
    }
  })
}
