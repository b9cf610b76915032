// A grain elevator's service for corn contracts and loads. Any number of copies can share the
// database. rules/ has the calculations, database.stet the tables, and access.stet who may do what.
//
// What enforces each rule in NOTES.md, with the database's names for its own:
// 1. Portions add up: claims on `portions.divide`, `restating.keep_sold` and `selling.sell`, and
//    portions_add_up.
// 2. One's own contracts, in deadline order: claims on `portions.divide` and `selling.sell`,
//    fills_own_contract, sellers_get_their_shares, and deadline_order in both check_new_lines and
//    check_sale_lines.
// 3. No overfilling: claims on `portions.divide` and `selling.sell`, never_overfilled and
//    deliveries_add_up.
// 4. The bargain is kept: each load's contracts_version and postings_version, which check_new_lines
//    holds its contract and cash lines to. Claims on `corrections.correct_load` say who can move
//    those up, and keep it from reading what's now posted.
// 5. Waiting loads: one query in waiting.stet, which test/season.py compares with the model.
// 6. No overselling: a claim on `selling.take_oldest`, and never_oversold.
// 7. A sale stands until it's void: sale_adds_up, sale_changes_only_by_voiding,
//    line_keeps_its_sale, sold_load_keeps_its_terms, and sale_only_takes and
//    void_reverses_each_line in check_sale_lines.
// 8. Settlements are final: settlement_is_final, settlement_adds_up, settled_bushels_add_up,
//    settled_charges_add_up, line_is_kept and line_changes_only_by_settling. Claims on
//    `restating.further_lines` cover corrections, as does reverses_a_whole_line in check_new_lines.
//    For their rows: keep_tickets, settled_ticket_is_final and settled_ticket_is_kept.
// 9. A row for each load, and they add up: `settlements.settled_loads` groups the lines that rule 8
//    holds still, and `settlements.totals_of_lines` gives both the rows and the totals.
// 10. Nobody is paid twice: recorded_once, for a new ticket and a mended one alike, and a line's
//     one settlement_id, which is set only once.
// 11. Sellers are kept apart: access.stet narrows each table, main.tests tries each route, and
//     access.tests looks for any reply that depends on another seller's business. test/season.py
//     compares `access.User.corrections` with the model.
// 12. Ended tokens stay ended: `access.user_of` admits every caller, as package.stet makes sure.
// 13. A refusal records nothing: each write is one `router.change`, which a failure rolls back.
// 14. A failure isn't a refusal: test/outage.py cuts off each route at each of its round trips.

import cores
import keys
import settings
import system
import server/config
import server/db { Db }
import server/http
import ./access { Bearer }
import ./accounts
import ./calendar
import ./contracts
import ./corrections
import ./database
import ./farms
import ./ledger
import ./loads
import ./postings
import ./sellers
import ./settlements
import ./shortfalls
import ./storage_sales
import ./waiting

fn add_routes(edit router: http.Router<Bearer>) {
  accounts.add_routes(edit router)
  sellers.add_routes(edit router)
  farms.add_routes(edit router)
  postings.add_routes(edit router)
  contracts.add_routes(edit router)
  loads.add_routes(edit router)
  ledger.add_routes(edit router)
  settlements.add_routes(edit router)
  corrections.add_routes(edit router)
  storage_sales.add_routes(edit router)
  waiting.add_routes(edit router)
  shortfalls.add_routes(edit router)
  router.health("/healthz", () => true)
}

// HOSTS lists the names that the server answers to, and DATABASE_URL names the database.
fn main() {
  system.private_file_modes()  // so that this machine's other users can't read what it saves
  host = settings.host("HOST") else "127.0.0.1"
  port = settings.port("PORT") else 8080
  time_zone = calendar.zone_from_settings()
  admin_token = Keys.get("ADMIN_TOKEN") else fail config.invalid("ADMIN_TOKEN", "it isn't set")
  if not keys.has_min_size(admin_token, 16) {
    fail config.invalid("ADMIN_TOKEN", "it's under 16 bytes, so it could be guessed")
  }

  http_config = http.Config { max_body: 65_536 }

  // Check the settings first, since a migration can't be undone.
  http_config.validate(host)

  // Transactions behave as if they ran one at a time, across all copies of the server. So what a
  // handler has checked is still true when it commits.
  var opened = db.open_from_settings(db.all_serializable())
  opened.migrate<database.Migrations>()

  cores.each(config.core_count(port), _ => {
    with Db = opened, settings.Given = settings.give(time_zone) {
      http.serve(
        host,
        port,
        http_config,
        request => access.sign_in(request, admin_token),
        http.json_errors,
        add_routes,
      )
    }
  })
}
