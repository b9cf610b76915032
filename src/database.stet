// The schema. The migrations are listed below, and their SQL is in migrations/, by subject.
//
// These are today's tables, under the file that creates each, with the named checks that are in
// force on it. Triggers fill the histories and settled_ticket.
//
// people.stet
// - account: Someone who signs in. admin_has_no_stored_token
// - seller: A farmer or a landlord, and their choice of cash or storage.
// - choice_history: Each choice that a seller has made, and the loads that it stood for.
// - farm: A tenant's lease. shares_add_up
// - farm_share: A seller's percentage of a farm. share_is_final, share_is_kept
//
// postings.stet
// - posted_tables, cash_price, storage_rate: What's now posted, by the day that it starts on.
// - posted_tables_history, cash_price_history: Every posting, and the versions that it stood in.
// - postings_version: One row, which counts the changes to tables and cash prices.
//
// contracts.stet
// - contract: Its present terms, and what's been delivered. never_overfilled, deliveries_add_up
// - contract_history: A contract's price and period, from each version that set them.
// - contracts_version: One row, which counts the times that contracts were entered or amended.
//
// loads.stet
// - load: A truck as last corrected, and the versions of contracts and postings that it sees.
//   recorded_once, portions_add_up, sellers_get_their_shares, sold_load_keeps_its_terms
// - load_choice: What each of a load's sellers had chosen when it came in.
// - correction: Why a load was corrected or voided, and what its reading had been.
//
// lines.stet, which begins with all of the table's columns and the checks on each
// - line: Some of a seller's bushels from a load, or a charge for storing them. line_is_kept,
//   line_changes_only_by_settling, line_keeps_its_sale, never_oversold, and for a new line either
//   check_new_lines or check_sale_lines
//
// settlements.stet
// - settlement: The totals of the lines that it closed. settlement_is_final, settlement_adds_up,
//   settled_bushels_add_up, settled_charges_add_up
// - settled_ticket: A load's ticket and readings as they stood at a settlement.
//   settled_ticket_is_final, settled_ticket_is_kept
//
// sales.stet
// - storage_sale: A sale of a seller's stored corn. sale_adds_up, sale_changes_only_by_voiding
import server/db
import server/idempotency_sql
import ./migrations/contracts
import ./migrations/lines
import ./migrations/loads
import ./migrations/people
import ./migrations/postings
import ./migrations/replaced
import ./migrations/sales
import ./migrations/settlements

pub type Migrations {}

// At startup the server runs any of these that it hasn't run before. To change a table, add a step
// at the end, and never edit one that has run.
pub Migrations is db.Schema {
  steps = [
    db.app_id("1ea04b991f2aacb3"),
    idempotency_sql.create_table,
    people.create_account,
    people.create_seller,
    people.create_farm,
    people.shares_add_up,
    postings.create_postings,
    contracts.create_contract,
    loads.create_load,
    lines.create_line,
    loads.portions_add_up,
    contracts.deliveries_add_up,
    settlements.create_settlement,
    settlements.settlement_adds_up,
    settlements.settlement_is_final,
    lines.line_is_kept,
    lines.line_changes_only_by_settling,
    loads.create_correction,
    lines.check_line_money,
    settlements.settled_bushels_add_up,
    people.share_is_final,
    people.share_is_kept,
    loads.sellers_get_their_shares,
    replaced.check_new_lines,
    people.admin_has_no_stored_token,
    people.create_choice_history,
    contracts.create_contract_history,
    loads.add_load_contracts_version,
    replaced.check_new_lines_by_contract_history,
    loads.add_correction_later_farm,
    postings.create_storage_rate,
    sales.create_storage_sale,
    replaced.check_new_lines_beside_sales,
    settlements.add_settlement_storage_charges,
    settlements.settled_charges_add_up,
    sales.sale_adds_up,
    sales.sale_changes_only_by_voiding,
    sales.line_keeps_its_sale,
    sales.sold_load_keeps_its_terms,
    sales.never_oversold,
    sales.check_sale_lines,
    settlements.create_settled_ticket,
    settlements.settled_ticket_is_final,
    settlements.settled_ticket_is_kept,
    loads.add_correction_earlier_ticket,
    postings.create_postings_version,
    postings.create_posted_tables_history,
    postings.create_cash_price_history,
    loads.add_load_postings_version,
    lines.check_new_lines_by_price_history,
  ]
}
