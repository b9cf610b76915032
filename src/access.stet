// Who is calling, and which rows they may reach. A statement can only take a table from one of the
// functions here, and each of those asks for the kind of caller who may have it.

import error
import json { Json }
import keys
import sql { Row }
import server/auth
import server/db { Tx }
import server/http { SignedIn }
import server/rate
import server/row_ids
import server/tables
import server/verbs

// ## Callers

// In order of rank, since the library knows a role by its number.
pub type Role = seller | operator | manager
pub Role is Json
pub Role is Row

// The first migration adds this account, which is a manager's.
pub const admin_id = 1

data Account is Row { id: Int, role: Role, seller_id: Int? }

// Whose token a request came with. The admin's is a setting, and every other is stored as its hash.
pub type Bearer { account_id: Int, token_hash: [u8; 32]? }

fn Bearer.name(self) -> Text { "{@account_id}" }

pub fn sign_in(request: http.SignInRequest, admin_token: keys.Key) -> auth.SignIn<Bearer> {
  proof = auth.verify_key("ADMIN_TOKEN", request.bearer(), admin_token) catch e {
    return auth.key_unavailable(e)
  }

  if proof is not none {
    admin = Bearer { account_id: admin_id, token_hash: none }
    return auth.by_proof_lookup_with_id(proof, _ => :found(admin, Int(Role.manager)), Bearer.name)
  }

  auth.by_hash_with_id(request.bearer(), hash => find_bearer(hash), Bearer.name)
}

fn find_bearer(token_hash: [u8; 32]) -> auth.LookupResult<Bearer> {
  owner = Accounts.whole().find_by_token<Account>("token_hash", token_hash) else return :unknown
  :found(Bearer { account_id: owner.id, token_hash }, Int(owner.role))
}

// Anyone who has an account.
pub check User { pub id: Int, pub role: Role, seller_id: Int? }

// `sign_in` ran when the request's headers came, and the caller chooses when its body does. So the
// token is checked again here, in the request's own transaction.
fn user_of(edit tx: Tx, by: SignedIn<Bearer>) -> User {
  var accounts = Accounts.rows()
  if by.id.token_hash is some(hash) { accounts = accounts.where("token_hash = {hash}") }
  account =
    tx.find<Account>(accounts, by.id.account_id) else fail error.new(401, code: "token_ended")
  User { id: account.id, role: account.role, seller_id: account.seller_id }
}

// A write may store an idempotency key for a day, so without a limit a seller could fill the disk.
const seller_writes = rate.Rate { name: "seller_writes", n: 100, per: 1h }

pub User is verbs.Caller<Bearer> {
  checks = ["account"]

  fn enter(by: SignedIn<Bearer>, request: http.Request) {
    is_read = request.method == "GET" or request.method == "HEAD"
    if by.role == Int(Role.seller) and not is_read { rate.enforce(seller_writes, by.id.name()) }
  }

  fn admit(take by: SignedIn<Bearer>, _given: (), edit tx: Tx) -> User { user_of(edit tx, by) }
}

// A scale operator or a manager. The library admits one by the role's number, and the `where` is a
// second check at run time, in case that number is ever wrong.
pub check Staff { pub user: User } where user.role is not :seller

pub Staff is verbs.Caller<Bearer> {
  checks = ["staff"]
  role = Int(Role.operator)
  fn admit(take by: SignedIn<Bearer>, _given: (), edit tx: Tx) -> Staff {
    Staff { user: user_of(edit tx, by) }
  }
}

pub check Manager { pub user: User } where user.role is :manager

pub Manager is verbs.Caller<Bearer> {
  checks = ["staff", "manager"]
  role = Int(Role.manager)
  fn admit(take by: SignedIn<Bearer>, _given: (), edit tx: Tx) -> Manager {
    Manager { user: user_of(edit tx, by) }
  }
}

pub fn Manager.staff(self) -> Staff { Staff { user: @user } }

// ## Tables
// Staff see every seller's rows, and a seller only their own.

// All of a table's rows, to read or write.
pub type All<T> = sql.Writable<T, sql.Everyone>

fn of_seller<T: sql.Named>(rows: sql.Rows<T>, id: Int?) -> sql.Rows<T> {
  rows.where("seller_id = {id}")
}

pub type Accounts {}

Accounts is tables.Shared {
  name = "account"
  fixed = ["role"]
}

pub fn Manager.accounts(self) -> All<Accounts> { Accounts.rows() }

pub type Sellers {}
Sellers is tables.Shared { name = "seller" }

pub fn User.sellers(self) -> All<Sellers> {
  if @role is :seller { Sellers.rows().where("id = {@seller_id}") } else { Sellers.rows() }
}

pub type Farms {}

Farms is tables.Shared {
  name = "farm"
  fixed = ["tenant_id"]
}

pub fn Staff.farms(self) -> sql.Rows<Farms> { Farms.rows().read_only() }
pub fn Manager.farms(self) -> All<Farms> { Farms.rows() }

pub type Shares {}

Shares is tables.Shared {
  name = "farm_share"
  fixed = ["farm_id", "seller_id", "percent"]
}

pub fn Staff.shares(self) -> sql.Rows<Shares> { Shares.rows().read_only() }
pub fn Manager.shares(self) -> All<Shares> { Shares.rows() }

// Everyone may read what the elevator has posted.
pub type PostedTables {}
PostedTables is tables.Shared { name = "posted_tables" }

pub fn posted_tables() -> sql.Rows<PostedTables> { PostedTables.rows().read_only() }
pub fn Manager.posted_tables(self) -> All<PostedTables> { PostedTables.rows() }

pub type CashPrices {}
CashPrices is tables.Shared { name = "cash_price" }

pub fn cash_prices() -> sql.Rows<CashPrices> { CashPrices.rows().read_only() }
pub fn Manager.cash_prices(self) -> All<CashPrices> { CashPrices.rows() }

// The database adds to these two whenever tables or a cash price are posted or removed.
pub type TablesHistory {}
TablesHistory is tables.Shared { name = "posted_tables_history" }

pub fn Staff.tables_history(self) -> sql.Rows<TablesHistory> { TablesHistory.rows().read_only() }

pub type PriceHistory {}
PriceHistory is tables.Shared { name = "cash_price_history" }

pub fn Staff.price_history(self) -> sql.Rows<PriceHistory> { PriceHistory.rows().read_only() }

pub type StorageRates {}
StorageRates is tables.Shared { name = "storage_rate" }

pub fn storage_rates() -> sql.Rows<StorageRates> { StorageRates.rows().read_only() }
pub fn Manager.storage_rates(self) -> All<StorageRates> { StorageRates.rows() }

pub type Contracts {}

Contracts is tables.Shared {
  name = "contract"
  fixed = ["seller_id"]
}

pub fn User.contracts(self) -> sql.Rows<Contracts> {
  claim if @role is :seller {
    any of_seller<Contracts>(_, id) returned own { id == @seller_id and identical(result, own) }
  }

  rows = Contracts.rows().read_only()
  if @role is :seller { of_seller(rows, @seller_id) } else { rows }
}

pub fn Staff.contracts(self) -> All<Contracts> { Contracts.rows() }
pub fn Manager.contracts(self) -> All<Contracts> { Contracts.rows() }

// The database adds to this whenever a contract is entered or amended.
pub type ContractHistory {}
ContractHistory is tables.Shared { name = "contract_history" }

pub fn Staff.contract_history(self) -> sql.Rows<ContractHistory> {
  ContractHistory.rows().read_only()
}

pub type Loads {}

Loads is tables.Shared {
  name = "load"
  fixed = ["recorded_by", "recorded_at"]
}

pub Loads is row_ids.Table {
  Key = Int
  fn column() -> row_ids.Column { Loads.whole().ids_in("id") }
}

// A seller sees the loads of each farm that they have a share in.
pub fn User.loads(self) -> sql.Rows<Loads> {
  rows = Loads.rows().read_only()
  if @role is not :seller { return rows }
  rows.where("farm_id in (select farm_id from {Shares.rows()} where seller_id = {@seller_id})")
}

pub fn Staff.loads(self) -> All<Loads> { Loads.rows() }

pub type Lines {}
Lines is tables.Shared { name = "line" }

pub fn User.lines(self) -> sql.Rows<Lines> {
  claim if @role is :seller {
    any of_seller<Lines>(_, id) returned own { id == @seller_id and identical(result, own) }
  }

  rows = Lines.rows().read_only()
  if @role is :seller { of_seller(rows, @seller_id) } else { rows }
}

pub fn Staff.lines(self) -> All<Lines> { Lines.rows() }
pub fn Manager.lines(self) -> All<Lines> { Lines.rows() }

pub type Settlements {}
Settlements is tables.Shared { name = "settlement" }

pub fn User.settlements(self) -> sql.Rows<Settlements> {
  claim if @role is :seller {
    any of_seller<Settlements>(_, id) returned own { id == @seller_id and identical(result, own) }
  }

  rows = Settlements.rows().read_only()
  if @role is :seller { of_seller(rows, @seller_id) } else { rows }
}

pub fn Manager.settlements(self) -> All<Settlements> { Settlements.rows() }

// The database adds to this whenever lines are settled.
pub type SettledTickets {}
SettledTickets is tables.Shared { name = "settled_ticket" }

// Whoever sees a settlement sees all of its tickets, even for a load that has left their farm.
pub fn User.settled_tickets(self) -> sql.Rows<SettledTickets> {
  SettledTickets.rows().read_only().where("settlement_id in (select id from {@settlements()})")
}

pub type StorageSales {}

StorageSales is tables.Shared {
  name = "storage_sale"
  fixed = ["seller_id", "bushels", "sold_on", "recorded_by"]
}

pub StorageSales is row_ids.Table {
  Key = Int
  fn column() -> row_ids.Column { StorageSales.whole().ids_in("id") }
}

pub fn User.storage_sales(self) -> sql.Rows<StorageSales> {
  claim if @role is :seller {
    any of_seller<StorageSales>(_, id) returned own { id == @seller_id and identical(result, own) }
  }

  rows = StorageSales.rows().read_only()
  if @role is :seller { of_seller(rows, @seller_id) } else { rows }
}

pub fn Manager.storage_sales(self) -> All<StorageSales> { StorageSales.rows() }

pub type Corrections {}
Corrections is tables.Shared { name = "correction" }

// A seller sees a correction if they shared in the load's farm just before it or just after it.
pub fn User.corrections(self) -> sql.Rows<Corrections> {
  rows = Corrections.rows().read_only()
  if @role is not :seller { return rows }
  rows.where("""
    exists (
      select 1 from {Shares.rows()} where seller_id = {@seller_id}
        and farm_id in ((correction.earlier_reading->>'farm_id')::bigint, correction.later_farm_id))
    """)
}

pub fn Staff.corrections(self) -> All<Corrections> { Corrections.rows() }

// What each of a load's sellers had chosen for their excess when it came in.
pub type LoadChoices {}

LoadChoices is tables.Shared {
  name = "load_choice"
  fixed = ["excess"]
}

pub fn Staff.load_choices(self) -> All<LoadChoices> { LoadChoices.rows() }

// The database adds to this whenever a seller is added, or chooses again.
pub type ChoiceHistory {}
ChoiceHistory is tables.Shared { name = "choice_history" }

pub fn Staff.choice_history(self) -> sql.Rows<ChoiceHistory> { ChoiceHistory.rows().read_only() }
