// Who is calling, and which rows they may reach. A statement can only take a table from one of the
// functions here, and each of those asks for the kind of caller who may have it.

import json { Json }
import keys
import sql { Row }
import server/auth
import server/db { Tx }
import server/http { SignedIn }
import server/row_ids
import server/tables
import server/verbs

// ## Callers

// In order of rank, since the library knows a role by its number.
pub type Role = seller | operator | manager
pub Role is Json
pub Role is Row

// The first migration adds this account, which is a manager's.
const admin_id: Str = "1"

data Account is Row { id: Int, role: Role, seller_id: Int? }

// The admin's token is a setting. Every other is stored, as its hash.
pub fn sign_in(request: http.SignInRequest, admin_token: keys.Key) -> auth.SignIn<Text> {
  proof = auth.verify_key("ADMIN_TOKEN", request.bearer(), admin_token) catch e {
    return auth.key_unavailable(e)
  }

  if proof is not none {
    return auth.by_proof_lookup(proof, _ => :found(copy admin_id, Int(Role.manager)))
  }

  auth.by_hash(request.bearer(), hash => {
    owner = Accounts.whole().find_by_token<Account>("token_hash", hash) else return :unknown
    :found("{owner.id}", Int(owner.role))
  })
}

// Anyone who has an account.
pub check User { pub id: Int, pub role: Role, seller_id: Int? }

fn user_of(edit tx: Tx, by: SignedIn<Text>) -> User {
  id = by.id.to_int() else panic("sign_in gives an account's id")
  account = tx.find<Account>(Accounts.rows(), id) else panic("no account is ever deleted")
  User { id, role: account.role, seller_id: account.seller_id }
}

pub User is verbs.Caller<Text> {
  checks = ["account"]
  fn admit(take by: SignedIn<Text>, _given: (), edit tx: Tx) -> User { user_of(edit tx, by) }
}

// A scale operator or a manager. The library admits one by the role's number, and the `where` is a
// second check at run time, in case that number is ever wrong.
pub check Staff { pub user: User } where user.role is not :seller

pub Staff is verbs.Caller<Text> {
  checks = ["staff"]
  role = Int(Role.operator)
  fn admit(take by: SignedIn<Text>, _given: (), edit tx: Tx) -> Staff {
    Staff { user: user_of(edit tx, by) }
  }
}

pub check Manager { pub user: User } where user.role is :manager

pub Manager is verbs.Caller<Text> {
  checks = ["staff", "manager"]
  role = Int(Role.manager)
  fn admit(take by: SignedIn<Text>, _given: (), edit tx: Tx) -> Manager {
    Manager { user: user_of(edit tx, by) }
  }
}

// ## Tables
// Staff see every seller's rows, and a seller only their own.

// All of a table's rows, to read or write.
pub type All<T> = sql.Writable<T, sql.Everyone>

fn of_seller<T: sql.Named>(rows: sql.Rows<T>, id: Int?) -> sql.Rows<T> {
  rows.where("seller_id = {id}")
}

pub type Accounts {}

Accounts is tables.Shared {
  name = "account"
  fixed = ["role"]
}

pub fn Manager.accounts(self) -> All<Accounts> { Accounts.rows() }

pub type Sellers {}
Sellers is tables.Shared { name = "seller" }

pub fn User.sellers(self) -> All<Sellers> {
  if @role is :seller { Sellers.rows().where("id = {@seller_id}") } else { Sellers.rows() }
}

pub type Farms {}

Farms is tables.Shared {
  name = "farm"
  fixed = ["tenant_id"]
}

pub fn Staff.farms(self) -> sql.Rows<Farms> { Farms.rows().read_only() }
pub fn Manager.farms(self) -> All<Farms> { Farms.rows() }

pub type Shares {}

Shares is tables.Shared {
  name = "farm_share"
  fixed = ["farm_id", "seller_id", "percent"]
}

pub fn Staff.shares(self) -> sql.Rows<Shares> { Shares.rows().read_only() }
pub fn Manager.shares(self) -> All<Shares> { Shares.rows() }

// Everyone may read what the elevator has posted.
pub type PostedTables {}
PostedTables is tables.Shared { name = "posted_tables" }

pub fn posted_tables() -> sql.Rows<PostedTables> { PostedTables.rows().read_only() }
pub fn Manager.posted_tables(self) -> All<PostedTables> { PostedTables.rows() }

pub type CashPrices {}
CashPrices is tables.Shared { name = "cash_price" }

pub fn cash_prices() -> sql.Rows<CashPrices> { CashPrices.rows().read_only() }
pub fn Manager.cash_prices(self) -> All<CashPrices> { CashPrices.rows() }

pub type Contracts {}

Contracts is tables.Shared {
  name = "contract"
  fixed = ["seller_id"]
}

pub fn User.contracts(self) -> sql.Rows<Contracts> {
  claim if @role is :seller {
    any of_seller<Contracts>(_, id) returned own { id == @seller_id and identical(result, own) }
  }

  rows = Contracts.rows().read_only()
  if @role is :seller { of_seller(rows, @seller_id) } else { rows }
}

pub fn Staff.contracts(self) -> All<Contracts> { Contracts.rows() }
pub fn Manager.contracts(self) -> All<Contracts> { Contracts.rows() }

pub type Loads {}

Loads is tables.Shared {
  name = "load"
  fixed = ["ticket", "recorded_by", "recorded_at"]
}

pub Loads is row_ids.Table {
  Key = Int
  fn column() -> row_ids.Column { Loads.whole().ids_in("id") }
}

// A seller sees the loads of each farm that they have a share in.
pub fn User.loads(self) -> sql.Rows<Loads> {
  rows = Loads.rows().read_only()
  if @role is not :seller { return rows }
  rows.where("farm_id in (select farm_id from {Shares.rows()} where seller_id = {@seller_id})")
}

pub fn Staff.loads(self) -> All<Loads> { Loads.rows() }

pub type Lines {}
Lines is tables.Shared { name = "line" }

pub fn User.lines(self) -> sql.Rows<Lines> {
  claim if @role is :seller {
    any of_seller<Lines>(_, id) returned own { id == @seller_id and identical(result, own) }
  }

  rows = Lines.rows().read_only()
  if @role is :seller { of_seller(rows, @seller_id) } else { rows }
}

pub fn Staff.lines(self) -> All<Lines> { Lines.rows() }
pub fn Manager.lines(self) -> All<Lines> { Lines.rows() }

pub type Settlements {}
Settlements is tables.Shared { name = "settlement" }

pub fn User.settlements(self) -> sql.Rows<Settlements> {
  claim if @role is :seller {
    any of_seller<Settlements>(_, id) returned own { id == @seller_id and identical(result, own) }
  }

  rows = Settlements.rows().read_only()
  if @role is :seller { of_seller(rows, @seller_id) } else { rows }
}

pub fn Manager.settlements(self) -> All<Settlements> { Settlements.rows() }

pub type Corrections {}
Corrections is tables.Shared { name = "correction" }

pub fn User.corrections(self) -> sql.Rows<Corrections> {
  Corrections.rows().read_only().where("load_id in (select id from {@loads()})")
}

pub fn Staff.corrections(self) -> All<Corrections> { Corrections.rows() }

// What each seller had chosen for their excess when a load came in.
pub type LoadChoices {}

LoadChoices is tables.Shared {
  name = "load_choice"
  fixed = ["excess"]
}

pub fn Staff.load_choices(self) -> All<LoadChoices> { LoadChoices.rows() }
