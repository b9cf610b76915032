// A manager sells a seller's stored corn. That adds lines to each load that the corn came from.
import error
import format { Flat }
import json { Json }
import sql { Row }
import time { Date }
import server/db { Page, Tx }
import server/http { Created }
import server/row
import server/row_ids { Id }
import server/verbs { Verbs }
import ./access { Bearer, Manager, StorageSales, User }
import ./api { BySeller, Paging, Voiding }
import ./calendar
import ./ledger { Line }
import ./rules/filling { OpenContract }
import ./rules/portions { Market, NoCashPrice }
import ./rules/selling { NotEnoughStored, Stored, Wanted }
import ./rules/units { SignedBushels, Usd }
import ./sellers
import ./standing

pub fn add_routes(edit router: http.Router<Bearer>) {
  router.query("GET /storage-sales", list_sales)

  // One sale can have lines for every load that a seller has stored.
  router.with(http.Options { cpu: 10s }, group => {
    group.query("GET /storage-sales/:id", show_sale)
    group.change("POST /storage-sales", add_sale)
    group.change("POST /storage-sales/:id/void", void_sale)
  })
}

data StorageSale is Json, Row {
  id: Id<StorageSales>,
  seller_id: Int,
  bushels: SignedBushels,
  sold_on: Date,
  is_void: Bool,
  reason: Text?,
  amount: Usd,
}

fn sales_with_amounts(user: User) -> sql.Rows<StorageSale> {
  """
    select storage_sale.*, (
      select coalesce(sum(line.amount), 0) from {user.lines()}
      where line.storage_sale_id = storage_sale.id
    ) as amount
    from {user.storage_sales()}
    """
}

fn list_sales(user: User, edit tx: Tx, filter: BySeller, paging: Paging) -> Page<StorageSale> {
  var rows = sales_with_amounts(user)
  if filter.seller_id is some(seller_id) { rows = rows.where("seller_id = {seller_id}") }
  tx.page<StorageSale>(rows, "id", paging.page())
}

data SaleView is Json { sale: Flat<StorageSale>, lines: List<Line> }

fn show_sale(user: User, edit tx: Tx, id: Int) -> SaleView {
  SaleView {
    sale: Flat(error.found(tx.find<StorageSale>(sales_with_amounts(user), id))),
    lines: tx.all<Line>("select * from {user.lines()} where storage_sale_id = {id} order by id"),
  }
}

data NewSale is Json { seller_id: Int, bushels: Wanted, sold_on: Date }

fn add_sale(manager: Manager, edit tx: Tx, new: NewSale) -> Created<SaleView> {
  NewSale { seller_id, bushels, sold_on } = new
  error.check(sold_on <= calendar.today(), "A sale can't be dated after today.")
  sellers.check_exists(edit tx, manager, seller_id)

  stored = stored_loads(edit tx, manager, seller_id)
  taken = selling.take_oldest(stored, sold_on, bushels) catch NotEnoughStored(_) {
    fail error.conflict("That seller has too little corn stored.", code: "not_enough_stored")
  }

  contracts = tx.all<OpenContract>("""
    select * from {manager.contracts()}
    where seller_id = {seller_id} and remaining > 0 and deadline >= {sold_on}
    """)
  market = Market { day: sold_on, contracts, cash_price: standing.cash_price_on(edit tx, sold_on) }
  sold = selling.sell(taken, seller_id, market) catch NoCashPrice(_) {
    fail standing.no_cash_price()
  }

  id = row.required(tx.execute_one<Int>("""
    insert into {manager.storage_sales()} (seller_id, bushels, sold_on, recorded_by)
    values ({seller_id}, {bushels}, {sold_on}, {manager.user.id}) returning id
    """))
  entries = sold.flat_map(each => ledger.entries_for(each, seller_id, id))
  ledger.add_entries(edit tx, manager.staff(), entries)
  Created(show_sale(manager.user, edit tx, id))
}

// Each load gets the rate that `standing.storage_rate_on` would give for its day, but in one query
// for them all. A load that came in before any rate is kept for nothing.
fn stored_loads(edit tx: Tx, manager: Manager, seller_id: Int) -> List<Stored> {
  tx.all<Stored>("""
    select load_id, delivered_on, discount, stored.bushels,
      coalesce(per_day, 0) as per_day, coalesce(free_days, 0) as free_days
    from (
      select load_id, sum(bushels) as bushels from {manager.lines()}
      where seller_id = {seller_id} and kind = 'storage' group by load_id having sum(bushels) > 0
    ) stored
    join {manager.user.loads()} on load.id = load_id
    left join lateral (
      select per_day, free_days from {access.storage_rates()} where starts_on <= load.delivered_on
      order by starts_on desc limit 1
    ) rate on true
    """)
}

fn void_sale(manager: Manager, edit tx: Tx, id: Int, voiding: Voiding) -> SaleView {
  made = show_sale(manager.user, edit tx, id)
  if made.sale.value.is_void { fail error.conflict("That sale is void.", code: "sale_void") }

  tx.must_change("""
    update {manager.storage_sales()}
    set is_void = true, reason = {voiding.reason}, voided_by = {manager.user.id} where id = {id}
    """)
  ledger.add_entries(edit tx, manager.staff(), made.lines.map(line => line.entry.value.reversal()))
  show_sale(manager.user, edit tx, id)
}
