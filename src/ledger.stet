// The lines that say where each load's bushels went, and what they earned. Lines are only added.
import format
import json { Json }
import sql { Row }
import server/db { Page, Tx }
import server/http
import server/verbs { Verbs }
import ./access { Bearer, Staff, User }
import ./api { Paging }
import ./rules/charging { PerDay }
import ./rules/portions { Destination, Portion, Pricing, cents_for }
import ./rules/selling { Sold }
import ./rules/units { Price, SignedBushels, Usd }

pub fn add_routes(edit router: http.Router<Bearer>) { router.query("GET /lines", list_lines) }

pub type Kind = contract | cash | storage | storage_charge

pub data Entry {
  load_id: Int,
  correction_id: Int?,
  storage_sale_id: Int? = none,
  seller_id: Int,
  kind: Kind,
  contract_id: Int?,
  bushels: SignedBushels,
  price: Price?,
  discount: Price?,
  per_day: PerDay? = none,
  days: Int? = none,
  amount: Usd,
}

pub data Line { id: Int, entry: format.Flat<Entry>, settlement_id: Int? }
pub Line is Json
pub Line is Row

data Filter is http.Query {
  load_id: Int?,
  storage_sale_id: Int?,
  seller_id: Int?,
  contract_id: Int?,
  settlement_id: Int?,
  is_settled: Bool?,
}

fn list_lines(user: User, edit tx: Tx, filter: Filter, paging: Paging) -> Page<Line> {
  var rows = user.lines()
  if filter.load_id is some(id) { rows = rows.where("load_id = {id}") }
  if filter.storage_sale_id is some(id) { rows = rows.where("storage_sale_id = {id}") }
  if filter.seller_id is some(id) { rows = rows.where("seller_id = {id}") }
  if filter.contract_id is some(id) { rows = rows.where("contract_id = {id}") }
  if filter.settlement_id is some(id) { rows = rows.where("settlement_id = {id}") }
  if filter.is_settled is some(wanted) {
    rows = rows.where("(settlement_id is not null) = {wanted}")
  }

  tx.page<Line>(rows, "id", paging.page())
}

pub fn lines_of(edit tx: Tx, user: User, load_id: Int) -> List<Line> {
  tx.all<Line>("select * from {user.lines()} where load_id = {load_id} order by id")
}

spec fn describes(entry: Entry, portion: Portion) -> Bool {
  columns = (entry.kind, entry.contract_id, entry.price, entry.discount)
  entry.seller_id == portion.seller_id
    and entry.bushels == portion.bushels
    and match portion.destination {
      :contract(id, pricing) => columns == (:contract, id, pricing.price, pricing.discount)
      :cash(pricing) => columns == (:cash, none, pricing.price, pricing.discount)
      :storage => columns == (:storage, none, none, none)
    }
}

fn Entry.of(portion: Portion, load_id: Int, correction_id: Int?) -> Entry {
  claim result.load_id == load_id and result.correction_id == correction_id
  claim describes(result, portion) and result.amount.units == cents_for(portion)

  pricing = portion.destination.pricing()
  Entry {
    load_id,
    correction_id,
    seller_id: portion.seller_id,
    kind: match portion.destination {
      :contract(_, _) => :contract
      :cash(_) => :cash
      :storage => :storage
    },
    contract_id: if portion.destination is :contract(id, _) { id } else { none },
    bushels: portion.bushels,
    price: pricing?.price,
    discount: pricing?.discount,
    amount: portion.proceeds(),
  }
}

// Takes a load's corn out of storage, sells it, and charges for it.
pub fn entries_for(sold: Sold, seller_id: Int, storage_sale_id: Int) -> List<Entry> {
  claim every entry in result {
    entry.load_id == sold.taken.load.load_id and entry.storage_sale_id == storage_sale_id
  }

  claim result.sum(entry => entry.bushels.units)
    == sold.portions.sum(portion => portion.bushels.units) - sold.taken.bushels.units
  claim result.sum(entry => entry.amount.units)
    == sold.portions.sum(cents_for) - (sold.charge?.amount else 0).units

  load_id = sold.taken.load.load_id
  withdrawal = Portion { seller_id, destination: :storage, bushels: -sold.taken.bushels }
  var entries = ([withdrawal] + sold.portions).map(portion => Entry {
    ..Entry.of(portion, load_id, none),
    storage_sale_id,
  })

  if sold.charge is some(charge) {
    entries.push(Entry {
      ..entries[0],
      kind: :storage_charge,
      bushels: 0,
      per_day: charge.per_day,
      days: charge.days,
      amount: -charge.amount,
    })
  }

  entries
}

pub fn Entry.reversal(self) -> Entry { Entry { ..self, bushels: -@bushels, amount: -@amount } }

pub fn Entry.portion(self) -> Portion {
  claim describes(self, result)

  destination: Destination = match (@kind, @contract_id, @price, @discount) {
    (:contract, some(id), some(price), some(discount)) => :contract(id, Pricing { price, discount })
    (:cash, none, some(price), some(discount)) => :cash(Pricing { price, discount })
    (:storage, none, none, none) => :storage
    else => panic("the table's checks tie a line's columns to its kind")
  }

  Portion { seller_id: @seller_id, destination, bushels: @bushels }
}

pub fn add_portions(
  edit tx: Tx,
  staff: Staff,
  load_id: Int,
  new: [Portion],
  correction_id: Int? = none,
) {
  add_entries(edit tx, staff, new.map(portion => Entry.of(portion, load_id, correction_id)))
}

// Adds a line for each entry, and counts it toward its contract.
pub fn add_entries(edit tx: Tx, staff: Staff, entries: [Entry]) {
  _ = tx.insert_all(staff.lines(), entries)

  var delivered = Map<Int, SignedBushels>()
  for entry in entries {
    if entry.contract_id is some(id) { delivered.get_or_insert(id, 0) += entry.bushels }
  }

  for id, bushels in delivered {
    tx.must_change(
      "update {staff.contracts()} set delivered = delivered + {bushels} where id = {id}"
    )
  }
}
