// Sends the database writes that no route should, to see that it refuses them by itself.
import keys
import sql
import tasks
import server/db { Db }
import server/scenarios
import server/test_db
import ./rules/units { Price, SignedBushels, Usd }
import ./scene {
  Truck, amend, ann, bo, correct, deliver, first_load_id, lighter, lines, manager, new_contract,
  new_farm, new_seller, october, october_truck, sell, set_cash_price, settle, settled_lines,
  void_storage_sale, winter, with_harvest, with_storage,
}

with scenarios
with Keys, keys.KeyChecks = scene.test_keys()

// Sends the statements in one transaction, and returns what the database said.
fn outcome(statements: [sql.Statement]) -> Text {
  with db.Pool = db.new_pool(), Db = test_db.of_scene() {
    db.transaction(tx => {
      for statement in statements { tx.execute(statement) }
    }) catch e {
      return "{e.detail()}"
    }
  }

  "saved"
}

fn expect_refused(rule: Str, take statement: sql.Statement) {
  expect outcome([statement]).contains(rule)
}

test "the database itself refuses a write that breaks a rule" {
  with_harvest(() => {
    _ = new_contract(ann, 1000, 4.5, winter)
    _ = new_contract(bo, 1000, 4.5, winter)
    _ = deliver(Truck {})
    _ = settle(ann)
    _ = deliver(Truck { ticket: "T2" })

    expect_refused("recorded_once", "update load set ticket = 't1' where id = 2")
    expect_refused("portions_add_up", "update load set bushels = bushels + 0.01")
    expect_refused("fills_own_contract", "update line set contract_id = 1 where seller_id = 2")
    expect_refused("never_overfilled", "update contract set bushels = 500")
    expect_refused("deliveries_add_up", "update contract set delivered = 0")
    expect_refused("shares_add_up", "update farm_share set percent = 60")
    expect_refused("amount_follows_price", "update line set price = 5 where id = 1")
    expect_refused("amount_follows_price", "update line set amount = 1 where id = 2")
    expect_refused(
      "line_changes_only_by_settling",
      "update line set price = price + 1, discount = 1 where id = 1",
    )
    expect_refused(
      "line_changes_only_by_settling",
      "update line set price = 5, amount = 5 * bushels where id = 2",
    )
    expect_refused("settlement_adds_up", "update line set settlement_id = 1 where id = 3")
    expect_refused("settlement_is_final", "update settlement set sold_bushels = 1")
    expect_refused("admin_has_no_stored_token", "update account set token_hash = 'x'")
  })
}

test "no line or settlement can be deleted, and no line can be paid again" {
  with_harvest(() => {
    // With the whole load gone, every sum would still be right.
    _ = deliver(Truck {})
    expect outcome(["delete from line", "delete from load_choice", "delete from load"])
      .contains("line_is_kept")

    _ = settle(ann)
    expect_refused("pays_own_seller", "delete from settlement")
    expect outcome([
      "delete from line",
      "delete from settlement",
      "delete from load_choice",
      "delete from load",
    ]).contains("line_is_kept")
    expect outcome(["update line set settlement_id = null where id = 1", "delete from settlement"])
      .contains("line_changes_only_by_settling")

    // A table that a rule reads can't be truncated at all, so that error names no rule.
    expect outcome(["truncate load, settlement cascade"]) == "it failed"
    expect settled_lines(1) == ["Ann cash 600.00 $2400.00"]
  })
}

test "a settlement keeps each of its tickets once, and none can be changed or deleted" {
  with_harvest(() => {
    _ = new_contract(ann, 100, 4.5, winter)
    _ = deliver(Truck {})
    _ = settle(ann)
    _ = correct(1, lighter)
    _ = settle(bo)
    expect test_db.rows("select settlement_id, ticket, tare_pounds from settled_ticket order by 1")
      == [["1", "T1", "24000"], ["2", "T1", "29600"]]

    expect_refused("settled_ticket_is_final", "update settled_ticket set tare_pounds = 29600")
    expect_refused("settled_ticket_is_kept", "delete from settled_ticket")
  })
}

fn forge_settlement(sold: SignedBushels, stored: SignedBushels) -> Text {
  outcome([
    """
      insert into settlement (
        id, seller_id, line_count, sold_bushels, stored_bushels, amount, settled_by)
      values (1, {bo}, 2, {sold}, {stored}, 450, 1)
      """,
    "update line set settlement_id = 1 where seller_id = {bo}",
  ])
}

test "a settlement's bushels have to be those of its lines" {
  with_harvest(() => {
    _ = new_contract(bo, 100, 4.5, winter)
    _ = deliver(Truck {})
    expect forge_settlement(100, 0).contains("settled_bushels_add_up")
    expect forge_settlement(0, 300).contains("settled_bushels_add_up")
    expect forge_settlement(300, 100).contains("settled_bushels_add_up")
    expect forge_settlement(100, 300) == "saved"
  })
}

test "a settlement's charges have to be those of its lines" {
  with_storage(() => {
    october_truck()
    _ = sell(ann, 1000)
    for charges in [0, -100, 100] {
      expect outcome([
        """
          insert into settlement (
            id, seller_id, line_count, sold_bushels, stored_bushels, storage_charges, amount,
            settled_by)
          values (1, {ann}, 4, 1000, 0, {charges}::int, 4300, 1)
          """,
        "update line set settlement_id = 1",
      ]).contains(if charges == 100 { "saved" } else { "settled_charges_add_up" })
    }
  })
}

data Forged {
  seller_id: Int,
  kind: Text,
  contract_id: Int? = none,
  bushels: SignedBushels,
  price: Price? = none,
  discount: Price? = none,
  amount: Usd = 0,
  per_day: Price? = none,
  days: Int? = none,
}

fn stored(seller_id: Int, bushels: SignedBushels) -> Forged {
  Forged { seller_id, kind: "storage", bushels }
}

fn cash(seller_id: Int, bushels: SignedBushels, price: Price = 4, discount: Price = 0) -> Forged {
  amount = Usd.units(bushels.units).mul(price - discount, :half_up)
    else panic("a test's numbers are small")
  Forged { seller_id, kind: "cash", bushels, price, discount, amount }
}

fn on_contract(id: Int, seller_id: Int, bushels: SignedBushels, price: Price = 4.5) -> Forged {
  Forged { ..cash(seller_id, bushels, price), kind: "contract", contract_id: id }
}

const forged_load = 99

fn inserts_for(
  lines: [Forged],
  load_id: Int = forged_load,
  sale_id: Int? = none,
) -> List<sql.Statement> {
  var statements = List<sql.Statement>()
  for line in lines {
    statements.push("""
      insert into line (
        load_id, seller_id, kind, contract_id, bushels, price, discount, amount,
        storage_sale_id, per_day, days)
      values (
        {load_id}, {line.seller_id}, {line.kind}, {line.contract_id}, {line.bushels},
        {line.price}, {line.discount}, {line.amount}, {sale_id}, {line.per_day}, {line.days})
      """)
    statements.push(
      "update contract set delivered = delivered + {line.bushels} where id = {line.contract_id}"
    )
  }

  statements
}

// Tries to save 1,000 dry bushels from Ann and Bo's farm on March 1, with these lines.
fn forge_load(lines: [Forged]) -> Text {
  load: List<sql.Statement> = [
    """
      insert into load (
        id, ticket, farm_id, delivered_on, gross_pounds, tare_pounds, moisture, damage,
        bushels, discount, recorded_by)
      values ({forged_load}, 'forged', 1, '2027-03-01', 56000, 0, 15, 0, 1000, 0, 1)
      """,
    "insert into load_choice select {forged_load}, id, excess from seller",
  ]
  outcome(load + inserts_for(lines))
}

test "one seller's bushels can't be saved as another's" {
  with_harvest(() => {
    id = new_contract(ann, 5000, 4.5, winter)
    cy = new_seller("Cy")
    rule = "sellers_get_their_shares"
    expect forge_load([on_contract(id, ann, 1000)]).contains(rule)
    expect forge_load([on_contract(id, ann, 600.01), stored(bo, 399.99)]).contains(rule)
    expect forge_load([on_contract(id, ann, 600), stored(cy, 400)]).contains(rule)
    expect forge_load([on_contract(id, ann, 600), stored(bo, 400)]) == "saved"

    _ = new_farm(ann, cy, 40)
    expect_refused(rule, "update load set farm_id = 2")
    expect_refused("share_is_final", "update farm_share set percent = 50")
    expect outcome([
      "delete from farm_share where farm_id = 1 and seller_id = {bo}",
      "insert into farm_share values (1, {cy}, 40)",
    ]).contains("share_is_kept")
  })
}

test "a line's amount has to follow from its bushels and price" {
  with_harvest(() => {
    (anns, bos) = (cash(ann, 600), stored(bo, 400))
    expect forge_load([Forged { ..anns, amount: 2400.01 }, bos]).contains("amount_follows_price")
    expect forge_load([anns, Forged { ..bos, amount: 0.01 }]).contains("amount_follows_price")
    expect forge_load([cash(ann, 600, discount: 5), bos]).contains("discount_within_price")
    expect forge_load([Forged { ..anns, kind: "gift" }, bos]).contains("known_kind")
    expect forge_load([anns, bos]) == "saved"
  })
}

test "a line can't pass over an eligible contract that has room" {
  with_harvest(() => {
    late = new_contract(ann, 1000, 4.5, winter)
    early = new_contract(ann, 100, 4.5, winter.until("2027-03-01"))
    tied = new_contract(ann, 1000, 4.5, winter)
    (first, bos) = (on_contract(early, ann, 100), stored(bo, 400))
    rule = "deadline_order"
    expect forge_load([cash(ann, 600), bos]).contains(rule)
    expect forge_load([on_contract(late, ann, 600), bos]).contains(rule)
    expect forge_load([on_contract(early, ann, 99.99), on_contract(late, ann, 500.01), bos])
      .contains(rule)
    expect forge_load([first, on_contract(tied, ann, 500), bos]).contains(rule)
    expect forge_load([first, on_contract(late, ann, 500), bos]) == "saved"
  })
}

test "a line can't go on a contract outside its period" {
  with_harvest(() => {
    closed = new_contract(ann, 1000, 4.5, winter.until("2027-02-28"))
    unopened = new_contract(ann, 1000, 4.5, winter)
    amend(unopened, "'opens_on': '2027-03-02'")
    bos = stored(bo, 400)
    expect forge_load([on_contract(closed, ann, 600), bos]).contains("contract_is_open")
    expect forge_load([on_contract(unopened, ann, 600), bos]).contains("contract_is_open")
    expect forge_load([cash(ann, 600), bos]) == "saved"
  })
}

test "a line has to follow its seller's choice, the price on record and its load's discount" {
  with_harvest(() => {
    id = new_contract(ann, 100, 4.5, winter)
    set_cash_price("2027-01-01", 3)
    set_cash_price("2027-03-02", 5)
    (filled, anns, bos) = (on_contract(id, ann, 100), cash(ann, 500), stored(bo, 400))
    expect forge_load([filled, anns, cash(bo, 400)]).contains("excess_goes_where_chosen")
    expect forge_load([filled, stored(ann, 500), bos]).contains("excess_goes_where_chosen")
    expect forge_load([on_contract(id, ann, 100, 4), anns, bos]).contains("sold_at_agreed_price")
    expect forge_load([filled, cash(ann, 500, 3), bos]).contains("sold_at_agreed_price")
    expect forge_load([filled, cash(ann, 500, 5), bos]).contains("sold_at_agreed_price")
    expect forge_load([filled, cash(ann, 500, discount: 0.1), bos])
      .contains("carries_loads_discount")
    expect forge_load([filled, anns, bos]) == "saved"
  })
}

test "a line that takes bushels back has to reverse one that stands" {
  with_harvest(() => {
    (sold, back, rule) = (cash(ann, 600), cash(ann, -600), "reverses_a_whole_line")
    expect forge_load([sold, stored(bo, 400)]) == "saved"
    expect outcome(inserts_for([cash(ann, -600, 5), sold])).contains(rule)
    expect outcome(inserts_for([cash(ann, -100), cash(ann, 50), cash(ann, 50)])).contains(rule)
    expect outcome(inserts_for([back, back, cash(ann, 1200)])).contains(rule)
    expect outcome(inserts_for([back, sold])) == "saved"
  })
}

test "a further line has to follow the contracts as its load saw them" {
  with_harvest(() => {
    first = new_contract(ann, 1000, 4.5, winter.until("2027-03-15"))
    second = new_contract(ann, 1000, 4.5, winter)
    (sold, back) = (on_contract(first, ann, 600), on_contract(first, ann, -600))
    expect forge_load([sold, stored(bo, 400)]) == "saved"

    amend(first, "'price': 5, 'opens_on': '2027-04-01', 'deadline': '2027-04-30'")
    since = new_contract(ann, 1000, 4.5, winter.until("2027-03-01"))
    for (line, rule) in [
      (on_contract(since, ann, 600), "contract_was_entered"),
      (on_contract(first, ann, 600, 5), "sold_at_agreed_price"),
      (on_contract(second, ann, 600), "deadline_order"),
      (cash(ann, 600), "deadline_order"),
    ] {
      expect outcome(inserts_for([back, line])).contains(rule)
    }

    expect outcome(inserts_for([back, sold])) == "saved"
  })
}

test "a further line has to be at the cash price that its load saw" {
  with_harvest(() => {
    (sold, back) = (cash(ann, 600), cash(ann, -600))
    expect forge_load([sold, stored(bo, 400)]) == "saved"

    set_cash_price(each("2027-02-01", "2027-03-01"), 5)
    expect outcome(inserts_for([back, cash(ann, 600, 5)])).contains("sold_at_agreed_price")
    expect outcome(inserts_for([back, sold])) == "saved"
  })
}

fn extend_slowly(id: Int) {
  with db.Pool = db.new_pool(), Db = test_db.of_scene() {
    db.transaction(tx => {
      tx.execute("update contract set deadline = '2027-03-31' where id = {id}")

      // A transaction can't sleep, so these round trips keep it open while other requests finish.
      for _ in 0..200 { _ = tx.one<Int>("select 1") }
    })
  }
}

test "an amendment that's slow to commit can't turn up behind a load that didn't see it" {
  with_harvest(() => {
    anns = new_contract(ann, 100, 3, winter.until("2027-02-28"))
    cys = new_contract(new_seller("Cy"), 100, 3, winter.until("2027-02-28"))
    _ = tasks.map_index(2, i => {
      if i == 0 { return extend_slowly(anns) }
      amend(cys, "'price': 5")
      expect deliver(Truck {}).status() == 201
    })

    load_id = first_load_id()
    recorded = lines(manager().get("/loads/{load_id}"))
    expect lines(correct(load_id, "'damage': 1")) == recorded
  })
}

fn charge(amount: Usd, days: Int = 10) -> Forged {
  Forged { seller_id: ann, kind: "storage_charge", bushels: 0, amount, per_day: 0.002, days }
}

// Tries to save a sale of Ann's corn from load 1, with these lines.
fn forge_sale(bushels: SignedBushels, lines: [Forged], day: Str = "2026-10-25") -> Text {
  sale: List<sql.Statement> = [
    "insert into storage_sale values (99, {ann}, {bushels}, {day}::text::date, 1)",
  ]
  outcome(sale + inserts_for(lines, 1, 99))
}

test "a sale has to take what it says, from corn that its seller had stored" {
  with_storage(() => {
    october_truck(farm_id: new_farm(ann, bo, 40))
    (all, day) = ([stored(ann, -600), cash(ann, 600)], "2026-10-05")
    expect forge_sale(600.01, [stored(ann, -600.01), cash(ann, 600.01)], day)
      .contains("never_oversold")
    expect forge_sale(400, [stored(bo, -400), cash(bo, 400)], day).contains("sells_own_corn")
    expect forge_sale(500, all, day).contains("sale_adds_up")
    expect forge_sale(600, [], day).contains("sale_adds_up")
    expect forge_sale(600, [stored(ann, -600), cash(ann, 601)], day).contains("portions_add_up")
    expect forge_sale(600, all, "2026-10-04").contains("sold_after_delivery")
    expect forge_sale(600, all, day) == "saved"
  })
}

test "a sale has to follow the contracts, the cash price and the rate" {
  with_storage(() => {
    october_truck()
    closed = new_contract(ann, 50, 4.5, october.until("2026-10-24"))
    late = new_contract(ann, 50, 4.5, october)
    early = new_contract(ann, 50, 4.5, october.until("2026-10-25"))
    (first, second, fee) = (on_contract(early, ann, 50), on_contract(late, ann, 50), charge(-3))
    rest = cash(ann, 50)
    forgeries: List<(List<Forged>, Text)> = [
      ([first, cash(ann, 100), fee], "deadline_order"),
      ([on_contract(early, ann, 49), second, cash(ann, 51), fee], "deadline_order"),
      ([first, second, on_contract(closed, ann, 50), fee], "contract_is_open"),
      ([first, on_contract(late, ann, 50, 4), rest, fee], "sold_at_agreed_price"),
      ([first, second, cash(ann, 50, 4.4), fee], "sold_at_agreed_price"),
      ([first, second, cash(ann, 50, discount: 0.1), fee], "carries_loads_discount"),
      ([first, second, rest], "charge_follows_rate"),
      ([first, second, rest, fee, fee], "charge_follows_rate"),
      ([first, second, rest, charge(-3.01)], "charge_follows_rate"),
      ([first, second, rest, charge(-3, days: 20)], "charge_follows_rate"),
      ([first, second, rest, fee], "saved"),
    ]
    for (lines, rule) in forgeries {
      expect forge_sale(150, [stored(ann, -150)] + lines).contains(rule)
    }
  })
}

test "nothing but a whole void changes a sale" {
  with_storage(() => {
    october_truck()
    _ = sell(ann, 600, "2026-10-25")
    voiding: List<sql.Statement> = [
      "update storage_sale set is_void = true, reason = 'forged', voided_by = 1",
    ]
    (back, refund) = (stored(ann, 600), charge(12))

    expect_refused("sale_changes_only_by_voiding", "update storage_sale set sold_on = '2026-10-26'")
    expect_refused("line_keeps_its_sale", "update line set days = 9 where days = 10")
    expect_refused("sold_load_keeps_its_terms", "update load set discount = 0.1")
    expect_refused("sold_load_keeps_its_terms", "update load set delivered_on = '2026-10-06'")
    expect outcome(inserts_for([charge(-1)], 1)).contains("charge_has_its_terms")
    expect outcome(inserts_for([cash(ann, -600), back], 1)).contains("reverses_a_whole_line")
    expect outcome(inserts_for([cash(ann, -600), cash(ann, 600)], 1, 1)).contains("sale_only_takes")
    expect outcome(
      inserts_for([stored(ann, -1000), stored(ann, 599)], 1) + ["update load set bushels = 599"]
    ).contains("never_oversold")

    expect outcome(voiding).contains("sale_adds_up")
    expect outcome(voiding + inserts_for([back, cash(ann, -600)], 1, 1))
      .contains("void_reverses_each_line")
    expect outcome(voiding + inserts_for([back, cash(ann, -600, 3), refund], 1, 1))
      .contains("void_reverses_each_line")
    expect void_storage_sale(1).status() == 200
    expect_refused("sale_changes_only_by_voiding", "update storage_sale set reason = 'other'")
  })
}

test "a correction can't store unsold corn while a contract has room" {
  with_storage(() => {
    id = new_contract(ann, 100, 4.5, october)
    october_truck()
    _ = sell(ann, 600, "2026-10-05")
    amend(id, "'bushels': 1000")
    (back, filled) = (stored(ann, -900), on_contract(id, ann, 299.99))
    expect outcome(inserts_for([back, filled, stored(ann, 600.01)], 1)).contains("deadline_order")
    expect outcome(inserts_for([back, on_contract(id, ann, 300), stored(ann, 600)], 1)) == "saved"
  })
}
