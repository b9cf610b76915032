import keys
import sql
import tasks
import server/db { Db }
import server/scenarios { Reply }
import server/test_db
import ./scene {
  Truck, add_operator, amend, ann, as_seller, bo, body, december, deliver, in_storage, lines,
  manager, new_contract, new_farm, october, october_truck, remaining, sell, set_cash_price,
  set_storage_rate, settle, totals, void_storage_sale, with_october, with_storage,
}

with scenarios
with Keys, keys.KeyChecks = scene.test_keys()

// Ann stores 1,000 dry bushels from October 15, and then 930 wet ones from October 5.
fn store_dry_and_wet() {
  expect deliver(Truck { day: "2026-10-15" }).status() == 201
  october_truck("T2", moisture: 18)
}

test "a sale takes the oldest corn, with each load's own discount and charge" {
  with_storage(() => {
    store_dry_and_wet()
    sale = sell(ann, 1200)
    expect sale.status() == 201
      and sale.body.starts_with(
        `{"id":1,"seller_id":1,"bushels":1200.00,"sold_on":"2026-12-04","is_void":false,"amount":4979.40,`
      )
    expect lines(sale) == [
      "Ann storage -930.00 $0.00",
      "Ann cash 930.00 $3906.00",
      "Ann storage_charge 0.00 $-93.00",
      "Ann storage -270.00 $0.00",
      "Ann cash 270.00 $1188.00",
      "Ann storage_charge 0.00 $-21.60",
    ]
    expect ["load_id", "storage_sale_id", "per_day", "days"].map(
      name => sale.json_at("lines.2.{name}")
    ) == ["2", "1", "0.0020", "50"]
    expect sale.int_at("lines.5.load_id") == 1 and sale.int_at("lines.5.days") == 40
    expect manager().get("/storage-sales/1").body == sale.body
    expect manager().get("/sellers/{ann}/balance").body
      == `{"stored_bushels":730.00,"unsettled_amount":4979.40}`
    expect totals(settle(ann)) == "1200.00 730.00 114.60 4979.40"

    expect sell(ann, 730.01).text_at("code") == "not_enough_stored"
    expect sell(ann, 730).status() == 201 and in_storage(ann) == "0.00"
  })
}

test "voiding a settled sale reverses each line once, and stores the corn again" {
  with_storage(() => {
    store_dry_and_wet()
    _ = sell(ann, 1200)
    first = settle(ann)

    // Neither of these changes what's taken back.
    set_cash_price("2026-12-01", 9)
    set_storage_rate("2026-10-01", 0.5, 10)

    voided = void_storage_sale(1)
    expect voided.status() == 200 and voided.text_at("reason") == "wrong seller"
    expect ["is_void", "bushels", "amount", "lines.8.per_day", "lines.8.days"].map(
      name => voided.json_at(name)
    ) == ["true", "1200.00", "0.00", "0.0020", "50"]
    expect lines(voided)[6..] == [
      "Ann storage 930.00 $0.00",
      "Ann cash -930.00 $-3906.00",
      "Ann storage_charge 0.00 $93.00",
      "Ann storage 270.00 $0.00",
      "Ann cash -270.00 $-1188.00",
      "Ann storage_charge 0.00 $21.60",
    ]
    expect void_storage_sale(1).text_at("code") == "sale_void"
      and void_storage_sale(2).status() == 404
    expect as_seller(ann).get("/storage-sales/1").body == voided.body

    expect in_storage(ann) == "1930.00" and manager().get("/settlements/1").body == first.body
    expect totals(settle(ann)) == "-1200.00 1200.00 -114.60 -4979.40"
    expect sell(ann, 931, "2026-10-14").text_at("code") == "not_enough_stored"
    expect lines(sell(ann, 100, "2026-10-15"))
      == ["Ann storage -100.00 $0.00", "Ann cash 100.00 $380.00"]
  })
}

test "of two voids at once, one frees the contract and the other is refused" {
  with_storage(() => {
    october_truck()
    id = new_contract(ann, 400, 5, october)
    _ = sell(ann, 600, "2026-10-31")
    expect tasks.map_index(2, _ => void_storage_sale(1).status()).sorted() == [200, 409]
    expect remaining(id) == "400.00" and in_storage(ann) == "1000.00"
  })
}

test "stored corn fills only its own seller's contracts, earliest deadline first" {
  with_storage(() => {
    october_truck(farm_id: new_farm(ann, bo, 40))
    a = new_contract(ann, 300, 5, december)
    b = new_contract(ann, 200, 4.8, december.until("2026-12-15"))
    expect lines(sell(bo, 400))[1..]
      == ["Bo cash 400.00 $1760.00", "Bo storage_charge 0.00 $-40.00"]

    tenant = as_seller(ann)
    for client in [tenant, add_operator()] {
      expect sell(ann, 600, client: client).status() == 403
        and void_storage_sale(1, client).status() == 403
    }

    expect lines(sell(ann, 600))[1..] == [
      "Ann #{b} 200.00 $960.00",
      "Ann #{a} 300.00 $1500.00",
      "Ann cash 100.00 $440.00",
      "Ann storage_charge 0.00 $-60.00",
    ]
    expect remaining(a) == "0.00" and remaining(b) == "0.00"

    anns = `{"id":2,"seller_id":1,"bushels":600.00,"sold_on":"2026-12-04","is_void":false,"amount":2840.00}`
    expect tenant.get("/storage-sales/1").status() == 404
    expect tenant.get("/storage-sales").json_at("items") == "[{anns}]"
    expect manager().get("/storage-sales?seller_id={ann}").json_at("items") == "[{anns}]"
    expect manager().get("/storage-sales").int_at("items.size") == 2
  })
}

test "a sale sees contracts as they now stand" {
  with_storage(() => {
    id = new_contract(ann, 400, 5, october)
    october_truck()
    _ = new_contract(ann, 400, 3, october)
    amend(id, "'bushels': 500, 'price': 6, 'deadline': '2026-12-04'")
    expect lines(sell(ann, 150))[1..3] == ["Ann #1 100.00 $600.00", "Ann cash 50.00 $220.00"]
  })
}

test "a load goes by the rate for its own day, even if that costs more than it earns" {
  with_storage(() => {
    october_truck()
    set_storage_rate("2026-10-05", 1, 0)
    set_storage_rate("2026-10-06", 0, 0)
    expect sell(ann, 10).json_at("amount") == "-556.00"
  })
}

test "of two sales of the same corn at once, one is refused" {
  with_storage(() => {
    _ = deliver(Truck { day: "2026-09-20" })  // before any rate or cash price
    expect sell(ann, 600, "2026-09-25").text_at("code") == "no_cash_price"
    expect manager().get("/storage-sales").int_at("items.size") == 0

    replies = tasks.map_index(2, _ => sell(ann, 600)).sorted_by(reply => reply.status())
    expect lines(replies[0]) == ["Ann storage -600.00 $0.00", "Ann cash 600.00 $2640.00"]
    expect replies[1].text_at("code") == "not_enough_stored" and in_storage(ann) == "400.00"
  })
}

test "a sale has to be of some bushels, by a known seller, and not after today" {
  with_storage(() => {
    october_truck()
    expect sell(ann, 0).status() == 400 and sell(ann, 1, "2027-03-02").status() == 400
    expect sell(9, 1).text_at("code") == "unknown_seller"
    huge = body("'seller_id': {ann}, 'bushels': 90000000000000000, 'sold_on': '2026-12-04'")
    expect manager().post("/storage-sales", huge).text_at("code") == "not_enough_stored"
    expect sell(ann, 1, "2027-03-01").status() == 201
  })
}

test "too little corn is refused ahead of a missing cash price" {
  with_october(excess: :storage, () => {
    expect deliver(Truck { day: "2026-09-20" }).status() == 201
    (too_much, all) = (sell(ann, 1000.01, "2026-09-25"), sell(ann, 1000, "2026-09-25"))
    expect too_much.status() == 409 and too_much.text_at("code") == "not_enough_stored"
    expect all.status() == 409 and all.text_at("code") == "no_cash_price"
  })
}

fn run_sql(statement: sql.Statement) {
  with db.Pool = db.new_pool(), Db = test_db.of_scene() { _ = db.execute(statement) }
}

// A sale reads the rates along with the stored corn. With this view in place of them, Postgres ends
// the connection or cancels the statement just then.
fn make_rates_falter() {
  run_sql("""
    do $$ begin
    alter table storage_rate rename to real_rate;
    create table mishap (is_dropped boolean);
    create view storage_rate as select * from real_rate where not exists (
      select from mishap where case when is_dropped
        then pg_terminate_backend(pg_backend_pid()) else pg_cancel_backend(pg_backend_pid()) end);
    end $$
    """)
}

test "a sale gets 503 if the database falters while it's reading the stored corn" {
  with_storage(() => {
    october_truck()
    make_rates_falter()
    run_sql("insert into mishap values ({each(true, false)})")
    expect sell(ann, 100).status() == 503 and in_storage(ann) == "1000.00"

    run_sql("delete from mishap")
    expect sell(ann, 1000.01).text_at("code") == "not_enough_stored"
    expect sell(ann, 100).status() == 201
  })
}
