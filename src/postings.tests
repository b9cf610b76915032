import keys
import tasks
import server/scenarios
import ./scene {
  Truck, add_operator, ann, as_seller, body, correct, deliver, first_load_id, lines, manager,
  reapply, sell, set_cash_price, set_excess, set_storage_rate, use_current_postings, with_october,
  with_server,
}

with scenarios
with Keys, keys.KeyChecks = scene.test_keys()

test "a cash price stands until the next, and can be replaced" {
  with_server(() => {
    set_cash_price("2027-02-10", 42)
    set_cash_price("2027-02-01", 4)
    set_cash_price("2027-02-10", 4.2)
    expect manager().get("/cash-prices/2027-01-31").status() == 404
    expect manager().get("/cash-prices/2027-02-09").json_at("price") == "4.0000"
    expect manager().get("/cash-prices/2027-02-10").json_at("price") == "4.2000"
    expect manager().put("/cash-prices/2027-02-10", body("'price': 0")).status() == 400
  })
}

fn put_tables(day: Str, moisture: Str) -> Int {
  tables = body("'moisture': [{moisture}], 'damage': [\{'up_to': 5}]")
  manager().put("/tables/{day}", tables).status()
}

test "tables stand until the next" {
  with_server(() => {
    expect put_tables("2027-02-01", `{"up_to": 15}`) == 204
    expect put_tables("2027-02-10", `{"up_to": 16}`) == 204
    expect manager().get("/tables/2027-01-31").status() == 404
    expect manager().get("/tables/2027-02-09").json_at("moisture.0.up_to") == "15.0000"
    expect manager().get("/tables/2027-02-10").json_at("moisture.0.up_to") == "16.0000"
  })
}

test "a table that's empty, out of order or out of range is refused" {
  with_server(() => {
    for rows in ["", `{"up_to": 16}, {"up_to": 15}`, `{"up_to": 15, "shrink": 101}`] {
      expect put_tables("2027-02-01", rows) == 400
    }
  })
}

test "a storage rate stands until the next, and can be replaced" {
  with_server(() => {
    set_storage_rate("2027-02-10", 1, 365)
    set_storage_rate("2027-02-01", 0, 0)
    set_storage_rate("2027-02-10", 0.0025, 10)
    expect manager().get("/storage-rates/2027-01-31").status() == 404
    expect manager().get("/storage-rates/2027-02-09").body == `{"per_day":0.0000,"free_days":0}`
    expect manager().get("/storage-rates/2027-02-10").body == `{"per_day":0.0025,"free_days":10}`
  })
}

test "a storage rate that's out of range is refused" {
  with_server(() => {
    for (per_day, free_days) in [
      ("1.0001", 0),
      ("-0.0001", 0),
      ("0.00001", 0),
      ("0", 366),
      ("0", -1),
    ] {
      rate = body("'per_day': {per_day}, 'free_days': {free_days}")
      expect manager().put("/storage-rates/2027-02-01", rate).status() == 400
    }
  })
}

test "a storage rate for the wrong day is found and removed, and its sales stay as they were" {
  with_october(() => {
    set_storage_rate("2026-11-01", 0.02, 10)
    set_storage_rate("2026-10-01", 0.002, 10)
    october = `{"starts_on":"2026-10-01","per_day":0.0020,"free_days":10}`
    november = `{"starts_on":"2026-11-01","per_day":0.0200,"free_days":10}`
    expect as_seller(ann).get("/storage-rates").json_at("items") == "[{october},{november}]"

    set_excess(ann, :storage)
    _ = deliver(Truck { day: "2026-11-02" })
    first = sell(ann, 500)
    expect lines(first)[2] == "Ann storage_charge 0.00 $-220.00"

    expect manager().delete("/storage-rates/2026-11-15").status() == 404
    expect add_operator().delete("/storage-rates/2026-11-01").status() == 403
    expect manager().delete("/storage-rates/2026-11-01").status() == 204
    expect manager().get("/storage-rates").json_at("items") == "[{october}]"
    expect lines(sell(ann, 500))[2] == "Ann storage_charge 0.00 $-22.00"
    expect manager().get("/storage-sales/1").body == first.body
  })
}

test "a cash price that's removed still stands for its loads, until a manager says otherwise" {
  with_october(() => {
    set_cash_price("2026-10-12", 9)
    _ = deliver(Truck { day: "2026-10-12" })
    expect manager().delete("/cash-prices/2026-10-12").status() == 204

    for load in [manager().get("/loads/1"), reapply(1)] {
      expect lines(load) == ["Ann cash 1000.00 $9000.00"]
    }

    expect lines(deliver(Truck { ticket: "T2", day: "2026-10-12" }))
      == ["Ann cash 1000.00 $4000.00"]
    expect lines(correct(1, use_current_postings))[1..]
      == ["Ann cash -1000.00 $-9000.00", "Ann cash 1000.00 $4000.00"]
  })
}

test "tables are listed a page at a time, earliest first, however far off their days are" {
  with_server(() => {
    days: List<Text> = ["0001-01-01", "2027-02-01", "9999-12-31"]
    for day in days.reversed() { expect put_tables(day, `{"up_to": 15}`) == 204 }

    var after = ""
    for day in days {
      page = manager().get("/tables?limit=1&after={after}")
      shown = manager().get("/tables/{day}").body
      expect page.json_at("items") == "[\{\"starts_on\":\"{day}\",{shown[1..]}]"
      if day != "9999-12-31" { after = page.text_at("next") }
    }

    for day in days { expect manager().delete("/tables/{day}").status() == 204 }
    expect manager().get("/tables/9999-12-31").status() == 404
  })
}

test "of two removals that race with a load, one gets 404, and the load keeps the price it saw" {
  with_october(() => {
    set_cash_price("2026-10-12", 9)
    scale = each(0..3)
    statuses = tasks.map_index(3, i => {
      if i == scale { return deliver(Truck { day: "2026-10-12" }).status() }
      manager().delete("/cash-prices/2026-10-12").status()
    })

    expect statuses.sorted() == [201, 204, 404]
    load_id = first_load_id()
    expect lines(reapply(load_id)).size == 1
  })
}
