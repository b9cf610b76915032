import keys
import tasks
import server/scenarios
import ./scene {
  Truck, add_operator, ann, as_seller, bo, body, deliver, lines, manager, new_contract, new_seller,
  remaining, set_up_harvest, winter, with_harvest, with_server,
}

with scenarios
with Keys, keys.KeyChecks = scene.test_keys()

test "a wet load is shrunk, divided, and applied by deadline" {
  with_harvest(() => {
    _ = new_contract(ann, 200, 4.8, winter)
    _ = new_contract(ann, 300, 4.5, winter.until("2027-03-01"))
    _ = new_contract(ann, 900, 5, winter.until("2027-02-28"))
    _ = new_contract(bo, 100, 4.6, winter)

    load = deliver(Truck { moisture: 18, damage: 6 }, add_operator())
    expect load.json_at("bushels") == "930.00"
    expect lines(load) == [
      "Ann #2 300.00 $1260.00",
      "Ann #1 200.00 $900.00",
      "Ann cash 58.00 $214.60",
      "Bo #4 100.00 $430.00",
      "Bo storage 272.00 $0.00",
    ]
    expect [1, 2, 3, 4].map(id => remaining(id)) == ["0.00", "0.00", "900.00", "0.00"]
  })
}

test "a load that's refused leaves nothing behind" {
  with_harvest(() => {
    for (truck, status, words) in [
      (Truck { net: 0 }, 400, "tare"),
      (Truck { day: "2027-03-02" }, 400, "after today"),
      (Truck { ticket: "T1 " }, 400, "ticket"),
      (Truck { moisture: 20.1 }, 422, "too_wet"),
      (Truck { damage: 10.1 }, 422, "too_damaged"),
      (Truck { farm_id: 9 }, 422, "unknown_farm"),
      (Truck { day: "2026-12-31" }, 409, "no_tables"),
      (Truck { day: "2027-01-31" }, 409, "no_cash_price"),
    ] {
      reply = deliver(truck)
      expect reply.status() == status and reply.contains(words)
    }

    expect manager().post("/farms/1/retire", "").status() == 204
    expect deliver(Truck {}).text_at("code") == "farm_retired"
    expect manager().get("/loads").int_at("items.size") == 0
  })
}

test "today is the elevator's, where it's still February 28" {
  with_server(settings: ["TIME_ZONE=Pacific/Honolulu"], () => {
    set_up_harvest()
    expect deliver(Truck { day: "2027-03-01" }).status() == 400
    expect deliver(Truck { day: "2027-02-28" }).status() == 201
  })
}

test "a ticket is recorded once, even by two scales at the same time" {
  with_harvest(() => {
    statuses = tasks.map_index(2, i => deliver(Truck { ticket: ["T1", "t1"][i] }).status())
    expect statuses.sorted() == [201, 409]
    expect manager().get("/loads?ticket=T1").int_at("items.size") == 1
  })
}

test "trucks on three scales at once don't overfill a contract" {
  with_harvest(() => {
    id = new_contract(ann, 1000, 4.5, winter)
    expect tasks.map_index(3, i => deliver(Truck { ticket: "T{i}" }).status()) == [201, 201, 201]
    expect lines(manager().get("/lines?contract_id={id}"), "items")
      == ["Ann #1 600.00 $2700.00", "Ann #1 400.00 $1800.00"]
  })
}

test "a contract can be cut to what's been delivered, and no further" {
  with_harvest(() => {
    id = new_contract(ann, 1000, 4.5, winter)
    _ = deliver(Truck {})
    expect manager().patch("/contracts/{id}", body("'bushels': 599.99")).status() == 409
    expect manager().patch("/contracts/{id}", body("'bushels': 600")).status() == 200
    expect lines(deliver(Truck { ticket: "T2" }))[0] == "Ann cash 600.00 $2400.00"
  })
}

test "a landlord sees the load but only their own lines, and a stranger sees neither" {
  with_harvest(() => {
    _ = deliver(Truck {})
    expect lines(as_seller(bo).get("/loads/1")) == ["Bo storage 400.00 $0.00"]

    stranger = as_seller(new_seller("Cy"))
    expect stranger.get("/loads/1").status() == 404
    for path in ["/loads", "/lines"] { expect stranger.get(path).int_at("items.size") == 0 }
  })
}
