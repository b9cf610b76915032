// Plays a scene twice, with only one seller's business changed, and compares all that others see.
import keys
import server/scenarios { Reply }
import server/two_worlds
import ./scene {
  Truck, amend, ann, as_seller, bo, body, correct, deliver, manager, new_contract, new_seller, sell,
  set_storage_rate, settle, void_storage_sale, winter, with_harvest,
}

with scenarios
with Keys, keys.KeyChecks = scene.test_keys()

// Each seller's contract has the same id as they do.
fn arrange(seller_id: Int, terms: Str, excess: Str) -> Reply {
  amend(seller_id, terms)
  manager().put("/sellers/{seller_id}/excess", body("'excess': '{excess}'"))
}

test "nobody else can tell a seller's terms, their choice or their money, even on the same farm" {
  set_time_limit(10m)
  (owner_id, partner_id) = each([(ann, bo), (bo, ann)])
  two_worlds.run(with_harvest, worlds => {
    for id in [ann, bo] { expect new_contract(id, 100, 4.5, winter) == id }
    _ = worlds.secretly_either(
      owner: as_seller(owner_id),
      outsiders: [as_seller(partner_id), as_seller(new_seller("Cy"))],
      () => arrange(owner_id, "'bushels': 200, 'price': 5.25", "cash"),
      () => arrange(owner_id, "'bushels': 300, 'deadline': '2027-03-15'", "storage"),
    )

    _ = deliver(Truck {})
    for id in [ann, bo] { _ = settle(id) }
    _ = correct(1, "'gross_pounds': 79000")
    worlds.also_get([
      "/sellers/{owner_id}/balance",
      "/sellers/{partner_id}/balance",
      "/lines?is_settled=true&limit=1",
      "/lines?is_settled=false&limit=1",
      "/contracts?limit=1",
      "/settlements?limit=1",
    ])
  })
}

test "a landlord can't tell whether the tenant has a contract or has been paid" {
  set_time_limit(10m)
  two_worlds.run(with_harvest, worlds => {
    (tenant, landlord) = (as_seller(ann), as_seller(bo))
    _ = deliver(Truck {})
    _ = worlds.secretly(owner: tenant, outsiders: [landlord], () => {
      _ = new_contract(ann, 5000, 4.5, winter)
      settle(ann)
    })

    _ = deliver(Truck { ticket: "T2" })
    worlds.also_get(["/sellers/{ann}/balance", "/lines?is_settled=true"])
  })
}

test "a tenant can't tell whether the landlord has sold stored corn" {
  set_time_limit(10m)
  two_worlds.run(with_harvest, worlds => {
    (tenant, landlord) = (as_seller(ann), as_seller(bo))
    set_storage_rate("2027-02-01", 0.002, 10)
    _ = deliver(Truck { day: "2027-02-01" })
    _ = worlds.secretly(owner: landlord, outsiders: [tenant], () => {
      _ = void_storage_sale(sell(bo, 50, "2027-03-01").int_at("id"))
      sell(bo, 100, "2027-03-01")
    })

    worlds.also_get([
      "/sellers/{bo}/balance",
      "/storage-sales?seller_id={bo}",
      "/storage-sales/1",
      "/lines?load_id=1",
      "/lines?storage_sale_id=1",
    ])
  })
}
