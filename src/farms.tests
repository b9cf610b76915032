import keys
import server/scenarios
import ./scene { add_operator, body, manager, new_farm, new_seller, with_server }

with scenarios
with Keys, keys.KeyChecks = scene.test_keys()

test "the tenant has the share that the landlord leaves" {
  with_server(() => {
    farm_id = new_farm(new_seller("Ann"), new_seller("Bo"), 33.3333)
    expect add_operator().get("/farms/{farm_id}").json_at("shares")
      == `[{"seller_id":1,"percent":66.6667},{"seller_id":2,"percent":33.3333}]`
  })
}

test "shares that make no sense are refused" {
  with_server(() => {
    for name in ["Ann", "Bo", "Cy"] { _ = new_seller(name) }
    for (landlords, status) in [
      (`{"seller_id": 2, "percent": 0}`, 400),
      (`{"seller_id": 2, "percent": 100}`, 400),
      (`{"seller_id": 2, "percent": 60}, {"seller_id": 3, "percent": 60}`, 400),
      (`{"seller_id": 2, "percent": 10}, {"seller_id": 2, "percent": 10}`, 400),
      (`{"seller_id": 1, "percent": 10}`, 400),
      (`{"seller_id": 4, "percent": 10}`, 422),
    ] {
      farm = body("'name': 'Home', 'tenant_id': 1, 'landlords': [{landlords}]")
      expect manager().post("/farms", farm).status() == status
    }
  })
}
