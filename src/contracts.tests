import keys
import server/scenarios
import ./scene { as_seller, body, manager, new_contract, new_seller, winter, with_server }

with scenarios
with Keys, keys.KeyChecks = scene.test_keys()

test "a seller sees only their own contracts" {
  with_server(() => {
    (ann, bo) = (new_seller("Ann"), new_seller("Bo"))
    id = new_contract(ann, 5000, 4.5, winter)
    expect as_seller(ann).get("/contracts/{id}").json_at("remaining") == "5000.00"
    expect as_seller(bo).get("/contracts/{id}").status() == 404
    expect as_seller(bo).get("/contracts?seller_id={ann}").int_at("items.size") == 0
    expect manager().get("/contracts?seller_id={ann}").int_at("items.size") == 1
    expect manager().get("/contracts?seller_id={bo}").int_at("items.size") == 0
  })
}

test "an amendment changes just the terms that it names, and never the seller" {
  with_server(() => {
    path = "/contracts/{new_contract(new_seller("Ann"), 5000, 4.5, winter)}"
    amended = manager().patch(path, body("'deadline': '2027-04-15'"))
    expect amended.text_at("deadline") == "2027-04-15" and amended.json_at("price") == "4.5000"
    for members in ["'deadline': '2027-01-31'", "'bushels': -1", "'price': 0", "'seller_id': 2"] {
      expect manager().patch(path, body(members)).status() == 400
    }
  })
}
