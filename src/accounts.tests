import keys
import server/scenarios { anonymous }
import ./scene { add_operator, body, manager, with_server }

with scenarios
with Keys, keys.KeyChecks = scene.test_keys()

test "only a manager adds accounts and hands out tokens" {
  with_server(() => {
    operator = add_operator()
    expect manager().get("/accounts").text_at("items.1.role") == "operator"
    expect anonymous().get("/accounts").status() == 401
    expect operator.post("/accounts", body("'name': 'me', 'role': 'manager'")).status() == 403
    expect operator.post("/accounts/1/token", "").status() == 403
  })
}

test "a token stops working once it's replaced or revoked" {
  with_server(() => {
    operator = add_operator()
    expect operator.get("/accounts").status() == 403
    (method, status) = each(("POST", 201), ("DELETE", 204))
    expect manager().call(method, "/accounts/2/token", "").status() == status
    expect operator.get("/accounts").status() == 401
  })
}
