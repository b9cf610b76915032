import keys
import tasks
import server/scenarios { anonymous, wait }
import ./scene { add_manager, add_operator, body, manager, with_server }

with scenarios
with Keys, keys.KeyChecks = scene.test_keys()

test "only a manager adds accounts and hands out tokens" {
  with_server(() => {
    operator = add_operator()
    expect manager().get("/accounts").text_at("items.1.role") == "operator"
    expect anonymous().get("/accounts").status() == 401
    expect operator.post("/accounts", body("'name': 'me', 'role': 'manager'")).status() == 403
    expect operator.post("/accounts/1/token", "").status() == 403
  })
}

test "a token stops working once it's replaced or revoked" {
  with_server(() => {
    operator = add_operator()
    expect operator.get("/accounts").status() == 403
    (method, status) = each(("POST", 201), ("DELETE", 204))
    expect manager().call(method, "/accounts/2/token", "").status() == status
    expect operator.get("/accounts").status() == 401
  })
}

test "a dismissed manager can't get a new token from a request that they held open" {
  with_server(() => {
    dismissed = add_manager().with_slow_body(2s)
    (revoked, held) = tasks.all(
      () => {
        wait(1s)
        manager().delete("/accounts/2/token")
      },
      () => dismissed.post("/accounts/2/token", body("")),
    )
    expect revoked.status() == 204 and held.status() == 401
  })
}
