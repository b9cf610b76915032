import keys
import tasks
import server/scenarios { TestClient, anonymous, wait }
import ./scene {
  Truck, add_manager, add_operator, as_seller, bo, body, deliver, manager, with_harvest,
  with_server,
}

with scenarios
with Keys, keys.KeyChecks = scene.test_keys()

test "only a manager adds accounts and hands out tokens" {
  with_server(() => {
    operator = add_operator()
    expect manager().get("/accounts").text_at("items.1.role") == "operator"
    expect anonymous().get("/accounts").status() == 401
    expect operator.post("/accounts", body("'name': 'me', 'role': 'manager'")).status() == 403
    expect operator.post("/accounts/1/token", "").status() == 403
  })
}

test "a token stops working once it's replaced or revoked" {
  with_server(() => {
    operator = add_operator()
    expect operator.get("/accounts").status() == 403
    (method, status) = each(("POST", 201), ("DELETE", 204))
    expect manager().call(method, "/accounts/2/token", "").status() == status
    expect operator.get("/accounts").status() == 401
  })
}

// Sends the call's headers, has the manager replace or revoke account 2's token, and only then
// finishes the call's body. Returns its status.
fn status_if_held(client: TestClient, ending: Str, method: Str, path: Str, members: Str) -> Int {
  (ended, held) = tasks.all(
    () => {
      wait(1s)
      manager().call(ending, "/accounts/2/token", "")
    },
    () => client.with_slow_body(2s).call(method, path, body(members)),
  )
  expect ended.status() == if ending == "POST" { 201 } else { 204 }
  held.status()
}

test "a dismissed manager can't get a new token from a request that they held open" {
  with_server(() => {
    expect status_if_held(add_manager(), "DELETE", "POST", "/accounts/2/token", "") == 401
  })
}

test "no kind of caller is let in once their token has ended, even if their request had begun" {
  with_harvest(() => {
    _ = deliver(Truck {})
    role = each(Role.all)
    client = match role {
      :seller => as_seller(bo)
      :operator => add_operator()
      :manager => add_manager()
    }

    // These take a User, a Staff and a Manager. Each role tries those that it may call.
    (method, path, members) = [
      ("PUT", "/sellers/2/excess", "'excess': 'cash'"),
      ("POST", "/loads/1/void", "'reason': 'spite'"),
      ("POST", "/settlements", "'seller_id': 1"),
    ][each(0..=Int(role))]
    before = (manager().get("/sellers").body, manager().get("/lines").body)
    expect status_if_held(client, each("POST", "DELETE"), method, path, members) == 401
    expect (manager().get("/sellers").body, manager().get("/lines").body) == before
  })
}

test "revoking ADMIN_TOKEN is refused, since only its setting can change it" {
  with_server(() => {
    expect add_manager().delete("/accounts/1/token").status() == 409
  })
}

test "an account's token ends just when the reply says so, whichever account it is" {
  with_harvest(() => {
    clients = [manager(), add_manager(), add_operator(), as_seller(bo)]
    at = each(0..clients.size)
    reply = manager().call(each("POST", "DELETE"), "/accounts/{at + 1}/token", "")
    is_done = reply.status() < 300
    for i, client in clients {
      expect client.get("/sellers").status() == if is_done and i == at { 401 } else { 200 }
    }

    expect is_done == (at > 0)  // The first has ADMIN_TOKEN.
  })
}
