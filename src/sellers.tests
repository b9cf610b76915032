import keys
import server/scenarios { wait }
import ./scene { add_operator, as_seller, body, manager, new_seller, with_server }

with scenarios
with Keys, keys.KeyChecks = scene.test_keys()

test "a seller chooses for their own excess, and sees nobody else" {
  with_server(() => {
    (ann_id, bo_id) = (new_seller("Ann"), new_seller("Bo"))
    ann = as_seller(ann_id)
    expect ann.put("/sellers/{ann_id}/excess", body("'excess': 'cash'")).status() == 204
    expect ann.put("/sellers/{bo_id}/excess", body("'excess': 'cash'")).status() == 404
    expect ann.get("/sellers").json_at("items") == `[{"id":1,"name":"Ann","excess":"cash"}]`
    expect add_operator().get("/sellers").text_at("items.1.excess") == "storage"
  })
}

test "a seller's account names a real seller, and no other account names one" {
  with_server(() => {
    _ = new_seller("Ann")
    for (members, status) in [
      ("'role': 'seller'", 400),
      ("'role': 'operator', 'seller_id': 1", 400),
      ("'role': 'seller', 'seller_id': 2", 422),
    ] {
      expect manager().post("/accounts", body("'name': 'Ann', {members}")).status() == status
    }
  })
}

test "a seller can't fill the database with idempotency keys" {
  with_server(() => {
    ann = as_seller(new_seller("Ann"))
    statuses = List.filled_by(120, i => {
      ann.with_header("idempotency-key", "{i}")
        .put("/sellers/1/excess", body("'excess': 'cash'"))
        .status()
    })

    expect statuses.count(status => status == 204) == 100
  })
}

test "a seller gets 100 writes an hour, and that holds up no read and nobody else" {
  with_server(() => {
    (ann, bo) = (as_seller(new_seller("Ann")), as_seller(new_seller("Bo")))
    (client, allowed) = [(ann, 100), (add_operator(), 102), (manager(), 102)][each(0..3)]
    choice = body("'excess': 'cash'")
    for i in 0..102 {
      expect client.put("/sellers/1/excess", choice).status() == if i < allowed { 204 } else { 429 }
    }

    expect client.get("/sellers").status() == 200
    expect bo.put("/sellers/2/excess", choice).status() == 204
    wait(61m)
    expect client.put("/sellers/1/excess", choice).status() == 204
  })
}
