import keys
import server/scenarios { TestClient }
import ./scene { ann, as_seller, bo, lines, manager, sell, two_wet_trucks, with_october }

with scenarios
with Keys, keys.KeyChecks = scene.test_keys()

fn found(query: Str, client: TestClient = manager()) -> List<Text> {
  lines(client.get("/lines?{query}"), "items")
}

test "lines are found by their load or their sale, along with the other filters" {
  with_october(() => {
    two_wet_trucks()
    _ = sell(bo, 10)
    (hers, his) = ("Ann cash 558.00 $2120.40", "Bo storage 372.00 $0.00")
    (taken, sold) = ("Bo storage -10.00 $0.00", "Bo cash 10.00 $38.00")

    expect found("load_id=1") == [hers, his, taken, sold]
    expect found("load_id=2") == [hers, his]
    expect found("storage_sale_id=1") == [taken, sold]
    expect found("load_id=1&seller_id={bo}") == [his, taken, sold]
    expect found("load_id=999999") == []

    tenant = as_seller(ann)
    expect found("load_id=1", tenant) == [hers] and found("storage_sale_id=1", tenant) == []
  })
}
