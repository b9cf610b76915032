// Starts the server on databases that earlier builds left, in the order of the migrations.
import keys
import sql
import server/scenarios
import server/test_db
import ./migrations/contracts
import ./migrations/people
import ./migrations/postings
import ./migrations/settlements
import ./scene {
  amend, ann, as_seller, bo, columns, correct, lines, manager, new_contract, october, post_tables,
  reapply, reasons, sell, set_cash_price, set_storage_rate, settle, with_token, with_upgrade,
}

with scenarios
with Keys, keys.KeyChecks = scene.test_keys()

test "an upgrade ends a token that was stored for the admin, and no other" {
  inserts: [sql.Sql; 2] = [
    "update account set token_hash = sha256('a spare admin token')",
    "insert into account values (2, 'Di', 'manager', sha256('the token that Di has'))",
  ]
  with_upgrade(before: people.admin_has_no_stored_token, inserts, () => {
    expect with_token("spare", "a spare admin token").get("/accounts").status() == 401
    expect with_token("Di", "the token that Di has").get("/accounts").status() == 200
  })
}

test "an upgrade takes each seller's choice to have stood for all earlier loads" {
  with_upgrade(
    before: people.create_choice_history,
    ["insert into seller values (1, 'Ann', 'cash')"],
    () => {
      expect test_db.rows("select * from choice_history") == [["1", "0", "cash"]]
    },
  )
}

// Ann and Bo each farm alone. Her truck put 400 bushels on a contract at $5, which is now at $6.
const old_rows: sql.Sql = """
  do $$ begin
  insert into posted_tables
  values ('2026-09-01', '\{"moisture": [\{"up_to": 15}], "damage": [\{"up_to": 5}]}');
  insert into cash_price values ('2026-09-01', 4);
  insert into seller (name, excess) values ('Ann', 'cash'), ('Bo', 'cash');
  insert into farm (name, tenant_id) values ('Home', 1), ('Home', 2);
  insert into farm_share values (1, 1, 100), (2, 2, 100);
  insert into contract values (default, 1, 400, 5, '2026-10-01', '2026-10-31', 400);
  insert into load values (default, 'T1', 1, '2026-10-05', 80000, 24000, 15, 0, 1000, 0, 1);
  insert into load_choice values (1, 1, 'cash');
  insert into line values
    (default, 1, 1, 'contract', 1, 400, 5, 0, 2000), (default, 1, 1, 'cash', null, 600, 4, 0, 2400);
  end $$;
  update contract set price = 6
  """

test "a load from before the upgrade sees contracts as they stood at the upgrade" {
  with_upgrade(before: contracts.create_contract_history, [old_rows], () => {
    amend(1, "'price': 7")
    _ = new_contract(ann, 1000, 3, october.until("2026-10-20"))
    expect lines(correct(1, "'damage': 1"))[2..]
      == ["Ann #1 -400.00 $-2000.00", "Ann #1 400.00 $2400.00"]
  })
}

test "a load from before the upgrade sees tables and prices as they stood at the upgrade" {
  with_upgrade(
    before: contracts.create_contract_history,
    [old_rows, "update cash_price set price = 4.5"],
    () => {
      set_cash_price(each("2026-09-01", "2026-10-05"), 9)
      post_tables("2026-09-01")
      expect correct(1, "'moisture': 18").text_at("code") == "too_wet"
      expect lines(reapply(1)).filter(line => line.contains("cash"))[1..]
        == ["Ann cash -600.00 $-2400.00", "Ann cash 600.00 $2700.00"]
    },
  )
}

test "an upgrade finds whom each earlier correction concerns" {
  // The load went from Ann's farm to Bo's, and back.
  corrections: sql.Sql = """
    insert into correction (load_id, reason, earlier_reading, corrected_by)
    select 1, reason, to_jsonb(reading) || jsonb_build_object('farm_id', farm_id), 1
    from (values ('one', 1), ('two', 1), ('three', 2), ('four', 2)) given (reason, farm_id),
      (select delivered_on, gross_pounds, tare_pounds, moisture, damage from load) reading
    """
  with_upgrade(before: contracts.create_contract_history, [old_rows, corrections], () => {
    expect reasons(as_seller(ann)) == ["one", "two", "four"]
    expect reasons(as_seller(bo)) == ["two", "three", "four"]
  })
}

test "corn that was stored and settled before there were sales can be sold" {
  stored: sql.Sql = """
    do $$ begin
    insert into load values (default, 'T2', 2, '2026-10-05', 80000, 24000, 15, 0, 1000, 0, 1);
    insert into load_choice values (2, 2, 'storage');
    insert into settlement values (default, 2, 1, 0, 1000, 0, 1);
    insert into line values (default, 2, 2, 'storage', null, 1000, null, null, 0, 1);
    end $$
    """
  with_upgrade(before: postings.create_storage_rate, [old_rows, stored], () => {
    set_storage_rate("2026-10-01", 0.002, 10)
    expect sell(bo, 1000).json_at("amount") == "3900.00"
    expect settle(bo).json_at("storage_charges") == "100.00"
    expect manager().get("/settlements/1").json_at("storage_charges") == "0.00"
  })
}

// Ann stores two loads, and is settled at 10:00, 12:00 and 14:00. Corrections 2 and 3 of T1 raced
// with the second of those, so their times are each on the wrong side of it. Corrections 1 and 4
// added no line.
const old_settlements: sql.Sql = """
  do $$ begin
  insert into seller values (1, 'Ann', 'storage');
  insert into farm values (1, 'Home', 1);
  insert into farm_share values (1, 1, 100);
  insert into load values
    (1, 'T1', 1, '2026-10-07', 80000, 35200, 14, 1, 800, 0, 1),
    (2, 'T2', 1, '2026-10-06', 80000, 24000, 15, 0, 1000, 0, 1);
  insert into load_choice values (1, 1, 'storage'), (2, 1, 'storage');
  insert into settlement values
    (1, 1, 2, 0, 2000, 0, 1, '2026-11-01 10:00Z'),
    (2, 1, 2, 0, -100, 0, 1, '2026-11-01 12:00Z'),
    (3, 1, 2, 0, -100, 0, 1, '2026-11-01 14:00Z');
  insert into correction (
    load_id, reason, earlier_reading, later_farm_id, corrected_by, corrected_at)
  select 1, 'misread', jsonb_build_object(
    'farm_id', 1, 'delivered_on', day, 'gross_pounds', 80000, 'tare_pounds', tare,
    'moisture', moisture, 'damage', 0), 1, 1, at::timestamptz
  from (values
    ('2026-10-05', 24000, 15, '2026-11-01 11:00:00Z'),
    ('2026-10-07', 24000, 14, '2026-11-01 12:00:01Z'),
    ('2026-10-07', 29600, 14, '2026-11-01 11:59:59Z'),
    ('2026-10-07', 35200, 14, '2026-11-01 15:00:00Z')
  ) found (day, tare, moisture, at);
  insert into line (load_id, seller_id, kind, bushels, amount, settlement_id, correction_id) values
    (1, 1, 'storage', 1000, 0, 1, null), (2, 1, 'storage', 1000, 0, 1, null),
    (1, 1, 'storage', -1000, 0, 2, 2), (1, 1, 'storage', 900, 0, 2, 2),
    (1, 1, 'storage', -900, 0, 3, 3), (1, 1, 'storage', 800, 0, 3, 3);
  end $$
  """

test "a settlement from before the upgrade shows its loads as they stood when it was made" {
  with_upgrade(before: settlements.create_settled_ticket, [old_settlements], () => {
    seller = as_seller(ann)
    names: List<Str> = ["delivered_on", "tare_pounds", "moisture", "damage", "stored_bushels"]
    expect [1, 2, 3].map(id => columns(seller.get("/settlements/{id}"), names)) == [
      [
        `T1 "2026-10-05" 24000 15.0000 0.0000 1000.00`,
        `T2 "2026-10-06" 24000 15.0000 0.0000 1000.00`,
      ],
      [`T1 "2026-10-07" 29600 14.0000 0.0000 -100.00`],
      [`T1 "2026-10-07" 35200 14.0000 0.0000 -100.00`],
    ]
  })
}
