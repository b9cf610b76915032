#!/usr/bin/env python3
# Runs a harvest through two copies of the built server, which share a database. It compares what
# they pay with a plain model, has several scales work at once, and sends the largest inputs.
import json
import random
import time
from collections import Counter
from concurrent.futures import ThreadPoolExecutor
from contextlib import contextmanager, suppress
from fractions import Fraction

from office import add_contract, add_farm, add_seller, contract_body, correct, deliver, sell, settle
from served import ADMIN_TOKEN, PORTS, NotFound, Refused, call, items, send, two_servers


def october(day):
    return f"2020-10-{day:02}"


def void_sale(sale, port=PORTS[0]):
    return call("POST", f"/storage-sales/{sale['id']}/void", {"reason": "x" * 500}, port)


def in_storage(seller):
    return call("GET", f"/sellers/{seller}/balance")["stored_bushels"]


def race(count, work):
    """Has four clerks at once call `work(n, port)` for each n, on each server in turn. Returns the results in order."""
    with ThreadPoolExecutor(4) as clerks:
        return list(clerks.map(lambda n: work(n, PORTS[n % 2]), range(count)))


@contextmanager
def may_be_refused(*codes):
    try:
        yield
    except Refused as refusal:
        assert str(refusal) in codes, refusal


def to_hundredths(number):
    return Fraction(int(number * 100 + Fraction(1, 2)), 100)


def settlements_match_a_model():
    rng = random.Random(1)
    tenant, landlord = add_seller("cash"), add_seller("storage")
    farm = add_farm(tenant, {landlord: 33.3333})
    contracts = []
    for seller in [tenant, landlord] * 12:
        first, last = sorted(october(rng.randint(1, 31)) for _ in range(2))
        terms = contract_body(seller, rng.randint(500, 5000), rng.randint(1600, 2000) / 400, first, last)
        contracts.append(call("POST", "/contracts", terms))

    owed, stored = Counter(), Counter()
    for number in range(150):
        day, net, is_wet = october(rng.randint(1, 31)), rng.randint(20_000, 60_000), rng.random() < 0.5

        # A load that's misread, settled and then corrected has to end up like any other.
        is_misread = rng.random() < 0.2
        load = deliver(f"model-{number}", farm, day, 41_111 if is_misread else net, 18 if is_wet else 15)
        if is_misread:
            settle(tenant)
            correct(load["id"], "misread", gross_pounds=net)

        bushels = to_hundredths(Fraction(net, 56) * (Fraction("0.93") if is_wet else 1))
        discount = Fraction("0.2") if is_wet else 0
        tenants_part = to_hundredths(bushels * Fraction("0.666667"))
        for seller, left in [(tenant, tenants_part), (landlord, bushels - tenants_part)]:
            for contract in sorted(contracts, key=lambda contract: contract["deadline"]):
                if contract["seller_id"] == seller and contract["opens_on"] <= day <= contract["deadline"]:
                    taken = min(left, contract["remaining"])
                    contract["remaining"] -= taken
                    left -= taken
                    owed[seller] += to_hundredths(taken * (contract["price"] - discount))
            if seller == tenant:
                owed[seller] += to_hundredths(left * (4 - discount))
            else:
                stored[seller] += left

    for contract in contracts:
        assert call("GET", f"/contracts/{contract['id']}")["remaining"] == contract["remaining"]
    for seller in [tenant, landlord]:
        settle(seller)
        settlements = call("GET", f"/settlements?seller_id={seller}")["items"]
        assert sum(each["amount"] for each in settlements) == owed[seller]
        assert sum(each["stored_bushels"] for each in settlements) == stored[seller]

    # Every deadline is long past, so whatever remains is short.
    short = {each["contract_id"]: each["likely_short"] for each in call("GET", "/shortfalls")["contracts"]}
    assert short == {each["id"]: each["remaining"] for each in contracts if each["remaining"]}


def four_scales_fill_contracts_in_order():
    tenant = add_seller("cash")
    farm = add_farm(tenant, {})
    late, early = [add_contract(tenant, 30_500, 5, october(1), october(day)) for day in [31, 20]]
    race(80, lambda n, port: deliver(f"race-{n}", farm, october(5), 56_000, port=port))

    applied = Counter()
    for line in items(f"/lines?seller_id={tenant}"):
        applied[line.get("contract_id")] += line["bushels"]
    assert list(applied.items()) == [(early, 30_500), (late, 30_500), (None, 19_000)], applied


# Its loads have to be dry and from one day, and `percent` is its seller's share of each.
def check_rows_against_lines(settlements, lines, percent):
    sold = Counter()
    for settlement in settlements:
        rows = call("GET", f"/settlements/{settlement['id']}")["loads"]
        ids = {line["load_id"] for line in lines if line["settlement_id"] == settlement["id"]}
        assert [row["load_id"] for row in rows] == sorted(ids)
        assert sum(row["amount"] for row in rows) == settlement["amount"]

        # So far, each load has been paid for just the weight that its row shows, unless it's void.
        for row in rows:
            id = row["load_id"]
            sold[id] += row["sold_bushels"]
            if sold[id] or not call("GET", f"/loads/{id}")["is_void"]:
                assert sold[id] == Fraction(row["gross_pounds"] - row["tare_pounds"], 56) * percent / 100


def the_office_works_while_the_scales_do():
    tenant, landlord = add_seller("cash"), add_seller("cash")
    farm = add_farm(tenant, {landlord: 40})
    contracts = [add_contract(tenant, 8000, 5, october(1), october(day)) for day in [31, 20]]
    loads = [deliver(f"early-{n}", farm, october(5), 56_000)["id"] for n in range(20)]

    # The database checks each of these as it commits, so one that broke a rule would get a 500.
    def work(n, port):
        load = loads[n // 5]
        deliver(f"busy-{n}", farm, october(5), 5600, port=port)
        call("PUT", f"/sellers/{landlord}/excess", {"excess": "cash"}, port)
        with may_be_refused("load_void", "nothing_to_settle", "already_delivered"):
            if n % 5 == 0:
                call("PATCH", f"/contracts/{contracts[n % 2]}", {"bushels": 8000 + 100 * n}, port)
            elif n % 5 == 1:
                settle(tenant, port)
            elif n % 10 == 2:
                call("POST", f"/loads/{load}/void", {"reason": "keyed twice"}, port)
            else:
                correct(load, "misread", port, gross_pounds=28_000)

    race(100, work)

    # In any order, that leaves 100 loads of 100 bushels and 10 of 500. This one makes 16,000.
    deliver("last", farm, october(5), 56_000)
    for seller, percent, share in [(tenant, 60, 9600), (landlord, 40, 6400)]:
        settle(seller)
        settlements, lines = items(f"/settlements?seller_id={seller}"), items(f"/lines?seller_id={seller}")
        assert sum(each["sold_bushels"] for each in settlements) == share
        assert sum(each["line_count"] for each in settlements) == len(lines)
        on_contract = sum(each["delivered"] for each in items(f"/contracts?seller_id={seller}"))
        assert sum(each["amount"] for each in settlements) == 5 * on_contract + 4 * (share - on_contract)
        check_rows_against_lines(settlements, lines, percent)


def loads_keep_the_terms_that_they_raced_with():
    sellers = [add_seller("cash") for _ in range(3)]
    farm = add_farm(sellers[0], {seller: 25 for seller in sellers[1:]})
    contracts = [add_contract(seller, 1_000_000, 5, october(1), october(31)) for seller in sellers]

    def work(n, port):
        if n % 10 == 0:
            add_contract(sellers[n % 3], 700, 3, october(1), october(20))
        call("PATCH", f"/contracts/{contracts[n % 3]}", {"price": Fraction(500 + n, 100)}, port)
        return deliver(f"terms-{n}", farm, october(5), 56_000, port=port)

    loads = race(100, work)

    assert not [load for load in items("/waiting-loads") if load["farm_id"] == farm]
    for load in loads:
        assert correct(load["id"], "checked") == load


def loads_keep_the_postings_that_they_raced_with():
    farm, day = add_farm(add_seller("cash"), {}), "2020-11-15"

    def work(n, port):
        moisture = [{"up_to": 20, "shrink": Fraction(n, 100)}]
        name, posting = [
            ("cash-prices", {"price": Fraction(500 + n, 100)}),
            ("tables", {"moisture": moisture, "damage": [{"up_to": 5}]}),
        ][n // 2 % 2]
        call("PUT", f"/{name}/{day}", posting, port)
        load = deliver(f"posted-{n}", farm, day, 56_000, port=port)
        with suppress(NotFound):  # Another clerk may have removed it.
            call("DELETE", f"/{name}/{day}", port=port)
        return load

    loads = race(100, work)

    for load in loads:
        assert correct(load["id"], "checked") == load


def one_load_gets_each_ticket():
    farm = add_farm(add_seller("cash"), {})
    loads = [deliver(f"mistyped-{n}", farm, october(5), 56_000)["id"] for n in range(100)]

    # Two corrections and two new loads want each ticket.
    def work(n, port):
        ticket = f"wanted-{n // 4}"
        with may_be_refused("duplicate_ticket"):
            if n % 4 in [0, 3]:
                return deliver(ticket, farm, october(5), 56_000, port=port)
            return correct(loads[n], "mistyped", port, ticket=ticket)

    tickets = [load["ticket"] for load in race(100, work) if load]
    assert tickets == [f"wanted-{n}" for n in range(25)], tickets


def sales_race_with_voids_and_corrections():
    seller = add_seller("storage")
    farm = add_farm(seller, {})
    loads = [deliver(f"stored-{n}", farm, october(5), 56_000)["id"] for n in range(20)]
    contract = add_contract(seller, 5000, 5, october(10), october(10))

    def work(n, port):
        with may_be_refused("not_enough_stored", "stored_corn_sold"):
            if n % 3 == 0:
                correct(loads[n // 6], "misread", port, gross_pounds=28_000)
            elif n % 6 == 1:
                void_sale(sell(seller, 700, october(10), port), port)
            else:
                sell(seller, 400, october(10), port)

    race(120, work)

    sold = sum(sale["bushels"] for sale in items(f"/storage-sales?seller_id={seller}") if not sale["is_void"])
    views = [call("GET", f"/loads/{id}") for id in loads]
    left = [sum(line["bushels"] for line in load["lines"] if line["kind"] == "storage") for load in views]
    assert min(left) >= 0 and sum(left) < 1100
    assert sold + in_storage(seller) == sum(load["bushels"] for load in views)
    on_contract = call("GET", f"/contracts/{contract}")["delivered"]
    assert settle(seller)["amount"] == 5 * on_contract + 4 * (sold - on_contract)


def within_ten_seconds(step):
    started = time.monotonic()
    reply = step()
    assert time.monotonic() - started < 10
    return reply


def a_thousand_loads_are_sold_at_once():
    seller, day = add_seller("storage"), "2020-12-04"
    farm = add_farm(seller, {})
    for n in range(1000):
        deliver(f"bin-{n}", farm, october(5), 56_000)

    sale = sell(seller, 12.35, day)
    assert [line["amount"] for line in sale["lines"]] == [0, Fraction("54.34"), Fraction("-1.24")]
    void_sale(sale)

    # The second time, 100 contracts take it all.
    for amount in [4_300_000, 4_900_000]:
        sale = within_ten_seconds(lambda: sell(seller, 1_000_000, day))
        assert (sale["amount"], in_storage(seller)) == (amount, 0)
        assert items(f"/lines?storage_sale_id={sale['id']}") == sale["lines"]
        assert settle(seller)["storage_charges"] == 100_000
        assert (within_ten_seconds(lambda: void_sale(sale))["amount"], in_storage(seller)) == (0, 1_000_000)
        assert settle(seller)["amount"] == -amount
        for _ in range(100):
            add_contract(seller, 10_001, 5, day, day)


def a_thousand_loads_are_settled_at_once():
    seller = add_seller("cash")
    farm = add_farm(seller, {})
    tickets = [deliver(f"cash-{n}", farm, october(5), 56_000)["ticket"] for n in range(1000)]

    made = within_ten_seconds(lambda: settle(seller))
    assert [row["ticket"] for row in made["loads"]] == tickets
    assert sum(row["amount"] for row in made["loads"]) == made["amount"] == 4_000_000
    assert within_ten_seconds(lambda: call("GET", f"/settlements/{made['id']}")) == made


def a_full_page_of_the_largest_tables_is_listed():
    tables = {"moisture": [{"up_to": n / 100} for n in range(3600)], "damage": [{"up_to": 100}]}
    days = [f"{year}-01-01" for year in range(1800, 2001)]
    for day in days:
        call("PUT", f"/tables/{day}", tables)

    status, text = within_ten_seconds(lambda: send("GET", "/tables", None, PORTS[0], ADMIN_TOKEN))
    assert status == 200, text
    page = json.loads(text)
    assert [(each["starts_on"], len(each["moisture"])) for each in page["items"]] == [(day, 3600) for day in days[:200]]
    assert call("GET", f"/tables?limit=1&after={page['next']}")["items"][0]["starts_on"] == days[200]
    for day in days:
        call("DELETE", f"/tables/{day}")


def the_largest_inputs_work():
    rows = [{"up_to": n / 20} for n in range(1, 2001)]
    call("PUT", "/tables/2020-11-01", {"moisture": rows, "damage": [{"up_to": 100}]})
    sellers = [add_seller("cash") for _ in range(101)]
    farm = add_farm(sellers[0], {seller: 0.9901 for seller in sellers[1:]})
    firsts = [add_contract(seller, 0.01, 1000, "0001-01-01", "2020-11-01") for seller in sellers]
    for seller in sellers:
        add_contract(seller, 100_000_000, 1000, "0001-01-01", "9999-12-31")

    load = deliver("x" * 40, farm, "2020-11-01", 1_000_000, moisture=100)
    assert len(load["lines"]) == 202
    assert sum(line["bushels"] for line in load["lines"]) == load["bushels"] == Fraction("17857.14")
    assert sum(line["amount"] for line in load["lines"]) == 17_857_140

    for id in firsts:
        call("PATCH", f"/contracts/{id}", {"bushels": 100_000_000, "price": 500})
    assert items(f"/waiting-loads?seller_id={sellers[-1]}")[0]["id"] == load["id"]
    for use_current, amount in [(False, 17_857_140), (True, 8_928_570)]:
        options = {"use_current_contracts": use_current, "use_current_postings": use_current}
        corrected = correct(load["id"], "x" * 500, ticket="y" * 40, **options)
        assert sum(line["amount"] for line in corrected["lines"]) == amount
        assert load["id"] not in [each["id"] for each in items("/waiting-loads")]

    voided = call("POST", f"/loads/{load['id']}/void", {"reason": "x" * 500})
    assert sum(line["amount"] for line in voided["lines"]) == 0
    assert items(f"/lines?load_id={load['id']}") == voided["lines"]
    assert call("GET", "/shortfalls")["contracts"][-1]["likely_short"] == 100_000_000


with two_servers():
    moisture = [{"up_to": 15}, {"up_to": 20, "shrink": 7, "discount": 0.2}]
    call("PUT", f"/tables/{october(1)}", {"moisture": moisture, "damage": [{"up_to": 5}]})
    call("PUT", f"/cash-prices/{october(1)}", {"price": 4})
    call("PUT", "/cash-prices/2020-12-01", {"price": 4.4})
    call("PUT", f"/storage-rates/{october(1)}", {"per_day": 0.002, "free_days": 10})

    settlements_match_a_model()
    four_scales_fill_contracts_in_order()
    the_office_works_while_the_scales_do()
    loads_keep_the_terms_that_they_raced_with()
    loads_keep_the_postings_that_they_raced_with()
    one_load_gets_each_ticket()
    sales_race_with_voids_and_corrections()
    a_thousand_loads_are_sold_at_once()
    a_thousand_loads_are_settled_at_once()
    a_full_page_of_the_largest_tables_is_listed()
    the_largest_inputs_work()
