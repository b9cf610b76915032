#!/usr/bin/env python3
# Takes random steps on both the built server and the plain model in model.py, and compares them.
# Set SEED to try another season.
import os
import random
from collections import Counter
from fractions import Fraction
from urllib.parse import urlencode

import office
from model import CENT, Elevator, Line, stored, totals
from served import ADMIN_TOKEN, NotFound, Refused, call, items, two_servers

rng = random.Random(int(os.environ.get("SEED", 1)))
model = Elevator()
loads, settlements, tokens = {}, {}, {}
seen = Counter()


def number(low, high, places):
    return Fraction(rng.randint(low * 10**places, high * 10**places), 10**places)


# With few days and readings to choose from, they often tie with a deadline or a table's row.
def any_day():
    return f"2020-10-{rng.randint(1, 12):02}"


def any_price():
    return rng.choice([number(3, 6, 4), number(3, 6, 2), Fraction(1, 4)])  # A discount can exceed the last.


# A new load and a correction both draw from this, so whatever can be mistyped has to be mendable.
def any_reading():
    return {
        "ticket": f"{rng.choice('tT')}{rng.randint(1, 600)}",
        "farm_id": rng.choice(list(model.farms)),
        "delivered_on": any_day(),
        "gross_pounds": rng.choice([30_001, *(rng.randint(30_001, 90_000) for _ in range(15))]),
        "tare_pounds": rng.choice([30_000, rng.randint(0, 30_000)]),
        "moisture": rng.choice([rng.randint(13, 21), number(13, 20, 4)]),
        "damage": rng.choice([rng.randint(0, 11), number(0, 10, 4)]),
    }


def any_terms():
    opens_on, deadline = sorted([any_day(), any_day()])
    return {"bushels": number(1, 900, 2), "price": any_price(), "opens_on": opens_on, "deadline": deadline}


def some_of(fields):
    return {name: value for name, value in fields.items() if rng.random() < 0.3}


def as_line(row):
    return Line(*(row.get(name) for name in Line._fields))


def as_lines(rows):
    return Counter(map(as_line, rows))


def both(in_model, *request):
    """Returns the model's answer and the server's, or None if both refuse for the same reason."""
    answers = []
    for step in [in_model, lambda: call(*request)]:
        try:
            answers.append(step())
        except Refused as refusal:
            answers.append(refusal)
    if not any(isinstance(each, Refused) for each in answers):
        return answers
    assert repr(answers[0]) == repr(answers[1]), (request, answers)
    seen[str(answers[0])] += 1


def change_load(in_model, path, body):
    if answers := both(in_model, "POST", path, body):
        load, reply = answers
        loads[reply["id"]] = load
        assert {name: reply[name] for name in load.reading} == load.reading, answers
        assert (reply["bushels"], reply["is_void"]) == (load.bushels, load.is_void), answers
        assert as_lines(reply["lines"]) == Counter(load.lines), answers
        seen.update((line.kind, line.bushels > 0) for line in load.lines if not line.storage_sale_id)


def record():
    reading = any_reading()
    change_load(lambda: model.record(reading), "/loads", reading)


def correct_load(id, changes, **options):
    reason = f"correction {len(loads[id].corrections)}"
    body = {"reason": reason, **options, **changes}
    change_load(lambda: model.correct(loads[id], reason, changes, **options), f"/loads/{id}/corrections", body)


def any_options(chance):
    return {name: rng.random() < chance for name in ["use_current_contracts", "use_current_postings"]}


def correct():
    correct_load(rng.choice(list(loads)), some_of(any_reading()), **any_options(0.25))


# It's often the load's own ticket, or another's that may be void, in either case.
def mend_a_ticket():
    id, other = rng.choices(list(loads), k=2)
    ticket = rng.choice([loads[id].reading, loads[other].reading, any_reading()])["ticket"]
    correct_load(id, {"ticket": rng.choice([ticket, ticket.swapcase()])})


def correct_a_sold_load():
    if ids := [id for id, load in loads.items() if load.sales]:
        id, name = rng.choice(ids), rng.choice(["gross_pounds", "tare_pounds", "farm_id", "ticket"])
        before = len(loads[id].corrections)
        correct_load(id, {name: any_reading()[name]}, **any_options(0.5))
        if len(loads[id].corrections) > before:
            seen["corrected after a sale"] += 1


def move_a_waiting_load():
    if rows := items("/waiting-loads"):
        id = rng.choice(rows)["id"]
        before = Counter(loads[id].portions)
        correct_load(id, {})
        assert Counter(loads[id].portions) != before
        assert id not in [row["id"] for row in items("/waiting-loads")]
        seen["moved"] += 1


# Whatever has been posted or entered since, a correction that mends nothing has to cost nothing.
# This compares the server with itself, so it doesn't rest on the model's rules.
def correct_nothing():
    waiting = items("/waiting-loads")
    if ids := [row["id"] for row in items("/loads") if not row["is_void"] and row not in waiting]:
        id = rng.choice(ids)
        before = call("GET", f"/loads/{id}")
        model.correct(loads[id], "checked", {})
        assert call("POST", f"/loads/{id}/corrections", {"reason": "checked"}) == before, before


def void():
    id = rng.choice(list(loads))
    change_load(lambda: model.void(loads[id], "keyed twice"), f"/loads/{id}/void", {"reason": "keyed twice"})


def without_lines(sale):
    return {**sale.fields, "amount": sum(line.amount for _, line in sale.lines)}


def change_sale(in_model, path, body):
    if answers := both(in_model, "POST", path, body):
        sale, reply = answers
        rows = reply.pop("lines")
        assert reply == without_lines(sale), answers
        assert [(loads[row["load_id"]], as_line(row)) for row in rows] == sale.lines, (rows, sale)
        seen.update((line.kind, "voided" if reply["is_void"] else "sold") for _, line in sale.lines)


# It's often all that there is, or just too much, or just what one load has.
def sell():
    day, seller = any_day(), rng.choice([id for id in tokens if any(load.in_storage(id) for load in model.loads)] or [1])
    parts = [load.in_storage(seller) for load in model.loads if load.reading["delivered_on"] <= day]
    choices = [sum(parts), sum(parts) + CENT, max(parts, default=0), number(0, 2, 2), number(1, 300, 2), number(1, 900, 2)]
    body = office.sale_body(seller, max(rng.choice(choices), CENT), day)
    change_sale(lambda: model.sell(**body), "/storage-sales", body)


def void_sale():
    if model.sales:
        sale = rng.choice(model.sales[-5:])
        path = f"/storage-sales/{sale.fields['id']}/void"
        change_sale(lambda: model.void_sale(sale, "wrong seller"), path, {"reason": "wrong seller"})


def add_seller():
    excess = rng.choice(["cash", "storage"])
    id = office.add_seller(excess)
    model.excess[id], model.open_lines[id] = excess, []
    tokens[id] = office.issue_token(office.add_account("seller", seller_id=id))


def choose_excess():
    seller, excess = rng.choice(list(tokens)), rng.choice(["cash", "storage"])
    call("PUT", f"/sellers/{seller}/excess", {"excess": excess}, token=tokens[seller])
    model.excess[seller] = excess


def add_farm():
    percents = rng.choice([[], [50], [25, 25], [Fraction("33.3333")] * 2, [number(1, 30, 4) for _ in range(3)]])
    tenant, *owners = rng.sample(list(tokens), len(percents) + 1)
    landlords = dict(zip(owners, percents))
    model.farms[office.add_farm(tenant, landlords)] = {tenant: 100 - sum(percents), **landlords}


def change_lease():
    add_seller()
    id = rng.choice(list(model.farms))
    call("POST", f"/farms/{id}/retire")
    model.retired_farms.add(id)
    add_farm()


def add_contract():
    terms = {"seller_id": rng.choice(list(tokens)), **any_terms()}
    model.contracts[office.add_contract(**terms)] = terms


def amend():
    id, terms = rng.choice(list(model.contracts)), any_terms()
    names = rng.choice([["bushels"], ["price"], ["opens_on", "deadline"], list(terms)])
    changes = {name: terms[name] for name in names}
    both(lambda: model.amend(id, changes), "PATCH", f"/contracts/{id}", changes)


def any_table(limits):
    return [{"up_to": limit, "shrink": number(0, 9, 4), "discount": number(0, 1, 3) / 2} for limit in limits]


# No tables ever stand on October 1, and no cash price until the 3rd.
def post_tables(day=None):
    day = day or max(any_day(), "2020-10-02")
    model.tables[day] = {"moisture": any_table([14, 15, 17, 20]), "damage": any_table([2, 5, 10])}
    call("PUT", f"/tables/{day}", model.tables[day])


def post_cash_price(day=None):
    day = day or max(any_day(), "2020-10-03")
    model.cash_prices[day] = any_price()
    call("PUT", f"/cash-prices/{day}", {"price": model.cash_prices[day]})


# Loads from before October 4 are kept for nothing.
def post_storage_rate(day=None):
    day = day or max(any_day(), "2020-10-04")
    model.storage_rates[day] = {"per_day": rng.choice([number(0, 1, 4), Fraction("0.002")]), "free_days": rng.randint(0, 3)}
    call("PUT", f"/storage-rates/{day}", model.storage_rates[day])


POSTINGS = {"tables": model.tables, "cash-prices": model.cash_prices, "storage-rates": model.storage_rates}


# Only a posting for exactly that day is removed. If it was the last of its kind, another follows,
# or the season would stall.
def remove_posting():
    name, day = rng.choice(list(POSTINGS)), any_day()
    try:
        call("DELETE", f"/{name}/{day}")
        del POSTINGS[name][day]
        seen["removed", name] += 1
    except NotFound:
        assert day not in POSTINGS[name], (name, day)
    check_postings()
    for postings, post in zip(POSTINGS.values(), [post_tables, post_cash_price, post_storage_rate]):
        if not postings:
            post()


def check_postings():
    token = rng.choice(list(tokens.values()))
    for name, postings in POSTINGS.items():
        assert items(f"/{name}?limit=2", token) == [
            {"starts_on": day, **({"price": posted} if name == "cash-prices" else posted)}
            for day, posted in sorted(postings.items())
        ], name


def without_loads(settlement):
    return {name: value for name, value in settlement.items() if name != "loads"}


def settle():
    seller = rng.choice(list(tokens))
    if answers := both(lambda: model.settle(seller), "POST", "/settlements", {"seller_id": seller}):
        made, reply = settlements[answers[1]["id"]] = answers
        assert (reply["seller_id"], reply["line_count"]) == (seller, len(made.lines)), answers
        for name, total in totals(made.lines).items():
            assert reply[name] == total == sum(row[name] for row in reply["loads"]), answers
        ids = {load: id for id, load in loads.items()}
        assert reply["loads"] == [{"load_id": ids[load], **row} for load, row in made.rows], answers


def check_what_a_seller_sees(seller):
    token = tokens[seller]
    lines = [line for load in model.loads for line in load.lines if line.seller_id == seller]
    rows = items("/lines", token)
    assert as_lines(rows) == Counter(lines)
    assert call("GET", f"/sellers/{seller}/balance", token=token) == {
        "stored_bushels": stored(lines),
        "unsettled_amount": sum(line.amount for _, line in model.open_lines[seller]),
    }
    assert items("/contracts", token) == [
        {"id": id, **terms, "delivered": model.delivered(id), "remaining": terms["bushels"] - model.delivered(id)}
        for id, terms in model.contracts.items()
        if terms["seller_id"] == seller
    ]
    assert [each["id"] for each in items("/loads", token)] == [
        id for id, load in loads.items() if seller in model.farms[load.reading["farm_id"]]
    ]

    assert items("/storage-sales", token) == [
        without_lines(sale) for sale in model.sales if sale.fields["seller_id"] == seller
    ]

    # Each settlement, its rows and its lines are still just as they were when it was made.
    own = [(made, reply) for made, reply in settlements.values() if reply["seller_id"] == seller]
    assert items("/settlements", token) == [without_loads(reply) for _, reply in own]
    for made, reply in own:
        assert call("GET", f"/settlements/{reply['id']}", token=token) == reply
        assert as_lines(row for row in rows if row.get("settlement_id") == reply["id"]) == Counter(made.lines)


def check_waiting_loads():
    waiting = {id: model.waiting_sellers(load) for id, load in loads.items()}
    rows = items("/loads")
    assert items("/waiting-loads") == [row for row in rows if waiting[row["id"]]]
    for seller in tokens:
        assert items(f"/waiting-loads?seller_id={seller}") == [row for row in rows if seller in waiting[row["id"]]]


LINE_FILTERS = ["seller_id", "contract_id", "settlement_id", "load_id", "storage_sale_id"]


# Whatever filters are given together, a caller gets just those of their lines that match them all.
# The values come from any line, so they're often another seller's, or match nothing together.
def check_line_filters():
    everyones = items("/lines")
    for token in [ADMIN_TOKEN, rng.choice(list(tokens.values()))]:
        own = [{**row, "is_settled": "settlement_id" in row} for row in items("/lines", token)]
        for _ in range(15):
            samples = [rng.choice(everyones)] * 3 + [rng.choice(everyones)]
            wanted = some_of({name: rng.choice(samples).get(name) for name in LINE_FILTERS})
            wanted = {name: value for name, value in wanted.items() if value}
            wanted |= some_of({"is_settled": rng.random() < 0.5})
            query = urlencode({**wanted, "unknown_id": 1}).lower()
            ids = [row["id"] for row in own if wanted.items() <= row.items()]
            assert [row["id"] for row in items(f"/lines?{query}", token)] == ids, query


def check_corrections(id, load):
    for seller, token in tokens.items():
        try:
            shown = [(row["reason"], row.get("earlier_ticket")) for row in items(f"/loads/{id}/corrections", token)]
        except NotFound:
            shown = None
        own = [(each.reason, each.earlier_ticket) for each in load.corrections if seller in each.readers]
        assert shown == (own if seller in load.sellers else None), (id, seller, shown)


STEPS = {
    record: 30, correct: 22, void: 4, add_contract: 12, amend: 10, settle: 12,
    choose_excess: 3, post_tables: 3, post_cash_price: 3, change_lease: 0.5, move_a_waiting_load: 2,
    sell: 10, void_sale: 6, correct_a_sold_load: 7, post_storage_rate: 2, mend_a_ticket: 4, correct_nothing: 4,
    remove_posting: 5,
}  # fmt: skip

with two_servers():
    for step in [add_seller] * 5 + [add_farm] * 8 + [add_contract] * 10:
        step()
    post_tables("2020-10-02")
    post_cash_price("2020-10-03")
    post_storage_rate("2020-10-04")
    while not loads:
        record()

    for _ in range(20):
        for step in rng.choices(list(STEPS), list(STEPS.values()), k=80):
            step()
        for seller in tokens:
            check_what_a_seller_sees(seller)
        check_waiting_loads()
        check_postings()
        check_line_filters()

    for id, load in loads.items():
        check_corrections(id, load)

# The season has to have reached each refusal, posted and reversed each kind of line for a load
# and for a sale, moved a waiting load, corrected one with sold bushels, and removed each kind of posting.
refusals = """farm_retired duplicate_ticket load_void already_delivered nothing_to_settle
    no_tables no_cash_price too_wet too_damaged not_enough_stored stored_corn_sold sale_void""".split()
kinds = [(kind, is_posted) for kind in ["contract", "cash", "storage"] for is_posted in [True, False]]
kinds += [(kind, how) for kind in ["contract", "cash", "storage", "storage_charge"] for how in ["sold", "voided"]]
removals = [("removed", name) for name in POSTINGS]
assert set(seen) == {*refusals, *kinds, *removals, "moved", "corrected after a sale"}, seen
