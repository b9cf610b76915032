#!/usr/bin/env python3
# Takes random steps on both the built server and the plain model in model.py, and compares them.
# Set SEED to try another season.
import os
import random
from collections import Counter
from fractions import Fraction

from model import Elevator, Line, stored
from served import NotFound, Refused, call, items, two_servers

rng = random.Random(int(os.environ.get("SEED", 1)))
model = Elevator()
loads, settlements, tokens = {}, {}, {}
seen = Counter()


def number(low, high, places):
    return Fraction(rng.randint(low * 10**places, high * 10**places), 10**places)


# With few days and readings to choose from, they often tie with a deadline or a table's row.
def any_day():
    return f"2020-10-{rng.randint(1, 12):02}"


def any_price():
    return rng.choice([number(3, 6, 4), number(3, 6, 2), Fraction(1, 4)])  # A discount can exceed the last.


def any_reading():
    return {
        "farm_id": rng.choice(list(model.farms)),
        "delivered_on": any_day(),
        "gross_pounds": rng.choice([30_001, *(rng.randint(30_001, 90_000) for _ in range(15))]),
        "tare_pounds": rng.choice([30_000, rng.randint(0, 30_000)]),
        "moisture": rng.choice([rng.randint(13, 21), number(13, 20, 4)]),
        "damage": rng.choice([rng.randint(0, 11), number(0, 10, 4)]),
    }


def any_terms():
    opens_on, deadline = sorted([any_day(), any_day()])
    return {"bushels": number(1, 900, 2), "price": any_price(), "opens_on": opens_on, "deadline": deadline}


def some_of(fields):
    return {name: value for name, value in fields.items() if rng.random() < 0.3}


def as_lines(rows):
    return Counter(Line(*(row.get(name) for name in Line._fields)) for row in rows)


def both(in_model, *request):
    """Returns the model's answer and the server's, or None if both refuse for the same reason."""
    answers = []
    for step in [in_model, lambda: call(*request)]:
        try:
            answers.append(step())
        except Refused as refusal:
            answers.append(refusal)
    if not any(isinstance(each, Refused) for each in answers):
        return answers
    assert repr(answers[0]) == repr(answers[1]), (request, answers)
    seen[str(answers[0])] += 1


def change_load(in_model, path, body):
    if answers := both(in_model, "POST", path, body):
        load, reply = answers
        loads[reply["id"]] = load
        assert {name: reply[name] for name in load.reading} == load.reading, answers
        assert (reply["bushels"], reply["is_void"]) == (load.bushels, load.is_void), answers
        assert as_lines(reply["lines"]) == Counter(load.lines), answers
        seen.update((line.kind, line.bushels > 0) for line in load.lines)


def record():
    ticket, reading = f"{rng.choice('tT')}{rng.randint(1, 600)}", any_reading()
    change_load(lambda: model.record(ticket, reading), "/loads", {"ticket": ticket, **reading})


def correct_load(id, changes, use_current=False):
    reason = f"correction {len(loads[id].reasons)}"
    body = {"reason": reason, "use_current_contracts": use_current, **changes}
    change_load(lambda: model.correct(loads[id], reason, changes, use_current), f"/loads/{id}/corrections", body)


def correct():
    correct_load(rng.choice(list(loads)), some_of(any_reading()), use_current=rng.random() < 0.25)


def move_a_waiting_load():
    if rows := items("/waiting-loads"):
        id = rng.choice(rows)["id"]
        before = Counter(loads[id].portions)
        correct_load(id, {})
        assert Counter(loads[id].portions) != before
        assert id not in [row["id"] for row in items("/waiting-loads")]
        seen["moved"] += 1


def void():
    id = rng.choice(list(loads))
    change_load(lambda: model.void(loads[id], "keyed twice"), f"/loads/{id}/void", {"reason": "keyed twice"})


def add_seller():
    excess = rng.choice(["cash", "storage"])
    id = call("POST", "/sellers", {"name": "A seller", "excess": excess})["id"]
    model.excess[id], model.open_lines[id] = excess, []
    account = call("POST", "/accounts", {"name": "A seller", "role": "seller", "seller_id": id})
    tokens[id] = call("POST", f"/accounts/{account['id']}/token")["token"]


def choose_excess():
    seller, excess = rng.choice(list(tokens)), rng.choice(["cash", "storage"])
    call("PUT", f"/sellers/{seller}/excess", {"excess": excess}, token=tokens[seller])
    model.excess[seller] = excess


def add_farm():
    percents = rng.choice([[], [50], [25, 25], [Fraction("33.3333")] * 2, [number(1, 30, 4) for _ in range(3)]])
    tenant, *owners = rng.sample(list(tokens), len(percents) + 1)
    landlords = [{"seller_id": seller, "percent": percent} for seller, percent in zip(owners, percents)]
    id = call("POST", "/farms", {"name": "A farm", "tenant_id": tenant, "landlords": landlords})["id"]
    model.farms[id] = {tenant: 100 - sum(percents), **dict(zip(owners, percents))}


def change_lease():
    add_seller()
    id = rng.choice(list(model.farms))
    call("POST", f"/farms/{id}/retire")
    model.retired_farms.add(id)
    add_farm()


def add_contract():
    terms = {"seller_id": rng.choice(list(tokens)), **any_terms()}
    model.contracts[call("POST", "/contracts", terms)["id"]] = terms


def amend():
    id, terms = rng.choice(list(model.contracts)), any_terms()
    names = rng.choice([["bushels"], ["price"], ["opens_on", "deadline"], list(terms)])
    changes = {name: terms[name] for name in names}
    both(lambda: model.amend(id, changes), "PATCH", f"/contracts/{id}", changes)


def any_table(limits):
    return [{"up_to": limit, "shrink": number(0, 9, 4), "discount": number(0, 1, 3) / 2} for limit in limits]


# No tables ever stand on October 1, and no cash price until the 3rd.
def post_tables(day=None):
    day = day or max(any_day(), "2020-10-02")
    model.tables[day] = {"moisture": any_table([14, 15, 17, 20]), "damage": any_table([2, 5, 10])}
    call("PUT", f"/tables/{day}", model.tables[day])


def post_cash_price(day=None):
    day = day or max(any_day(), "2020-10-03")
    model.cash_prices[day] = any_price()
    call("PUT", f"/cash-prices/{day}", {"price": model.cash_prices[day]})


def settle():
    seller = rng.choice(list(tokens))
    if answers := both(lambda: model.settle(seller), "POST", "/settlements", {"seller_id": seller}):
        lines, reply = settlements[answers[1]["id"]] = answers
        assert (reply["seller_id"], reply["line_count"]) == (seller, len(lines)), answers
        assert reply["amount"] == sum(line.amount for line in lines), answers
        assert reply["stored_bushels"] == stored(lines), answers
        assert reply["sold_bushels"] == sum(line.bushels for line in lines) - stored(lines), answers


def check_what_a_seller_sees(seller):
    token = tokens[seller]
    lines = [line for load in model.loads for line in load.lines if line.seller_id == seller]
    rows = items("/lines", token)
    assert as_lines(rows) == Counter(lines)
    assert call("GET", f"/sellers/{seller}/balance", token=token) == {
        "stored_bushels": stored(lines),
        "unsettled_amount": sum(line.amount for line in model.open_lines[seller]),
    }
    assert items("/contracts", token) == [
        {"id": id, **terms, "delivered": model.delivered(id), "remaining": terms["bushels"] - model.delivered(id)}
        for id, terms in model.contracts.items()
        if terms["seller_id"] == seller
    ]
    assert [each["id"] for each in items("/loads", token)] == [
        id for id, load in loads.items() if seller in model.farms[load.reading["farm_id"]]
    ]

    # Each settlement and its lines are still just as they were when it was made.
    own = [(lines, reply) for lines, reply in settlements.values() if reply["seller_id"] == seller]
    assert items("/settlements", token) == [reply for _, reply in own]
    for lines, reply in own:
        assert as_lines(row for row in rows if row.get("settlement_id") == reply["id"]) == Counter(lines)


def check_waiting_loads():
    waiting = {id: model.waiting_sellers(load) for id, load in loads.items()}
    rows = items("/loads")
    assert items("/waiting-loads") == [row for row in rows if waiting[row["id"]]]
    for seller in tokens:
        assert items(f"/waiting-loads?seller_id={seller}") == [row for row in rows if seller in waiting[row["id"]]]


def check_reasons(id, load):
    for seller, token in tokens.items():
        try:
            reasons = [row["reason"] for row in items(f"/loads/{id}/corrections", token)]
        except NotFound:
            reasons = None
        own = [reason for reason, sellers in load.reasons if seller in sellers]
        assert reasons == (own if seller in load.sellers else None), (id, seller, reasons)


STEPS = {
    record: 30, correct: 22, void: 4, add_contract: 12, amend: 10, settle: 12,
    choose_excess: 3, post_tables: 3, post_cash_price: 3, change_lease: 0.5, move_a_waiting_load: 2,
}  # fmt: skip

with two_servers():
    for step in [add_seller] * 5 + [add_farm] * 8 + [add_contract] * 10:
        step()
    post_tables("2020-10-02")
    post_cash_price("2020-10-03")
    while not loads:
        record()

    for _ in range(20):
        for step in rng.choices(list(STEPS), list(STEPS.values()), k=60):
            step()
        for seller in tokens:
            check_what_a_seller_sees(seller)
        check_waiting_loads()

    for id, load in loads.items():
        check_reasons(id, load)

# The season has to have reached each refusal, posted and reversed each kind of line, and moved a
# waiting load.
refusals = """farm_retired duplicate_ticket load_void already_delivered nothing_to_settle
    no_tables no_cash_price too_wet too_damaged""".split()
kinds = [(kind, is_posted) for kind in ["contract", "cash", "storage"] for is_posted in [True, False]]
assert set(seen) == {*refusals, *kinds, "moved"}, seen
