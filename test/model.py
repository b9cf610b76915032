# A plain model of the elevator, written from SPEC.md and NOTES.md in exact fractions. Its methods
# take what the API does, and raise Refused where the API should refuse.
from collections import Counter, namedtuple
from copy import deepcopy
from dataclasses import dataclass, field
from datetime import date
from fractions import Fraction

from served import Refused

CENT = Fraction(1, 100)

Line = namedtuple(
    "Line",
    "seller_id kind contract_id bushels price discount amount storage_sale_id per_day days",
    defaults=[None] * 3,
)

Correction = namedtuple("Correction", "reason earlier_ticket readers")

Postings = namedtuple("Postings", "tables cash_prices")


def rounded(number):
    return int(number / CENT + Fraction(1, 2)) * CENT


def priced_line(seller, kind, contract_id, bushels, price, discount):
    discount = min(discount, price)
    return Line(seller, kind, contract_id, bushels, price, discount, rounded(bushels * (price - discount)))


def standing(postings, day, refusal):
    days = [posted for posted in postings if posted <= day]
    if not days:
        raise Refused(refusal)
    return postings[max(days)]


def row_for(table, reading, refusal):
    for row in table:
        if reading <= row["up_to"]:
            return row
    raise Refused(refusal)


def split(bushels, shares):
    exact = {seller: bushels * percent / 100 for seller, percent in shares.items()}
    parts = {seller: part // CENT * CENT for seller, part in exact.items()}
    while sum(parts.values()) < bushels:
        parts[min(parts, key=lambda seller: (parts[seller] - exact[seller], seller))] += CENT
    return parts


def stored(lines):
    return sum(line.bushels for line in lines if line.kind == "storage")


def totals(lines):
    return {
        "sold_bushels": sum(line.bushels for line in lines) - stored(lines),
        "stored_bushels": stored(lines),
        "storage_charges": -sum(line.amount for line in lines if line.per_day),
        "amount": sum(line.amount for line in lines),
    }


def reversal(line):
    return line._replace(bushels=-line.bushels, amount=-line.amount)


@dataclass(eq=False)
class Load:
    reading: dict = field(default_factory=dict)  # all that was keyed, with the ticket
    bushels: Fraction = 0
    discount: Fraction = 0
    choices: dict = field(default_factory=dict)  # everyone's, from when it came in
    contracts: dict = field(default_factory=dict)  # everyone's, as this load sees them
    postings: Postings = None  # as this load sees them
    portions: list = field(default_factory=list)  # where its corn went, before any sale
    sales: list = field(default_factory=list)  # the lines of its sales that aren't void
    lines: list = field(default_factory=list)  # all that were ever added
    corrections: list = field(default_factory=list)
    sellers: set = field(default_factory=set)  # all who ever shared in it
    is_void: bool = False

    def sold(self, seller):
        return sum(line.bushels for line in self.sales if line.seller_id == seller and line.price)

    def in_storage(self, seller):
        return stored(each for each in self.portions if each.seller_id == seller) - self.sold(seller)


@dataclass
class Sale:
    fields: dict
    lines: list  # each with its load


@dataclass
class Settlement:
    lines: list
    rows: list  # each with its load


class Elevator:
    def __init__(self):
        self.excess, self.open_lines = {}, {}  # by seller, and each line is with its load
        self.tables, self.cash_prices, self.storage_rates = {}, {}, {}  # by day
        self.farms, self.contracts = {}, {}  # by id
        self.retired_farms, self.loads, self.sales = set(), [], []

    def delivered(self, contract_id, apart_from=None):
        portions = [each for load in self.loads if load is not apart_from for each in load.portions]
        sales = [each for load in self.loads for each in load.sales]
        return sum(each.bushels for each in portions + sales if each.contract_id == contract_id)

    def waiting_sellers(self, load):
        day, sellers = load.reading["delivered_on"], set()
        queue = sorted(load.contracts, key=lambda id: (load.contracts[id]["deadline"], id)) + [None]
        for portion in load.portions:
            if portion.kind == "storage" and not load.in_storage(portion.seller_id):
                continue
            for id in queue[: queue.index(portion.contract_id)]:
                terms = load.contracts[id]
                if terms["seller_id"] == portion.seller_id and terms["opens_on"] <= day <= terms["deadline"]:
                    if self.delivered(id) < self.contracts[id]["bushels"]:
                        sellers.add(portion.seller_id)
        return sellers

    def current_postings(self):
        return Postings(dict(self.tables), dict(self.cash_prices))

    def check_ticket(self, ticket, apart_from=None):
        live = [load for load in self.loads if not load.is_void and load is not apart_from]
        if ticket.lower() in [load.reading["ticket"].lower() for load in live]:
            raise Refused("duplicate_ticket")

    def record(self, reading):
        if reading["farm_id"] in self.retired_farms:
            raise Refused("farm_retired")
        postings = self.current_postings()
        grade = self.grade(reading, postings)
        self.check_ticket(reading["ticket"])
        load = Load(choices=dict(self.excess))
        self.apply(load, reading, deepcopy(self.contracts), postings, *grade)
        self.loads.append(load)
        return load

    def correct(self, load, reason, changes, use_current_contracts=False, use_current_postings=False):
        if load.is_void:
            raise Refused("load_void")
        reading = {**load.reading, **changes}
        contracts = deepcopy(self.contracts) if use_current_contracts else load.contracts
        postings = self.current_postings() if use_current_postings else load.postings
        sellers = {*self.farms[load.reading["farm_id"]], *self.farms[reading["farm_id"]]}
        earlier_ticket = load.reading["ticket"] if reading["ticket"] != load.reading["ticket"] else None
        grade = self.grade(reading, postings)
        self.check_ticket(reading["ticket"], apart_from=load)
        self.apply(load, reading, contracts, postings, *grade)
        load.corrections.append(Correction(reason, earlier_ticket, sellers))
        return load

    def void(self, load, reason):
        if load.is_void:
            raise Refused("load_void")
        if load.sales:
            raise Refused("stored_corn_sold")
        self.restate(load, [])
        load.is_void, load.bushels = True, 0
        load.corrections.append(Correction(reason, None, set(self.farms[load.reading["farm_id"]])))
        return load

    def sell(self, seller_id, bushels, sold_on):
        loads = [load for load in self.loads if load.reading["delivered_on"] <= sold_on]
        if sum(load.in_storage(seller_id) for load in loads) < bushels:
            raise Refused("not_enough_stored")
        room = {
            id: terms["bushels"] - self.delivered(id)
            for id, terms in sorted(self.contracts.items(), key=lambda each: (each[1]["deadline"], each[0]))
            if terms["seller_id"] == seller_id and terms["opens_on"] <= sold_on <= terms["deadline"]
        }

        lines, wanted = [], bushels
        for load in sorted(loads, key=lambda load: load.reading["delivered_on"]):
            if taken := min(wanted, load.in_storage(seller_id)):
                lines += [(load, line) for line in self.sell_from(load, seller_id, taken, sold_on, room)]
                wanted -= taken

        id = len(self.sales) + 1
        lines = [(load, line._replace(storage_sale_id=id)) for load, line in lines]
        for load, line in lines:
            load.sales.append(line)
            self.add_line(load, line)
        fields = {"id": id, "seller_id": seller_id, "bushels": bushels, "sold_on": sold_on, "is_void": False}
        self.sales.append(Sale(fields, lines))
        return self.sales[-1]

    def sell_from(self, load, seller, bushels, day, room):
        yield Line(seller, "storage", None, -bushels, None, None, 0)
        left = bushels
        for id in room:
            if filled := min(left, room[id]):
                yield priced_line(seller, "contract", id, filled, self.contracts[id]["price"], load.discount)
                room[id] -= filled
                left -= filled
        if left:
            yield priced_line(seller, "cash", None, left, standing(self.cash_prices, day, "no_cash_price"), load.discount)

        delivered_on = load.reading["delivered_on"]
        if any(posted <= delivered_on for posted in self.storage_rates):
            rate = standing(self.storage_rates, delivered_on, None)
            days = max(0, (date.fromisoformat(day) - date.fromisoformat(delivered_on)).days - rate["free_days"])
            if charge := rounded(bushels * rate["per_day"] * days):
                yield Line(seller, "storage_charge", None, 0, None, None, -charge, None, rate["per_day"], days)

    def void_sale(self, made, reason):
        if made.fields["is_void"]:
            raise Refused("sale_void")
        for load, line in list(made.lines):
            load.sales.remove(line)
            made.lines.append((load, reversal(line)))
            self.add_line(load, reversal(line))
        made.fields.update(is_void=True, reason=reason)
        return made

    def amend(self, contract_id, changes):
        terms = {**self.contracts[contract_id], **changes}
        if terms["bushels"] < self.delivered(contract_id):
            raise Refused("already_delivered")
        self.contracts[contract_id] = terms

    def settle(self, seller):
        if not self.open_lines[seller]:
            raise Refused("nothing_to_settle")
        settled, self.open_lines[seller] = self.open_lines[seller], []
        rows = []
        for load in sorted(self.loads, key=lambda load: load.reading["delivered_on"]):
            if lines := [line for each, line in settled if each is load]:
                reading = {name: value for name, value in load.reading.items() if name != "farm_id"}
                rows.append((load, {**reading, **totals(lines)}))
        return Settlement([line for _, line in settled], rows)

    def grade(self, reading, postings):
        tables = standing(postings.tables, reading["delivered_on"], "no_tables")
        wet = row_for(tables["moisture"], reading["moisture"], "too_wet")
        damaged = row_for(tables["damage"], reading["damage"], "too_damaged")
        bushels = Fraction(reading["gross_pounds"] - reading["tare_pounds"], 56)
        for row in [wet, damaged]:
            bushels -= bushels * row["shrink"] / 100
        return rounded(bushels), wet["discount"] + damaged["discount"]

    def apply(self, load, reading, contracts, postings, bushels, discount):
        day, shares = reading["delivered_on"], self.farms[reading["farm_id"]]
        choices = {seller: self.excess[seller] for seller in shares} | load.choices
        queue = sorted(contracts.items(), key=lambda each: (each[1]["deadline"], each[0]))

        parts = split(bushels, shares)
        if load.sales and (day, discount) != (load.reading["delivered_on"], load.discount):
            raise Refused("stored_corn_sold")
        if any(parts.get(seller, 0) < load.sold(seller) for seller in load.sellers):
            raise Refused("stored_corn_sold")

        portions = []
        for seller, part in parts.items():
            left = part - load.sold(seller)
            for id, terms in queue:
                if left and terms["seller_id"] == seller and terms["opens_on"] <= day <= terms["deadline"]:
                    taken = min(left, self.contracts[id]["bushels"] - self.delivered(id, apart_from=load))
                    if taken:
                        portions.append(priced_line(seller, "contract", id, taken, terms["price"], discount))
                        left -= taken
            if left and choices[seller] == "cash":
                price = standing(postings.cash_prices, day, "no_cash_price")
                portions.append(priced_line(seller, "cash", None, left, price, discount))
            elif left + load.sold(seller):
                portions.append(Line(seller, "storage", None, left + load.sold(seller), None, None, 0))

        load.reading, load.bushels, load.choices, load.contracts = reading, bushels, choices, contracts
        load.discount, load.postings = discount, postings
        load.sellers.update(shares)
        self.restate(load, portions)

    def restate(self, load, portions):
        before, after = Counter(load.portions), Counter(portions)
        for line in [reversal(each) for each in before - after] + list(after - before):
            self.add_line(load, line)
        load.portions = portions

    def add_line(self, load, line):
        load.lines.append(line)
        self.open_lines[line.seller_id].append((load, line))
