# A plain model of the elevator, written from SPEC.md and NOTES.md in exact fractions. Its methods
# take what the API does, and raise Refused where the API should refuse.
from collections import Counter, namedtuple
from copy import deepcopy
from dataclasses import dataclass, field
from fractions import Fraction

from served import Refused

CENT = Fraction(1, 100)

Line = namedtuple("Line", "seller_id kind contract_id bushels price discount amount")


def rounded(number):
    return int(number / CENT + Fraction(1, 2)) * CENT


def sale(seller, kind, contract_id, bushels, price, discount):
    discount = min(discount, price)
    return Line(seller, kind, contract_id, bushels, price, discount, rounded(bushels * (price - discount)))


def standing(postings, day, refusal):
    days = [posted for posted in postings if posted <= day]
    if not days:
        raise Refused(refusal)
    return postings[max(days)]


def row_for(table, reading, refusal):
    for row in table:
        if reading <= row["up_to"]:
            return row
    raise Refused(refusal)


def split(bushels, shares):
    exact = {seller: bushels * percent / 100 for seller, percent in shares.items()}
    parts = {seller: part // CENT * CENT for seller, part in exact.items()}
    while sum(parts.values()) < bushels:
        parts[min(parts, key=lambda seller: (parts[seller] - exact[seller], seller))] += CENT
    return parts


def stored(lines):
    return sum(line.bushels for line in lines if line.kind == "storage")


@dataclass
class Load:
    ticket: str
    reading: dict = field(default_factory=dict)
    bushels: Fraction = 0
    choices: dict = field(default_factory=dict)  # everyone's, from when it came in
    contracts: dict = field(default_factory=dict)  # everyone's, as this load sees them
    portions: list = field(default_factory=list)  # where its corn is now
    lines: list = field(default_factory=list)  # all that was ever posted
    reasons: list = field(default_factory=list)  # each with the sellers who may read it
    sellers: set = field(default_factory=set)  # all who ever shared in it
    is_void: bool = False


class Elevator:
    def __init__(self):
        self.excess, self.open_lines = {}, {}  # by seller
        self.tables, self.cash_prices = {}, {}  # by day
        self.farms, self.contracts = {}, {}  # by id
        self.retired_farms, self.loads = set(), []

    def delivered(self, contract_id, apart_from=None):
        portions = (each for load in self.loads if load is not apart_from for each in load.portions)
        return sum(each.bushels for each in portions if each.contract_id == contract_id)

    def waiting_sellers(self, load):
        day, sellers = load.reading["delivered_on"], set()
        queue = sorted(load.contracts, key=lambda id: (load.contracts[id]["deadline"], id)) + [None]
        for portion in load.portions:
            for id in queue[: queue.index(portion.contract_id)]:
                terms = load.contracts[id]
                if terms["seller_id"] == portion.seller_id and terms["opens_on"] <= day <= terms["deadline"]:
                    if self.delivered(id) < self.contracts[id]["bushels"]:
                        sellers.add(portion.seller_id)
        return sellers

    def record(self, ticket, reading):
        if reading["farm_id"] in self.retired_farms:
            raise Refused("farm_retired")
        grade = self.grade(reading)
        if any(load.ticket.lower() == ticket.lower() and not load.is_void for load in self.loads):
            raise Refused("duplicate_ticket")
        load = Load(ticket, choices=dict(self.excess))
        self.apply(load, reading, deepcopy(self.contracts), *grade)
        self.loads.append(load)
        return load

    def correct(self, load, reason, changes, use_current_contracts):
        if load.is_void:
            raise Refused("load_void")
        reading = {**load.reading, **changes}
        contracts = deepcopy(self.contracts) if use_current_contracts else load.contracts
        sellers = {*self.farms[load.reading["farm_id"]], *self.farms[reading["farm_id"]]}
        self.apply(load, reading, contracts, *self.grade(reading))
        load.reasons.append((reason, sellers))
        return load

    def void(self, load, reason):
        if load.is_void:
            raise Refused("load_void")
        self.post(load, [])
        load.is_void, load.bushels = True, 0
        load.reasons.append((reason, set(self.farms[load.reading["farm_id"]])))
        return load

    def amend(self, contract_id, changes):
        terms = {**self.contracts[contract_id], **changes}
        if terms["bushels"] < self.delivered(contract_id):
            raise Refused("already_delivered")
        self.contracts[contract_id] = terms

    def settle(self, seller):
        if not self.open_lines[seller]:
            raise Refused("nothing_to_settle")
        lines, self.open_lines[seller] = self.open_lines[seller], []
        return lines

    def grade(self, reading):
        tables = standing(self.tables, reading["delivered_on"], "no_tables")
        wet = row_for(tables["moisture"], reading["moisture"], "too_wet")
        damaged = row_for(tables["damage"], reading["damage"], "too_damaged")
        bushels = Fraction(reading["gross_pounds"] - reading["tare_pounds"], 56)
        for row in [wet, damaged]:
            bushels -= bushels * row["shrink"] / 100
        return rounded(bushels), wet["discount"] + damaged["discount"]

    def apply(self, load, reading, contracts, bushels, discount):
        day, shares = reading["delivered_on"], self.farms[reading["farm_id"]]
        choices = {seller: self.excess[seller] for seller in shares} | load.choices
        queue = sorted(contracts.items(), key=lambda each: (each[1]["deadline"], each[0]))

        portions = []
        for seller, left in split(bushels, shares).items():
            for id, terms in queue:
                if left and terms["seller_id"] == seller and terms["opens_on"] <= day <= terms["deadline"]:
                    taken = min(left, self.contracts[id]["bushels"] - self.delivered(id, apart_from=load))
                    if taken:
                        portions.append(sale(seller, "contract", id, taken, terms["price"], discount))
                        left -= taken
            if left and choices[seller] == "cash":
                price = standing(self.cash_prices, day, "no_cash_price")
                portions.append(sale(seller, "cash", None, left, price, discount))
            elif left:
                portions.append(Line(seller, "storage", None, left, None, None, 0))

        load.reading, load.bushels, load.choices, load.contracts = reading, bushels, choices, contracts
        load.sellers.update(shares)
        self.post(load, portions)

    def post(self, load, portions):
        before, after = Counter(load.portions), Counter(portions)
        reversals = [each._replace(bushels=-each.bushels, amount=-each.amount) for each in before - after]
        for line in reversals + list(after - before):
            load.lines.append(line)
            self.open_lines[line.seller_id].append(line)
        load.portions = portions
