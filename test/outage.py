#!/usr/bin/env python3
# Calls every route with a request that should succeed, and cuts the server's connection to the
# database at each of that request's round trips in turn. The answer must never be a refusal.
import itertools
import math
import os
import re
import select
import socket
import threading
from pathlib import Path
from urllib.parse import urlsplit

import office
from served import PORTS, call, send, two_servers


class Relay:
    """Stands between the second server and the database."""

    def __init__(self, url):
        self.database, self.listener = urlsplit(url), socket.create_server(("127.0.0.1", 0))
        self.lock, self.messages_left = threading.Lock(), math.inf
        threading.Thread(target=self.accept, daemon=True).start()

    def url(self):
        user = self.database.netloc.rpartition("@")[0]
        return self.database._replace(netloc=f"{user}@127.0.0.1:{self.listener.getsockname()[1]}").geturl()

    def accept(self):
        while True:
            threading.Thread(target=self.carry, args=[self.listener.accept()[0]], daemon=True).start()

    def cut_after(self, messages):
        """Returns whether the cut that was last asked for has been made."""
        with self.lock:
            was_cut, self.messages_left = self.messages_left < 0, messages
        return was_cut

    def is_cut(self):
        with self.lock:
            self.messages_left -= 1
            return self.messages_left == -1

    def carry(self, server):
        with server, socket.create_connection((self.database.hostname, self.database.port)) as database:
            while True:
                source = select.select([server, database], [], [])[0][0]
                message = source.recv(1 << 20)
                if not message or (source is server and self.is_cut()):
                    return
                (database if source is server else server).sendall(message)


numbers = itertools.count(1)
DAY = "2020-10-05"
TABLES = {"moisture": [{"up_to": 15}], "damage": [{"up_to": 5}]}
POSTINGS = {"tables": TABLES, "cash-prices": {"price": 4}, "storage-rates": {"per_day": 0.002, "free_days": 0}}
REASON = {"reason": "misread"}

# These are the first of their kinds to be added. The tenant chose cash, and the landlord storage.
TENANT, LANDLORD, FARM, CONTRACT = 1, 2, 1, 1
TERMS = office.contract_body(TENANT, 10, 5, DAY, DAY)
SALE = office.sale_body(LANDLORD, 1, "2020-12-04")


def truck(net=56_000):
    return office.load_body(f"T{next(numbers)}", FARM, DAY, net)


def load():
    return call("POST", "/loads", truck())["id"]


def sale():
    return call("POST", "/storage-sales", SALE)["id"]


def unsettled():
    load()
    return {"seller_id": TENANT}


def posting(name):
    call("PUT", f"/{name}/2020-11-01", POSTINGS[name])
    return "2020-11-01"


def mending():
    return {**REASON, **truck(net=28_000), "use_current_contracts": True, "use_current_postings": True}


# Each gives what goes in its route's path, and a body. It's called afresh for each try.
WRITES = {
    "POST /accounts": lambda: (None, office.account_body("seller", seller_id=TENANT)),
    "POST /accounts/:id/token": lambda: (office.add_account("manager"), None),
    "DELETE /accounts/:id/token": lambda: (office.add_account("manager"), None),
    "POST /sellers": lambda: (None, {"name": "A seller"}),
    "PUT /sellers/:id/excess": lambda: (TENANT, {"excess": "cash"}),
    "POST /farms": lambda: (None, office.farm_body(TENANT, {})),
    "POST /farms/:id/retire": lambda: (office.add_farm(TENANT, {LANDLORD: 40}), None),
    **{f"PUT /{name}/:day": lambda body=body: (DAY, body) for name, body in POSTINGS.items()},
    **{f"DELETE /{name}/:day": lambda name=name: (posting(name), None) for name in POSTINGS},
    "POST /contracts": lambda: (None, TERMS),
    "PATCH /contracts/:id": lambda: (CONTRACT, {"price": 6}),
    "POST /loads": lambda: (None, truck()),
    "POST /loads/:id/corrections": lambda: (load(), mending()),
    "POST /loads/:id/void": lambda: (load(), REASON),
    "POST /storage-sales": lambda: (None, SALE),
    "POST /storage-sales/:id/void": lambda: (sale(), REASON),
    "POST /settlements": lambda: (None, unsettled()),
}


# These come from the source, so a route that's added later can't be left out.
def routes():
    source = "".join(path.read_text() for path in sorted(Path(__file__).parent.parent.glob("src/*.stet")))
    found = re.findall(r'"((?:GET|POST|PUT|PATCH|DELETE) /\S+)"', source)
    assert set(WRITES) <= set(found)
    return found


def status_if_cut(route, after):
    """Returns none if the request has too few round trips to be cut there."""
    method, path = route.split()
    name, body = (DAY if ":day" in path else 1, None) if method == "GET" else WRITES[route]()
    path, key = re.sub(r":\w+", str(name), path), {"Idempotency-Key": f"key-{next(numbers)}"}

    # The last cut may have come after its reply, so the first of these may only find that out.
    assert any(send("PUT", "/sellers/1/excess", {"excess": "cash"}, PORTS[1], token)[0] == 204 for _ in range(2))
    relay.cut_after(after)
    status, text = send(method, path, body, PORTS[1], token, key)
    was_cut = relay.cut_after(math.inf)
    assert status < 300 or (was_cut and status == 503), (route, after, status, text)
    return status if was_cut else None


relay = Relay(os.environ["DATABASE_URL"])

# With one connection, which each cut replaces, each try sends much the same messages.
with two_servers(DATABASE_URL=relay.url(), SQL_POOL="1"):
    token = office.issue_token(office.add_account("manager"))  # Unlike the admin's, it's looked up.
    for name, body in POSTINGS.items():
        call("PUT", f"/{name}/{DAY}", body)
    assert (office.add_seller("cash"), office.add_seller("storage")) == (TENANT, LANDLORD)
    assert office.add_farm(TENANT, {LANDLORD: 40}) == FARM
    assert office.add_contract(**TERMS) == CONTRACT
    load()
    office.settle(TENANT)
    sale()

    for route in routes():
        statuses = list(itertools.takewhile(bool, (status_if_cut(route, after) for after in itertools.count())))
        assert 503 in statuses, (route, statuses)
