# The requests that the scripts make. Each `_body` function only builds one, so that a script can
# send it in its own way.
from served import PORTS, call


def account_body(role, **more):
    return {"name": f"A {role}", "role": role, **more}


def farm_body(tenant, landlords):
    """`landlords` maps each one's id to their percentage."""
    shares = [{"seller_id": seller, "percent": percent} for seller, percent in landlords.items()]
    return {"name": "A farm", "tenant_id": tenant, "landlords": shares}


def contract_body(seller_id, bushels, price, opens_on, deadline):
    return {"seller_id": seller_id, "bushels": bushels, "price": price, "opens_on": opens_on, "deadline": deadline}


def load_body(ticket, farm, day, net, moisture=15):
    reading = {"gross_pounds": net, "tare_pounds": 0, "moisture": moisture, "damage": 0}
    return {"ticket": ticket, "farm_id": farm, "delivered_on": day, **reading}


def sale_body(seller, bushels, day):
    return {"seller_id": seller, "bushels": bushels, "sold_on": day}


def add_account(role, **more):
    return call("POST", "/accounts", account_body(role, **more))["id"]


def issue_token(account):
    return call("POST", f"/accounts/{account}/token")["token"]


def add_seller(excess):
    return call("POST", "/sellers", {"name": "A seller", "excess": excess})["id"]


def add_farm(tenant, landlords):
    return call("POST", "/farms", farm_body(tenant, landlords))["id"]


def add_contract(seller_id, bushels, price, opens_on, deadline):
    return call("POST", "/contracts", contract_body(seller_id, bushels, price, opens_on, deadline))["id"]


def deliver(ticket, farm, day, net, moisture=15, port=PORTS[0]):
    return call("POST", "/loads", load_body(ticket, farm, day, net, moisture), port)


def correct(load, reason, port=PORTS[0], **changes):
    return call("POST", f"/loads/{load}/corrections", {"reason": reason, **changes}, port)


def sell(seller, bushels, day, port=PORTS[0]):
    return call("POST", "/storage-sales", sale_body(seller, bushels, day), port)


def settle(seller, port=PORTS[0]):
    return call("POST", "/settlements", {"seller_id": seller}, port)
