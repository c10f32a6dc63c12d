"""What the shop's staff do and see, through the routes."""
import uuid

from .servers import attempt, call


def set_limit(limit):
    call("PUT", "/policy", {"unreturned_limit": limit, "return_days": 30})


def buy(customer, sku, price):
    sale = {"customer": customer, "order_line": uuid.uuid4().hex, "payment_reference": "card"}
    return call("POST", "/purchases", {**sale, "sku": sku, "price": price})["items"][0]


def exchange(item, sku, price, server=0):
    return call("POST", f"/items/{item['id']}/exchange", {"sku": sku, "price": price}, server)


def arrive(sku, slip, server=0, damage=None):
    scan = {"sku": sku, "slip": slip, "damage": damage}
    assert call("POST", "/arrivals", scan, server)["status"] == "matched"


def record_mistyped(item):
    return call("POST", "/arrivals", {"sku": "typo", "slip": item["slip"]})["id"]


def assess(item, deduction, server=0):
    return attempt(f"/items/{item['id']}/assess", server, {"deduction": deduction})


def give_goodwill(item, amount, server=0):
    return attempt(f"/chains/{item['chain_id']}/goodwill", server, {"amount": amount})


def ask_back_a_full_chain(customer):
    set_limit(1_000_000_000)
    items = [buy(customer, "first", 10_000_000)]
    for number in range(199):
        items.append(exchange(items[-1], f"{number:0100}", 4_000_000 - number)["items"][-1])
        call("POST", f"/items/{items[-1]['id']}/dispatch")
    call("POST", f"/items/{items[-1]['id']}/return")
    return items


def unreturned(customer):
    return call("GET", f"/customers/{customer}/owed")["unreturned"]


def chain_of(item):
    return call("GET", f"/chains/{item['chain_id']}")


def net_paid(item):
    chain = chain_of(item)
    return chain["paid_in"] - chain["refunded"]


def ledger(item):
    return [(payment["kind"], payment["amount"]) for payment in chain_of(item)["payments"]]


def payment_ids(item, kind):
    """Oldest first."""
    return [payment["id"] for payment in chain_of(item)["payments"] if payment["kind"] == kind]
