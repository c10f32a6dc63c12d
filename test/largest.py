#!/usr/bin/env python3
"""Takes the longest chains, and a long queue of held exchanges, through the built server."""
import sys

sys.dont_write_bytecode = True
from helpers.servers import call, serving, wait_until
from helpers.shop import (
    arrive, ask_back_a_full_chain, assess, buy, chain_of, exchange, net_paid, payment_ids, set_limit,
    unreturned,
)


def most_cancels():
    """Fills a chain with canceled replacements, and then drops all of their charges, last first."""
    set_limit(500)
    sock = buy("hal", "sock", 1)
    for number in range(199):
        exchange(sock, f"{number:0100}", 10_000_000)
        call("POST", f"/items/{sock['id']}/cancel")
    for charge in reversed(payment_ids(sock, "extra_charge")):
        call("POST", f"/payments/{charge}/drop")
    chain = chain_of(sock)
    assert (len(chain["payments"]), chain["paid_in"], chain["refunded"]) == (399, 1, 0)


def longest_chain():
    items = ask_back_a_full_chain("bo")
    for item in items:
        arrive(item["sku"], items[0]["slip"])
    assert net_paid(items[0]) == 0 and unreturned("bo") == 0


def most_damage():
    """Every item of a full chain comes back ruined, and its whole price is deducted."""
    items = ask_back_a_full_chain("kit")
    for item in items:
        arrive(item["sku"], item["slip"], damage="x" * 200)
    listed = call("GET", "/assessments?limit=100")["items"]
    assert [item["id"] for item in listed] == [item["id"] for item in items[:100]]
    for item in items:
        assert assess(item, int(item["price"])) == "ok"
    assert net_paid(items[0]) == sum(item["price"] for item in items) and unreturned("kit") == 0


def many_held_exchanges():
    set_limit(1000)
    sofa = buy("cy", "sofa", 1000)
    exchange(sofa, "couch", 1000)
    for _ in range(400):
        assert "held" in exchange(buy("cy", "sock", 5), "glove", 5)
    arrive("sofa", sofa["slip"])
    wait_until(lambda: unreturned("cy") == 1000)
    set_limit(2000)
    wait_until(lambda: unreturned("cy") == 2000)


with serving():
    most_cancels()
    longest_chain()
    most_damage()
    many_held_exchanges()
