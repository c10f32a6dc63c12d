#!/usr/bin/env python3
"""Gives a full chain its 50.00 of goodwill a cent at a time, and then takes everything back."""
import sys

sys.dont_write_bytecode = True
from helpers.database import query
from helpers.servers import call, serving
from helpers.shop import arrive, ask_back_a_full_chain, give_goodwill, net_paid

with serving():
    items = ask_back_a_full_chain("ned")

    # For speed, all but the last cent are written directly, with the database's rules in force.
    query(f"""
        insert into payment (chain_id, position, kind, amount, given_by, is_settled)
        select {items[0]['chain_id']}, 0, 'goodwill', 0.01, 1, number <= 2500
        from generate_series(1, 4999) number
    """)
    assert [give_goodwill(items[0], 0.01) for _ in range(2)] == ["ok", "over_goodwill"]

    [due] = call("GET", "/payments/due")["items"]
    call("POST", f"/payments/{due['id']}/settle")
    for item in items:
        arrive(item["sku"], item["slip"])
    assert net_paid(items[0]) == 0
