#!/usr/bin/env python3
"""Times the work lists after a rush, with statistics that were taken when everything was settled.

This takes a few minutes, so the gate leaves it out. Run it after `stet build`:

    PROGRAM=tmp/main PORT=8080 DATA=$(mktemp -d) kit/bin/with-database slow/rush.py
"""
import sys
import time
from pathlib import Path

sys.dont_write_bytecode = True
sys.path.insert(0, str(Path(__file__).parent.parent / "test"))
from helpers.history import add_refunded_returns, keep_statistics_as_they_are, take_statistics
from helpers.servers import at_once, call, read_list, serving
from helpers.shop import arrive, buy, exchange


def refund(number):
    coat = buy(f"returner-{number}", "coat", 100)
    call("POST", f"/items/{coat['id']}/return", server=number)
    arrive("coat", coat["slip"], server=number)
    return coat["chain_id"]


def swap(number):
    """Every other one has an extra charge, which isn't paid."""
    hat = buy(f"swapper-{number}", "hat", 20)
    return exchange(hat, "cap", 20 + number % 2, server=number)["items"][1]["id"]


def timed(path):
    start = time.monotonic()
    rows = read_list(path)
    seconds = time.monotonic() - start
    print(f"{path}: {len(rows)} rows in {seconds:.2f} s", flush=True)
    return rows, seconds


with serving():
    keep_statistics_as_they_are()
    add_refunded_returns("past", 500_000, is_settled=True)
    take_statistics()

    refunded = at_once(refund, 20_000)
    due, billing_seconds = timed("/payments/due")
    assert sorted(row["chain_id"] for row in due) == sorted(refunded)
    assert all(row["kind"] == "refund" for row in due)
    assert [row["id"] for row in due] == sorted(row["id"] for row in due)

    replacements = at_once(swap, 10_000)
    ready, warehouse_seconds = timed("/shipments")
    assert [row["id"] for row in ready] == sorted(replacements[::2])
    assert billing_seconds < 3 and warehouse_seconds < 1
