#!/usr/bin/env python3
"""Races two copies of the built server on one database."""
import random
import sys
from concurrent.futures import ThreadPoolExecutor

sys.dont_write_bytecode = True
from helpers.database import count_blocked, fall_overdue, locked, query
from helpers.servers import at_once, attempt, call, serving, wait_until
from helpers.shop import (
    arrive, assess, buy, chain_of, exchange, give_goodwill, ledger, net_paid, payment_ids,
    record_mistyped, set_limit, unreturned,
)

# What an item that cost 100 can come to once it has been swapped for one at 70.
NEVER_CHARGED = [("purchase", 100), ("refund", 30)]
CHARGED = [("purchase", 100), ("overdue_charge", 100), ("refund", 30)]
REVERSED = [*CHARGED, ("overdue_reversal", 100)]


def racing_staff():
    set_limit(500)
    coats = [buy("ann", "coat", 100) for _ in range(24)]
    chains = at_once(lambda i: exchange(coats[i], "cape", 70, server=i), len(coats))
    assert sum("held" not in chain for chain in chains) == 5
    assert unreturned("ann") == 500

    # They all come back at once, under the same slip.
    at_once(lambda i: arrive("coat", coats[0]["slip"], server=i), len(coats))
    assert unreturned("ann") == 0
    assert all(net_paid(coat) == 70 for coat in coats)
    assert len(call("GET", "/shipments")["items"]) == len(coats)


def count_owed(customer):
    condition = f"customer = '{customer}' and status = 'owed'"
    return int(query(f"select count(*) from item where {condition}"))


def racing_charges():
    """Both servers' jobs find the same overdue items, while half of them turn up."""
    set_limit(1_000_000)
    coats = [buy("di", f"coat-{number}", 100) for number in range(200)]
    missing, late = coats[::2], coats[1::2]
    fall_overdue(coats, replacement_price=70)
    wait_until(lambda: ledger(coats[0]) == CHARGED)
    at_once(lambda i: arrive(late[-1 - i]["sku"], late[-1 - i]["slip"], server=i), len(late))
    wait_until(lambda: count_owed("di") == 0)
    assert all(ledger(coat) == CHARGED for coat in missing)
    assert all(ledger(coat) in (NEVER_CHARGED, REVERSED) for coat in late)
    assert unreturned("di") == 100 * len(missing)


def arrival_during_a_charge(server):
    """The arrival reads the item as owed, when a charge for it is all but committed."""
    customer = f"ed-{server}"
    coat = buy(customer, "coat", 100)
    with ThreadPoolExecutor(1) as pool:
        with locked("lock table payment in share mode"):
            fall_overdue([coat], replacement_price=70)
            wait_until(lambda: count_blocked() >= 1)
            before = count_blocked()
            arrival = pool.submit(arrive, "coat", coat["slip"], server)
            wait_until(lambda: count_blocked() > before)
        arrival.result()
    assert ledger(coat) == REVERSED and unreturned(customer) == 0


def dismissal_as_a_charge_is_put_off(server):
    """The job has read the arrival as unmatched, and the dismissal sees nothing waiting for it."""
    coat = buy(f"flo-{server}", "coat", 100)
    arrival = record_mistyped(coat)
    with ThreadPoolExecutor(1) as pool:
        with locked(f"do $$ begin perform from arrival where id = {arrival} for update; end $$"):
            fall_overdue([coat], replacement_price=70)
            wait_until(lambda: count_blocked() >= 1)
            before = count_blocked()
            dismissal = pool.submit(attempt, f"/arrivals/{arrival}/dismiss", server)
            wait_until(lambda: count_blocked() > before)
        assert dismissal.result() == "ok"
    wait_until(lambda: ledger(coat) == CHARGED)


def racing_cancels():
    """Billing, the warehouse and an agent all act on one exchange at once."""
    for number in range(30):
        coat = buy(f"gus-{number}", "coat", 100)
        parka = exchange(coat, "parka", 150)["items"][1]
        [charge] = payment_ids(coat, "extra_charge")
        paths = {
            "settle": f"/payments/{charge}/settle",
            "drop": f"/payments/{charge}/drop",
            "dispatch": f"/items/{parka['id']}/dispatch",
            "cancel": f"/items/{coat['id']}/cancel",
        }
        # The head start makes for a race between dispatch and cancel, or between settle and drop.
        head_start = [[], ["settle"], ["cancel"]][number % 3]
        answers = {action: attempt(paths[action], 0) for action in head_start}
        rest = random.Random(number).sample(sorted(paths.keys() - answers.keys()), 4 - len(answers))
        answers.update(zip(rest, at_once(lambda i: attempt(paths[rest[i]], i), len(rest))))

        chain = chain_of(coat)
        assert (
            {action for action, answer in answers.items() if answer == "ok"},
            [(item["status"], item["is_dispatched"]) for item in chain["items"]],
            (chain["paid_in"], chain["refunded"]),
        ) in [
            ({"settle", "dispatch"}, [("owed", True), ("kept", True)], (150, 0)),
            ({"settle", "cancel"}, [("kept", True), ("canceled", False)], (150, 50)),
            ({"cancel", "drop"}, [("kept", True), ("canceled", False)], (100, 0)),
        ], answers


def racing_assessments():
    """Four agents assess one item at once, each at a different amount."""
    for number in range(20):
        coat = buy(f"ivy-{number}", "coat", 100)
        exchange(coat, "cape", 70)
        arrive("coat", coat["slip"], damage="torn")
        answers = at_once(lambda i: assess(coat, 20 * i, server=i), 4)
        assert sorted(answers) == ["not_damaged"] * 3 + ["ok"]
        assert net_paid(coat) == 70 + 20 * answers.index("ok")


def assessment_during_a_dispatch(server):
    """The dispatch has found nothing unpaid, when a damage charge is committed ahead of it."""
    coat = buy(f"jo-{server}", "coat", 100)
    cape = exchange(coat, "cape", 100)["items"][1]
    arrive("coat", coat["slip"], damage="torn")
    with ThreadPoolExecutor(1) as pool:
        with locked(f"do $$ begin perform from item where id = {cape['id']} for update; end $$"):
            dispatch = pool.submit(attempt, f"/items/{cape['id']}/dispatch", server)
            wait_until(lambda: count_blocked() >= 1)
            assert assess(coat, 50) == "ok"
        assert dispatch.result() == "unpaid"


def racing_goodwill():
    """Eight agents apologize at once, and there's room for two."""
    for number in range(20):
        coat = buy(f"lee-{number}", "coat", 200)
        answers = at_once(lambda i: give_goodwill(coat, 20, server=i), 8)
        assert sorted(answers) == ["ok"] * 2 + ["over_goodwill"] * 6
        assert net_paid(coat) == 160


def goodwill_during_a_refund(server):
    """The arrival has decided on a full refund, when goodwill is committed ahead of it."""
    coat = buy(f"max-{server}", "coat", 100)
    call("POST", f"/items/{coat['id']}/return")
    with ThreadPoolExecutor(1) as pool:
        with locked(f"do $$ begin perform from item where id = {coat['id']} for no key update; end $$"):
            arrival = pool.submit(arrive, "coat", coat["slip"], server)
            wait_until(lambda: count_blocked() >= 1)
            assert give_goodwill(coat, 15) == "ok"
        arrival.result()
    assert ledger(coat) == [("purchase", 100), ("goodwill", 15), ("refund", 85)]


with serving():
    racing_staff()
    racing_charges()
    arrival_during_a_charge(server=0)
    arrival_during_a_charge(server=1)
    dismissal_as_a_charge_is_put_off(server=0)
    dismissal_as_a_charge_is_put_off(server=1)
    racing_cancels()
    racing_assessments()
    assessment_during_a_dispatch(server=0)
    assessment_during_a_dispatch(server=1)
    racing_goodwill()
    goodwill_during_a_refund(server=0)
    goodwill_during_a_refund(server=1)
