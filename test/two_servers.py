#!/usr/bin/env python3
"""Runs two copies of the built server on one database, with races and the longest chain."""
import json
import os
import random
import subprocess
import time
import urllib.error
import urllib.request
import uuid
from concurrent.futures import ThreadPoolExecutor
from contextlib import contextmanager
from decimal import Decimal
from pathlib import Path
from subprocess import PIPE

LOG = Path("servers.log")
TOKEN = uuid.uuid4().hex
PORTS = [int(os.environ["PORT"]), int(os.environ["PORT"]) + 1]
OPENER = urllib.request.build_opener(urllib.request.ProxyHandler({}))


def call(method, path, body=None, server=0):
    """Returns the reply's JSON, and raises unless its status is 2xx."""
    request = urllib.request.Request(
        f"http://127.0.0.1:{PORTS[server % 2]}{path}",
        method=method,
        data=None if body is None else json.dumps(body).encode(),
        headers={
            "authorization": f"Bearer {TOKEN}",
            "content-type": "application/json",
            "idempotency-key": uuid.uuid4().hex,
        },
    )
    with OPENER.open(request, timeout=60) as reply:
        return json.loads(reply.read() or "null", parse_float=Decimal)


def attempt(path, server, body=None):
    """Posts, and returns "ok" or the code of the 409."""
    try:
        call("POST", path, body, server)
        return "ok"
    except urllib.error.HTTPError as refusal:
        if refusal.code != 409:
            raise
        return json.load(refusal)["code"]


def read_list(path, filters=""):
    """Returns the rows of every page."""
    rows, after = [], ""
    while after is not None:
        page = call("GET", f"{path}?{filters}&limit=100&after={after}")
        rows += page["items"]
        after = page.get("next")
    return rows


def wait_until(condition):
    for _ in range(600):
        if condition():
            return
        time.sleep(0.1)
    raise TimeoutError


def is_up(server):
    try:
        return call("GET", "/policy", server=server)
    except urllib.error.URLError:
        return False


def at_once(action, count):
    with ThreadPoolExecutor(8) as pool:
        return list(pool.map(action, range(count)))


def set_limit(limit):
    call("PUT", "/policy", {"unreturned_limit": limit, "return_days": 30})


def buy(customer, sku, price):
    sale = {"customer": customer, "order_line": uuid.uuid4().hex, "payment_reference": "card"}
    return call("POST", "/purchases", {**sale, "sku": sku, "price": price})["items"][0]


def exchange(item, sku, price, server=0):
    return call("POST", f"/items/{item['id']}/exchange", {"sku": sku, "price": price}, server)


def arrive(sku, slip, server=0, damage=None):
    scan = {"sku": sku, "slip": slip, "damage": damage}
    assert call("POST", "/arrivals", scan, server)["status"] == "matched"


def assess(item, deduction, server=0):
    return attempt(f"/items/{item['id']}/assess", server, {"deduction": deduction})


def give_goodwill(item, amount, server=0):
    return attempt(f"/chains/{item['chain_id']}/goodwill", server, {"amount": amount})


def unreturned(customer):
    return call("GET", f"/customers/{customer}/owed")["unreturned"]


def net_paid(item):
    chain = call("GET", f"/chains/{item['chain_id']}")
    return chain["paid_in"] - chain["refunded"]


def racing_staff():
    set_limit(500)
    coats = [buy("ann", "coat", 100) for _ in range(24)]
    chains = at_once(lambda i: exchange(coats[i], "cape", 70, server=i), len(coats))
    assert sum("held" not in chain for chain in chains) == 5
    assert unreturned("ann") == 500

    # They all come back at once, under the same slip.
    at_once(lambda i: arrive("coat", coats[0]["slip"], server=i), len(coats))
    assert unreturned("ann") == 0
    assert all(net_paid(coat) == 70 for coat in coats)
    assert len(call("GET", "/shipments")["items"]) == len(coats)


def psql(*options):
    return ["psql", "-XAtq", "-v", "ON_ERROR_STOP=1", *options, os.environ["DATABASE_URL"]]


def query(statement):
    return subprocess.check_output(psql("-c", statement), text=True).strip()


def fall_overdue(customer):
    """Swaps all that the customer has bought for something cheaper, with a deadline of now.

    The shortest deadline that a policy can set is a day, and a deadline can't be moved. So this
    writes the rows that an exchange would have, with the database's rules in force.
    """
    query(f"""
        update item set status = 'owed', due_at = now() where customer = '{customer}';
        insert into item (chain_id, customer, position, sku, price, status, slip)
        select chain_id, customer, 1, 'cheaper', 70, 'kept', slip || '-1'
        from item where customer = '{customer}'
    """)


def ledger(item):
    payments = call("GET", f"/chains/{item['chain_id']}")["payments"]
    return [(payment["kind"], payment["amount"]) for payment in payments]


def count_owed(customer):
    condition = f"customer = '{customer}' and status = 'owed'"
    return int(query(f"select count(*) from item where {condition}"))


# What an item that cost 100 can come to after `fall_overdue`.
NEVER_CHARGED = [("purchase", 100), ("refund", 30)]
CHARGED = [("purchase", 100), ("overdue_charge", 100), ("refund", 30)]
REVERSED = [*CHARGED, ("overdue_reversal", 100)]


def racing_charges():
    """Both servers' jobs find the same overdue items, while half of them turn up."""
    set_limit(1_000_000)
    coats = [buy("di", f"coat-{number}", 100) for number in range(200)]
    missing, late = coats[::2], coats[1::2]
    fall_overdue("di")
    wait_until(lambda: ledger(coats[0]) == CHARGED)
    at_once(lambda i: arrive(late[-1 - i]["sku"], late[-1 - i]["slip"], server=i), len(late))
    wait_until(lambda: count_owed("di") == 0)
    assert all(ledger(coat) == CHARGED for coat in missing)
    assert all(ledger(coat) in (NEVER_CHARGED, REVERSED) for coat in late)
    assert unreturned("di") == 100 * len(missing)


@contextmanager
def locked(statement):
    """Holds the locks that the statement takes, until the block ends."""
    with subprocess.Popen(psql(), stdin=PIPE, stdout=PIPE, text=True) as session:
        session.stdin.write(f"begin; {statement}; select 'locked';\n")
        session.stdin.flush()
        assert session.stdout.readline() == "locked\n"
        yield


def count_blocked():
    return int(query("""
        select count(*) from pg_stat_activity
        where datname = current_database() and wait_event_type = 'Lock'
    """))


def arrival_during_a_charge(server):
    """The arrival reads the item as owed, when a charge for it is all but committed."""
    customer = f"ed-{server}"
    coat = buy(customer, "coat", 100)
    with ThreadPoolExecutor(1) as pool:
        with locked("lock table payment in share mode"):
            fall_overdue(customer)
            wait_until(lambda: count_blocked() >= 1)
            before = count_blocked()
            arrival = pool.submit(arrive, "coat", coat["slip"], server)
            wait_until(lambda: count_blocked() > before)
        arrival.result()
    assert ledger(coat) == REVERSED and unreturned(customer) == 0


def record_mistyped(item):
    return call("POST", "/arrivals", {"sku": "typo", "slip": item["slip"]})["id"]


def dismissal_as_a_charge_is_put_off(server):
    """The job has read the arrival as unmatched, and the dismissal sees nothing waiting for it."""
    customer = f"flo-{server}"
    coat = buy(customer, "coat", 100)
    arrival = record_mistyped(coat)
    with ThreadPoolExecutor(1) as pool:
        with locked(f"do $$ begin perform from arrival where id = {arrival} for update; end $$"):
            fall_overdue(customer)
            wait_until(lambda: count_blocked() >= 1)
            before = count_blocked()
            dismissal = pool.submit(attempt, f"/arrivals/{arrival}/dismiss", server)
            wait_until(lambda: count_blocked() > before)
        assert dismissal.result() == "ok"
    wait_until(lambda: ledger(coat) == CHARGED)


def payment_ids(item, kind):
    return query(f"select id from payment where chain_id = {item['chain_id']} and kind = '{kind}'").split()


def racing_cancels():
    """Billing, the warehouse and an agent all act on one exchange at once."""
    for number in range(30):
        coat = buy(f"gus-{number}", "coat", 100)
        parka = exchange(coat, "parka", 150)["items"][1]
        [charge] = payment_ids(coat, "extra_charge")
        paths = {
            "settle": f"/payments/{charge}/settle",
            "drop": f"/payments/{charge}/drop",
            "dispatch": f"/items/{parka['id']}/dispatch",
            "cancel": f"/items/{coat['id']}/cancel",
        }
        # The head start makes for a race between dispatch and cancel, or between settle and drop.
        head_start = [[], ["settle"], ["cancel"]][number % 3]
        answers = {action: attempt(paths[action], 0) for action in head_start}
        rest = random.Random(number).sample(sorted(paths.keys() - answers.keys()), 4 - len(answers))
        answers.update(zip(rest, at_once(lambda i: attempt(paths[rest[i]], i), len(rest))))

        chain = call("GET", f"/chains/{coat['chain_id']}")
        assert (
            {action for action, answer in answers.items() if answer == "ok"},
            [(item["status"], item["is_dispatched"]) for item in chain["items"]],
            (chain["paid_in"], chain["refunded"]),
        ) in [
            ({"settle", "dispatch"}, [("owed", True), ("kept", True)], (150, 0)),
            ({"settle", "cancel"}, [("kept", True), ("canceled", False)], (150, 50)),
            ({"cancel", "drop"}, [("kept", True), ("canceled", False)], (100, 0)),
        ], answers


def racing_assessments():
    """Four agents assess one item at once, each at a different amount."""
    for number in range(20):
        coat = buy(f"ivy-{number}", "coat", 100)
        exchange(coat, "cape", 70)
        arrive("coat", coat["slip"], damage="torn")
        answers = at_once(lambda i: assess(coat, 20 * i, server=i), 4)
        assert sorted(answers) == ["not_damaged"] * 3 + ["ok"]
        assert net_paid(coat) == 70 + 20 * answers.index("ok")


def assessment_during_a_dispatch(server):
    """The dispatch has found nothing unpaid, when a damage charge is committed ahead of it."""
    coat = buy(f"jo-{server}", "coat", 100)
    cape = exchange(coat, "cape", 100)["items"][1]
    arrive("coat", coat["slip"], damage="torn")
    with ThreadPoolExecutor(1) as pool:
        with locked(f"do $$ begin perform from item where id = {cape['id']} for update; end $$"):
            dispatch = pool.submit(attempt, f"/items/{cape['id']}/dispatch", server)
            wait_until(lambda: count_blocked() >= 1)
            assert assess(coat, 50) == "ok"
        assert dispatch.result() == "unpaid"


def racing_goodwill():
    """Eight agents apologize at once, and there's room for two."""
    for number in range(20):
        coat = buy(f"lee-{number}", "coat", 200)
        answers = at_once(lambda i: give_goodwill(coat, 20, server=i), 8)
        assert sorted(answers) == ["ok"] * 2 + ["over_goodwill"] * 6
        assert net_paid(coat) == 160


def goodwill_during_a_refund(server):
    """The arrival has decided on a full refund, when goodwill is committed ahead of it."""
    coat = buy(f"max-{server}", "coat", 100)
    call("POST", f"/items/{coat['id']}/return")
    with ThreadPoolExecutor(1) as pool:
        with locked(f"do $$ begin perform from item where id = {coat['id']} for no key update; end $$"):
            arrival = pool.submit(arrive, "coat", coat["slip"], server)
            wait_until(lambda: count_blocked() >= 1)
            assert give_goodwill(coat, 15) == "ok"
        arrival.result()
    assert ledger(coat) == [("purchase", 100), ("goodwill", 15), ("refund", 85)]


def most_cancels():
    """Fills a chain with canceled replacements, and then drops all of their charges, last first."""
    set_limit(500)
    sock = buy("hal", "sock", 1)
    for number in range(199):
        exchange(sock, f"{number:0100}", 10_000_000)
        call("POST", f"/items/{sock['id']}/cancel")
    for charge in sorted(payment_ids(sock, "extra_charge"), key=int, reverse=True):
        call("POST", f"/payments/{charge}/drop")
    chain = call("GET", f"/chains/{sock['chain_id']}")
    assert (len(chain["payments"]), chain["paid_in"], chain["refunded"]) == (399, 1, 0)


def ask_back_a_full_chain(customer):
    set_limit(1_000_000_000)
    items = [buy(customer, "first", 10_000_000)]
    for number in range(199):
        items.append(exchange(items[-1], f"{number:0100}", 4_000_000 - number)["items"][-1])
        call("POST", f"/items/{items[-1]['id']}/dispatch")
    call("POST", f"/items/{items[-1]['id']}/return")
    return items


def longest_chain():
    items = ask_back_a_full_chain("bo")
    for item in items:
        arrive(item["sku"], items[0]["slip"])
    assert net_paid(items[0]) == 0 and unreturned("bo") == 0


def most_damage():
    """Every item of a full chain comes back ruined, and its whole price is deducted."""
    items = ask_back_a_full_chain("kit")
    for item in items:
        arrive(item["sku"], item["slip"], damage="x" * 200)
    listed = call("GET", "/assessments?limit=100")["items"]
    assert [item["id"] for item in listed] == [item["id"] for item in items[:100]]
    for item in items:
        assert assess(item, int(item["price"])) == "ok"
    assert net_paid(items[0]) == sum(item["price"] for item in items) and unreturned("kit") == 0


def many_held_exchanges():
    set_limit(1000)
    sofa = buy("cy", "sofa", 1000)
    exchange(sofa, "couch", 1000)
    for _ in range(400):
        assert "held" in exchange(buy("cy", "sock", 5), "glove", 5)
    arrive("sofa", sofa["slip"])
    wait_until(lambda: unreturned("cy") == 1000)
    set_limit(2000)
    wait_until(lambda: unreturned("cy") == 2000)


@contextmanager
def serving():
    with LOG.open("a") as log:
        settings = [{**os.environ, "ADMIN_TOKEN": TOKEN, "PORT": str(port)} for port in PORTS]
        servers = [subprocess.Popen([os.environ["PROGRAM"]], env=env, stderr=log) for env in settings]
        try:
            wait_until(lambda: is_up(0) and is_up(1))
            yield
            assert "deadlock" not in LOG.read_text()
        except Exception:
            print(LOG.read_text()[-4000:])
            raise
        finally:
            for server in servers:
                server.terminate()
                server.wait()


def main():
    with serving():
        racing_staff()
        racing_charges()
        arrival_during_a_charge(server=0)
        arrival_during_a_charge(server=1)
        dismissal_as_a_charge_is_put_off(server=0)
        dismissal_as_a_charge_is_put_off(server=1)
        racing_cancels()
        racing_assessments()
        assessment_during_a_dispatch(server=0)
        assessment_during_a_dispatch(server=1)
        racing_goodwill()
        goodwill_during_a_refund(server=0)
        goodwill_during_a_refund(server=1)
        most_cancels()
        longest_chain()
        most_damage()
        many_held_exchanges()


if __name__ == "__main__":
    main()
