#!/usr/bin/env python3
"""Whenever Postgres last took its statistics, a request's work doesn't grow with the backlog.

This counts the rows that Postgres reads, so it doesn't depend on how fast the machine is. It leaves
out `GET /assessments`, which goes through all the damaged items for each page.
"""
import sys

sys.dont_write_bytecode = True
from helpers import history
from helpers.database import fall_overdue, query
from helpers.servers import call, read_list, serving, wait_until
from helpers.shop import arrive, buy, exchange, ledger

BACKLOG = 1200


def rows_read_so_far():
    """A session has reported all that it read by the time that it ends."""
    wait_until(lambda: "0" == query("""
        select count(*) from pg_stat_activity
        where datname = current_database() and backend_type = 'client backend' and pid <> pg_backend_pid()
    """))
    tables = f"relname = any('{{{','.join(history.TABLES)}}}')"
    return int(query(f"""
        select (select sum(seq_tup_read) from pg_stat_user_tables where {tables})
          + (select sum(idx_tup_read) from pg_stat_user_indexes where {tables})
    """))


def rows_read_for_each(work):
    """`work` returns how many things it has listed or done."""
    before = rows_read_so_far()
    with serving():
        count = work()
    return (rows_read_so_far() - before) // count


def listing(path, filters=""):
    return lambda: len(read_list(path, filters))


def customers_lists():
    return sum(len(read_list(f"/customers/rush-{number}/owed")) for number in range(1, 11))


def whole_exchanges():
    for number in range(5):
        hat = buy(f"ann-{number}", "hat", 20)
        cap = exchange(hat, "cap", 20)["items"][1]
        call("POST", f"/items/{cap['id']}/dispatch")
        arrive("hat", hat["slip"])
    return 5


def overdue_charges():
    hats = [buy(f"bo-{number}", "hat", 20) for number in range(5)]
    fall_overdue(hats, replacement_price=20)
    for hat in hats:
        wait_until(lambda: ("overdue_charge", 20) in ledger(hat))
    return len(hats)


# With the most rows that may be read for each. Going through a backlog even once takes more.
WORK = {
    "billing's list": (listing("/payments/due"), 10),
    "the warehouse's list": (listing("/shipments"), 10),
    "what's owed": (listing("/owed"), 5),
    "what's owed of a SKU": (listing("/owed", "sku=coat"), 5),
    "unmatched arrivals": (listing("/arrivals", "status=unmatched"), 3),
    "a customer's list": (customers_lists, 20),
    "an exchange": (whole_exchanges, 300),
    "an overdue charge": (overdue_charges, 300),
}


def add_backlog(name, count):
    history.add_refunded_returns(f"{name}-returner", count, is_settled=False)
    history.add_swaps(name, count)


with serving():
    history.keep_statistics_as_they_are()

too_much = []
for backlog_then, is_scattered in [(0, False), (20, False), (60, True), (BACKLOG, False)]:
    history.clear()
    history.add_refunded_returns("past", 20_000, is_settled=True)
    add_backlog("earlier", backlog_then)
    if is_scattered:
        history.scatter_rows()
    history.take_statistics()
    add_backlog("rush", BACKLOG)
    for name, (work, most) in WORK.items():
        read = rows_read_for_each(work)
        print(f"{backlog_then} waiting in the statistics, {name}: {read} rows for each")
        if read > most:
            too_much.append((backlog_then, name, read))

assert not too_much, too_much
