"""Reaches the servers' database by psql, for what no route can do or show."""
import os
import subprocess
from contextlib import contextmanager
from subprocess import PIPE


def psql(*options):
    return ["psql", "-XAtq", "-v", "ON_ERROR_STOP=1", *options, os.environ["DATABASE_URL"]]


def query(statement):
    return subprocess.check_output(psql("-c", statement), text=True).strip()


@contextmanager
def locked(statement):
    """Holds the locks that the statement takes, until the block ends."""
    with subprocess.Popen(psql(), stdin=PIPE, stdout=PIPE, text=True) as session:
        session.stdin.write(f"begin; {statement}; select 'locked';\n")
        session.stdin.flush()
        assert session.stdout.readline() == "locked\n"
        yield


def count_blocked():
    return int(query("""
        select count(*) from pg_stat_activity
        where datname = current_database() and wait_event_type = 'Lock'
    """))


def fall_overdue(purchases, replacement_price):
    """Swaps each purchase for something no dearer, with a deadline of now.

    The shortest deadline that a policy can set is a day, and a deadline can't be moved. So this
    writes the rows that an exchange would have, with the database's rules in force.
    """
    ids = ", ".join(str(item["id"]) for item in purchases)
    query(f"""
        update item set status = 'owed', due_at = now() where id in ({ids});
        insert into item (chain_id, customer, position, sku, price, status, slip)
        select chain_id, customer, 1, 'replacement', {replacement_price}, 'kept', slip || '-1'
        from item where id in ({ids})
    """)
