"""Writes many chains straight into the database, for the scripts that need a large one."""
from .database import query

TABLES = ["chain", "item", "payment", "arrival"]


def keep_statistics_as_they_are():
    for table in TABLES:
        query(f"alter table {table} set (autovacuum_enabled = false)")


def take_statistics():
    query(f"analyze {', '.join(TABLES)}")


def without_rules(statements):
    """The database's rules would take far longer than the rows do."""
    off, on = ("".join(f"alter table {table} {switch} trigger user;" for table in TABLES)
               for switch in ("disable", "enable"))
    query(f"{off} {statements}; {on}")


def add_chains(name, count, status):
    """Adds a purchase of a coat for each of the customers name-1, name-2 and so on.

    Returns a subquery for those coats.
    """
    without_rules(f"""
        with chains as (
          insert into chain (customer, order_line, payment_reference)
          select '{name}-' || n, gen_random_uuid(), 'card' from generate_series(1, {count}) n
          returning *
        ), items as (
          insert into item (chain_id, customer, position, sku, price, slip, status)
          select id, customer, 0, 'coat', 100, 'S' || id, '{status}' from chains
        )
        insert into payment (chain_id, position, kind, amount, is_settled)
        select id, 0, 'purchase', 100, true from chains
    """)
    return f"(select * from item where position = 0 order by id desc limit {count}) coat"


def add_refunded_returns(name, count, is_settled):
    coats = add_chains(name, count, "returned")
    without_rules(f"""
        insert into arrival (sku, slip, recorded_by, status, item_id)
        select sku, slip, 1, 'matched', id from {coats} order by id;
        insert into payment (chain_id, position, kind, amount, is_settled)
        select chain_id, 0, 'refund', 100, {is_settled} from {coats} order by id
    """)


def add_swaps(name, count):
    """Every other one has an extra charge that isn't paid, and every third a mistyped arrival."""
    coats = add_chains(name, count, "owed")
    without_rules(f"""
        insert into item (chain_id, customer, position, sku, price, slip, status, is_dispatched)
        select chain_id, customer, 1, 'cape', 100 + chain_id % 2, slip || '-1', 'kept', false
        from {coats} order by id;
        insert into payment (chain_id, position, replacement, kind, amount)
        select chain_id, 1, 1, 'extra_charge', 1 from {coats} where chain_id % 2 = 1 order by id;
        insert into arrival (sku, slip, recorded_by, status, customer, slip_customer, slip_sku)
        select 'typo', slip, 1, 'unmatched', customer, customer, sku
        from {coats} where chain_id % 3 = 0 order by id
    """)


def scatter_rows():
    """Leaves the rows in no order on disk, as years of updates might."""
    for table in TABLES:
        query(f"""
            create index scattered on {table} (hashint8(id));
            cluster {table} using scattered;
            drop index scattered
        """)


def clear():
    without_rules(f"truncate {', '.join(TABLES)}, held_exchange restart identity")
