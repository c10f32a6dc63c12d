// How the database came to be as it is. For what's in force today, read tables.sql and
// ../database.stet. A rule that's only named here is in force, and each of db_rules that's written
// out has since been dropped.
part of database

pub type Migrations {}

// At startup the server runs any of these that it hasn't run before. To change a table, add a step
// at the end, and never edit one that has run.
pub Migrations is db.Schema {
  steps = [
    // Another app has another id, so neither starts on the other's database. Only change it if you
    // copy this project to begin a new app.
    db.app_id("73500e322c24a5f3"),
    idempotency_sql.create_table,
    jobs_sql.create_calls_table,
    db.step(
      "create_account",
      """
        create table account (
          id bigserial primary key,
          name text not null,
          role text not null,
          token_hash bytea unique);
        insert into account (name, role) values ('admin', 'admin')
        """,
    ),
    db.step(
      "create_policy",
      """
        create table policy (
          id bigint primary key check (id = 1),
          unreturned_limit numeric(12, 2) not null check (unreturned_limit >= 0),
          return_days bigint not null check (return_days > 0));
        insert into policy values (1, 500, 30)
        """,
    ),
    db.step(
      "create_chain",
      """
        create table chain (
          id bigserial primary key,
          customer text not null,
          order_line text not null unique,
          payment_reference text not null,
          unique (customer, id));
        create table item (
          id bigserial primary key,
          chain_id bigint not null,
          customer text not null,
          position bigint not null,
          sku text not null,
          price numeric(12, 2) not null check (price >= 0),
          slip text not null unique,
          status text not null,
          due_at timestamptz,
          unique (chain_id, position),
          foreign key (customer, chain_id) references chain (customer, id));
        create table payment (
          id bigserial primary key,
          chain_id bigint not null references chain,
          position bigint not null,
          kind text not null,
          amount numeric(12, 2) not null check (amount >= 0),
          decided_at timestamptz not null default now(),
          foreign key (chain_id, position) references item (chain_id, position));
        create index payment_by_chain on payment (chain_id, id);
        create unique index overdue_once on payment (chain_id, position, kind)
          where kind in ('overdue_charge', 'overdue_reversal')
        """,
    ),
    db_rules.always(
      "refunds_within_payments",
      "chain",
      """
        0 <= (
          select coalesce(sum(
            case when kind in ('refund', 'overdue_reversal') then -amount else amount end), 0)
          from payment where chain_id = chain.id)
        """,
    ),
    db.step(
      "create_held_exchange",
      """
        create table held_exchange (
          id bigserial primary key,
          chain_id bigint not null unique,
          customer text not null,
          sku text not null,
          price numeric(12, 2) not null check (price >= 0),
          foreign key (customer, chain_id) references chain (customer, id));
        create index held_by_customer on held_exchange (customer, id);
        alter table item add authorized_by bigint references account;
        create index open_by_customer on item (customer, id)
          where status in ('awaited', 'owed', 'charged')
        """,
    ),
    db.step(
      "add_dispatch",
      """
        alter table item add is_dispatched boolean not null default true;
        create index to_dispatch on item (id) where not is_dispatched
        """,
    ),
    db.step(
      "index_open_items",
      """
        create index open_by_sku on item (sku, customer, id)
          where status in ('awaited', 'owed', 'charged')
        """,
    ),
    db.step(
      "create_arrival",
      """
        create table arrival (
          id bigserial primary key,
          sku text not null,
          slip text,
          sender text,
          recorded_by bigint not null references account,
          recorded_at timestamptz not null default now(),
          status text not null,
          item_id bigint unique references item,
          check ((status = 'matched') = (item_id is not null)));
        create index arrival_by_status on arrival (status, id)
        """,
    ),
    db.step("add_resolver", "alter table arrival add resolved_by bigint references account"),
    db.step(
      "add_charge_time",
      """
        alter table item add charge_at timestamptz
          generated always as (case when status = 'owed' then due_at end) stored;
        create index to_charge on item (charge_at, id) where charge_at is not null
        """,
    ),
    db.step(
      "create_recheck",
      """
        create table recheck (customer text primary key, due_at timestamptz not null default now());
        create index to_recheck on recheck (due_at, customer)
        """,
    ),
    db.step(
      "add_settlement",
      """
        alter table payment add is_settled boolean not null default false;
        update payment set is_settled = true where kind = 'purchase' or amount = 0;
        create index to_settle on payment (id) where not is_settled
        """,
    ),
    // Only a shipment is checked, since lowering the limit recalls nothing. It relies on writers
    // being serializable. As one of db_rules, it would have all customers take turns to commit.
    db.step(
      "early_within_limit",
      """
        create function early_within_limit() returns trigger language plpgsql as $$
        begin
          if (select unreturned_limit from policy where id = 1) < (
            select sum(price) from item where customer = new.customer and status in ('owed', 'charged'))
          then
            raise sqlstate 'LIMIT' using message = 'an early shipment is over the limit';
          end if;
          return null;
        end $$;
        create trigger early_within_limit after update on item
          for each row when (new.status = 'owed' and old.status <> 'owed')
          execute function early_within_limit()
        """,
    ),
    item_starts_kept,
    db_rules.on_update(
      "item_moves_forward",
      "item",
      """
        (new.chain_id, new.position, new.sku, new.price) = (old.chain_id, old.position, old.sku, old.price)
          and case old.status
            when 'kept' then new.status in ('kept', 'awaited', 'owed')
            when 'awaited' then new.status in ('kept', 'awaited', 'owed', 'returned')
            when 'owed' then new.status in ('owed', 'charged', 'returned')
            when 'charged' then new.status in ('charged', 'returned')
            when 'returned' then new.status = 'returned'
          end
        """,
    ),
    // An arrival's item_id is unique, so this means exactly one.
    db_rules.always(
      "returned_when_matched",
      "item",
      "(status = 'returned') = exists (select 1 from arrival where item_id = item.id)",
    ),
    db_rules.on_update(
      "deadline_is_kept",
      "item",
      """
        (old.due_at is null or new.due_at = old.due_at)
          and (new.status <> 'charged' or old.status = 'charged' or new.due_at <= now())
        """,
    ),
    payment_is_final,
    payment_stays,
    // Earlier builds set a deadline when a replacement was cleared, and can't load an owed item
    // that has none. This also refuses such writes from one that's still serving.
    db_rules.on_update(
      "deadline_from_dispatch",
      "item",
      """
        not exists (
          select 1 from item original join item replacement
            on replacement.chain_id = original.chain_id and replacement.position = original.position + 1
          where original.chain_id = new.chain_id and original.position in (new.position - 1, new.position)
            and original.status = 'owed' and replacement.is_dispatched = (original.due_at is null))
        """,
    ).block_rollback(),
    // The deadlines that they set too soon are cleared, which takes lifting a rule for one step.
    db_rules.drop("deadline_is_kept"),
    db.step(
      "clear_early_deadlines",
      """
        update item set due_at = null from item replacement
        where replacement.chain_id = item.chain_id and replacement.position = item.position + 1
          and item.status = 'owed' and not replacement.is_dispatched
        """,
    ),
    deadline_is_final,
    // A stored token would go on working after ADMIN_TOKEN had been changed.
    db.step(
      "admin_has_no_stored_token",
      """
        update account set token_hash = null where id = 1;
        alter table account add constraint admin_has_no_stored_token check (id <> 1 or token_hash is null)
        """,
    ),
    // Earlier builds would go on offering a dropped payment to billing.
    db.step(
      "add_dropping",
      """
        alter table payment add is_dropped boolean not null default false,
          add constraint settled_or_dropped check (not (is_settled and is_dropped));
        drop index to_settle;
        create index to_settle on payment (id) where not is_settled and not is_dropped
        """,
    ).block_rollback(),
    // An extra charge has its replacement's position, or its original's if that arrived while the
    // replacement was held. Either way it brought what the customer had put in, overdue charges
    // aside, up to the replacement's price. In the second case that's more than the original's.
    db.step(
      "add_paid_replacement",
      """
        alter table payment add replacement bigint;
        update payment set replacement = payment.position + (item.price < (
          select sum(case when so_far.kind = 'refund' then -so_far.amount else so_far.amount end)
          from payment so_far
          where so_far.chain_id = payment.chain_id and so_far.id <= payment.id
            and so_far.kind in ('purchase', 'extra_charge', 'refund')))::int
        from item
        where payment.kind = 'extra_charge'
          and item.chain_id = payment.chain_id and item.position = payment.position
        """,
    ),
    db.step(
      "extra_has_replacement",
      """
        alter table payment add foreign key (chain_id, replacement) references item (chain_id, position),
          add constraint extra_has_replacement
            check ((kind in ('extra_charge', 'extra_reversal')) = (replacement is not null));
        create unique index extra_once on payment (chain_id, replacement, kind) where replacement is not null
        """,
    ),
    paid_replacement_is_final,
    paid_before_dispatch,
    dropped_in_pairs,
    db.step(
      "add_canceling",
      """
        alter table item add constraint canceled_is_not_sent check (status <> 'canceled' or not is_dispatched);
        drop index to_dispatch;
        create index to_dispatch on item (id) where not is_dispatched and status = 'kept'
        """,
    ),
    // These three come back below, allowing for canceled replacements and extra reversals.
    db_rules.drop("refunds_within_payments"),
    db_rules.drop("item_moves_forward"),
    db_rules.drop("deadline_from_dispatch"),
    // This counts all that has been decided, and then just what billing has carried out.
    db_rules.always(
      "refunds_are_covered",
      "chain",
      """
        0 <= (
          select coalesce(least(
            sum(case when kind in ('refund', 'overdue_reversal', 'extra_reversal') then -amount else amount end),
            sum(case when kind in ('refund', 'overdue_reversal', 'extra_reversal') then -amount else amount end)
              filter (where is_settled)), 0)
          from payment where chain_id = chain.id)
        """,
    ),
    db_rules.on_update(
      "item_moves_in_order",
      "item",
      """
        (new.chain_id, new.position, new.sku, new.price) = (old.chain_id, old.position, old.sku, old.price)
          and case old.status
            when 'kept' then new.status in ('kept', 'awaited', 'owed')
              or new.status = 'canceled' and not old.is_dispatched
            when 'awaited' then new.status in ('kept', 'awaited', 'owed', 'returned')
            when 'owed' then new.status in ('owed', 'charged', 'returned')
              or new.status = 'kept' and old.due_at is null and not exists (
                select 1 from item later
                where later.chain_id = new.chain_id and later.position > new.position and later.status <> 'canceled')
            when 'charged' then new.status in ('charged', 'returned')
            when 'returned' then new.status = 'returned'
            when 'canceled' then new.status = 'canceled'
          end
        """,
    ),
    deadline_runs_from_dispatch,
    // Whom an arrival belongs to, and the item whose slip it bears. They only matter while it's
    // unmatched, which it never becomes again, so no older ones are filled in but those.
    db.step(
      "add_arrival_clues",
      """
        alter table arrival add customer text, add slip_item_id bigint references item;
        create index unmatched_by_slip on arrival (slip_item_id, id) where status = 'unmatched';
        create index unmatched_by_goods on arrival (customer, sku, id) where status = 'unmatched';
        update arrival set (customer, slip_item_id) = (
          select coalesce(arrival.sender, min(item.customer)), min(item.id) from item
          where item.slip = upper(btrim(arrival.slip, ' ' || chr(9) || chr(10) || chr(12) || chr(13)) collate "C")
            collate "default")
        where status = 'unmatched'
        """,
    ),
    // An overdue item that waits for an unmatched arrival is left out of the job that charges.
    db.step(
      "add_waiting",
      """
        alter table item drop charge_at, add waits_for bigint references arrival;
        alter table item add charge_at timestamptz
          generated always as (case when status = 'owed' and waits_for is null then due_at end) stored;
        create index to_charge on item (charge_at, id) where charge_at is not null;
        create index waiting on item (waits_for) where waits_for is not null
        """,
    ),
    db_rules.on_update(
      "not_charged_if_it_may_be_back",
      "item",
      """
        new.status <> 'charged' or old.status = 'charged' or not exists (
          select 1 from arrival
          where status = 'unmatched' and (slip_item_id = new.id or customer = new.customer and sku = new.sku))
        """,
    ),
    // Earlier builds can't read a damaged item.
    db.step("add_damage_note", "alter table arrival add damage text").block_rollback(),
    db.step(
      "add_damaged_items",
      """
        alter table item add was_on_trust boolean not null default false;
        create index to_assess on item (customer) where status = 'damaged';
        create or replace function early_within_limit() returns trigger language plpgsql as $$
        begin
          if (select unreturned_limit from policy where id = 1) < (
            select sum(price) from item
            where customer = new.customer and (status in ('owed', 'charged') or status = 'damaged' and was_on_trust))
          then
            raise sqlstate 'LIMIT' using message = 'an early shipment is over the limit';
          end if;
          return null;
        end $$
        """,
    ),
    // These two come back below, allowing for damaged items.
    db_rules.drop("item_moves_in_order"),
    db_rules.drop("returned_when_matched"),
    item_moves_by_steps,
    back_when_matched,
    damage_is_held_back,
    db.step(
      "add_assessment",
      """
        alter table item add deduction numeric(12, 2), add assessed_by bigint references account,
          add constraint deduction_within_price check (deduction between 0 and price)
        """,
    ),
    db.step(
      "damage_once",
      "create unique index damage_once on payment (chain_id, position) where kind = 'damage_charge'",
    ),
    assessed_once,
    damage_paid_before_dispatch,
    // Earlier builds can't read a goodwill payment.
    db.step(
      "add_goodwill",
      """
        alter table payment add given_by bigint references account,
          add constraint goodwill_has_giver check ((kind = 'goodwill') = (given_by is not null))
        """,
    ).block_rollback(),
    // This comes back below, counting goodwill as paid out.
    db_rules.drop("refunds_are_covered"),
    payouts_are_covered,
    goodwill_within_limit,
    giver_is_final,
    // Goodwill can give a chain thousands of payments. This keeps billing's list from going through
    // all the settled ones for each that's pending.
    db.step(
      "index_pending_by_chain",
      "create index pending_by_chain on payment (chain_id, id) where not is_settled and not is_dropped",
    ),
    // A slip now stands for its item's customer and SKU, and the rule comes back below saying so.
    db_rules.drop("not_charged_if_it_may_be_back"),
    db.step(
      "add_slip_goods",
      """
        alter table arrival add slip_customer text, add slip_sku text;
        update arrival set (slip_customer, slip_sku) = (select customer, sku from item where id = arrival.slip_item_id)
        where status = 'unmatched'
        """,
    ).block_rollback(),
    not_charged_if_one_like_it_may_be_back,
    // Whom the agent named, in a match by hand.
    db.step("add_named_customer", "alter table arrival add named_customer text"),
    // One that was dismissed can still be matched by hand, and may be from before `slip_item_id`.
    db.step(
      "fill_dismissed_slips",
      """
        update arrival set (slip_customer, slip_sku) = (
          select customer, sku from item
          where item.slip = upper(btrim(arrival.slip, ' ' || chr(9) || chr(10) || chr(12) || chr(13)) collate "C")
            collate "default")
        where status = 'dismissed'
        """,
    ),
    settled_by_own_parcel,
    // A partial index that was empty in the statistics looks free to read from end to end. Saying
    // that its first column isn't null keeps it from any statement that doesn't test that column.
    db.step(
      "index_open_items_for_their_keys",
      """
        drop index open_by_customer, open_by_sku;
        create index open_by_customer on item (customer, id)
          where status in ('awaited', 'owed', 'charged') and customer is not null;
        create index open_by_sku on item (sku, customer, id)
          where status in ('awaited', 'owed', 'charged') and sku is not null
        """,
    ),
    db.step(
      "index_unmatched_for_their_keys",
      """
        drop index unmatched_by_goods, unmatched_by_slip;
        create index unmatched_by_goods on arrival (customer, sku, id)
          where status not in ('matched', 'dismissed') and customer is not null;
        create index unmatched_by_slip on arrival (slip_customer, slip_sku, id)
          where status not in ('matched', 'dismissed') and slip_customer is not null
        """,
    ),
    // No build that can still start has used this since `add_slip_goods`.
    db.step("drop_slip_item_id", "alter table arrival drop slip_item_id").ignorable(),
  ]
}
