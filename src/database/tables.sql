-- The shop's tables as they are today, leaving out the server library's own. The server never runs
-- this file. To change a table, add a step to migrations.stet, and then bring this up to date.
-- src/scenes/schema.tests checks that the two agree.

create table account (
  id bigserial primary key,
  name text not null,
  role text not null,
  token_hash bytea unique,
  -- A stored token would go on working after ADMIN_TOKEN had been changed.
  constraint admin_has_no_stored_token check (id <> 1 or token_hash is null)
);

create table policy (
  id bigint primary key check (id = 1),
  unreturned_limit numeric(12, 2) not null check (unreturned_limit >= 0),
  return_days bigint not null check (return_days > 0)
);

create table chain (
  id bigserial primary key,
  customer text not null,
  order_line text not null unique,
  payment_reference text not null,
  unique (customer, id)
);

-- A purchase, at position 0, and then each replacement that was cleared to ship.
create table item (
  id bigserial primary key,
  chain_id bigint not null,
  customer text not null,
  position bigint not null,
  sku text not null,
  price numeric(12, 2) not null check (price >= 0),
  slip text not null unique,
  is_dispatched boolean not null default true,
  status text not null,
  authorized_by bigint references account,
  due_at timestamptz,
  waits_for bigint, -- The unmatched arrival that made the job put off its overdue charge.
  charge_at timestamptz -- When that job should look at it.
    generated always as (case when status = 'owed' and waits_for is null then due_at end) stored,
  was_on_trust boolean not null default false, -- It counted toward the limit when it arrived damaged.
  deduction numeric(12, 2),
  assessed_by bigint references account,
  unique (chain_id, position),
  foreign key (customer, chain_id) references chain (customer, id),
  constraint canceled_is_not_sent check (status <> 'canceled' or not is_dispatched),
  constraint deduction_within_price check (deduction between 0 and price)
);

create index to_dispatch on item (id) where not is_dispatched and status = 'kept';
create index to_charge on item (charge_at, id) where charge_at is not null;
create index waiting on item (waits_for) where waits_for is not null;
create index to_assess on item (customer) where status = 'damaged';

-- A partial index that was empty in the statistics looks free to read from end to end. Saying that
-- its first column isn't null keeps it from any statement that doesn't test that column.
create index open_by_customer on item (customer, id)
  where status in ('awaited', 'owed', 'charged') and customer is not null;
create index open_by_sku on item (sku, customer, id)
  where status in ('awaited', 'owed', 'charged') and sku is not null;

-- Only a shipment is checked, since lowering the limit recalls nothing. It relies on writers being
-- serializable. As one of db_rules, it would have all customers take turns to commit.
create function early_within_limit() returns trigger language plpgsql as $$
begin
  if (select unreturned_limit from policy where id = 1) < (
    select sum(price) from item
    where customer = new.customer and (status in ('owed', 'charged') or status = 'damaged' and was_on_trust))
  then
    raise sqlstate 'LIMIT' using message = 'an early shipment is over the limit';
  end if;
  return null;
end $$;

create trigger early_within_limit after update on item
  for each row when (new.status = 'owed' and old.status <> 'owed')
  execute function early_within_limit();

-- A replacement that couldn't ship early.
create table held_exchange (
  id bigserial primary key,
  chain_id bigint not null unique,
  customer text not null,
  sku text not null,
  price numeric(12, 2) not null check (price >= 0),
  foreign key (customer, chain_id) references chain (customer, id)
);

create index held_by_customer on held_exchange (customer, id);

-- The customers whose held replacements a job has yet to try again.
create table recheck (
  customer text primary key,
  due_at timestamptz not null default now()
);

create index to_recheck on recheck (due_at, customer);

create table payment (
  id bigserial primary key,
  chain_id bigint not null references chain,
  position bigint not null, -- That of the item which led to it.
  kind text not null,
  amount numeric(12, 2) not null check (amount >= 0),
  replacement bigint, -- The position of the item that an extra charge or reversal is for.
  given_by bigint references account,
  decided_at timestamptz not null default now(),
  is_settled boolean not null default false,
  is_dropped boolean not null default false,
  foreign key (chain_id, position) references item (chain_id, position),
  foreign key (chain_id, replacement) references item (chain_id, position),
  constraint settled_or_dropped check (not (is_settled and is_dropped)),
  constraint extra_has_replacement
    check ((kind in ('extra_charge', 'extra_reversal')) = (replacement is not null)),
  constraint goodwill_has_giver check ((kind = 'goodwill') = (given_by is not null))
);

create unique index overdue_once on payment (chain_id, position, kind)
  where kind in ('overdue_charge', 'overdue_reversal');
create unique index extra_once on payment (chain_id, replacement, kind) where replacement is not null;
create unique index damage_once on payment (chain_id, position) where kind = 'damage_charge';
create index payment_by_chain on payment (chain_id, id);
create index to_settle on payment (id) where not is_settled and not is_dropped;
create index pending_by_chain on payment (chain_id, id) where not is_settled and not is_dropped;

create table arrival (
  id bigserial primary key,
  sku text not null,
  slip text,
  sender text,
  damage text,
  recorded_by bigint not null references account,
  recorded_at timestamptz not null default now(),
  -- These three are looked up when it's recorded: whom it belongs to, and the customer and SKU of the
  -- item on its slip. An arrival from an earlier build lacks any that it no longer needs.
  customer text,
  slip_customer text,
  slip_sku text,
  status text not null,
  item_id bigint unique references item,
  resolved_by bigint references account,
  named_customer text, -- Whom the agent named, in a match by hand.
  check ((status = 'matched') = (item_id is not null))
);

alter table item add foreign key (waits_for) references arrival;

create index arrival_by_status on arrival (status, id);
create index unmatched_by_goods on arrival (customer, sku, id)
  where status not in ('matched', 'dismissed') and customer is not null;
create index unmatched_by_slip on arrival (slip_customer, slip_sku, id)
  where status not in ('matched', 'dismissed') and slip_customer is not null;
