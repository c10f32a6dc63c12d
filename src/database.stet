// The rules that Postgres enforces today, whichever route or job makes a write. Today's tables,
// with their constraints and indexes, are in database/tables.sql. The history of both is in
// database/migrations.stet.
//
// Each rule is a migration that has run, so never edit one. To change it, write it out where the
// migrations name it, drop it in a new step, and add its successor here under another name.
import server/db
import server/db_rules
import server/idempotency_sql
import server/jobs_sql

part database/migrations

// ## Items

// With `item_moves_by_steps`, this means that no item comes to count toward the limit without
// passing `early_within_limit`, which is a trigger in tables.sql.
const item_starts_kept =
  db_rules.on_insert("item_starts_kept", "item", "new.status = 'kept' and new.due_at is null")

// An item's place, SKU and price never change, and these are the only moves of its status.
const item_moves_by_steps = db_rules.on_update(
  "item_moves_by_steps",
  "item",
  """
    (new.chain_id, new.position, new.sku, new.price) = (old.chain_id, old.position, old.sku, old.price)
      and case old.status
        when 'kept' then new.status in ('kept', 'awaited', 'owed')
          or new.status = 'canceled' and not old.is_dispatched
        when 'awaited' then new.status in ('kept', 'awaited', 'owed', 'damaged', 'returned')
        when 'owed' then new.status in ('owed', 'charged', 'damaged', 'returned')
          or new.status = 'kept' and old.due_at is null and not exists (
            select 1 from item later
            where later.chain_id = new.chain_id and later.position > new.position and later.status <> 'canceled')
        when 'charged' then new.status in ('charged', 'damaged', 'returned')
        when 'damaged' then new.status in ('damaged', 'returned')
        when 'returned' then new.status = 'returned'
        when 'canceled' then new.status = 'canceled'
      end
    """,
)

// An owed item has a deadline just if its replacement has been dispatched. Only the row that
// changed, and the original that it would be the replacement of, are checked.
const deadline_runs_from_dispatch = db_rules.on_update(
  "deadline_runs_from_dispatch",
  "item",
  """
    not exists (
      select 1 from item original
      where original.chain_id = new.chain_id and original.status = 'owed'
        and original.position in (new.position, (
          select max(position) from item
          where chain_id = new.chain_id and position < new.position and status <> 'canceled'))
        and (original.due_at is null) = (
          select is_dispatched from item
          where chain_id = new.chain_id and position > original.position and status <> 'canceled'
          order by position limit 1))
    """,
)

// A deadline never moves, and no item is charged before it.
const deadline_is_final = db_rules.on_update(
  "deadline_is_final",
  "item",
  """
    (old.due_at is null or new.due_at = old.due_at)
      and (new.status <> 'charged' or old.status = 'charged' or new.due_at <= now())
    """,
)

// A replacement isn't dispatched until its extra charge is settled.
const paid_before_dispatch = db_rules.on_update(
  "paid_before_dispatch",
  "item",
  """
    old.is_dispatched or not new.is_dispatched or not exists (
      select 1 from payment where chain_id = new.chain_id and replacement = new.position and not is_settled)
    """,
)

// A replacement isn't dispatched until every damage charge in its chain is settled.
const damage_paid_before_dispatch = db_rules.on_update(
  "damage_paid_before_dispatch",
  "item",
  """
    old.is_dispatched or not new.is_dispatched or not exists (
      select 1 from payment where chain_id = new.chain_id and kind = 'damage_charge' and not is_settled)
    """,
)

// A damaged item is `returned` only with a deduction and an assessor, which then never change.
const assessed_once = db_rules.on_update(
  "assessed_once",
  "item",
  """
    case when old.status = 'damaged' and new.status = 'returned' then
      new.deduction is not null and new.assessed_by is not null
    else
      new.deduction is not distinct from old.deduction
        and (old.status = 'damaged' or new.assessed_by is not distinct from old.assessed_by)
    end
    """,
)

// ## Items and their arrivals

// An item is back just if an arrival is matched to it. An arrival's `item_id` is unique, so that
// means exactly one.
const back_when_matched = db_rules.always(
  "back_when_matched",
  "item",
  "(status in ('damaged', 'returned')) = exists (select 1 from arrival where item_id = item.id)",
)

// An item's customer is its parcel's sender, its slip's customer or the one whom an agent named.
const settled_by_own_parcel = db_rules.on_update(
  "settled_by_own_parcel",
  "item",
  """
    new.status not in ('damaged', 'returned') or old.status in ('damaged', 'returned') or not exists (
      select 1 from arrival
      where item_id = new.id and (new.customer in (sender, slip_customer, named_customer)) is not true)
    """,
)

// An item comes back damaged just if its arrival says so. Until it's assessed it gets no deadline,
// and counts toward the limit if it did before.
const damage_is_held_back = db_rules.on_update(
  "damage_is_held_back",
  "item",
  """
    case when old.status = 'damaged' then
      new.was_on_trust = old.was_on_trust and new.due_at is not distinct from old.due_at
    when old.status <> 'returned' and new.status in ('damaged', 'returned') then
      (new.status = 'damaged') = exists (select 1 from arrival where item_id = new.id and damage is not null)
        and new.was_on_trust = (new.status = 'damaged' and old.status in ('owed', 'charged'))
    else true end
    """,
)

// An item isn't charged while an unmatched arrival, or the item on its slip, has the same customer
// and SKU.
const not_charged_if_one_like_it_may_be_back = db_rules.on_update(
  "not_charged_if_one_like_it_may_be_back",
  "item",
  """
    new.status <> 'charged' or old.status = 'charged'
      or not exists (
        select 1 from arrival
        where status not in ('matched', 'dismissed') and slip_customer = new.customer and slip_sku = new.sku)
      and not exists (
        select 1 from arrival
        where status not in ('matched', 'dismissed') and customer = new.customer and sku = new.sku)
    """,
)

// ## Payments

// A chain never pays out more than was paid in. This counts all that has been decided, and then
// just what billing has carried out.
const payouts_are_covered = db_rules.always(
  "payouts_are_covered",
  "chain",
  """
    0 <= (
      select coalesce(least(
        sum(case when kind in ('refund', 'overdue_reversal', 'extra_reversal', 'goodwill') then -amount else amount end),
        sum(case when kind in ('refund', 'overdue_reversal', 'extra_reversal', 'goodwill') then -amount else amount end)
          filter (where is_settled)), 0)
      from payment where chain_id = chain.id)
    """,
)

const goodwill_within_limit = db_rules.on_insert(
  "goodwill_within_limit",
  "payment",
  """
    new.kind <> 'goodwill'
      or 50 >= (select sum(amount) from payment where chain_id = new.chain_id and kind = 'goodwill')
    """,
)

// A charge is dropped only together with its own reversal, and stays dropped.
const dropped_in_pairs = db_rules.on_update(
  "dropped_in_pairs",
  "payment",
  """
    new.is_dropped = old.is_dropped or new.is_dropped and exists (
      select 1 from payment partner
      where partner.chain_id = new.chain_id and partner.is_dropped and partner.amount = new.amount
        and (array[partner.kind, new.kind] @> array['overdue_charge', 'overdue_reversal']
            and partner.position = new.position
          or array[partner.kind, new.kind] @> array['extra_charge', 'extra_reversal']
            and partner.replacement = new.replacement))
    """,
)

// These four keep a payment as it was decided, apart from its being settled or dropped.
const payment_is_final = db_rules.on_update(
  "payment_is_final",
  "payment",
  """
    (new.id, new.chain_id, new.position, new.kind, new.amount)
        = (old.id, old.chain_id, old.position, old.kind, old.amount)
      and (new.is_settled or not old.is_settled)
    """,
)

const paid_replacement_is_final = db_rules.on_update(
  "paid_replacement_is_final",
  "payment",
  "new.replacement is not distinct from old.replacement",
)

const giver_is_final =
  db_rules.on_update("giver_is_final", "payment", "new.given_by is not distinct from old.given_by")

const payment_stays = db_rules.on_delete("payment_stays", "payment", "false")
