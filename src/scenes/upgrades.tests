// The server starts on rows that an earlier build saved.
import keys
import sql
import server/scenarios { day, wait }
import server/test_db
import ../main { with_old_database }
import ../shop {
  admin, authorize_return, buy, columns, dismiss, dispatch, fake_keys, first_due, hire, last_item,
  let_pass, match_by_hand, match_to_id, send_back, settle, show_chain,
}

with scenarios
with Keys, keys.KeyChecks = fake_keys()

// Starts the server on rows that were saved when `payment_stays` was the last migration.
fn with_upgrade(inserts: [Sql], scene: fn()) { with_old_database(steps: 22, inserts, scene) }

// The replacements in chains 1 and 3 are still in the warehouse, and chain 3 was charged anyway.
const early_deadlines: Sql = """
  insert into chain select id, 'ann', id, 'card' from generate_series(1, 3) id;
  insert into item (id, chain_id, customer, position, sku, price, slip, status, is_dispatched)
  select id * 10 + position, id, 'ann', position, 'coat', 100, id * 10 + position, 'kept',
    position = 0 or id = 2
  from chain, generate_series(0, 1) position;
  update item set status = 'owed', due_at = now() + interval '1 day' where id in (10, 20);
  update item set status = 'owed', due_at = now() where id = 30;
  update item set status = 'charged' where id = 30;
  insert into payment (chain_id, position, kind, amount)
  select id, 0, 'purchase', 100 from chain;
  insert into payment (chain_id, position, kind, amount) values (3, 0, 'overdue_charge', 100)
  """

test "an upgrade clears only the deadlines that began too soon, and every chain still loads" {
  with_upgrade([early_deadlines], () => {
    let_pass(day * 2)
    expect columns(admin().get("/owed"), "items", "id", "status")
      == "10 owed, 20 charged, 30 charged"
    for chain_id in [1, 3] {
      expect dispatch(last_item(show_chain(chain_id))).status() == 204
    }

    expect admin().get("/owed").text_at("items.0.due_at").starts_with("2027-04-02")
  })
}

// In each chain a 100.00 item came back, and so did the next, and the third is in the warehouse.
// Every extra charge is at position 1. Only in chains 1 and 2 is the unsettled one for that third.
const extra_charges: Sql = """
  insert into chain select id, 'ann', id, 'card' from generate_series(1, 3) id;
  insert into item (id, chain_id, customer, position, sku, price, slip, status, is_dispatched)
  select id * 10 + position, id, 'ann', position, 'coat', price, id * 10 + position, 'kept', position < 2
  from (values (1, array[100, 150, 200]), (2, array[100, 40, 90]), (3, array[100, 150, 150])) given (id, prices),
    generate_series(0, 2) position, lateral (select prices[position + 1] as price) priced;
  update item set status = 'awaited' where position < 2;
  with back as (update item set status = 'returned' where position < 2 returning id, sku)
  insert into arrival (sku, recorded_by, status, item_id) select sku, 1, 'matched', id from back;
  insert into payment (chain_id, position, kind, amount, is_settled) values
    (1, 0, 'purchase', 100, true), (1, 1, 'extra_charge', 50, true), (1, 1, 'extra_charge', 50, false),
    (2, 0, 'purchase', 100, true), (2, 0, 'refund', 60, true), (2, 1, 'extra_charge', 50, false),
    (3, 0, 'purchase', 100, true), (3, 1, 'extra_charge', 50, false)
  """

test "an upgrade finds which replacement each extra charge was for" {
  with_upgrade([extra_charges], () => {
    expect columns(admin().get("/shipments"), "items", "chain_id", "id") == "3 32"
    expect dispatch(last_item(show_chain(3))).status() == 204
    for chain_id in [1, 2] {
      third = last_item(show_chain(chain_id))
      expect dispatch(third).text_at("code") == "unpaid"
      expect settle(first_due()).status() == 204
      expect dispatch(third).status() == 204
    }
  })
}

// Ann swapped a gift for a coat, which an earlier build dispatched with its extra charge unsettled.
const sent_unpaid: Sql = """
  insert into chain values (1, 'ann', 'line', 'card of ann');
  insert into item (id, chain_id, customer, position, sku, price, slip, status)
  values (10, 1, 'ann', 0, 'gift', 0, 10, 'kept'), (11, 1, 'ann', 1, 'coat', 400, 11, 'kept');
  update item set status = 'owed', due_at = now() + interval '30 days' where id = 10;
  insert into payment (chain_id, position, kind, amount, is_settled)
  values (1, 0, 'purchase', 0, true), (1, 1, 'extra_charge', 400, false)
  """

test "a refund isn't offered to billing until the charge before it has been collected" {
  with_upgrade([sent_unpaid], () => {
    cashier = hire("billing")
    coat = last_item(show_chain(1))
    authorize_return(coat)
    send_back(coat)
    let_pass(day * 31)

    due = cashier.get("/payments/due")
    expect columns(due, "items", "kind", "amount") == "extra_charge 400.00"
    expect due.text_at("items.0.payment_reference") == "card of ann"
    charge = due.int_at("items.0.id")
    expect settle(charge + 1, by: cashier).text_at("code") == "out_of_order"
    for _ in 0..2 { expect settle(charge, by: cashier).status() == 204 }

    expect columns(cashier.get("/payments/due"), "items", "kind", "amount") == "refund 400.00"
    expect settle(charge + 1, by: cashier).status() == 204

    // The overdue gift costs nothing, so there's nothing to collect.
    expect columns(cashier.get("/chains/1"), "items", "sku", "status")
      == "gift charged, coat returned"
    expect cashier.get("/payments/due").int_at("items.size") == 0
  })
}

test "an upgrade lets an arrival that was already unmatched hold off a charge" {
  scans: Sql = """
    update item set slip = 'AB' where id = 20;
    insert into arrival (sku, slip, sender, recorded_by, status) values
      ('coat', null, 'ann', 1, 'dismissed'), ('cot', chr(9) || 'ab ', 'bo', 1, 'unmatched'),
      ('coat', '31', null, 1, 'unmatched'), ('coat', null, 'ann', 1, 'unmatched')
    """
  with_upgrade([early_deadlines, scans], () => {
    let_pass(day * 2)
    for id in [2, 3, 4] {
      expect admin().get("/owed").int_at("items.1.unmatched_arrival_id") == id
      _ = dismiss(id)
      wait(2s)
    }

    expect admin().get("/owed").text_at("items.1.status") == "charged"
  })
}

test "an upgrade lets the slip on an arrival that was already unmatched hold off a twin's charge" {
  scan: Sql =
    "insert into arrival (sku, slip, recorded_by, status) values ('cot', '21', 1, 'unmatched')"
  with_upgrade([early_deadlines, scan], () => {
    let_pass(day * 2)
    expect columns(admin().get("/owed?limit=2"), "items", "id", "status") == "10 owed, 20 owed"
    expect admin().get("/owed").int_at("items.1.unmatched_arrival_id") == 1
  })
}

test "an arrival that was dismissed long ago is still its sender's and its slip's customer's" {
  scans: Sql = """
    update item set slip = 'AB' where id = 21;
    select setval('chain_id_seq', 3);
    insert into arrival (sku, slip, sender, recorded_by, status) values
      ('cot', chr(9) || 'ab ', 'bo', 1, 'dismissed'), ('cot', '99', 'ann', 1, 'dismissed')
    """
  with_upgrade([early_deadlines, scans], () => {
    hat = buy("cy", "hat", 20)
    authorize_return(hat)
    for id in [1, 2] {
      expect match_by_hand(id, hat).text_at("code") == "wrong_customer"
      expect match_to_id(id, id * 10).status() == 200
    }
  })
}

test "an upgrade ends a token that was stored for the first admin, and nobody else's" {
  tokens: Sql = """
    insert into account (name, role) values ('al', 'admin');
    update account set token_hash = sha256(name::bytea)
    """
  with_upgrade([tokens], () => {
    expect test_db.rows("select name from account where token_hash is not null") == [["al"]]
  })
}
