// Postgres refuses each write that would break a rule, even one that no route would send.
import error
import keys
import sql
import server/db { Db }
import server/scenarios { day, wait }
import server/test_db
import ../access
import ../main { with_server }
import ../money { Money }
import ../shop {
  Sent, arrive, assess, authorize_return, buy, cancel, dispatch, exchange, fake_keys, first_due,
  hire, last_item, let_pass, overdue_jacket, send_back, send_back_damaged, set_policy, statuses,
  swap_early,
}

with scenarios
with Keys, keys.KeyChecks = fake_keys()

// Commits a statement that no route should send.
fn force(statement: sql.Statement) { force_together([statement]) }

fn force_together(statements: [sql.Statement]) {
  with db.Pool = db.new_pool(), Db = test_db.of_scene() {
    db.transaction(tx => for statement in statements { tx.execute(statement) })
  }
}

fn force_payment(chain_id: Int, kind: Str, amount: Int) {
  force("""
    insert into {access.payments()} (chain_id, position, kind, amount)
    values ({chain_id}, 0, {kind}, {amount})
    """)
}

fn force_item(item: Sent, changes: sql.Assign<access.Items, sql.Everyone>) {
  force("update {access.items()} set {changes} where id = {item.id}")
}

// Whether the rule with this name is what stops a write.
fn breaks(rule: Str, write: fn() fails error.Error) -> Bool {
  write() catch e { return "{e}".contains(rule) }
  false
}

test "the database refuses an excess refund or a second overdue charge" {
  with_server(() => {
    id = buy("ann", "hat", 20).chain_id
    expect force_payment(id, "refund", 21) fails _
    expect breaks("payouts_are_covered", () => force("""
      insert into {access.payments()} (chain_id, position, replacement, kind, amount)
      values ({id}, 0, 0, 'extra_reversal', 21)
      """))
    force_payment(id, "refund", 20)
    force_payment(id, "overdue_charge", 20)
    expect force_payment(id, "overdue_charge", 20) fails _
  })
}

const ship_early: Sql = "status = 'owed', due_at = now() + interval '1 year'"

test "the database refuses an early shipment that takes a customer's chains past the limit" {
  with_server(() => {
    _ = set_policy(500, days: 1)
    _ = swap_early(buy("ann", "coat", 300), "new", 300)
    let_pass(day)  // The coat still counts once it has been charged.
    bag = buy("ann", "bag", 100)
    _ = swap_early(bag, "new", 100)
    boots = buy("ann", "boots", 101)
    expect force_item(boots, "{ship_early}") fails error.Error { status: 500, .. }
    force_item(buy("bo", "boots", 500), "{ship_early}")
    force_item(buy("ann", "hat", 100), "{ship_early}")

    // Whoever is over a lower limit can still be charged.
    _ = set_policy(0)
    let_pass(day)
    expect statuses(bag) == "bag charged, new kept"
  })
}

test "the database lets no item slip past the limit, change its price or go back a step" {
  with_server(() => {
    (coat, hat) = (buy("ann", "coat", 300), buy("ann", "hat", 20))
    _ = swap_early(coat, "new", 300)
    expect breaks(
      "item_moves_by_steps",
      () => force_item(hat, "status = 'charged', due_at = now()"),
    )
    expect breaks("item_moves_by_steps", () => force_item(coat, "price = 1"))
    expect breaks("item_moves_by_steps", () => force_item(coat, "status = 'awaited'"))
    expect breaks("item_starts_kept", () => force("""
      insert into {access.items()} (chain_id, customer, position, sku, price, slip, status)
      values ({hat.chain_id}, 'ann', 1, 'sofa', 900, 'A', 'owed')
      """))
  })
}

test "the database has an owed item kept again only if its replacement is canceled, for good" {
  with_server(() => {
    coat = buy("ann", "coat", 300)
    first = last_item(exchange(coat, "new", 300))
    expect breaks("item_moves_by_steps", () => force_item(coat, "status = 'kept'"))
    _ = cancel(coat)
    expect breaks("item_moves_by_steps", () => force_item(first, "status = 'kept'"))
    expect force_item(first, "is_dispatched = true") fails error.Error {
      cause: :constraint("canceled_is_not_sent"),
      ..,
    }

    second = last_item(exchange(coat, "new", 300))
    expect breaks("deadline_runs_from_dispatch", () => force_item(coat, "due_at = now()"))
    expect breaks("deadline_runs_from_dispatch", () => force_item(second, "is_dispatched = true"))
    _ = dispatch(second)
    expect breaks(
      "item_moves_by_steps",
      () => force_item(second, "status = 'canceled', is_dispatched = false"),
    )
  })
}

fn force_arrival(arrival_id: Int, item_id: Int?) {
  status = if item_id is none { "unmatched" } else { "matched" }
  force(
    "update {access.arrivals()} set status = {status}, item_id = {item_id} where id = {arrival_id}"
  )
}

test "the database has an item returned exactly when one arrival is matched to it" {
  with_server(() => {
    (coat, hat) = (buy("ann", "coat", 300), buy("ann", "hat", 20))
    _ = (swap_early(coat, "new", 300), swap_early(hat, "new", 20))
    (matched, stray) =
      (arrive("hat", hat.slip).int_at("id"), arrive("brick", coat.slip).int_at("id"))
    expect breaks("back_when_matched", () => force_item(coat, "status = 'returned'"))
    expect breaks("back_when_matched", () => force_arrival(stray, coat.id))
    expect breaks("back_when_matched", () => force_arrival(matched, none))
    expect force_arrival(stray, hat.id) fails error.Error { status: 409, .. }
    expect breaks("item_moves_by_steps", () => force_together([
      "update {access.items()} set status = 'owed' where id = {hat.id}",
      "update {access.arrivals()} set status = 'unmatched', item_id = null where id = {matched}",
    ]))
  })
}

// Matches an arrival to an item, and makes these changes to the item.
fn force_match(arrival_id: Int, item: Sent, changes: sql.Assign<access.Items, sql.Everyone>) {
  force_together([
    "update {access.items()} set {changes} where id = {item.id}",
    "update {access.arrivals()} set status = 'matched', item_id = {item.id} where id = {arrival_id}",
  ])
}

test "the database settles only an item of the sender, the slip's customer or whoever was named" {
  with_server(() => {
    hats = ["ann", "bo", "cy"].map(customer => buy(customer, "hat", 20))
    for hat in hats { authorize_return(hat) }
    ids = List.filled_by(
      3,
      _ => arrive("hta", " {hats[0].slip.lower_ascii()}", sender: "bo").int_at("id"),
    )
    (blank, torn) =
      (arrive("hat", none).int_at("id"), arrive("hat", none, damage: "torn").int_at("id"))
    rule = "settled_by_own_parcel"
    for id in [ids[2], blank] {
      expect breaks(rule, () => force_match(id, hats[2], "status = 'returned'"))
    }

    expect breaks(rule, () => force_match(torn, hats[2], "status = 'damaged'"))
    force("update {access.arrivals()} set named_customer = 'cy' where id = {ids[2]}")
    for at, hat in hats { force_match(ids[at], hat, "status = 'returned'") }
  })
}

test "the database has an item damaged just if its arrival is, and keeps it under the limit" {
  with_server(() => {
    coat = buy("ann", "coat", 300)
    _ = exchange(coat, "new", 300)
    (sound, torn) =
      (arrive("rag", coat.slip).int_at("id"), arrive("rag", coat.slip, damage: "torn").int_at("id"))
    rule = "damage_is_held_back"
    expect breaks(rule, () => force_match(torn, coat, "status = 'returned'"))
    expect breaks(rule, () => force_match(sound, coat, "status = 'damaged', was_on_trust = true"))
    expect breaks(rule, () => force_match(torn, coat, "status = 'damaged'"))
    force_match(torn, coat, "status = 'damaged', was_on_trust = true")

    expect breaks(rule, () => force_item(coat, "was_on_trust = false"))
    expect breaks(rule, () => force_item(coat, "due_at = now()"))
    expect breaks("back_when_matched", () => force_arrival(torn, none))
    expect breaks("item_moves_by_steps", () => force_together([
      "update {access.items()} set status = 'owed' where id = {coat.id}",
      "update {access.arrivals()} set status = 'unmatched', item_id = null where id = {torn}",
    ]))

    boots = buy("ann", "boots", 201)
    expect force_item(boots, "{ship_early}") fails error.Error { status: 500, .. }
    force_item(buy("ann", "hat", 200), "{ship_early}")
  })
}

test "the database has a damaged item assessed once, for no more than its price" {
  with_server(() => {
    (coat, hat) = (buy("ann", "coat", 300), buy("ann", "hat", 20))
    _ = swap_early(coat, "new", 300)
    send_back_damaged(coat)
    expect breaks("assessed_once", () => force_item(hat, "deduction = 5"))
    expect breaks("assessed_once", () => force_item(coat, "status = 'returned', assessed_by = 1"))
    expect breaks("assessed_once", () => force_item(coat, "status = 'returned', deduction = 5"))
    expect force_item(
      coat,
      "status = 'returned', assessed_by = 1, deduction = 300.01",
    ) fails error.Error { cause: :constraint("deduction_within_price"), .. }

    expect assess(coat, "300").status() == 200
    expect breaks("assessed_once", () => force_item(coat, "deduction = 5"))
    expect breaks("assessed_once", () => force_item(coat, "assessed_by = null"))
    expect force_payment(coat.chain_id, "damage_charge", 300) fails error.Error { status: 409, .. }
    expect breaks("dropped_in_pairs", () => force_payments([first_due()], "is_dropped = true"))
  })
}

test "the database refuses to move a deadline, or to charge an item before it" {
  with_server(() => {
    coat = buy("ann", "coat", 300)
    _ = swap_early(coat, "new", 300)
    let_pass(day * 30 - 1m)
    expect breaks("deadline_is_final", () => force_item(coat, "status = 'charged'"))
    expect breaks("deadline_is_final", () => force_item(coat, "due_at = now()"))
    expect breaks("deadline_is_final", () => force_item(coat, "due_at = null"))
    wait(1m)
    expect breaks("deadline_is_final", () => force_item(coat, "due_at = null"))
  })
}

test "the database refuses to charge an item that an unmatched arrival could be" {
  with_server(() => {
    (hat, boots) = (buy("ed", "hat", 50), buy("flo", "boots", 80))
    twin = buy("flo", "boots", 90)
    _ = (arrive("hat", none, sender: "ed"), arrive("bots", boots.slip))
    for item in [hat, boots, twin] { _ = swap_early(item, "new", 50) }
    let_pass(day * 31)
    for item in [hat, boots, twin] {
      expect breaks(
        "not_charged_if_one_like_it_may_be_back",
        () => force_item(item, "status = 'charged'"),
      )
    }
  })
}

test "the database has an owed item's deadline set exactly when its replacement is dispatched" {
  with_server(() => {
    coat = buy("ann", "coat", 300)
    cleared = last_item(exchange(coat, "new", 300))
    expect breaks("deadline_runs_from_dispatch", () => force_item(coat, "due_at = now()"))
    expect breaks("deadline_runs_from_dispatch", () => force_item(cleared, "is_dispatched = true"))
  })
}

test "the database refuses to alter or remove a payment, or to have it carried out again" {
  with_server(() => {
    _ = buy("ann", "hat", 20)
    rows = access.payments().where("id = 1")
    expect breaks("payment_is_final", () => force("update {rows} set amount = 30"))
    expect breaks("payment_is_final", () => force("update {rows} set is_settled = false"))
    expect breaks("payment_stays", () => force("delete from {rows}"))
  })
}

fn force_payments(ids: [Int], changes: sql.Assign<access.Payments, sql.Everyone>) {
  force("update {access.payments()} set {changes} where id = any({ids})")
}

test "the database drops a charge only with its reversal, for good, and never once it's settled" {
  with_server(() => {
    send_back(overdue_jacket())
    (charge, refund, reversal) = (2, 3, 4)
    for id in [charge, refund, reversal] {
      expect breaks("dropped_in_pairs", () => force_payments([id], "is_dropped = true"))
    }

    expect breaks("dropped_in_pairs", () => force_payments([charge, refund], "is_dropped = true"))
    force_payments([charge, reversal], "is_dropped = true")
    expect breaks(
      "dropped_in_pairs",
      () => force_payments([charge, reversal], "is_dropped = false"),
    )
    expect force_payments([charge], "is_settled = true") fails error.Error {
      cause: :constraint("settled_or_dropped"),
      ..,
    }
  })
}

test "the database refuses to dispatch a replacement with its extra charge uncollected" {
  with_server(() => {
    sock = buy("bo", "sock", 1)
    television = last_item(exchange(sock, "television", 5000))
    send_back(sock)
    expect breaks("paid_before_dispatch", () => force_item(television, "is_dispatched = true"))
    expect breaks("paid_replacement_is_final", () => force_payments([2], "replacement = 0"))
    force_payments([2], "is_settled = true")
    force_item(television, "is_dispatched = true")
  })
}

test "the database refuses to dispatch a replacement with a damage charge uncollected" {
  with_server(() => {
    coat = buy("ed", "coat", 100)
    cape = last_item(exchange(coat, "cape", 100))
    send_back_damaged(coat)
    expect assess(coat, "50").status() == 200
    expect breaks("damage_paid_before_dispatch", () => force_item(cape, "is_dispatched = true"))
    force_payments([2], "is_settled = true")
    force_item(cape, "is_dispatched = true")
  })
}

test "the database refuses to have more paid out than has been collected" {
  with_server(() => {
    send_back(overdue_jacket())
    expect breaks("payouts_are_covered", () => force_payments([3, 4], "is_settled = true"))
    force_payments([2, 3, 4], "is_settled = true")
  })
}

fn force_goodwill(item: Sent, amount: Money) {
  force("""
    insert into {access.payments()} (chain_id, position, kind, amount, given_by)
    values ({item.chain_id}, 0, 'goodwill', {amount}, 1)
    """)
}

test "the database keeps goodwill within 50.00 and what was paid in, with whoever gave it" {
  with_server(() => {
    (coat, sock) = (buy("ann", "coat", 200), buy("ann", "sock", 10))
    force_goodwill(coat, 30)
    force_goodwill(coat, 20)
    expect breaks("goodwill_within_limit", () => force_goodwill(coat, 0.01))
    expect breaks("payouts_are_covered", () => force_payment(coat.chain_id, "refund", 151))
    expect breaks("payouts_are_covered", () => force_goodwill(sock, 10.01))
    expect force_payment(sock.chain_id, "goodwill", 5) fails error.Error {
      cause: :constraint("goodwill_has_giver"),
      ..,
    }

    _ = hire("agent")
    expect breaks("giver_is_final", () => force_payments([first_due()], "given_by = 2"))
    expect breaks("dropped_in_pairs", () => force_payments([first_due()], "is_dropped = true"))
  })
}
