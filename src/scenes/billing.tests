// Billing settles or drops the payments that have been decided.
import keys
import tasks
import server/scenarios { day }
import ../main { with_server }
import ../shop {
  admin, buy, columns, drop, fake_keys, first_due, hire, ledger, let_pass, offered, overdue_jacket,
  send_back, settle, show_chain, swap_early, totals,
}

with scenarios
with Keys, keys.KeyChecks = fake_keys()

test "a chain shows each payment's id, and whether it's settled" {
  with_server(() => {
    id = overdue_jacket().chain_id
    expect columns(show_chain(id), "payments", "id", "is_settled") == "1 true, 2 false, 3 false"
    expect first_due() == 2 and settle(2).status() == 204
    expect show_chain(id).json_at("payments.1")
      == `{"id":2,"position":0,"kind":"overdue_charge","amount":100.00,"is_settled":true,"is_dropped":false}`
  })
}

test "billing drops a declined charge once the item is back, which frees the refund behind it" {
  with_server(() => {
    (cashier, jacket) = (hire("billing"), overdue_jacket())
    charge = first_due()
    expect drop(charge).status() == 409 and drop(charge).text_at("code") == "not_droppable"
    expect columns(cashier.get("/payments/due"), "items", "kind", "is_reversed")
      == "overdue_charge false"

    send_back(jacket)
    (refund, reversal) = (charge + 1, charge + 2)
    expect ledger(jacket).ends_with("refund 60.00, overdue_reversal 100.00")
    expect columns(cashier.get("/payments/due"), "items", "kind", "is_reversed")
      == "overdue_charge true"
    expect drop(charge, by: hire("agent")).status() == 403
    for _ in 0..2 {
      for other in [charge - 1, refund, reversal] {
        expect drop(other).text_at("code") == "not_droppable"
      }

      expect drop(charge, by: cashier).status() == 204
    }

    expect offered() == "refund 60.00"
    expect settle(refund).status() == 204 and offered() == ""
    expect totals(jacket) == "100.00 in, 60.00 out"
    expect columns(cashier.get("/chains/{jacket.chain_id}"), "payments", "kind", "is_dropped")
      == "purchase false, overdue_charge true, refund false, overdue_reversal true"
    for id in [charge, reversal] { expect settle(id).text_at("code") == "dropped" }
    expect drop(99).status() == 404
  })
}

test "billing may settle a reversed charge, and then can't drop it" {
  with_server(() => {
    jacket = overdue_jacket()
    charge = first_due()
    send_back(jacket)
    expect settle(charge).status() == 204
    expect drop(charge).status() == 409 and drop(charge).text_at("code") == "not_droppable"
    for next in ["refund 60.00", "overdue_reversal 100.00"] {
      expect offered() == next and settle(first_due()).status() == 204
    }

    expect offered() == "" and totals(jacket) == "200.00 in, 160.00 out"
  })
}

test "a charge that's settled and dropped at once is one or the other" {
  with_server(() => {
    coats = List.filled_by(4, i => buy("ann", "coat-{i}", 100))
    for coat in coats { _ = swap_early(coat, "cape", 100) }
    let_pass(day * 30)
    for coat in coats { send_back(coat) }
    due = admin().get("/payments/due")
    answers = tasks.map_index(8, i => {
      charge = due.int_at("items.{i / 2}.id")
      (if i % 4 is 0 | 3 { settle(charge) } else { drop(charge) }).status()
    })

    for pair in answers.chunks(2) { expect pair.sorted() == [204, 409] }
    dropped = [1, 2, 5, 6].count(i => answers[i] == 204)
    expect coats.count(coat => totals(coat) == "100.00 in, 0.00 out") == dropped
    expect coats.count(coat => totals(coat) == "200.00 in, 100.00 out") == 4 - dropped
  })
}
