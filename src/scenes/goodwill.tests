// An agent gives a little money back, by way of apology.
import keys
import tasks
import server/scenarios { day }
import ../main { with_server }
import ../shop {
  admin, assess, authorize_return, buy, dispatch, drop, exchange, fake_keys, first_due,
  give_goodwill, hire, last_item, ledger, let_pass, offered, send_back, send_back_damaged, settle,
  show_chain, statuses, swap_early, to_ship, totals, unreturned,
}

with scenarios
with Keys, keys.KeyChecks = fake_keys()

test "an agent gives goodwill, which billing settles and can't drop" {
  with_server(() => {
    coat = buy("ann", "coat", 100)
    reply = give_goodwill(coat, "15.00", by: hire("agent"))
    expect reply.status() == 200 and reply.body == show_chain(coat.chain_id).body
    expect reply.json_at("payments.1")
      == `{"id":2,"position":0,"kind":"goodwill","amount":15.00,"is_settled":false,"is_dropped":false,"given_by":2}`
    expect totals(coat) == "100.00 in, 15.00 out" and statuses(coat) == "coat kept"
    expect offered() == "goodwill 15.00"
    expect drop(2).status() == 409 and drop(2).text_at("code") == "not_droppable"
    expect settle(2, by: hire("billing")).status() == 204 and offered() == ""
  })
}

test "each chain gets up to 50.00 of goodwill, and a repeat adds nothing" {
  with_server(() => {
    (coat, hat) = (buy("bo", "coat", 200), buy("bo", "hat", 80))
    repeater = admin().with_header("idempotency-key", "sorry")
    for _ in 0..2 {
      expect give_goodwill(coat, "30.00", by: repeater).status() == 200
    }

    refused = give_goodwill(coat, "20.01")
    expect refused.status() == 409 and refused.text_at("code") == "over_goodwill"
    expect give_goodwill(coat, "20.00").status() == 200
    expect give_goodwill(coat, "0.01").text_at("code") == "over_goodwill"
    expect ledger(coat) == "purchase 200.00, goodwill 30.00, goodwill 20.00"
    expect give_goodwill(hat, "50.00").status() == 200
  })
}

test "goodwill is refused for a bad amount, the wrong role or an unknown chain" {
  with_server(() => {
    jacket = buy("cy", "jacket", 100)
    for amount in ["0", "-5", "0.001", "null", "1e30"] {
      expect give_goodwill(jacket, amount).status() == 400
    }

    expect admin().post("/chains/{jacket.chain_id}/goodwill", `{}`).status() == 400
    for amount in ["50.01", "1000000000000000"] {
      reply = give_goodwill(jacket, amount)
      expect reply.status() == 409 and reply.text_at("code") == "over_goodwill"
    }

    for role in ["warehouse", "billing"] {
      expect give_goodwill(jacket, "5.00", by: hire(role)).status() == 403
    }

    expect ledger(jacket) == "purchase 100.00"
    expect admin().post("/chains/99/goodwill", `{"amount":5}`).status() == 404
  })
}

test "a dispatch doesn't wait for goodwill, but a later charge does, and is no larger" {
  with_server(() => {
    jacket = buy("di", "jacket", 100)
    gift = give_goodwill(jacket, "20.00").int_at("payments.1.id")
    large = last_item(exchange(jacket, "jacket-l", 100))
    expect ledger(jacket) == "purchase 100.00, goodwill 20.00"
    expect to_ship() == "di jacket-l" and dispatch(large).status() == 204

    charge = exchange(large, "coat", 130).int_at("payments.2.id")
    expect ledger(jacket) == "purchase 100.00, goodwill 20.00, extra_charge 30.00"
    expect settle(charge).status() == 409 and settle(charge).text_at("code") == "out_of_order"
    expect settle(gift).status() == 204 and settle(charge).status() == 204
  })
}

test "goodwill doesn't come off a later refund" {
  with_server(() => {
    jacket = buy("ed", "jacket", 100)
    _ = swap_early(jacket, "vest", 60)
    expect give_goodwill(jacket, "10.00").status() == 200
    send_back(jacket)
    expect ledger(jacket) == "purchase 100.00, goodwill 10.00, refund 40.00"
    expect totals(jacket) == "100.00 in, 50.00 out"
  })
}

test "goodwill makes no room under the limit, and changes no overdue charge or reversal" {
  with_server(() => {
    (coat, shirt) = (buy("flo", "coat", 450), buy("flo", "shirt", 60))
    _ = swap_early(coat, "coat-l", 450)
    expect exchange(shirt, "shirt-l", 60).text_at("held.sku") == "shirt-l"
    expect give_goodwill(coat, "50.00").status() == 200 and unreturned("flo") == "450.00"
    expect show_chain(shirt.chain_id).text_at("held.sku") == "shirt-l"
    let_pass(day * 30)
    expect ledger(coat) == "purchase 450.00, goodwill 50.00, overdue_charge 450.00"
    send_back(coat)
    expect ledger(coat).ends_with("overdue_charge 450.00, overdue_reversal 450.00")
    expect totals(coat) == "900.00 in, 500.00 out"
  })
}

test "goodwill leaves a damaged item to be assessed, and changes no damage charge" {
  with_server(() => {
    boots = buy("gus", "boots", 100)
    _ = swap_early(boots, "boots-l", 100)
    send_back_damaged(boots)
    expect give_goodwill(boots, "10.00").text_at("items.0.status") == "damaged"
    expect assess(boots, "25.00").status() == 200
    expect ledger(boots) == "purchase 100.00, goodwill 10.00, damage_charge 25.00"
    expect totals(boots) == "125.00 in, 10.00 out"
  })
}

test "goodwill and refunds together give back no more than the customer paid" {
  with_server(() => {
    (sock, coat) = (buy("hal", "sock", 10), buy("hal", "coat", 100))
    refused = give_goodwill(sock, "15.00")
    expect refused.status() == 409 and refused.text_at("code") == "over_paid"
    expect ledger(sock) == "purchase 10.00"

    expect give_goodwill(coat, "15.00").status() == 200
    authorize_return(coat)
    send_back(coat)
    expect give_goodwill(coat, "0.01").text_at("code") == "over_paid"
    for next in ["goodwill 15.00", "refund 85.00"] {
      expect offered() == next and settle(first_due()).status() == 204
    }

    expect totals(coat) == "100.00 in, 100.00 out"
  })
}

test "after goodwill, a damage charge can come back in a later refund" {
  with_server(() => {
    boots = buy("ida", "boots", 100)
    expect give_goodwill(boots, "50.00").status() == 200
    large = swap_early(boots, "boots-l", 100)
    send_back_damaged(boots)
    expect assess(boots, "30.00").status() == 200
    authorize_return(large)
    send_back(large)
    expect ledger(boots) == "purchase 100.00, goodwill 50.00, damage_charge 30.00, refund 80.00"
  })
}

test "agents who give goodwill at once can't pass 50.00" {
  with_server(() => {
    coat = buy("ivy", "coat", 200)
    answers = tasks.map_index(6, _ => give_goodwill(coat, "20").status())
    expect answers.sorted() == [200, 200, 409, 409, 409, 409]
    expect totals(coat) == "200.00 in, 40.00 out"
  })
}
