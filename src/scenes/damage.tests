// Goods that come back damaged, and what an agent deducts for that.
import keys
import tasks
import server/scenarios { day, wait }
import ../main { with_server }
import ../shop {
  admin, arrive, assess, authorize_return, buy, cancel, columns, dispatch, drop, exchange,
  fake_keys, first_due, hire, last_item, ledger, let_pass, match_by_hand, offered, send_back,
  send_back_damaged, set_policy, settle, show_chain, statuses, swap_early, to_assess, to_ship,
  totals, unreturned,
}

with scenarios
with Keys, keys.KeyChecks = fake_keys()

test "a note of damage has 1 to 200 bytes, and its arrival shows it" {
  with_server(() => {
    longest = "é".repeat(100)
    for note in ["", "{longest}!"] { expect arrive("hat", none, damage: note).status() == 400 }
    expect arrive("hat", none, damage: longest).text_at("damage") == longest
    expect not arrive("hat", none).contains("damage")
    expect admin().get("/arrivals").text_at("items.0.damage") == longest
  })
}

test "a damaged return is back, but is refunded only once an agent has assessed it" {
  with_server(() => {
    coat = buy("ann", "coat", 100)
    authorize_return(coat)
    expect arrive("coat", coat.slip, damage: "torn lining").int_at("item_id") == coat.id
    expect statuses(coat) == "coat damaged" and ledger(coat) == "purchase 100.00"
    for list in ["/owed", "/customers/ann/owed"] {
      expect admin().get(list).int_at("items.size") == 0
    }

    expect to_assess() == "coat torn lining" and unreturned("ann") == "0.00"
    second = arrive("coat", coat.slip)
    expect second.text_at("status") == "unmatched"
    expect match_by_hand(second.int_at("id"), coat).text_at("code") == "not_awaited"
    expect exchange(coat, "cape", 100).text_at("code") == "not_kept"

    agent = hire("agent")
    expect assess(coat, "30", by: hire("warehouse")).status() == 403
    for deduction in ["100.01", "10000000.01", "1000000000000000"] {
      reply = assess(coat, deduction)
      expect reply.status() == 409 and reply.text_at("code") == "over_price"
    }

    for deduction in ["-1", "0.001", "null"] { expect assess(coat, deduction).status() == 400 }
    expect agent.post("/items/{coat.id}/assess", `{}`).status() == 400
    expect not admin().get("/assessments").contains("assessed_by")

    assessed = assess(coat, "30.00", by: agent)
    expect columns(assessed, "items", "status", "deduction") == "returned 30.00"
    expect assessed.int_at("items.0.assessed_by") == 2
    expect to_assess() == "" and ledger(coat) == "purchase 100.00, refund 70.00"
    for deduction in ["30", "100.01"] {
      reply = assess(coat, deduction)
      expect reply.status() == 409 and reply.text_at("code") == "not_damaged"
    }

    expect show_chain(coat.chain_id).body == assessed.body
  })
}

test "a damaged item isn't charged as overdue, and its damage charge is never given back" {
  with_server(() => {
    jacket = buy("bo", "jacket", 100)
    large = swap_early(jacket, "jacket-l", 100)
    send_back_damaged(jacket)
    let_pass(day * 31)
    expect ledger(jacket) == "purchase 100.00" and unreturned("bo") == "100.00"

    assessed = assess(jacket, "25")
    expect ledger(jacket) == "purchase 100.00, damage_charge 25.00" and unreturned("bo") == "0.00"
    expect assessed.json_at("payments.1.is_settled") == "false"
    expect assessed.int_at("payments.1.id") == first_due()
    expect drop(first_due()).text_at("code") == "not_droppable"
    expect settle(first_due()).status() == 204

    authorize_return(large)
    send_back(large)
    expect ledger(jacket).ends_with("damage_charge 25.00, refund 100.00")
    expect totals(jacket) == "125.00 in, 100.00 out"
  })
}

test "a deduction comes off the refund first, and only the rest is charged" {
  with_server(() => {
    for (customer, deduction, payments) in [
      ("al", "0.00", "purchase 100.00, refund 60.00"),
      ("bea", "60.00", "purchase 100.00"),
      ("cy", "80.00", "purchase 100.00, damage_charge 20.00"),
    ] {
      jacket = buy(customer, "jacket", 100)
      _ = swap_early(jacket, "vest", 40)
      send_back_damaged(jacket)
      expect ledger(jacket) == "purchase 100.00"
      expect assess(jacket, deduction).json_at("items.0.deduction") == deduction
      expect ledger(jacket) == payments
    }
  })
}

test "a replacement that's held for a damaged item stays held, whatever room there is" {
  with_server(() => {
    coat = buy("di", "coat", 600)
    expect exchange(coat, "parka", 650).text_at("held.sku") == "parka"
    send_back_damaged(coat)
    _ = set_policy(1000)
    wait(5s)
    expect show_chain(coat.chain_id).text_at("held.sku") == "parka"
    expect statuses(coat) == "coat damaged" and unreturned("di") == "0.00"
    expect cancel(coat).status() == 409 and cancel(coat).text_at("code") == "not_assessed"

    _ = set_policy(500)
    expect not assess(coat, "100").contains("held")
    expect statuses(coat) == "coat returned, parka kept"
    expect ledger(coat) == "purchase 600.00, damage_charge 100.00, extra_charge 50.00"
    for next in ["damage_charge 100.00", "extra_charge 50.00"] {
      expect to_ship() == "" and offered() == next and settle(first_due()).status() == 204
    }

    expect to_ship() == "di parka"
  })
}

test "a damaged item's cleared replacement can be dispatched, which starts no deadline" {
  with_server(() => {
    coat = buy("ed", "coat", 450)
    large = last_item(exchange(coat, "coat-l", 450))
    send_back_damaged(coat)
    expect cancel(coat).text_at("code") == "not_assessed" and to_ship() == "ed coat-l"
    expect dispatch(large).status() == 204 and unreturned("ed") == "450.00"
    expect not show_chain(coat.chain_id).contains("due_at")
  })
}

test "the room that a damaged item takes is freed once it's assessed, but its replacement then waits" {
  with_server(() => {
    (coat, shirt) = (buy("ed", "coat", 450), buy("ed", "shirt", 60))
    large = last_item(exchange(coat, "coat-l", 450))
    expect exchange(shirt, "shirt-l", 60).text_at("held.sku") == "shirt-l"
    send_back_damaged(coat)
    expect statuses(shirt) == "shirt awaited" and to_ship() == "ed coat-l"
    expect exchange(buy("ed", "sofa", 451), "bed", 451).text_at("held.sku") == "bed"
    expect assess(coat, "50").status() == 200
    expect ledger(coat) == "purchase 450.00, damage_charge 50.00"
    expect statuses(shirt) == "shirt owed, shirt-l kept" and to_ship() == "ed shirt-l"
    expect dispatch(large).status() == 409 and dispatch(large).text_at("code") == "unpaid"
    expect settle(first_due()).status() == 204
    expect to_ship() == "ed coat-l, ed shirt-l" and dispatch(large).status() == 204
  })
}

test "a damage charge holds up a replacement that's cleared after it" {
  with_server(() => {
    jacket = buy("bo", "jacket", 100)
    coat = swap_early(jacket, "coat", 100)
    send_back_damaged(jacket)
    expect assess(jacket, "0.01").status() == 200
    cape = last_item(exchange(coat, "cape", 100))
    expect to_ship() == "" and dispatch(cape).text_at("code") == "unpaid"
    expect settle(first_due()).status() == 204 and dispatch(cape).status() == 204
  })
}

test "of agents who assess an item at once, one does, and nothing is dispatched after that" {
  with_server(() => {
    for round in 0..6 {
      coat = buy("cy-{round}", "coat", 100)
      cape = last_item(exchange(coat, "cape", 100))
      send_back_damaged(coat)
      answers = tasks.map_index(3, i => if i == round % 3 {
        dispatch(cape).status()
      } else {
        status = assess(coat, "{i + 1}").status()
        expect dispatch(cape).status() == 409
        status
      })

      winner = answers.find(200) else panic("one of them assesses it")
      expect answers.count(status => status == 200) == 1
      expect ledger(coat) == "purchase 100.00, damage_charge {winner + 1}.00"
      expect show_chain(coat.chain_id).json_at("items.1.is_dispatched") == "{answers.has(204)}"
    }
  })
}

test "an overdue charge is reversed whole when its item arrives damaged" {
  with_server(() => {
    boots = buy("flo", "boots", 100)
    _ = swap_early(boots, "boots-l", 100)
    let_pass(day * 30)
    send_back_damaged(boots)
    expect ledger(boots) == "purchase 100.00, overdue_charge 100.00, overdue_reversal 100.00"
    expect unreturned("flo") == "100.00"
    expect drop(first_due()).status() == 204 and assess(boots, "60").status() == 200
    expect offered() == "damage_charge 60.00" and totals(boots) == "160.00 in, 0.00 out"
  })
}

test "a deduction isn't taken from a refund that's still kept back, or returned by a cancel" {
  with_server(() => {
    jacket = buy("gus", "jacket", 100)
    coat = swap_early(jacket, "coat", 100)
    _ = exchange(coat, "vest", 40)
    send_back_damaged(jacket)
    expect assess(jacket, "50").status() == 200 and cancel(coat).status() == 200
    expect statuses(jacket) == "jacket returned, coat kept, vest canceled"
    expect ledger(jacket) == "purchase 100.00, damage_charge 50.00"
    expect totals(jacket) == "150.00 in, 0.00 out"
  })
}

test "a damaged arrival that's matched by hand is assessed, and its deduction buys nothing" {
  with_server(() => {
    hat = buy("hal", "hat", 80)
    arrival = arrive("hat", none, sender: "hal", damage: "crushed")
    expect arrival.text_at("status") == "unmatched"
    cap = swap_early(hat, "cap", 30)
    expect match_by_hand(arrival.int_at("id"), hat).text_at("damage") == "crushed"
    expect statuses(hat) == "hat damaged, cap kept" and ledger(hat) == "purchase 80.00"
    expect assess(hat, "20").status() == 200 and exchange(cap, "scarf", 45).status() == 200
    expect ledger(hat) == "purchase 80.00, refund 30.00, extra_charge 15.00"
  })
}

test "damaged items are listed by their arrivals, oldest first, whenever they were matched" {
  with_server(() => {
    items = ["coat", "scarf", "boots", "hat"].map(sku => buy("ann", sku, 20))
    early = arrive("hat", items[3].slip, damage: "crushed").int_at("id")
    _ = arrive("brick", none, damage: "chipped")
    for item in items { authorize_return(item) }
    send_back_damaged(items[2])
    send_back(items[1])
    send_back_damaged(items[0])
    _ = match_by_hand(early, items[3])
    expect to_assess() == "hat crushed, boots torn, coat torn"

    first = hire("warehouse").get("/assessments?limit=1")
    expect columns(first, "items", "id", "arrival_id") == "{items[3].id} {early}"
    rest = admin().get("/assessments?after={first.text_at("next")}")
    expect columns(rest, "items", "sku", "status") == "boots damaged, coat damaged"
  })
}
