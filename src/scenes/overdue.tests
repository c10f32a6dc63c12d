// Deadlines, the charges for missing them, and the arrivals that hold those off.
import keys
import tasks
import server/scenarios { becomes_true, day, wait }
import ../main { with_server }
import ../shop {
  admin, arrive, authorize_return, buy, columns, dismiss, dispatch, exchange, fake_keys, last_item,
  ledger, let_pass, match_by_hand, send_back, set_policy, statuses, swap_early, unreturned,
}

with scenarios
with Keys, keys.KeyChecks = fake_keys()

test "an item is charged once at its deadline, and its late arrival reverses that" {
  with_server(() => {
    (coat, hat) = (buy("ann", "coat", 400), buy("ann", "hat", 20))
    _ = (swap_early(coat, "coat-l", 400), swap_early(hat, "cap", 20))
    send_back(hat)
    _ = set_policy(500, days: 1)  // This doesn't move a deadline that's already set.
    let_pass(day * 30 - 1m)
    expect ledger(coat) == "purchase 400.00"
    wait(1m)
    expect ledger(coat) == "purchase 400.00, overdue_charge 400.00"

    let_pass(day * 3650)
    expect columns(admin().get("/customers/ann/owed"), "items", "sku", "status") == "coat charged"
    expect exchange(buy("ann", "bag", 101), "bag-l", 101).text_at("held.sku") == "bag-l"
    send_back(coat)
    expect ledger(coat) == "purchase 400.00, overdue_charge 400.00, overdue_reversal 400.00"
    expect ledger(hat) == "purchase 20.00"
  })
}

test "the time to return an item doesn't run while its replacement is still in the warehouse" {
  with_server(() => {
    medium = buy("ann", "jacket-m", 100)
    large = last_item(exchange(medium, "jacket-l", 100))
    let_pass(day * 45)
    expect ledger(medium) == "purchase 100.00"

    expect dispatch(large).status() == 204
    let_pass(day * 30 - 1m)
    expect ledger(medium) == "purchase 100.00"
    wait(1m)
    expect ledger(medium) == "purchase 100.00, overdue_charge 100.00"
  })
}

test "an original that arrives as its replacement is dispatched is never charged" {
  with_server(() => {
    coats = List.filled_by(4, i => buy("ann", "coat-{i}", 100))
    capes = coats.map(coat => last_item(exchange(coat, "cape", 70)))
    _ = tasks.map_index(8, i => if i % 2 == 0 {
      send_back(coats[i / 2])
    } else {
      expect dispatch(capes[i / 2]).status() == 204
    })

    let_pass(day * 31)
    expect coats.all(coat => ledger(coat) == "purchase 100.00, refund 30.00")
  })
}

test "whatever fails at the deadline, only the missing item is paid for, and only once" {
  set_time_limit(5m)
  with_server(() => {
    (coat, hat) = (buy("ann", "coat", 400), buy("ann", "hat", 20))
    _ = (swap_early(coat, "coat-l", 400), swap_early(hat, "cap", 20))
    let_pass(day * 30 - 6s)
    simulate(() => {
      wait(1s)
      _ = arrive("hat", hat.slip, key: "scan")
      wait(1s)
    })

    expect arrive("hat", hat.slip, key: "scan").int_at("item_id") == hat.id
    expect becomes_true(5m, () => statuses(coat) == "coat charged, coat-l kept")
    expect ledger(coat) == "purchase 400.00, overdue_charge 400.00"

    // The scan races the job, so the hat is either never charged, or charged and reversed.
    expect ledger(hat).trim_suffix(", overdue_charge 20.00, overdue_reversal 20.00")
      == "purchase 20.00"
  })
}

test "an item that came before its exchange was authorized isn't charged" {
  with_server(() => {
    hat = buy("ed", "hat", 50)
    arrival = arrive("hat", none, sender: "ed")
    expect arrival.text_at("status") == "unmatched"
    _ = swap_early(hat, "cap", 50)
    let_pass(day * 31)
    expect statuses(hat) == "hat owed, cap kept" and unreturned("ed") == "50.00"
    for list in ["/owed", "/owed?sku=hat", "/customers/ed/owed"] {
      expect admin().get(list).int_at("items.0.unmatched_arrival_id") == arrival.int_at("id")
    }

    expect match_by_hand(arrival.int_at("id"), hat).status() == 200
    wait(5s)
    expect statuses(hat) == "hat returned, cap kept" and ledger(hat) == "purchase 50.00"
  })
}

test "an item whose slip came with a mistyped SKU isn't charged until that's dismissed" {
  with_server(() => {
    (boots, scarf) = (buy("flo", "boots", 80), buy("flo", "scarf", 20))
    _ = (swap_early(boots, "new", 80), swap_early(scarf, "new", 20))
    due_at = admin().get("/owed").text_at("items.0.due_at")
    arrival = arrive("bots", boots.slip).int_at("id")
    let_pass(day * 31)
    expect ledger(scarf) == "purchase 20.00, overdue_charge 20.00"
    expect ledger(boots) == "purchase 80.00"

    expect dismiss(arrival).status() == 200
    wait(5s)
    expect ledger(boots) == "purchase 80.00, overdue_charge 80.00"
    expect admin().get("/owed").text_at("items.0.due_at") == due_at

    // A charge that has been made stands.
    _ = arrive("scraf", scarf.slip)
    wait(5s)
    expect ledger(scarf) == "purchase 20.00, overdue_charge 20.00"
    expect not admin().get("/owed").contains("unmatched_arrival_id")
  })
}

test "a charge waits for the last unmatched arrival that could be its item, and for no other" {
  with_server(() => {
    (hat, coat, bos) = (buy("ed", "hat", 50), buy("ed", "coat", 90), buy("bo", "hat", 50))
    by_others_slip = arrive("hat", coat.slip).int_at("id")
    _ = swap_early(hat, "cap", 50)
    authorize_return(bos)
    by_wrong_sender = arrive("hat", " {hat.slip.lower_ascii()}\n", sender: "edd").int_at("id")
    _ = (
      arrive("hat", coat.slip, sender: "cy"),
      arrive("hat", none),
      arrive("mug", none, sender: "ed"),
    )
    let_pass(day * 31)
    expect admin().get("/owed?sku=hat").int_at("items.1.unmatched_arrival_id") == by_others_slip

    _ = dismiss(by_others_slip)
    wait(5s)
    expect admin().get("/owed?sku=hat").int_at("items.1.unmatched_arrival_id") == by_wrong_sender
    expect ledger(hat) == "purchase 50.00"

    expect match_by_hand(by_wrong_sender, bos, "bo").status() == 200
    wait(5s)
    expect ledger(hat) == "purchase 50.00, overdue_charge 50.00"
  })
}

test "arrivals that are dismissed as the deadline passes leave each item charged once" {
  with_server(() => {
    coats = List.filled_by(4, i => buy("ann", "coat-{i}", 100))
    for coat in coats { _ = swap_early(coat, "cape", 100) }
    arrivals = List.filled_by(8, i => arrive("typo", coats[i / 2].slip).int_at("id"))
    let_pass(day * 30 - 6s)
    _ = tasks.map_index(8, i => {
      wait(500ms * (i / 2 + 1))
      expect dismiss(arrivals[i]).status() == 200
    })

    wait(5s)
    expect coats.all(coat => ledger(coat) == "purchase 100.00, overdue_charge 100.00")
  })
}
