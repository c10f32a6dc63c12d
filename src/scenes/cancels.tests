// An agent calls off an exchange whose replacement is still in the warehouse.
import keys
import tasks
import server/scenarios { day, wait }
import ../main { with_server }
import ../shop {
  admin, arrive, authorize_return, buy, cancel, columns, dispatch, drop, exchange, fake_keys,
  first_due, last_item, ledger, let_pass, match_by_hand, offered, send_back, settle, statuses,
  to_ship, totals, try_return, unreturned,
}

with scenarios
with Keys, keys.KeyChecks = fake_keys()

test "an exchange is canceled before its extra charge is collected, and the item is swapped afresh" {
  with_server(() => {
    sock = buy("bo", "sock", 1)
    television = last_item(exchange(sock, "television", 5000))
    reply = cancel(sock)
    expect reply.status() == 200 and not reply.contains("authorized_by")
    expect statuses(sock) == "sock kept, television canceled" and unreturned("bo") == "0.00"
    expect ledger(sock) == "purchase 1.00, extra_charge 4999.00, extra_reversal 4999.00"
    expect dispatch(television).text_at("code") == "canceled"
    expect admin().get("/payments/due").json_at("items.0.is_reversed") == "true"
    expect drop(first_due()).status() == 204
    expect offered() == "" and totals(sock) == "1.00 in, 0.00 out"

    other = last_item(exchange(sock, "other", 1))
    expect to_ship() == "bo other" and ledger(sock).ends_with("extra_reversal 4999.00")
    expect dispatch(other).status() == 204
    let_pass(day * 30)
    expect statuses(sock) == "sock charged, television canceled, other kept"
  })
}

test "canceling after the original is back gives back the extra charge, and then the price" {
  with_server(() => {
    coat = buy("cy", "coat", 100)
    parka = last_item(exchange(coat, "parka", 150))
    expect settle(first_due()).status() == 204
    send_back(coat)
    expect to_ship() == "cy parka"
    reply = cancel(coat)
    expect reply.status() == 200 and reply.int_at("items.0.authorized_by") == 1
    expect statuses(coat) == "coat returned, parka canceled" and to_ship() == ""
    for next in ["extra_reversal 50.00", "refund 100.00"] {
      expect offered() == next and settle(first_due()).status() == 204
    }

    expect totals(coat) == "150.00 in, 150.00 out"
    for item in [coat, parka] { expect cancel(item).text_at("code") == "not_awaited" }
    expect offered() == "" and totals(coat) == "150.00 in, 150.00 out"

    // Nothing can be done with the parka.
    expect dispatch(parka).text_at("code") == "canceled"
    expect exchange(parka, "hat", 5).text_at("code") == "not_dispatched"
    expect try_return(parka).text_at("code") == "not_dispatched"
    expect match_by_hand(arrive("parka", parka.slip).int_at("id"), parka).text_at("code")
      == "not_awaited"
    expect admin().get("/owed").int_at("items.size") == 0
  })
}

test "a cancel doesn't wait for a mistyped parcel, which is refunded once a return is authorized" {
  with_server(() => {
    shirt = buy("cy", "shirt", 50)
    _ = exchange(shirt, "shirt-l", 50)
    arrival = arrive("shrit", shirt.slip)
    expect arrival.text_at("status") == "unmatched" and cancel(shirt).status() == 200
    expect statuses(shirt) == "shirt kept, shirt-l canceled" and ledger(shirt) == "purchase 50.00"
    refused = match_by_hand(arrival.int_at("id"), shirt)
    expect refused.status() == 409 and refused.text_at("code") == "not_awaited"

    authorize_return(shirt)
    expect match_by_hand(arrival.int_at("id"), shirt).status() == 200
    expect statuses(shirt) == "shirt returned, shirt-l canceled"
    expect ledger(shirt) == "purchase 50.00, refund 50.00"
  })
}

test "the room that a canceled exchange frees goes to a held one" {
  with_server(() => {
    (coat, shirt) = (buy("di", "coat", 450), buy("di", "shirt", 60))
    _ = exchange(coat, "coat-l", 450)
    expect exchange(shirt, "shirt-l", 60).text_at("held.sku") == "shirt-l"
    expect cancel(coat).status() == 200
    expect ledger(coat) == "purchase 450.00" and statuses(coat) == "coat kept, coat-l canceled"
    expect statuses(shirt) == "shirt owed, shirt-l kept" and to_ship() == "di shirt-l"
    expect unreturned("di") == "60.00"
  })
}

test "a second exchange's extra charge isn't taken for the first one's" {
  with_server(() => {
    sock = buy("bo", "sock", 1)
    _ = exchange(sock, "television", 5000)
    expect cancel(sock).status() == 200
    second = last_item(exchange(sock, "television", 5000))
    expect drop(first_due()).status() == 204
    expect columns(admin().get("/payments/due"), "items", "kind", "is_reversed")
      == "extra_charge false"
    expect drop(first_due()).text_at("code") == "not_droppable"
    expect dispatch(second).text_at("code") == "unpaid"
  })
}

test "an exchange that's paid for, dispatched and canceled at once is sent or called off" {
  with_server(() => {
    for round in 0..8 {
      coat = buy("cy-{round}", "coat", 100)
      parka = last_item(exchange(coat, "parka", 150))
      charge = first_due()
      if round % 2 == 0 { _ = settle(charge) }
      answers = tasks.map_index(3, i => match (i + round) % 3 {
        0 => ("settle", settle(charge).status())
        1 => ("dispatch", dispatch(parka).status())
        else => {
          if round >= 6 { wait(1s) }  // Otherwise the dispatch might never come first.
          ("cancel", cancel(coat).status())
        }
      })

      if answers.has(("dispatch", 204)) {
        expect answers.has(("cancel", 409)) and statuses(coat) == "coat owed, parka kept"
        expect totals(coat) == "150.00 in, 0.00 out"
      } else {
        expect answers.has(("cancel", 200)) and statuses(coat) == "coat kept, parka canceled"
        expect totals(coat) == "150.00 in, 50.00 out" and settle(first_due()).status() == 204
      }
    }
  })
}
