// These tests call the real server over HTTP.
import sql
import tasks
import server/access_test { Customer }
import server/db { Schema }
import server/request_search
import server/scenarios { day, wait }
import server/test_db
import ./drawn_run
import ./shop {
  admin, arrive, assess, authorize_return, buy, cancel, columns, dispatch, drop, exchange,
  fake_keys, first_due, give_goodwill, hire, last_item, ledger, let_pass, match_by_hand, offered,
  overdue_jacket, send_back, send_back_damaged, set_policy, settle, show_chain, statuses,
  swap_early, to_assess, to_ship, totals, try_return, unreturned,
}

with scenarios
with Keys, KeyChecks = fake_keys()

pub fn with_server(scene: fn()) { test_db.run(main, database.Migrations.steps, scene) }

// Starts the server on a database that has had just the first migrations, and then these rows.
pub fn with_old_database(steps: Size, inserts: [Sql], scene: fn()) {
  test_db.run(main, database.Migrations.steps[..steps], inserts: inserts, scene)
}

// ## Damaged goods

test "a note of damage has 1 to 200 bytes, and its arrival shows it" {
  with_server(() => {
    longest = "é".repeat(100)
    for note in ["", "{longest}!"] { expect arrive("hat", none, damage: note).status() == 400 }
    expect arrive("hat", none, damage: longest).text_at("damage") == longest
    expect not arrive("hat", none).contains("damage")
    expect admin().get("/arrivals").text_at("items.0.damage") == longest
  })
}

test "a damaged return is back, but is refunded only once an agent has assessed it" {
  with_server(() => {
    coat = buy("ann", "coat", 100)
    authorize_return(coat)
    expect arrive("coat", coat.slip, damage: "torn lining").int_at("item_id") == coat.id
    expect statuses(coat) == "coat damaged" and ledger(coat) == "purchase 100.00"
    for list in ["/owed", "/customers/ann/owed"] {
      expect admin().get(list).int_at("items.size") == 0
    }

    expect to_assess() == "coat torn lining" and unreturned("ann") == "0.00"
    second = arrive("coat", coat.slip)
    expect second.text_at("status") == "unmatched"
    expect match_by_hand(second.int_at("id"), coat).text_at("code") == "not_awaited"
    expect exchange(coat, "cape", 100).text_at("code") == "not_kept"

    agent = hire("agent")
    expect assess(coat, "30", by: hire("warehouse")).status() == 403
    for deduction in ["100.01", "10000000.01", "1000000000000000"] {
      reply = assess(coat, deduction)
      expect reply.status() == 409 and reply.text_at("code") == "over_price"
    }

    for deduction in ["-1", "0.001", "null"] { expect assess(coat, deduction).status() == 400 }
    expect agent.post("/items/{coat.id}/assess", `{}`).status() == 400
    expect not admin().get("/assessments").contains("assessed_by")

    assessed = assess(coat, "30.00", by: agent)
    expect columns(assessed, "items", "status", "deduction") == "returned 30.00"
    expect assessed.int_at("items.0.assessed_by") == 2
    expect to_assess() == "" and ledger(coat) == "purchase 100.00, refund 70.00"
    for deduction in ["30", "100.01"] {
      reply = assess(coat, deduction)
      expect reply.status() == 409 and reply.text_at("code") == "not_damaged"
    }

    expect show_chain(coat.chain_id).body == assessed.body
  })
}

test "a damaged item isn't charged as overdue, and its damage charge is never given back" {
  with_server(() => {
    jacket = buy("bo", "jacket", 100)
    large = swap_early(jacket, "jacket-l", 100)
    send_back_damaged(jacket)
    let_pass(day * 31)
    expect ledger(jacket) == "purchase 100.00" and unreturned("bo") == "100.00"

    assessed = assess(jacket, "25")
    expect ledger(jacket) == "purchase 100.00, damage_charge 25.00" and unreturned("bo") == "0.00"
    expect assessed.json_at("payments.1.is_settled") == "false"
    expect assessed.int_at("payments.1.id") == first_due()
    expect drop(first_due()).text_at("code") == "not_droppable"
    expect settle(first_due()).status() == 204

    authorize_return(large)
    send_back(large)
    expect ledger(jacket).ends_with("damage_charge 25.00, refund 100.00")
    expect totals(jacket) == "125.00 in, 100.00 out"
  })
}

test "a deduction comes off the refund first, and only the rest is charged" {
  with_server(() => {
    for (customer, deduction, payments) in [
      ("al", "0.00", "purchase 100.00, refund 60.00"),
      ("bea", "60.00", "purchase 100.00"),
      ("cy", "80.00", "purchase 100.00, damage_charge 20.00"),
    ] {
      jacket = buy(customer, "jacket", 100)
      _ = swap_early(jacket, "vest", 40)
      send_back_damaged(jacket)
      expect ledger(jacket) == "purchase 100.00"
      expect assess(jacket, deduction).json_at("items.0.deduction") == deduction
      expect ledger(jacket) == payments
    }
  })
}

test "a replacement that's held for a damaged item stays held, whatever room there is" {
  with_server(() => {
    coat = buy("di", "coat", 600)
    expect exchange(coat, "parka", 650).text_at("held.sku") == "parka"
    send_back_damaged(coat)
    _ = set_policy(1000)
    wait(5s)
    expect show_chain(coat.chain_id).text_at("held.sku") == "parka"
    expect statuses(coat) == "coat damaged" and unreturned("di") == "0.00"
    expect cancel(coat).status() == 409 and cancel(coat).text_at("code") == "not_assessed"

    _ = set_policy(500)
    expect not assess(coat, "100").contains("held")
    expect statuses(coat) == "coat returned, parka kept"
    expect ledger(coat) == "purchase 600.00, damage_charge 100.00, extra_charge 50.00"
    for next in ["damage_charge 100.00", "extra_charge 50.00"] {
      expect to_ship() == "" and offered() == next and settle(first_due()).status() == 204
    }

    expect to_ship() == "di parka"
  })
}

test "a damaged item's cleared replacement can be dispatched, which starts no deadline" {
  with_server(() => {
    coat = buy("ed", "coat", 450)
    large = last_item(exchange(coat, "coat-l", 450))
    send_back_damaged(coat)
    expect cancel(coat).text_at("code") == "not_assessed" and to_ship() == "ed coat-l"
    expect dispatch(large).status() == 204 and unreturned("ed") == "450.00"
    expect not show_chain(coat.chain_id).contains("due_at")
  })
}

test "the room that a damaged item takes is freed once it's assessed, but its replacement then waits" {
  with_server(() => {
    (coat, shirt) = (buy("ed", "coat", 450), buy("ed", "shirt", 60))
    large = last_item(exchange(coat, "coat-l", 450))
    expect exchange(shirt, "shirt-l", 60).text_at("held.sku") == "shirt-l"
    send_back_damaged(coat)
    expect statuses(shirt) == "shirt awaited" and to_ship() == "ed coat-l"
    expect exchange(buy("ed", "sofa", 451), "bed", 451).text_at("held.sku") == "bed"
    expect assess(coat, "50").status() == 200
    expect ledger(coat) == "purchase 450.00, damage_charge 50.00"
    expect statuses(shirt) == "shirt owed, shirt-l kept" and to_ship() == "ed shirt-l"
    expect dispatch(large).status() == 409 and dispatch(large).text_at("code") == "unpaid"
    expect settle(first_due()).status() == 204
    expect to_ship() == "ed coat-l, ed shirt-l" and dispatch(large).status() == 204
  })
}

test "a damage charge holds up a replacement that's cleared after it" {
  with_server(() => {
    jacket = buy("bo", "jacket", 100)
    coat = swap_early(jacket, "coat", 100)
    send_back_damaged(jacket)
    expect assess(jacket, "0.01").status() == 200
    cape = last_item(exchange(coat, "cape", 100))
    expect to_ship() == "" and dispatch(cape).text_at("code") == "unpaid"
    expect settle(first_due()).status() == 204 and dispatch(cape).status() == 204
  })
}

test "of agents who assess an item at once, one does, and nothing is dispatched after that" {
  with_server(() => {
    for round in 0..6 {
      coat = buy("cy-{round}", "coat", 100)
      cape = last_item(exchange(coat, "cape", 100))
      send_back_damaged(coat)
      answers = tasks.map_index(3, i => if i == round % 3 {
        dispatch(cape).status()
      } else {
        status = assess(coat, "{i + 1}").status()
        expect dispatch(cape).status() == 409
        status
      })

      winner = answers.find(200) else panic("one of them assesses it")
      expect answers.count(status => status == 200) == 1
      expect ledger(coat) == "purchase 100.00, damage_charge {winner + 1}.00"
      expect show_chain(coat.chain_id).json_at("items.1.is_dispatched") == "{answers.has(204)}"
    }
  })
}

test "an overdue charge is reversed whole when its item arrives damaged" {
  with_server(() => {
    boots = buy("flo", "boots", 100)
    _ = swap_early(boots, "boots-l", 100)
    let_pass(day * 30)
    send_back_damaged(boots)
    expect ledger(boots) == "purchase 100.00, overdue_charge 100.00, overdue_reversal 100.00"
    expect unreturned("flo") == "100.00"
    expect drop(first_due()).status() == 204 and assess(boots, "60").status() == 200
    expect offered() == "damage_charge 60.00" and totals(boots) == "160.00 in, 0.00 out"
  })
}

test "a deduction isn't taken from a refund that's still kept back, or returned by a cancel" {
  with_server(() => {
    jacket = buy("gus", "jacket", 100)
    coat = swap_early(jacket, "coat", 100)
    _ = exchange(coat, "vest", 40)
    send_back_damaged(jacket)
    expect assess(jacket, "50").status() == 200 and cancel(coat).status() == 200
    expect statuses(jacket) == "jacket returned, coat kept, vest canceled"
    expect ledger(jacket) == "purchase 100.00, damage_charge 50.00"
    expect totals(jacket) == "150.00 in, 0.00 out"
  })
}

test "a damaged arrival that's matched by hand is assessed, and its deduction buys nothing" {
  with_server(() => {
    hat = buy("hal", "hat", 80)
    arrival = arrive("hat", none, sender: "hal", damage: "crushed")
    expect arrival.text_at("status") == "unmatched"
    cap = swap_early(hat, "cap", 30)
    expect match_by_hand(arrival.int_at("id"), hat).text_at("damage") == "crushed"
    expect statuses(hat) == "hat damaged, cap kept" and ledger(hat) == "purchase 80.00"
    expect assess(hat, "20").status() == 200 and exchange(cap, "scarf", 45).status() == 200
    expect ledger(hat) == "purchase 80.00, refund 30.00, extra_charge 15.00"
  })
}

test "damaged items are listed by their arrivals, oldest first, whenever they were matched" {
  with_server(() => {
    items = ["coat", "scarf", "boots", "hat"].map(sku => buy("ann", sku, 20))
    early = arrive("hat", items[3].slip, damage: "crushed").int_at("id")
    _ = arrive("brick", none, damage: "chipped")
    for item in items { authorize_return(item) }
    send_back_damaged(items[2])
    send_back(items[1])
    send_back_damaged(items[0])
    _ = match_by_hand(early, items[3])
    expect to_assess() == "hat crushed, boots torn, coat torn"

    first = hire("warehouse").get("/assessments?limit=1")
    expect columns(first, "items", "id", "arrival_id") == "{items[3].id} {early}"
    rest = admin().get("/assessments?after={first.text_at("next")}")
    expect columns(rest, "items", "sku", "status") == "boots damaged, coat damaged"
  })
}

// ## Goodwill

test "an agent gives goodwill, which billing settles and can't drop" {
  with_server(() => {
    coat = buy("ann", "coat", 100)
    reply = give_goodwill(coat, "15.00", by: hire("agent"))
    expect reply.status() == 200 and reply.body == show_chain(coat.chain_id).body
    expect reply.json_at("payments.1")
      == `{"id":2,"position":0,"kind":"goodwill","amount":15.00,"is_settled":false,"is_dropped":false,"given_by":2}`
    expect totals(coat) == "100.00 in, 15.00 out" and statuses(coat) == "coat kept"
    expect offered() == "goodwill 15.00"
    expect drop(2).status() == 409 and drop(2).text_at("code") == "not_droppable"
    expect settle(2, by: hire("billing")).status() == 204 and offered() == ""
  })
}

test "each chain gets up to 50.00 of goodwill, and a repeat adds nothing" {
  with_server(() => {
    (coat, hat) = (buy("bo", "coat", 200), buy("bo", "hat", 80))
    repeater = admin().with_header("idempotency-key", "sorry")
    for _ in 0..2 {
      expect give_goodwill(coat, "30.00", by: repeater).status() == 200
    }

    refused = give_goodwill(coat, "20.01")
    expect refused.status() == 409 and refused.text_at("code") == "over_goodwill"
    expect give_goodwill(coat, "20.00").status() == 200
    expect give_goodwill(coat, "0.01").text_at("code") == "over_goodwill"
    expect ledger(coat) == "purchase 200.00, goodwill 30.00, goodwill 20.00"
    expect give_goodwill(hat, "50.00").status() == 200
  })
}

test "goodwill is refused for a bad amount, the wrong role or an unknown chain" {
  with_server(() => {
    jacket = buy("cy", "jacket", 100)
    for amount in ["0", "-5", "0.001", "null", "1e30"] {
      expect give_goodwill(jacket, amount).status() == 400
    }

    expect admin().post("/chains/{jacket.chain_id}/goodwill", `{}`).status() == 400
    for amount in ["50.01", "1000000000000000"] {
      reply = give_goodwill(jacket, amount)
      expect reply.status() == 409 and reply.text_at("code") == "over_goodwill"
    }

    for role in ["warehouse", "billing"] {
      expect give_goodwill(jacket, "5.00", by: hire(role)).status() == 403
    }

    expect ledger(jacket) == "purchase 100.00"
    expect admin().post("/chains/99/goodwill", `{"amount":5}`).status() == 404
  })
}

test "a dispatch doesn't wait for goodwill, but a later charge does, and is no larger" {
  with_server(() => {
    jacket = buy("di", "jacket", 100)
    gift = give_goodwill(jacket, "20.00").int_at("payments.1.id")
    large = last_item(exchange(jacket, "jacket-l", 100))
    expect ledger(jacket) == "purchase 100.00, goodwill 20.00"
    expect to_ship() == "di jacket-l" and dispatch(large).status() == 204

    charge = exchange(large, "coat", 130).int_at("payments.2.id")
    expect ledger(jacket) == "purchase 100.00, goodwill 20.00, extra_charge 30.00"
    expect settle(charge).status() == 409 and settle(charge).text_at("code") == "out_of_order"
    expect settle(gift).status() == 204 and settle(charge).status() == 204
  })
}

test "goodwill doesn't come off a later refund" {
  with_server(() => {
    jacket = buy("ed", "jacket", 100)
    _ = swap_early(jacket, "vest", 60)
    expect give_goodwill(jacket, "10.00").status() == 200
    send_back(jacket)
    expect ledger(jacket) == "purchase 100.00, goodwill 10.00, refund 40.00"
    expect totals(jacket) == "100.00 in, 50.00 out"
  })
}

test "goodwill makes no room under the limit, and changes no overdue charge or reversal" {
  with_server(() => {
    (coat, shirt) = (buy("flo", "coat", 450), buy("flo", "shirt", 60))
    _ = swap_early(coat, "coat-l", 450)
    expect exchange(shirt, "shirt-l", 60).text_at("held.sku") == "shirt-l"
    expect give_goodwill(coat, "50.00").status() == 200 and unreturned("flo") == "450.00"
    expect show_chain(shirt.chain_id).text_at("held.sku") == "shirt-l"
    let_pass(day * 30)
    expect ledger(coat) == "purchase 450.00, goodwill 50.00, overdue_charge 450.00"
    send_back(coat)
    expect ledger(coat).ends_with("overdue_charge 450.00, overdue_reversal 450.00")
    expect totals(coat) == "900.00 in, 500.00 out"
  })
}

test "goodwill leaves a damaged item to be assessed, and changes no damage charge" {
  with_server(() => {
    boots = buy("gus", "boots", 100)
    _ = swap_early(boots, "boots-l", 100)
    send_back_damaged(boots)
    expect give_goodwill(boots, "10.00").text_at("items.0.status") == "damaged"
    expect assess(boots, "25.00").status() == 200
    expect ledger(boots) == "purchase 100.00, goodwill 10.00, damage_charge 25.00"
    expect totals(boots) == "125.00 in, 10.00 out"
  })
}

test "goodwill and refunds together give back no more than the customer paid" {
  with_server(() => {
    (sock, coat) = (buy("hal", "sock", 10), buy("hal", "coat", 100))
    refused = give_goodwill(sock, "15.00")
    expect refused.status() == 409 and refused.text_at("code") == "over_paid"
    expect ledger(sock) == "purchase 10.00"

    expect give_goodwill(coat, "15.00").status() == 200
    authorize_return(coat)
    send_back(coat)
    expect give_goodwill(coat, "0.01").text_at("code") == "over_paid"
    for next in ["goodwill 15.00", "refund 85.00"] {
      expect offered() == next and settle(first_due()).status() == 204
    }

    expect totals(coat) == "100.00 in, 100.00 out"
  })
}

test "agents who give goodwill at once can't pass 50.00" {
  with_server(() => {
    coat = buy("ivy", "coat", 200)
    answers = tasks.map_index(6, _ => give_goodwill(coat, "20").status())
    expect answers.sorted() == [200, 200, 409, 409, 409, 409]
    expect totals(coat) == "200.00 in, 40.00 out"
  })
}

// ## Billing

test "a chain shows each payment's id, and whether it's settled" {
  with_server(() => {
    id = overdue_jacket().chain_id
    expect columns(show_chain(id), "payments", "id", "is_settled") == "1 true, 2 false, 3 false"
    expect first_due() == 2 and settle(2).status() == 204
    expect show_chain(id).json_at("payments.1")
      == `{"id":2,"position":0,"kind":"overdue_charge","amount":100.00,"is_settled":true,"is_dropped":false}`
  })
}

test "billing drops a declined charge once the item is back, which frees the refund behind it" {
  with_server(() => {
    (cashier, jacket) = (hire("billing"), overdue_jacket())
    charge = first_due()
    expect drop(charge).status() == 409 and drop(charge).text_at("code") == "not_droppable"
    expect columns(cashier.get("/payments/due"), "items", "kind", "is_reversed")
      == "overdue_charge false"

    send_back(jacket)
    (refund, reversal) = (charge + 1, charge + 2)
    expect ledger(jacket).ends_with("refund 60.00, overdue_reversal 100.00")
    expect columns(cashier.get("/payments/due"), "items", "kind", "is_reversed")
      == "overdue_charge true"
    expect drop(charge, by: hire("agent")).status() == 403
    for _ in 0..2 {
      for other in [charge - 1, refund, reversal] {
        expect drop(other).text_at("code") == "not_droppable"
      }

      expect drop(charge, by: cashier).status() == 204
    }

    expect offered() == "refund 60.00"
    expect settle(refund).status() == 204 and offered() == ""
    expect totals(jacket) == "100.00 in, 60.00 out"
    expect columns(cashier.get("/chains/{jacket.chain_id}"), "payments", "kind", "is_dropped")
      == "purchase false, overdue_charge true, refund false, overdue_reversal true"
    for id in [charge, reversal] { expect settle(id).text_at("code") == "dropped" }
    expect drop(99).status() == 404
  })
}

test "billing may settle a reversed charge, and then can't drop it" {
  with_server(() => {
    jacket = overdue_jacket()
    charge = first_due()
    send_back(jacket)
    expect settle(charge).status() == 204
    expect drop(charge).status() == 409 and drop(charge).text_at("code") == "not_droppable"
    for next in ["refund 60.00", "overdue_reversal 100.00"] {
      expect offered() == next and settle(first_due()).status() == 204
    }

    expect offered() == "" and totals(jacket) == "200.00 in, 160.00 out"
  })
}

test "a charge that's settled and dropped at once is one or the other" {
  with_server(() => {
    coats = List.filled_by(4, i => buy("ann", "coat-{i}", 100))
    for coat in coats { _ = swap_early(coat, "cape", 100) }
    let_pass(day * 30)
    for coat in coats { send_back(coat) }
    due = admin().get("/payments/due")
    answers = tasks.map_index(8, i => {
      charge = due.int_at("items.{i / 2}.id")
      (if i % 4 is 0 | 3 { settle(charge) } else { drop(charge) }).status()
    })

    for pair in answers.chunks(2) { expect pair.sorted() == [204, 409] }
    dropped = [1, 2, 5, 6].count(i => answers[i] == 204)
    expect coats.count(coat => totals(coat) == "100.00 in, 0.00 out") == dropped
    expect coats.count(coat => totals(coat) == "200.00 in, 100.00 out") == 4 - dropped
  })
}

// ## Every route

const writes: List<(Text, Text, Text)> = [
  ("admin", "POST", "/accounts"),
  ("admin", "POST", "/accounts/99/token"),
  ("admin", "PUT", "/policy"),
  ("agent", "POST", "/purchases"),
  ("agent", "POST", "/items/99/exchange"),
  ("agent", "POST", "/items/99/return"),
  ("agent", "POST", "/items/99/cancel"),
  ("agent", "POST", "/items/99/assess"),
  ("agent", "POST", "/chains/99/goodwill"),
  ("agent", "POST", "/arrivals/99/match"),
  ("agent", "POST", "/arrivals/99/dismiss"),
  ("warehouse", "POST", "/arrivals"),
  ("warehouse", "POST", "/items/99/dispatch"),
  ("billing", "POST", "/payments/99/settle"),
  ("billing", "POST", "/payments/99/drop"),
]

test "each write is for its own role, and for admins" {
  with_server(() => {
    for role in Role.all {
      client = hire(role.name).with_header("idempotency-key", "key")
      for (allowed, method, path) in writes {
        reply = if method == "PUT" { client.put(path, `{}`) } else { client.post(path, `{}`) }
        expect (reply.status() != 403) == (role.name == allowed or role is :admin)
      }
    }
  })
}

// Passes through every route and status, so that the searches below have examples to start from.
fn set_up_shop(name: Str) -> Customer {
  _ = set_policy(500)  // The search may have lowered the limit since the last customer was set up.
  (coat, hat) = (buy(name, "coat", 400), buy(name, "hat", 20))
  _ = exchange(swap_early(coat, "coat-l", 450), "coat-xl", 300)
  _ = try_return(hat)
  _ = cancel(hat)
  _ = exchange(hat, "crown", 30)
  _ = cancel(hat)
  due = admin().get("/payments/due")
  _ = drop(due.int_at("items.{due.int_at("items.size") - 1}.id"))
  _ = exchange(hat, "cap", 10)
  _ = match_by_hand(arrive("unlabeled", none).int_at("id"), hat, name)
  _ = arrive("brick", coat.slip, sender: name)
  scarves = [buy(name, "scarf", 10), buy(name, "scarf", 10)]
  for scarf in scarves {
    _ = exchange(scarf, "shawl", 10)
    _ = arrive("scarf", scarf.slip, damage: "torn")
  }

  _ = assess(scarves[0], "5")
  _ = give_goodwill(scarves[1], "5")
  _ = settle(first_due())
  for list in ["owed", "chains"] { _ = admin().get("/customers/{name}/{list}") }
  cashier = hire("billing")
  Customer {
    people: [admin(), cashier],
    refused: [(cashier, "POST PUT PATCH DELETE /* except /payments/*")],
  }
}

test "no route lets a stranger in, or lets billing change anything but payments" {
  set_time_limit(5m)
  access_test.run(with_server, set_up_shop, [:shared("/*")])
}

test "no sequence of requests panics or breaks a rule" (seed: request_search.Seed) {
  set_time_limit(5m)
  request_search.run(with_server, seed, set_up_shop)
}

// ## Against a plain model

test "any run of 120 requests leaves what a plain model does" (seed: u64) {
  set_time_limit(5m)
  with_server(() => _ = drawn_run.compare_with_model(seed, steps: 120))
}

// This one is longer, and also checks that the drawing reaches every kind of outcome.
test "a run of 800 requests leaves what a plain model does" {
  set_time_limit(5m)
  with_server(() => {
    reached = drawn_run.compare_with_model(1, steps: 800)
    for outcome in drawn_run.every_outcome { expect reached.has(outcome) }
  })
}
