// Purchases, their exchanges, and what the limit holds back.
import keys
import tasks
import server/scenarios { wait }
import ../main { with_server }
import ../shop {
  admin, authorize_return, buy, cancel, columns, dispatch, exchange, fake_keys, first_due, hire,
  last_item, ledger, offered, purchase, send_back, set_policy, settle, show_chain, statuses,
  swap_early, to_ship, try_return, unreturned,
}

with scenarios
with Keys, keys.KeyChecks = fake_keys()

// ## Purchases

test "a purchase begins a chain" {
  with_server(() => {
    jacket = buy("ann", "jacket-m", 100)
    _ = buy("bo", "hat", 20)
    expect statuses(jacket) == "jacket-m kept" and ledger(jacket) == "purchase 100.00"
    expect admin().get("/customers/ann/chains").int_at("items.size") == 1
    expect admin().get("/chains/99").status() == 404
  })
}

test "a purchase is refused if it's malformed or already recorded" {
  with_server(() => {
    (agent, body) = (hire("agent"), purchase("ann", "hat", 20))
    for price in ["-1", "0.001", "10000000.01"] {
      expect agent.post("/purchases", body.replace(`:20`, ":{price}")).status() == 400
    }

    expect agent.post("/purchases", purchase("ann ", "hat", 20)).status() == 400
    expect agent.post("/purchases", body).status() == 201
    expect agent.post("/purchases", body).text_at("code") == "already_recorded"
  })
}

test "a recorded purchase can't be corrected, or moved to another customer" {
  with_server(() => {
    recorded = admin().post("/purchases", purchase("gus", "coat", 1000, order_line: "9/1"))
    for (customer, price) in [("gus", 100), ("hal", 1000)] {
      again = admin().post("/purchases", purchase(customer, "coat", price, order_line: "9/1"))
      expect again.status() == 409 and again.text_at("code") == "already_recorded"
    }

    expect ledger(last_item(recorded)) == "purchase 1000.00"
    expect admin().get("/customers/hal/chains").int_at("items.size") == 0
    expect admin().get("/customers/hal/owed").status() == 404
  })
}

// ## Exchanges

test "an exchange of an exchange ships before anything is back" {
  with_server(() => {
    medium = buy("ann", "jacket-m", 100)
    _ = swap_early(swap_early(medium, "jacket-l", 100), "jacket-l-red", 120)
    expect statuses(medium) == "jacket-m owed, jacket-l owed, jacket-l-red kept"
    expect ledger(medium) == "purchase 100.00, extra_charge 20.00"
    expect exchange(medium, "hat", 5).text_at("code") == "not_kept"
    expect cancel(medium).text_at("code") == "already_shipped"
  })
}

test "an exchange with no price is even, and records its agent and then its deadline" {
  with_server(() => {
    hat = buy("ann", "hat", 20)
    _ = set_policy(500, days: 14)
    reply = hire("agent").post("/items/{hat.id}/exchange", `{"sku":"cap"}`)
    expect reply.json_at("items.1.price") == "20.00" and reply.int_at("items.0.authorized_by") == 2
    expect not reply.contains("due_at")
    _ = dispatch(last_item(reply))
    expect admin().get("/owed").text_at("items.0.due_at").starts_with("2027-03-15T09:00")
  })
}

test "the limit covers all of a customer's chains, and nobody else's" {
  with_server(() => {
    _ = swap_early(buy("ann", "coat", 300), "coat-l", 300)
    _ = swap_early(buy("bo", "coat", 300), "coat-l", 300)
    boots = buy("ann", "boots", 201)
    expect exchange(boots, "boots-l", 250).text_at("held.sku") == "boots-l"
    expect statuses(boots) == "boots awaited" and ledger(boots) == "purchase 201.00"
    _ = swap_early(buy("ann", "bag", 200), "bag-l", 200)

    expect not cancel(boots).contains("boots-l")
    expect try_return(boots).text_at("items.0.status") == "awaited"
  })
}

test "agents who act at once can't pass the limit, or replace an item twice" {
  with_server(() => {
    coats = List.filled_by(4, _ => buy("ann", "coat", 200))
    answers = tasks.map_index(8, i => exchange(coats[i % 4], "coat-l", 200).status())
    expect answers.count(status => status == 200) == 4
      and answers.count(status => status == 409) == 4
    expect coats.count(coat => statuses(coat) == "coat owed, coat-l kept") == 2
    expect coats.count(coat => statuses(coat) == "coat awaited") == 2
  })
}

test "the warehouse dispatches a replacement once, and only then can it be exchanged" {
  with_server(() => {
    packer = hire("warehouse")
    large = last_item(exchange(buy("ann", "coat", 300), "coat-l", 300))
    _ = exchange(buy("ann", "boots", 300), "boots-l", 300)
    expect columns(packer.get("/shipments"), "items", "customer", "sku") == "ann coat-l"
    expect exchange(large, "coat-xl", 300).text_at("code") == "not_dispatched"
    expect dispatch(large, by: packer).status() == 204
    expect dispatch(large, by: packer).text_at("code") == "already_dispatched"
    expect packer.get("/shipments").int_at("items.size") == 0
    expect exchange(large, "coat-xl", 300).status() == 200
  })
}

test "a replacement stays in the warehouse until its extra charge is settled" {
  with_server(() => {
    sock = buy("bo", "sock", 1)
    television = last_item(exchange(sock, "television", 5000))
    expect unreturned("bo") == "1.00" and to_ship() == ""
    expect dispatch(television).text_at("code") == "unpaid"
    expect offered() == "extra_charge 4999.00" and settle(first_due()).status() == 204
    expect to_ship() == "bo television" and not admin().get("/owed").contains("due_at")
    expect dispatch(television).status() == 204 and admin().get("/owed").contains("due_at")
    expect cancel(sock).text_at("code") == "already_shipped"
  })
}

test "a replacement that was held until its original came back waits for its extra charge" {
  with_server(() => {
    sofa = buy("bo", "sofa", 600)
    expect exchange(sofa, "bed", 700).text_at("held.sku") == "bed"
    send_back(sofa)
    bed = last_item(show_chain(sofa.chain_id))
    expect to_ship() == "" and dispatch(bed).text_at("code") == "unpaid"
    expect offered() == "extra_charge 100.00" and settle(first_due()).status() == 204
    expect to_ship() == "bo bed" and dispatch(bed).status() == 204
  })
}

// ## What's owed

test "each customer's list has what they still have to send back" {
  with_server(() => {
    _ = swap_early(swap_early(buy("ann", "jacket-m", 100), "jacket-l", 110), "jacket-l-red", 120)
    authorize_return(buy("ann", "hat", 20))
    _ = swap_early(buy("bo", "hat", 20), "cap", 20)

    whole = admin().get("/customers/ann/owed")
    expect columns(whole, "items", "sku", "status") == "jacket-m owed, jacket-l owed, hat awaited"
    first = admin().get("/customers/ann/owed?limit=1")
    expect first.json_at("unreturned") == "210.00" and first.int_at("items.size") == 1
    expect admin().get("/customers/ann/owed?after={first.text_at("next")}").int_at("items.size")
      == 2
    expect columns(admin().get("/owed?sku=hat"), "items", "customer", "sku") == "ann hat, bo hat"
    expect admin().get("/customers/nobody/owed").status() == 404
  })
}

// ## Held replacements

test "an arrival makes room for held replacements, oldest first" {
  with_server(() => {
    _ = swap_early(buy("ann", "bag", 200), "new", 200)
    coat = buy("ann", "coat", 300)
    _ = swap_early(coat, "new", 300)
    items = [301, 200, 200, 100].map(price => buy("ann", "old", price))
    for i in [0, 2, 1, 3] { _ = exchange(items[i], "new", 250) }
    send_back(coat)
    expect items.map(item => statuses(item))
      == ["old awaited", "old awaited", "old owed, new kept", "old owed, new kept"]
    expect ledger(items[2]) == "purchase 200.00, extra_charge 50.00"

    send_back(items[0])
    expect statuses(items[0]) == "old returned, new kept"
    expect unreturned("ann") == "500.00"
  })
}

test "a higher limit ships what now fits" {
  with_server(() => {
    coats = ["ann", "ann", "bo"].map(customer => buy(customer, "old", 600))
    for coat in coats { _ = exchange(coat, "new", 600) }
    _ = set_policy(1000)
    wait(5s)
    expect coats.map(coat => statuses(coat))
      == ["old owed, new kept", "old awaited", "old owed, new kept"]
  })
}
