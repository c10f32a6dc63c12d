// Which item a parcel settles, when it's scanned or matched by hand.
import keys
import tasks
import server/scenarios { day, wait }
import ../main { with_server }
import ../shop {
  Sent, admin, arrive, authorize_return, buy, hire, cancel, columns, dismiss, exchange, fake_keys,
  ledger, let_pass, match_by_hand, match_to_id, statuses, swap_early,
}
import ../twins

with scenarios
with Keys, keys.KeyChecks = fake_keys()

// ## Arrivals

test "two jackets come back under each other's slips" {
  with_server(() => {
    medium = buy("ann", "jacket-m", 100)
    large = swap_early(medium, "jacket-l", 100)
    _ = swap_early(large, "jacket-l-red", 70)
    expect arrive("jacket-l", medium.slip).int_at("item_id") == large.id
    expect statuses(medium) == "jacket-m owed, jacket-l returned, jacket-l-red kept"
    expect ledger(medium) == "purchase 100.00"
    expect arrive("jacket-m", " {large.slip.lower_ascii()}").int_at("item_id") == medium.id
    expect ledger(medium) == "purchase 100.00, refund 30.00"
  })
}

test "the sender outranks the slip of an item that's back, and without either nothing is guessed" {
  with_server(() => {
    (anns, bos) = (buy("ann", "hat", 20), buy("bo", "hat", 20))
    for hat in [anns, bos] { _ = swap_early(hat, "cap", 20) }
    expect arrive("hat", none).text_at("status") == "unmatched"
    expect arrive("hat", "smudged").text_at("status") == "unmatched"
    expect arrive("brick", anns.slip).text_at("status") == "unmatched"
    expect arrive("hat", anns.slip, sender: "bo").text_at("status") == "unmatched"
    expect arrive("hat", none, sender: "ann").int_at("item_id") == anns.id
    expect arrive("hat", anns.slip, sender: "bo").int_at("item_id") == bos.id
    expect arrive("hat", anns.slip, sender: "bo").text_at("status") == "unmatched"
    expect admin().get("/arrivals?status=unmatched").int_at("items.size") == 5
  })
}

test "an agent is asked when the slip and the goods agree, but the sender is someone else" {
  with_server(() => {
    (sent, other) = (buy("c1001", "hat", 20), buy("c1002", "hat", 20))
    _ = swap_early(sent, "cap", 20)
    authorize_return(other)
    arrival = arrive("hat", sent.slip, sender: "c1002")
    expect arrival.text_at("status") == "unmatched"
    let_pass(day * 31)
    expect statuses(sent) == "hat owed, cap kept" and statuses(other) == "hat awaited"

    expect match_by_hand(arrival.int_at("id"), sent).status() == 200
    expect statuses(sent) == "hat returned, cap kept"
    expect [sent, other].all(hat => ledger(hat) == "purchase 20.00")
  })
}

test "a parcel whose sender is in doubt holds off both customers' charges, and may be the sender's" {
  with_server(() => {
    (dis, eds) = (buy("di", "hat", 20), buy("ed", "hat", 20))
    for hat in [dis, eds] { _ = swap_early(hat, "cap", 20) }
    arrival = arrive("hat", dis.slip, sender: "ed")
    expect arrival.text_at("status") == "unmatched"
    id = arrival.int_at("id")
    expect columns(admin().get("/owed"), "items", "customer", "unmatched_arrival_id")
      == "di {id}, ed {id}"
    let_pass(day * 31)
    expect [dis, eds].all(hat => ledger(hat) == "purchase 20.00")

    expect match_by_hand(id, eds).status() == 200
    wait(5s)
    expect statuses(eds) == "hat returned, cap kept" and ledger(eds) == "purchase 20.00"
    expect ledger(dis) == "purchase 20.00, overdue_charge 20.00"
  })
}

test "the sender decides whose a parcel is when its slip is for other goods" {
  with_server(() => {
    (hat, scarf) = (buy("ed", "hat", 20), buy("flo", "scarf", 30))
    for item in [hat, scarf] { authorize_return(item) }
    expect arrive("hat", scarf.slip, sender: "ed").int_at("item_id") == hat.id
    expect ledger(hat) == "purchase 20.00, refund 20.00" and statuses(scarf) == "scarf awaited"
  })
}

test "an item that's scanned several times at once is refunded once" {
  with_server(() => {
    hat = buy("ann", "hat", 20)
    authorize_return(hat)
    outcomes = tasks.map_index(3, _ => arrive("hat", hat.slip).text_at("status"))
    expect outcomes.sorted() == ["matched", "unmatched", "unmatched"]
    expect ledger(hat) == "purchase 20.00, refund 20.00"
  })
}

test "a scan that's retried after a lost reply doesn't settle a second item" {
  with_server(() => {
    hat = buy("ann", "hat", 20)
    _ = swap_early(swap_early(hat, "hat", 20), "hat", 20)
    expect admin().post("/arrivals", `{"sku":"hat","sender":"ann"}`).status() == 400
    _ = simulate(only: [:lost_reply], () => arrive("hat", hat.slip, key: "scan"))
    expect arrive("hat", hat.slip, key: "scan").int_at("item_id") == hat.id
    expect statuses(hat) == "hat returned, hat owed, hat kept"
  })
}

test "an agent dismisses an unmatched arrival, or matches it to an item that's expected" {
  with_server(() => {
    (hat, id) = (buy("ann", "hat", 20), arrive("unlabeled", none).int_at("id"))
    expect match_by_hand(id, hat, "ann").text_at("code") == "not_awaited"
    expect dismiss(id).text_at("status") == "dismissed"
    expect admin().get("/arrivals?status=unmatched").int_at("items.size") == 0

    authorize_return(hat)
    expect match_by_hand(id, hat, "ann").int_at("item_id") == hat.id
    expect ledger(hat) == "purchase 20.00, refund 20.00"
    expect dismiss(id).text_at("code") == "already_matched"
  })
}

// The statuses under which any arrival is listed.
fn listed_under() -> List<Str> {
  ["matched", "unmatched", "dismissed"].filter(
    status => admin().get("/arrivals?status={status}").int_at("items.size") > 0
  )
}

test "an arrival shows who recorded it and who last resolved it, and is listed by its status" {
  with_server(() => {
    // These are accounts 2 to 4.
    (clerk, first_agent, second_agent) = (hire("warehouse"), hire("agent"), hire("agent"))
    belt = buy("flo", "belt", 40)
    authorize_return(belt)
    arrival = arrive("blet", belt.slip, by: clerk)
    expect arrival.int_at("recorded_by") == 2 and not arrival.contains("resolved_by")
    expect listed_under() == ["unmatched"]

    for _ in 0..2 {
      dismissed = dismiss(arrival.int_at("id"), by: first_agent)
      expect dismissed.status() == 200 and dismissed.int_at("resolved_by") == 3
    }

    expect listed_under() == ["dismissed"]
    matched = match_to_id(arrival.int_at("id"), belt.id, by: second_agent)
    expect matched.int_at("resolved_by") == 4 and listed_under() == ["matched"]
    expect admin().get("/arrivals?status=lost").status() == 400

    // What's looked up about the slip is saved with the arrival, but never shown.
    for reply in [arrival, matched, admin().get("/arrivals")] {
      expect not reply.contains("customer")
    }
  })
}

test "a parcel is matched to a stranger's item only if the agent names the stranger" {
  with_server(() => {
    (hat, television) = (buy("gus", "hat", 20), buy("bo", "tv", 5000))
    _ = swap_early(hat, "cap", 20)
    authorize_return(television)
    id = arrive("hta", hat.slip, sender: "gus").int_at("id")
    for reply in [
      match_by_hand(id, television),
      match_by_hand(id, television, "gus"),
      match_by_hand(id, hat, "bo"),
    ] {
      expect reply.status() == 409 and reply.text_at("code") == "wrong_customer"
    }

    expect admin().get("/arrivals?status=unmatched").int_at("items.0.id") == id
    expect statuses(television) == "tv awaited" and statuses(hat) == "hat owed, cap kept"
    expect match_by_hand(id, television, "bo").status() == 200
    expect ledger(television) == "purchase 5000.00, refund 5000.00"
  })
}

test "the wrong customer is refused after a 404 or already_matched, and before not_awaited" {
  with_server(() => {
    (belt, coat) = (buy("hal", "belt", 40), buy("hal", "coat", 100))
    authorize_return(belt)
    id = arrive("belt", none).int_at("id")
    expect dismiss(id).status() == 200
    for item in [belt, coat] {
      expect match_by_hand(id, item).text_at("code") == "wrong_customer"
    }

    expect match_to_id(id, 99).status() == 404 and match_by_hand(99, belt, "bo").status() == 404
    expect match_by_hand(id, belt, "hal ").status() == 400
    expect match_by_hand(id, coat, "hal").text_at("code") == "not_awaited"
    expect match_by_hand(id, belt, "hal").status() == 200
    expect ledger(belt) == "purchase 40.00, refund 40.00"
    expect match_by_hand(id, belt).text_at("code") == "already_matched"
  })
}

test "two agents can't use one arrival for two items" {
  with_server(() => {
    customers = ["ann", "bo"]
    hats = customers.map(customer => buy(customer, "hat", 20))
    for hat in hats { _ = swap_early(hat, "cap", 20) }
    id = arrive("hat", none).int_at("id")
    expect tasks.map_index(2, i => match_by_hand(id, hats[i], customers[i]).status()).sorted()
      == [200, 409]
    expect admin().get("/owed").int_at("items.size") == 1
  })
}

// ## Identical items

test "a shirt that's back before its exchange is canceled is refunded, though its twin is due" {
  with_server(() => {
    (first, second) = (buy("cy", "shirt-m", 50), buy("cy", "shirt-m", 50))
    _ = (swap_early(first, "shirt-l", 50), exchange(second, "shirt-l", 50))
    expect arrive("shirt-m", second.slip).int_at("item_id") == second.id
    expect statuses(first) == "shirt-m owed, shirt-l kept"

    expect cancel(second).status() == 200
    expect statuses(second) == "shirt-m returned, shirt-l canceled"
    expect ledger(second) == "purchase 50.00, refund 50.00"

    expect arrive("shirt-m", first.slip).int_at("item_id") == first.id
    expect admin().get("/customers/cy/owed").int_at("items.size") == 0
    expect ledger(first) == "purchase 50.00"
  })
}

// The first is due sooner.
fn two_shirts_owed(customer: Str) -> (Sent, Sent) {
  shirts = List.filled_by(2, _ => buy(customer, "shirt-m", 50))
  for shirt in shirts { _ = swap_early(shirt, "shirt-l", 50) }
  (shirts[0], shirts[1])
}

fn expect_held_off(customer: Str, item: Sent, arrival_id: Int) {
  for list in ["/owed", "/customers/{customer}/owed"] {
    expect columns(admin().get(list), "items", "id", "unmatched_arrival_id")
      == "{item.id} {arrival_id}"
  }
}

test "a mistyped scan holds off the charge for a twin, once its own item has been settled" {
  with_server(() => {
    (first, second) = two_shirts_owed("ann")
    mistyped = arrive("shirt-n", first.slip)
    expect mistyped.text_at("status") == "unmatched"
    expect arrive("shirt-m", second.slip).int_at("item_id") == first.id
    expect_held_off("ann", second, mistyped.int_at("id"))
    let_pass(day * 31)

    expect match_by_hand(mistyped.int_at("id"), second).status() == 200
    for shirt in [first, second] {
      expect statuses(shirt) == "shirt-m returned, shirt-l kept"
      expect ledger(shirt) == "purchase 50.00"
    }
  })
}

test "a mistyped scan of an item that's already settled holds off its twin's charge until dismissed" {
  with_server(() => {
    (first, second) = two_shirts_owed("di")
    expect arrive("shirt-m", second.slip).int_at("item_id") == first.id
    mistyped = arrive("shirt-n", first.slip).int_at("id")
    expect_held_off("di", second, mistyped)
    let_pass(day * 31)
    expect [first, second].all(shirt => ledger(shirt) == "purchase 50.00")

    expect dismiss(mistyped).status() == 200
    wait(5s)
    expect ledger(second) == "purchase 50.00, overdue_charge 50.00"
    expect ledger(first) == "purchase 50.00"
  })
}

test "the slip of an item that's back casts no doubt on a sender, though its twin is open" {
  with_server(() => {
    (first, second) = two_shirts_owed("ann")
    bos = buy("bo", "shirt-m", 50)
    authorize_return(bos)
    expect arrive("shirt-m", second.slip).int_at("item_id") == first.id
    expect arrive("shirt-m", first.slip, sender: "bo").int_at("item_id") == bos.id
    expect ledger(bos) == "purchase 50.00, refund 50.00"
    let_pass(day * 30)
    expect ledger(second) == "purchase 50.00, overdue_charge 50.00"
  })
}

test "a slip holds off the twins of a kept item, whoever sent it, and nothing else" {
  with_server(() => {
    (kept, twin) = (buy("ed", "hat", 20), buy("ed", "hat", 30))
    others = [buy("ed", "coat", 20), buy("bo", "hat", 20)]
    for item in [twin, others[0], others[1]] { _ = swap_early(item, "new", 20) }
    _ = arrive("hta", kept.slip, sender: "bo")
    let_pass(day * 31)
    expect ledger(twin) == "purchase 30.00"
    expect others.all(item => ledger(item) == "purchase 20.00, overdue_charge 20.00")
  })
}

test "whoever sends back identical items pays for just what they have" (seed: u64) {
  set_time_limit(5m)
  with_server(() => twins.send_back_twins(seed, customers: 12))
}
