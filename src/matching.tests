fn hat(id: Int, status: Status, due_day: Int = 0, price: Price = 20) -> Candidate {
  due_at = if status is :awaited | :kept { none } else { some(Moment.epoch() + 24h * due_day) }
  Candidate { id, customer: "ann", sku: "hat", price, status, due_at }
}

// Ann sends a hat. A slip that's no candidate's is that of a hat that she has kept.
fn choice(candidates: [Candidate], slip: Int?) -> Int? {
  slip_item = slip.map(id => candidates.first_where(item => item.id == id) else hat(id, :kept))
  choose(candidates, Clues { sku: "hat", sender: "ann", slip_item })?.id
}

test "the goods count for more than the slip" {
  coat = Candidate { ..hat(1, :owed), sku: "coat" }
  expect choice([coat, hat(2, :owed)], 1) == 2
  expect choice([coat], 1) is none and choice([], 1) is none
}

test "only the customer's own open items are matched" {
  expect choice([Candidate { ..hat(1, :owed), customer: "bo" }], each(some(1), none)) is none
  expect choice([hat(1, :returned), hat(2, :kept)], 1) is none
  expect choice([hat(1, :damaged)], 1) is none
}

test "someone else's slip is ignored, unless its item is open and has the same SKU" {
  for status in Status.all {
    bos = Candidate { ..hat(2, status), customer: "bo" }
    expect choice([hat(1, :owed), Candidate { ..bos, sku: "coat" }], 2) == 1
    expect choice([hat(1, :owed), bos], 2)
      == if status is :awaited | :owed | :charged { none } else { some(1) }
  }
}

test "with no help from the slip, the most urgent item is chosen" {
  expect choice([hat(1, :awaited), hat(2, :charged), hat(3, :owed, 9), hat(4, :owed, 8)], none) == 4
  expect choice([hat(1, :awaited), hat(2, :charged)], 7) == 2
  expect choice([hat(2, :owed), hat(1, :owed)], none) == 1
}

test "a slip that fits is believed, unless an identical item is due sooner" {
  expect choice([hat(1, :owed, 5), hat(2, :charged)], 2) == 2
  expect choice([hat(1, :owed, 5), hat(2, :awaited)], 2) == 2
  expect choice([hat(1, :charged), hat(2, :owed, 5)], 2) == 2
  expect choice([hat(1, :owed, 5), hat(2, :owed, 5)], 2) == 2
  expect choice([hat(1, :owed, 4, price: 10), hat(2, :owed, 5)], 2) == 2
  expect choice([hat(1, :owed, 4), hat(2, :owed, 5)], 2) == 1
}

test "an owed item with no deadline yet comes after one that has, except under its own slip" {
  waiting = Candidate { ..hat(1, :owed), due_at: none }
  expect choice([waiting, hat(2, :owed, 5)], each(some(2), some(7), none)) == 2
  expect choice([waiting, hat(2, :owed, 5)], 1) == 1
  expect choice([waiting, hat(2, :charged)], none) == 1
  expect choice([waiting, Candidate { ..waiting, id: 2 }], 2) == 2
}

test "a match by hand is to the sender or the slip's customer, unless the agent names someone" {
  for (customer, is_on_parcel) in [("ann", true), ("bo", true), ("cy", false)] {
    expect may_match_by_hand(customer, "ann", "bo", named_customer: none) == is_on_parcel
    expect may_match_by_hand(customer, "ann", "bo", named_customer: "cy") == (customer == "cy")
    expect not may_match_by_hand(customer, none, none, named_customer: none)
  }
}
