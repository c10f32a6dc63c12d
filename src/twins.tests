// A customer swaps several identical shirts, and sends each back in time under its own slip. This
// knows which shirts they really have, and nothing of the rules for matching.
import json { Json }
import random { Rng }
import server/scenarios { day }
import ./money { Money }
import ./shop {
  Sent, admin, arrive, authorize_return, buy, cancel, dispatch, exchange, last_item, ledger,
  let_pass, match_to_id,
}

data Shirt {
  original: Sent,
  replacement: Sent,
  price: Int,
  is_back: Bool = false,
  is_canceled: Bool = false,
  mistyped_arrival: Int? = none,
}

type Event = warehouse_decides | parcel_arrives

// Whatever order things happen in, and however late an agent looks at the scans that were mistyped,
// nobody is charged as overdue, and each ends up paying for just what they have.
pub fn send_back_twins(seed: u64, customers: Int) {
  var rng = random.new(seed)
  bought = List.filled_by(customers, number => swap_and_send(edit rng, "c{number}"))
  let_pass(day * 31)
  for number, shirts in bought {
    for shirt in shirts { expect not ledger(shirt.original).contains("overdue_charge") }
    for shirt in shirts { shirt.match_if_mistyped("c{number}") }
    expect shirts.sum(shirt => shirt.paid()) == Money(shirts.sum(shirt => shirt.value_kept()))
    expect admin().get("/customers/c{number}/owed").int_at("items.size") == 0
  }
}

fn swap_and_send(edit rng: Rng, customer: Str) -> List<Shirt> {
  var shirts = List<Shirt>(), events = List<(Int, Event)>()
  for index in 0..rng.between(2, 4) {
    price = if rng.chance(0.8) { 50 } else { 51 }
    original = buy(customer, "shirt-m", price)
    replacement = last_item(exchange(original, "shirt-l", price))
    shirts.push(Shirt { original, replacement, price })
    for event in Event.all { events.push((index, event)) }
  }

  rng.shuffle(edit events)
  for (index, event) in events {
    edit shirt = shirts[index]
    match event {
      :warehouse_decides => shirt.ship_or_cancel(is_in_stock: rng.chance(0.6))
      :parcel_arrives => shirt.send(is_mistyped: rng.chance(0.3))
    }
  }

  shirts
}

fn Shirt.ship_or_cancel(edit self, is_in_stock: Bool) {
  if is_in_stock {
    expect dispatch(@replacement).status() == 204
  } else {
    expect cancel(@original).status() == 200
    @is_canceled = true
  }
}

// Whoever hears in time that their exchange is off keeps the shirt.
fn Shirt.send(edit self, is_mistyped: Bool) {
  if @is_canceled { return }
  arrival = arrive(if is_mistyped { "shirt-n" } else { "shirt-m" }, @original.slip)
  expect arrival.text_at("status") == if is_mistyped { "unmatched" } else { "matched" }
  if is_mistyped { @mistyped_arrival = arrival.int_at("id") }
  @is_back = true
}

// Any shirt that's still owed will do, unless this one's exchange was canceled meanwhile.
fn Shirt.match_if_mistyped(self, customer: Str) {
  arrival_id = @mistyped_arrival else return
  if @is_canceled { authorize_return(@original) }
  owed = admin().get("/customers/{customer}/owed")
  id = if @is_canceled { @original.id } else { owed.int_at("items.0.id") }
  expect match_to_id(arrival_id, id).status() == 200
}

fn Shirt.value_kept(self) -> Int {
  if @is_back and @is_canceled { 0 } else { @price }
}

data Totals is Json { paid_in: Money, refunded: Money }

fn Shirt.paid(self) -> Money {
  totals = json.decode<Totals>(admin().get("/chains/{@original.chain_id}").body)
  totals.paid_in - totals.refunded
}
