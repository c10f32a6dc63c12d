// A customer swaps several identical shirts, and sends each back in time under its own slip. This
// knows which shirts they really have, and nothing of the rules for matching.
import json { Json }
import random
import ./money { Money }
import ./shop { Sent, admin, arrive, buy, cancel, dispatch, exchange, last_item }

data Shirt {
  original: Sent,
  replacement: Sent,
  price: Int,
  is_back: Bool = false,
  is_canceled: Bool = false,
}

type Event = warehouse_decides | parcel_arrives

// Whatever order things happen in, the customer ends up paying for just what they have.
pub fn send_back_twins(seed: u64, customers: Int) {
  var rng = random.new(seed)
  for number in 0..customers {
    var shirts = List<Shirt>(), events = List<(Int, Event)>()
    for index in 0..rng.between(2, 4) {
      price = if rng.chance(0.8) { 50 } else { 51 }
      original = buy("c{number}", "shirt-m", price)
      replacement = last_item(exchange(original, "shirt-l", price))
      shirts.push(Shirt { original, replacement, price })
      for event in Event.all { events.push((index, event)) }
    }

    rng.shuffle(edit events)
    for (index, event) in events {
      edit shirt = shirts[index]
      match event {
        :warehouse_decides => shirt.ship_or_cancel(is_in_stock: rng.chance(0.6))
        :parcel_arrives => shirt.send()
      }
    }

    expect shirts.sum(shirt => shirt.paid()) == Money(shirts.sum(shirt => shirt.value_kept()))
    expect admin().get("/customers/c{number}/owed").int_at("items.size") == 0
  }
}

fn Shirt.ship_or_cancel(edit self, is_in_stock: Bool) {
  if is_in_stock {
    expect dispatch(@replacement).status() == 204
  } else {
    expect cancel(@original).status() == 200
    @is_canceled = true
  }
}

// Whoever hears in time that their exchange is off keeps the shirt.
fn Shirt.send(edit self) {
  if @is_canceled { return }
  expect arrive("shirt-m", @original.slip).status() == 201
  @is_back = true
}

fn Shirt.value_kept(self) -> Int {
  if @is_back and @is_canceled { 0 } else { @price }
}

data Totals is Json { paid_in: Money, refunded: Money }

fn Shirt.paid(self) -> Money {
  totals = json.decode<Totals>(admin().get("/chains/{@original.chain_id}").body)
  totals.paid_in - totals.refunded
}
