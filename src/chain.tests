const deadline = Moment.epoch() + 24h
const agent = 2

fn jacket(price: Price) -> Product { Product { sku: "jacket", price } }

fn terms(limit: Money = 1000, unreturned_elsewhere: Money = 0) -> Terms {
  Terms { limit, unreturned_elsewhere }
}

// Buys a jacket at the first price, and swaps it for one at each of the others.
fn swapped(prices: [Price]) -> Chain {
  var chain = Chain(jacket(prices[0]))
  for position, price in prices[1..] {
    chain.exchange(position, jacket(price), terms())
    chain.settle_all()
    chain.dispatch(position + 1, deadline)
  }

  chain
}

fn Chain.settle_all(edit self) {
  while @payments.find_where(payment => payment.is_pending()) is some(at) { @settle(at) }
}

fn Chain.ledger(self) -> Text {
  @payments.map(payment => "{payment.kind.name} {payment.amount}").join(", ")
}

test "an even swap moves no money" {
  var chain = swapped([100, 100, 100])
  chain.receive(1)
  chain.receive(0)
  expect chain.ledger() == "purchase 100.00"
}

test "a dearer replacement costs the difference at once" {
  expect swapped([100, 120.50]).ledger() == "purchase 100.00, extra_charge 20.50"
}

test "the original payment is carried past a cheaper replacement" {
  expect swapped([100, 80, 110]).ledger() == "purchase 100.00, extra_charge 10.00"
}

test "a refund waits for the goods that it stands for" {
  var chain = swapped([100, 30, 10])
  expect chain.ledger() == "purchase 100.00"
  chain.receive(0)
  expect chain.ledger() == "purchase 100.00, refund 60.00"
  chain.receive(1)
  expect chain.ledger() == "purchase 100.00, refund 60.00, refund 30.00"
}

test "an item is exchanged once, and comes back once" {
  var chain = swapped([100, 100])
  expect chain.exchange(0, jacket(100), terms()) fails :not_kept
  expect chain.receive(1) fails :not_awaited
  chain.receive(0)
  expect chain.receive(0) fails :not_awaited
}

test "a replacement is dispatched once, and can't be asked back until then" {
  var chain = Chain(jacket(100))
  chain.exchange(0, jacket(100), terms())
  expect chain.exchange(1, jacket(100), terms()) fails :not_dispatched
  expect chain.authorize_return(1) fails :not_dispatched
  chain.dispatch(1, deadline)
  expect chain.dispatch(1, deadline) fails :already_dispatched
  chain.authorize_return(1)
}

test "an even swap doesn't wait for an overdue charge, but an extra charge waits behind one" {
  var chain = swapped([100, 100])
  chain.charge_if_overdue(0, deadline)
  chain.exchange(1, jacket(100), terms())
  chain.dispatch(2, deadline)
  chain.exchange(2, jacket(100.01), terms())
  expect chain.settle(2) fails :out_of_order
  chain.settle(1)
  expect chain.dispatch(3, deadline) fails :unpaid
  chain.settle(2)
  chain.dispatch(3, deadline)
}

test "a chain has up to 200 items" {
  var chain = swapped(List.filled(200, Price(1)))
  expect chain.exchange(199, jacket(1), terms()) fails :chain_too_long
}

test "an overdue item is charged once, and its late arrival reverses that" {
  var chain = swapped([100, 100])
  chain.charge_if_overdue(0, deadline - 1ms)
  expect chain.ledger() == "purchase 100.00"
  chain.charge_if_overdue(0, deadline)
  chain.charge_if_overdue(0, deadline + 1_000_000h)
  expect chain.ledger() == "purchase 100.00, overdue_charge 100.00"
  chain.receive(0)
  chain.charge_if_overdue(0, deadline)
  expect chain.ledger() == "purchase 100.00, overdue_charge 100.00, overdue_reversal 100.00"
}

test "an item that's back before its replacement leaves never gets a deadline" {
  var chain = Chain(jacket(100))
  chain.exchange(0, jacket(100), terms())
  chain.receive(0)
  chain.dispatch(1, deadline)
  expect chain.items[0].due_at is none
}

test "charging for an item frees the refund that was waiting for it" {
  var chain = swapped([100, 80])
  chain.charge_if_overdue(0, deadline)
  expect chain.ledger() == "purchase 100.00, overdue_charge 100.00, refund 20.00"
  chain.receive(0)
  expect paid_in(chain.payments) - refunded(chain.payments) == 80
}

test "a replacement ships early up to the limit, and not a cent past it" {
  var chain = swapped([100, 120])
  chain.exchange(1, jacket(150), terms(limit: 250, unreturned_elsewhere: 30.01))
  expect chain.held == jacket(150) and unreturned_of(chain.items) == 100
  expect paid_in(chain.payments) == 120
  chain.release(terms(limit: 250, unreturned_elsewhere: 30))
  expect chain.held is none and unreturned_of(chain.items) == 220
  expect paid_in(chain.payments) == 150
}

test "a held replacement ships when its original arrives, which has no deadline" {
  var chain = Chain(jacket(100))
  chain.exchange(0, jacket(80), terms(limit: 0))
  chain.charge_if_overdue(0, deadline)
  chain.receive(0)
  expect chain.items.map(item => item.status) == [:returned, :kept]
  expect chain.ledger() == "purchase 100.00, refund 20.00"
}

test "returning the last item refunds everything, but only as the goods come back" {
  var chain = swapped([100, 120])
  chain.authorize_return(1)
  chain.receive(1)
  expect refunded(chain.payments) == 20
  chain.receive(0)
  expect refunded(chain.payments) == 120 and paid_in(chain.payments) == 120
}

test "an exchange can be canceled until its replacement ships" {
  var chain = swapped([100, 100])
  chain.exchange(1, jacket(150), terms(limit: 100))
  chain.cancel(1)
  expect chain == swapped([100, 100])
  expect chain.cancel(0) fails :already_shipped
  expect chain.cancel(1) fails :not_awaited
}

test "canceling frees the refund that a cheaper replacement's original was holding" {
  var chain = swapped([200, 100])
  chain.exchange(1, jacket(40), terms())
  chain.receive(0)
  chain.cancel(1)
  expect chain.ledger() == "purchase 200.00, refund 60.00, refund 40.00"
}

test "a canceled exchange's refund still waits for goods that are owed" {
  var chain = swapped([100, 100])
  chain.exchange(1, jacket(150), terms(limit: 0))
  chain.receive(1)
  expect chain.cancel(0) fails :already_shipped
  chain.cancel(1)
  expect chain.ledger() == "purchase 100.00, extra_charge 50.00, extra_reversal 50.00"
  chain.drop(1)
  chain.receive(0)
  expect chain.ledger().ends_with("refund 100.00") and paid_in(chain.payments) == 100
}

test "payments are settled in the order that they were decided" {
  var chain = swapped([100, 80])
  chain.charge_if_overdue(0, deadline)
  expect chain.settle(2) fails :out_of_order
  for at in [1, 1, 2] { chain.settle(at) }
  expect chain.payments.all(payment => payment.is_settled)
}

test "a reversed charge is dropped with its own reversal, even out of turn" {
  var chain = swapped([100, 100, 10])
  for position in [0, 1] { chain.charge_if_overdue(position, deadline) }
  chain.receive(1)
  expect chain.drop(1) fails :not_droppable
  chain.drop(2)
  expect chain.payments.map(payment => payment.is_dropped) == [false, false, true, false, true]
  expect chain.settle(3) fails :out_of_order
}

test "a refund is kept back for a damaged item, as for an owed one" {
  var chain = swapped([100, 30, 10])
  chain.receive_damaged(1)
  chain.receive(0)
  expect chain.ledger() == "purchase 100.00, refund 60.00" and unreturned_of(chain.items) == 30
  expect chain.receive(1) fails :not_awaited
  expect chain.receive_damaged(each(0..3)) fails :not_awaited
}

test "no room releases a replacement that's held for a damaged item" {
  var chain = Chain(jacket(100))
  chain.exchange(0, jacket(80), terms(limit: 0))
  chain.receive_damaged(0)
  chain.release(terms())
  expect chain.held == jacket(80) and unreturned_of(chain.items) == 0
}

test "a chain is given up to 50.00 of goodwill, and its goods still count as paid for" {
  var chain = swapped([100, 100])
  chain.give_goodwill(30, agent)
  expect chain.give_goodwill(20.01, agent) fails :over_goodwill
  chain.give_goodwill(20, agent)
  expect chain.give_goodwill(0.01, agent) fails :over_goodwill
  chain.exchange(1, jacket(130), terms())
  expect chain.ledger() == "purchase 100.00, goodwill 30.00, goodwill 20.00, extra_charge 30.00"
}

test "goodwill is never more than what's left of the customer's payments" {
  var chain = swapped([100, 10])
  chain.receive(0)
  expect chain.give_goodwill(50.01, agent) fails :over_goodwill
  expect chain.give_goodwill(10.01, agent) fails :over_paid
  chain.give_goodwill(10, agent)
  expect chain.give_goodwill(0.01, agent) fails :over_paid
}

test "goodwill isn't paid out of an overdue charge, which may yet be reversed" {
  var chain = swapped([20, 20])
  chain.charge_if_overdue(0, deadline)
  chain.settle_all()
  expect chain.give_goodwill(20.01, agent) fails :over_paid
  chain.give_goodwill(20, agent)
  chain.receive(0)
  expect chain.ledger().ends_with("goodwill 20.00, overdue_reversal 20.00")
}

test "goodwill isn't paid out of an extra charge until its replacement has been dispatched" {
  var chain = Chain(jacket(10))
  chain.exchange(0, jacket(100), terms())
  chain.settle_all()
  expect chain.give_goodwill(10.01, agent) fails :over_paid
  chain.dispatch(1, deadline)
  chain.give_goodwill(50, agent)
}

test "a refund is cut only as far as it and the goodwill would exceed what was paid in" {
  var chain = swapped([100, 60])
  chain.give_goodwill(15, agent)
  chain.receive(0)
  chain.authorize_return(1)
  chain.receive(1)
  expect chain.ledger() == "purchase 100.00, goodwill 15.00, refund 40.00, refund 45.00"
}

test "a refund that an overdue charge frees leaves enough to reverse that charge, or drop it" {
  var chain = swapped([100, 10])
  chain.give_goodwill(50, agent)
  chain.charge_if_overdue(0, deadline)
  chain.receive(0)
  expect chain.ledger().ends_with("overdue_charge 100.00, refund 50.00, overdue_reversal 100.00")
  chain.drop(2)
  chain.settle_all()
  expect paid_in(chain.payments) == 100 and refunded(chain.payments) == 100
}

test "what's cut from a refund goes toward a later replacement" {
  var chain = swapped([100, 10])
  chain.give_goodwill(50, agent)
  chain.receive(0)
  chain.exchange(1, jacket(100), terms())
  expect chain.ledger() == "purchase 100.00, goodwill 50.00, refund 50.00, extra_charge 50.00"
}

test "a deduction comes off a refund before that's cut, so goodwill brings no damage charge" {
  (deduction, last) = each((10, "refund 80.00"), (90, "refund 10.00"), (100, "goodwill 20.00"))
  var chain = Chain(jacket(100))
  chain.give_goodwill(20, agent)
  chain.authorize_return(0)
  chain.receive_damaged(0)
  chain.assess(0, Money(deduction))
  expect chain.ledger().ends_with(last) and paid_in(chain.payments) == 100
}

type Few = Int where 0 <= it <= 4

type Step =
  | exchange(price: Few, limit: Few)
  | release
  | dispatch
  | give_back
  | cancel
  | call_off
  | receive(Few)
  | damage(Few)
  | assess(deduction: Few)
  | expire(Few)
  | goodwill(Few)
  | settle
  | drop(Few)

fn Chain.attempt(edit self, step: Step) {
  last = @newest_item()

  // Otherwise most of these would be refused, and the chains would stay short.
  if step is :exchange(_, _) | :give_back and not @items[last].is_dispatched {
    @dispatch(last, deadline) catch :unpaid {
      @settle_all()
      @dispatch(last, deadline)
    }
  }

  {
    match step {
      :exchange(price, limit) =>
        @exchange(last, jacket(Money.units(price)), terms(Money.units(limit * 3)))
      :release => @release(terms())
      :dispatch => @dispatch(last, deadline)
      :give_back => @authorize_return(last)
      :cancel => @cancel(last)
      :call_off => @cancel(@last_sent())
      :receive(position) => @receive(position % @items.size)
      :damage(position) => @receive_damaged(position % @items.size)
      :assess(deduction) => @assess(@first_damaged() else 0, Money.units(deduction))
      :expire(position) => @charge_if_overdue(position % @items.size, deadline)
      :goodwill(amount) => @give_goodwill(Money.units(amount + 1), agent)
      :settle => @settle(@payments.find_where(payment => payment.is_pending()) else 0)
      :drop(back) => @drop(max(@payments.size - 2 - back, 0))
    }
  } catch Refusal(_) {}
}

// Everything that's still out comes back sound, and nothing more is deducted.
fn Chain.bring_all_back(edit self) {
  size = @items.size
  for position in 0..size {
    @receive(position) catch :not_awaited {}
    @assess(position, 0) catch :not_damaged {}
  }
}

test "whoever sends everything back in the end has paid just for what they keep, and for damage" (
  first: Few,
  steps: List<Step>,
) {
  var chain = Chain(jacket(Money.units(first)))
  for step in steps { chain.attempt(step) }
  chain.bring_all_back()
  last = chain.items[chain.newest_item()]
  kept: Money = if last.status is :kept { last.product.price } else { 0 }
  expect paid_in(chain.payments) - refunded(chain.payments) == chain.bill_for(kept)
  expect unreturned_of(chain.items) == 0 and chain.held is none
}

test "nothing leaves the warehouse until billing has collected its price" (
  first: Few,
  steps: List<Step>,
) {
  var chain = Chain(jacket(Money.units(first)))
  for step in steps {
    before = copy chain
    chain.attempt(step)
    for position, was in before.items {
      if chain.items[position].is_dispatched == was.is_dispatched { continue }
      settled = chain.payments.filter(payment => payment.is_settled and payment.kind != :goodwill)
      expect paid_in(settled) - refunded(settled) >= was.product.price
      expect chain.payments.all(payment => payment.is_settled or payment.kind is not :damage_charge)
    }
  }
}

test "if stock runs out at any point, the customer pays just for what they were sent and keep" (
  first: Few,
  steps: List<Step>,
) {
  var chain = Chain(jacket(Money.units(first)))
  for step in steps { chain.attempt(step) }
  chain.assess(chain.last_sent(), 0) catch :not_damaged {}  // Until then it can't be canceled.
  chain.cancel(chain.last_sent()) catch Refusal(_) {}
  chain.bring_all_back()
  chain.settle_all()
  kept = chain.items.filter(item => item.is_dispatched and item.status is :kept)
  expect paid_in(chain.payments) - refunded(chain.payments)
    == chain.bill_for(kept.sum(item => Money(item.product.price)))
}

test "if billing drops all that it may, in either order, no refund outruns what it has collected" (
  first: Few,
  steps: List<Step>,
  is_last_first: Bool,
) {
  var chain = Chain(jacket(Money.units(first)))
  for step in steps { chain.attempt(step) }
  size = chain.payments.size
  for n in 0..size {
    chain.drop(if is_last_first { size - 1 - n } else { n }) catch :not_droppable {}
  }

  var collected: Money = 0
  for payment in chain.payments.filter(payment => not payment.is_dropped) {
    collected += if payment.kind.is_payout { -payment.amount } else { payment.amount }
    expect collected >= 0
  }
}

test "damage that's assessed at once at 0.00 leaves what a sound arrival does" (
  first: Few,
  steps: List<Step>,
) {
  var chain = Chain(jacket(Money.units(first)))
  for step in steps {
    chain.attempt(step)
    position = chain.items.find_last_where(item => item.is_open()) else continue
    var sound = copy chain, damaged = copy chain
    sound.receive(position)
    damaged.receive_damaged(position)
    damaged.assess(position, 0)
    expect damaged.payments == sound.payments and damaged.statuses() == sound.statuses()
  }
}

test "a deduction is paid when it's assessed, and changes no later payment" (
  first: Few,
  steps: List<Step>,
) {
  var chain = Chain(jacket(Money.units(first))), let_off = copy chain
  for step in steps {
    if step is :goodwill(_) { continue }  // After that, a deduction may change what's cut.
    (ours, theirs) = (chain.payments.size, let_off.payments.size)
    if step is :assess(wanted) {
      position = chain.first_damaged() else continue
      deduction = min(Money.units(wanted), chain.items[position].product.price)
      chain.assess(position, deduction)
      let_off.assess(position, 0)
      expect net_paid_of(chain.payments[ours..])
        == net_paid_of(let_off.payments[theirs..]) + deduction
    } else {
      chain.attempt(step)
      let_off.attempt(step)
      expect chain.payments[ours..] == let_off.payments[theirs..]
    }

    expect chain.statuses() == let_off.statuses()
    chain.settle_all()
    let_off.settle_all()
  }
}

test "goodwill makes no charge larger, and changes no other payment until the chain runs dry" (
  first: Few,
  steps: List<Step>,
) {
  var chain = Chain(jacket(Money.units(first))), without = copy chain, has_run_dry = false
  for step in steps {
    (ours, theirs) = (chain.payments.size, without.payments.size)
    chain.attempt(step)
    if step is not :goodwill(_) { without.attempt(step) }
    new = chain.payments[ours..].filter(payment => payment.kind is not :goodwill)
    usual = without.payments[theirs..]
    for charge in new.filter(payment => not payment.kind.is_payout) {
      expect usual.any(other => other.kind == charge.kind and other.amount >= charge.amount)
    }

    var all_back = copy chain
    for position, item in chain.items {
      if item.status is :charged { all_back.receive_damaged(position) }
    }

    if net_paid_of(all_back.payments) == 0 { has_run_dry = true }
    expect new == usual or has_run_dry
    expect chain.items == without.items and chain.held == without.held
    chain.settle_all()
    without.settle_all()
  }
}

fn Chain.statuses(self) -> List<Status> { @items.map(item => item.status) }

// What a customer should end up paying, if they keep goods of this value.
fn Chain.bill_for(self, kept: Money) -> Money {
  deductions = @items.sum(item => Money(item.deduction else 0))
  gifts = refunded(@payments.filter(payment => payment.kind is :goodwill))
  max(kept + deductions - gifts, 0)
}

fn Chain.first_damaged(self) -> Size? { @items.find_where(item => item.status is :damaged) }

fn Chain.newest_item(self) -> Size { newest(@items) else panic("the purchase isn't canceled") }

fn Chain.last_sent(self) -> Size {
  @items.find_last_where(item => item.is_dispatched) else panic("the purchase was sent")
}
