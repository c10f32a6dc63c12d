// A chain is one purchase, the replacements that followed it, and the payments for them all. This
// module makes every decision about a chain, and knows nothing of HTTP or SQL.
import json { Json }
import sql { Row }
import ./money { Amount, Money, Price }

// A quota, since each change loads a whole chain.
const max_items = 200

pub type Sku = Text where 1 <= it.size <= 100
pub data Product is Row { sku: Sku, price: Price }

pub type Status =
  | kept     // The customer has it, and isn't expected to send it back.
  | owed     // Its replacement shipped early, so it has a deadline.
  | charged  // It missed that deadline, and the customer was charged its price.
  | returned

pub Status is Json
pub Status is Row

pub data Item is Row { product: Product, status: Status = :kept, due_at: Moment? = none }

pub table Kind     | is_refund: Bool {
  purchase         | false
  extra_charge     | false
  refund           | true
  overdue_charge   | false
  overdue_reversal | true
}

pub Kind is Json
pub Kind is Row

// `position` is that of the item whose purchase, shipment, arrival or deadline led to the payment.
pub data Payment is Row { position: Size, kind: Kind, amount: Amount }

pub type Refusal = not_kept | not_awaited | chain_too_long

pub type Chain { pub readonly items: List<Item>, pub readonly payments: List<Payment> }
  claim 1 <= @items.size <= max_items
  // Refunds never exceed what was paid in.
  claim net_paid(@payments) >= 0
  // The customer has paid for what they keep, and for no more than they have.
  claim least_to_pay(@items) <= net_paid(@payments) <= most_to_pay(@items)
  claim every payment in @payments { payment.position < @items.size }
  claim every position, item in @items { overdue_payments_fit(item.status, position, @payments) }
  // A reversal gives back exactly what was charged, which is the item's price.
  claim every payment in @payments {
    if payment.kind is :overdue_charge | :overdue_reversal {
      payment.amount == @items[payment.position].product.price
    }
  }
  // A payment is final.
  claim every method {
    @payments.size >= (old @payments).size and @payments[..(old @payments).size] == old @payments
  }

spec fn net_paid(payments: [Payment]) -> Money {
  payments.sum(payment => match payment.kind {
    :purchase | :extra_charge | :overdue_charge => Money(payment.amount)
    :refund | :overdue_reversal => -payment.amount
  })
}

spec fn least_to_pay(items: [Item]) -> Money {
  items.sum(item => if item.status is :kept | :charged { item.product.price } else { 0 })
}

spec fn most_to_pay(items: [Item]) -> Money {
  items.sum(item => if item.status is not :returned { item.product.price } else { 0 })
}

// An item is charged at most once, and that's reversed exactly when it has come back.
fn overdue_payments_fit(status: Status, position: Int, payments: [Payment]) -> Bool {
  charges = payments.count(paid => paid.position == position and paid.kind is :overdue_charge)
  reversals = payments.count(paid => paid.position == position and paid.kind is :overdue_reversal)
  match status {
    :kept | :owed => charges == 0 and reversals == 0
    :charged => charges == 1 and reversals == 0
    :returned => charges <= 1 and reversals == charges
  }
}

pub fn paid_in(payments: [Payment]) -> Money {
  payments.sum(payment => if payment.kind.is_refund { 0 } else { payment.amount })
}

pub fn refunded(payments: [Payment]) -> Money {
  payments.sum(payment => if payment.kind.is_refund { payment.amount } else { 0 })
}

fn balance_of(payments: [Payment]) -> Money {
  claim result == net_paid(payments)

  paid_in(payments) - refunded(payments)
}

// What the customer has, apart from the goods that the shop is trusting them to send back.
fn value_to_pay(items: [Item]) -> Money {
  claim result == least_to_pay(items)

  items.sum(item => if item.status is :owed | :returned { 0 } else { item.product.price })
}

fn value_in_hand(items: [Item]) -> Money {
  claim result == most_to_pay(items)

  items.sum(item => if item.status is :returned { 0 } else { item.product.price })
}

pub fn Chain.new(product: Product) -> Chain {
  Chain {
    items: [Item { product }],
    payments: [Payment { position: 0, kind: :purchase, amount: product.price }],
  }
}

pub fn Chain.exchange(edit self, position: Size, replacement: Product, due_at: Moment) {
  require position < @items.size

  if @items[position].status is not :kept { fail Refusal.not_kept }
  if @items.size == max_items { fail Refusal.chain_too_long }
  @items[position].status = :owed
  @items[position].due_at = due_at
  @items.push(Item { product: replacement })
  square_up(edit @payments, @items, position + 1)
}

pub fn Chain.receive(edit self, position: Size) {
  require position < @items.size
  claim fails == ((old @items)[position].status is :kept | :returned)
  claim if succeeds { @items[position].status is :returned }

  if @items[position].status is :kept | :returned { fail Refusal.not_awaited }
  if @items[position].status is :charged {
    amount = @items[position].product.price
    @payments.push(Payment { position, kind: :overdue_reversal, amount })
  }

  @items[position].status = :returned
  square_up(edit @payments, @items, position)
}

pub fn Chain.charge_if_overdue(edit self, position: Size, now: Moment) {
  require position < @items.size
  spec before = (old @items)[position]
  claim if before.status is :owed and before.due_at is some(due_at) and due_at <= now {
    @items[position].status is :charged
  } else {
    identical(self, old self)
  }

  if not @items[position].is_overdue(now) { return }
  @items[position].status = :charged
  @payments.push(Payment {
    position,
    kind: :overdue_charge,
    amount: @items[position].product.price,
  })

  square_up(edit @payments, @items, position)
}

fn Item.is_overdue(self, now: Moment) -> Bool {
  @status is :owed and @due_at is some(due_at) and now >= due_at
}

// Moves as little money as it can. What was paid is carried along the chain, and any surplus stays
// with the shop for as long as it covers goods that are still owed.
fn square_up(edit payments: List<Payment>, items: [Item], position: Size) {
  claim 0 <= least_to_pay(items) <= net_paid(payments) <= most_to_pay(items)

  balance = balance_of(payments)
  shortfall = value_to_pay(items) - balance
  surplus = balance - value_in_hand(items)
  if shortfall > 0 {
    payments.push(Payment { position, kind: :extra_charge, amount: shortfall })
  } else if surplus > 0 {
    payments.push(Payment { position, kind: :refund, amount: surplus })
  }
}
