// A chain is one purchase, the replacements that followed it, and the payments for them all. This
// module makes every decision about a chain, and knows nothing of HTTP or SQL.
import json { Json }
import sql { Row }
import ./money { Amount, Money, Price }

// A quota, since each change loads a whole chain.
const max_items = 200

pub type Sku = Text where 1 <= it.size <= 100
pub data Product is Row { sku: Sku, price: Price }

pub type Status =
  | kept  // The customer has it, and isn't expected to send it back.
  | owed  // Its replacement shipped early, so it has a deadline.
  | returned

pub Status is Json
pub Status is Row

pub data Item is Row { product: Product, status: Status = :kept, due_at: Moment? = none }

pub table Kind | is_refund: Bool {
  purchase     | false
  extra_charge | false
  refund       | true
}

pub Kind is Json
pub Kind is Row

// `position` is that of the item whose purchase, shipment, arrival or deadline led to the payment.
pub data Payment is Row { position: Size, kind: Kind, amount: Amount }

pub type Refusal = not_kept | not_awaited | chain_too_long

pub type Chain { pub readonly items: List<Item>, pub readonly payments: List<Payment> }
  claim 1 <= @items.size <= max_items
  // Refunds never exceed what was paid in.
  claim net_paid(@payments) >= 0
  // The customer has paid for what they keep, and for no more than they have.
  claim least_to_pay(@items) <= net_paid(@payments) <= most_to_pay(@items)
  // A payment is final.
  claim every method {
    @payments.size >= (old @payments).size and @payments[..(old @payments).size] == old @payments
  }

spec fn net_paid(payments: [Payment]) -> Money {
  payments.sum(payment => match payment.kind {
    :purchase | :extra_charge => Money(payment.amount)
    :refund => -payment.amount
  })
}

spec fn least_to_pay(items: [Item]) -> Money {
  items.sum(item => if item.status is :kept { item.product.price } else { 0 })
}

spec fn most_to_pay(items: [Item]) -> Money {
  items.sum(item => if item.status is not :returned { item.product.price } else { 0 })
}

pub fn paid_in(payments: [Payment]) -> Money {
  payments.sum(payment => if payment.kind.is_refund { 0 } else { payment.amount })
}

pub fn refunded(payments: [Payment]) -> Money {
  payments.sum(payment => if payment.kind.is_refund { payment.amount } else { 0 })
}

// What the customer has, apart from the goods that the shop is trusting them to send back.
fn value_to_pay(items: [Item]) -> Money {
  items.sum(item => if item.status is :owed | :returned { 0 } else { item.product.price })
}

fn value_in_hand(items: [Item]) -> Money {
  items.sum(item => if item.status is :returned { 0 } else { item.product.price })
}

pub fn Chain.new(product: Product) -> Chain {
  Chain {
    items: [Item { product }],
    payments: [Payment { position: 0, kind: :purchase, amount: product.price }],
  }
}

pub fn Chain.exchange(edit self, position: Size, replacement: Product, due_at: Moment) {
  require position < @items.size

  if @items[position].status is not :kept { fail Refusal.not_kept }
  if @items.size == max_items { fail Refusal.chain_too_long }
  @items[position].status = :owed
  @items[position].due_at = due_at
  @items.push(Item { product: replacement })
  square_up(edit @payments, @items, position + 1)
}

pub fn Chain.receive(edit self, position: Size) {
  require position < @items.size

  if @items[position].status is :kept | :returned { fail Refusal.not_awaited }
  @items[position].status = :returned
  square_up(edit @payments, @items, position)
}

// Moves as little money as it can. What was paid is carried along the chain, and any surplus stays
// with the shop for as long as it covers goods that are still owed.
fn square_up(edit payments: List<Payment>, items: [Item], position: Size) {
  balance = paid_in(payments) - refunded(payments)
  shortfall = value_to_pay(items) - balance
  surplus = balance - value_in_hand(items)
  if shortfall > 0 {
    payments.push(Payment { position, kind: :extra_charge, amount: shortfall })
  } else if surplus > 0 {
    payments.push(Payment { position, kind: :refund, amount: surplus })
  }
}
