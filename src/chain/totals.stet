// The sums that decisions go by. Each `x_of` is proved to work out what `x` in specs.stet defines.
part of chain

pub fn paid_in(payments: [Payment]) -> Money {
  payments.sum(payment => if payment.kind.is_payout or payment.is_dropped {
    0
  } else {
    payment.amount
  })
}

pub fn refunded(payments: [Payment]) -> Money {
  payments.sum(payment => if payment.kind.is_payout and not payment.is_dropped {
    payment.amount
  } else {
    0
  })
}

fn net_paid_of(payments: [Payment]) -> Money {
  claim result == net_paid(payments)

  paid_in(payments) - refunded(payments)
}

fn goodwill_of(payments: [Payment]) -> Money {
  claim result == goodwill(payments)

  payments.sum(payment => if payment.kind is :goodwill { payment.amount } else { 0 })
}

// What's carried along the chain. A deduction is spent, so it's never refunded and buys nothing.
// Goodwill is a gift, so it takes nothing from what was paid for the goods.
fn paid_for_goods_of(items: [Item], payments: [Payment]) -> Money {
  claim result == paid_for_goods(items, payments)

  net_paid_of(payments) + goodwill_of(payments) - items.sum(item => Money(item.deduction else 0))
}

// The most that can be paid out now. A charge that may yet be reversed has to be there to give
// back.
fn spare_of(items: [Item], payments: [Payment]) -> Money {
  claim result == spare(items, payments)

  overdue: Money = items.sum(item => if item.status is :charged { item.product.price } else { 0 })
  extra: Money = if newest(items) is some(last) and items[last].is_in_warehouse() {
    net_extra_of(last, payments)
  } else {
    0
  }

  net_paid_of(payments) - overdue - extra
}

fn net_settled_of(payments: [Payment]) -> Money {
  claim result == net_settled(payments)

  payments.sum(payment => if payment.is_settled { signed_amount_of(payment) } else { 0 })
}

fn net_extra_of(position: Int, payments: [Payment]) -> Money {
  claim result == net_extra(position, payments)

  payments.sum(payment => if payment.replacement == position {
    signed_amount_of(payment)
  } else {
    0
  })
}

fn signed_amount_of(payment: Payment) -> Money {
  if payment.kind.is_payout { -payment.amount } else { payment.amount }
}

// What the customer has, apart from the goods that the shop is trusting them to send back.
fn least_to_pay_of(items: [Item]) -> Money {
  claim result == least_to_pay(items)

  items.sum(item => if item.status is :owed | :damaged | :returned | :canceled {
    0
  } else {
    item.product.price
  })
}

fn least_once_canceled_of(items: [Item]) -> Money {
  claim result == least_once_canceled(items)

  items.sum(item => {
    stays = if item.status is :owed {
      item.due_at is none
    } else {
      item.is_dispatched and item.status is not :damaged | :returned | :canceled
    }

    if stays { item.product.price } else { 0 }
  })
}

fn most_to_pay_of(items: [Item]) -> Money {
  claim result == most_to_pay(items)

  items.sum(item => if item.status is :returned | :canceled { 0 } else { item.product.price })
}

// The value that counts toward the shop's limit.
fn unreturned_of(items: [Item]) -> Money {
  claim result == unreturned(items)

  items.sum(item => if item.is_on_trust() { item.product.price } else { 0 })
}
