// What `Chain.restore` tests of a stored chain, so that the claims of a Chain hold for it too.
part of chain

// Every item that has been replaced is either back or still has to come back.
fn has_chain_shape(items: [Item], held: Product?) -> Bool {
  last = newest(items) else return false
  items[..last].all(item => item.status is not :kept | :awaited)
    and if held is none {
      items[last].status is :kept | :awaited | :damaged | :returned and items.size <= max_items
    } else {
      items[last].status is :awaited | :damaged and items.size < max_items
    }
}

// Nobody is asked to send back what they were never sent, or is sent what was canceled.
fn dispatch_fits(item: Item) -> Bool {
  item.status is :kept or item.is_dispatched == (item.status is not :canceled)
}

// Damage never costs more than the item did.
fn deduction_fits(item: Item) -> Bool {
  deduction = item.deduction else return true
  item.status is :returned and deduction <= item.product.price
}

// The time to return an item runs from when its replacement is dispatched.
fn deadline_fits(item: Item, later: [Item]) -> Bool {
  match item.status {
    :kept | :awaited | :canceled => item.due_at is none
    :owed => later.any(next => next.is_dispatched) == (item.due_at is not none)
    :charged => item.due_at is not none
    :damaged | :returned => true
  }
}

// An item is charged at most once, and that's reversed exactly when it has come back.
fn overdue_payments_fit(status: Status, position: Int, payments: [Payment]) -> Bool {
  charges = payments.count(paid => paid.position == position and paid.kind is :overdue_charge)
  reversals = payments.count(paid => paid.position == position and paid.kind is :overdue_reversal)
  match status {
    :kept | :awaited | :owed | :canceled => charges == 0 and reversals == 0
    :charged => charges == 1 and reversals == 0
    :damaged | :returned => charges <= 1 and reversals == charges
  }
}

// A reversal gives back exactly what was charged, which is the item's price.
fn fits_its_item(payment: Payment, items: [Item]) -> Bool {
  item = items.get(payment.position) else return false
  match payment.kind {
    :purchase | :refund => payment.replacement is none
    :damage_charge | :goodwill => payment.replacement is none and not payment.is_dropped
    :overdue_charge | :overdue_reversal =>
      payment.replacement is none and payment.amount == item.product.price
    :extra_charge | :extra_reversal =>
      payment.replacement is some(position) and position < items.size
  }
}

// A refund may depend on any charge before it, so no money moves ahead of a pending payment.
fn is_settled_in_order(payments: [Payment]) -> Bool {
  next = payments.find_where(payment => payment.is_pending()) else return true
  payments[next..].all(payment => not payment.is_settled or payment.amount == 0)
}

fn was_never_overdrawn(payments: [Payment]) -> Bool {
  claim result == every count in 0..=payments.size { net_paid(payments[..count]) >= 0 }

  var balance: Money = 0
  for at, payment in payments {
    invariant balance == net_paid(payments[..at])

    if payment.is_dropped { continue }
    if payment.kind.is_payout { balance -= payment.amount } else { balance += payment.amount }
    if balance < 0 { return false }
  }

  true
}

fn extra_charges_fit(items: [Item], payments: [Payment]) -> Bool {
  claim result == every position, item in items {
    extra_fits(item, net_extra(position, payments)) and could_be_canceled(position, items, payments)
  }

  leeway = paid_for_goods_of(items, payments) - least_once_canceled_of(items)
  for position, item in items {
    extra = net_extra_of(position, payments)
    most: Money = if item.status is :canceled { 0 } else { item.product.price }
    if extra < 0 or extra > most or (item.is_in_warehouse() and extra > leeway) { return false }
  }

  true
}
