// The terms that the claims use. The program never runs these. Keep them apart from the code in
// totals.stet, however alike they look, so that one slip can't change both.
part of chain

spec fn net_paid(payments: [Payment]) -> Money {
  payments.sum(payment => if payment.is_dropped { 0 } else { signed_amount(payment) })
}

spec fn net_settled(payments: [Payment]) -> Money {
  payments.sum(payment => if payment.is_settled { signed_amount(payment) } else { 0 })
}

spec fn signed_amount(payment: Payment) -> Money {
  match payment.kind {
    :purchase | :extra_charge | :overdue_charge | :damage_charge => Money(payment.amount)
    :refund | :overdue_reversal | :extra_reversal | :goodwill => -payment.amount
  }
}

spec fn deducted(items: [Item]) -> Money { items.sum(item => Money(item.deduction else 0)) }

spec fn goodwill(payments: [Payment]) -> Money {
  payments.sum(payment => if payment.kind is :goodwill { Money(payment.amount) } else { 0 })
}

// What the customer would have put in if every item that's `returned` had earned full credit, and
// they'd been given no goodwill.
spec fn paid_for_goods(items: [Item], payments: [Payment]) -> Money {
  net_paid(payments) + goodwill(payments) - deducted(items)
}

// What the shop would be left with if every overdue item came back, and any replacement that's in
// the warehouse were canceled.
spec fn spare(items: [Item], payments: [Payment]) -> Money {
  net_paid(payments) - reversible(items, payments)
}

spec fn reversible(items: [Item], payments: [Payment]) -> Money {
  overdue_value(items) + unsent_extra(items, payments)
}

// What would have been refunded by now, if goodwill hadn't left too little to spare.
spec fn cut_from_refunds(items: [Item], payments: [Payment]) -> Money {
  max(paid_for_goods(items, payments) - most_to_pay(items), 0)
}

spec fn unsent_extra(items: [Item], payments: [Payment]) -> Money {
  opaque
  last = newest(items) else return 0
  if items[last].is_in_warehouse() { net_extra(last, payments) } else { 0 }
}

// What has been charged extra for the item at `position`, and not given back.
spec fn net_extra(position: Int, payments: [Payment]) -> Money {
  payments.sum(payment => if payment.replacement == position { signed_amount(payment) } else { 0 })
}

spec fn least_to_pay(items: [Item]) -> Money {
  items.sum(item => if item.status is :kept | :awaited | :charged { item.product.price } else { 0 })
}

// An owed item has no deadline just while its replacement is in the warehouse.
spec fn least_once_canceled(items: [Item]) -> Money {
  items.sum(item => match item.status {
    :kept | :awaited | :charged => if item.is_dispatched { item.product.price } else { 0 }
    :owed => if item.due_at is none { item.product.price } else { 0 }
    :damaged | :returned | :canceled => 0
  })
}

spec fn most_to_pay(items: [Item]) -> Money {
  items.sum(item => if item.status is not :returned | :canceled { item.product.price } else { 0 })
}

spec fn unreturned(items: [Item]) -> Money {
  items.sum(item => match item.status {
    :owed | :charged => item.product.price
    :damaged => if item.was_on_trust { item.product.price } else { 0 }
    :kept | :awaited | :returned | :canceled => 0
  })
}

// What the customer is out of pocket, apart from deductions, and the charges that a late arrival
// would reverse.
spec fn outlay(items: [Item], payments: [Payment]) -> Money {
  paid_for_goods(items, payments) - overdue_value(items)
}

spec fn overdue_value(items: [Item]) -> Money {
  items.sum(item => if item.status is :charged { item.product.price } else { 0 })
}

// Whether a change of the items from `before` to `after` calls for the new payment at `at`.
spec fn is_called_for(at: Int, payments: [Payment], before: [Item], after: [Item]) -> Bool {
  payment = payments.get(at) else return false
  was = before.get(payment.position)?.status
  now = after.get(payment.position)?.status
  if payment.is_dropped or payment.is_settled != (payment.amount == 0) { return false }
  squares_up = at == payments.size - 1 and payment.amount > 0 and was != now
  match payment.kind {
    :purchase => false
    :goodwill => after == before and payment.position == 0 and payment.amount > 0
    :overdue_charge => was == :owed and now == :charged
    :overdue_reversal => was == :charged and (now == :damaged or now == :returned)
    :damage_charge => was == :damaged and now == :returned and payment.amount > 0
    :extra_reversal => was == :kept
      and now == :canceled
      and payment.replacement == payment.position
      and payment.amount > 0
    // Only when a replacement ships, and only for what the chain's payments don't already cover.
    :extra_charge => squares_up
      and after.size > before.size
      and payment.replacement == before.size
      and paid_for_goods(after, payments) == least_to_pay(after)
    // Whatever covers goods that are still owed, or not yet assessed, is kept back.
    :refund => squares_up
      and paid_for_goods(after, payments) >= most_to_pay(after)
      and (cut_from_refunds(after, payments) == 0 or spare(after, payments) == 0)
  }
}

// A canceled replacement's extra charge has been given back whole.
spec fn extra_fits(item: Item, extra: Money) -> Bool {
  if item.status is :canceled { extra == 0 } else { 0 <= extra <= item.product.price }
}

// Without a waiting replacement's extra charge, the customer has still paid for what they'd keep.
spec fn could_be_canceled(position: Int, items: [Item], payments: [Payment]) -> Bool {
  if items.get(position) is some(item) and item.is_in_warehouse() {
    least_once_canceled(items) <= paid_for_goods(items, payments) - net_extra(position, payments)
  } else {
    true
  }
}

spec fn was_replaced(items: [Item], position: Int) -> Bool {
  any later, item in items { later > position and item.is_dispatched }
}

spec fn carries_on(was: Item, item: Item) -> Bool {
  item.product == was.product
    and (item.is_dispatched or not was.is_dispatched)
    and (was.due_at is none or item.due_at == was.due_at)
    and (was.status is not :returned | :canceled
      or (item.status == was.status and item.deduction == was.deduction))
}

spec fn only_status_changes(before: [Item], after: [Item], position: Int, status: Status) -> Bool {
  after.size == before.size and every at, was in before {
    after[at] == if at == position { Item { ..was, status } } else { was }
  }
}

// The item at `position` is now owed, and its replacement is last.
spec fn ships_early(before: [Item], after: [Item], position: Int, replacement: Product) -> Bool {
  after.size == before.size + 1
    and is_new(after[before.size], replacement)
    and every at, was in before {
      after[at] == if at == position { Item { ..was, status: :owed } } else { was }
    }
}

// The item at `position` now has this status, and its replacement is canceled.
spec fn calls_off(before: [Item], after: [Item], position: Int, status: Status) -> Bool {
  after.size == before.size and every at, was in before {
    after[at]
      == if at < position {
        was
      } else {
        Item { ..was, status: if at == position { status } else { :canceled } }
      }
  }
}

spec fn is_new(item: Item, product: Product) -> Bool {
  item.product == product
    and not item.is_dispatched
    and item.status is :kept
    and item.due_at is none
}

// Whether `new` is what an assessment leads to, if the customer had put in `paid` for goods, and
// `cut` of their refund can't be spared.
spec fn charges_for_damage(
  new: [Payment],
  deduction: Money,
  paid: Money,
  cut: Money,
  after: [Item],
) -> Bool {
  // These two are what full credit would bring.
  refund = max(paid - most_to_pay(after), 0)
  extra = max(least_to_pay(after) - paid, 0)
  net_paid(new) == extra - refund + deduction + cut and every payment in new {
    match payment.kind {
      :refund => payment.amount == refund - deduction - cut
      :damage_charge => payment.amount == deduction - refund
      :extra_charge => payment.amount == extra
      else => false
    }
  }
}
