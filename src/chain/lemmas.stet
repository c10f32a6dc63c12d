// Why each decision keeps the claims of a Chain. Only the prover reads these.
part of chain

// The claims of a Chain that tie its payments to its items, apart from how much has been paid.
spec fn books_fit(items: [Item], payments: [Payment]) -> Bool {
  (every at, item in items { overdue_payments_fit(item.status, at, payments) })
    and (every at, item in items { extra_fits(item, net_extra(at, payments)) })
    and (every at in 0..items.size { could_be_canceled(at, items, payments) })
    and (every payment in payments { fits_its_item(payment, items) })
    and (every count in 0..=payments.size { net_paid(payments[..count]) >= 0 })
    and net_settled(payments) >= 0
    and spare(items, payments) >= 0
}

// A decision has changed the items from `before`, including the one at `position`, and all that's
// left is a surplus to refund, or a shortfall that a new replacement accounts for.
spec fn is_ready_to_square_up(
  before: [Item],
  items: [Item],
  payments: [Payment],
  position: Int,
) -> Bool {
  0 <= position < items.size
    and before.get(position)?.status != items[position].status
    and books_fit(items, payments)
    and 0 <= reversible(items, payments) <= most_to_pay(items)
    and if items.size == before.size {
      least_to_pay(items) <= paid_for_goods(items, payments)
    } else {
      items.size == before.size + 1
        and items[before.size].is_in_warehouse()
        and net_extra(before.size, payments) == 0
        and least_to_pay(items) == overdue_value(items) + items[before.size].product.price
        and outlay(items, payments) >= 0
    }
}

// The items after `take_back`, and any deduction.
spec fn taken_back(before: Chain, position: Int, deduction: Amount?) -> [Item] {
  was = before.items.get(position) else return before.items
  items = before.items.with_item_at(position, Item { ..was, status: :returned, deduction })
  if newest(before.items) == position and before.held is some(replacement) {
    items + [Item { product: replacement }]
  } else {
    items
  }
}

// The payments after `reverse_if_charged`.
spec fn with_reversal(before: Chain, position: Size) -> [Payment] {
  was = before.items.get(position) else return before.payments
  if was.status is not :charged { return before.payments }
  amount = was.product.price
  before.payments + [Payment { position, kind: :overdue_reversal, amount, is_settled: amount == 0 }]
}

// ## Facts that several decisions rely on

// Each charge that may yet be reversed is for no more than an item that the customer has or will
// get.
proof fn reversible_is_within_goods(items: [Item], payments: [Payment]) {
  require every position, item in items { extra_fits(item, net_extra(position, payments)) }
  claim 0 <= reversible(items, payments) <= most_to_pay(items)
}

// What the customer would keep after a cancel doesn't include the replacement that it calls off.
proof fn unsent_price_is_within_goods(items: [Item]) {
  claim every item in items {
    if item.is_in_warehouse() {
      least_once_canceled(items) + item.product.price <= most_to_pay(items)
    }
  }
}

// A held replacement's original has been dispatched, so nothing is left that a cancel could give
// back. Nor does any payment name the position that the replacement will take.
proof fn nothing_is_unsent_while_held(chain: Chain) {
  require chain.held is not none
  claim every item in chain.items { not item.is_in_warehouse() }
  claim every item in chain.items { item.status is not :owed or item.due_at is not none }
  claim least_once_canceled(chain.items) == least_to_pay(chain.items)
  claim unsent_extra(chain.items, chain.payments) == 0
  claim net_extra(chain.items.size, chain.payments) == 0
  claim overdue_payments_fit(:kept, chain.items.size, chain.payments)
}

// ## One lemma for each decision
// Its `require` lines say what the decision has done to the chain `before`.

// The original no longer has to be paid for, so its price goes toward the replacement.
proof fn release_keeps_books(before: Chain, items: [Item], original: Size) {
  require newest(before.items) == original and before.items[original].status is :awaited
  require before.held is some(replacement)
    and items
      == before.items.with_item_at(original, Item { ..before.items[original], status: :owed })
        + [Item { product: replacement }]
  claim is_ready_to_square_up(before.items, items, before.payments, items.size - 1)
  claim outlay(items, before.payments) == outlay(before.items, before.payments)
  claim deducted(items) == deducted(before.items)

  nothing_is_unsent_while_held(before)
  reversible_is_within_goods(items, before.payments)
}

// A reversal gives back what was already set aside for it, so the chain can spare as much as
// before.
proof fn arrival_keeps_books(before: Chain, items: [Item], payments: [Payment], position: Size) {
  require position < before.items.size and before.items[position].is_open()
  require items == taken_back(before, position, none)
    and payments == with_reversal(before, position)
  claim is_ready_to_square_up(before.items, items, payments, position)
  claim outlay(items, payments) == outlay(before.items, before.payments)
  claim deducted(items) == deducted(before.items)

  if before.held is not none { nothing_is_unsent_while_held(before) }

  // No more has to be set aside for a cancel than before.
  prove unsent_extra(items, payments) == unsent_extra(before.items, before.payments)
  reversible_is_within_goods(items, payments)
}

// A damaged item counts like an owed one, so this leaves nothing to square up.
proof fn damaged_arrival_keeps_books(
  before: Chain,
  items: [Item],
  payments: [Payment],
  position: Size,
) {
  require position < before.items.size and before.items[position].is_open()

  spec was = before.items[position]

  require items == before.items.with_item_at(position, Item {
    ..was,
    status: :damaged,
    was_on_trust: was.is_on_trust(),
  })

  require payments == with_reversal(before, position)

  claim books_fit(items, payments)
  claim 0 <= reversible(items, payments) <= most_to_pay(items)
  claim spare(items, payments) == spare(before.items, before.payments)

  reversible_is_within_goods(items, payments)
}

// The deduction takes no more from what was paid for the goods than full credit would have
// refunded.
proof fn assessment_keeps_books(
  before: Chain,
  items: [Item],
  payments: [Payment],
  position: Size,
  deduction: Amount,
  full_refund: Money,
) {
  require position < before.items.size and before.items[position].status is :damaged
  require deduction <= before.items[position].product.price
  require items == taken_back(before, position, deduction)

  spec paid = paid_for_goods(before.items, before.payments)

  require full_refund == max(paid - most_to_pay(items), 0)
  require if deduction > full_refund {
    payments
      == before.payments
        + [Payment { position, kind: :damage_charge, amount: deduction - full_refund }]
  } else {
    payments == before.payments
  }

  claim is_ready_to_square_up(before.items, items, payments, position)
  claim paid_for_goods(items, payments) == paid - min(deduction, full_refund)
  claim outlay(items, payments) <= outlay(before.items, before.payments)
  claim deducted(items) == deducted(before.items) + deduction
  claim least_to_pay(items) <= most_to_pay(items)

  if before.held is not none { nothing_is_unsent_while_held(before) }

  // What a cancel would leave the customer with is unchanged, and the deduction leaves it paid for.
  prove least_once_canceled(items) == least_once_canceled(before.items)
  prove least_once_canceled(items) <= most_to_pay(items)
  prove every at, item in items { extra_fits(item, net_extra(at, payments)) }
  prove every at in 0..items.size { could_be_canceled(at, items, payments) }

  // No more has to be set aside for a cancel than before.
  prove unsent_extra(items, payments) == unsent_extra(before.items, before.payments)
  reversible_is_within_goods(items, payments)
}

// The charge pays for its item, and is all set aside in case that comes back.
proof fn overdue_charge_keeps_books(
  before: Chain,
  items: [Item],
  payments: [Payment],
  position: Size,
) {
  require position < before.items.size

  spec was = before.items[position]
  spec amount = was.product.price

  require was.status is :owed and was.due_at is not none
  require items == before.items.with_item_at(position, Item { ..was, status: :charged })
  require payments
    == before.payments
      + [Payment { position, kind: :overdue_charge, amount, is_settled: amount == 0 }]

  claim is_ready_to_square_up(before.items, items, payments, position)
  claim was_replaced(items, position)
  claim outlay(items, payments) == outlay(before.items, before.payments)
  claim deducted(items) == deducted(before.items)

  reversible_is_within_goods(items, payments)
}

// `could_be_canceled` promised that the original is still paid for without the extra charge.
proof fn cancel_keeps_books(
  before: Chain,
  items: [Item],
  payments: [Payment],
  position: Size,
  replacement: Size,
) {
  require position < before.items.size and unsent_replacement(before.items, position) == replacement

  spec was = before.items[position]

  require was.status is :owed | :returned

  spec canceled =
    before.items.with_item_at(replacement, Item { ..before.items[replacement], status: :canceled })

  require items
    == if was.status is :owed {
      canceled.with_item_at(position, Item { ..was, status: :kept })
    } else {
      canceled
    }

  spec amount = net_extra(replacement, before.payments)

  require if amount > 0 {
    payments
      == before.payments
        + [Payment { position: replacement, kind: :extra_reversal, amount, replacement }]
  } else {
    payments == before.payments
  }

  claim calls_off(before.items, items, position, items[position].status)
  claim is_ready_to_square_up(before.items, items, payments, replacement)
  claim outlay(items, payments) <= outlay(before.items, before.payments)
  claim deducted(items) == deducted(before.items)

  // No other item was waiting for its deadline, so what the customer keeps is what was promised.
  prove every at, item in before.items {
    if item.status is :owed and item.due_at is none { at == position }
  }

  prove least_to_pay(items) <= paid_for_goods(items, payments)

  // The extra charge that's given back had been set aside.
  prove spare(items, payments) == spare(before.items, before.payments)
  reversible_is_within_goods(items, payments)
}

// What billing has carried out is the chain's balance at this payment, which is never negative.
proof fn settling_in_order_is_covered(before: Chain, payments: [Payment], at: Size) {
  require before.payments.find_where(payment => payment.is_pending()) == at
  require payments
    == before.payments.with_item_at(at, Payment { ..before.payments[at], is_settled: true })
  claim net_settled(payments) >= 0

  prove net_settled(payments[at + 1..]) == 0  // Nothing after it has moved any money.
  prove net_settled(payments[..at + 1]) == net_paid(payments[..at + 1])
  prove net_paid(payments[..at + 1]) == net_paid(before.payments[..at + 1])

  // So all that counts is the part up to it, where everything is settled or dropped.
  prove net_settled(payments) == net_settled(payments[..at + 1]) + net_settled(payments[at + 1..])
}
