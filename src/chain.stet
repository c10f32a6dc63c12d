// A chain is one purchase, the replacements that followed it, and the payments for them all. This
// module makes every decision about a chain, and knows nothing of HTTP or SQL.
import json { Json }
import sql { Row }
import ./money { Amount, Gift, Money, Price }

part chain/checks, chain/lemmas, chain/specs, chain/totals

// A quota, since each change loads a whole chain.
const max_items = 200

const max_goodwill: Money = 50

pub type Sku = Text where 1 <= it.size <= 100
pub data Product is Row { sku: Sku, price: Price }

pub type Status =
  | kept     // The customer has it, and isn't expected to send it back.
  | awaited  // It should come back, but has no deadline, since nothing has been sent in its place.
  | owed     // Its replacement was cleared to ship early. It has a deadline once that's dispatched.
  | charged  // It missed that deadline, and the customer was charged its price.
  | damaged  // It's back, but earns no credit until an agent has assessed it.
  | returned
  | canceled  // A replacement whose exchange was called off before it was dispatched.

pub Status is Json
pub Status is Row

pub data Item is Row {
  product: Product,
  is_dispatched: Bool = false,  // Until it is, a replacement has only been cleared to ship.
  status: Status = :kept,
  due_at: Moment? = none,
  was_on_trust: Bool = false,  // It counted toward the limit when it arrived damaged.
  deduction: Amount? = none,   // What an agent has assessed that damage at.
}

// A payout goes to the customer, and any other payment comes from them.
pub table Kind     | is_payout: Bool {
  purchase         | false
  extra_charge     | false
  extra_reversal   | true
  refund           | true
  overdue_charge   | false
  overdue_reversal | true
  damage_charge    | false
  goodwill         | true
}

pub Kind is Json
pub Kind is Row

// `position` is that of the item whose purchase, shipment, arrival, assessment, deadline or
// cancellation led to the payment. For goodwill it's 0.
pub data Payment is Row {
  position: Size,
  kind: Kind,
  amount: Amount,
  replacement: Size? = none,  // The position of the item that an extra charge or reversal is for.
  is_settled: Bool = false,   // Billing has carried it out, or there was nothing to carry out.
  is_dropped: Bool = false,   // A charge and its reversal, neither of which will be carried out.
  given_by: Int? = none,      // The account of the agent who gave goodwill.
}

pub Payment is Json { skip replacement }

pub type Refusal =
  | not_kept
  | not_awaited
  | not_dispatched
  | already_dispatched
  | unpaid
  | canceled
  | already_shipped
  | not_assessed
  | not_damaged
  | over_price
  | over_goodwill
  | over_paid
  | chain_too_long
  | out_of_order
  | not_droppable
  | dropped

// What an early shipment depends on, besides its own chain.
pub data Terms {
  limit: Money,
  unreturned_elsewhere: Money,  // In the customer's other chains.
}

pub type Chain {
  pub readonly items: List<Item>,  // The purchase, and then each replacement that was cleared.
  pub readonly payments: List<Payment>,
  // A replacement for the newest item, which couldn't ship early.
  pub readonly held: Product? = none,
}
  claim has_chain_shape(@items, @held)
  claim every item in @items { dispatch_fits(item) }
  claim every item in @items { deduction_fits(item) }
  claim every position, item in @items { deadline_fits(item, @items[position + 1..]) }
  // At no point in the list have refunds exceeded what was paid in.
  claim every count in 0..=@payments.size { net_paid(@payments[..count]) >= 0 }
  // Nor will they once every charge that may yet be reversed has been.
  claim spare(@items, @payments) >= 0
  // Nor have they if we count only what billing has really carried out.
  claim net_settled(@payments) >= 0
  claim is_settled_in_order(@payments)
  claim every payment in @payments { not (payment.is_settled and payment.is_dropped) }
  // Besides each deduction, the customer has paid for what they keep, and is out of pocket for no
  // more than they have.
  claim least_to_pay(@items) <= paid_for_goods(@items, @payments)
  claim net_paid(@payments) - deducted(@items) <= most_to_pay(@items)
  claim goodwill(@payments) <= 50
  claim every position, item in @items { overdue_payments_fit(item.status, position, @payments) }
  claim every payment in @payments { fits_its_item(payment, @items) }
  claim every position, item in @items { extra_fits(item, net_extra(position, @payments)) }
  claim every position in 0..@items.size { could_be_canceled(position, @items, @payments) }
  // Only these two send anything on trust, and they keep to the limit.
  claim every method except [exchange, release] { unreturned(@items) <= unreturned(old @items) }
  // Nothing but a missed deadline gets an item charged.
  claim every method except [charge_if_overdue] {
    every position, item in @items {
      if item.status is :charged { (old @items).get(position) == item }
    }
  }
  // Nobody is charged for not returning an item when they've been sent nothing in its place.
  claim every method {
    every payment in @payments[(old @payments).size..] {
      if payment.kind is :overdue_charge { was_replaced(@items, payment.position) }
    }
  }
  // Nor does any of their time to return it run out before then.
  claim every method {
    every position, was in old @items {
      if @items.get(position)?.due_at != was.due_at { was_replaced(@items, position) }
    }
  }
  // Nothing is dispatched with its extra charge uncollected.
  claim every method {
    every payment in @payments {
      if payment.kind is :extra_charge
          and payment.replacement is some(position)
          and not payment.is_settled {
        @items[position].is_dispatched == ((old @items).get(position)?.is_dispatched else false)
      }
    }
  }
  // Nor while its chain has an uncollected damage charge.
  claim every method {
    if @payments.any(payment => payment.kind is :damage_charge and not payment.is_settled) {
      every position, item in @items {
        item.is_dispatched == ((old @items).get(position)?.is_dispatched else false)
      }
    }
  }
  // Only canceling takes an owed item back a step, or stops a replacement from being sent.
  claim every method except [cancel] {
    every position, item in @items {
      if (old @items).get(position)?.status == :owed {
        item.status is :owed | :charged | :damaged | :returned
      } else if item.status is :canceled {
        (old @items).get(position) == item
      }
    }
  }
  // Only an assessment deducts anything, or moves on a damaged item or what's held for it.
  claim every method except [assess] {
    deducted(@items) == deducted(old @items) and every position, was in old @items {
      if was.status is :damaged { @items.get(position) == was }
    }
  }
  claim every method except [assess] {
    if newest(old @items) is some(last) and (old @items)[last].status is :damaged {
      @held == old @held and @items.size == (old @items).size
    }
  }
  // An item keeps its price, and its deadline once it has one. Returned or canceled, it stays so,
  // with the same deduction.
  claim every method {
    every position, was in old @items {
      @items.get(position) is some(item) and carries_on(was, item)
    }
  }
  // A payment is final, apart from what billing records of it.
  claim every method except [settle, drop] {
    @payments.size >= (old @payments).size and @payments[..(old @payments).size] == old @payments
  }
  // No money moves without a cause. With the bounds above, that leaves one choice of payments.
  claim every method {
    every at in (old @payments).size..@payments.size {
      is_called_for(at, @payments, old @items, @items)
    }
  }
  // A refund is cut only if the chain has no more to spare.
  claim every method {
    cut_from_refunds(@items, @payments) <= cut_from_refunds(old @items, old @payments)
      or spare(@items, @payments) == 0
  }
  // Only an agent's gift is goodwill.
  claim every method except [give_goodwill] { goodwill(@payments) == goodwill(old @payments) }
  // Overdue goods and deductions aside, the customer is never asked to put in more than their
  // newest item costs.
  claim every method {
    outlay(@items, @payments)
      <= max(outlay(old @items, old @payments), @items[@items.size - 1].product.price)
  }

// ## Decisions
// Each begins with its claims, and its work follows them. Most change the items, make any payment
// that goes with that change, and leave the rest of the money to `square_up`. A `proof` line does
// nothing when the program runs. It names the lemma in chain/lemmas.stet that justifies the change.

pub fn Chain.new(product: Product) -> Chain {
  claim result.items == [Item { product, is_dispatched: true, status: :kept, due_at: none }]
  claim result.held is none
  claim result.payments
    == [Payment { position: 0, kind: :purchase, amount: product.price, is_settled: true }]

  Chain {
    items: [Item { product, is_dispatched: true }],
    // A purchase was paid for at the checkout.
    payments: [Payment { position: 0, kind: :purchase, amount: product.price, is_settled: true }],
  }
}

// Rebuilds a stored chain. This panics if its rows break a rule, as after an edit by hand.
pub fn Chain.restore(
  take items: List<Item>,
  take payments: List<Payment>,
  take held: Product?,
) -> Chain {
  require has_chain_shape(items, held)
  require every item in items { dispatch_fits(item) and deduction_fits(item) }
  require every position, item in items { deadline_fits(item, items[position + 1..]) }
  require was_never_overdrawn(payments) and spare_of(items, payments) >= 0
  require net_settled_of(payments) >= 0 and is_settled_in_order(payments)
  require every payment in payments { not (payment.is_settled and payment.is_dropped) }
  require least_to_pay_of(items) <= paid_for_goods_of(items, payments)
  require paid_for_goods_of(items, payments) - goodwill_of(payments) <= most_to_pay_of(items)
  require goodwill_of(payments) <= max_goodwill
  require every position, item in items { overdue_payments_fit(item.status, position, payments) }
  require every payment in payments { fits_its_item(payment, items) }
  require extra_charges_fit(items, payments)
  claim result.items == items and result.payments == payments and result.held == held

  Chain { items, payments, held }
}

// The replacement ships at once if the limit allows, and is otherwise held.
pub fn Chain.exchange(edit self, position: Size, replacement: Product, terms: Terms) {
  require position < @items.size
  spec original = (old @items)[position]
  spec with_original = unreturned(old @items) + original.product.price
  claim fails
    == (original.status is not :kept
      or not original.is_dispatched
      or (old @items).size == max_items)
  claim if original.is_dispatched and original.status is not :kept { fails :not_kept }
  claim if fails { identical(self, old self) } else { newest(old @items) == position }
  claim if succeeds {
    if terms.unreturned_elsewhere + with_original <= terms.limit {
      ships_early(old @items, @items, position, replacement) and @held is none
    } else {
      only_status_changes(old @items, @items, position, :awaited) and @held == replacement
    }
  }

  claim if @items.size > (old @items).size or unreturned(@items) > unreturned(old @items) {
    terms.unreturned_elsewhere + unreturned(@items) <= terms.limit
  }

  if not @items[position].is_dispatched { fail Refusal.not_dispatched }
  if @items[position].status is not :kept { fail Refusal.not_kept }
  if @items.size == max_items { fail Refusal.chain_too_long }
  @items[position].status = :awaited
  @held = replacement
  @release(terms)
}

// Ships the held replacement early, if there is one, the limit allows and its original isn't
// damaged.
pub fn Chain.release(edit self, terms: Terms) {
  spec position = newest(old @items) else 0
  spec with_original = unreturned(old @items) + (old @items)[position].product.price
  claim if old @held is some(waiting)
      and (old @items)[position].status is not :damaged
      and terms.unreturned_elsewhere + with_original <= terms.limit {
    ships_early(old @items, @items, position, waiting)
      and @held is none
      and unreturned(@items) == with_original
  } else {
    identical(self, old self)
  }

  if @held is none { return }
  original = newest(@items) else panic("a held replacement has an original")
  if @items[original].status is :damaged { return }
  already_out = terms.unreturned_elsewhere + unreturned_of(@items)
  if already_out + @items[original].product.price > terms.limit { return }
  @items[original].status = :owed
  ship_held(edit @items, edit @held)
  proof release_keeps_books(old self, @items, original)
  square_up(edit @payments, @items, @items.size - 1)
}

// If the item's original is still owed, it's now due back by `due_at`. A second call is refused, so
// that two packers don't both send the item.
pub fn Chain.dispatch(edit self, position: Size, due_at: Moment) {
  require position < @items.size
  claim if (old @items)[position].is_dispatched {
    fails :already_dispatched
  } else if (old @items)[position].status is :canceled {
    fails :canceled
  } else {
    fails == @payments.any(
      payment => not payment.is_settled and match payment.kind {
        :extra_charge => payment.replacement == position
        :damage_charge => true
        else => false
      }
    )
  }

  claim @items.size == (old @items).size and every at, was in old @items {
    @items[at]
      == if succeeds and at == position {
        Item { ..was, is_dispatched: true }
      } else if succeeds and newest((old @items)[..position]) == at and was.status is :owed {
        Item { ..was, due_at }
      } else {
        was
      }
  }

  claim @payments == old @payments and @held == old @held

  if @items[position].is_dispatched { fail Refusal.already_dispatched }
  if @items[position].status is :canceled { fail Refusal.canceled }
  if @payments.any(payment => payment.holds_up(position)) { fail Refusal.unpaid }
  @items[position].is_dispatched = true
  if newest(@items[..position]) is some(original) and @items[original].status is :owed {
    @items[original].due_at = due_at
  }
}

// A return for a refund, which is made when the item arrives.
pub fn Chain.authorize_return(edit self, position: Size) {
  require position < @items.size
  claim if not (old @items)[position].is_dispatched {
    fails :not_dispatched and @items == old @items
  } else if (old @items)[position].status is not :kept {
    fails :not_kept and @items == old @items
  } else {
    succeeds and only_status_changes(old @items, @items, position, :awaited)
  }

  claim @payments == old @payments and @held == old @held

  if not @items[position].is_dispatched { fail Refusal.not_dispatched }
  if @items[position].status is not :kept { fail Refusal.not_kept }
  @items[position].status = :awaited
}

// Calls off a return, or an exchange whose replacement hasn't been dispatched.
pub fn Chain.cancel(edit self, position: Size) {
  require position < @items.size
  spec before = old @items
  claim match before[position].status {
    :awaited => succeeds
      and only_status_changes(before, @items, position, :kept)
      and @payments == old @payments
    :owed => if was_replaced(before, position) {
      fails :already_shipped
    } else {
      succeeds and calls_off(before, @items, position, :kept)
    }
    :returned => if was_replaced(before, position) or newest(before) == position {
      fails :not_awaited
    } else {
      succeeds and calls_off(before, @items, position, :returned)
    }
    :charged => fails :already_shipped
    :damaged => fails :not_assessed
    :kept | :canceled => fails :not_awaited
  }

  claim if fails { identical(self, old self) } else { @held is none }

  match @items[position].status {
    :kept | :canceled => fail Refusal.not_awaited
    :charged => fail Refusal.already_shipped
    :damaged => fail Refusal.not_assessed
    :awaited => {
      @items[position].status = :kept
      @held = none
    }
    :owed | :returned => {
      is_owed = @items[position].status is :owed
      replacement = unsent_replacement(@items, position)
        else fail if is_owed { Refusal.already_shipped } else { Refusal.not_awaited }

      @items[replacement].status = :canceled
      if is_owed { @items[position].status = :kept }
      reverse_extra_charge(edit @payments, replacement)
      proof cancel_keeps_books(old self, @items, @payments, position, replacement)
      square_up(edit @payments, @items, replacement)
    }
  }
}

// The item has come back sound, and earns full credit.
pub fn Chain.receive(edit self, position: Size) {
  require position < @items.size
  claim fails == ((old @items)[position].status is :kept | :damaged | :returned | :canceled)
  claim if fails { identical(self, old self) } else { @items[position].status is :returned }
  claim every other, item in old @items { other == position or @items[other] == item }
  claim if succeeds and newest(old @items) == position and old @held is some(waiting) {
    @items.size == (old @items).size + 1
      and is_new(@items[@items.size - 1], waiting)
      and @held is none
  } else {
    @items.size == (old @items).size and @held == old @held
  }

  if not @items[position].is_open() { fail Refusal.not_awaited }
  reverse_if_charged(edit @payments, @items[position], position)
  take_back(edit @items, edit @held, position)
  proof arrival_keeps_books(old self, @items, @payments, position)
  square_up(edit @payments, @items, position)
}

// An overdue charge is reversed, but all else that a sound arrival brings has to wait.
pub fn Chain.receive_damaged(edit self, position: Size) {
  require position < @items.size
  claim succeeds == ((old @items)[position].status is :awaited | :owed | :charged)
  claim if fails { identical(self, old self) } else { @items[position].status is :damaged }
  claim @items.size == (old @items).size
  claim every other, item in old @items { other == position or @items[other] == item }

  // It frees no room, no held replacement and no refund.
  claim unreturned(@items) == unreturned(old @items) and @held == old @held
  claim every payment in @payments[(old @payments).size..] { payment.kind is :overdue_reversal }

  if not @items[position].is_open() { fail Refusal.not_awaited }
  reverse_if_charged(edit @payments, @items[position], position)
  @items[position].was_on_trust = @items[position].is_on_trust()
  @items[position].status = :damaged
  proof damaged_arrival_keeps_books(old self, @items, @payments, position)
}

// Does what a sound arrival would have, and has the customer pay the deduction besides.
pub fn Chain.assess(edit self, position: Size, deduction: Amount) {
  require position < @items.size
  spec before = (old @items)[position]
  claim if before.status is not :damaged {
    fails :not_damaged
  } else if deduction > before.product.price {
    fails :over_price
  } else {
    succeeds and @items[position] == Item { ..before, status: :returned, deduction }
  }

  claim if fails { identical(self, old self) }
  claim every other, item in old @items { other == position or @items[other] == item }
  claim if succeeds and newest(old @items) == position and old @held is some(waiting) {
    @items.size == (old @items).size + 1
      and is_new(@items[@items.size - 1], waiting)
      and @held is none
  } else {
    @items.size == (old @items).size and @held == old @held
  }

  spec paid = paid_for_goods(old @items, old @payments)
  claim if succeeds {
    cut = cut_from_refunds(@items, @payments)
    charges_for_damage(@payments[(old @payments).size..], deduction, paid, cut, @items)
  }

  claim if succeeds {
    cut_from_refunds(@items, @payments) == 0 or spare(@items, @payments) == 0
  }

  if @items[position].status is not :damaged { fail Refusal.not_damaged }
  if deduction > @items[position].product.price { fail Refusal.over_price }
  take_back(edit @items, edit @held, position)

  // The deduction comes off the refund that full credit would bring, and only the rest is charged.
  full_refund = max(paid_for_goods_of(@items, @payments) - most_to_pay_of(@items), 0)
  @items[position].deduction = deduction
  if deduction > full_refund {
    @payments.push(Payment { position, kind: :damage_charge, amount: deduction - full_refund })
  }

  proof assessment_keeps_books(old self, @items, @payments, position, deduction, full_refund)
  square_up(edit @payments, @items, position)
}

// The charge is for the item's full price, which may free a refund that was waiting for it.
pub fn Chain.charge_if_overdue(edit self, position: Size, now: Moment) {
  require position < @items.size
  spec before = (old @items)[position]
  claim if before.status is :owed and before.due_at is some(due_at) and due_at <= now {
    only_status_changes(old @items, @items, position, :charged) and @held == old @held
  } else {
    identical(self, old self)
  }

  if not @items[position].is_overdue(now) { return }
  @items[position].status = :charged
  amount = @items[position].product.price
  @payments.push(Payment { position, kind: :overdue_charge, amount, is_settled: amount == 0 })
  proof overdue_charge_keeps_books(old self, @items, @payments, position)
  square_up(edit @payments, @items, position)
}

pub fn Chain.give_goodwill(edit self, amount: Gift, given_by: Int) {
  claim if goodwill(old @payments) + amount > 50 {
    fails :over_goodwill
  } else if amount > spare(old @items, old @payments) {
    fails :over_paid
  } else {
    succeeds
      and @payments == old @payments + [Payment { position: 0, kind: :goodwill, amount, given_by }]
  }

  claim if fails { identical(self, old self) }
  claim @items == old @items and @held == old @held

  // Every charge is worked out from this, so none is any larger for the gift.
  claim paid_for_goods(@items, @payments) == paid_for_goods(old @items, old @payments)

  if amount > max_goodwill - goodwill_of(@payments) { fail Refusal.over_goodwill }
  if amount > spare_of(@items, @payments) { fail Refusal.over_paid }
  @payments.push(Payment { position: 0, kind: :goodwill, amount, given_by })
}

// Records that billing has carried out the payment at `at`. A repeat changes nothing.
pub fn Chain.settle(edit self, at: Size) {
  require at < @payments.size
  claim if (old @payments)[at].is_dropped {
    fails :dropped
  } else {
    fails
      == ((old @payments)[at].is_pending()
        and (old @payments)[..at].any(earlier => earlier.is_pending()))
  }

  claim @payments.size == (old @payments).size and every other, was in old @payments {
    @payments[other]
      == if succeeds and other == at { Payment { ..was, is_settled: true } } else { was }
  }

  claim @items == old @items and @held == old @held

  if @payments[at].is_dropped { fail Refusal.dropped }
  if @payments[at].is_settled { return }
  if @payments[..at].any(earlier => earlier.is_pending()) { fail Refusal.out_of_order }
  @payments[at].is_settled = true
  proof settling_in_order_is_covered(old self, @payments, at)
}

// Calls off the charge at `at` and its reversal, if billing has carried out neither. A repeat
// changes nothing.
pub fn Chain.drop(edit self, at: Size) {
  require at < @payments.size
  spec before = old @payments
  claim if before[at].is_pending()
      and before.find_where(payment => payment.is_pending() and payment.reverses(before[at]))
        is some(reversal) {
    succeeds and @payments.size == before.size and every other, was in before {
      @payments[other]
        == if other == at or other == reversal { Payment { ..was, is_dropped: true } } else { was }
    }
  } else {
    @payments == before and succeeds == (before[at].is_dropped and not before[at].kind.is_payout)
  }

  // Neither the customer nor the shop gains by it.
  claim net_paid(@payments) == net_paid(before) and net_settled(@payments) == net_settled(before)
  claim @items == old @items and @held == old @held

  charge = @payments[at]
  if charge.is_dropped and not charge.kind.is_payout { return }
  if not charge.is_pending() { fail Refusal.not_droppable }
  partner = @payments.find_where(payment => payment.is_pending() and payment.reverses(charge))
    else fail Refusal.not_droppable

  @payments[at].is_dropped = true
  @payments[partner].is_dropped = true
  if not was_never_overdrawn(@payments) {
    panic("no refund relies on a charge that's then reversed")
  }
}

// ## Steps that the decisions share
// These take a chain's fields and not the chain, since its claims don't hold partway through.

// Clears the held replacement to ship, if there is one.
fn ship_held(edit items: List<Item>, edit held: Product?) {
  if held.take() is some(replacement) { items.push(Item { product: replacement }) }
}

// A replacement that's held for this item ships whatever the limit, since it's no longer early.
fn take_back(edit items: List<Item>, edit held: Product?, position: Size) {
  if newest(items) == position { ship_held(edit items, edit held) }
  items[position].status = :returned
}

fn reverse_if_charged(edit payments: List<Payment>, item: Item, position: Size) {
  if item.status is not :charged { return }
  amount = item.product.price
  payments.push(Payment { position, kind: :overdue_reversal, amount, is_settled: amount == 0 })
}

fn reverse_extra_charge(edit payments: List<Payment>, replacement: Size) {
  amount = net_extra_of(replacement, payments)
  if amount <= 0 { return }
  payments.push(Payment { position: replacement, kind: :extra_reversal, amount, replacement })
}

// Moves as little money as it can. What was paid is carried along the chain, and any surplus stays
// with the shop for as long as it covers goods that are still owed. After goodwill, the chain may
// not be able to spare all of the rest.
fn square_up(edit payments: List<Payment>, items: [Item], position: Size) {
  // The customer has then paid enough, and has been refunded all that the chain can spare.
  claim 0 <= least_to_pay(items) <= paid_for_goods(items, payments)
  claim cut_from_refunds(items, payments) == 0 or spare(items, payments) <= 0
  claim net_paid(payments) - deducted(items)
    <= max(most_to_pay(items), reversible(items, old payments))

  // A refund never overdraws the chain.
  claim if spare(items, old payments) >= 0 { spare(items, payments) >= 0 }
  claim if (every count in 0..=(old payments).size { net_paid((old payments)[..count]) >= 0 })
      and reversible(items, old payments) >= 0 {
    every count in 0..=payments.size { net_paid(payments[..count]) >= 0 }
  }

  // It gives no goodwill, settles nothing and leaves overdue payments alone.
  claim goodwill(payments) == goodwill(old payments)
  claim net_settled(payments) == net_settled(old payments)
  claim every at, item in items {
    overdue_payments_fit(item.status, at, payments)
      == overdue_payments_fit(item.status, at, old payments)
  }

  // An extra charge is put down to the last item, so that canceling that can give it back.
  claim every at in 0..items.size {
    net_extra(at, payments)
      == net_extra(at, old payments)
        + if at == items.size - 1 {
          max(least_to_pay(items) - paid_for_goods(items, old payments), 0)
        } else {
          0
        }
  }

  claim every at, item in items {
    if could_be_canceled(at, items, old payments)
        and extra_fits(item, net_extra(at, old payments)) {
      could_be_canceled(at, items, payments)
    }
  }

  claim if position < items.size
      and every payment in old payments { fits_its_item(payment, items) } {
    every payment in payments { fits_its_item(payment, items) }
  }

  // It completes any decision that has left the chain ready for it.
  claim every before: [Item] {
    if is_ready_to_square_up(before, items, old payments, position) {
      every at in (old payments).size..payments.size { is_called_for(at, payments, before, items) }
    }
  }

  claim every before: [Item] {
    if is_ready_to_square_up(before, items, old payments, position) {
      books_fit(items, payments)
        and outlay(items, payments)
          <= max(outlay(items, old payments), items[items.size - 1].product.price)
    }
  }

  proof unsent_price_is_within_goods(items)
  credit = paid_for_goods_of(items, payments)
  shortfall = least_to_pay_of(items) - credit
  surplus = credit - most_to_pay_of(items)
  if shortfall > 0 {
    payments.push(Payment {
      position,
      kind: :extra_charge,
      amount: shortfall,
      replacement: items.size - 1,
    })
  } else if surplus > 0 {
    amount = min(surplus, spare_of(items, payments))
    if amount > 0 { payments.push(Payment { position, kind: :refund, amount }) }
  }
}

// ## Questions about items and payments

// The position of the last item that hasn't been canceled.
fn newest(items: [Item]) -> Size? { items.find_last_where(item => item.status is not :canceled) }

fn Item.is_in_warehouse(self) -> Bool { @status is :kept and not @is_dispatched }

fn Payment.is_pending(self) -> Bool { not @is_settled and not @is_dropped }

fn Payment.reverses(self, charge: Payment) -> Bool {
  @amount == charge.amount and match (charge.kind, @kind) {
    (:overdue_charge, :overdue_reversal) => @position == charge.position
    (:extra_charge, :extra_reversal) => @replacement == charge.replacement
    else => false
  }
}

fn Item.is_on_trust(self) -> Bool {
  @status is :owed | :charged or (@status is :damaged and @was_on_trust)
}

// Whether the replacement at `position` has to wait for this payment to be collected.
fn Payment.holds_up(self, position: Size) -> Bool {
  not @is_settled
    and (@kind is :damage_charge or (@kind is :extra_charge and @replacement == position))
}

// The position of the item's replacement, if that's still in the warehouse.
fn unsent_replacement(items: [Item], position: Size) -> Size? {
  last = try newest(items)
  if items[last].is_in_warehouse() and newest(items[..last]) == position { last } else { none }
}

fn Item.is_open(self) -> Bool { @status is :awaited | :owed | :charged }

fn Item.is_overdue(self, now: Moment) -> Bool {
  @status is :owed and @due_at is some(due_at) and now >= due_at
}
