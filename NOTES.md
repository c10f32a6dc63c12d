# Notes

## Open questions
- **Should a sender also be doubted when the slip's item is back, but its twin is open?** Ann's first shirt can
  settle the item on her second one's slip. If the second is then scanned as from Bo, who is returning that SKU,
  the sender decides, so Bo is credited and Ann can be charged. As built, only an open item's slip raises a doubt.
- **Should a cancel wait for a parcel that may be its item?** If a shirt's SKU is mistyped, or it has no slip and
  settles a twin, canceling its exchange leaves it `kept`. An arrival ends up `unmatched`, and the refund comes
  only once an agent authorizes a return and matches that to it.

## What must always hold
1. A customer is never refunded more along a chain than they paid into it. That also holds counting
   only what billing has really carried out. Goodwill counts as refunded.
2. A customer has paid for all that they keep, and never for more than the goods that they have or
   have coming from the warehouse. That leaves deductions aside, and counts a `damaged` item like an owed one.
   Goods still count as paid for after goodwill.
3. An overdue item is charged once, and never before it's due or before its replacement has been
   dispatched. Its late arrival reverses that charge.
4. No replacement ships early if that would put the customer's unreturned goods over the shop's limit.
5. One arrival settles at most one item, and no item is settled twice.
6. Only support agents authorize exchanges, assess damage and give goodwill, and only warehouse staff
   record arrivals. An admin may do all four.
7. A charge is dropped only together with its reversal, and never once it's settled.
8. No replacement is dispatched with its extra charge or any damage charge in its chain uncollected, or
   with its exchange canceled, even when requests race.
9. A deduction is taken once, and is never more than the item's price. Where no refund is cut for goodwill,
   it costs the customer exactly its amount, and is never given back.
10. Until it's assessed, a damaged item frees no `refund`, no held replacement and no room under the limit.
11. A chain never gets more than 50.00 of goodwill, even when requests race.
12. Goodwill never brings a charge, or makes a later one larger.
13. No item is charged as overdue while an unmatched arrival bears the slip of any of that customer's
    items with the same SKU.
14. A parcel never settles the item of someone who is neither its sender nor its slip's customer, unless an
    agent names them.

## Other rules
**Money**
- There's one currency, with two decimal places. An exchange with no price is an even swap.
- When a replacement ships, the customer is charged whatever the chain's payments don't already cover.
- A refund is kept back for as long as it covers goods that are still owed or `damaged` in that chain.
- An overdue item is charged at its full price, which may free a refund that was waiting for it.
- An item that arrives after its deadline, but before it has been charged, isn't charged.
- There's no time limit on reversing an overdue charge.
- Billing is never asked to settle a purchase, or a payment of 0.00. Those count as settled.
- A chain's payments are settled in order, so later ones wait behind a charge that's declined. Once that
  has been reversed, billing may either settle it or drop it, and may drop it out of turn.
- A dropped charge and its reversal aren't offered again, hold up nothing, and count in neither `paid_in`
  nor `refunded`. A drop names the charge, and never the reversal. Repeating it changes nothing.

**Shipping**
- An item counts toward the limit from when its replacement is cleared to ship. Its deadline runs from
  when that's dispatched, under the policy at that time, and a new policy doesn't move it.
- The limit is a value, and not a number of items. It's the same for every customer, and applies to a
  first exchange too. A charged item counts toward it until it comes back.
- Reaching the limit exactly is allowed. Lowering it recalls nothing that has been cleared to ship.
- An item whose replacement is held, or that's being returned for a refund, has no deadline and doesn't
  count toward the limit. It's listed with what the customer owes.
- A held replacement ships when its original arrives sound or is assessed, or when another arrival, an
  assessment, a cancel or a higher limit makes room. Among those held, the oldest that fits goes first.
- A replacement with an extra charge isn't on the warehouse's list until that charge is settled, and
  dispatching it is refused as `unpaid`. Its original counts toward the limit meanwhile.
- The same goes for every replacement in a chain while that has an unsettled damage charge.
- A replacement can't be exchanged or returned until it has been dispatched.

**Canceling**
- An exchange can be canceled until its replacement is dispatched, unless its original is `charged`.
  Canceling a `damaged` item is refused as `not_assessed`.
- A replacement that had been cleared stays in its chain as `canceled`. It's on no work list, and can
  never be dispatched, exchanged, returned or matched to an arrival.
- Any extra charge for it is given back whole by an `extra_reversal`, and after that comes any refund.
- An `owed` original is `kept` again, which is the only way that an owed item goes back a step. A
  `returned` one stays so, as if it had been sent back for a refund.

**Matching**
- An arrival belongs to its sender if the warehouse names one, and otherwise to its slip's customer.
  It's matched only to an open item of theirs with the same SKU.
- If the slip's own item is open and has the scanned SKU, but the sender is someone else, the arrival is
  `unmatched`. It holds off charges like any other, so both the sender's and the slip's customer's.
- The slip's own item is chosen if it fits, and always while its replacement is in the warehouse. But if it's
  `owed` and has a deadline, another `owed` one of the same price that's due sooner is chosen instead.
- If it doesn't fit, as when it's already back, `owed` items come first, then `charged`, then `awaited`, each by
  deadline and then by age. An item with no deadline yet counts as due last.
- So with two of one SKU open, one that's sent under the slip of a twin that's `charged`, or has no deadline,
  settles the twin, and one parcel that's scanned twice under different keys settles both.
- A slip's case and surrounding spaces are ignored. SKUs and customers' ids have to match exactly.
- An unmatched arrival isn't tried again. An agent may match it to any open item, of any SKU, even
  after it has been dismissed. A match can't be undone.
- A match by hand is `wrong_customer` if it names a `customer` who isn't the item's, or names none and the item
  is neither the sender's nor the slip's customer's. That comes after `already_matched` and any 404, and before
  `not_awaited`. A `customer` that couldn't be anyone's id is a 400.
- An `owed` item isn't charged while an `unmatched` arrival has its SKU and belongs to its customer, or bears
  the slip of any item with its customer and SKU, whatever that one's status. One arrival holds off every
  such item. Their deadlines don't move, and they still count toward the limit. Once the last such arrival
  is dismissed or matched elsewhere, one that's overdue is charged. A charge that was already made stands.
- An arrival holds off a charge until an agent deals with it, even if it's a second scan or an empty box.
- Both lists of what's owed show the oldest such arrival as `unmatched_arrival_id`. They leave it out for
  an `awaited` or a `charged` item.

**Damage**
- An arrival's `damage` note doesn't affect which item is matched. That item becomes `damaged`, whether
  it's matched at once or by hand. One that's matched to any other arrival gets full credit.
- A `damaged` item is back. It's on neither list of what's owed, can't be matched again, gets no new
  deadline and is never charged as overdue. An overdue charge is reversed whole when it arrives.
- It counts toward the limit if it did before it arrived. A replacement that's held for it stays held,
  whatever room there is, and one that's already cleared may still be dispatched.
- Items wait to be assessed in the order that their arrivals were recorded, and not that they were matched.
- An assessment deducts from 0.00 to the item's price, leaves it `returned`, and is final. A deduction
  that's missing, negative, finer than a cent or too large to read as money is a 400, whatever the item.
  After that, an item that isn't `damaged` is `not_damaged`, and a deduction above its price `over_price`.
- The deduction comes off the refund that full credit would bring at that moment. The rest of it is a
  `damage_charge`, which comes ahead of any extra charge and can't be dropped. Neither is made for 0.00.
- From then on, where no refund is cut, the chain's payments are those that full credit would have led to, and
  no later return or cancel gives the deduction back. It never helps to pay for a later replacement.
- A damage charge that's declined stays until billing settles it, and its chain waits for that.
- A refund that an overdue charge freed stands if the item then arrives damaged.

**Goodwill**
- It may be given more than once, whatever the items' status, and changes no item, deadline, deduction or
  held replacement. It's settled in its chain's order and can't be dropped. No dispatch waits for it,
  though a charge that's behind it does.
- Rule 1 wins over it. So 15.00 is refused on a 10.00 item, as is any amount after a full refund, and whoever is
  given 15.00 on a 100.00 coat, and returns it, is refunded 85.00.
- An amount that's missing, zero, negative, finer than a cent or too large to read as money is a 400. After
  that, one that takes the chain past 50.00 is `over_goodwill`, and one that it can't spare `over_paid`.
- A chain can spare its `paid_in` less its `refunded`, leaving out any charge that may yet have to be
  reversed whole: a `charged` item's overdue charge, and the extra charge for a replacement in the warehouse.
- Later charges and refunds are worked out with the goodwill left aside, and so is what a deduction comes
  off. Only then is a refund cut to what the chain can spare. None is made for 0.00.
- What's cut from a refund is still carried along the chain, so it goes toward a later replacement or deduction.
  A deduction also leaves the chain more to spare, so less may be cut than with full credit. It then costs the
  customer less than its amount, or nothing, and a damage charge can come back in a later refund.

**Accounts**
- Accounts can't be listed or closed. Access is ended by replacing a token.

**Sizes**
- An order line is recorded once, so each unit of a larger quantity needs its own `order_line`.
- A chain has up to 200 items, counting canceled replacements. So an item in a full chain can be
  returned afresh, but not exchanged.
- A price is up to 10,000,000, the limit up to 1,000,000,000, and the time to return an item 1 to 3,650 days.
- A customer's id is up to 100 ASCII letters, digits, `-` or `_`. A SKU is up to 100 bytes, and an order
  line, a payment reference, a scanned slip or a note of damage up to 200.
