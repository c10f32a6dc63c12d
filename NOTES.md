# Notes

## What must always hold
1. A customer is never refunded more along a chain than they paid into it, even counting only what
   billing has really carried out. Goodwill counts as refunded.
2. A customer has paid for all that they keep, and never for more than the goods that they have or
   have coming from the warehouse. That leaves deductions aside, and counts a `damaged` item like an
   owed one. Goods still count as paid for after goodwill.
3. An overdue item is charged once, and never before it's due or before its replacement has been
   dispatched. Its late arrival reverses that whole charge, however late or damaged it is.
4. No replacement ships early if that would put the customer's unreturned goods over the shop's limit.
5. One arrival settles at most one item, and no item is settled twice.
6. Only support agents authorize exchanges, assess damage and give goodwill, and only warehouse staff
   record arrivals. An admin may do all four.
7. A charge is dropped only together with its reversal, and never once it's settled.
8. No replacement is dispatched with its exchange canceled, even when requests race. Nor is one while its
   extra charge, or any damage charge in its chain, is unsettled. Such a dispatch is refused as `unpaid`.
9. A deduction is taken once, and is never more than the item's price. Unless a refund is cut for
   goodwill, it costs the customer exactly its amount, is never given back and helps to pay for nothing.
10. Until it's assessed, a damaged item frees no `refund`, no held replacement and no room under the limit.
11. A chain never gets more than 50.00 of goodwill, even when requests race.
12. Goodwill never brings a charge, or makes a later one larger.
13. No item is charged as overdue while an `unmatched` arrival could be it. That's an arrival that has
    its SKU and belongs to its customer, or that bears the slip of any item with its customer and SKU,
    whatever that item's status.
14. A parcel settles only an item of its sender or of its slip's customer, unless an agent names the
    item's customer. A match by hand that breaks this, or that names someone else, is `wrong_customer`.

## Other rules
**Money**
- There's one currency, with two decimal places.
- When a replacement is cleared to ship, the customer is charged whatever the chain's payments don't
  already cover.
- A refund is kept back for as long as it covers goods that are still owed or `damaged` in that chain.
- An overdue item is charged at its full price, which may free a refund that was waiting for it. That
  refund stands when the item comes back, even damaged.
- An item that arrives after its deadline, but before it has been charged, isn't charged.
- Billing is never asked to settle a purchase, or a payment of 0.00. Those count as settled.
- A chain's payments are settled in order, so later ones wait behind a charge that's declined. Once that
  has been reversed, billing may either settle it or drop it, and may drop it out of turn. Nothing else
  can be dropped, so a chain waits until its damage charge or goodwill is settled.
- A dropped charge and its reversal aren't offered again, hold up nothing, and count in neither `paid_in`
  nor `refunded`. A drop names the charge, and never the reversal. Repeating it changes nothing.

**Shipping**
- The limit is a value, and not a number of items. It's the same for every customer, and applies to a
  first exchange too. Reaching it exactly is allowed, and lowering it recalls nothing that has been cleared.
- An item counts toward the limit from when its replacement is cleared to ship, paid for or not, until
  it's `returned` or its exchange is canceled. That includes any time that it's `charged` or `damaged`.
- An item's deadline runs from when its replacement is dispatched, under the policy at that time, and
  never moves. An item that's already back gets none.
- An `awaited` item has no deadline and doesn't count toward the limit, but it's listed with what the
  customer owes.
- A held replacement ships when its original arrives sound or is assessed, whatever the limit. It also ships
  when another arrival, an assessment, a cancel or a higher limit makes room, and the oldest that fits goes first.
- A replacement can't be exchanged or returned until it has been dispatched.

**Canceling**
- The exchange of a `charged` item can't be canceled. That of a `damaged` one is refused as `not_assessed`.
- A replacement that had been cleared stays in its chain as `canceled`. It's on no work list, and can
  never be exchanged, returned or matched to an arrival.
- Any extra charge for it is given back whole by an `extra_reversal`, and after that comes any refund.
- An `owed` original is `kept` again, which is the only way that an owed item goes back a step. A
  `returned` one stays so, as if it had been sent back for a refund.

**Matching**
- An arrival belongs to its sender if the warehouse names one, and otherwise to its slip's customer. A
  scan is matched only to an open item of theirs with the same SKU.
- If the slip's own item fits, it's chosen. But if that's `owed` and has a deadline, another `owed` one of
  the same price that's due sooner is chosen instead.
- If it doesn't fit, as when it's already back, `owed` items come first, then `charged`, then `awaited`, each by
  deadline and then by age. An item with no deadline yet counts as due last.
- A slip's case and surrounding spaces are ignored. SKUs and customers' ids have to match exactly.
- An unmatched arrival isn't tried again. An agent may match it to an open item of any SKU, even
  after it has been dismissed. A match can't be undone.
- `wrong_customer` comes after `already_matched` and any 404, and before `not_awaited`. A `customer` that
  couldn't be anyone's id is a 400.
- One arrival holds off the charge of every `owed` item that it could be (rule 13), even if it's a second scan
  or an empty box. The lists of what's owed show the oldest such arrival, and only for an `owed` item. Once the
  last is dismissed or matched elsewhere, an overdue item is charged. A charge that was already made stands.

**Damage**
- Whichever item is matched to an arrival with a `damage` note becomes `damaged`, even in a match by hand.
  One that's matched to any other arrival gets full credit.
- A `damaged` item is on neither list of what's owed, and is never charged as overdue. A replacement that's
  held for it stays held whatever room there is, but one that's already cleared may be dispatched.
- An assessment leaves the item `returned`. A deduction that's missing, negative, finer than a cent or too large
  to read as money is a 400, whatever the item. After that, an item that isn't `damaged` is `not_damaged`, and a
  deduction above its price is `over_price`.
- The deduction comes off the refund that full credit would bring at that moment. The rest of it is a
  `damage_charge`, which comes ahead of any extra charge. Neither is made for 0.00.

**Goodwill**
- It may be given more than once, whatever the items' status. No dispatch waits for it, though a charge
  that's behind it does.
- An amount that's missing, zero, negative, finer than a cent or too large to read as money is a 400. After
  that, one that takes the chain past 50.00 is `over_goodwill`, and one that it can't spare is `over_paid`.
- A chain can spare its `paid_in` less its `refunded`, leaving out any charge that may yet have to be
  reversed whole: a `charged` item's overdue charge, and the extra charge for a replacement in the warehouse.
- Later payments and deductions are worked out with the goodwill left aside. Only then is a refund cut to what
  the chain can spare, and none is made for 0.00. So whoever is given 15.00 on a 100.00 coat, and returns it,
  is refunded 85.00. What's cut is still carried along the chain, and goes toward a later replacement or
  deduction. A deduction can then cost the customer less than its amount, or nothing, and a damage charge can
  come back in a later refund.

**Accounts**
- Accounts can't be listed or closed. Access is ended by replacing a token.

**Sizes**
- An order line is recorded once, so each unit of a larger quantity needs its own `order_line`.
- A chain has up to 200 items, counting canceled replacements. So an item in a full chain can be
  returned afresh, but not exchanged.
- A price is up to 10,000,000, the limit up to 1,000,000,000, and the time to return an item 1 to 3,650 days.
- A customer's id is up to 100 ASCII letters, digits, `-` or `_`. A SKU is up to 100 bytes, and an order
  line, a payment reference, a scanned slip or a note of damage up to 200.
