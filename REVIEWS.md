# Reviews

## 2027-01-08, of 4cac440

### Bug: a customer who sent back both of two identical items is charged for one
**Input.** Ann buys two `shirt-m` at 50.00, A and B, and swaps each evenly. A's replacement is dispatched
first, and then B's. She sends both back in time, each under its own slip, and the warehouse mistypes one SKU:

    POST /arrivals {"sku":"shirt-n","slip":"<A's slip>"}
    POST /arrivals {"sku":"shirt-m","slip":"<B's slip>"}

Then both deadlines pass, before an agent has dealt with the first arrival.

**Right answer.** No charge. Both shirts are in the warehouse, and this is the mistyped SKU that an unmatched
arrival is meant to hold off a charge for. There's none if B costs 51.00 instead.

**What it did.** The first arrival is `unmatched`, and A shows it as its `unmatched_arrival_id`. The second is
matched to A, though it bears B's slip. B stays `owed` with no `unmatched_arrival_id`, and at its deadline
gets an `overdue_charge` of 50.00. The same happens with the scans in the other order. An agent who then matches
the first arrival to the item on its slip gets a 409 `not_awaited`. Matching it to B does reverse the charge.

NOTES.md's rules for twins and for holding off a charge are each followed to the letter. It counts as a bug
because both are there to prevent this charge, and together they make it. To see the charge itself, I wrote
the dispatches in SQL with deadlines a few seconds off. The rest shows through the routes alone.

### For the owner to decide
I saw each of these, and NOTES.md allows each. The first four belong with its open question.
1. **A refund is cut even where far less has gone out than came in.** Give 50.00 on a 100.00 coat, swap it for
   a 10.00 vest, and let the coat fall overdue. The refund is 50.00, where it's 90.00 without goodwill, and the
   chain has `paid_in` 200.00 and `refunded` 100.00. The other 40.00 is kept in case the coat comes back, so
   a customer who keeps both gains just 10.00 from the gift.
2. **A full return takes goodwill back.** 15.00 on a 100.00 coat, and then a return, refunds 85.00. The ticket
   would have 100.00. Nothing in the chain says that the refund was cut, for an agent who's asked why.
3. **After goodwill, damage can cost nothing.** With 50.00 given on a 100.00 coat that's returned damaged,
   the refund is 50.00 whether 0.00 or 40.00 is deducted. A damage charge can come back too. Give 50.00 on 100.00
   boots, swap them evenly, collect 30.00 for damage, and take the replacement back: the refund is 80.00,
   and 50.00 with no deduction. NOTES.md also says that damage costs exactly the deduction, and that a later return
   never gives that back. Neither holds once a refund is cut.
4. **An apology for a late replacement can be refused.** Swap a 10.00 sock for a 200.00 coat, and collect the
   190.00. While the coat is in the warehouse, 20.00 of goodwill is `over_paid`. So is any amount after a full refund.
5. **Goodwill waits behind an uncollected charge.** If an overdue charge is declined and its item never comes back,
   goodwill that's given afterward is never offered to billing. The agent gets a 200 all the same.
6. **A stranger's slip pays the stranger.** Ann's hat comes with no `sender`, under the slip of Bo, who is
   returning the same SKU. Bo is refunded, Ann is charged as overdue, and the match can't be undone.

I also saw these, which the owner has already settled: a parcel that's scanned twice refunds two twins, one under an
`awaited` twin's slip leaves the `owed` one to be charged, and an unpaid damage charge of 5.00 holds up a refund of 100.00.

### Tried, with nothing wrong
- Every write as each role, as a stranger and with a bad token. A replaced token, and repeated and reused keys.
- Amounts at and past each edge, as strings and with exponents. NULs, half surrogates, unknown and doubled
  fields, and bad ids, filters and pages.
- About 39,000 random writes from 8 callers to two servers, over 1,784 chains, with deadlines falling meanwhile.
  There was no 5xx. At the end nobody was over the limit, nothing that fit was still held, and no overdue item was
  uncharged. Once everything was back, every chain's money added up.
- A server killed during 1,200 gifts, which were retried under their keys. Each was given once.
- 199 items of one chain falling overdue together, which were charged in about 2 s. With 60,000 open exchanges,
  each list's first page took under 20 ms.

I didn't try an upgrade from an older build.
