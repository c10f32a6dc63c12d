# Reviews
The three bugs below have since been fixed, and so have the second review's cases 2 and 3. The first review's
cases 1 to 4 are settled as built.

## 2027-01-08, of 4cac440

### Bug: a customer who sent back both of two identical items is charged for one
**Input.** Ann buys two `shirt-m` at 50.00, A and B, and swaps each evenly. A's replacement is dispatched
first, and then B's. She sends both back in time, each under its own slip, and the warehouse mistypes one SKU:

    POST /arrivals {"sku":"shirt-n","slip":"<A's slip>"}
    POST /arrivals {"sku":"shirt-m","slip":"<B's slip>"}

Then both deadlines pass, before an agent has dealt with the first arrival.

**Right answer.** No charge. Both shirts are in the warehouse, and this is the mistyped SKU that an unmatched
arrival is meant to hold off a charge for. There's none if B costs 51.00 instead.

**What it did.** The first arrival is `unmatched`, and A shows it as its `unmatched_arrival_id`. The second is
matched to A, though it bears B's slip. B stays `owed` with no `unmatched_arrival_id`, and at its deadline
gets an `overdue_charge` of 50.00. The same happens with the scans in the other order. An agent who then matches
the first arrival to the item on its slip gets a 409 `not_awaited`. Matching it to B does reverse the charge.

NOTES.md's rules for twins and for holding off a charge are each followed to the letter. It counts as a bug
because both are there to prevent this charge, and together they make it. To see the charge itself, I wrote
the dispatches in SQL with deadlines a few seconds off. The rest shows through the routes alone.

### For the owner to decide
I saw each of these, and NOTES.md allows each. The first four belong with its open question.
1. **A refund is cut even where far less has gone out than came in.** Give 50.00 on a 100.00 coat, swap it for
   a 10.00 vest, and let the coat fall overdue. The refund is 50.00, where it's 90.00 without goodwill, and the
   chain has `paid_in` 200.00 and `refunded` 100.00. The other 40.00 is kept in case the coat comes back, so
   a customer who keeps both gains just 10.00 from the gift.
2. **A full return takes goodwill back.** 15.00 on a 100.00 coat, and then a return, refunds 85.00. The ticket
   would have 100.00. Nothing in the chain says that the refund was cut, for an agent who's asked why.
3. **After goodwill, damage can cost nothing.** With 50.00 given on a 100.00 coat that's returned damaged,
   the refund is 50.00 whether 0.00 or 40.00 is deducted. A damage charge can come back too. Give 50.00 on 100.00
   boots, swap them evenly, collect 30.00 for damage, and take the replacement back: the refund is 80.00,
   and 50.00 with no deduction. NOTES.md also says that damage costs exactly the deduction, and that a later return
   never gives that back. Neither holds once a refund is cut.
4. **An apology for a late replacement can be refused.** Swap a 10.00 sock for a 200.00 coat, and collect the
   190.00. While the coat is in the warehouse, 20.00 of goodwill is `over_paid`. So is any amount after a full refund.
5. **Goodwill waits behind an uncollected charge.** If an overdue charge is declined and its item never comes back,
   goodwill that's given afterward is never offered to billing. The agent gets a 200 all the same.
6. **A stranger's slip pays the stranger.** Ann's hat comes with no `sender`, under the slip of Bo, who is
   returning the same SKU. Bo is refunded, Ann is charged as overdue, and the match can't be undone.

I also saw these, which the owner has already settled: a parcel that's scanned twice refunds two twins, one under an
`awaited` twin's slip leaves the `owed` one to be charged, and an unpaid damage charge of 5.00 holds up a refund of 100.00.

### Tried, with nothing wrong
- Every write as each role, as a stranger and with a bad token. A replaced token, and repeated and reused keys.
- Amounts at and past each edge, as strings and with exponents. NULs, half surrogates, unknown and doubled
  fields, and bad ids, filters and pages.
- About 39,000 random writes from 8 callers to two servers, over 1,784 chains, with deadlines falling meanwhile.
  There was no 5xx. At the end nobody was over the limit, nothing that fit was still held, and no overdue item was
  uncharged. Once everything was back, every chain's money added up.
- A server killed during 1,200 gifts, which were retried under their keys. Each was given once.
- 199 items of one chain falling overdue together, which were charged in about 2 s. With 60,000 open exchanges,
  each list's first page took under 20 ms.

I didn't try an upgrade from an older build.

## 2027-01-08, of cdceb26
This looked where the review above didn't: upgrades, a long history, losing the database, and twins that meet a cancel.
The code is the same, so that review's bug is still there.

### Bug: a customer who sent back two identical items gets neither a second replacement nor a refund
**Input.** Cy buys two `shirt-m` at 50.00, A and B, and swaps each evenly. A's replacement is dispatched, but B's is out of
stock. He sends both back in time, each under its own slip. An agent calls off B's exchange between the two parcels:

    POST /arrivals {"sku":"shirt-m","slip":"<B's slip>"}
    POST /items/<B>/cancel
    POST /arrivals {"sku":"shirt-m","slip":"<A's slip>"}

**Right answer.** Both shirts are `returned`, with a `refund` of 50.00. He paid for two and has one, and NOTES.md treats an original
that's back when its exchange is canceled as sent back for a refund. He does get that if the cancel comes last, or if B costs 51.00.

**What it did.** The first arrival is matched to A, so the cancel makes B `kept`, though it's in the warehouse. The second is
`unmatched`. There's no refund, and neither billing's list nor Cy's list of what's owed shows anything. Matching that arrival by hand
is a 409 `not_awaited`, for A and for B. He's only refunded if an agent thinks to authorize a return of B, and then to match A's parcel to it.

NOTES.md's rule for twins is followed to the letter. It counts as a bug because nobody made a mistake, and canceling was added so that
a customer in Cy's place gets his money back. Unlike the bug above, it takes no mistyped scan and no deadline.

### Bug: billing's list takes minutes to read after a rush of returns
**Input.** A shop has 500,000 chains and about a million payments, all settled. Postgres's statistics are taken then, while billing
is caught up. Next, 20,000 customers each buy a coat, have its return authorized and send it back, and billing reads
`GET /payments/due?limit=100` to its end. I loaded the history in SQL and ran `ANALYZE`. The rest went through the routes, on Postgres 15.

**Right answer.** About a second. The same 20,000 refunds were read in 0.8 s, by the same server, after another `ANALYZE`.

**What it did.** It took 154 s, and 0.7 s for the first page alone. The answers were right. The time grows with the square of the
backlog: 5,000 refunds took 7 s, and with 40,000 payments pending I gave up after 4 minutes, on page 132 of 200. Autovacuum was on, but didn't
step in, as under a tenth of the table had changed. The first page was as slow if 20 payments were pending when the statistics were
taken, and quick if 300 were.

`GET /shipments` slows down too. After 10,000 new swaps, half of them with an unpaid extra charge, its 5,000 rows took 16 s.
Later, after an `ANALYZE`, 13,000 took 0.3 s.

### For the owner to decide
I saw each of these, and no rule forbids it.
1. **After a restore from a backup, payment ids are given out again.** Payment 26 was Hal's goodwill of 5.00, and after a restore it was
   Ida's refund of 100.00. README.md has billing use that id as its provider's idempotency key, so her refund could be taken for a repeat.
2. **One wrong `item_id` in a match by hand pays a stranger, for good.** An arrival with Ann's slip and her as its `sender` was matched to
   Bo's television, the next item to be recorded, with a 200. Bo was refunded 5,000.00, and Ann was charged for her 20.00 hat.
3. **A mistyped `sender` outranks the right slip and SKU.** c1001's hat was scanned as from c1002, who was returning the same hat.
   c1002 was refunded, and c1001 was charged as overdue. The arrival is `matched`, so it holds off nothing and no agent is asked to look.
4. **A purchase can't be corrected.** Once it's recorded at 1,000.00 in place of 100.00, sending the right price is `already_recorded`,
   and no route changes or removes it.
5. **A late arrival with no slip can leave its charge standing.** Di is charged 200.00 for a coat, and has just swapped another of that SKU
   that cost 80.00. The first comes back with only her name on it. It settles the 80.00 one, which had no deadline yet.
6. **A new exchange can take the room that a higher limit made.** Flo's 300.00 swap was held, and the limit was raised by 300.00. A second
   swap of hers, sent straight afterward, shipped, and the first stayed held. With 8,000 held, the job took about a minute to reach them all.
7. **An upgrade keeps a wrong charge that the first build made.** c58823e could charge for an item whose replacement was still in the
   warehouse. After an upgrade, that charge is still pending, and a cancel is `already_shipped`. This only matters if that build was ever used.

### Tried, with nothing wrong
- Upgrading from c58823e, a250238, d3572c1 and f1f45b1, from each directly and through all four in turn, with 4,000 random steps on each
  build. There was no 5xx. At the end everything came back, both work lists were cleared, and all 3,159 chains' money added up.
- Cutting the database's connections eight times and then restarting it, while 3,000 items fell overdue and 1,500 of them arrived.
  Callers got 503s and retried under their keys. Each arrival was recorded once, and every charge, reversal and refund was right.
- With 500,000 chains, each write that I timed took 30 ms or less, and 20,000 items that fell overdue together were charged in about 2 minutes.
  The lists of what's owed, of arrivals and of damaged items stayed quick under a backlog. With 3,000 swaps held for one customer, two
  of eight arrivals took 3 s, which I didn't count.
- One idempotency key used by two warehouse accounts, which kept their scans apart.

To see overdue charges, I moved deadlines in a scratch database. The first bug needs none of that.
