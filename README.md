# Exchanges sent in advance

An HTTP service on Postgres for a retailer that ships replacements before the originals come back.
A *chain* is one purchased item, its replacements and their payments. The service matches what
arrives at the warehouse to what's owed, decides on charges and refunds, and lists what each customer
still owes. It moves no money and no parcels itself: billing and the warehouse each work from a list.

## Running it

    stet build
    export ADMIN_TOKEN=$(openssl rand -hex 16)
    kit/bin/with-database tmp/main &

That serves http://127.0.0.1:8080 on a development database, and needs Postgres 14 or later to be
installed. For a database of your own, set `DATABASE_URL`. Several copies can share one. `HOST` and
`PORT` say where to listen, and `HOSTS` lists the names that the server answers to. To upgrade, stop
the older copies first.

Once it's ready, Ann swaps a jacket twice, and the first comes back with no slip:

    api() { curl -s -w '\n' "127.0.0.1:8080$@" -H "Authorization: Bearer $ADMIN_TOKEN"; }
    api /purchases --json '{"customer":"ann","order_line":"1001/1","payment_reference":"pay_7","sku":"jacket-m","price":100}'
    api /items/1/exchange --json '{"sku":"jacket-l"}'
    api /items/2/dispatch -X POST
    api /items/2/exchange --json '{"sku":"jacket-l-red","price":120}'
    api /arrivals --json '{"sku":"jacket-m","sender":"ann"}' -H 'Idempotency-Key: scan-1'
    api /customers/ann/owed    # jacket-l, worth 100.00
    api /payments/due          # an extra charge of 20.00

## Routes

Every account may read. An admin may also do what any other role does. `?` marks an optional field.

| Route | Role | What it does |
|-|-|-|
| `POST /accounts` `{name, role}` | admin | Adds an `agent`, `warehouse`, `billing` or `admin` account |
| `POST /accounts/:id/token` | admin | Issues its bearer token, and ends the last one. Refused for account 1, whose token is `ADMIN_TOKEN` |
| `GET /policy` | | Shows the terms, which start at 500.00 and 30 days |
| `PUT /policy` `{unreturned_limit, return_days}` | admin | Changes them |
| `POST /purchases` `{customer, order_line, payment_reference, sku, price}` | agent | Begins a chain, for one unit |
| `POST /items/:id/exchange` `{sku, price?}` | agent | Ships a replacement early, or shows it as `held`. With no price, it's an even swap |
| `POST /items/:id/return` | agent | Expects the item back for a refund |
| `POST /items/:id/cancel` | agent | Calls off a return, or an exchange whose replacement hasn't been dispatched |
| `GET /chains/:id` | | Shows a chain's items, their return slips and its payments, each with its `id` and `is_settled` |
| `GET /customers/:customer/chains` | | Lists a customer's chains |
| `GET /customers/:customer/owed` | | Lists what they owe, with the total that counts toward the limit |
| `GET /owed?sku=` | | Lists what everyone owes, by customer. In both lists, `unmatched_arrival_id` is an arrival that's holding off an item's charge |
| `GET /shipments` | | Lists the replacements to send, each once its extra charge and any damage charge in its chain are settled |
| `POST /items/:id/dispatch` | warehouse | Takes one off that list, and starts its original's deadline |
| `POST /arrivals` `{sku, slip?, sender?, damage?}` | warehouse | Records one item that turned up, with a note of any damage, and tries to match it |
| `GET /arrivals?status=` | | Lists arrivals: `matched`, `unmatched` or `dismissed` |
| `POST /arrivals/:id/match` `{item_id, customer?}` | agent | Matches one by hand. If the item is neither the sender's nor the slip's customer's, `customer` has to say whose it is |
| `POST /arrivals/:id/dismiss` | agent | Sets one aside |
| `GET /assessments` | | Lists the `damaged` items, oldest arrival first, each with its `arrival_id` and `damage` |
| `POST /items/:id/assess` `{deduction}` | agent | Credits one with its price less the deduction. It then shows its `deduction` and `assessed_by` |
| `POST /chains/:id/goodwill` `{amount}` | agent | Gives a little money back, up to 50.00 in a chain, and never more than is left of what was paid in. The payment shows its `given_by` |
| `GET /payments/due` | | Lists the next payment to carry out in each chain. `is_reversed` marks a charge that may be dropped |
| `POST /payments/:id/settle` | billing | Records that it was carried out |
| `POST /payments/:id/drop` | billing | Calls off an unsettled charge along with its reversal. The chain shows both as `is_dropped` |
| `GET /healthz` | | Says whether the server is up, without asking the database. It needs no token |

An item is `kept`, `awaited` (expected back, with nothing sent in its place), `owed` (its replacement
shipped early), `charged` (overdue), `damaged` (back, but not yet assessed), `returned` or `canceled`
(a replacement that was called off).
A `purchase`, `extra_charge`, `overdue_charge` or `damage_charge` is paid by the customer, and a `refund`,
`extra_reversal`, `overdue_reversal` or `goodwill` is paid to them. Billing should give its payment
provider a payment's `id` as an idempotency key.

Lists take `limit`, and `after` with the last page's `next`. A write that's repeated within a day
under the same `Idempotency-Key` header isn't done again, apart from issuing a token, and
`POST /arrivals` requires one. A refusal is a 409 with a `code`. [NOTES.md](NOTES.md) has the finer rules.

## Limits to know about

**A recorded purchase can't be corrected.** No route changes or removes one, and sending its order line again
is a 409 `already_recorded`. So check the customer and the price before you send them.

**A restore from a backup gives payment ids out again.** A new payment can then have the id of one that was
made after the backup. If billing uses the ids as idempotency keys, its provider may take the new payment for a
repeat, and not carry it out. So after a restore, have billing put a new prefix on the keys of new payments.

**Only an open item's slip casts doubt on a sender.** An item is open while it's `awaited`, `owed` or `charged`.
If a parcel has an open item's slip and SKU, but someone else as its sender, it's left `unmatched` for an agent.
Once that item is back, the sender decides. So if Ann's first shirt has settled the item on her second one's slip,
and the second is scanned as from Bo, who is returning the same shirt, Bo is credited and Ann can be charged.

**A cancel waits for no parcel.** If a parcel's SKU was mistyped, or it had no slip and settled an identical item,
the service doesn't know that its own item is back. Canceling that item's exchange then leaves it `kept`, with no
refund. To get the refund made, an agent does this:

1. Authorize a return of the item, with `POST /items/:id/return`. Until then, a match is a 409 `not_awaited`.
2. Find the arrival in `GET /arrivals?status=unmatched`. If the parcel settled an identical item, it's that
   item's own parcel that ends up there.
3. Match it to the item, with `POST /arrivals/:id/match`. The item is then `returned`, and the refund is made.

**Identical items can be mistaken for each other.** A parcel with the slip and SKU of an item that's `charged`, or
whose replacement is still in the warehouse, settles that item. If it really held the customer's other one, that
stays owed, and can be charged as overdue. And one parcel that's scanned twice, under different keys, settles both.

## What's proved, and what isn't

**Proved of one chain's decisions,** in src/chain.stet. Here a replacement *ships* when it's cleared for the
warehouse to send. Unless a rule says otherwise, a payment counts from when it's decided, even if billing
hasn't carried it out, until it's dropped.

*Payments*
- At no point do a chain's refunds and goodwill exceed its purchase and charges, whether that counts all
  that's decided or only what billing has carried out. For a drop, the rule is checked on every call.
- Payments are settled in order, and nothing about one ever changes but its being settled or dropped.
- A charge is dropped only together with a reversal, which leaves the balance as it was, and never once
  it's settled. A dropped payment can't be settled. That it's the charge's own reversal is only tested.
- An item is charged as overdue at most once, for its price, and not before its deadline. That amount
  is reversed exactly when the item comes back. An item comes back at most once.

*Amounts.* These rules don't count goodwill as money paid back. Where it leads to a refund being cut, see below.
- Besides their deductions, a customer has been charged for all that they keep, and on balance never
  for more than they have or have coming from the warehouse. A damaged item counts like an owed one.
- An extra charge is made only when a replacement ships, for just what earlier payments don't cover.
  Apart from overdue charges and deductions, it brings what the customer has paid up to that replacement's
  price, and no higher.
- A refund gives back only what exceeds the goods that the customer has, including those still owed or damaged.
- A deduction costs the customer exactly that much more than full credit would. It comes off the refund
  first, and the rest is a damage charge, which comes ahead of any extra charge. It's never given back, and
  never helps to pay for a replacement.

*Goodwill*
- A chain never gets more than 50.00 of goodwill. Within that, it's given exactly when the chain can spare
  it, as NOTES.md defines that. It adds that one payment, which is never dropped, and changes nothing else.
- Charges and refunds are worked out with goodwill left aside. A refund is then cut only if the chain has no
  more to spare, and by no more than the goodwill in all. So a customer can get back less than the rules
  above say, and a deduction can end up costing them less than its amount, or nothing.
- That no later charge is larger than in the same chain without goodwill is only tested.

*Damage*
- Until it's assessed, a damaged item frees no refund, no held replacement and no room under the limit,
  though any overdue charge for it is reversed. It gets no new deadline, is never charged as overdue, and
  can't be canceled.
- It's assessed once, at any amount from 0.00 to its price, and nothing else deducts anything. A damage
  charge is never dropped.

*Shipping and canceling*
- An exchange ships early exactly when that keeps the customer within the limit, and so does a held
  one when it's tried again, unless its original is damaged.
- A replacement is dispatched once, and never while its extra charge or a damage charge in its chain is
  unsettled, or after it has been canceled. Only then does its original get a deadline, which never
  moves, so nobody is charged as overdue while their replacement is still in the warehouse.
- A held replacement ships when its original arrives sound or is assessed, whatever the limit.
- Only a kept item that has left the warehouse can be exchanged or returned. Authorizing a return moves
  no money, nor does canceling a return or a held exchange, and a refusal changes nothing.
- An owed or returned item's exchange can be canceled exactly while its replacement is in the warehouse.
  Any extra charge is then given back whole, before any refund. Nothing else takes an owed item back a step.

These proofs take on trust what a decision is handed: the chain as it was loaded, which item or payment is
meant, the prices and other amounts, the time, the deadline, the limit, what counts toward that in the
customer's other chains, and whether an arrival was damaged. Reading those is only tested.

**Proved of the code around them:**
- A scan is matched only to an open item with its SKU, which is its sender's or, if it has none, its slip's
  customer's. If the slip's item is open and has that SKU, nobody else's is matched. Apart from that, one is
  picked whenever there is one, in the order that NOTES.md sets out, and the slip's own if that fits and has no deadline.
  Finding the slip's item and the candidates is only tested, and so is `wrong_customer`. Nothing proves that
  it's the item that was really sent, so a customer can be charged for goods that are back.
- When a chain is saved, each change to it is passed on to be written, and no decision makes a change that
  can't be saved. That `store.update` compares the right two versions of the chain, and the SQL that writes
  the rows, are only tested.
- A route for agents, the warehouse or billing admits that role and admins, and nobody else. Every
  exchange, return and assessment is made for an agent or an admin. So is goodwill, for the amount that
  they sent. Finding a token's role, recording the right account as the giver, and which role each other
  route asks for, are only tested.

**Checked at run time, and not proved.** Whichever route or job sends it, Postgres refuses a write that:
- ships early and leaves the customer's saved chains, taken together, over the limit. For writes that
  overlap, this relies on their being serializable, as all of the server's are
- leaves an item `damaged` or `returned` without exactly one arrival matched to it, or matches one to any
  other item
- takes an item back by an arrival whose sender and slip aren't its customer's, unless that customer was named.
  This goes by whose the slip was found to be when the arrival was recorded
- takes an item back as sound when its arrival is damaged, or the other way round, or gives a damaged item a new
  deadline or changes whether it counts toward the limit
- makes a damaged item `returned` without a deduction and an assessor, changes either afterward, deducts
  more than its price, or makes a second damage charge for it
- marks an item `charged` before its deadline, moves a deadline, alters an item's SKU or price, or
  takes an item back a step from `charged`, `damaged`, `returned` or `canceled`, or from `owed` unless
  its replacement is canceled
- marks an item `charged` while an unmatched arrival has its customer and SKU, or bears the slip of an item
  that has. This goes by what was looked up for the arrival when it was recorded
- dispatches a replacement that's canceled, or whose extra charge or chain's damage charge is unsettled
- gives an owed item a deadline before its replacement is dispatched, or leaves it without one after
- pays out more than a chain's payments, goodwill included, counting all of them or just the settled ones,
  or charges or reverses one item twice
- gives a chain more than 50.00 of goodwill, or gives any in nobody's name
- alters or removes a payment, or makes a settled one unsettled
- drops a payment that's settled, drops a charge or its reversal without the other, or undoes a drop

Postgres doesn't tie an overdue payment to its item's status, or a chain's balance to its deductions or to
the charges that may yet be reversed. Those are checked whenever a chain is loaded for a change, along with
its shape and deadlines.

**Only tested,** besides what's named above: the jobs that find overdue items and held exchanges,
charging an item once no arrival holds that off, the order in which held ones ship, the lists, and what
happens in races, retries and crashes.
- src/drawn_run.tests sends runs of 120 and 800 drawn requests, one at a time, with restarts, missed
  deadlines and changes of policy. Every saved chain and work list has to equal a plain model's.
  At the end everything comes back and is assessed, and billing has to clear its list without any overdue charge.
- src/twins.tests has customers send back identical shirts under their own slips, in any order with dispatches
  and cancels, and with some SKUs mistyped. Nobody may be charged as overdue, or end up paying for more than they have.
- test/two_servers.py, which needs `psql`, races two real servers for a customer's limit, for overdue
  items, between a charge and its arrival or dismissal, to settle, drop, dispatch and cancel at once,
  between an assessment and another or a dispatch, and between goodwill and more of it or a refund.
- test/most_goodwill.py takes back a chain of 200 items that has been given 5,000 single cents.
- test/stale_statistics.py counts the rows that Postgres reads behind a backlog, with four kinds of statistics, for
  an exchange, an overdue charge and the work lists. It leaves out `GET /assessments`, which goes through all the
  damaged items for each page.
- slow/rush.py times billing's and the warehouse's lists after 20,000 refunds and 10,000 swaps, on 500,000 past
  chains and with no statistics taken since. It takes minutes, so run it by hand, after `stet build`:
  `PROGRAM=tmp/main PORT=8080 DATA=$(mktemp -d) kit/bin/with-database slow/rush.py`
