# Exchanges sent in advance

This is an HTTP service for a retailer that ships replacements before the originals come back. A shopper
might swap a jacket for a larger one, and swap that for another color, before mailing either back. The service
keeps track of what each customer still owes, matches each parcel at the warehouse to one of those items, and
decides what to charge or refund. An item that misses its deadline is charged for, and that's reversed if it
turns up later. No replacement ships early if that would put its customer over the shop's limit.

The service moves no money and no parcels itself. Support agents authorize the exchanges, and billing and the
warehouse each work from a list that it keeps for them. Its data is in Postgres.

## Try it

You need Stet, Postgres 14 or later, and curl 7.82 or later. From the project's folder, build the server and start
it on a new, empty database:

    stet build
    export ADMIN_TOKEN=$(openssl rand -hex 16)
    DATA=$(mktemp -d) kit/bin/with-database tmp/main &
    until curl -sf 127.0.0.1:8080/healthz; do sleep 1; done
    api() { curl -s -w '\n' "127.0.0.1:8080$@" -H "Authorization: Bearer $ADMIN_TOKEN"; }

Ann buys a jacket for 100.00, which becomes item 1. She swaps it for a larger one, item 2, and the warehouse sends that:

    api /purchases --json '{"customer":"ann","order_line":"1001/1","payment_reference":"pay_7","sku":"jacket-m","price":100}'
    api /items/1/exchange --json '{"sku":"jacket-l"}'
    api /items/2/dispatch -X POST

She then swaps that for a red one at 120.00. Billing collects the difference, and the warehouse can then send it:

    api /items/2/exchange --json '{"sku":"jacket-l-red","price":120}'
    api /payments/due           # payment 2, an extra_charge of 20.00
    api /payments/2/settle -X POST
    api /shipments              # item 3, jacket-l-red
    api /items/3/dispatch -X POST

The first jacket comes back with her name on it but no return slip, which leaves her owing the second:

    api /arrivals --json '{"sku":"jacket-m","sender":"ann"}' -H 'Idempotency-Key: scan-1'    # matched to item 1
    api /customers/ann/owed     # jacket-l, worth 100.00 and due in 30 days
    kill $!                     # stops the server

To use a database of your own, set `DATABASE_URL`. Several copies of the server can share one. `HOST` and `PORT`
say where to listen, and `HOSTS` lists the names that the server answers to. To upgrade, stop the older copies first.

## Chains, items and payments

A *chain* is one purchased item, the replacements that followed it, and the payments for them all. A replacement
is first *cleared* to ship, and later *dispatched* by the warehouse. One that would pass the limit is `held`
until there's room or its original is back.

| An item that's | Is |
|-|-|
| `kept` | the customer's to keep |
| `awaited` | expected back, with nothing sent in its place |
| `owed` | expected back, and its replacement was cleared early |
| `charged` | overdue, and has been charged for |
| `damaged` | back, but waiting for an agent to assess it |
| `returned` | back, and credited |
| `canceled` | a replacement that was called off |

An item is *open* while it's `awaited`, `owed` or `charged`. The customer pays a `purchase`, an `extra_charge`, an
`overdue_charge` or a `damage_charge`. They're paid a `refund`, an `extra_reversal`, an `overdue_reversal` or
`goodwill`. Billing should give its payment provider a payment's `id` as an idempotency key, but see the warning
about backups below. [NOTES.md](NOTES.md) has the finer rules.

## Routes

Every account may read, and an admin may also do what any other role does. `?` marks an optional field.

| Route | Role | What it does |
|-|-|-|
| `POST /accounts` `{name, role}` | admin | Adds an `agent`, `warehouse`, `billing` or `admin` account |
| `POST /accounts/:id/token` | admin | Issues its bearer token, and ends the last one. Refused for account 1, whose token is `ADMIN_TOKEN` |
| `GET /policy` | | Shows the terms, which start at 500.00 and 30 days |
| `PUT /policy` `{unreturned_limit, return_days}` | admin | Changes them |
| `POST /purchases` `{customer, order_line, payment_reference, sku, price}` | agent | Begins a chain, for one unit |
| `POST /items/:id/exchange` `{sku, price?}` | agent | Ships a replacement early, or shows it as `held`. With no price, it's an even swap |
| `POST /items/:id/return` | agent | Expects the item back for a refund |
| `POST /items/:id/cancel` | agent | Calls off a return, or an exchange whose replacement hasn't been dispatched |
| `GET /chains/:id` | | Shows a chain's items, their return slips and its payments, each with its `id` and `is_settled` |
| `GET /customers/:customer/chains` | | Lists a customer's chains |
| `GET /customers/:customer/owed` | | Lists what they owe, with the total that counts toward the limit |
| `GET /owed?sku=` | | Lists what everyone owes, by customer. In both lists, `unmatched_arrival_id` is an arrival that's holding off an item's charge |
| `GET /shipments` | | Lists the replacements to send, each once its extra charge and any damage charge in its chain are settled |
| `POST /items/:id/dispatch` | warehouse | Takes one off that list, and starts its original's deadline |
| `POST /arrivals` `{sku, slip?, sender?, damage?}` | warehouse | Records one item that turned up, with a note of any damage, and tries to match it |
| `GET /arrivals?status=` | | Lists arrivals: `matched`, `unmatched` or `dismissed` |
| `POST /arrivals/:id/match` `{item_id, customer?}` | agent | Matches one by hand. If the item is neither the sender's nor the slip's customer's, `customer` has to say whose it is |
| `POST /arrivals/:id/dismiss` | agent | Sets one aside |
| `GET /assessments` | | Lists the `damaged` items, oldest arrival first, each with its `arrival_id` and `damage` |
| `POST /items/:id/assess` `{deduction}` | agent | Credits one with its price less the deduction. It then shows its `deduction` and `assessed_by` |
| `POST /chains/:id/goodwill` `{amount}` | agent | Gives a little money back, up to 50.00 in a chain, and never more than is left of what was paid in. The payment shows its `given_by` |
| `GET /payments/due` | | Lists the next payment to carry out in each chain. `is_reversed` marks a charge that may be dropped |
| `POST /payments/:id/settle` | billing | Records that it was carried out |
| `POST /payments/:id/drop` | billing | Calls off an unsettled charge along with its reversal. The chain shows both as `is_dropped` |
| `GET /healthz` | | Says whether the server is up, without asking the database. It needs no token |

Lists take `limit`, and `after` with the last page's `next`. A write that's repeated within a day
under the same `Idempotency-Key` header isn't done again, apart from issuing a token, and
`POST /arrivals` requires one. A refusal is a 409 with a `code`.

## Limits to know about

**A recorded purchase can't be corrected.** No route changes or removes one, and sending its order line again
is a 409 `already_recorded`. So check the customer and the price before you send them.

**A restore from a backup gives payment ids out again.** A new payment can then have the id of one that was
made after the backup. If billing uses the ids as idempotency keys, its provider may take the new payment for a
repeat, and not carry it out. So after a restore, have billing put a new prefix on the keys of new payments.

**Only an open item's slip casts doubt on a sender.** If a parcel has an open item's slip and SKU, but someone
else as its sender, it's left `unmatched` for an agent. Otherwise the sender decides. Say that Ann's first shirt has
settled the item on her second one's slip. If the second is then scanned as from Bo, who is returning the same shirt,
Bo is credited and Ann can be charged.

**A cancel waits for no parcel.** If a parcel's SKU was mistyped, or it had no slip and settled an identical item,
the service doesn't know that its own item is back. Canceling that item's exchange then leaves it `kept`, with no
refund. To get the refund made, an agent does this:

1. Authorize a return of the item, with `POST /items/:id/return`. Until then, a match is a 409 `not_awaited`.
2. Find the arrival in `GET /arrivals?status=unmatched`. If the parcel settled an identical item, it's that
   item's own parcel that ends up there.
3. Match it to the item, with `POST /arrivals/:id/match`. The item is then `returned`, and the refund is made.

**Identical items can be mistaken for each other.** A parcel with the slip and SKU of an item that's `charged`, or
whose replacement is still in the warehouse, settles that item. If it really held the customer's other one, that
stays owed, and can be charged as overdue. And one parcel that's scanned twice, under different keys, settles both.

## What's proved, and what's only tested

**Stet proves these of every decision about a chain,** whatever its history. The exact claims are in src/chain.stet.

- A chain never pays out more than was paid into it, even counting only what billing has carried out. When billing
  drops a charge, this is checked on every call.
- A customer is charged for all that they keep. Deductions aside, they're never out of pocket for more than they
  have or have coming. An extra charge is for just what earlier payments don't cover.
- An overdue item is charged at most once, for its price, and not before its deadline. That deadline starts when its
  replacement is dispatched, and the charge is reversed exactly when the item comes back.
- A replacement ships early only within the limit. It's dispatched once, and never after it's canceled or while its
  extra charge, or a damage charge in its chain, is unsettled. Canceling it gives that extra charge back whole.
- A damaged item frees no `refund`, no held replacement and no room until it's assessed. That happens once, and
  costs the customer just the deduction, unless a refund is cut for goodwill.
- A chain gets at most 50.00 of goodwill. A refund is cut for that only if the chain has no more to spare.
- Payments are settled in order. Nothing else about one ever changes, except that an unsettled charge can be dropped
  together with a reversal of the same amount.

It also proves that a scan is matched only to an open item with its SKU, of the customer that it belongs to, and in
the order that NOTES.md gives. When a chain is saved, each change to it is passed on to be written. And only an agent
or an admin can authorize an exchange or a return, assess damage or give goodwill.

The proofs take on trust what a decision is handed, such as the stored chain, the amounts, the time, the limit and what
the customer owes in other chains. Nothing proves that the item that's matched is the one that was really sent.

**Postgres checks the main rules again at each write,** whichever route or job makes it. For example, it refuses an
early shipment that takes a customer's chains together over the limit, and a second arrival for one item. Those checks
aren't proved. They're listed in src/database.stet and src/database/tables.sql. The server also checks a chain's
rows against its claims whenever it loads them for a change.

**Everything else is only tested.** That includes:

- the code that loads and saves chains, finds an arrival's slip and candidates, and makes the lists
- the jobs that charge overdue items and ship held replacements, and holding off a charge for an unmatched arrival
- whose item an agent may match by hand, finding a token's role, which role the other routes ask for, and recording who acted
- that goodwill makes no later charge larger, and that a charge is dropped with its own reversal
- what happens in races, retries, crashes and upgrades.

The tests play scenes against the real server, compare long random runs with a plain model of the shop, race two
servers on one database, and try the longest chains and large backlogs. To run the proofs and the tests, which
need Python 3 and `psql` too:

    stet prove
    stet test --scripts
