// Ships held replacements once there's room for them, after an arrival, an assessment, a cancel or
// a higher limit.
import sql { Row }
import server/db { Tx }
import ./access
import ./money { Price }
import ./policy
import ./store { ChainKey }

// The most that one transaction ships. The job does the rest, so that an arrival is never kept
// waiting.
const batch_size = 100

// The oldest goes first, but one that doesn't fit holds up none of the others.
pub fn release_for(edit tx: Tx, customer: Str) {
  limit = policy.current(edit tx).unreturned_limit
  var room = limit - store.unreturned_value(edit tx, customer), shipped = 0
  for waiting in queue_of(edit tx, customer) {
    // This only saves loading a chain. The chain itself decides.
    if waiting.original_price > room { continue }
    if shipped == batch_size { return recheck_later(edit tx, customer) }

    terms = store.terms_for(edit tx, waiting.key)
    store.update(edit tx, waiting.key, (edit chain) => chain.release(terms))
    room -= waiting.original_price
    shipped += 1
  }
}

data Waiting is Row { key: ChainKey, original_price: Price }

fn queue_of(edit tx: Tx, customer: Str) -> List<Waiting> {
  tx.all<Waiting>("""
    select item.chain_id, item.customer, item.price as original_price
    from {access.held_exchanges()} join {access.items()} on item.chain_id = held_exchange.chain_id
    where held_exchange.customer = {customer}
      and item.customer = {customer} and item.status = 'awaited'
    order by held_exchange.id
    """)
}

// ## The job
// It has a row for each customer, and not for each exchange, since the steps for one customer's
// exchanges would run side by side and deadlock.

fn recheck_later(edit tx: Tx, customer: Str) {
  tx.execute(
    "insert into {access.rechecks()} (customer) values ({customer}) on conflict (customer) do nothing"
  )
}

pub fn recheck_everyone(edit tx: Tx) {
  tx.execute("""
    insert into {access.rechecks()} (customer)
    select distinct customer from {access.held_exchanges()} on conflict (customer) do nothing
    """)
}

pub fn run_rechecks() { access.recheck_times().when_due(recheck) }

fn recheck(_: Text, edit tx: Tx, customer: Str) {
  tx.must_change("delete from {access.rechecks()} where customer = {customer}")
  release_for(edit tx, customer)
}
