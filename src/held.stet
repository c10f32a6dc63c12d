// Ships held replacements once there's room for them, after an arrival or a change of the limit.
import sql { Row }
import server/db { Tx }
import server/row
import ./access
import ./money { Price }
import ./policy
import ./store { ChainKey }

// The oldest goes first, but one that doesn't fit holds up none of the others.
pub fn release_for(edit tx: Tx, customer: Str) {
  limit = policy.current(edit tx).unreturned_limit
  var room = limit - store.unreturned_value(edit tx, customer)
  for waiting in queue_of(edit tx, customer) {
    // This only saves loading a chain. The chain itself decides.
    if waiting.original_price > room { continue }
    terms = store.terms_for(edit tx, waiting.key)
    store.update(edit tx, waiting.key, (edit chain) => chain.release(terms))
    room -= waiting.original_price
  }
}

data Waiting is Row { key: ChainKey, original_price: Price }

fn queue_of(edit tx: Tx, customer: Str) -> List<Waiting> {
  tx.all<Waiting>("""
    select item.chain_id, item.customer, item.price as original_price
    from {access.held_exchanges()} join {access.items()} on item.chain_id = held_exchange.chain_id
    where held_exchange.customer = {customer} and item.status = 'awaited'
    order by held_exchange.id
    """)
}

// A higher limit may affect every customer, so it marks the held exchanges and this job does the
// rest.
pub fn run_rechecks() { access.rechecks().when_due(recheck) }

fn recheck(_: Text, edit tx: Tx, id: Str) {
  exchanges = access.held_exchanges()
  customer = row.required(tx.one<Text>("select customer from {exchanges} where id = {id}::int8"))
  tx.execute("update {exchanges} set recheck_at = null where customer = {customer}")
  release_for(edit tx, customer)
}
