// Agents authorize exchanges and returns, and call them off.
import json { Json }
import server/db { Tx }
import server/http
import server/verbs { Verbs }
import ./access { Agent }
import ./chain { Product, Sku }
import ./held
import ./money { Price }
import ./purchases { ChainView }
import ./store { StoredItem }

pub fn add_routes(edit router: http.Router<Text>) {
  router.change("POST /items/:id/exchange", exchange)
  router.change("POST /items/:id/return", authorize_return)
  router.change("POST /items/:id/cancel", cancel)
}

// With no price, it's an even swap.
data Replacement is Json { sku: Sku, price: Price? }

fn exchange(agent: Agent, edit tx: Tx, id: Int, wanted: Replacement) -> ChainView {
  item = authorize(edit tx, agent, id)
  replacement = Product { sku: wanted.sku, price: wanted.price else item.price }
  terms = store.terms_for(edit tx, item.key)
  store.update(edit tx, item.key, (edit chain) => chain.exchange(item.position, replacement, terms))
  purchases.view(edit tx, item.key.chain_id)
}

fn authorize_return(agent: Agent, edit tx: Tx, id: Int) -> ChainView {
  item = authorize(edit tx, agent, id)
  store.update(edit tx, item.key, (edit chain) => chain.authorize_return(item.position))
  purchases.view(edit tx, item.key.chain_id)
}

fn cancel(_: Agent, edit tx: Tx, id: Int) -> ChainView {
  item = store.find_item(edit tx, id)
  store.update(edit tx, item.key, (edit chain) => chain.cancel(item.position))

  // One that's already back stays on record as an agent's return.
  tx.execute("update {access.items()} set authorized_by = null where id = {id} and status = 'kept'")
  held.release_for(edit tx, item.key.customer)
  purchases.view(edit tx, item.key.chain_id)
}

// Records who asked for the item back. If its chain then refuses, this is rolled back too.
fn authorize(edit tx: Tx, agent: Agent, id: Int) -> StoredItem {
  item = store.find_item(edit tx, id)
  tx.must_change("update {access.items()} set authorized_by = {agent.id} where id = {id}")
  item
}
