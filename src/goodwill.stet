// Agents give a customer a little money back, by way of apology.
import json { Json }
import server/db { Tx }
import server/http
import server/verbs { Verbs }
import ./access { Agent }
import ./chain
import ./money { Gift }
import ./purchases { ChainView }
import ./store

pub fn add_routes(edit router: http.Router<Text>) {
  router.change("POST /chains/:id/goodwill", give)
}

data Goodwill is Json { amount: Gift }

fn give(agent: Agent, edit tx: Tx, id: Int, given: Goodwill) -> ChainView {
  claim before chain.Chain.give_goodwill(_, amount, given_by) {
    amount == given.amount and given_by == agent.id
  }

  key = store.find_chain(edit tx, id)
  store.update(edit tx, key, (edit chain) => chain.give_goodwill(given.amount, agent.id))
  purchases.view(edit tx, id)
}
