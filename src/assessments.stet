// Agents decide what to deduct for each item that came back damaged.
import format
import json { Json }
import sql { Row }
import server/db { Page, Tx }
import server/http { SignedIn }
import server/verbs { Verbs }
import ./access { Agent, Paging }
import ./held
import ./money { Amount }
import ./purchases { ChainView, ItemView }
import ./store { StoredItem }

pub fn add_routes(edit router: http.Router<Text>) {
  router.read("GET /assessments", list)
  router.change("POST /items/:id/assess", assess)
}

data DamagedItem is Json, Row { item: format.Flat<ItemView>, arrival_id: Int, damage: Text? }

// This starts from the items. With a plain join, Postgres may go through every past arrival in
// order.
fn list(_: SignedIn<Text>, paging: Paging) -> Page<DamagedItem> {
  rows: sql.Rows<DamagedItem> = """
    select item.*, arrival.id as arrival_id, arrival.damage
    from {access.items()}, lateral (select * from {access.arrivals()} where item_id = item.id limit 1) arrival
    where item.status = 'damaged'
    """
  db.page<DamagedItem>(rows, "arrival_id", paging.page())
}

data Assessment is Json { deduction: Amount }

fn assess(agent: Agent, edit tx: Tx, id: Int, given: Assessment) -> ChainView {
  item = sign_off(edit tx, agent, id)
  store.update(edit tx, item.key, (edit chain) => chain.assess(item.position, given.deduction))
  held.release_for(edit tx, item.key.customer)
  purchases.view(edit tx, item.key.chain_id)
}

// Records who assessed the item. If its chain then refuses, this is rolled back too.
fn sign_off(edit tx: Tx, agent: Agent, id: Int) -> StoredItem {
  item = store.find_item(edit tx, id)
  tx.must_change("update {access.items()} set assessed_by = {agent.id} where id = {id}")
  item
}
