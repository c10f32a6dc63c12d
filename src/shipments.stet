// The replacements that are cleared to ship and paid for, which the warehouse has yet to dispatch.
import server/db { Page, Tx }
import server/http { SignedIn }
import server/verbs { Verbs }
import ./access { Paging, Warehouse }
import ./policy
import ./purchases { ItemView }
import ./store
import ./lists

pub fn add_routes(edit router: http.Router<Text>) {
  router.query("GET /shipments", list)
  router.change("POST /items/:id/dispatch", dispatch)
}

// `offset 0` has each item's own chain looked up. Without it, Postgres may make this a join, and go
// through every unpaid charge for each item.
fn list(_: SignedIn<Text>, edit tx: Tx, paging: Paging) -> Page<ItemView> {
  ready = access.items().where("""
    not is_dispatched and status = 'kept' and not exists (
      select 1 from {access.payments()} charge
      where charge.chain_id = item.chain_id and not charge.is_settled
        and (charge.replacement = item.position or charge.kind = 'damage_charge')
      offset 0)
    """)
  lists.follow_indexes(edit tx)
  tx.page<ItemView>(ready, "id", paging.page())
}

fn dispatch(_: Warehouse, edit tx: Tx, id: Int) {
  item = store.find_item(edit tx, id)
  due_at = Clock.now() + 24h * policy.current(edit tx).return_days
  store.update(edit tx, item.key, (edit chain) => chain.dispatch(item.position, due_at))
}
