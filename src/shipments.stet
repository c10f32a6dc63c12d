// The replacements that are cleared to ship and paid for, which the warehouse has yet to dispatch.
import server/db { Page, Tx }
import server/http { SignedIn }
import server/verbs { Verbs }
import ./access { Paging, Warehouse }
import ./policy
import ./purchases { ItemView }
import ./store

pub fn add_routes(edit router: http.Router<Text>) {
  router.read("GET /shipments", list)
  router.change("POST /items/:id/dispatch", dispatch)
}

fn list(_: SignedIn<Text>, paging: Paging) -> Page<ItemView> {
  ready = access.items().where("""
    not is_dispatched and status = 'kept' and not exists (
      select 1 from {access.payments()} charge
      where charge.chain_id = item.chain_id and charge.replacement = item.position and not charge.is_settled)
    and not exists (
      select 1 from {access.payments()} charge
      where charge.chain_id = item.chain_id and charge.kind = 'damage_charge' and not charge.is_settled)
    """)
  db.page<ItemView>(ready, "id", paging.page())
}

fn dispatch(_: Warehouse, edit tx: Tx, id: Int) {
  item = store.find_item(edit tx, id)
  due_at = Clock.now() + 24h * policy.current(edit tx).return_days
  store.update(edit tx, item.key, (edit chain) => chain.dispatch(item.position, due_at))
}
