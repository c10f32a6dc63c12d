// The replacements that have been cleared to ship, and that the warehouse has yet to dispatch.
import error
import server/db { Page, Tx }
import server/http { SignedIn }
import server/verbs { Verbs }
import ./access { Paging, Warehouse }
import ./purchases { ItemView }
import ./store

pub fn add_routes(edit router: http.Router<Text>) {
  router.read("GET /shipments", list)
  router.change("POST /items/:id/dispatch", dispatch)
}

fn list(_: SignedIn<Text>, paging: Paging) -> Page<ItemView> {
  db.page<ItemView>(access.items().where("not is_dispatched"), "id", paging.page())
}

// A second call is refused, so that two packers don't both send the item.
fn dispatch(_: Warehouse, edit tx: Tx, id: Int) {
  if store.find_item(edit tx, id).is_dispatched {
    fail error.conflict("That item has already been dispatched.", code: "already_dispatched")
  }

  tx.must_change("update {access.items()} set is_dispatched = true where id = {id}")
}
