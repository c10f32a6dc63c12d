// Lists the items that customers have yet to send back.
import error
import json { Json }
import sql
import server/db { Page, Tx }
import server/http { SignedIn }
import server/verbs { Verbs }
import ./access { Items, Paging }
import ./money { Money }
import ./policy
import ./purchases { ItemView }
import ./store

pub fn add_routes(edit router: http.Router<Text>) {
  router.query("GET /customers/:customer/owed", owed_by_customer)
  router.read("GET /owed", owed_by_anyone)
}

pub fn open_items() -> sql.Rows<Items> {
  access.items().where("status in ('awaited', 'owed', 'charged')").read_only()
}

data Statement is Json {
  unreturned: Money,
  unreturned_limit: Money,
  items: List<ItemView>,
  next: Text?,
}

fn owed_by_customer(_: SignedIn<Text>, edit tx: Tx, customer: Str, paging: Paging) -> Statement {
  // A mistyped id mustn't look like a customer who owes nothing.
  _ = error.found(
    tx.one<Int>("select id from {access.chains()} where customer = {customer} limit 1")
  )

  page = tx.page<ItemView>(open_items().where("customer = {customer}"), "id", paging.page())
  Statement {
    unreturned: store.unreturned_value(edit tx, customer),
    unreturned_limit: policy.current(edit tx).unreturned_limit,
    items: page.items,
    next: page.next,
  }
}

data Filter is http.Query { sku: Text? }

fn owed_by_anyone(_: SignedIn<Text>, filter: Filter, paging: Paging) -> Page<ItemView> {
  var rows = open_items()
  if filter.sku is some(sku) { rows = rows.where("sku = {sku}") }
  db.page<ItemView>(rows, "customer, id", paging.page())
}
