// Lists the items that customers have yet to send back.
import error
import format
import json { Json }
import sql { Row }
import server/db { Page, Tx }
import server/http { SignedIn }
import server/verbs { Verbs }
import ./access { Items, Paging }
import ./money { Money }
import ./policy
import ./purchases { ItemView }
import ./store
import ./lists

pub fn add_routes(edit router: http.Router<Text>) {
  router.query("GET /customers/:customer/owed", owed_by_customer)
  router.query("GET /owed", owed_by_anyone)
}

pub fn open_items() -> sql.Rows<Items> {
  access.items().where("status in ('awaited', 'owed', 'charged')").read_only()
}

data OwedItem is Json, Row { item: format.Flat<ItemView>, unmatched_arrival_id: Int? }

// Adds to each `owed` item the oldest unmatched arrival that could be it, which holds off its
// charge. The slip of any item like it counts, since one twin's parcel may have settled the other.
//
// With `status = 'unmatched'`, Postgres may go through all of those for each item, by
// `arrival_by_status`.
fn with_arrivals(items: sql.Rows<Items>) -> sql.Rows<OwedItem> {
  """
    select item.*, case when item.status = 'owed' then least(
      (select min(arrival.id) from {access.arrivals()}
        where arrival.status not in ('matched', 'dismissed')
          and arrival.slip_customer = item.customer and arrival.slip_sku = item.sku),
      (select min(arrival.id) from {access.arrivals()}
        where arrival.status not in ('matched', 'dismissed')
          and arrival.customer = item.customer and arrival.sku = item.sku))
      end as unmatched_arrival_id
    from {items}
    """
}

pub fn unmatched_arrival_for(edit tx: Tx, item_id: Int) -> Int? {
  tx.find<OwedItem>(with_arrivals(open_items()), item_id)?.unmatched_arrival_id
}

data Statement is Json {
  unreturned: Money,
  unreturned_limit: Money,
  items: List<OwedItem>,
  next: Text?,
}

fn owed_by_customer(_: SignedIn<Text>, edit tx: Tx, customer: Str, paging: Paging) -> Statement {
  // A mistyped id mustn't look like a customer who owes nothing.
  _ = error.found(
    tx.one<Int>("select id from {access.chains()} where customer = {customer} limit 1")
  )

  rows = with_arrivals(open_items().where("customer = {customer}"))
  page = tx.page<OwedItem>(rows, "id", paging.page())
  Statement {
    unreturned: store.unreturned_value(edit tx, customer),
    unreturned_limit: policy.current(edit tx).unreturned_limit,
    items: page.items,
    next: page.next,
  }
}

data Filter is http.Query { sku: Text? }

fn owed_by_anyone(
  _: SignedIn<Text>,
  edit tx: Tx,
  filter: Filter,
  paging: Paging,
) -> Page<OwedItem> {
  // No customer's id is empty, but `open_by_customer` is only used by a statement that tests it.
  rows = open_items().where(if filter.sku is some(sku) { "sku = {sku}" } else { "customer <> ''" })
  lists.follow_indexes(edit tx)
  tx.page<OwedItem>(with_arrivals(rows), "customer, id", paging.page())
}
