// The warehouse records each item that turns up, and it's matched to an obligation if one fits.
import json { Json }
import sql { Row }
import server/db { Page, Tx }
import server/http { Created, SignedIn }
import server/row
import server/row_ids { Id }
import server/verbs { Verbs }
import ./access { Arrivals, Paging, Warehouse }
import ./chain { Sku }
import ./matching { Candidate, Clues }
import ./owed
import ./store { CustomerId, Reference }

pub fn add_routes(edit router: http.Router<Text>) {
  // Only its key tells a retry from a second, identical item.
  router.change("POST /arrivals", record, key: :required)
  router.read("GET /arrivals", list)
}

type Outcome = matched | unmatched
Outcome is Json
Outcome is Row

// `sender` is the customer that the parcel came from, if the warehouse can tell.
data Scan is Json { sku: Sku, slip: Reference?, sender: CustomerId? }

data Arrival is Json, Row {
  id: Id<Arrivals>,
  sku: Text,
  slip: Text?,
  sender: Text?,
  recorded_by: Int,
  recorded_at: Moment,
  status: Outcome,
  item_id: Int?,
}

fn record(clerk: Warehouse, edit tx: Tx, scan: Scan) -> Created<Arrival> {
  item_id = find_match(edit tx, scan)
  if item_id is some(id) { receive(edit tx, id) }
  status: Outcome = if item_id is none { :unmatched } else { :matched }
  Created(row.required(tx.execute_one<Arrival>("""
    insert into {access.arrivals()} (sku, slip, sender, recorded_by, status, item_id)
    values ({scan.sku}, {scan.slip}, {scan.sender}, {clerk.id}, {status}, {item_id}) returning *
    """)))
}

fn find_match(edit tx: Tx, scan: Scan) -> Int? {
  named = if scan.slip is some(slip) { item_with_slip(edit tx, slip) } else { none }
  customer = try (scan.sender else named?.customer)
  candidates = tx.all<Candidate>(
    "select * from {owed.open_items()} where customer = {customer} and sku = {scan.sku}"
  )
  matching.choose(candidates, Clues { customer, sku: scan.sku, slip_item: named?.id })?.id
}

fn item_with_slip(edit tx: Tx, typed: Str) -> Candidate? {
  tx.one<Candidate>("select * from {access.items()} where slip = {typed.trim().upper_ascii()}")
}

fn receive(edit tx: Tx, item_id: Int) {
  item = store.find_item(edit tx, item_id)
  store.update(edit tx, item.key, (edit chain) => chain.receive(item.position))
}

data Filter is http.Query { status: Outcome? }

fn list(_: SignedIn<Text>, filter: Filter, paging: Paging) -> Page<Arrival> {
  var rows = access.arrivals()
  if filter.status is some(status) { rows = rows.where("status = {status}") }
  db.page<Arrival>(rows, "id", paging.page())
}
