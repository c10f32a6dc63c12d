// The warehouse records each item that turns up, and it's matched to an obligation if one fits.
// Agents work through the rest.
import error
import json { Json }
import sql { Row }
import server/db { Page, Tx }
import server/http { Created, SignedIn }
import server/row
import server/row_ids { Id }
import server/verbs { Verbs }
import ./access { Agent, Arrivals, Paging, Warehouse }
import ./chain { Sku }
import ./held
import ./matching { Candidate, Clues }
import ./overdue
import ./owed
import ./store { CustomerId, Reference, StoredItem }

pub fn add_routes(edit router: http.Router<Text>) {
  // Only its key tells a retry from a second, identical item.
  router.change("POST /arrivals", record, key: :required)
  router.read("GET /arrivals", list)
  router.change("POST /arrivals/:id/match", match_by_hand)
  router.change("POST /arrivals/:id/dismiss", dismiss)
}

type Outcome = matched | unmatched | dismissed
Outcome is Json
Outcome is Row

type DamageNote = Text where 1 <= it.size <= 200

// `sender` is the customer that the parcel came from, if the warehouse can tell.
data Scan is Json { sku: Sku, slip: Reference?, sender: CustomerId?, damage: DamageNote? }

data Arrival is Json, Row {
  id: Id<Arrivals>,
  sku: Text,
  slip: Text?,
  sender: Text?,
  damage: Text?,
  recorded_by: Int,
  recorded_at: Moment,
  status: Outcome,
  item_id: Int?,
  resolved_by: Int?,
}

fn record(clerk: Warehouse, edit tx: Tx, scan: Scan) -> Created<Arrival> {
  slip_item = item_with_slip(edit tx, scan.slip)
  clues = Clues { sku: scan.sku, sender: scan.sender, slip_item }
  item_id = find_match(edit tx, clues)
  if item_id is some(id) {
    receive(edit tx, store.find_item(edit tx, id), is_damaged: scan.damage is not none)
  }

  status: Outcome = if item_id is none { :unmatched } else { :matched }
  Created(row.required(tx.execute_one<Arrival>("""
    insert into {access.arrivals()}
      (sku, slip, sender, damage, recorded_by, status, item_id, customer, slip_customer, slip_sku)
    values ({scan.sku}, {scan.slip}, {scan.sender}, {scan.damage}, {clerk.id}, {status}, {item_id},
      {clues.owner()}, {slip_item?.customer}, {slip_item?.sku})
    returning *
    """)))
}

fn find_match(edit tx: Tx, clues: Clues) -> Int? {
  customer = try clues.owner()
  candidates = tx.all<Candidate>(
    "select * from {owed.open_items()} where customer = {customer} and sku = {clues.sku}"
  )
  matching.choose(candidates, clues)?.id
}

fn item_with_slip(edit tx: Tx, typed: Str?) -> Candidate? {
  slip = (try typed).trim().upper_ascii()
  tx.one<Candidate>("select * from {access.items()} where slip = {slip}")
}

fn receive(edit tx: Tx, item: StoredItem, is_damaged: Bool) {
  if is_damaged {
    store.update(edit tx, item.key, (edit chain) => chain.receive_damaged(item.position))
  } else {
    store.update(edit tx, item.key, (edit chain) => chain.receive(item.position))
    held.release_for(edit tx, item.key.customer)
  }
}

data Match is Json { item_id: Int, customer: CustomerId? }

fn match_by_hand(agent: Agent, edit tx: Tx, id: Int, chosen: Match) -> Arrival {
  StoredArrival { arrival, slip_customer } = find_unless_matched(edit tx, id)
  item = store.find_item(edit tx, chosen.item_id)
  if not matching.may_match_by_hand(
    item.key.customer, arrival.sender, slip_customer, chosen.customer,
  ) {
    fail error.conflict("That item is another customer's.", code: "wrong_customer")
  }

  receive(edit tx, item, is_damaged: arrival.damage is not none)
  overdue.stop_waiting_for(edit tx, id)
  row.required(tx.execute_one<Arrival>("""
    update {access.arrivals()}
    set status = 'matched', item_id = {item.id}, resolved_by = {agent.id}, named_customer = {chosen.customer}
    where id = {id} returning *
    """))
}

fn dismiss(agent: Agent, edit tx: Tx, id: Int) -> Arrival {
  arrival = find_unless_matched(edit tx, id).arrival
  dismissed = Arrival { ..arrival, status: :dismissed, resolved_by: agent.id }
  tx.save(access.arrivals(), arrival, dismissed)
  overdue.stop_waiting_for(edit tx, id)
  dismissed
}

// `slip_customer` is whose the slip was found to be when the arrival was recorded. No reply shows
// it.
data StoredArrival is Row { arrival: Arrival, slip_customer: Text? }

// One that was dismissed can still be matched, since its owner may yet turn up.
fn find_unless_matched(edit tx: Tx, id: Int) -> StoredArrival {
  stored = error.found(tx.find<StoredArrival>(access.arrivals(), id))
  if stored.arrival.status is :matched {
    fail error.conflict("That arrival has already been matched.", code: "already_matched")
  }

  stored
}

data Filter is http.Query { status: Outcome? }

fn list(_: SignedIn<Text>, filter: Filter, paging: Paging) -> Page<Arrival> {
  var rows = access.arrivals()
  if filter.status is some(status) { rows = rows.where("status = {status}") }
  db.page<Arrival>(rows, "id", paging.page())
}
