// Agents record purchases, each of which begins a chain. Any member of staff can look chains up.
import error
import format
import json { Json }
import sql { Row }
import server/db { Page, Tx }
import server/http { Created, SignedIn }
import server/row_ids { Id }
import server/verbs { Verbs }
import ./access { Agent, Chains, Items, Paging }
import ./chain { Kind, Payment, Product, Sku, Status }
import ./money { Money, Price }
import ./store { CustomerId, Reference, Sale }

pub fn add_routes(edit router: http.Router<Text>) {
  router.change("POST /purchases", record)
  router.query("GET /chains/:id", show)
  router.read("GET /customers/:customer/chains", list)
}

data Purchase is Json {
  customer: CustomerId,
  order_line: Reference,
  payment_reference: Reference,
  sku: Sku,
  price: Price,
}

fn record(_: Agent, edit tx: Tx, new: Purchase) -> Created<ChainView> {
  Purchase { customer, order_line, payment_reference, sku, price } = new
  id = store.add_chain(
    edit tx,
    Sale { customer, order_line, payment_reference },
    Product { sku, price },
  )
  Created(view(edit tx, id))
}

fn show(_: SignedIn<Text>, edit tx: Tx, id: Int) -> ChainView { view(edit tx, id) }

data Summary is Json, Row {
  id: Id<Chains>,
  customer: Text,
  order_line: Text,
  payment_reference: Text,
}

fn list(_: SignedIn<Text>, customer: Str, paging: Paging) -> Page<Summary> {
  db.page<Summary>(access.chains().where("customer = {customer}"), "id", paging.page())
}

pub data ChainView is Json {
  id: Id<Chains>,
  customer: Text,
  order_line: Text,
  payment_reference: Text,
  items: List<ItemView>,
  held: Product?,
  payments: List<PaymentView>,
  paid_in: Money,
  refunded: Money,
}

// A held replacement is part of its chain, and has no id of its own.
pub ChainView is row_ids.Searchable { skip held }

pub data ItemView is Json, Row {
  id: Id<Items>,
  chain_id: Int,
  customer: Text,
  position: Int,
  sku: Text,
  price: Money,
  slip: Text,
  is_dispatched: Bool,
  status: Status,
  due_at: Moment?,
  authorized_by: Int?,
  deduction: Money?,
  assessed_by: Int?,
}

pub data PaymentView is Json, Row { id: Int, payment: format.Flat<Payment> }

pub fn view(edit tx: Tx, id: Int) -> ChainView {
  summary = error.found(tx.find<Summary>(access.chains(), id))
  shown = tx.all<PaymentView>("select * from {access.payments()} where chain_id = {id} order by id")
  payments = shown.map(row => row.payment.value)
  ChainView {
    id: summary.id,
    customer: summary.customer,
    order_line: summary.order_line,
    payment_reference: summary.payment_reference,
    items: tx.all<ItemView>(
      "select * from {access.items()} where chain_id = {id} order by position"
    ),
    held: store.held_in(edit tx, id),
    paid_in: chain.paid_in(payments),
    refunded: chain.refunded(payments),
    payments: shown,
  }
}
