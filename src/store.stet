// Loads chains, and saves what chain.stet has decided about them.
import codec
import error
import sql { Row }
import server/db { Tx }
import server/row
import ./access
import ./chain { Chain, Item, Payment, Product, Refusal, Terms }
import ./money { Money, Price }
import ./policy

// The shop's own id for a customer. It appears in paths.
pub type CustomerId = Text where is_customer_id(it), "must be 1 to 100 letters, digits, - or _"

pub type Reference = Text where 1 <= it.size <= 200

fn is_customer_id(text: Str) -> Bool {
  1 <= text.size <= 100 and text.bytes.all(c => c.is_letter() or c.is_digit() or c is '-' | '_')
}

// The sale that a chain began with.
pub data Sale { customer: CustomerId, order_line: Reference, payment_reference: Reference }

pub data ChainKey is Row { chain_id: Int, customer: Text }

pub fn find_chain(edit tx: Tx, id: Int) -> ChainKey {
  error.found(
    tx.one<ChainKey>("select id as chain_id, customer from {access.chains()} where id = {id}")
  )
}

pub data StoredItem is Row { id: Int, key: ChainKey, position: Size, price: Price }

pub fn find_item(edit tx: Tx, id: Int) -> StoredItem {
  error.found(tx.find<StoredItem>(access.items(), id))
}

// `at` is its index among its chain's payments.
pub data StoredPayment is Row { key: ChainKey, at: Size }

pub fn find_payment(edit tx: Tx, id: Int) -> StoredPayment {
  error.found(tx.one<StoredPayment>("""
    select payment.chain_id, chain.customer, (
      select count(*) from {access.payments()} earlier
      where earlier.chain_id = payment.chain_id and earlier.id < payment.id) as at
    from {access.payments()} join {access.chains()} on chain.id = payment.chain_id
    where payment.id = {id}
    """))
}

// Transactions are serializable, so two exchanges for one customer can't both use the same room.
pub fn terms_for(edit tx: Tx, key: ChainKey) -> Terms {
  limit = policy.current(edit tx).unreturned_limit
  unreturned_elsewhere = row.required(tx.one<Money>("""
    select coalesce(sum(price), 0) from {unreturned(key.customer)} where chain_id <> {key.chain_id}
    """))
  Terms { limit, unreturned_elsewhere }
}

pub fn unreturned_value(edit tx: Tx, customer: Str) -> Money {
  row.required(tx.one<Money>("select coalesce(sum(price), 0) from {unreturned(customer)}"))
}

// The items that count toward a customer's limit.
fn unreturned(customer: Str) -> sql.Rows<access.Items> {
  access.items().read_only().where("""
    customer = {customer} and (status in ('owed', 'charged') or status = 'damaged' and was_on_trust)
    """)
}

// Returns the new chain's id.
pub fn add_chain(edit tx: Tx, sale: Sale, product: Product) -> Int {
  key = tx.execute_one<ChainKey>("""
    insert into {access.chains()} (customer, order_line, payment_reference)
    values ({sale.customer}, {sale.order_line}, {sale.payment_reference})
    on conflict (order_line) do nothing returning id as chain_id, customer
    """)
    else fail error.conflict("That order line is already recorded.", code: "already_recorded")

  new = Chain(product)
  add_item(edit tx, key, 0, new.items[0])
  add_payments(edit tx, key, new.payments)
  key.chain_id
}

// Loads a chain, lets `change` edit it, and saves the difference. A refusal becomes a 409.
pub fn update(edit tx: Tx, key: ChainKey, change: fn(edit Chain) fails Refusal) {
  before = load(edit tx, key.chain_id)
  var after = copy before
  change(edit after) catch refusal { fail conflict(refusal) }
  save(edit tx, key, before, after)
}

// What `save` can record. It never removes a row, or rewrites a product or a payment's terms.
spec fn only_grows(before: Chain, after: Chain) -> Bool {
  after.items.size >= before.items.size
    and (every position, was in before.items { after.items[position].product == was.product })
    and after.payments.size >= before.payments.size
    and every at, was in before.payments {
      after.payments[at] == Payment {
        ..was,
        is_settled: after.payments[at].is_settled,
        is_dropped: after.payments[at].is_dropped,
      }
    }
}

fn save(edit tx: Tx, key: ChainKey, before: Chain, after: Chain) {
  proved require only_grows(before, after)

  // Every difference is written.
  claim if succeeds {
    every position, item in after.items {
      if position >= before.items.size {
        add_item(_, key, position, item) returned _
      } else if item != before.items[position] {
        save_item(_, key, position, item) returned _
      }
    }
  }

  claim if succeeds {
    every at, was in before.payments {
      if after.payments[at] != was { save_billing(_, key, at, after.payments[at]) returned _ }
    }
  }

  claim if succeeds {
    add_payments(_, key, after.payments[before.payments.size..]) returned _
  }

  claim if succeeds and after.held != before.held { save_held(_, key, after.held) returned _ }

  // Nothing else is.
  claim before add_item(_, to, at, item) {
    to == key and at >= before.items.size and after.items.get(at) == item
  }

  claim before save_item(_, to, at, item) { to == key and after.items.get(at) == item }
  claim before save_billing(_, to, at, payment) { to == key and after.payments.get(at) == payment }
  claim before add_payments(_, to, new) {
    to == key and new == after.payments[before.payments.size..] and add_payments never called
  }

  claim before save_held(_, to, held) { to == key and held == after.held }

  for position, changed in after.items {
    if position >= before.items.size {
      add_item(edit tx, key, position, changed)
    } else if changed != before.items[position] {
      save_item(edit tx, key, position, changed)
    }
  }

  for at, was in before.payments {
    if after.payments[at] != was { save_billing(edit tx, key, at, after.payments[at]) }
  }

  add_payments(edit tx, key, after.payments[before.payments.size..])
  if after.held != before.held { save_held(edit tx, key, after.held) }
}

fn conflict(refusal: Refusal) -> error.Error {
  error.conflict(
    match refusal {
      :not_kept => "That item is already being exchanged or returned."
      :not_awaited => "The shop isn't waiting for that item."
      :not_dispatched => "That item hasn't left the warehouse yet."
      :already_dispatched => "That item has already been dispatched."
      :unpaid => "Its extra charge, or a damage charge in its chain, hasn't been collected yet."
      :canceled => "Its exchange has been canceled."
      :already_shipped => "Its replacement has already shipped."
      :not_assessed => "That item came back damaged, and hasn't been assessed yet."
      :not_damaged => "That item isn't waiting to be assessed."
      :over_price => "A deduction can't be more than the item's price."
      :over_goodwill => "That would take the chain past its limit of goodwill."
      :over_paid => "That could give the customer back more than they've paid into the chain."
      :chain_too_long => "That purchase has been exchanged too many times."
      :out_of_order => "An earlier payment in its chain isn't settled yet."
      :not_droppable => "Only an unsettled charge that has been reversed can be dropped."
      :dropped => "That payment has been dropped."
    },
    code: "{refusal}",
  )
}

fn load(edit tx: Tx, chain_id: Int) -> Chain {
  items =
    tx.all<Item>("select * from {access.items()} where chain_id = {chain_id} order by position")
  payments = payments_of(edit tx, chain_id)
  Chain.restore(items, payments, held_in(edit tx, chain_id))
}

pub fn held_in(edit tx: Tx, chain_id: Int) -> Product? {
  tx.one<Product>("select * from {access.held_exchanges()} where chain_id = {chain_id}")
}

fn payments_of(edit tx: Tx, chain_id: Int) -> List<Payment> {
  tx.all<Payment>("select * from {access.payments()} where chain_id = {chain_id} order by id")
}

// A slip is random, so that a mistyped one matches nothing, and not another customer's item.
fn add_item(edit tx: Tx, key: ChainKey, position: Int, item: Item) {
  slip = codec.hex(Random.bytes(8)).upper_ascii()
  tx.execute("""
    insert into {access.items()}
      (chain_id, customer, position, sku, price, status, due_at, slip, is_dispatched)
    values ({key.chain_id}, {key.customer}, {position}, {item.product.sku}, {item.product.price},
      {item.status}, {item.due_at}, {slip}, {item.is_dispatched})
    """)
}

// Writes every field that a decision can change in an item that's already stored.
fn save_item(edit tx: Tx, key: ChainKey, position: Int, item: Item) {
  tx.must_change("""
    update {access.items()}
    set is_dispatched = {item.is_dispatched}, status = {item.status}, due_at = {item.due_at},
      was_on_trust = {item.was_on_trust}, deduction = {item.deduction}
    where chain_id = {key.chain_id} and position = {position}
    """)
}

fn add_payments(edit tx: Tx, key: ChainKey, payments: [Payment]) {
  for payment in payments {
    tx.execute("""
      insert into {access.payments()}
        (chain_id, position, kind, amount, replacement, is_settled, given_by)
      values ({key.chain_id}, {payment.position}, {payment.kind}, {payment.amount},
        {payment.replacement}, {payment.is_settled}, {payment.given_by})
      """)
  }
}

fn save_billing(edit tx: Tx, key: ChainKey, at: Int, payment: Payment) {
  tx.must_change("""
    update {access.payments()}
    set is_settled = {payment.is_settled}, is_dropped = {payment.is_dropped}
    where id = (
      select nth.id from {access.payments()} nth
      where nth.chain_id = {key.chain_id} order by nth.id offset {at} limit 1)
    """)
}

fn save_held(edit tx: Tx, key: ChainKey, held: Product?) {
  tx.execute("delete from {access.held_exchanges()} where chain_id = {key.chain_id}")
  product = held else return
  tx.execute("""
    insert into {access.held_exchanges()} (chain_id, customer, sku, price)
    values ({key.chain_id}, {key.customer}, {product.sku}, {product.price})
    """)
}
