// Loads chains, and saves what chain.stet has decided about them.
import codec
import error
import sql { Row }
import server/db { Tx }
import ./access
import ./chain { Chain, Item, Payment, Product }

// The shop's own id for a customer. It appears in paths.
pub type CustomerId = Text where is_customer_id(it), "must be 1 to 100 letters, digits, - or _"

pub type Reference = Text where 1 <= it.size <= 200

fn is_customer_id(text: Str) -> Bool {
  1 <= text.size <= 100 and text.bytes.all(c => c.is_letter() or c.is_digit() or c is '-' | '_')
}

// The sale that a chain began with.
pub data Sale { customer: CustomerId, order_line: Reference, payment_reference: Reference }

pub data ChainKey is Row { chain_id: Int, customer: Text }

// Returns the new chain's id.
pub fn add_chain(edit tx: Tx, sale: Sale, product: Product) -> Int {
  key = tx.execute_one<ChainKey>("""
    insert into {access.chains()} (customer, order_line, payment_reference)
    values ({sale.customer}, {sale.order_line}, {sale.payment_reference})
    on conflict (order_line) do nothing returning id as chain_id, customer
    """)
    else fail error.conflict("That order line is already recorded.", code: "already_recorded")

  new = Chain(product)
  add_item(edit tx, key, 0, new.items[0])
  add_payments(edit tx, key, new.payments)
  key.chain_id
}

pub fn payments_of(edit tx: Tx, chain_id: Int) -> List<Payment> {
  tx.all<Payment>("select * from {access.payments()} where chain_id = {chain_id} order by id")
}

// A slip is random, so that a mistyped one matches nothing, and not another customer's item.
fn add_item(edit tx: Tx, key: ChainKey, position: Int, item: Item) {
  slip = codec.hex(Random.bytes(8)).upper_ascii()
  tx.execute("""
    insert into {access.items()} (chain_id, customer, position, sku, price, status, due_at, slip)
    values ({key.chain_id}, {key.customer}, {position}, {item.product.sku}, {item.product.price},
      {item.status}, {item.due_at}, {slip})
    """)
}

fn add_payments(edit tx: Tx, key: ChainKey, payments: [Payment]) {
  for payment in payments {
    tx.execute("""
      insert into {access.payments()} (chain_id, position, kind, amount)
      values ({key.chain_id}, {payment.position}, {payment.kind}, {payment.amount})
      """)
  }
}
