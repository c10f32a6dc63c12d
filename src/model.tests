// A plain shop, written from NOTES.md, that drawn_run.tests compares the server with. It shares
// some types with the server, but it must never share a decision.
import json { Json }
import ./chain { Kind, Status }
import ./money { Money }

const far_future = Moment.epoch() + 24h * 365 * 1000

pub data Goods is Json { sku: Text, price: Money }

pub data Item is Json {
  sku: Text,
  price: Money,
  status: Status = :kept,
  is_dispatched: Bool = false,
  due_at: Moment? = none,
  // The server chooses these two, so they're filled in from its replies.
  id: Int = 0,
  slip: Text = "",
}

pub fn Item.is_open(self) -> Bool { @status is :awaited | :owed | :charged }

pub fn Item.is_overdue(self) -> Bool {
  @status is :owed and @due_at is some(due_at) and due_at <= Clock.now()
}

pub data Payment is Json { position: Int, kind: Kind, amount: Money }

pub data Chain is Json {
  id: Int,
  customer: Text,
  items: List<Item>,
  payments: List<Payment>,
  held: Goods? = none,
  paid_in: Money,
  refunded: Money = 0,
}

pub fn Chain.value(self, statuses: [Status]) -> Money {
  @items.filter(item => statuses.has(item.status)).sum(item => item.price)
}

fn Chain.pay(edit self, position: Int, kind: Kind, amount: Money) {
  @payments.push(Payment { position, kind, amount })
  if kind is :refund | :overdue_reversal { @refunded += amount } else { @paid_in += amount }
}

fn Chain.refund_surplus(edit self, position: Int) {
  surplus = @paid_in - @refunded - @value([:kept, :awaited, :owed, :charged])
  if surplus > 0 { @pay(position, :refund, surplus) }
}

// `cause` is the position that an extra charge is put down to.
fn Chain.ship_held(edit self, cause: Int) {
  goods = @held.take() else panic("only a held replacement ships")
  @items.push(Item { sku: goods.sku, price: goods.price })
  uncovered = @value([:kept, :charged]) - (@paid_in - @refunded)
  if uncovered > 0 { @pay(cause, :extra_charge, uncovered) }
}

pub fn Chain.charge(edit self, position: Int) {
  @items[position].status = :charged
  @pay(position, :overdue_charge, @items[position].price)
  @refund_surplus(position)
}

// An item, by its chain's index in the shop and its own position.
pub data Place { chain: Int, position: Int }

pub data Shop {
  limit: Money = 500,
  return_days: Int = 30,
  chains: List<Chain> = [],
  queue: List<Int> = [],           // The chains that have a held replacement, oldest first.
  settled: Map<Int, Int> = Map(),  // How many payments billing has carried out, by chain's id.
}

pub fn Shop.item(self, place: Place) -> Item { @chains[place.chain].items[place.position] }

pub fn Shop.places(self, is_wanted: fn(Item) -> Bool) -> List<Place> {
  var found = List<Place>()
  for index, chain in @chains {
    for position, item in chain.items {
      if is_wanted(item) { found.push(Place { chain: index, position }) }
    }
  }

  found
}

pub fn Shop.unreturned(self, customer: Str) -> Money {
  @chains.filter(chain => chain.customer == customer).sum(chain => chain.value([:owed, :charged]))
}

pub data Instruction is Json { chain_id: Int, customer: Text, kind: Kind, amount: Money }

// What billing should be asked to do next in each chain.
pub fn Shop.payments_due(self) -> List<Instruction> {
  @chains.filter_map(chain => {
    billable = chain.payments.filter(paid => paid.kind is not :purchase and paid.amount != 0)
    next = try billable.get(@settled.get(chain.id) else 0)
    Instruction {
      chain_id: chain.id,
      customer: chain.customer,
      kind: next.kind,
      amount: next.amount,
    }
  })
}

pub fn Shop.buy(edit self, id: Int, customer: Str, goods: Goods) {
  @chains.push(Chain {
    id,
    customer,
    items: [Item { sku: goods.sku, price: goods.price, is_dispatched: true }],
    payments: [Payment { position: 0, kind: :purchase, amount: goods.price }],
    paid_in: goods.price,
  })
}

// This follows every step, whatever it was, so nothing that fits is ever left waiting.
pub fn Shop.ship_what_fits(edit self) {
  for index in copy @queue {
    last = @chains[index].items.size - 1
    if @unreturned(@chains[index].customer) + @chains[index].items[last].price <= @limit {
      @queue.retain(waiting => waiting != index)
      edit chain = @chains[index]
      chain.items[last].status = :owed
      chain.ship_held(last + 1)
    }
  }
}

// ## Requests
// Each returns the code that it's refused with, or "ok".

// An exchange, or with no replacement, a return.
pub fn Shop.ask_back(edit self, place: Place, replacement: Goods?) -> Text {
  if not @item(place).is_dispatched { return "not_dispatched" }
  if @item(place).status is not :kept { return "not_kept" }
  @chains[place.chain].items[place.position].status = :awaited
  @chains[place.chain].held = replacement
  if replacement is not none { @queue.push(place.chain) }
  "ok"
}

pub fn Shop.cancel(edit self, place: Place) -> Text {
  if not @item(place).is_open() { return "not_awaited" }
  if @item(place).status is not :awaited { return "already_shipped" }
  @chains[place.chain].items[place.position].status = :kept
  @chains[place.chain].held = none
  @queue.retain(waiting => waiting != place.chain)
  "ok"
}

pub fn Shop.dispatch(edit self, place: Place) -> Text {
  if @item(place).is_dispatched { return "already_dispatched" }
  edit items = @chains[place.chain].items
  items[place.position].is_dispatched = true
  edit original = items[place.position - 1]
  if original.status is :owed { original.due_at = Clock.now() + 24h * @return_days }
  "ok"
}

pub fn Shop.receive(edit self, place: Place) -> Text {
  item = @item(place)
  if not item.is_open() { return "not_awaited" }
  if item.status is :awaited { @queue.retain(waiting => waiting != place.chain) }
  edit chain = @chains[place.chain]
  chain.items[place.position].status = :returned
  if item.status is :charged { chain.pay(place.position, :overdue_reversal, item.price) }
  if item.status is :awaited and chain.held is not none { chain.ship_held(place.position) }
  chain.refund_surplus(place.position)
  "ok"
}

// The item that an arrival settles. `slip` is the item whose slip came with it.
pub fn Shop.find_match(self, sku: Str, slip: Place?, sender: Str?) -> Place? {
  customer = try (sender else slip.map(place => @chains[place.chain].customer[..]))
  var fitting = List<Place>()
  for status in [Status.owed, :charged, :awaited] {
    fitting += @places(item => item.status == status and item.sku == sku)
      .filter(place => @chains[place.chain].customer == customer)
      .sorted_by(place => (@item(place).due_at else far_future, @item(place).id))
  }

  named = fitting.first_where(place => slip == place) else return fitting.first()
  own = @item(named)
  twin = fitting.first_where(place => {
    @item(place).status is :owed and @item(place).price == own.price
  })

  if own.status is :owed and twin is some(first) and @item(first).due_at != own.due_at {
    first
  } else {
    named
  }
}
