// A plain shop, written from the rules, that drawn_run.tests compares the server with. It shares
// some types with the server, but it must never share a decision.
import json { Json }
import ./chain { Kind, Status }
import ./money { Money }

const far_future = Moment.epoch() + 24h * 365 * 1000

pub data Goods is Json { sku: Text, price: Money }

pub data Item is Json {
  sku: Text,
  price: Money,
  status: Status = :kept,
  is_dispatched: Bool = false,
  due_at: Moment? = none,
  deduction: Money? = none,
  assessed_by: Int? = none,
  // The server chooses these two, so they're filled in from its replies.
  id: Int = 0,
  slip: Text = "",
  unmatched_arrival_id: Int? = none,  // Only in the lists of what's owed.
}

pub fn Item.is_open(self) -> Bool { @status is :awaited | :owed | :charged }

pub fn Item.is_in_warehouse(self) -> Bool { @status is :kept and not @is_dispatched }

pub fn Item.is_overdue(self) -> Bool {
  @status is :owed and @due_at is some(due_at) and due_at <= Clock.now()
}

pub data Payment is Json {
  position: Int,
  kind: Kind,
  amount: Money,
  is_settled: Bool = false,
  is_dropped: Bool = false,
  given_by: Int? = none,
  id: Int = 0,  // Filled in from the server's replies, as an item's is.
}

pub fn Payment.is_to_customer(self) -> Bool {
  @kind is :refund | :overdue_reversal | :extra_reversal | :goodwill
}

// What the server's chain doesn't show. A payment goes by its index.
pub data Books {
  reversal_of: Map<Int, Int> = Map(),
  extra_charge_for: Map<Int, Int> = Map(),  // By the replacement's position.
  original_of: Map<Int, Int> = Map(),  // Likewise.
  still_counted: Set<Int> = Set(),  // The damaged items that count toward the limit, by position.
  deducted: Money = 0,
  gifted: Money = 0,
}

pub data Chain {
  id: Int,
  customer: Text,
  items: List<Item>,
  payments: List<Payment>,
  held: Goods? = none,
  paid_in: Money,
  refunded: Money = 0,
  books: Books = Books {},
}

pub Chain is Json { skip books }

pub fn Chain.value(self, statuses: [Status]) -> Money {
  @items.filter(item => statuses.has(item.status)).sum(item => item.price)
}

fn Chain.pay(edit self, position: Int, kind: Kind, amount: Money) {
  payment = Payment { position, kind, amount, is_settled: amount == 0 }
  if payment.is_to_customer() { @refunded += amount } else { @paid_in += amount }
  @payments.push(payment)
}

fn Chain.reverse(edit self, charge: Int, position: Int, kind: Kind) {
  @books.reversal_of[charge] = @payments.size
  @pay(position, kind, @payments[charge].amount)
}

pub fn Chain.is_pending(self, at: Int) -> Bool {
  not @payments[at].is_settled and not @payments[at].is_dropped
}

pub fn Chain.next_due(self) -> Int? {
  for at in 0..@payments.size {
    if @is_pending(at) { return at }
  }

  none
}

// What full credit, and no goodwill, would have left with the shop.
fn Chain.carried(self) -> Money { @paid_in - @refunded - @books.deducted + @books.gifted }

fn Chain.spare(self) -> Money {
  var left = @paid_in - @refunded - @value([:charged])
  for position, charge in @books.extra_charge_for {
    if @items[position].is_in_warehouse() { left -= @payments[charge].amount }
  }

  left
}

// Between requests, this is what has been cut from refunds.
pub fn Chain.surplus(self) -> Money {
  max(@carried() - @value([:kept, :awaited, :owed, :charged, :damaged]), 0)
}

fn Chain.refund(edit self, position: Int, wanted: Money) {
  amount = min(wanted, @spare())
  if amount > 0 { @pay(position, :refund, amount) }
}

fn Chain.refund_surplus(edit self, position: Int) { @refund(position, @surplus()) }

// `cause` is the position that an extra charge is put down to.
fn Chain.ship_held(edit self, original: Int, cause: Int) {
  goods = @held.take() else panic("only a held replacement ships")
  @books.original_of[@items.size] = original
  @items.push(Item { sku: goods.sku, price: goods.price })
  uncovered = @value([:kept, :charged]) - @carried()
  if uncovered <= 0 { return }
  @books.extra_charge_for[@items.size - 1] = @payments.size
  @pay(cause, :extra_charge, uncovered)
}

pub fn Chain.is_unpaid(self, position: Int) -> Bool {
  if @payments.any(paid => paid.kind is :damage_charge and not paid.is_settled) { return true }
  @books.extra_charge_for.get(position) is some(charge) and not @payments[charge].is_settled
}

pub fn Chain.original_of(self, position: Int) -> Int {
  @books.original_of.get(position) else panic("the purchase has no original")
}

pub fn Chain.unsent_replacement(self, position: Int) -> Int? {
  for replacement, original in @books.original_of {
    if original == position and @items[replacement].is_in_warehouse() { return replacement }
  }

  none
}

fn Chain.call_off(edit self, original: Int, replacement: Int) {
  @items[replacement].status = :canceled
  if @items[original].status is :owed { @items[original].status = :kept }
  if @books.extra_charge_for.get(replacement) is some(charge) {
    @reverse(charge, replacement, :extra_reversal)
  }

  @refund_surplus(replacement)
}

pub fn Chain.charge(edit self, position: Int) {
  @items[position].status = :charged
  @pay(position, :overdue_charge, @items[position].price)
  @refund_surplus(position)
}

fn Chain.give_full_credit(edit self, position: Int, has_held: Bool) {
  @items[position].status = :returned
  if has_held { @ship_held(position, position) }
  @refund_surplus(position)
}

pub fn Chain.assess(edit self, position: Int, deduction: Money, agent: Int) -> Text {
  item = @items[position]
  if item.status is not :damaged { return "not_damaged" }
  if deduction > item.price { return "over_price" }
  has_held = @held is not none and not @books.still_counted.has(position)
  var sound = copy self
  sound.give_full_credit(position, has_held)
  refund = sound.refunded - @refunded + sound.surplus()

  if refund > deduction { @refund(position, refund - deduction) }
  if refund < deduction { @pay(position, :damage_charge, deduction - refund) }
  @books.deducted += deduction
  _ = @books.still_counted.swap_remove(position)
  @items[position] = Item { ..item, status: :returned, deduction, assessed_by: agent }
  if has_held { @ship_held(position, position) }
  "ok"
}

pub fn Chain.give_goodwill(edit self, amount: Money, agent: Int) -> Text {
  if @books.gifted + amount > 50 { return "over_goodwill" }
  if amount > @spare() { return "over_paid" }
  @payments.push(Payment { position: 0, kind: :goodwill, amount, given_by: agent })
  @refunded += amount
  @books.gifted += amount
  "ok"
}

// An item, by its chain's index in the shop and its own position.
pub data Place { chain: Int, position: Int }

// What the warehouse scanned for an arrival. `slip` is the item whose slip came with it.
pub data Scan { arrival_id: Int, sku: Text, slip: Place?, sender: Text? }

pub data Shop {
  limit: Money = 500,
  return_days: Int = 30,
  chains: List<Chain> = [],
  queue: List<Int> = [],       // The chains that have a held replacement, oldest first.
  unmatched: List<Scan> = [],  // Oldest first.
}

pub fn Shop.item(self, place: Place) -> Item { @chains[place.chain].items[place.position] }

pub fn Shop.places(self, is_wanted: fn(Item) -> Bool) -> List<Place> {
  var found = List<Place>()
  for index, chain in @chains {
    for position, item in chain.items {
      if is_wanted(item) { found.push(Place { chain: index, position }) }
    }
  }

  found
}

pub fn Shop.unreturned(self, customer: Str) -> Money {
  @chains.filter(chain => chain.customer == customer).sum(chain => {
    chain.value([:owed, :charged])
      + chain.books.still_counted.keys().sum(position => chain.items[position].price)
  })
}

// Whom an arrival belongs to.
fn Shop.owner(self, slip: Place?, sender: Str?) -> Text? {
  sender else slip.map(place => @chains[place.chain].customer[..])
}

// The oldest unmatched arrival that could be this owed item.
pub fn Shop.unmatched_arrival_for(self, place: Place) -> Int? {
  if @item(place).status is not :owed { return none }
  (customer, sku) = (@chains[place.chain].customer, @item(place).sku)
  @unmatched.first_where(scan => {
    (scan.slip is some(slip)
        and @chains[slip.chain].customer == customer
        and @item(slip).sku == sku)
      or (scan.sku == sku and @owner(scan.slip, scan.sender) == customer)
  })?.arrival_id
}

pub fn Shop.to_charge(self) -> List<Place> {
  @places(item => item.is_overdue()).filter(place => @unmatched_arrival_for(place) is none)
}

pub data Instruction is Json {
  id: Int,
  chain_id: Int,
  customer: Text,
  kind: Kind,
  amount: Money,
  is_reversed: Bool = false,
}

// What billing should be asked to do next in each chain.
pub fn Shop.payments_due(self) -> List<Instruction> {
  @chains.filter_map(chain => {
    next = try chain.next_due()
    Instruction {
      id: chain.payments[next].id,
      chain_id: chain.id,
      customer: chain.customer,
      kind: chain.payments[next].kind,
      amount: chain.payments[next].amount,
      is_reversed: chain.books.reversal_of.has(next),
    }
  })
}

pub fn Shop.buy(edit self, id: Int, customer: Str, goods: Goods) {
  @chains.push(Chain {
    id,
    customer,
    items: [Item { sku: goods.sku, price: goods.price, is_dispatched: true }],
    payments: [Payment { position: 0, kind: :purchase, amount: goods.price, is_settled: true }],
    paid_in: goods.price,
  })
}

// This follows every step, whatever it was, so nothing that fits is ever left waiting.
pub fn Shop.ship_what_fits(edit self) {
  for index in copy @queue {
    last = @chains[index].items.find_where(item => item.status is :awaited)
      else panic("it has an original")
    if @unreturned(@chains[index].customer) + @chains[index].items[last].price <= @limit {
      @queue.retain(waiting => waiting != index)
      edit chain = @chains[index]
      chain.items[last].status = :owed
      chain.ship_held(last, chain.items.size)
    }
  }
}

// ## Requests
// Each returns the code that it's refused with, or "ok".

// An exchange, or with no replacement, a return.
pub fn Shop.ask_back(edit self, place: Place, replacement: Goods?) -> Text {
  if not @item(place).is_dispatched { return "not_dispatched" }
  if @item(place).status is not :kept { return "not_kept" }
  @chains[place.chain].items[place.position].status = :awaited
  @chains[place.chain].held = replacement
  if replacement is not none { @queue.push(place.chain) }
  "ok"
}

pub fn Shop.cancel(edit self, place: Place) -> Text {
  if @item(place).status is :damaged { return "not_assessed" }
  if @chains[place.chain].unsent_replacement(place.position) is some(replacement) {
    @chains[place.chain].call_off(place.position, replacement)
    return "ok"
  }

  if not @item(place).is_open() { return "not_awaited" }
  if @item(place).status is not :awaited { return "already_shipped" }
  @chains[place.chain].items[place.position].status = :kept
  @chains[place.chain].held = none
  @queue.retain(waiting => waiting != place.chain)
  "ok"
}

pub fn Shop.dispatch(edit self, place: Place) -> Text {
  if @item(place).is_dispatched { return "already_dispatched" }
  if @item(place).status is :canceled { return "canceled" }
  if @chains[place.chain].is_unpaid(place.position) { return "unpaid" }
  position = @chains[place.chain].original_of(place.position)
  edit items = @chains[place.chain].items
  items[place.position].is_dispatched = true
  edit original = items[position]
  if original.status is :owed { original.due_at = Clock.now() + 24h * @return_days }
  "ok"
}

pub fn Shop.receive(edit self, place: Place, is_damaged: Bool) -> Text {
  item = @item(place)
  if not item.is_open() { return "not_awaited" }
  if item.status is :awaited { @queue.retain(waiting => waiting != place.chain) }
  edit chain = @chains[place.chain]
  if chain.payments.find_where(
    paid => paid.kind is :overdue_charge and paid.position == place.position
  ) is some(charge) {
    chain.reverse(charge, place.position, :overdue_reversal)
  }

  if is_damaged {
    chain.items[place.position].status = :damaged
    if item.status is not :awaited { chain.books.still_counted.add(place.position) }
  } else {
    chain.give_full_credit(place.position, item.status is :awaited and chain.held is not none)
  }

  "ok"
}

// `named` is the customer that the agent gave.
pub fn Shop.match_by_hand(
  edit self,
  scan: Scan,
  place: Place,
  named: Str?,
  is_damaged: Bool,
) -> Text {
  customer = @chains[place.chain].customer
  is_on_parcel = scan.sender == customer
    or (scan.slip is some(slip) and @chains[slip.chain].customer == customer)
  if named is some(name) and name != customer { return "wrong_customer" }
  if named is none and not is_on_parcel { return "wrong_customer" }
  @receive(place, is_damaged)
}

pub fn Chain.settle(edit self, at: Int) -> Text {
  if @payments[at].is_dropped { return "dropped" }
  if @is_pending(at) and @next_due() != at { return "out_of_order" }
  @payments[at].is_settled = true
  "ok"
}

pub fn Chain.drop(edit self, at: Int) -> Text {
  reversal = @books.reversal_of.get(at) else return "not_droppable"
  if @payments[at].is_settled { return "not_droppable" }
  if @payments[at].is_dropped { return "ok" }
  @payments[at].is_dropped = true
  @payments[reversal].is_dropped = true
  @paid_in -= @payments[at].amount
  @refunded -= @payments[reversal].amount
  "ok"
}

pub fn Shop.doubts_sender(self, sku: Str, slip: Place?, sender: Str?) -> Bool {
  place = slip else return false
  @item(place).is_open()
    and @item(place).sku == sku
    and sender is some(name)
    and name != @chains[place.chain].customer
}

// The item that an arrival settles. `slip` is the item whose slip came with it.
pub fn Shop.find_match(self, sku: Str, slip: Place?, sender: Str?) -> Place? {
  if @doubts_sender(sku, slip, sender) { return none }
  customer = try @owner(slip, sender)
  var fitting = List<Place>()
  for status in [Status.owed, :charged, :awaited] {
    fitting += @places(item => item.status == status and item.sku == sku)
      .filter(place => @chains[place.chain].customer == customer)
      .sorted_by(place => (@item(place).due_at else far_future, @item(place).id))
  }

  slip_place = fitting.first_where(place => slip == place) else return fitting.first()
  if @chains[slip_place.chain].unsent_replacement(slip_place.position) is not none {
    return slip_place
  }

  slip_item = @item(slip_place)
  twin = fitting.first_where(place => {
    @item(place).status is :owed and @item(place).price == slip_item.price
  })

  if slip_item.status is :owed and twin is some(first) and @item(first).due_at != slip_item.due_at {
    first
  } else {
    slip_place
  }
}
