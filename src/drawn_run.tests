// Sends a long run of drawn requests to the server, and takes each step in the plain model too.
import json { Json }
import random { Rng }
import server/scenarios { Reply, day, wait }
import ./access { admin_id }
import ./chain { Kind }
import ./model { Books, Chain, Goods, Instruction, Item, Place, Scan, Shop }
import ./money { Money }
import ./shop { admin, arrive, buy, dismiss, let_pass, match_to_id, set_policy }

// With so few values, items are often alike, and totals often land on the limit or a cent from it.
const customers: List<Text> = ["ann", "bo"]
const skus: List<Text> = ["hat", "coat"]
const prices: List<Money> = [0, 50, 100, 100, 100, 100.01, 200]
const gifts: List<Money> = [0.01, 25, 25, 50]
const limits: List<Int> = [0, 200, 300, 500]

table Step      | weight: F64 {
  purchase      | 2.0
  exchange      | 10.0
  give_back     | 2.0
  cancel        | 4.0
  dispatch      | 10.0
  scan          | 4.0
  mistyped_scan | 2.0
  match_by_hand | 2.0
  dismiss       | 4.0
  assess        | 3.0
  goodwill      | 3.0
  change_policy | 2.0
  days_pass     | 3.0
  settle        | 6.0
  drop          | 3.0
  audit         | 2.0
}

data Arrival is Json { id: Int, item_id: Int?, damage: Text? }

// An arrival, whatever came of it, as the server should show it and as the model knows it.
data Recorded { shown: Arrival, scan: Scan }

data ToAssess is Json { id: Int, arrival_id: Int, damage: Text? }

type Run {
  rng: Rng,
  model: Shop = Shop {},
  arrivals: List<Recorded> = [],
  outcomes: Set<Text> = Set(),
}

pub const every_outcome: List<Text> = [
  "exchange ok",
  "exchange not_kept",
  "exchange not_dispatched",
  "held",
  "return ok",
  "return not_kept",
  "cancel ok",
  "canceled owed",
  "canceled returned",
  "cancel not_awaited",
  "cancel already_shipped",
  "cancel not_assessed",
  "dispatch ok",
  "dispatch already_dispatched",
  "dispatch unpaid",
  "dispatch canceled",
  "own slip",
  "wrong slip",
  "unmatched",
  "sender in doubt",
  "match ok",
  "match not_awaited",
  "match wrong_customer",
  "match already_matched",
  "dismiss ok",
  "assess ok",
  "assess not_damaged",
  "assess over_price",
  "damage_charge",
  "goodwill ok",
  "goodwill over_goodwill",
  "goodwill over_paid",
  "refund cut",
  "held off",
  "charged at last",
  "extra_charge",
  "extra_reversal",
  "refund",
  "overdue_charge",
  "overdue_reversal",
  "settle ok",
  "settle out_of_order",
  "settle dropped",
  "drop ok",
  "drop not_droppable",
]

// Returns the kinds of outcome that came up.
pub fn compare_with_model(seed: u64, steps: Int) -> Set<Text> {
  var run = Run { rng: random.new(seed) }
  for _ in 0..4 { run.take_step(:purchase) }
  run.take_step(:change_policy)
  for _ in 0..steps {
    run.take_step(
      Step.all[run.rng.weighted(Step.all.map(step => step.weight)) else panic("no steps")]
    )
  }

  run.take_step(:audit)
  run.wind_down()
  run.outcomes
}

// ## Drawing

fn Run.one_of<T: Copy>(edit self, choices: [T]) -> T { choices[@rng.below(choices.size)] }

fn Run.some_goods(edit self) -> Goods { Goods { sku: @one_of(skus), price: @one_of(prices) } }

// Most requests name an item that suits them, so that the run gets somewhere.
fn Run.some_place(edit self, suits: fn(Item) -> Bool) -> Place {
  suitable = @model.places(suits)
  @one_of(
    if suitable.is_empty() or @rng.chance(0.25) { @model.places(_ => true) } else { suitable }
  )
}

// ## Steps

fn Run.take_step(edit self, step: Step) {
  before = copy @model.chains
  match step {
    :purchase => {
      (customer, sku, price) = (@one_of(customers), @one_of(skus), @one_of([50, 100, 100, 200]))
      @model.buy(buy(customer, sku, price).chain_id, customer, Goods { sku, price: Money(price) })
    }
    :exchange => {
      place = @some_place(item => item.status is :kept and item.is_dispatched)
      goods = @some_goods()
      @post(place, "exchange", json.encode(goods), @model.ask_back(place, goods))
    }
    :give_back => {
      place = @some_place(item => item.status is :kept and item.is_dispatched)
      @post(place, "return", "", @model.ask_back(place, none))
    }
    :cancel => @cancel()
    :dispatch => @dispatch()
    :scan => @scan()
    :mistyped_scan => @record("typo", @some_place(item => item.status is :owed), none)
    :match_by_hand => @match_by_hand()
    :dismiss => @dismiss()
    :assess => @assess()
    :goodwill => @give_goodwill()
    :change_policy => {
      (limit, days) = (@one_of(limits), @rng.between(1, 4))
      expect set_policy(limit, days).status() == 200
      wait(2s)  // A job ships what now fits.
      @model.limit = Money(limit)
      @model.return_days = days
    }
    :days_pass => {
      let_pass(day * @rng.between(1, 2))
      @charge_overdue()
    }
    :settle => @settle()
    :drop => @drop()
    :audit => @audit()
  }

  @model.ship_what_fits()
  if not @model.to_charge().is_empty() {
    wait(2s)  // A job charges what an arrival was holding off.
    @charge_overdue()
    @outcomes.add("charged at last")
  }

  // Reading every chain is slow, so a change to one that should be left alone waits for an audit.
  for index in 0..@model.chains.size {
    if before.get(index) != @model.chains[index] { @compare_chain(index) }
  }
}

fn Run.post(edit self, place: Place, action: Str, body: Str, expected: Str) {
  @expect_outcome(action, admin().post("/items/{@model.item(place).id}/{action}", body), expected)
}

fn Run.expect_outcome(edit self, action: Str, reply: Reply, expected: Str) {
  expect if expected == "ok" {
    reply.status() is 200 | 204
  } else {
    reply.status() == 409 and reply.text_at("code") == expected
  }

  @outcomes.add("{action} {expected}")
}

fn Run.cancel(edit self) {
  is_out_of_stock = @rng.chance(0.6)
  var place = @some_place(item => if is_out_of_stock {
    item.is_in_warehouse()
  } else {
    item.is_open() or item.status is :damaged
  })

  if is_out_of_stock and @model.item(place).is_in_warehouse() {
    place.position = @model.chains[place.chain].original_of(place.position)
    @outcomes.add("canceled {@model.item(place).status.name}")
  }

  @post(place, "cancel", "", @model.cancel(place))
}

fn Run.dispatch(edit self) {
  is_too_late = @rng.chance(0.1)
  place =
    @some_place(item => if is_too_late { item.status is :canceled } else { item.is_in_warehouse() })
  expected = @model.dispatch(place)
  @post(place, "dispatch", "", expected)
  if expected != "ok" { return }

  // The server read the clock a moment after the model did. From here on they have to agree.
  edit chain = @model.chains[place.chain]
  original = chain.original_of(place.position)
  ours = chain.items[original].due_at else return
  theirs = saved(chain).items[original].due_at
  expect theirs is some(due_at) and ours <= due_at <= ours + 3s
  chain.items[original].due_at = theirs
}

// A parcel has its own slip, anyone else's or none, and its sender may be known, unknown or wrong.
fn Run.scan(edit self) {
  is_late = @rng.chance(0.4) and not @model.places(item => item.status is :charged).is_empty()
  sent = @some_place(item => if is_late { item.status is :charged } else { item.is_open() })
  other = @some_place(item => item.is_open())
  slip = @one_of([some(sent), some(other), some(other), none])
  sender = if @rng.chance(0.3) { some(@one_of(customers)) } else { none }
  @record(@model.item(sent).sku, slip, sender)
}

fn Run.record(edit self, sku: Str, slip: Place?, sender: Str?) {
  matched = @model.find_match(sku, slip, sender)
  if @model.doubts_sender(sku, slip, sender) { @outcomes.add("sender in doubt") }
  damage = if @rng.chance(0.4) { some("tear {@arrivals.size}") } else { none }
  arrival = read_as<Arrival>(
    arrive(sku, slip.map(place => @model.item(place).slip), sender, damage: damage)
  )
  expect arrival.damage == damage
  expect arrival.item_id == matched.map(place => @model.item(place).id)
  scan = Scan { arrival_id: arrival.id, sku, slip, sender }
  if matched is some(place) {
    expect @model.receive(place, damage is not none) == "ok"
  } else {
    @model.unmatched.push(scan)
  }

  @arrivals.push(Recorded { shown: arrival, scan })
  @outcomes.add(
    if matched is none { "unmatched" } else if matched == slip { "own slip" } else { "wrong slip" }
  )
}

fn Run.match_by_hand(edit self) {
  if @arrivals.is_empty() { return }
  any_arrival = @rng.below(@arrivals.size)
  unmatched = @arrivals.find_where(arrival => arrival.shown.item_id is none) else any_arrival
  (index, place) =
    (@one_of([unmatched, unmatched, any_arrival]), @some_place(item => item.is_open()))
  (arrival, item_id) = (@arrivals[index].shown, @model.item(place).id)
  named = if @rng.chance(0.4) { some(@one_of(customers)) } else { none }
  expected = if arrival.item_id is none {
    @model.match_by_hand(@arrivals[index].scan, place, named, arrival.damage is not none)
  } else {
    "already_matched"
  }

  @expect_outcome("match", match_to_id(arrival.id, item_id, named), expected)
  if expected != "ok" { return }
  @model.unmatched.retain(scan => scan.arrival_id != arrival.id)
  @arrivals[index].shown.item_id = item_id
}

fn Run.dismiss(edit self) {
  holding_off = @model
    .places(item => item.is_overdue())
    .filter_map(place => @model.unmatched_arrival_for(place))

  // Most are left until a deadline has passed.
  if holding_off.is_empty() and @rng.chance(0.8) { return }
  id = @rng.choice(holding_off) else @rng.choice(@model.unmatched)?.arrival_id else return
  @expect_outcome("dismiss", dismiss(id), "ok")
  @model.unmatched.retain(scan => scan.arrival_id != id)
}

fn Run.assess(edit self) {
  // Some are left for a while, so that other steps meet them.
  if @rng.chance(0.3) { return }
  place = @some_place(item => item.status is :damaged)
  price = @model.item(place).price
  deduction = @one_of([0, 0.01, 25, 50, price, price + 0.01])
  expected = @model.chains[place.chain].assess(place.position, deduction, admin_id)
  @post(place, "assess", json.object().put("deduction", deduction).finish(), expected)
}

fn Run.give_goodwill(edit self) {
  (index, amount) = (@rng.below(@model.chains.size), @one_of(gifts))
  expected = @model.chains[index].give_goodwill(amount, admin_id)
  body = json.object().put("amount", amount).finish()
  reply = admin().post("/chains/{@model.chains[index].id}/goodwill", body)
  @expect_outcome("goodwill", reply, expected)
}

// The job may charge a chain's overdue items in any order, so the model follows the server's.
fn Run.charge_overdue(edit self) {
  for index in 0..@model.chains.size {
    for payment in saved(@model.chains[index]).payments[@model.chains[index].payments.size..] {
      if payment.kind is not :overdue_charge { continue }
      expect @model.to_charge().has(Place { chain: index, position: payment.position })
      @model.chains[index].charge(payment.position)
    }
  }

  expect @model.to_charge().is_empty()
  if not @model.places(item => item.is_overdue()).is_empty() { @outcomes.add("held off") }
}

// ## Billing

// Returns a chain's index and a payment's. As with items, most are ones that suit the request.
fn Run.some_payment(edit self, suits: fn(Chain, Int) -> Bool) -> (Int, Int) {
  var all = List<(Int, Int)>()
  for index, chain in @model.chains {
    for at in 0..chain.payments.size { all.push((index, at)) }
  }

  suitable = all.filter(((index, at)) => suits(@model.chains[index], at))
  @one_of(if suitable.is_empty() or @rng.chance(0.25) { all } else { suitable })
}

fn Run.settle(edit self) {
  wanted = @rng.below(5)
  (index, at) = @some_payment((chain, at) => match wanted {
    0 => chain.is_pending(at)
    1 => chain.payments[at].is_dropped
    2 => chain.next_due() == at
    // Most overdue charges are declined, which leaves some to drop.
    else => chain.next_due() == at and chain.payments[at].kind is not :overdue_charge
  })

  @bill("settle", index, at, @model.chains[index].settle(at))
}

fn Run.drop(edit self) {
  (index, at) = @some_payment(
    (chain, at) => chain.books.reversal_of.has(at) and not chain.payments[at].is_settled
  )
  @bill("drop", index, at, @model.chains[index].drop(at))
}

fn Run.bill(edit self, action: Str, index: Int, at: Int, expected: Str) {
  id = @model.chains[index].payments[at].id
  @expect_outcome(action, admin().post("/payments/{id}/{action}", ""), expected)
  expect collected(@model.chains[index]) >= 0
}

// What the customer is out of pocket, counting only what billing has carried out.
fn collected(chain: Chain) -> Money {
  chain.payments
    .filter(paid => paid.is_settled)
    .sum(paid => if paid.is_to_customer() { -paid.amount } else { paid.amount })
}

data Due is Json { id: Int, chain_id: Int, kind: Kind, amount: Money, is_reversed: Bool = false }

// Everything comes back and is assessed, and billing works through its list, dropping whatever it
// may. Whatever went before, it never has to collect for an item that's back, and no refund is left
// waiting.
fn Run.wind_down(edit self) {
  var paid = Map.of(@model.chains, chain => (chain.id, collected(chain)))
  for item in list_at<Item>("/owed") {
    arrival = arrive("unlabeled", item.slip).int_at("id")
    expect match_to_id(arrival, item.id).status() == 200
  }

  var deducted = Map.of(@model.chains, chain => (chain.id, chain.books.deducted))
  for place in @model.places(item => item.status is :damaged) {
    price = @model.item(place).price
    @post(place, "assess", json.object().put("deduction", price).finish(), "ok")
    deducted.get_or_insert(@model.chains[place.chain].id, 0) += price
  }

  loop {
    round = list_at<Due>("/payments/due")
    if round.is_empty() { break }
    for due in round {
      expect due.is_reversed or due.kind is not :overdue_charge
      action = if due.is_reversed { "drop" } else { "settle" }
      expect admin().post("/payments/{due.id}/{action}", "").status() == 204
      if due.is_reversed { continue }
      edit balance = paid.get_or_insert(due.chain_id, 0)
      balance += if due.kind is :extra_charge | :damage_charge { due.amount } else { -due.amount }
      expect balance >= 0
    }
  }

  for chain in @model.chains {
    expect paid.get(chain.id) == deducted.get(chain.id)
      .map(sum => max(sum + saved(chain).value([:kept]) - chain.books.gifted, 0))
  }
}

// ## Comparing

fn read_as<T: Json + Owned>(reply: Reply) -> T { json.decode<T>(reply.body) }

data Page<T> { items: List<T>, next: Text? }
Page<T: Json> is Json

// The pages are small, so that most lists have several.
fn list_at<T: Json + Owned>(path: Str) -> List<T> {
  var all = List<T>(), after = ""
  loop {
    page = read_as<Page<T>>(admin().get("{path}?limit=8&after={after}"))
    all.append(take page.items)
    after = page.next else return all
  }
}

fn saved(chain: Chain) -> Chain { read_as<Chain>(admin().get("/chains/{chain.id}")) }

fn Run.compare_chain(edit self, index: Int) {
  edit chain = @model.chains[index]
  actual = saved(chain)
  expect actual.items.size == chain.items.size
  for position, item in actual.items {
    if chain.items[position].id != 0 { continue }
    chain.items[position].id = item.id
    chain.items[position].slip = item.slip
  }

  expect actual.payments.size == chain.payments.size
  for at, payment in actual.payments {
    if chain.payments[at].id == 0 { chain.payments[at].id = payment.id }
  }

  expect actual == Chain { ..chain, books: Books {} }
  for payment in chain.payments { @outcomes.add(payment.kind.name) }
  if chain.held is not none { @outcomes.add("held") }
  if chain.surplus() > 0 { @outcomes.add("refund cut") }
}

fn Run.audit(edit self) {
  for index in 0..@model.chains.size { @compare_chain(index) }
  expect list_at<Item>("/shipments") == @items_where(
    (chain, position, item) => item.is_in_warehouse() and not chain.is_unpaid(position)
  )
  arrivals = @arrivals.map(arrival => arrival.shown)
  expect list_at<Arrival>("/arrivals") == arrivals
  damaged = @model.places(item => item.status is :damaged).map(place => @model.item(place).id)
  expect list_at<ToAssess>("/assessments") == arrivals.filter_map(arrival => {
    id = try damaged.first_where(id => arrival.item_id == id)
    ToAssess { id, arrival_id: arrival.id, damage: arrival.damage }
  })

  expect list_at<Instruction>("/payments/due").sorted_by(due => due.chain_id)
    == @model.payments_due()

  var owed_by_anyone = List<Item>()
  for customer in customers {
    if not @model.chains.any(chain => chain.customer == customer) { continue }
    path = "/customers/{customer}/owed"
    owed = @items_where((chain, _, item) => chain.customer == customer and item.is_open())
    expect list_at<Item>(path) == owed
    expect admin().get(path).json_at("unreturned") == "{@model.unreturned(customer)}"
    owed_by_anyone += owed
  }

  expect list_at<Item>("/owed") == owed_by_anyone
}

fn Run.items_where(self, is_wanted: fn(Chain, Int, Item) -> Bool) -> List<Item> {
  @model
    .places(_ => true)
    .filter(place => is_wanted(@model.chains[place.chain], place.position, @model.item(place)))
    .map(place => Item {
      ..@model.item(place),
      unmatched_arrival_id: @model.unmatched_arrival_for(place),
    })
    .sorted_by(item => item.id)
}
