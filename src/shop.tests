// Helpers for scenes, which run the real server beside an empty database on a simulated clock.
import json { Json }
import keys { FakeKeys }
import uuid
import server/scenarios { Reply, TestClient, as_user, day, kill, start, wait }

const admin_token: Str = "the admin's token for tests"

// The test database accepts any client, so its password is empty.
pub fn fake_keys() -> FakeKeys {
  FakeKeys.with_keys([("DATABASE_URL", "".bytes), ("ADMIN_TOKEN", admin_token.bytes)])
}

pub fn with_token(name: Str, token: Str) -> TestClient {
  as_user(name).with_header("authorization", "Bearer {token}")
}

pub fn admin() -> TestClient { with_token("admin", admin_token) }

pub fn hire(role: Str) -> TestClient {
  body = json.object().put("name", role).put("role", role).finish()
  id = admin().post("/accounts", body).int_at("id")
  with_token(role, admin().post("/accounts/{id}/token", "").text_at("token"))
}

pub fn set_policy(limit: Int, days: Int = 30) -> Reply {
  admin()
    .put("/policy", json.object().put("unreturned_limit", limit).put("return_days", days).finish())
}

pub fn unique_text() -> Text { "{uuid.v4(Random.bytes(16))}" }

pub fn purchase(customer: Str, sku: Str, price: Int, order_line: Str? = none) -> Text {
  json.object()
    .put("customer", customer)
    .put("order_line", order_line else unique_text())
    .put("payment_reference", "card of {customer}")
    .put("sku", sku)
    .put("price", price)
    .finish()
}

// An item that a customer has been sent.
pub data Sent { id: Int, chain_id: Int, sku: Text, slip: Text }

// `reply` shows a chain.
pub fn item_at(reply: Reply, position: Int) -> Sent {
  path = "items.{position}"
  Sent {
    id: reply.int_at("{path}.id"),
    chain_id: reply.int_at("id"),
    sku: reply.text_at("{path}.sku"),
    slip: reply.text_at("{path}.slip"),
  }
}

pub fn last_item(reply: Reply) -> Sent { item_at(reply, reply.int_at("items.size") - 1) }

pub fn show_chain(id: Int) -> Reply { admin().get("/chains/{id}") }

pub fn buy(customer: Str, sku: Str, price: Int) -> Sent {
  last_item(admin().post("/purchases", purchase(customer, sku, price)))
}

pub fn exchange(item: Sent, sku: Str, price: Int) -> Reply {
  admin()
    .post("/items/{item.id}/exchange", json.object().put("sku", sku).put("price", price).finish())
}

pub fn dispatch(item: Sent, by: TestClient = admin()) -> Reply {
  by.post("/items/{item.id}/dispatch", "")
}

pub fn try_return(item: Sent) -> Reply { admin().post("/items/{item.id}/return", "") }

pub fn authorize_return(item: Sent) { expect try_return(item).status() == 200 }

pub fn cancel(item: Sent) -> Reply { admin().post("/items/{item.id}/cancel", "") }

// The deduction is sent as it's written here.
pub fn assess(item: Sent, deduction: Str, by: TestClient = admin()) -> Reply {
  by.post("/items/{item.id}/assess", "\{\"deduction\":{deduction}}")
}

// The amount is sent as it's written here.
pub fn give_goodwill(item: Sent, amount: Str, by: TestClient = admin()) -> Reply {
  by.post("/chains/{item.chain_id}/goodwill", "\{\"amount\":{amount}}")
}

pub fn to_ship() -> Text {
  columns(admin().get("/shipments"), "items", "customer", "sku")
}

pub fn to_assess() -> Text {
  columns(admin().get("/assessments"), "items", "sku", "damage")
}

pub fn unreturned(customer: Str) -> Text {
  admin().get("/customers/{customer}/owed").json_at("unreturned")
}

fn settle_extra_charge(chain_id: Int) {
  due = admin().get("/payments/due")
  for i in 0..due.int_at("items.size") {
    if due.int_at("items.{i}.chain_id") == chain_id
        and due.text_at("items.{i}.kind") == "extra_charge" {
      expect settle(due.int_at("items.{i}.id")).status() == 204
    }
  }
}

// An exchange that has to ship early. Returns the replacement, once any extra charge has
// been settled and it has been dispatched.
pub fn swap_early(item: Sent, sku: Str, price: Int) -> Sent {
  replacement = last_item(exchange(item, sku, price))
  expect replacement.id != item.id
  settle_extra_charge(item.chain_id)
  expect dispatch(replacement).status() == 204
  replacement
}

data Scan is Json { sku: Text, slip: Text?, sender: Text?, damage: Text? }

pub fn arrive(
  sku: Str,
  slip: Str?,
  sender: Str? = none,
  key: Str? = none,
  damage: Str? = none,
  by: TestClient = admin(),
) -> Reply {
  clerk = by.with_header("idempotency-key", key else unique_text())
  clerk.post("/arrivals", json.encode(Scan { sku, slip, sender, damage }))
}

pub fn send_back(item: Sent) {
  expect arrive(item.sku, item.slip).int_at("item_id") == item.id
}

pub fn send_back_damaged(item: Sent) {
  expect arrive(item.sku, item.slip, damage: "torn").int_at("item_id") == item.id
}

data Match is Json { item_id: Int, customer: Text? }

pub fn match_to_id(
  arrival_id: Int,
  item_id: Int,
  customer: Str? = none,
  by: TestClient = admin(),
) -> Reply {
  by.post("/arrivals/{arrival_id}/match", json.encode(Match { item_id, customer }))
}

pub fn match_by_hand(arrival_id: Int, item: Sent, customer: Str? = none) -> Reply {
  match_to_id(arrival_id, item.id, customer)
}

pub fn dismiss(arrival_id: Int, by: TestClient = admin()) -> Reply {
  by.post("/arrivals/{arrival_id}/dismiss", "")
}

// Time passes quickest while the server is off. Its jobs then get five seconds to catch up.
pub fn let_pass(time: Duration) {
  kill()
  wait(time)
  start([])
  wait(5s)
}

// Shows two fields of each entry of a list, as in "purchase 100.00, refund 20.00".
pub fn columns(reply: Reply, list: Str, first: Str, second: Str) -> Text {
  List
    .filled_by(reply.int_at("{list}.size"), i => {
      "{reply.json_at("{list}.{i}.{first}")} {reply.json_at("{list}.{i}.{second}")}".replace(
        `"`,
        "",
      )
    })
    .join(", ")
}

pub fn ledger(item: Sent) -> Text {
  columns(show_chain(item.chain_id), "payments", "kind", "amount")
}

pub fn statuses(item: Sent) -> Text { columns(show_chain(item.chain_id), "items", "sku", "status") }

pub fn totals(item: Sent) -> Text {
  chain = show_chain(item.chain_id)
  "{chain.json_at("paid_in")} in, {chain.json_at("refunded")} out"
}

pub fn offered() -> Text {
  columns(admin().get("/payments/due"), "items", "kind", "amount")
}

// The id of the first payment on billing's list.
pub fn first_due() -> Int { admin().get("/payments/due").int_at("items.0.id") }

pub fn settle(payment_id: Int, by: TestClient = admin()) -> Reply {
  by.post("/payments/{payment_id}/settle", "")
}

pub fn drop(payment_id: Int, by: TestClient = admin()) -> Reply {
  by.post("/payments/{payment_id}/drop", "")
}

// Leaves Ann with an overdue charge of 100.00 that's unsettled, and a refund of 60.00 behind it.
pub fn overdue_jacket() -> Sent {
  jacket = buy("ann", "jacket", 100)
  _ = swap_early(jacket, "vest", 40)
  let_pass(day * 30)
  expect ledger(jacket) == "purchase 100.00, overdue_charge 100.00, refund 60.00"
  jacket
}
