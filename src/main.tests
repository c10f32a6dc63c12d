// Starts the real server for the scenes in scenes/, and has the tests that span all of its routes.
import sql
import server/access_test { Customer }
import server/db { Schema }
import server/request_search
import server/scenarios
import server/test_db
import ./drawn_run
import ./shop {
  admin, arrive, assess, buy, cancel, drop, exchange, fake_keys, first_due, give_goodwill, hire,
  match_by_hand, set_policy, settle, swap_early, try_return,
}

with scenarios
with Keys, KeyChecks = fake_keys()

pub fn with_server(scene: fn()) { test_db.run(main, database.Migrations.steps, scene) }

// Starts the server on a database that has had just the first migrations, and then these rows.
pub fn with_old_database(steps: Size, inserts: [Sql], scene: fn()) {
  test_db.run(main, database.Migrations.steps[..steps], inserts: inserts, scene)
}

// ## Every route

const writes: List<(Text, Text, Text)> = [
  ("admin", "POST", "/accounts"),
  ("admin", "POST", "/accounts/99/token"),
  ("admin", "PUT", "/policy"),
  ("agent", "POST", "/purchases"),
  ("agent", "POST", "/items/99/exchange"),
  ("agent", "POST", "/items/99/return"),
  ("agent", "POST", "/items/99/cancel"),
  ("agent", "POST", "/items/99/assess"),
  ("agent", "POST", "/chains/99/goodwill"),
  ("agent", "POST", "/arrivals/99/match"),
  ("agent", "POST", "/arrivals/99/dismiss"),
  ("warehouse", "POST", "/arrivals"),
  ("warehouse", "POST", "/items/99/dispatch"),
  ("billing", "POST", "/payments/99/settle"),
  ("billing", "POST", "/payments/99/drop"),
]

test "each write is for its own role, and for admins" {
  with_server(() => {
    for role in Role.all {
      client = hire(role.name).with_header("idempotency-key", "key")
      for (allowed, method, path) in writes {
        reply = if method == "PUT" { client.put(path, `{}`) } else { client.post(path, `{}`) }
        expect (reply.status() != 403) == (role.name == allowed or role is :admin)
      }
    }
  })
}

// Passes through every route and status, so that the searches below have examples to start from.
fn set_up_shop(name: Str) -> Customer {
  _ = set_policy(500)  // The search may have lowered the limit since the last customer was set up.
  (coat, hat) = (buy(name, "coat", 400), buy(name, "hat", 20))
  _ = exchange(swap_early(coat, "coat-l", 450), "coat-xl", 300)
  _ = try_return(hat)
  _ = cancel(hat)
  _ = exchange(hat, "crown", 30)
  _ = cancel(hat)
  due = admin().get("/payments/due")
  _ = drop(due.int_at("items.{due.int_at("items.size") - 1}.id"))
  _ = exchange(hat, "cap", 10)
  _ = match_by_hand(arrive("unlabeled", none).int_at("id"), hat, name)
  _ = arrive("brick", coat.slip, sender: name)
  scarves = [buy(name, "scarf", 10), buy(name, "scarf", 10)]
  for scarf in scarves {
    _ = exchange(scarf, "shawl", 10)
    _ = arrive("scarf", scarf.slip, damage: "torn")
  }

  _ = assess(scarves[0], "5")
  _ = give_goodwill(scarves[1], "5")
  _ = settle(first_due())
  for list in ["owed", "chains"] { _ = admin().get("/customers/{name}/{list}") }
  cashier = hire("billing")
  Customer {
    people: [admin(), cashier],
    refused: [(cashier, "POST PUT PATCH DELETE /* except /payments/*")],
  }
}

test "no route lets a stranger in, or lets billing change anything but payments" {
  set_time_limit(5m)
  access_test.run(with_server, set_up_shop, [:shared("/*")])
}

test "no sequence of requests panics or breaks a rule" (seed: request_search.Seed) {
  set_time_limit(5m)
  request_search.run(with_server, seed, set_up_shop)
}

// ## Against a plain model

test "any run of 120 requests leaves what a plain model does" (seed: u64) {
  set_time_limit(5m)
  with_server(() => _ = drawn_run.compare_with_model(seed, steps: 120))
}

// This one is longer, and also checks that the drawing reaches every kind of outcome.
test "a run of 800 requests leaves what a plain model does" {
  set_time_limit(5m)
  with_server(() => {
    reached = drawn_run.compare_with_model(1, steps: 800)
    for outcome in drawn_run.every_outcome { expect reached.has(outcome) }
  })
}
