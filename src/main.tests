// These tests call the real server over HTTP.
import server/db { Schema }
import server/scenarios { anonymous }
import server/test_db
import ./shop { admin, buy, fake_keys, hire, ledger, purchase, set_policy, statuses }

with scenarios
with Keys, KeyChecks = fake_keys()

fn with_server(scene: fn()) { test_db.run(main, database.Migrations.steps, scene) }

// ## Accounts and policy

test "only an admin hands out tokens, and a new token ends the last one" {
  with_server(() => {
    agent = hire("agent")
    expect agent.get("/policy").status() == 200 and anonymous().get("/policy").status() == 401
    expect agent.post("/accounts/2/token", "").status() == 403
    expect admin().post("/accounts/2/token", "").status() == 201
    expect agent.get("/policy").status() == 401
  })
}

test "an admin sets the policy" {
  with_server(() => {
    expect admin().get("/policy").body == `{"unreturned_limit":500.00,"return_days":30}`
    expect set_policy(250, days: 14).status() == 200
    expect set_policy(-1).status() == 400 and set_policy(250, days: 0).status() == 400
    expect admin().get("/policy").body == `{"unreturned_limit":250.00,"return_days":14}`
  })
}

// ## Purchases

test "a purchase begins a chain" {
  with_server(() => {
    jacket = buy("ann", "jacket-m", 100)
    _ = buy("bo", "hat", 20)
    expect statuses(jacket) == "jacket-m kept" and ledger(jacket) == "purchase 100.00"
    expect admin().get("/customers/ann/chains").int_at("items.size") == 1
    expect admin().get("/chains/99").status() == 404
  })
}

test "a purchase is refused if it's malformed or already recorded" {
  with_server(() => {
    (agent, body) = (hire("agent"), purchase("ann", "hat", 20))
    for price in ["-1", "0.001", "10000000.01"] {
      expect agent.post("/purchases", body.replace(`:20`, ":{price}")).status() == 400
    }

    expect agent.post("/purchases", purchase("ann ", "hat", 20)).status() == 400
    expect agent.post("/purchases", body).status() == 201
    expect agent.post("/purchases", body).text_at("code") == "already_recorded"
  })
}
