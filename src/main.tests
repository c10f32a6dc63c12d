// These tests call the real server over HTTP.
import server/db { Schema }
import server/scenarios { anonymous }
import server/test_db
import ./shop { admin, fake_keys, hire, set_policy }

with scenarios
with Keys, KeyChecks = fake_keys()

fn with_server(scene: fn()) { test_db.run(main, database.Migrations.steps, scene) }

// ## Accounts and policy

test "only an admin hands out tokens, and a new token ends the last one" {
  with_server(() => {
    agent = hire("agent")
    expect agent.get("/policy").status() == 200 and anonymous().get("/policy").status() == 401
    expect agent.post("/accounts/2/token", "").status() == 403
    expect admin().post("/accounts/2/token", "").status() == 201
    expect agent.get("/policy").status() == 401
  })
}

test "an admin sets the policy" {
  with_server(() => {
    expect admin().get("/policy").body == `{"unreturned_limit":500.00,"return_days":30}`
    expect set_policy(250, days: 14).status() == 200
    expect set_policy(-1).status() == 400 and set_policy(250, days: 0).status() == 400
    expect admin().get("/policy").body == `{"unreturned_limit":250.00,"return_days":14}`
  })
}
