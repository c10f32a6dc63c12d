// Tokens, and the policy that an admin sets.
import keys
import server/scenarios { TestClient, anonymous }
import ../access { Role }
import ../main { with_server }
import ../shop { admin, fake_keys, hire, set_policy, with_token }

with scenarios
with Keys, keys.KeyChecks = fake_keys()

// ## Accounts

test "only an admin hands out tokens, and a new token ends the last one" {
  with_server(() => {
    agent = hire("agent")
    expect agent.get("/policy").status() == 200 and anonymous().get("/policy").status() == 401
    expect agent.post("/accounts/2/token", "").status() == 403
    expect admin().post("/accounts/2/token", "").status() == 201
    expect agent.get("/policy").status() == 401
  })
}

test "the health check needs no token, but a list does" {
  with_server(() => {
    expect anonymous().get("/healthz").status() == 200 and anonymous().get("/owed").status() == 401
  })
}

test "the first admin isn't told that their token was replaced while it still works" {
  with_server(() => {
    expect admin().post("/accounts/1/token", "").text_at("code") == "token_is_a_setting"
    expect admin().get("/policy").status() == 200
  })
}

type AccountIndex = Int where 0 <= it <= 4

test "each account has one token that works, whichever are replaced" (replaced: [AccountIndex; 6]) {
  with_server(() => {
    // These are accounts 1 to 5. The sixth does the replacing, so that its own token stays.
    var current = [admin()] + Role.all.map(role => hire(role.name)), ended = List<TestClient>()
    manager = hire("admin")
    for index in replaced {
      reply = manager.post("/accounts/{index + 1}/token", "")
      if reply.status() != 201 {
        expect index == 0 and reply.status() == 409
        continue
      }

      ended.push(replace(edit current[index], with_token("new", reply.text_at("token"))))
    }

    for client in current { expect client.get("/policy").status() == 200 }
    for client in ended { expect client.get("/policy").status() == 401 }
  })
}

// ## Policy

test "an admin sets the policy" {
  with_server(() => {
    expect admin().get("/policy").body == `{"unreturned_limit":500.00,"return_days":30}`
    expect set_policy(250, days: 14).status() == 200
    expect set_policy(-1).status() == 400 and set_policy(250, days: 0).status() == 400
    expect admin().get("/policy").body == `{"unreturned_limit":250.00,"return_days":14}`
  })
}

test "a policy's limit is up to 1,000,000,000.00, and its time to return up to 3,650 days" {
  with_server(() => {
    largest = `{"unreturned_limit":1000000000.00,"return_days":3650}`
    expect admin().put("/policy", largest).status() == 200
    for too_large in [largest.replace(".00", ".01"), largest.replace("3650", "3651")] {
      expect admin().put("/policy", too_large).status() == 400
    }

    expect admin().get("/policy").body == largest
  })
}
