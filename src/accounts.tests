import keys
import random
import tasks
import server/scenarios { TestClient, anonymous, wait }
import ./releases { with_stored_rows }
import ./scenes { new_user, admin, with_server, with_token }

with scenarios
with Keys, keys.KeyChecks = scenes.test_keys()

test "the admin adds an account, and a stranger can't" {
  with_server(() => {
    body = `{"name":"ann","role":"caseworker"}`
    expect anonymous().post("/accounts", body).status() == 401
    expect admin().post("/accounts", body).int_at("id") == 2
    expect admin().post("/accounts", `{"name":" ","role":"caseworker"}`).status() == 400
    expect admin().post("/accounts", `{"name":"bo","role":"judge"}`).status() == 400
  })
}

test "only a manager lists accounts or hands out tokens" {
  with_server(() => {
    for role in ["assessor", "caseworker"] {
      client = new_user(role, role)
      expect client.get("/accounts").status() == 403
      expect client.post("/accounts/1/token", "").status() == 403
    }

    expect new_user("max", "manager").get("/accounts").int_at("items.size") == 4
    expect admin().post("/accounts/99/token", "").status() == 404
  })
}

test "a token stops working once it's replaced or revoked" {
  with_server(() => {
    first = new_user("max", "manager")
    second = with_token("max", admin().post("/accounts/2/token", "").text_at("token"))
    expect first.get("/accounts").status() == 401 and second.get("/accounts").status() == 200
    expect admin().delete("/accounts/2/token").status() == 204
    expect second.get("/accounts").status() == 401
  })
}

test "a manager can't take a token for the admin's account, or be told that it's revoked" {
  with_server(() => {
    reply = new_user("max", "manager").call(each("POST", "DELETE"), "/accounts/1/token", "")
    expect reply.status() == 409
    expect admin().get("/accounts").status() == 200
  })
}

test "a token that an earlier release stored for the admin's account no longer works" {
  rows: List<Text> = [
    "update account set token_hash = sha256('for the admin')",
    "insert into account (name, role, token_hash) values ('max', 'manager', sha256('for max'))",
  ]

  with_stored_rows(:before_admin_token_ban, rows, () => {
    expect with_token("second admin", "for the admin").get("/accounts").status() == 401
    expect with_token("max", "for max").get("/accounts").status() == 200
  })
}

test "a manager can't undo their revocation with a request that they began before it" {
  with_server(() => {
    manager = new_user("max", "manager").with_slow_body(800ms)
    statuses = tasks.map_index(2, i => {
      if i == 0 {
        return manager.post("/accounts/2/token", "\{      \}").status()
      }

      wait(400ms)
      admin().delete("/accounts/2/token").status()
    })

    expect statuses == [401, 204]
  })
}

data Issued { account_id: Int, client: TestClient, is_current: Bool = true }

// The model believes each reply: a success ends all of that account's earlier tokens.
test "an account has one token at most, which ends when a reply says so" {
  var rng = random.new(u64(each(0..3)))
  with_server(() => {
    var tokens: List<Issued> = [Issued { account_id: 1, client: admin() }]
    for role in ["manager", "caseworker", "assessor"] {
      tokens.push(Issued { account_id: tokens.size + 1, client: new_user(role, role) })
    }

    for _ in 0..25 {
      (by, account_id) = (rng.below(2) * rng.below(tokens.size), 1 + rng.below(4))
      method = if rng.below(3) == 0 { "DELETE" } else { "POST" }
      reply = tokens[by].client.call(method, "/accounts/{account_id}/token", "")
      for edit token in tokens {
        if reply.status() < 300 and token.account_id == account_id { token.is_current = false }
      }

      if reply.status() == 201 {
        tokens.push(Issued { account_id, client: with_token("next", reply.text_at("token")) })
      }

      for token in tokens {
        expect token.client.get("/schemes").status() == if token.is_current { 200 } else { 401 }
      }
    }

    expect tokens.size > 6
  })
}
