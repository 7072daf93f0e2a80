import keys
import server/scenarios { anonymous }
import ./scenes { admin, with_server }

with scenarios
with Keys, keys.KeyChecks = scenes.test_keys()

test "the admin adds an account, and a stranger can't" {
  with_server(() => {
    body = `{"name":"ann","role":"caseworker"}`
    expect anonymous().post("/accounts", body).status() == 401
    expect admin().post("/accounts", body).int_at("id") == 2
    expect admin().post("/accounts", `{"name":" ","role":"caseworker"}`).status() == 400
    expect admin().post("/accounts", `{"name":"bo","role":"judge"}`).status() == 400
  })
}
