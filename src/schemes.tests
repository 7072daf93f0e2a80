import keys
import server/scenarios
import ./scenes { admin, new_user, two_stage_scheme_json, with_server }

with scenarios
with Keys, keys.KeyChecks = scenes.test_keys()

test "a manager adds a scheme, which everyone can read" {
  with_server(() => {
    ann = new_user("ann", "caseworker")
    expect ann.post("/schemes", two_stage_scheme_json("Housing")).status() == 403
    added = admin().post("/schemes", two_stage_scheme_json("Housing"))
    expect added.status() == 201 and added.text_at("stages.1.name") == "Court"
    expect ann.get("/schemes/{added.int_at("id")}").body == added.body
    expect ann.get("/schemes").json_at("items.0.threshold") == "1500.00"
    expect admin().post("/schemes", two_stage_scheme_json("Housing")).text_at("code")
      == "name_taken"
  })
}

test "a scheme's figures have to make sense" {
  with_server(() => {
    good = two_stage_scheme_json("Housing")
    expect admin().post("/schemes", good.replace("1500", "499.99")).text_at("code")
      == "threshold_too_low"
    for (right, wrong) in [("200", "-1"), ("200", "200.001"), ("60", "0")] {
      expect admin().post("/schemes", good.replace(right, wrong)).status() == 400
    }

    expect admin().post("/schemes", `{"name":"None","threshold":1,"stages":[]}`).status() == 400
    expect admin().get("/schemes").int_at("items.size") == 0
  })
}

// Many JSON writers escape all but ASCII, which takes up to 12 bytes a character.
test "a scheme may have 50 stages with the longest names, however they're written" {
  with_server(() => {
    name = `\ud842\udfb7`.repeat(200)
    stage = "\{\"name\":\"{name}\",\"fixed_fee\":200,\"hourly_rate\":60}"
    stages = List.filled(50, stage).join(",")
    added =
      admin().post("/schemes", "\{\"name\":\"{name}\",\"threshold\":10000,\"stages\":[{stages}]}")
    expect added.status() == 201 and added.int_at("stages.size") == 50
  })
}
