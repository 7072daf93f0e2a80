import keys
import server/scenarios
import ./scenes { admin, case_json, new_user, scheme_json, with_server }

with scenarios
with Keys, keys.KeyChecks = scenes.test_keys()

test "the whole office shares a case, and an assessor doesn't see one that has no claim" {
  with_server(() => {
    scheme_id = admin().post("/schemes", scheme_json("Housing")).int_at("id")
    (ann, bo) = (new_user("ann", "caseworker"), new_user("bo", "caseworker"))
    id = ann.post("/cases", case_json("H/1", scheme_id)).int_at("id")
    _ = ann.post("/cases", case_json("H/2", scheme_id))
    expect bo.get("/cases/{id}").text_at("reference") == "H/1"
    expect bo.get("/cases").int_at("items.size") == 2
    expect bo.get("/cases?reference=H%2F1").int_at("items.size") == 1

    assessor = new_user("asa", "assessor")
    expect assessor.get("/cases").int_at("items.size") == 0
    expect assessor.get("/cases/{id}").status() == 404
    expect assessor.post("/cases", case_json("H/3", scheme_id)).status() == 403
  })
}

test "a case needs a scheme and a reference of its own, which deleting it frees" {
  with_server(() => {
    scheme_id = admin().post("/schemes", scheme_json("Housing")).int_at("id")
    expect admin().post("/cases", case_json("H/1", 99)).text_at("code") == "unknown_scheme"
    id = admin().post("/cases", case_json("H/1", scheme_id)).int_at("id")
    expect admin().post("/cases", case_json("H/1", scheme_id)).text_at("code") == "reference_taken"
    expect admin().delete("/cases/{id}").status() == 204
    expect admin().post("/cases", case_json("H/1", scheme_id)).status() == 201
  })
}
