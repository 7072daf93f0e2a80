import json { Json }
import keys
import random
import tasks
import server/scenarios { Reply, TestClient }
import ./releases { case_row, with_stored_rows }
import ./scenes {
  TestCase, admin, case_json, change_reference, new_user, one_stage_case, one_stage_scheme_json,
  refusal, three_one_stage_cases, two_stage_scheme_json, with_server,
}
import ./spellings { letters, written }

with scenarios
with Keys, keys.KeyChecks = scenes.test_keys()

test "the whole office shares a case, and an assessor doesn't see one that has no claim" {
  with_server(() => {
    scheme_id = admin().post("/schemes", two_stage_scheme_json("Housing")).int_at("id")
    (ann, bo) = (new_user("ann", "caseworker"), new_user("bo", "caseworker"))
    id = ann.post("/cases", case_json("H/1", scheme_id)).int_at("id")
    _ = ann.post("/cases", case_json("H/2", scheme_id))
    expect bo.get("/cases/{id}").text_at("reference") == "H/1"
    expect bo.get("/cases").int_at("items.size") == 2
    expect bo.get("/cases?reference=H%2F1").int_at("items.size") == 1

    assessor = new_user("asa", "assessor")
    expect assessor.get("/cases").int_at("items.size") == 0
    expect assessor.get("/cases/{id}").status() == 404
    expect assessor.post("/cases", case_json("H/3", scheme_id)).status() == 403
  })
}

test "a case needs a scheme and a reference of its own, which deleting it frees" {
  with_server(() => {
    scheme_id = admin().post("/schemes", two_stage_scheme_json("Housing")).int_at("id")
    expect admin().post("/cases", case_json("H/1", 99)).text_at("code") == "unknown_scheme"
    id = admin().post("/cases", case_json("H/1", scheme_id)).int_at("id")
    expect admin().post("/cases", case_json("H/1", scheme_id)).text_at("code") == "reference_taken"
    expect admin().delete("/cases/{id}").status() == 204
    expect admin().post("/cases", case_json("H/1", scheme_id)).status() == 201
  })
}

// ## References that read the same

fn open_case(reference: Str) -> Reply { admin().post("/cases", case_json(reference, 1)) }

data Found is Json { reference: Text }

// The references of the cases that the client finds.
fn look_up(client: TestClient, reference: Str) -> List<Text> {
  reply = client.get("/cases?reference={reference.percent_encode()}")
  json.decode<List<Found>>(reply.json_at("items")).map(case => case.reference)
}

// An earlier release opened these cases, when references were compared exactly.
fn with_stored_cases(references: [Text], scene: fn()) {
  with_stored_rows(:before_reading_hashes, references.map(each => case_row(each)), scene)
}

test "a matter isn't opened again under a reference that reads the same" {
  with_server(() => {
    _ = admin().post("/schemes", one_stage_scheme_json())
    id = open_case("H/1").int_at("id")
    for again in ["h/1", "H/1 ", "H/\u{200b}1"] {
      reply = open_case(again)
      expect reply.status() == 409 and reply.text_at("code") == "reference_taken"
    }

    for other in ["H 1", "H-1"] { expect open_case(other).status() == 201 }
    expect look_up(new_user("ann", "caseworker"), "h/1") == ["H/1"]
    expect look_up(new_user("asa", "assessor"), "h/1") == []
    expect admin().delete("/cases/{id}").status() == 204
    expect open_case("h/1").status() == 201
  })
}

test "stored cases that read the same go on working, and no more can join them" {
  with_stored_cases(["H/1", "h/1"], () => {
    worker = new_user("ann", "caseworker")
    for id in [1, 2] {
      case = TestCase(id, worker, stage_ids: [1])
      _ = case.approve(case.advice, "time", 800)
      expect case.work(case.advice, 60).status() == 201
      expect case.submit().json_at("total") == "200.00"
    }

    expect look_up(worker, "H/1") == ["H/1", "h/1"]
    expect open_case("H/1 ").status() == 409
  })
}

test "a reference whose reading is far longer than it is can be opened and found" {
  with_server(() => {
    _ = admin().post("/schemes", one_stage_scheme_json())
    long = "\u{fdfa}".repeat(200)
    expect open_case(long).status() == 201 and open_case(long).status() == 409
    expect look_up(admin(), long) == [long]
  })
}

// Matter `number` has a reference that no other matter has, though its neighbors' come close.
fn spell(edit rng: random.Rng, number: Int) -> Text {
  written(edit rng, number / 2, number / 2 % letters.size, number % letters.size)
}

test "a matter has no second case however it's written, and no other is mistaken for it" {
  set_time_limit(2m)
  var rng = random.new(1)

  // An earlier release stored none, one or two cases for each matter.
  stored = List.filled_by(90, number => {
    Set.of(List.filled_by(number % 3, _ => spell(edit rng, number))).keys()
  })

  tries = List.filled_by(stored.size, number => List.filled_by(5, _ => spell(edit rng, number)))

  with_stored_cases(stored.flat_map(each => each), () => {
    for number, typed in tries {
      var expected = copy stored[number]
      for i, reply in tasks.map_index(3, i => open_case(typed[i])) {
        if reply.status() == 201 {
          expect expected == []
          expected.push(typed[i])
        } else {
          expect reply.text_at("code") == "reference_taken"
        }
      }

      expect expected != [] and look_up(admin(), typed[3]) == expected

      // The reference is only free once the last of its cases has gone.
      for _ in expected {
        expect open_case(typed[4]).status() == 409
        id = admin().get("/cases?reference={typed[4].percent_encode()}").int_at("items.0.id")
        expect admin().delete("/cases/{id}").status() == 204
      }

      expect open_case(typed[4]).text_at("reference") == typed[4]
    }
  })
}

// ## Changing a reference

test "a case under the wrong scheme gives up its reference once it earns nothing" {
  with_server(() => {
    (wrong, other, _) = three_one_stage_cases()
    _ = wrong.bill(700)
    for reference in ["H/1 void", "h/2"] {
      reply = change_reference(wrong.id, reference)
      expect reply.status() == 409 and reply.text_at("code") == "case_earns"
    }

    _ = wrong.correct_time(1, 0)
    claims = admin().get("{wrong.path}/claims")
    expect refusal(change_reference(wrong.id, "h/2")) == "409 reference_taken"
    for reference in ["", " ", "x".repeat(201)] {
      expect change_reference(wrong.id, reference).status() == 400
    }

    for body in [`{"reference":"H/1 void","scheme_id":1}`, `{"reference":null}`, `{}`] {
      expect admin().patch(wrong.path, body).status() == 400
    }

    for client in [wrong.worker, new_user("asa", "assessor")] {
      expect change_reference(wrong.id, "H/1 void", client).status() == 403
    }

    expect change_reference(99, "H/1 void").status() == 404
    changed = change_reference(wrong.id, "H/1 void")
    expect changed.status() == 200 and admin().get(wrong.path).body == changed.body
    expect changed.body == `{"id":1,"reference":"H/1 void","client":"Jo","scheme_id":1}`
    expect claims.int_at("items.size") == 2
    expect admin().get("{wrong.path}/claims").body == claims.body

    scheme_id = admin().post("/schemes", two_stage_scheme_json("Family")).int_at("id")
    reopened = admin().post("/cases", case_json("H/1", scheme_id))
    expect reopened.status() == 201
    expect admin().get("/cases?reference=h%2F1").json_at("items") == "[{reopened.body}]"
    expect open_case("h/1 VOID").status() == 409
    expect change_reference(other.id, "h/2").text_at("reference") == "h/2"
  })
}

test "a case whose reference has changed can earn again" {
  with_server(() => {
    (case, assessor) = (one_stage_case(time: 800), new_user("asa", "assessor"))
    _ = (case.bill(700), case.cut(assessor, 1, 100), case.correct_time(1, 100, cut: 100))
    expect change_reference(case.id, "H/2").status() == 200

    _ = (case.appeal(1), case.decide(assessor, 1, 100))
    expect ["number", "reason", "total", "due"].map(field => case.latest(field))
      == ["4", `"appeal_decided"`, "200.00", "200.00"]
    expect refusal(change_reference(case.id, "H/3")) == "409 case_earns"

    _ = case.correct_time(1, 0)
    expect ["number", "total", "due"].map(field => case.latest(field)) == ["5", "0.00", "-200.00"]
    expect change_reference(case.id, "H/3").status() == 200
  })
}

test "an empty case whose reference has changed can be deleted, which leaves both free" {
  with_server(() => {
    case = one_stage_case()
    expect change_reference(case.id, "H/2").status() == 200
    expect admin().delete(case.path).status() == 204
    for reference in ["H/1", "h/2"] { expect open_case(reference).status() == 201 }
  })
}

test "each report has a case's new reference" {
  with_server(() => {
    (case, assessor) = (one_stage_case(time: 800), new_user("asa", "assessor"))
    _ = (case.bill(700), case.cut(assessor, 1, 50), case.appeal(1), case.pay("R1", 30))
    _ = admin().patch("{case.path}/approvals/1", `{"amount":0}`)
    _ = case.work(case.advice, 5)
    expect change_reference(case.id, " Void ").status() == 200

    nearly_used = "approvals-nearly-used?ends_from=2026-01-01"
    for report in ["outstanding", "unbilled-work", "unfunded-work", "open-appeals", nearly_used] {
      expect admin().get("/reports/{report}").text_at("items.0.reference") == " Void "
    }
  })
}

test "a reference is free just while no other case has it, even as several go for it at once" {
  set_time_limit(2m)
  var rng = random.new(2)

  // Each case's matter and reference, by id. An earlier release stored two cases for matter 0.
  var held = Map<Int, (Int, Text)>()
  for i, number in [0, 0, 1, 2, 3] {
    held[i + 1] = (number, spell(edit rng, number) + " ".repeat(i))
  }

  with_stored_cases(held.values().map(each => each.1), () => {
    for turn in 0..60 {
      // Two cases are changed to one matter's reference, which someone may be opening too.
      number = rng.below(held.size + 2)
      var ids = held.keys()
      rng.shuffle(edit ids)
      askers: List<Int?> = [ids[0], ids[1], none]
      typed = List.filled_by(if turn % 4 == 0 { 3 } else { 2 }, _ => spell(edit rng, number))
      replies = tasks.map_index(typed.size, i => {
        if askers[i] is some(id) { change_reference(id, typed[i]) } else { open_case(typed[i]) }
      })

      holders = ids.filter(id => held[id].0 == number)
      may_win = List.filled_by(typed.size, i => holders.all(id => askers[i] == some(id)))
      expect replies.count(reply => reply.status() < 300) == if may_win.has(true) { 1 } else { 0 }
      for i, reply in replies {
        if reply.status() < 300 {
          expect may_win[i]
          held[reply.int_at("id")] = (number, typed[i])
        } else {
          expect refusal(reply) == "409 reference_taken"
        }
      }

      for matter in [number, rng.below(held.size + 2)] {
        expect look_up(admin(), spell(edit rng, matter))
          == held.values().filter(each => each.0 == matter).map(each => each.1)
      }
    }
  })
}
