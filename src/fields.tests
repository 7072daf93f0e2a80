// Work and payments are only recorded for a day that has come.
import keys
import random
import time
import server/scenarios { Reply, move_clock }
import ./scenes { TestCase, one_stage_case, refusal, remit, three_one_stage_cases, with_server }

with scenarios
with Keys, keys.KeyChecks = scenes.test_keys()

test "a payment can't be dated in the future, by hand or in a remittance" {
  with_server(() => {
    (a, b, _) = three_one_stage_cases()
    _ = a.bill(60)
    for day in ["2062-06-01", "2027-03-02"] {
      for reply in [a.pay("R1", 100, day), remit("RA1", [a.paid(100)], day: day)] {
        expect reply.status() == 400 and reply.text_at("code") == "future_payment"
      }

      expect refusal(remit("RA1", [a.paid(100)], amount: 99, day: day)) == "400 future_payment"
      expect refusal(remit("RA1", [b.paid(100)], day: day)) == "400 future_payment"
    }

    expect a.outstanding() == "200.00"
    expect a.pay("R1", 100, "2027-03-01").status() == 201
    expect remit("RA1", [a.paid(100)], day: "2027-03-01").status() == 201
    expect refusal(a.pay("R1", 100, "2027-03-02")) == "400 future_payment"
  })
}

test "an unknown case or stage is refused before a future day, except in a remittance" {
  with_server(() => {
    a = one_stage_case(time: 800)
    (missing, day) = (TestCase(99, a.worker, [a.advice]), "2062-06-01")
    expect missing.work(a.advice, 60, day).status() == 404
    expect missing.pay("R1", 5, day).status() == 404
    expect refusal(remit("RA1", [missing.paid(5)], day: day)) == "400 future_payment"
    expect refusal(a.work(stage_id: 99, minutes: 60, day: day)) == "400 unknown_stage"
  })
}

test "at any hour, each route records just the days that have begun somewhere" {
  set_time_limit(2m)
  with_server(() => {
    (a, _, _) = three_one_stage_cases()
    _ = a.bill(60)
    var rng = random.new(1)

    // The clock starts at 09:00 UTC. Each day begins first at 10:00 UTC on the day before.
    for turn, wait in [59m, 2m, 13h + 58m, 2m] + List.filled_by(12, _ => 1h * rng.below(9000)) {
      move_clock(wait)
      for ahead in [-1 - rng.below(9000), 0, 1, 2, 3 + rng.below(900_000)] {
        date = time.date(Clock.now()).plus_days(ahead) else panic("it's before the year 9999")
        (day, has_begun) = ("{date}", date.start_of_day() - 14h <= Clock.now())
        replies: List<(Reply, Text)> = [
          (a.work(a.advice, 5, day), "future_work"),
          (a.spend(a.advice, 5, day), "future_work"),
          (a.pay("Hand {turn} {day}", 5, day), "future_payment"),
          (remit("Claim {turn} {day}", [a.paid(5)], day: day), "future_payment"),
          (remit("Interim {turn} {day}", [a.advanced(5)], day: day), "future_payment"),
        ]

        for (reply, code) in replies {
          expect reply.status() == if has_begun { 201 } else { 400 }
          expect has_begun or reply.text_at("code") == code
        }
      }
    }
  })
}
