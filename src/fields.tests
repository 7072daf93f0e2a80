// Work and payments are only recorded for a day that has come.
import keys
import server/scenarios { Reply }
import ./scenes { remit, three_cases, with_server }

with scenarios
with Keys, keys.KeyChecks = scenes.test_keys()

fn refusal(reply: Reply) -> Text { "{reply.status()} {reply.text_at("code")}" }

test "a payment can't be dated in the future, by hand or in a remittance" {
  with_server(() => {
    (a, b, _) = three_cases()
    _ = a.bill(60)
    for day in ["2062-06-01", "2027-03-02"] {
      for reply in [a.pay("R1", 100, day), remit("RA1", [a.paid(100)], day: day)] {
        expect reply.status() == 400 and reply.text_at("code") == "future_payment"
      }

      expect refusal(remit("RA1", [a.paid(100)], amount: 99, day: day)) == "400 future_payment"
      expect refusal(remit("RA1", [b.paid(100)], day: day)) == "400 future_payment"
    }

    expect a.outstanding() == "200.00"
    expect a.pay("R1", 100, "2027-03-01").status() == 201
    expect remit("RA1", [a.paid(100)], day: "2027-03-01").status() == 201
    expect refusal(a.pay("R1", 100, "2027-03-02")) == "400 future_payment"
  })
}
