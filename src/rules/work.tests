fn march(day: Int) -> Date { Date.of(2027, 3, day) else panic("March has no such day") }

fn approval(from: Int, to: Int, amount: Amount) -> Approval {
  Approval { stage_id: 1, kind: :time, starts_on: march(from), ends_on: march(to), amount }
}

fn time_on(day: Int, value: Amount, cut: Amount = 0) -> Line {
  Line { stage_id: 1, kind: :time, worked_on: march(day), value, cut }
}

test "an approval covers its first and last days, and none outside them" {
  lines = [time_on(21, 1000), time_on(20, 100), time_on(10, 10), time_on(9, 1)]
  expect allowed(1, :time, [approval(10, 20, 5000)], lines) == 110
}

test "an approval covers no other stage or kind of work" {
  lines = [Line { ..time_on(15, 10), stage_id: 2 }, Line { ..time_on(15, 20), kind: :expense }]
  expect allowed(each(1, 2), each(Kind.all), [approval(10, 20, 500)], lines) == 0
}

test "work is allowed up to each approval's own amount" {
  approvals = [approval(1, 10, 100), approval(11, 20, 500)]
  expect allowed(1, :time, approvals, [time_on(5, 80), time_on(6, 80), time_on(11, 30)]) == 130
}

test "a cut makes room for work that was over the amount" {
  expect approval(1, 10, 1000).allowed([time_on(5, 600, cut: 300), time_on(6, 600)]) == 900
}

test "approvals overlap if they share a scope and a day" {
  expect approval(1, 10, 1).overlaps(approval(10, 20, 1))
  expect not approval(1, 10, 1).overlaps(approval(11, 20, 1))
  expect not approval(1, 10, 1).overlaps(Approval { ..approval(1, 10, 1), kind: :expense })
}

expect allowed(1, :time, [], [time_on(1, 10)]) == 0
expect allowed(1, :time, [approval(1, 10, 100)], []) == 0
