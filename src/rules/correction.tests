import time { Date }

fn billed(minutes: Int?, value: Amount, cut: Amount = 0) -> Correctable {
  line = Line {
    stage_id: 1,
    kind: if minutes is none { :expense } else { :time },
    worked_on: Date.of(2026, 5, 4) else panic("May has that day"),
    value,
    cut,
  }

  Correctable { line, minutes, claim_number: 1, corrected_from: none }
}

test "a line remembers the value that it was first billed at" {
  once = correct(billed(70, 58.33), :minutes(7), 50, 0)
  expect once == Correctable { ..billed(7, 5.83), corrected_from: 58.33 }
  expect correct(once, :minutes(0), 50, 0) == Correctable { ..billed(0, 0), corrected_from: 58.33 }
}

test "fewer minutes are a lower figure, even if they're worth the same" {
  expect correct(billed(3, 0.01), :minutes(2), 0.2, 0)
    == Correctable { ..billed(2, 0.01), corrected_from: 0.01 }
}

test "a line can go down to its cuts, and no further" {
  expect correct(billed(none, 40, cut: 15), :amount(15), 60, 15).line.assessed() == 0
  expect correct(billed(none, 40, cut: 15), :amount(14.99), 60, each(0, 15)) fails :below_cut
  expect correct(billed(60, 50, cut: 25), :minutes(29), 50, each(0, 25)) fails :below_cut
}

test "the wrong kind of figure is refused first, and then a line that isn't billed" {
  unbilled = Correctable { ..billed(60, 60), claim_number: none }
  expect correct(unbilled, :amount(60), 60, 0) fails :wrong_figure
  expect correct(billed(none, 40), :minutes(0), 60, 0) fails :wrong_figure
  expect correct(unbilled, :minutes(each(59, 60)), 60, 0) fails :not_billed
  expect correct(billed(60, 60), :minutes(each(60, 61)), 60, 0) fails :not_lower
  expect correct(billed(none, 0), :amount(each(0, 0.01)), 60, 0) fails :not_lower
}
