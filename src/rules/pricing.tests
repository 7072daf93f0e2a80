import time { Date }
import ./work { Kind }

const day = Date { year: 2027, month: 3, day: 1 }

const terms = Terms {
  threshold: 1500,
  stages: [Stage { id: 1, fixed_fee: 200 }, Stage { id: 2, fixed_fee: 300 }],
}

fn line(stage_id: Int, kind: Kind, value: Amount, cut: Amount = 0) -> Line {
  Line { stage_id, kind, worked_on: day, value, cut }
}

// Each stage has 2,000 approved for time, and the same for expenses.
fn price_of(lines: [Line]) -> Price {
  approvals = terms.stages.flat_map(stage => {
    Kind.all.map(kind => {
      Approval { stage_id: stage.id, kind, starts_on: day, ends_on: day, amount: 2000 }
    })
  })

  price(terms, approvals, lines)
}

test "only a stage that has allowed time earns its fixed fee" {
  expect price_of([]).total == 0
  expect price_of([line(2, :time, 0.01)]).total == 300
  expect price_of([line(1, :time, 10), line(2, :time, 10)]).total == 500
  expect price_of([line(1, :time, 10, cut: 10), line(2, :expense, 25)]).total == 25
}

test "each stage gets its own fixed fee" {
  priced = price_of([line(2, :time, 10), line(1, :time, 10)])
  expect priced.stages[0] is StagePrice { stage_id: 1, fixed_fee: 200, .. }
  expect priced.stages[1] is StagePrice { stage_id: 2, fixed_fee: 300, .. }
}

test "time has to pass the threshold, and not just reach it" {
  expect price_of([line(1, :time, 1500)]) is Price { basis: :fixed_fee, total: 200, .. }
  expect price_of([line(1, :time, 1500.01)]) is Price { basis: :hourly, total: 1500.01, .. }
}

test "time in all stages counts, and then every stage is paid by the hour" {
  priced = price_of([line(1, :time, 1450), line(2, :time, 60)])
  expect priced.stages[1] is StagePrice { fixed_fee: 0, hourly_fee: 60, .. }
  expect priced.total == 1510
}

test "expenses are paid on top, and don't count toward the threshold" {
  expect price_of([line(1, :time, 100), line(1, :expense, 1900)]).total == 2100
  expect price_of([line(1, :time, 1600), line(1, :expense, 2500)]).total == 3600
}

test "a cut can drop a case back to its fixed fee" {
  expect price_of([line(1, :time, 1600, cut: 100)]) is Price { basis: :fixed_fee, total: 200, .. }
}

expect is_fair_threshold(500, [200, 300])
expect not is_fair_threshold(499.99, [200, 300])
