// The funder pays many cases in one remittance, and takes back overpayments in it too.
import json { Json }
import sql { Row }
import ./money { Money, SignedAmount }

pub type Kind = toward_claims | interim
pub Kind is Json { toward_claims as "claim" }
pub Kind is Row { toward_claims as "claim" }

pub data Item is Json, Row { case_id: Int, kind: Kind, amount: SignedAmount }

// One that's about an item has the id of that item's case.
pub type Fault = zero_item(Int) | interim_below_zero(Int) | repeated_item(Int) | does_not_add_up

spec fn is_sound(item: Item) -> Bool {
  if item.kind == :interim { item.amount.units > 0 } else { item.amount.units != 0 }
}

spec fn has_no_repeat(items: [Item]) -> Bool {
  every i in 0..items.size {
    every j in 0..i {
      items[i].case_id != items[j].case_id or items[i].kind != items[j].kind
    }
  }
}

// What's wrong with a remittance, as far as can be told without looking at its cases.
pub fn fault(amount: SignedAmount, items: [Item]) -> Fault? {
  claim (result is none)
    == (items.all(item => is_sound(item))
      and has_no_repeat(items)
      and items.sum(item => item.amount.units) == amount.units)

  for i, item in items {
    if item.amount == 0 { return :zero_item(item.case_id) }
    if item.kind == :interim and item.amount < 0 { return :interim_below_zero(item.case_id) }
    if items[..i].any(other => other.case_id == item.case_id and other.kind == item.kind) {
      return :repeated_item(item.case_id)
    }
  }

  if items.sum(item => Money(item.amount)) != amount { return :does_not_add_up }
  none
}

test "a case may be named once with each kind, and the items add up to the penny" {
  paid = Item { case_id: 7, kind: :toward_claims, amount: 150 }
  advanced = Item { case_id: 7, kind: :interim, amount: 50 }
  expect fault(200, [paid, advanced]) is none
  expect fault(each(199.99, 200.01, -200), [paid, advanced]) == :does_not_add_up
  expect fault(350, [paid, advanced, paid]) == :repeated_item(7)
}

test "only a claim item takes money back, and no item is for nothing" {
  taken = Item { case_id: 7, kind: :toward_claims, amount: -50 }
  expect fault(-50, [taken]) is none
  expect fault(0, [taken, Item { case_id: 8, kind: :interim, amount: 50 }]) is none
  expect fault(-50, [Item { ..taken, kind: :interim }]) == :interim_below_zero(7)
  expect fault(0, [Item { case_id: 7, kind: each(Kind.all), amount: 0 }]) == :zero_item(7)
}
