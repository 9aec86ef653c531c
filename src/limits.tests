fn timed(value: Amount) -> Measurement {
  Measurement { kind: :molten, value, allowed: Range { min: 45, max: 90 } }
}

test "a value on a limit meets it, and one a thousandth beyond doesn't" {
  expect timed(45).is_met() and timed(90).is_met()
  expect not timed(44.999).is_met() and not timed(90.001).is_met()
  expect not Measurement { ..timed(60), is_partial: true }.is_met()
}

test "a margin is a share of the range" {
  rate = Measurement { kind: :warming, value: 2.5, allowed: Range { min: none, max: 3 } }
  expect timed(50).margin() == Margin { side: :minimum, limit: 45, room: 5, width: 45 }
  expect timed(50).margin().is_tighter_than(rate.margin())
  expect rate.margin().is_tighter_than(timed(80).margin())
}

test "zero isn't a limit in a range with no minimum" {
  slow = Measurement { kind: :warming, value: 0.1, allowed: Range { min: none, max: 3 } }
  expect slow.margin() == Margin { side: :maximum, limit: 3, room: 2.9, width: 3 }
}
