fn plan_of(texts: [Str]) -> Plan {
  var reader = PlanReader()
  for at, text in texts { reader.add_line(at + 1, text, true) }
  reader.plan()
}

test "a plan's districts are put in rising order" {
  expect plan_of(["\u{feff}20 2\r", "# 7 1", "", " 100\t9223372036854775807 ", "0 1"]) == [
    Quota { district: 0, count: 1 },
    Quota { district: 20, count: 2 },
    Quota { district: 100, count: Int.max_value() },
  ]
}

test "a line that isn't a district and a count is refused" {
  text = each(
    "5",
    "5 0",
    "5 -1",
    "-5 1",
    "5 1 1",
    "5 1 # north",
    "none 1",
    "9223372036854775808 1",
    "5 9223372036854775808",
  )
  expect plan_of(["1 1", text]) fails BadLine { number: 2, problem: :unreadable_quota }
}

test "a district's second mention is refused, however it's written" {
  expect plan_of(["5 1", "6 1", "", each("5 1", "5 2", "005 1")]) fails BadLine {
    number: 4,
    problem: :second_mention(5),
  }
}

test "a plan needs a district" {
  expect plan_of([]) fails EmptyPlan {}
  expect plan_of(["# 5 1", " "]) fails EmptyPlan {}
}

fn quotas(pairs: [(Int, Int)]) -> Plan {
  pairs.map(((district, count)) => Quota { district, count })
}

test "what's missing from a plan goes by each district's total so far" {
  drawn = quotas([(5, 1), (20, 2), (3, 1), (5, 2)])
  expect missing_from(drawn, quotas([(3, 1), (5, 3), (20, 2)])).is_empty()
  expect missing_from(drawn, quotas([(1, 4), (3, 1), (5, Int.max_value()), (20, 2)]))
    == quotas([(1, 4), (5, Int.max_value() - 3)])

  // The lowest district is named, whether its count is too small or it's left out.
  expect missing_from(drawn, quotas([(3, 9), (5, 2)])) fails Excess { district: 5, count: 3 }
  expect missing_from(drawn, quotas([(5, 2), (20, 9)])) fails Excess { district: 3, count: 1 }
}
