test "every problem is counted, and the first of its kind is logged after each report" {
  var counts = Counts {}
  expect counts.add_problem(:overrun)
  expect not counts.add_problem(:overrun)
  expect counts.add_problem(:no_template)
  expect json.parse(counts.report(none)).at("overrun").int() == 2

  expect counts.add_problem(:overrun)
  totals = json.parse(counts.report(5))
  expect totals.at("overrun").int() == 3 and totals.at("no_template").int() == 1
  expect totals.at("malformed").int() == 0 and totals.at("lost").int() == 5
}
