import ./hole { Gap }

test "every problem is counted, and the first of its kind is logged after each report" {
  var counts = Counts {}
  expect counts.add_problem(:overrun)
  expect not counts.add_problem(:overrun)
  expect counts.add_problem(:no_template)
  expect json.parse(counts.report(none)).at("overrun").int() == 2

  expect counts.add_problem(:overrun)
  totals = json.parse(counts.report(5))
  expect totals.at("overrun").int() == 3 and totals.at("no_template").int() == 1
  expect totals.at("malformed").int() == 0 and totals.at("lost").int() == 5
}

test "the report has each total under the name that README.md gives it" {
  var counts = Counts {}
  for _ in 0..20 { counts.add_datagram() }
  counts.add_readings(30)
  for _ in 0..12 { counts.add_duplicate() }
  for count in [6, 7] {
    counts.add_event(:gap(Gap { first: 0, count: u32(count), from: 0, to: 0 }))
  }

  for _ in 0..14 { counts.add_event(:reset(1, 0)) }
  for position, problem in Problem.all {
    for _ in 0..=position { _ = counts.add_problem(problem) }
  }

  expect counts.report(40)
    == `{"datagrams":20,"lost":40,"readings":30,"malformed":1,"overrun":2,"no_template":3,`
      + `"nonzero_padding":4,"unusable_template":5,"over_quota":6,"withdrawal":7,`
      + `"reserved_set":8,"unknown_field":9,"bad_value":10,"untracked":11,"duplicate":12,`
      + `"missing":13,"reset":14}`
}
