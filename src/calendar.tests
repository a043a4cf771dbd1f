import ./helpers { on }

fn january_weekdays() -> Service {
  weekdays = [true, true, true, true, true, false, false]
  Service { weekly: Weekly { weekdays, first: on(4, 1), last: on(29, 1) } }
}

test "a weekly pattern covers its weekdays, from its first day to its last" {
  service = january_weekdays()
  expect service.runs_on(on(each(4, 8, 11, 29), 1))
  expect not service.runs_on(on(each(1, 9, 10, 30), 1))
  expect not service.runs_on(on(1, 2))
}

test "exceptions override the pattern, even outside its dates" {
  var service = january_weekdays()
  service.exceptions = Map.of_pairs([(on(6, 1), :removed), (on(9, 1), :added), (on(1, 5), :added)])
  expect not service.runs_on(on(6, 1)) and service.runs_on(on(7, 1))
  expect service.runs_on(on(9, 1)) and service.runs_on(on(1, 5))
  expect span_of([service]) == Span { first: on(4, 1), last: on(1, 5) }
}

test "a day is unusual only if an exception changes a weekly pattern" {
  var service = january_weekdays()
  service.exceptions = Map.of_pairs([(on(6, 1), :removed), (on(7, 1), :added)])
  expect service.is_unusual_on(on(6, 1)) and not service.is_unusual_on(on(7, 1))
  expect not Service { exceptions: service.exceptions }.is_unusual_on(on(7, 1))

  service.weekly = Weekly { weekdays: [false; 7], first: on(4, 1), last: on(29, 1) }
  expect not service.is_unusual_on(on(7, 1))
}

expect span_of([Service {}]) is none
