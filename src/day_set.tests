test "neighboring days join into ranges, in whatever order they came" {
  var set = DaySet.new(10)
  for day in [15, 11, 13, 12, 12] { set.add(day) }
  expect set.ranges() == [Range { first: 11, last: 13 }, Range { first: 15, last: 15 }]
  expect set.first_missing(11) == 14 and set.first_missing(15) == 16
}

test "nothing is missing after the last day that has a number" {
  var set = DaySet.new(calendar.far_ahead)
  set.add(calendar.far_ahead)
  expect set.first_missing(calendar.far_ahead) is none
}
