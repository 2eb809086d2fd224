test "a range never joins a weekly run" {
  ranges = [(0, 1), (8, 8), (15, 15), (22, 23)].map(((first, last)) => Range { first, last })
  expect runs_of(ranges) == [
    Run { first: 0, last: 1 },
    Run { first: 8, last: 15, is_weekly: true },
    Run { first: 22, last: 23 },
  ]
}
