import ./helpers { day }

fn earliest(event_count: Size, facts: List<Fact>) -> List<Day>? {
  Network.new(event_count, facts).earliest_timeline()
}

fn days_after(event: Size, anchor: Size, count: Int) -> Fact {
  :follows(event, anchor, :elapsed(:days, count, count))
}

test "with no facts, everything is on the calendar's first day" { expect earliest(2, []) == [0, 0] }

test "a fact about one event moves the events on both sides of it" {
  expect earliest(3, [days_after(1, 0, 21), days_after(2, 1, 5), :falls(1, :period(100, 200))])
    == [79, 100, 105]
}

test "a birth is as early as the age allows" {
  wedding = day("1912-06-15")
  expect earliest(2, [:falls(0, :period(wedding, wedding)), :follows(0, 1, :age(19, 19))])
    == [wedding, day("1892-06-16")]
}

test "gaps that don't add up have no timeline" {
  triangle: List<Fact> = [:falls(0, :period(0, 999)), days_after(1, 0, 2), days_after(2, 1, 2)]
  expect earliest(3, triangle + [days_after(2, 0, 4)]) == [0, 2, 4]
  expect earliest(3, triangle + [days_after(2, 0, each(3, 5))]) is none
}

test "an event can't follow itself" {
  expect earliest(1, [:falls(0, :period(0, 999)), days_after(0, 0, each(-1, 1))]) is none
}
