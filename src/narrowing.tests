import ./facts { Fact }
import ./helpers { day, period }

fn range(first: Str, last: Str) -> Range { Range { first: day(first), last: day(last) } }

test "the holes in one event's days carry over to another's" {
  facts: List<Fact> = [
    :falls(0, period("1912-06-01", "1912-06-10")),
    :falls(0, :weekdays([:saturday])),
    :follows(1, 0, :elapsed(:days, 1, 2)),
  ]

  expect possible_days(Network.new(2, facts)) == [
    [range("1912-06-01", "1912-06-01"), range("1912-06-08", "1912-06-08")],
    [range("1912-06-02", "1912-06-03"), range("1912-06-09", "1912-06-10")],
  ]
}

test "a day goes if it suits each fact alone, but not both together" {
  facts: List<Fact> = [
    :falls(0, period("1913-01-01", "1913-04-15")),
    :follows(1, 0, :elapsed(:months, 1, 1)),
    :follows(1, 0, :elapsed(:days, 31, 31)),
  ]

  expect possible_days(Network.new(2, facts))?.first()
    == [range("1913-01-01", "1913-01-28"), range("1913-03-01", "1913-03-30")]
}

test "an event with no facts can be on any day" {
  expect possible_days(Network.new(1, [])) == [[range("0001-01-01", "9999-12-31")]]
}

test "facts that clash leave nothing" {
  facts: List<Fact> = [
    :falls(0, period("1912-06-02", "1912-06-07")),
    :falls(0, :weekdays([:saturday])),
  ]
  expect possible_days(Network.new(1, facts)) is none
}
