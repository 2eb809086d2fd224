import random
import ./helpers { day }

fn earliest(event_count: Size, facts: List<Fact>) -> List<Day>? {
  Network.new(event_count, facts).earliest_timeline()
}

fn days_after(event: Size, anchor: Size, count: Int) -> Fact {
  :follows(event, anchor, :elapsed(:days, count, count))
}

test "with no facts, everything is on the calendar's first day" { expect earliest(2, []) == [0, 0] }

test "a fact about one event moves the events on both sides of it" {
  expect earliest(3, [days_after(1, 0, 21), days_after(2, 1, 5), :falls(1, :period(100, 200))])
    == [79, 100, 105]
}

test "a birth is as early as the age allows" {
  wedding = day("1912-06-15")
  expect earliest(2, [:falls(0, :period(wedding, wedding)), :follows(0, 1, :age(19, 19))])
    == [wedding, day("1892-06-16")]
}

test "gaps that don't add up have no timeline" {
  triangle: List<Fact> = [:falls(0, :period(0, 999)), days_after(1, 0, 2), days_after(2, 1, 2)]
  expect earliest(3, triangle + [days_after(2, 0, 4)]) == [0, 2, 4]
  expect earliest(3, triangle + [days_after(2, 0, each(3, 5))]) is none
}

test "an event can't follow itself" {
  expect earliest(1, [:falls(0, :period(0, 999)), days_after(0, 0, each(-1, 1))]) is none
}

test "the suspects leave out the facts that only moved events on the way" {
  facts: List<Fact> = [
    :falls(0, :period(5, 999)),
    days_after(1, 0, 2),
    :follows(1, 0, :elapsed(:days, 1, none)),
    days_after(3, 1, 1),
    :falls(1, :period(3, 2000)),
    :follows(0, 1, :elapsed(:days, 0, none)),
  ]

  expect Network.new(4, facts).suspects().list() == [0, 1, 5]
}

fn made_up_fact(edit rng: random.Rng) -> Fact {
  (event, anchor, least) = (rng.below(4), rng.below(4), rng.below(9) - 4)
  match rng.below(7) {
    0 => :falls(event, :weekdays([calendar.Weekday.all[rng.below(7)]]))
    1 => :falls(event, :day_of_month(28 + rng.below(4)))
    2 => :falls(event, :period(rng.below(500), 400 + rng.below(900)))
    3 => :follows(event, anchor, :elapsed(:months, least, least + rng.below(3)))
    4 => :follows(event, anchor, :age(rng.below(2), rng.below(2) + 1))
    5 => :follows(event, anchor, :elapsed(:days, least, none))
    else => :follows(event, anchor, :elapsed(:days, least * 9, least * 9 + rng.below(40)))
  }
}

test "there are suspects just when no timeline fits, and then none fits them" (seed: u32) {
  var rng = random.new(seed)
  facts = List.filled_by(1 + rng.below(8), _ => made_up_fact(edit rng))
  bounds = Range { first: 0, last: 1200 }
  network = Network.new(4, facts, bounds)
  suspects = network.suspects().list().map(at => facts[at])
  if network.earliest_timeline() is none {
    expect Network.new(4, suspects, bounds).earliest_timeline() is none
  } else {
    expect suspects.is_empty()
  }
}
