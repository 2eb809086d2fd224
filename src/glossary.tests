test "a name is found however it's typed" {
  var glossary = Glossary.new()
  glossary.add_scene("the fire")
  glossary.add_person("Mrs. Brontë")
  expect glossary.event(each("the fire", "The  Fire.", "fire")) == 0
  expect glossary.birth_of("mrs BRONTË") == 1 and glossary.event("Mrs. Brontë’s birth") == 1
  expect glossary.event(each("the fier", "Mrs. Brontë")) is none
  expect glossary.birth_of("the fire") is none
}

test "a name stands for one thing" {
  var glossary = Glossary.new()
  glossary.add_scene("Ada's birth")
  expect glossary.add_scene("ada's birth") fails Unreadable { .. }
  expect glossary.add_person("Ada") fails Unreadable { .. }
  expect glossary.add_scene("") fails Unreadable { reason: "a name is missing" }
}

test "a phrase is a length of time, an age or a time of year" {
  var glossary = Glossary.new()
  glossary.define("a few weeks", "2 to 5 weeks")
  glossary.define("in her twenties", "20 to 29 years old")
  glossary.define("the weekend", "Saturday or Sunday")
  expect glossary.phrase("A few weeks")?.meaning
    == :span(Span { least: 14, most: 35, measure: :week })
  expect glossary.phrase("in her twenties")?.meaning == :age(:age(20, 29))
  expect glossary.phrase("weekend")?.meaning == :time(:weekdays([:saturday, :sunday]))
  expect glossary.phrase("a few days") is none
}

test "a phrase is defined once, by an exact range" {
  var glossary = Glossary.new()
  glossary.define("a few weeks", "2 to 5 weeks")
  expect glossary.define("A Few Weeks", "3 weeks") fails Unreadable { .. }
  expect glossary.define("a while", each("a few weeks", "5 to 2 weeks", "")) fails Unreadable { .. }
  expect glossary.define(each("", "soon, perhaps"), "3 weeks") fails Unreadable { .. }
}

test "a phrase isn't another's range, whichever is defined first" {
  definitions = [("a month", "25 to 35 days"), ("a while", each("a month", "at least a month"))]
  first = each(0, 1)
  var glossary = Glossary.new()
  glossary.define(definitions[first].0, definitions[first].1)
  expect glossary.define(definitions[1 - first].0, definitions[1 - first].1) fails Unreadable { .. }
}

test "a definition can have a comma before any year, and nowhere else" {
  range = each("June 3, 1912 to June 9, 1912", "from Jun., 1912 to 1913", "after May 1, 1912.")
  var glossary = Glossary.new()
  glossary.define("the strike", range)
  glossary.define("the lockout", range.replace(",", ""))
  expect glossary.phrase("the strike")?.meaning == glossary.phrase("the lockout")?.meaning
  expect glossary.phrase("the strike")?.definition == "the strike: {range}"
  expect glossary.define(
    "a while",
    each("June, 3 to July", "at least, 100 days"),
  ) fails Unreadable { .. }
}

test "a comma doesn't hide that a range is another phrase" {
  var glossary = Glossary.new()
  glossary.define("June 1912", "3 June 1912 to 9 June 1912")
  expect glossary.define("the strike", "June, 1912") fails Unreadable { .. }
}

test "only a date or an age can have a name that ends as an order does" {
  phrase = each("the day before", "A Year After.", "after", "the same day", "on the same day as")
  var glossary = Glossary.new()
  expect glossary.define(phrase, "1 to 3 days") fails Unreadable { .. }
  glossary.define(phrase, each("June 1911 to August 1911", "20 to 29 years old"))
}

test "a length of time can have those words elsewhere in its name" {
  var glossary = Glossary.new()
  glossary.define(each("soon thereafter", "the day after next", "the selfsame day"), "1 to 3 days")
}

test "a unit alone can't be a length of time, but can with an article or as a plural" {
  unit = each("day", "week", "fortnight", "month", "year")
  var glossary = Glossary.new()
  expect glossary.define(unit, "1 to 3 days") fails Unreadable { .. }
  for phrase in ["a {unit}", "the {unit}", "{unit}s"] { glossary.define(phrase, "1 to 3 days") }

  var other = Glossary.new()
  other.define(unit, each("June to August", "20 to 29 years old"))
}

test "a phrase is found among just the words that can go around that kind of thing" {
  var glossary = Glossary.new()
  glossary.define("twenty", "19 to 21 years old")
  glossary.define("1912", "September 1912 to June 1913")
  (text, role, other) = each(
    ("at least twenty", Role.amount, Role.date),
    ("twenty years old", Role.amount, Role.date),
    ("before 1912", Role.date, Role.amount),
    ("from 1912", Role.date, Role.amount),
  )

  expect glossary.phrase_in(text, each(role, :range)) is not none
  expect glossary.phrase_in(text, other) is none
}
