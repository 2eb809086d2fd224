test "a part ends at each comma, and loses the \"and\" before it" {
  expect split_parts("in May, on a Monday, AND after the fire")
    == ["in May", "on a Monday", "after the fire"]
}

test "a comma inside a date is dropped" {
  expect split_parts("after June 14, 1912, on a Monday") == ["after June 14 1912", "on a Monday"]
  expect split_parts("from June 14, 1912 to June 20, 1912") == ["from June 14 1912 to June 20 1912"]
}
