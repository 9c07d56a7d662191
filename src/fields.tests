test "a field's name is one word, and isn't a fixed column's" {
  expect Field.of(each("colour", "Au_ppm", "Label", "Au/Ag,%", "#", "härte")) is not none
  expect Field.of(each("", "label", "from", "a b", " a", "a\u{a0}b", "\u{200b}", "a\u{1b}")) is none
}

test "values are equal whatever order they were set in" (steps: List<(u8, Value?)>) {
  names: List<Field> = ["b", "a", "B", "ab"]
  var values = Values.new(), latest = List<Value?>()
  latest.grow_to(names.size, none)
  for (pick, value) in steps {
    values.set(names[pick % 4], value)
    latest[pick % 4] = value
  }

  var direct = Values.new()
  for at, name in names {
    expect values.get(name) == latest[at]
    direct.set(name, latest[at])
  }

  expect values == direct
}
