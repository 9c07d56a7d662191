import ./builders { rock, sample }

test "each edit is read" {
  expect parse("add 0 4.5  banded  iron ") == :change(:add(rock(0, 4.5, "banded iron")))
  expect parse("split 3.25") == :change(:split(3.25))
  expect parse("join 3") == :change(:join(3, none))
  expect parse("join 3 red clay") == :change(:join(3, "red clay"))
  expect parse("relabel 3 tuff") == :change(:relabel(3, "tuff"))
  expect parse("move 3 2") == :change(:move(3, 2))
  expect parse("remove 3") == :change(:remove(:rock, 3))
  expect parse("sample 1 2 S1") == :change(:add(sample(1, 2, "S1")))
  expect parse("resample 1 2 3") == :change(:resample(1, builders.stretch(2, 3)))
  expect parse("unsample 1") == :change(:remove(:sample, 1))
  expect parse("describe 3 colour  red  #2 ") == :change(:describe(:rock, 3, "colour", "red #2"))
  expect parse("describe 3 colour ") == :change(:describe(:rock, 3, "colour", none))
  expect parse("annotate 1 Au 0.50") == :change(:describe(:sample, 1, "Au", "0.50"))
  expect parse("annotate 1 Au") == :change(:describe(:sample, 1, "Au", none))
}

test "blank lines and comments ask for nothing" { expect parse(each("", " ", "# save")) is none }

test "a depth is never rounded or guessed" {
  word = each("1.234", "-1", "12m", "1,5", "1e16", "99999999999999999999")
  expect parse("split {word}") fails Unreadable.not_a_depth(_)
}

test "a wrong line says what's wrong" {
  expect parse("add 1 2") fails Unreadable.usage("add FROM TO ROCK")
  expect parse("save now") fails Unreadable.usage("save")
  expect parse("spilt 3") fails Unreadable.unknown("spilt")
  expect parse("add 2 2 sand") fails Unreadable.upside_down(2, 2)
  expect parse("relabel 2 \u{1b}[2J") fails Unreadable.bad_label
  expect parse("describe 2") fails Unreadable.usage("describe AT FIELD [VALUE]")
  expect parse("annotate") fails Unreadable.usage("annotate AT FIELD [VALUE]")
  expect parse("describe 2 note {each("\u{1b}[2J", "\u{a0}")}") fails Unreadable.bad_value
  expect parse([0xff]) fails Unreadable.not_utf8
}

test "a line means the same once it's single spaced" (gaps: [u8; 5], label: Text) {
  blanks = gaps.map(gap => [" ", "\t", "  ", " \r", "\u{c}"][gap % 5])
  line = "{blanks[0]}add{blanks[1]}1{blanks[2]}2.50{blanks[3]}{label}{blanks[4]}"
  request = parse(line) catch _ { return }
  expect parse(logs.single_spaced(line)) == request
  expect logs.single_spaced(line).starts_with("add 1 2.50 ")
  expect not logs.single_spaced(line).chars.any(c => c.is_unsafe_to_print())
}
