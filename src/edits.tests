import ./builders { described, log_of, rock, sample, stretch }

const sand = rock(0, 10, "sand")
const shale = rock(10, 20, "shale")
const basalt = rock(25, 30, "basalt")
const tagged = sample(9, 11, "S1")

fn edited(action: Edit) -> List<Entry> {
  log = log_of([sand, shale, basalt, tagged])
  log.after(action.change_to(log)).entries
}

test "add fills a gap, and never covers what's logged" {
  expect edited(:add(rock(20, 25, "clay"))) == [sand, shale, rock(20, 25, "clay"), basalt, tagged]
  expect edited(:add(rock(20, 25.01, "clay"))) fails logs.Overlap { .. }
  expect edited(:add(sample(10, 12, "S2"))) fails logs.Overlap { .. }
}

test "a boundary's depth picks the interval below it" {
  expect edited(:relabel(10, "mud")) == [sand, rock(10, 20, "mud"), basalt, tagged]
  expect edited(:remove(:rock, 10)) == [sand, basalt, tagged]
  expect edited(:relabel(20, "mud")) fails Mistake.nothing_there(:rock, 20)
}

test "split gives both halves the same rock" {
  expect edited(:split(4)) == [rock(0, 4, "sand"), rock(4, 10, "sand"), shale, basalt, tagged]
  expect edited(:split(10)) fails Mistake.already_split(10)
  expect edited(:split(22)) fails Mistake.nothing_there(:rock, 22)
}

test "join doesn't guess between two rocks, or bridge a gap" {
  expect edited(:join(10, "silt")) == [rock(0, 20, "silt"), basalt, tagged]
  expect edited(:join(10, none)) fails Mistake.different_rocks("sand", "shale")
  expect edited(:join(each(5, 20, 25), "silt")) fails Mistake.nothing_to_join(_)
}

test "join undoes split" {
  whole = log_of([sand])
  halves = whole.after(Edit.split(4).change_to(whole))
  expect halves.after(Edit.join(4, none).change_to(halves)) == whole
}

test "a shared boundary takes both intervals with it" {
  expect edited(:move(10, 12)) == [rock(0, 12, "sand"), rock(12, 20, "shale"), basalt, tagged]
  expect edited(:move(10, each(0, 20, 22))) fails Mistake.moved_too_far(_)
  expect edited(:move(9, 8)) fails Mistake.no_boundary(9)
}

test "a boundary moves across a gap, as far as the next interval" {
  expect edited(:move(20, 25)) == [sand, rock(10, 25, "shale"), basalt, tagged]
  expect edited(:move(25, 21)) == [sand, shale, rock(21, 30, "basalt"), tagged]
  expect edited(:move(20, 25.01)) fails logs.Overlap { .. }
}

test "a sample is moved or removed without touching the rock" {
  expect edited(:resample(9, stretch(8, 26))) == [sand, shale, basalt, sample(8, 26, "S1")]
  expect edited(:remove(:sample, 10)) == [sand, shale, basalt]
  expect edited(:remove(:sample, 11)) fails Mistake.nothing_there(:sample, 11)
}

const red_sand = described(sand, [("colour", "red"), ("note", "soft")])
const assayed = described(tagged, [("Au", "0.50")])

// The columns aren't in order of name.
fn edited_with_values(lower: Entry, action: Edit) -> List<Entry> {
  log = log_of([red_sand, lower, assayed], ["note", "colour", "Au"])
  log.after(action.change_to(log)).entries
}

test "split gives both halves the values" {
  halves = edited_with_values(shale, :split(4))[..2]
  expect halves.all(half => half.values == red_sand.values)
}

test "move, relabel and resample keep the values" {
  grey = described(shale, [("colour", "grey")])
  action = each(Edit.move(10, 12), Edit.relabel(5, "grit"), Edit.resample(9, stretch(1, 2)))
  expect edited_with_values(grey, action).map(entry => entry.values)
    == [red_sand.values, grey.values, assayed.values]
}

test "join keeps each value that the two share, or that only one has" {
  lower = described(shale, [("colour", "red"), ("Au", "trace")])
  expect edited_with_values(lower, :join(10, "silt"))[0]
    == described(rock(0, 20, "silt"), [("colour", "red"), ("note", "soft"), ("Au", "trace")])
}

test "join is refused for the first column that differs, with a rock name or without" {
  lower = described(shale, [("colour", "grey"), ("note", "Soft")])
  expect edited_with_values(
    lower,
    each(Edit.join(10, "silt"), Edit.join(10, none)),
  ) fails Mistake.different_values("note", "soft", "Soft")
}

test "describe and annotate set or clear one value of one entry" {
  expect edited_with_values(shale, :describe(:rock, 10, "colour", "grey"))
    == [red_sand, described(shale, [("colour", "grey")]), assayed]
  expect edited_with_values(shale, :describe(:rock, 9, "colour", none))
    == [described(sand, [("note", "soft")]), shale, assayed]
  expect edited_with_values(shale, :describe(:sample, 9, "Au", "1.20"))
    == [red_sand, shale, described(tagged, [("Au", "1.20")])]
  expect edited_with_values(shale, :describe(:sample, 11, "Au", "1")) fails Mistake.nothing_there(
    :sample,
    11,
  )
}
