import ./builders { described, log_of, rock, sample }

test "entries are kept in order, whatever order they come in" {
  log = log_of([sample(4, 6, "S1"), rock(5, 9, "shale"), rock(0, 5, "sand")])
  expect log.entries == [rock(0, 5, "sand"), rock(5, 9, "shale"), sample(4, 6, "S1")]
}

test "an overlap of even a centimeter is refused" {
  var log = log_of([rock(5, 9, "shale")])
  entry = each(rock(0, 5.01, "a"), rock(8.99, 10, "a"), rock(6, 7, "a"), rock(0, 20, "a"))
  expect log.insert(entry) fails Overlap { .. }
  expect log.entries == [rock(5, 9, "shale")]
}

test "only the very same entry is removed" {
  var log = log_of([rock(0, 5, "sand"), rock(5, 9, "shale")])
  log.remove(rock(0, 5, "clay"))
  log.remove(rock(5, 9, "shale"))
  expect log.entries == [rock(0, 5, "sand")]
}

test "a rename changes the rock of that very name, and no tag or value" {
  kept = [
    rock(5, 6, "Basalt"),
    rock(6, 7, "basalt breccia"),
    rock(7, 8, "dolerite"),
    sample(0, 1, "basalt"),
  ]
  noted = described(rock(0, 5, "basalt"), [("note", "basalt")])
  log = log_of([noted, rock(8, 9, "basalt")][..] + kept, ["note", "empty"])

  renamed = [Entry { ..noted, label: "dolerite" }, rock(8, 9, "dolerite")]
  expect log.renamed("basalt", "dolerite") == log_of(renamed[..] + kept, ["note", "empty"])
}
