import ./examples { log_of, rock, sample }

test "entries are kept in order, whatever order they come in" {
  log = log_of([sample(4, 6, "S1"), rock(5, 9, "shale"), rock(0, 5, "sand")])
  expect log.entries == [rock(0, 5, "sand"), rock(5, 9, "shale"), sample(4, 6, "S1")]
}

test "an overlap of even a centimeter is refused" {
  var log = log_of([rock(5, 9, "shale")])
  entry = each(rock(0, 5.01, "a"), rock(8.99, 10, "a"), rock(6, 7, "a"), rock(0, 20, "a"))
  expect log.insert(entry) fails Overlap { .. }
  expect log.entries == [rock(5, 9, "shale")]
}

test "only the very same entry is removed" {
  var log = log_of([rock(0, 5, "sand"), rock(5, 9, "shale")])
  log.remove(rock(0, 5, "clay"))
  log.remove(rock(5, 9, "shale"))
  expect log.entries == [rock(0, 5, "sand")]
}
