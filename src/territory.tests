import ./builders { log_of, rock, sample, stretch }
import ./edits { Edit }

// What the edit needs of a session that starts with `held`.
fn needs(action: Edit, held: Stretch) -> Stretch {
  log = log_of([
    rock(0, 10, "sand"),
    rock(10, 20, "shale"),
    rock(20, 30, "basalt"),
    rock(40, 50, "granite"),
    rock(50, 60, "schist"),
    sample(49, 52, "S1"),
  ])

  needed(log, action.change_to(log), held)
}

test "a split or a relabel needs its whole interval, and no neighbor" {
  action = each(Edit.split(15), Edit.relabel(15, "mud"))
  expect needs(action, stretch(14, 16)) == stretch(10, 20)
  expect needs(action, stretch(5, 25)) == stretch(5, 25)
}

test "a shared boundary needs the intervals on both sides" {
  expect needs(each(Edit.move(20, 19), Edit.join(20, "mud")), stretch(10, 20)) == stretch(10, 30)
}

test "a boundary beside a gap needs the gap's first centimeter, and what it sweeps over" {
  expect needs(:move(30, 29), stretch(20, 30)) == stretch(20, 30.01)
  expect needs(:move(30, 35), stretch(20, 30)) == stretch(20, 35)
}

test "a removal needs both neighbors, but there's nothing above the surface" {
  expect needs(:remove(:rock, 15), stretch(10, 20)) == stretch(0, 30)
  expect needs(:remove(:rock, 5), stretch(0, 10)) == stretch(0, 20)
}

test "an addition doesn't need the neighbors that it touches" {
  expect needs(:add(rock(30, 40, "clay")), stretch(30, 31)) == stretch(30, 40)
}

test "a change to sampled rock needs the whole sample" {
  expect needs(:relabel(45, "gneiss"), stretch(40, 50)) == stretch(40, 52)
}

test "a change to a sample needs its old and its new depths" {
  expect needs(:resample(50, stretch(51, 55)), stretch(50, 51)) == stretch(49, 55)
  expect needs(:remove(:sample, 50), stretch(50, 51)) == stretch(49, 52)
}

test "the deepest possible interval can be removed" {
  last = rock(5, deepest, "a")
  expect needed(log_of([last]), Change { removed: [last] }, last.stretch) == stretch(4.99, deepest)
}

test "a rename needs its intervals and the samples over them, but none that only touch" {
  log = log_of([
    rock(0, 10, "sand"),
    rock(10, 20, "basalt"),
    rock(20, 30, "shale"),
    rock(30, 40, "basalt"),
    sample(5, 10, "basalt"),
    sample(20, 21, "S2"),
    sample(25, 30.01, "S3"),
    sample(39.99, 45, "S4"),
    sample(45, 46, "S5"),
  ])

  expect needed_to_rename(log, "basalt")
    == [stretch(10, 20), stretch(25, 30.01), stretch(30, 40), stretch(39.99, 45)]
  expect needed_to_rename(log, "S5") == []
}
