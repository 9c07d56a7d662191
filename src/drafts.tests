import ./builders { described, log_of, rock, sample, stretch }

const sand = rock(0, 10, "sand")
const shale = rock(10, 20, "shale")

fn first_log() -> CoreLog { log_of([sand, shale]) }

fn Draft.apply_within(edit self, action: Edit, held: Stretch) {
  expect @needed_for(action, held) == held
  @apply(action, held)
}

fn draft_with(action: Edit, held: Stretch) -> Draft {
  var draft = Draft.of(first_log())
  draft.apply_within(action, held)
  draft
}

test "an edit waits until the claim is wide enough" {
  var draft = Draft.of(first_log())
  expect draft.needed_for(:move(10, 12), stretch(0, 10)) == stretch(0, 20)
  expect not draft.has_edits()
  draft.apply_within(:move(10, 12), stretch(0, 20))
  expect draft.has_edits()
}

test "neighbors' saves give the same log in either order" {
  ann = draft_with(:split(4), stretch(0, 10))
  bob = draft_with(:relabel(15, "mud"), stretch(10, 20))
  both = log_of([rock(0, 4, "sand"), rock(4, 10, "sand"), rock(10, 20, "mud")])
  expect bob.merged_into(ann.merged_into(first_log())) == both
  expect ann.merged_into(bob.merged_into(first_log())) == both
}

test "catching up keeps the edits, and they're still unsaved" {
  var ann = draft_with(:relabel(5, "grit"), stretch(0, 10))
  ann.catch_up(log_of([sand, sample(12, 13, "S1")]))
  expect ann.log == log_of([rock(0, 10, "grit"), sample(12, 13, "S1")])
  expect ann.has_edits()
}

test "saving the same edits twice does no harm" {
  ann = draft_with(:split(4), stretch(0, 10))
  saved = ann.merged_into(first_log())
  expect ann.merged_into(saved) == saved
}

test "an interval that was changed or removed by hand isn't overwritten" {
  ann = draft_with(:split(4), stretch(0, 10))
  by_hand = each(log_of([rock(0, 10, "grit"), shale]), log_of([shale]))
  expect ann.merged_into(by_hand) fails Conflict { entry: rock(0, 10, "sand"), column: none }
}

test "an interval that was added by hand isn't overwritten" {
  ann = draft_with(:add(rock(20, 30, "basalt")), stretch(20, 30))
  expect ann.merged_into(log_of([sand, shale, rock(29, 31, "tuff")])) fails Conflict {
    entry: rock(29, 31, "tuff"),
    column: none,
  }
}

test "rock isn't changed inside a sample that has appeared since the edit" {
  ann = draft_with(:relabel(5, "grit"), stretch(0, 10))
  expect ann.merged_into(log_of([sand, shale, sample(9.99, 11, "S1")])) fails Conflict {
    entry: sample(9.99, 11, "S1"),
    column: none,
  }

  expect ann.merged_into(log_of([sand, shale, sample(10, 11, "S1")])) succeeds
}

test "a boundary isn't moved once an interval has appeared on its other side" {
  ann = draft_with(:move(20, 19), stretch(10, 20.01))
  expect ann.merged_into(log_of([sand, shale, rock(20, 30, "clay")])) fails Conflict {
    entry: rock(20, 30, "clay"),
    column: none,
  }

  expect ann.merged_into(log_of([sand, shale, rock(20.01, 30, "clay")])) succeeds
}

test "a merge has the saved log's columns, in its order" {
  red_sand = described(sand, [("colour", "red")])
  var ann = Draft.of(log_of([red_sand], ["colour", "note", "unused"]))
  ann.apply_within(:relabel(5, "grit"), stretch(0, 10))
  expect ann.merged_into(log_of([red_sand], ["Au", "note", "colour"]))
    == log_of([Entry { ..red_sand, label: "grit" }], ["Au", "note", "colour"])
}

test "an unsaved value isn't dropped with its column" {
  red_sand = described(sand, [("colour", "red")])
  var ann = Draft.of(log_of([], ["colour"]))
  ann.apply_within(:add(red_sand), stretch(0, 10))
  expect ann.merged_into(log_of([], ["color"])) fails Conflict { column: some("colour"), .. }
}
