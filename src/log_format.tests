import ./builders { described, log_of, rock, sample }
import ./depths { deepest }
import ./logs { Label }

test "a log is written one entry to a line" {
  log = log_of([rock(0, 4.5, "sand, \"gritty\""), sample(4, 5, "007")])
  expect encode(log).utf8()
    == "kind,from,to,label\nrock,0.00,4.50,\"sand, \"\"gritty\"\"\"\nsample,4.00,5.00,007\n"
}

test "what's written reads back the same" (columns: List<Field>, entries: List<Entry>) {
  var log = log_of([], columns)
  for entry in entries {
    log = log.with_fields(entry.values.cells.map(cell => cell.field))
    if not log.entries.any(other => other.clashes_with(entry)) { log.insert(entry) }
  }

  expect decode(encode(log)) == log
}

// A save writes everybody's entries again, so one that came back different would undo their work.
test "awkward labels, values and the extreme depths read back the same" {
  labels: List<Label> = [
    "a b",
    "\"",
    "a,b",
    "=1+1",
    "'=1",
    "-",
    "#",
    "null",
    "1.0",
    "\u{a0}é\u{a0}",
  ]
  label = labels[each(0..labels.size)]
  first = described(rock(0, 0.01, label), [("note", each("{label}", " {label} "))])
  log = log_of([first, sample(deepest - 0.01, deepest, label)], ["note"])
  expect decode(encode(log)) == log
}

test "a spreadsheet's file is read, in any order" {
  expect decode("\u{feff}kind,from,to,label\r\nsample,1,2,S1\r\nrock,5,9,b\r\nrock,0,5,a\r\n")
    == log_of([rock(0, 5, "a"), rock(5, 9, "b"), sample(1, 2, "S1")])
}

test "a bad row is refused" {
  row = each("rock,5,5,a", "rock,-1,5,a", "rock,0,5.001,a", "rock,0,5,", "vein,0,5,a", "rock,0,5")
  expect decode("kind,from,to,label\n{row}\n") fails Damaged { .. }
}

test "overlapping rows are refused" {
  expect decode("kind,from,to,label\nrock,4,9,b\nrock,0,5,a\n") fails Damaged {
    reason: "rock 4.00-9.00 b overlaps rock 0.00-5.00 a",
  }
}

test "a file that doesn't begin with the four fixed columns is refused" {
  expect decode(
    each("", "kind,from,to\n", "kind,from,to,color,label\n", "kind,to,from,label\n")
  ) fails Damaged { reason: "its first line has to begin with kind,from,to,label" }
}

test "other columns are kept in their order, with their values as they were" {
  text = """
    kind,from,to,label,note,empty,Label,from.x,"Au,ppm"
    rock,0.00,5.00,sand," soft,  ""wet"" ",,a,1,
    sample,1.00,2.00,S1,,,,,0.50

    """

  log = decode(text)
  expect log.entries[0].label == "sand" and log.entries[0].values.get("note") == " soft,  \"wet\" "
  expect encode(log).utf8() == text
}

test "a blank cell is no value" {
  expect decode("kind,from,to,label,note\nrock,0,5,a,{each("", "\"\"", "  ", "\u{a0}")}\n")
    == log_of([rock(0, 5, "a")], ["note"])
}

test "a bad name or value is refused, naming its column" {
  (rest, reason) = each(
    ("colour,note,colour\n", "two columns are called colour"),
    ("label\n", "two columns are called label"),
    ("grain size\n", "column 5: \"grain size\""),
    ("a\u{7}\n", "column 5: \"a\u{7}\""),
    ("note,\n", "column 6: \"\""),
    ("Au,note\nrock,0,5,a,1,b\tc\n", "line 2: column note has"),
    ("note\nrock,0,5,a,\"b\nc\"\n", "line 2: column note has"),
  )

  _ = decode("kind,from,to,label,{rest}") catch damaged {
    expect damaged.reason.starts_with(reason)
    return
  }

  panic("it wasn't refused")
}

test "a row needs a cell for each column, and no more" {
  expect decode("kind,from,to,label,note\nrock,0,5,a{each("", ",b,c")}\n") fails Damaged { .. }
}

test "a damaged file is refused or read, and never crashes" (position: u16, byte: u8?) {
  noted = described(rock(5, 9, "c"), [("b", "x,y")])
  entries = [rock(0, 5, "a,b"), noted, sample(1, 2, "S1")]
  var bytes = encode(
    each(
      log_of([rock(0, 5, "a,b"), rock(5, 9, "c"), sample(1, 2, "S1")]),
      log_of(entries, ["b", "a"]),
    )
  )
  at = Int(position) % bytes.size
  if byte is some(other) { bytes[at] = other } else { bytes.truncate(at) }
  log = decode(bytes) catch _ { return }
  expect decode(encode(log)) == log
}
