import ./depths { deepest }
import ./examples { log_of, rock, sample }

test "a log is written one entry to a line" {
  log = log_of([rock(0, 4.5, "sand, \"gritty\""), sample(4, 5, "007")])
  expect encode(log).utf8()
    == "kind,from,to,label\nrock,0.00,4.50,\"sand, \"\"gritty\"\"\"\nsample,4.00,5.00,007\n"
}

test "what's written reads back the same" (entries: List<Entry>) {
  var log = CoreLog.new()
  for drawn in entries {
    entry = Entry { kind: drawn.kind, stretch: drawn.stretch, label: drawn.label }
    if not log.entries.any(other => other.clashes_with(entry)) { log.insert(entry) }
  }

  expect decode(encode(log)) == log
}

// A save writes everybody's entries again, so one that came back different would undo their work.
test "awkward labels and the extreme depths read back the same" {
  labels: List<Label> = [
    " a ",
    "\"",
    "a,b",
    "=1+1",
    "'=1",
    "-",
    "#",
    "null",
    "1.0",
    "\u{a0}é\u{a0}",
  ]
  label = labels[each(0..labels.size)]
  log = log_of([rock(0, 0.01, label), sample(deepest - 0.01, deepest, label)])
  expect decode(encode(log)) == log
}

test "a spreadsheet's file is read, in any order" {
  expect decode("\u{feff}kind,from,to,label\r\nsample,1,2,S1\r\nrock,5,9,b\r\nrock,0,5,a\r\n")
    == log_of([rock(0, 5, "a"), rock(5, 9, "b"), sample(1, 2, "S1")])
}

test "a bad row is refused" {
  row = each("rock,5,5,a", "rock,-1,5,a", "rock,0,5.001,a", "rock,0,5,", "vein,0,5,a", "rock,0,5")
  expect decode("kind,from,to,label\n{row}\n") fails Damaged { .. }
}

test "overlapping rows are refused" {
  expect decode("kind,from,to,label\nrock,4,9,b\nrock,0,5,a\n") fails Damaged {
    reason: "rock 4.00-9.00 b overlaps rock 0.00-5.00 a",
  }
}

test "a file with other columns, or none, is refused" {
  expect decode(each("", "kind,from,to,label,color\n")) fails Damaged { .. }
}

test "a damaged file is refused or read, and never crashes" (position: u16, byte: u8?) {
  var bytes = encode(log_of([rock(0, 5, "a,b"), rock(5, 9, "c"), sample(1, 2, "S1")]))
  at = Int(position) % bytes.size
  if byte is some(other) { bytes[at] = other } else { bytes.truncate(at) }
  log = decode(bytes) catch _ { return }
  expect decode(encode(log)) == log
}
