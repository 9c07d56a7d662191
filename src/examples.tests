// Short ways to write the values that tests need.
import ./depths { Depth, Stretch }
import ./logs { CoreLog, Entry, Label }

pub fn stretch(top: Depth, bottom: Depth) -> Stretch { Stretch { top, bottom } }

pub fn rock(top: Depth, bottom: Depth, label: Label) -> Entry {
  Entry { kind: :rock, stretch: stretch(top, bottom), label }
}

pub fn sample(top: Depth, bottom: Depth, label: Label) -> Entry {
  Entry { kind: :sample, stretch: stretch(top, bottom), label }
}

pub fn log_of(entries: [Entry]) -> CoreLog {
  var log = CoreLog.new()
  for entry in entries { log.insert(entry) }
  log
}
