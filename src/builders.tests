// Short ways to write the values that tests need.
import ./depths { Depth, Stretch }
import ./fields { Field, Value }
import ./logs { CoreLog, Entry, Label }

pub fn stretch(top: Depth, bottom: Depth) -> Stretch { Stretch { top, bottom } }

pub fn rock(top: Depth, bottom: Depth, label: Label) -> Entry {
  Entry { kind: :rock, stretch: stretch(top, bottom), label }
}

pub fn sample(top: Depth, bottom: Depth, label: Label) -> Entry {
  Entry { kind: :sample, stretch: stretch(top, bottom), label }
}

pub fn described(take entry: Entry, values: List<(Field, Value)>) -> Entry {
  for (field, value) in values { entry.values.set(field, value) }
  entry
}

pub fn log_of(entries: [Entry], columns: List<Field> = []) -> CoreLog {
  var log = CoreLog.new().with_fields(columns)
  for entry in entries { log.insert(entry) }
  log
}
