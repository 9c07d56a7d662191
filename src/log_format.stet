// A log as CSV, which is how it's kept on disk.
import csv
import ./depths { Depth, Stretch }
import ./logs { CoreLog, Entry, Kind, Label }

data Row { kind: Kind, from: Depth, to: Depth, label: Label }

Row is csv.Csv { is_saved = true }

pub data Damaged { reason: Text }

pub Damaged is Shown {
  fn text(self) -> Text { "the log can't be read: {@reason}" }
}

const columns: List<Text> = ["kind", "from", "to", "label"]

pub fn encode(log: CoreLog) -> List<u8> {
  var writer = csv.Writer.for_programs(',', line_ending: :lf)
  writer.write_row(columns)
  for entry in log.entries {
    Stretch { top, bottom } = entry.stretch
    writer.write_row([entry.kind.name, "{top}", "{bottom}", entry.label])
  }

  writer.take_text().into_bytes()
}

// The rows may be in any order, since people import logs from spreadsheets.
pub fn decode(bytes: [u8]) -> CoreLog {
  text = bytes.utf8() else fail Damaged { reason: "it isn't UTF-8" }
  var entries = read_entries(text) catch e {
    fail match e {
      Damaged(damaged) => damaged
      csv.ParseError(error) => Damaged { reason: "{error}" }
      csv.RecordError(error) => Damaged { reason: "{error}" }
    }
  }

  // In this order each one goes at the end of the log, which is quickest.
  entries.sort_by(entry => (entry.kind is :sample, entry.stretch.top))
  var log = CoreLog.new()
  for entry in entries {
    log.insert(entry) catch overlap { fail Damaged { reason: "{overlap}" } }
  }

  log
}

fn read_entries(text: Str) -> List<Entry> {
  var reader = csv.named_reader(text, ','), entries = List<Entry>()

  // Another column is refused, because the next save would drop it.
  if reader.names != columns {
    fail Damaged { reason: "its first line has to be {columns.join(",")}" }
  }

  while reader.next() {
    row = reader.decode<Row>()
    stretch = Stretch.between(row.from, row.to)
      else fail Damaged { reason: "line {reader.line}: {row.from} isn't above {row.to}" }
    entries.push(Entry { kind: row.kind, stretch, label: row.label })
  }

  entries
}
