// A log as CSV, which is how it's kept on disk.
import csv
import ./depths { Depth, Stretch }
import ./fields { Field, Value, Values, field_named, fixed_columns }
import ./logs { CoreLog, Entry, Kind, WrittenLabel, label_from }

data Row { kind: Kind, from: Depth, to: Depth, label: WrittenLabel }

Row is csv.Csv { is_saved = true }

pub data Damaged { reason: Text }

pub Damaged is Shown {
  fn text(self) -> Text { "the log can't be read: {@reason}" }
}

pub fn encode(log: CoreLog) -> List<u8> {
  var writer = csv.Writer.for_programs(',', line_ending: :lf)
  for name in fixed_columns { writer.write_cell(name) }
  for field in log.fields { writer.write_cell(field) }
  writer.end_row()
  for entry in log.entries {
    Stretch { top, bottom } = entry.stretch
    writer.write_cell(entry.kind.name)
    writer.write_cell("{top}")
    writer.write_cell("{bottom}")
    writer.write_cell(entry.label)
    for field in log.fields { writer.write_cell(entry.values.get(field) else "") }
    writer.end_row()
  }

  writer.take_text().into_bytes()
}

// The rows may be in any order, since people import logs from spreadsheets.
pub fn decode(bytes: [u8]) -> CoreLog {
  text = bytes.utf8() else fail Damaged { reason: "it isn't UTF-8" }
  var log = CoreLog.new()
  var entries = {
    log = log.with_fields(read_fields(text))
    read_entries(text, log.fields)
  } catch e {
    fail match e {
      Damaged(damaged) => damaged
      csv.ParseError(error) => Damaged { reason: "{error}" }
      csv.RecordError(error) => Damaged { reason: "{error}" }
    }
  }

  // In this order each one goes at the end of the log, which is quickest.
  entries.sort_by(entry => (entry.kind is :sample, entry.stretch.top))
  for entry in entries {
    log.insert(entry) catch overlap { fail Damaged { reason: "{overlap}" } }
  }

  log
}

// A named reader would refuse a repeated column too, but wouldn't say which.
fn read_fields(text: Str) -> List<Field> {
  var header = csv.reader(text, ','), names = List<Field>()
  if not header.next() or header.row.first_items(fixed_columns.size) != fixed_columns {
    fail Damaged { reason: "its first line has to begin with {fixed_columns.join(",")}" }
  }

  for at in fixed_columns.size..header.row.size {
    name = header.row[at]
    if header.row[..at].has(name) { fail Damaged { reason: "two columns are called {name}" } }
    field = field_named(name) catch bad { fail Damaged { reason: "column {at + 1}: {bad}" } }
    names.push(field)
  }

  names
}

fn read_entries(text: Str, columns: [Field]) -> List<Entry> {
  claim if succeeds {
    every entry in result { entry.fits_columns(columns) }
  }

  var reader = csv.named_reader(text, ','), entries = List<Entry>()
  while reader.next() {
    row = reader.decode<Row>()
    stretch = Stretch.between(row.from, row.to)
      else fail Damaged { reason: "line {reader.line}: {row.from} isn't above {row.to}" }
    entries.push(Entry {
      kind: row.kind,
      stretch,
      label: label_from(row.label),
      values: read_values(reader, columns),
    })
  }

  entries
}

fn read_values(reader: csv.Reader, columns: [Field]) -> Values {
  claim if succeeds {
    every cell in result.cells { columns.has(cell.field) }
  }

  var values = Values.new()
  for at, field in columns {
    cell = reader.row[fixed_columns.size + at]
    if cell.is_blank() { continue }
    value = Value.of(cell)
      else fail Damaged { reason: "line {reader.line}: column {field} has a control character" }
    values.set(field, value)
  }

  values
}
