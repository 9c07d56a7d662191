// Tables for people to read.
import unicode
import ./logs { Entry }

pub fn entries(listed: [Entry]) -> Text {
  if listed.is_empty() { return "nothing is logged\n" }
  rows = listed.map(entry => row(entry))
  unicode.format_table(rows, [:left, :right, :right, :left])
}

fn row(entry: Entry) -> List<Text> {
  [entry.kind.name, "{entry.stretch.top}", "{entry.stretch.bottom}", entry.label]
}
