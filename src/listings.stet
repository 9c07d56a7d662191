// Tables for people to read.
import unicode
import ./fields { Field }
import ./logs { Entry }
import ./roster { Card }

// Each entry's values go under its row, in the order of `columns`.
pub fn entries(listed: [Entry], columns: [Field]) -> Text {
  if listed.is_empty() { return "nothing is logged\n" }
  rows = listed.map(entry => entry_row(entry))
  lined_up = unicode.format_table(rows, [:left, :right, :right, :left])
  var text = ""
  for at, row in lined_up.lines() {
    text.add("{row}\n")
    for field in columns {
      if listed[at].values.get(field) is some(value) { text.add("  {field}: {value}\n") }
    }
  }

  text
}

fn entry_row(entry: Entry) -> List<Text> {
  [entry.kind.name, "{entry.stretch.top}", "{entry.stretch.bottom}", entry.label]
}

pub fn field_names(names: [Field]) -> Text {
  if names.is_empty() { return "no fields\n" }
  "{names.join("\n")}\n"
}

pub fn renamed(count: Size) -> Text {
  "renamed {count} {if count == 1 { "interval" } else { "intervals" }}\n"
}

pub fn cards(listed: [Card]) -> Text {
  if listed.is_empty() { return "nothing is claimed\n" }
  rows = listed.map(card => card_row(card))
  unicode.format_table(rows, [:right, :right, :left, :left])
}

fn card_row(card: Card) -> List<Text> {
  ["{card.held.top}", "{card.held.bottom}", card.name, "process {card.pid}"]
}

pub fn unsaved(lines: [Text]) -> Text {
  if lines.is_empty() { return "nothing is unsaved\n" }
  "{lines.join("\n")}\n"
}
