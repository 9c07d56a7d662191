// The strip chart: the core from the top down, with its gaps, samples and claims.
import unicode
import ./depths { Depth, Meters, Stretch }
import ./fields { Field }
import ./logs { CoreLog, Entry }
import ./roster { Card }

pub type Rows = u16 where it > 0

pub const usual_rows: Rows = 30

// Rock types get these in the order that they appear, and then they're used again.
const patterns: List<Text> = [".", "-", "v", "+", "o", "~", "/", "=", "x", ":", "^", "%"]

// An interval, with its rock type or the value that stands in for that.
data DrawnRock { stretch: Stretch, name: Text }

// A stretch in which nothing begins or ends.
data Band { stretch: Stretch, rock: DrawnRock?, sample: Entry?, cards: List<Card> }

// Draws from `from` to `to`, or to the deepest depth that's logged or claimed. The chart is to a
// scale of about `rows` rows, except that each band has at least one, so no gap is too thin to see.
// If `by` is given, each interval's value in that field stands in for its rock type.
pub fn draw(
  log: CoreLog,
  cards: [Card],
  from: Depth,
  to: Depth?,
  rows: Rows,
  by: Field? = none,
) -> Text {
  marks = boundaries(log, cards)
  window = Stretch.between(from, to else marks.last() else from)
    else return "nothing is logged or claimed below {from}\n"

  var lines: List<List<Text>> = [["depth", "core", by else "rock", "sample", "claim"]]
  var rocks_seen = Map<Text, Size>(), unlogged: Meters = 0, above: Band? = none
  for stretch in cut(window, marks) {
    band = Band {
      stretch,
      rock: log.entry_at(:rock, stretch.top).map(rock => drawn(rock, by)),
      sample: log.entry_at(:sample, stretch.top),
      cards: cards.filter(card => card.held.has(stretch.top)),
    }

    if band.rock is none { unlogged += stretch.bottom - stretch.top }
    core = core_cell(band, edit rocks_seen)
    lines.push(first_line(band, above, core))
    for _ in 1..height(stretch, window, rows) {
      lines.push(["", core, "", bar(band.sample is not none), bar(not band.cards.is_empty())])
    }

    above = band
  }

  lines.push(["{window.bottom}"])
  "{unicode.format_table(lines, [:right])}{unlogged} m of {window} isn't logged\n"
}

fn drawn(rock: Entry, by: Field?) -> DrawnRock {
  name: Text = if by is some(field) { rock.values.get(field) else "(none)" } else { rock.label }
  DrawnRock { stretch: rock.stretch, name }
}

// Every depth at which something begins or ends, in order.
fn boundaries(log: CoreLog, cards: [Card]) -> List<Depth> {
  var marks = List<Depth>()
  for stretch in log.entries.map(entry => entry.stretch) + cards.map(card => card.held) {
    marks.push(stretch.top)
    marks.push(stretch.bottom)
  }

  marks.sorted()
}

fn cut(window: Stretch, marks: [Depth]) -> List<Stretch> {
  var pieces = List<Stretch>(), top = window.top
  for mark in marks {
    if top < mark < window.bottom {
      pieces.push(Stretch { top, bottom: mark })
      top = mark
    }
  }

  pieces.push(Stretch { top, bottom: window.bottom })
  pieces
}

fn height(band: Stretch, window: Stretch, rows: Rows) -> Int {
  band.centimeters().mul_div(rows, window.centimeters(), :half_even)
    else panic("a band is no longer than its window")
}

fn core_cell(band: Band, edit rocks_seen: Map<Text, Size>) -> Text {
  rock = band.rock else return ""
  count = rocks_seen.size
  "|{patterns[rocks_seen.get_or_insert(rock.name, count) % patterns.size].repeat(8)}|"
}

// Each thing is named in the first band that it's in.
fn first_line(band: Band, above: Band?, core: Str) -> List<Text> {
  is_new_rock = above is not some(upper) or upper.rock != band.rock
  rock_name: Text = if not is_new_rock { "" } else { band.rock?.name else "<< GAP >>" }

  var sample = bar(band.sample is not none)
  if band.sample is some(entry) and above?.sample != band.sample { sample.add(" {entry.label}") }

  var claim_cell = bar(not band.cards.is_empty())
  for card in band.cards {
    if above is not some(upper) or not upper.cards.has(card) {
      claim_cell.add(" {card.name} {card.held}")
    }
  }

  ["{band.stretch.top}", core, rock_name, sample, claim_cell]
}

fn bar(is_shown: Bool) -> Text {
  if is_shown { "#" } else { "" }
}
