// The lines that a geologist types in a session.
import ./depths { Depth, Meters, Stretch }
import ./edits { Edit }
import ./fields { Value }
import ./logs { Entry, Kind, Label }

pub type Request =
  | change(Edit)
  | widen(Stretch)
  | narrow(Stretch)
  | show
  | chart(Stretch?)
  | who
  | unsaved
  | save
  | revert
  | help
  | quit

pub const help = """
  add FROM TO ROCK      log an interval in a gap
  split AT              cut an interval in two
  join AT [ROCK]        make one interval of the two that meet at AT
  relabel AT ROCK       change the rock type of the interval at AT
  move AT TO            move the boundary at AT
  remove AT             remove the interval at AT, leaving a gap
  sample FROM TO TAG    mark a stretch as sampled
  resample AT FROM TO   change the depths of the sample at AT
  unsample AT           remove the sample at AT
  describe AT FIELD [VALUE]
                        set a value on the interval at AT, or clear it
  annotate AT FIELD [VALUE]
                        set a value on the sample at AT, or clear it
  widen FROM TO         add these depths to your claim, and any in between
  narrow FROM TO        give up all of your claim but these depths
  show                  list what's in your claim, with your edits
  chart [FROM TO]       draw the hole, with your edits and everybody's claims
  who                   list who holds which depths
  unsaved               list your unsaved edits, as lines that can be typed again
  save                  merge your edits into the log
  revert                drop your unsaved edits
  quit                  give up your claim

  """

pub type Unreadable =
  | not_utf8
  | unknown(word: Text)
  | usage(Text)
  | not_a_depth(word: Text)
  | upside_down(top: Depth, bottom: Depth)
  | bad_label
  | bad_value

pub Unreadable is Shown {
  fn text(self) -> Text {
    match self {
      :not_utf8 => "that line isn't UTF-8"
      :unknown(word) => "there's no command called {word}; try help"
      :usage(line) => "usage: {line}"
      :not_a_depth(word) => "{word} isn't a depth in meters, to the centimeter"
      :upside_down(top, bottom) => "{top} isn't above {bottom}"
      :bad_label => "a label can't have control characters"
      :bad_value => "a value can't be blank or have control characters"
    }
  }
}

// Returns none for a blank line or a comment.
pub fn parse(line: [u8]) -> Request? {
  text = line.utf8() else fail Unreadable.not_utf8
  words = text.words().list()
  command = try words.first()
  if command.starts_with("#") { return none }

  match words {
    ["add", top, bottom, _, ..] => :change(:add(entry(:rock, top, bottom, words[3..])))
    ["split", at] => :change(:split(depth(at)))
    ["join", at] => :change(:join(depth(at), none))
    ["join", at, ..] => :change(:join(depth(at), label(words[2..])))
    ["relabel", at, _, ..] => :change(:relabel(depth(at), label(words[2..])))
    ["move", at, to] => :change(:move(depth(at), depth(to)))
    ["remove", at] => :change(:remove(:rock, depth(at)))
    ["sample", top, bottom, _, ..] => :change(:add(entry(:sample, top, bottom, words[3..])))
    ["resample", at, top, bottom] => :change(:resample(depth(at), stretch(top, bottom)))
    ["unsample", at] => :change(:remove(:sample, depth(at)))
    ["describe", at, field, ..] => :change(:describe(:rock, depth(at), field, value(words[3..])))
    ["annotate", at, field, ..] => :change(:describe(:sample, depth(at), field, value(words[3..])))
    ["widen", top, bottom] => :widen(stretch(top, bottom))
    ["narrow", top, bottom] => :narrow(stretch(top, bottom))
    ["show"] => :show
    ["chart"] => :chart(none)
    ["chart", top, bottom] => :chart(stretch(top, bottom))
    ["who"] => :who
    ["unsaved"] => :unsaved
    ["save"] => :save
    ["revert"] => :revert
    ["quit"] => :quit
    ["help", ..] => :help
    else => fail misuse_of(command)
  }
}

fn misuse_of(command: Str) -> Unreadable {
  line =
    help.lines().first_where(each => each.starts_with("{command} ")) else return :unknown(command)
  :usage(line.cut_text("  ").0)
}

fn depth(word: Str) -> Depth {
  meters = Meters.read(word) else fail Unreadable.not_a_depth(word)
  Depth.of(meters) else fail Unreadable.not_a_depth(word)
}

fn stretch(top_word: Str, bottom_word: Str) -> Stretch {
  top = depth(top_word)
  bottom = depth(bottom_word)
  Stretch.between(top, bottom) else fail Unreadable.upside_down(top, bottom)
}

fn label(words: [Str]) -> Label { Label.of(words.join(" ")) else fail Unreadable.bad_label }

fn value(words: [Str]) -> Value? {
  if words.is_empty() { return none }
  given = Value.of(words.join(" ")) else fail Unreadable.bad_value
  given
}

fn entry(kind: Kind, top: Str, bottom: Str, label_words: [Str]) -> Entry {
  Entry { kind, stretch: stretch(top, bottom), label: label(label_words) }
}
