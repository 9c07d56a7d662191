// A hole's log: its rock intervals, and the stretches that were sampled for assay.
import ./depths { Depth, Stretch }
import ./fields { Field, Value, Values }

pub type Kind = rock | sample

pub type Printable = Text
  where not it.is_blank() and not it.chars.any(c => c.is_unsafe_to_print()),
    "can't be blank or have control characters"

// A label as somebody wrote it, with any spacing.
pub type WrittenLabel = Printable

// A rock type or a sample's tag. It has only one spacing, so `==` says whether two are the same.
pub type Label = WrittenLabel where is_single_spaced(it)

fn is_single_spaced(text: Str) -> Bool {
  not text.starts_with(" ") and not text.ends_with(" ") and not text.contains("  ")
}

pub fn single_spaced(line: [u8]) -> Text { line.utf8_lossy().words().list().join(" ") }

pub fn label_from(written: WrittenLabel) -> Label {
  if is_single_spaced(written) { return written }  // Nearly all are, and this is quicker.
  Label.of(single_spaced(written)) else panic("spacing leaves a label's words alone")
}

pub data Entry { kind: Kind, stretch: Stretch, label: Label, values: Values = Values.new() }

pub Entry is Shown {
  fn text(self) -> Text { "{@kind.name} {@stretch} {@label}" }
}

// A sample may lie across any number of rock intervals, so only entries of one kind can clash.
pub fn Entry.clashes_with(self, other: Entry) -> Bool {
  @kind == other.kind and @stretch.overlaps(other.stretch)
}

// Whether the two are the same, apart from their values.
pub fn Entry.is_like(self, other: Entry) -> Bool {
  @kind == other.kind and @stretch == other.stretch and @label == other.label
}

pub fn Entry.is_rock(self, name: Label) -> Bool { @kind is :rock and @label == name }

// A log has its rock intervals from the top down, and then its samples.
fn Entry.is_before(self, kind: Kind, depth: Depth) -> Bool {
  if @kind == kind { @stretch.bottom <= depth } else { @kind is :rock }
}

fn Entry.precedes(self, other: Entry) -> Bool { @is_before(other.kind, other.stretch.top) }

pub spec fn Entry.fits_columns(self, columns: [Field]) -> Bool {
  every cell in @values.cells { columns.has(cell.field) }
}

pub type CoreLog {
  pub readonly fields: List<Field> = [],  // in the order of the file's columns
  pub readonly entries: List<Entry> = [],
}
  claim every i in 0..@entries.size {
    every j in i + 1..@entries.size { @entries[i].precedes(@entries[j]) }
  }

  // Each value has one column to be saved in.
  claim every entry in @entries { entry.fits_columns(@fields) }
  claim every i in 0..@fields.size {
    every j in i + 1..@fields.size { @fields[i] != @fields[j] }
  }

pub CoreLog is Equal

// No depth is in two rock intervals, or in two samples.
pub proof fn nothing_overlaps(log: CoreLog, i: Size, j: Size, depth: Depth) {
  require i < j < log.entries.size, log.entries[i].kind == log.entries[j].kind

  claim not (log.entries[i].stretch.has(depth) and log.entries[j].stretch.has(depth))
}

pub data Overlap { entry: Entry, other: Entry }

pub Overlap is Shown {
  fn text(self) -> Text { "{@entry} overlaps {@other}" }
}

pub data NoColumn { entry: Entry, field: Field }

pub NoColumn is Shown {
  fn text(self) -> Text {
    "{@entry} has a value in {@field}, but the log has no such column"
  }
}

pub fn CoreLog.new() -> CoreLog { CoreLog {} }

// Returns the log with an empty column at the end for each name that's new.
pub fn CoreLog.with_fields(self, names: [Field]) -> CoreLog {
  claim result.entries == @entries
  claim result.fields.size >= @fields.size and result.fields[..@fields.size] == @fields
  claim every field: Field {
    result.fields.has(field) == (@fields.has(field) or names.has(field))
  }

  var log = copy self
  for name in names { log.fields.push_unique(name) }
  log
}

// Returns the log with another name for every interval of one rock.
pub fn CoreLog.renamed(self, from: Label, to: Label) -> CoreLog {
  claim result.fields == @fields and result.entries.size == @entries.size
  claim every at, entry in @entries {
    result.entries[at]
      == if entry.kind is :rock and entry.label == from {
        Entry { ..entry, label: to }
      } else {
        entry
      }
  }

  // The hole isn't left with two names for the rock.
  claim from == to or every entry in result.entries { entry.kind is :sample or entry.label != from }

  entries =
    @entries.map(entry => if entry.is_rock(from) { Entry { ..entry, label: to } } else { entry })
  CoreLog { fields: @fields, entries }
}

// Where the entry is, or would go.
fn CoreLog.position(self, entry: Entry) -> Size {
  claim result <= @entries.size
  claim every i, other in @entries { other.precedes(entry) == (i < result) }

  // As a file is read, each entry goes at the end, and needs no search.
  if @entries.last() is some(last) and last.precedes(entry) { return @entries.size }
  @entries.partition_point(other => other.precedes(entry))
}

pub fn CoreLog.has(self, entry: Entry) -> Bool {
  claim result == @entries.has(entry)

  at = @position(entry)
  at < @entries.size and @entries[at] == entry
}

pub fn CoreLog.has_like(self, entry: Entry) -> Bool {
  claim result == any other in @entries { other.is_like(entry) }

  at = @position(entry)
  at < @entries.size and @entries[at].is_like(entry)
}

pub fn CoreLog.insert(edit self, entry: Entry) {
  proved require entry.fits_columns(@fields)

  claim fails == any other in old @entries { other.clashes_with(entry) }
  claim every each: Entry {
    @entries.has(each) == ((old @entries).has(each) or (succeeds and each == entry))
  }

  at = @position(entry)
  if @entries.get(at) is some(other) and other.clashes_with(entry) { fail Overlap { entry, other } }

  @entries.insert(at, entry)
}

pub fn CoreLog.remove(edit self, entry: Entry) {
  claim every each: Entry {
    @entries.has(each) == ((old @entries).has(each) and each != entry)
  }

  if @has(entry) { _ = @entries.remove(@position(entry)) }
}

fn CoreLog.exchange(edit self, was: Entry, now: Entry) {
  proved require @entries.has(was),
    now.kind == was.kind,
    now.stretch == was.stretch,
    now.fits_columns(@fields)

  claim every each: Entry {
    @entries.has(each) == (each == now or ((old @entries).has(each) and each != was))
  }

  @entries[@position(was)] = now
}

pub fn CoreLog.entry_at(self, kind: Kind, depth: Depth) -> read Entry? {
  claim if result is some(entry) { @entries.has(entry) }
  claim every entry in @entries {
    (result == entry) == (entry.kind == kind and entry.stretch.has(depth))
  }

  at = @entries.partition_point(entry => entry.is_before(kind, depth))
  entry = try @entries.get(at)
  if entry.kind == kind and entry.stretch.has(depth) { entry } else { none }
}

// Whether any of a stretch is logged as this rock.
pub fn CoreLog.has_rock_in(self, stretch: Stretch, name: Label) -> Bool {
  claim result == any entry in @entries { entry.is_rock(name) and entry.stretch.overlaps(stretch) }

  first = @entries.partition_point(entry => entry.is_before(:rock, stretch.top))
  for entry in @entries[first..] {
    if entry.kind is :sample or entry.stretch.top >= stretch.bottom { break }
    if entry.label == name { return true }
  }

  false
}

// The rock type or the sample's tag at a depth, or none in a gap.
pub spec fn CoreLog.label_at(self, kind: Kind, depth: Depth) -> Label? {
  @entry_at(kind, depth)?.label
}

// A field's value at a depth, or none in a gap.
pub spec fn CoreLog.value_at(self, kind: Kind, depth: Depth, field: Field) -> Value? {
  entry = try @entry_at(kind, depth)
  entry.values.get(field)
}

// Whether a rock interval begins or ends at a depth.
pub spec fn CoreLog.has_boundary(self, depth: Depth) -> Bool {
  any entry in @entries { entry.kind is :rock and entry.stretch.has_end_at(depth) }
}

// Whether an interval begins at this depth, and none does in `edited`.
pub spec fn CoreLog.loses_top(self, edited: CoreLog, depth: Depth) -> Bool {
  (any entry in @entries { entry.kind is :rock and entry.stretch.top == depth })
    and not any entry in edited.entries { entry.kind is :rock and entry.stretch.top == depth }
}

pub spec fn CoreLog.loses_bottom(self, edited: CoreLog, depth: Depth) -> Bool {
  (any entry in @entries { entry.kind is :rock and entry.stretch.bottom == depth })
    and not any entry in edited.entries { entry.kind is :rock and entry.stretch.bottom == depth }
}

// Entries are never altered in place. An edit removes some, and adds others.
pub data Change { removed: List<Entry> = [], added: List<Entry> = [] }

pub spec fn Change.is_difference(self, log: CoreLog, edited: CoreLog) -> Bool {
  every entry: Entry {
    @removed.has(entry) == (log.entries.has(entry) and not edited.entries.has(entry))
      and @added.has(entry) == (edited.entries.has(entry) and not log.entries.has(entry))
  }
}

// Each addition has columns for its values, and clashes with nothing that's kept or added.
pub spec fn Change.fits(self, log: CoreLog) -> Bool {
  every at, added in @added {
    added.fits_columns(log.fields)
      and (every other in log.entries { @removed.has(other) or not other.clashes_with(added) })
      and (every other in @added[..at] { not other.clashes_with(added) })
  }
}

// Whether `edited` is `log` with this change made.
pub spec fn Change.turns(self, log: CoreLog, edited: CoreLog) -> Bool {
  edited.fields == log.fields
    and (every entry in @added { @removed.has(entry) or not log.entries.has(entry) })
    and every entry: Entry {
      edited.entries.has(entry)
        == (@added.has(entry) or (log.entries.has(entry) and not @removed.has(entry)))
    }
}

fn CoreLog.require_columns(self, entry: Entry) {
  claim succeeds == entry.fits_columns(@fields)

  if entry.values.cells.first_where(cell => not @fields.has(cell.field)) is some(cell) {
    fail NoColumn { entry, field: cell.field }
  }
}

// Refuses an edit's change that doesn't fit, before any of it is made.
pub fn CoreLog.require_room(self, change: Change) {
  claim succeeds == change.fits(self)

  for at, entry in change.added {
    @require_columns(entry)
    if @first_in_the_way(entry, change.removed) is some(other) { fail Overlap { entry, other } }
    if change.added[..at].first_where(each => each.clashes_with(entry)) is some(other) {
      fail Overlap { entry, other }
    }
  }
}

fn CoreLog.first_in_the_way(self, entry: Entry, removed: [Entry]) -> Entry? {
  claim (result is none)
    == every other in @entries { removed.has(other) or not other.clashes_with(entry) }

  kept = try @entries[@position(entry)..].first_where(other => not removed.has(other))
  if kept.clashes_with(entry) { kept } else { none }
}

// A change that doesn't fit may be left partly made.
pub fn CoreLog.change_entries(edit self, change: Change) {
  claim if change.fits(old self) { succeeds }
  claim if succeeds { change.turns(old self, self) }

  // Most edits keep their entry's depths, and then the entries below it needn't be shifted.
  if change.removed is [was]
      and change.added is [now]
      and now.kind == was.kind
      and now.stretch == was.stretch
      and @has(was) {
    @require_columns(now)
    @exchange(was, now)
    return
  }

  // From the bottom up, fewer are shifted.
  for at, removed in reverse change.removed {
    invariant every entry: Entry {
      @entries.has(entry) == ((old @entries).has(entry) and not change.removed[at..].has(entry))
    }

    @remove(removed)
  }

  for at, added in change.added {
    invariant every entry: Entry {
      @entries.has(entry)
        == (change.added[..at].has(entry)
          or ((old @entries).has(entry) and not change.removed.has(entry)))
    }

    @require_columns(added)
    @insert(added)
  }
}

pub fn CoreLog.after(self, change: Change) -> CoreLog {
  claim if change.fits(self) { succeeds }
  claim if succeeds { change.turns(self, result) }

  var log = copy self
  log.change_entries(change)
  log
}
