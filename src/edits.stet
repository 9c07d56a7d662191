// What a geologist can do to a log. Who may do it is decided in territory.stet.
import ./depths { Depth, Stretch }
import ./fields { Field, Value, Values, find_field }
import ./logs { Change, CoreLog, Entry, Kind, Label }

pub type Edit =
  | add(Entry)
  | remove(kind: Kind, at: Depth)
  | relabel(at: Depth, label: Label)
  | split(at: Depth)
  | join(at: Depth, label: Label?)
  | move(at: Depth, to: Depth)
  | resample(at: Depth, to: Stretch)
  | describe(kind: Kind, at: Depth, field: Text, value: Value?)  // also annotate, for a sample

// Why an edit makes no sense for a log.
pub type Mistake =
  | nothing_there(kind: Kind, at: Depth)
  | already_split(at: Depth)
  | nothing_to_join(at: Depth)
  | different_rocks(upper: Label, lower: Label)
  | different_values(field: Field, upper: Value, lower: Value)
  | no_boundary(at: Depth)
  | moved_too_far(Entry)

pub Mistake is Shown {
  fn text(self) -> Text {
    match self {
      :nothing_there(kind, at) => "no {kind.name} is logged at {at}"
      :already_split(at) => "there's already a boundary at {at}"
      :nothing_to_join(at) => "two intervals don't meet at {at}"
      :different_rocks(upper, lower) => "{upper} and {lower} differ, so name the rock they become"
      :different_values(field, upper, lower) =>
        "{field} is \"{upper}\" above and \"{lower}\" below, so describe them alike first"
      :no_boundary(at) => "there's no boundary at {at}"
      :moved_too_far(entry) => "that would leave nothing of {entry}"
    }
  }
}

// Whether the place that the edit names is in the stretch, or at either end of it.
pub fn Edit.touches(self, stretch: Stretch) -> Bool {
  match self {
    :add(entry) => entry.stretch.top <= stretch.bottom and stretch.top <= entry.stretch.bottom
    :remove(_, at)
      | :relabel(at, _)
      | :split(at)
      | :join(at, _)
      | :move(at, _)
      | :resample(at, _)
      | :describe(_, at, _, _) => stretch.top <= at <= stretch.bottom
  }
}

// What should be logged at a depth once the edit is made. Only the depths that it names differ.
spec fn Edit.label_after(self, log: CoreLog, kind: Kind, depth: Depth) -> Label? {
  here = log.entry_at(kind, depth)?.stretch
  match self {
    :add(entry) if kind == entry.kind and entry.stretch.has(depth) => entry.label
    :remove(removed, at) if kind == removed and here is some(whole) and whole.has(at) => none
    :relabel(at, label) if kind is :rock and here is some(whole) and whole.has(at) => label
    :join(at, some(label)) if kind is :rock and here is some(half) and half.has_end_at(at) => label
    :move(at, to) if kind is :rock and to <= depth < at => log.label_at(:rock, at)
    :move(at, to) if kind is :rock and at <= depth < to => rock_above(log, at)
    :resample(at, to) if kind is :sample and to.has(depth) => log.label_at(:sample, at)
    :resample(at, _) if kind is :sample and here is some(whole) and whole.has(at) => none
    else => log.label_at(kind, depth)
  }
}

spec fn rock_above(log: CoreLog, at: Depth) -> Label? {
  if at > 0 { log.label_at(:rock, at - 0.01) } else { none }
}

// Whether rock should begin or end at a depth once a boundary is made, removed or moved.
spec fn Edit.has_boundary_after(self, log: CoreLog, depth: Depth) -> Bool {
  match self {
    :split(at) => depth == at or log.has_boundary(depth)
    :join(at, _) => depth != at and log.has_boundary(depth)
    :move(at, to) => depth == to or (depth != at and log.has_boundary(depth))
    else => log.has_boundary(depth)
  }
}

// Whether the edit may add or remove this entry. Labels can't say, since neighbors may share one.
spec fn Edit.may_change(self, entry: Entry) -> Bool {
  match self {
    :add(added) => entry == added
    :remove(kind, at) | :describe(kind, at, _, _) => entry.kind == kind and entry.stretch.has(at)
    :resample(at, to) => entry.kind is :sample and (entry.stretch.has(at) or entry.stretch == to)
    else => entry.kind is :rock
  }
}

// Whether `edited` is `log` with this edit made, and nothing else changed.
pub spec fn Edit.turns(self, log: CoreLog, edited: CoreLog) -> Bool {
  (every entry: Entry {
    edited.entries.has(entry) == log.entries.has(entry) or @may_change(entry)
  })
    and every depth: Depth {
      edited.label_at(:rock, depth) == @label_after(log, :rock, depth)
        and edited.label_at(:sample, depth) == @label_after(log, :sample, depth)
        and (self is :add(_) | :remove(_, _)
          or edited.has_boundary(depth) == @has_boundary_after(log, depth))
    }
}

// What a field should have at a depth once the edit is made.
spec fn Edit.value_after(self, log: CoreLog, kind: Kind, depth: Depth, field: Field) -> Value? {
  here = log.entry_at(kind, depth)?.stretch
  match self {
    :add(entry) if kind == entry.kind and entry.stretch.has(depth) => entry.values.get(field)
    :remove(removed, at) if kind == removed and here is some(whole) and whole.has(at) => none
    :describe(described, at, name, value)
      if kind == described and field == name and here is some(whole) and whole.has(at) => value
    :join(at, _) if kind is :rock and here is some(half) and half.has_end_at(at) =>
      value_above(log, at, field) else log.value_at(:rock, at, field)
    :move(at, to) if kind is :rock and to <= depth < at => log.value_at(:rock, at, field)
    :move(at, to) if kind is :rock and at <= depth < to => value_above(log, at, field)
    :resample(at, to) if kind is :sample and to.has(depth) => log.value_at(:sample, at, field)
    :resample(at, _) if kind is :sample and here is some(whole) and whole.has(at) => none
    else => log.value_at(kind, depth, field)
  }
}

spec fn value_above(log: CoreLog, at: Depth, field: Field) -> Value? {
  if at > 0 { log.value_at(:rock, at - 0.01, field) } else { none }
}

// Whether `edited` has the right value in every field, at every depth.
pub spec fn Edit.turns_values(self, log: CoreLog, edited: CoreLog) -> Bool {
  every kind: Kind {
    every depth: Depth {
      every field: Field {
        edited.value_at(kind, depth, field) == @value_after(log, kind, depth, field)
      }
    }
  }
}

// Whether the edit removes this entry, or names this field of it.
spec fn Edit.gives_up(self, entry: Entry, field: Field) -> Bool {
  match self {
    :remove(kind, at) => entry.kind == kind and entry.stretch.has(at)
    :describe(kind, at, name, _) => entry.kind == kind and entry.stretch.has(at) and name == field
    else => false
  }
}

// Whether every other value is still on an entry at some of its old depths, or where it was sent.
pub spec fn Edit.loses_no_value(self, log: CoreLog, edited: CoreLog) -> Bool {
  every entry in log.entries {
    every field: Field {
      entry.values.get(field) is none or @gives_up(entry, field) or any heir in edited.entries {
        heir.kind == entry.kind
          and heir.values.get(field) == entry.values.get(field)
          and (heir.stretch.overlaps(entry.stretch)
            or (self is :resample(at, to) and entry.stretch.has(at) and heir.stretch == to))
      }
    }
  }
}

// Works out what the edit would remove and add. The log checks that the additions fit.
pub fn Edit.change_to(self, log: CoreLog) -> Change {
  claim every edited: CoreLog {
    if succeeds and result.turns(log, edited) { @turns(log, edited) }
  } by {
    cases self
  }

  claim every edited: CoreLog {
    if succeeds and result.turns(log, edited) { @turns_values(log, edited) }
  } by {
    cases self
  }

  claim every edited: CoreLog {
    if succeeds and result.turns(log, edited) { @loses_no_value(log, edited) }
  } by {
    cases self
  }

  match self {
    :add(entry) => Change { added: [entry] }
    :remove(kind, at) => Change { removed: [find(log, kind, at)] }
    :relabel(at, label) => {
      interval = find(log, :rock, at)
      Change { removed: [interval], added: [Entry { ..interval, label }] }
    }
    :split(at) => split(log, at)
    :join(at, label) => join(log, at, label)
    :move(at, to) => move(log, at, to)
    :resample(at, stretch) => {
      sample = find(log, :sample, at)
      Change { removed: [sample], added: [Entry { ..sample, stretch }] }
    }
    :describe(kind, at, name, value) => {
      field = find_field(log.fields, name)
      entry = find(log, kind, at)
      var described = copy entry
      described.values.set(field, value)
      Change { removed: [entry], added: [described] }
    }
  }
}

fn find(log: CoreLog, kind: Kind, at: Depth) -> Entry {
  log.entry_at(kind, at) else fail Mistake.nothing_there(kind, at)
}

fn rock_ending_at(log: CoreLog, at: Depth) -> Entry? {
  claim if result is some(entry) { log.entries.has(entry) }
  claim every entry in log.entries {
    (result == entry) == (entry.kind is :rock and entry.stretch.bottom == at)
  }

  above = try log.entry_at(:rock, try Depth.of(at - 0.01))
  if above.stretch.bottom == at { above } else { none }
}

fn rock_starting_at(log: CoreLog, at: Depth) -> Entry? {
  claim if result is some(entry) { log.entries.has(entry) }
  claim every entry in log.entries {
    (result == entry) == (entry.kind is :rock and entry.stretch.top == at)
  }

  below = try log.entry_at(:rock, at)
  if below.stretch.top == at { below } else { none }
}

fn split(log: CoreLog, at: Depth) -> Change {
  whole = find(log, :rock, at)
  upper = Stretch.between(whole.stretch.top, at) else fail Mistake.already_split(at)
  lower = Stretch { top: at, bottom: whole.stretch.bottom }
  Change {
    removed: [whole],
    added: [Entry { ..whole, stretch: upper }, Entry { ..whole, stretch: lower }],
  }
}

fn join(log: CoreLog, at: Depth, label: Label?) -> Change {
  upper = rock_ending_at(log, at) else fail Mistake.nothing_to_join(at)
  lower = rock_starting_at(log, at) else fail Mistake.nothing_to_join(at)
  values = joined_values(upper.values, lower.values, log.fields)
  if label is none and upper.label != lower.label {
    fail Mistake.different_rocks(upper.label, lower.label)
  }

  stretch = upper.stretch.widened(lower.stretch)
  Change {
    removed: [upper, lower],
    added: [Entry { kind: :rock, stretch, label: label else upper.label, values }],
  }
}

// It goes through the fields in column order, so that a refusal names the first that differs.
fn joined_values(upper: Values, lower: Values, columns: [Field]) -> Values {
  claim if succeeds {
    every field: Field {
      if columns.has(field) {
        result.get(field) == (upper.get(field) else lower.get(field))
          and result.get(field) == (lower.get(field) else upper.get(field))
      } else {
        result.get(field) is none
      }
    }
  }

  var joined = Values.new()
  for field in columns {
    (above, below) = (upper.get(field), lower.get(field))
    if above is some(one) and below is some(other) and one != other {
      fail Mistake.different_values(field, one, other)
    }

    joined.set(field, above else below)
  }

  joined
}

// A boundary may have a gap on one side, and then only one interval changes.
fn move(log: CoreLog, at: Depth, to: Depth) -> Change {
  var change = Change {}
  if rock_ending_at(log, at) is some(upper) {
    stretch = Stretch.between(upper.stretch.top, to) else fail Mistake.moved_too_far(upper)
    change.removed.push(upper)
    change.added.push(Entry { ..upper, stretch })
  }

  if rock_starting_at(log, at) is some(lower) {
    stretch = Stretch.between(to, lower.stretch.bottom) else fail Mistake.moved_too_far(lower)
    change.removed.push(lower)
    change.added.push(Entry { ..lower, stretch })
  }

  if change.removed.is_empty() { fail Mistake.no_boundary(at) }
  change
}
