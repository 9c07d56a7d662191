// Three sessions take random turns on a short core, beside a model that has a cell for each
// centimeter. The model has no drafts to merge: all edits go in one live core, and a save copies
// the cells that its session holds.
import random
import system { FakeDisk }
import unix { Process }
import ./depths { Depth, Meters, Stretch }
import ./edits { Edit }
import ./fields { Field, Value }
import ./holes { Hole }
import ./logs { Entry, Kind, Label }
import ./renames
import ./requests
import ./roster
import ./sessions { Session }

with Fs, Disk, FileInfo, FileControl = FakeDisk.new()
with Process = unix.FakeProcess.new()

const length = 16

// The hole gets these one at a time, as the sessions work.
const field_names: List<Field> = ["note", "colour"]

// There's a value, or none, for each of `field_names`.
data Run { top: Int, bottom: Int, label: Label, values: List<Value?> = [none, none] }
data Cell { rock: Run? = none, sample: Run? = none }

// There's one more cell than the core is long, for what lies beyond its last boundary.
data Model {
  live: List<Cell> = List.filled(length + 1, Cell {}),
  saved: List<Cell> = List.filled(length + 1, Cell {}),
  owners: List<Int?> = List.filled(length + 1, none),
  field_count: Size = 0,
}

fn Cell.get(self, kind: Kind) -> Run? {
  if kind is :rock { @rock } else { @sample }
}

// What an edit takes away and puts in, and the boundaries that it moves or removes.
data Plan { kind: Kind = :rock, out: List<Run> = [], put: List<Run> = [], moved: List<Int> = [] }

fn Model.plan(self, who: Int, action: Edit) -> Plan? {
  match action {
    :add(entry) => Plan { kind: entry.kind, put: [run_of(entry.stretch, entry.label)] }
    :remove(kind, at) => {
      run = try @live[at.units].get(kind)
      Plan { kind, out: [run], moved: if kind is :rock { [run.top, run.bottom] } else { [] } }
    }
    :relabel(at, label) => {
      run = try @live[at.units].rock
      Plan { out: [run], put: [Run { ..run, label }] }
    }
    :split(at) => {
      run = try @live[at.units].rock
      Plan { out: [run], put: [Run { ..run, bottom: at.units }, Run { ..run, top: at.units }] }
    }
    :join(at, label) => {
      (some(upper), some(lower)) = sides(@live, at.units) else return none
      if label is none and upper.label != lower.label { return none }
      var joined = Run { ..upper, bottom: lower.bottom, label: label else upper.label }
      for column, value in lower.values {
        if value is none { continue }
        if upper.values[column] is not none and upper.values[column] != value { return none }
        joined.values[column] = value
      }

      Plan { out: [upper, lower], put: [joined], moved: [at.units] }
    }
    :move(at, to) => {
      var plan = Plan { moved: if at == to { [] } else { [at.units] } }

      // A boundary that stays put asks nothing of a neighbor's unsaved interval.
      (upper, lower) = if at == to {
        sides(@seen_by(who), at.units)
      } else {
        sides(@live, at.units)
      }

      if upper is some(run) {
        plan.out.push(run)
        plan.put.push(Run { ..run, bottom: to.units })
      }

      if lower is some(run) {
        plan.out.push(run)
        plan.put.push(Run { ..run, top: to.units })
      }

      if plan.out.is_empty() { none } else { plan }
    }
    :resample(at, to) => {
      run = try @live[at.units].sample
      Plan {
        kind: :sample,
        out: [run],
        put: [Run { ..run, top: to.top.units, bottom: to.bottom.units }],
      }
    }
    :describe(kind, at, name, value) => {
      column = try field_names[..@field_count].find_where(field => field == name)
      run = try @live[at.units].get(kind)
      var described = copy run
      described.values[column] = value
      Plan { kind, out: [run], put: [described] }
    }
  }
}

fn Model.seen_by(self, who: Int) -> List<Cell> {
  List.filled_by(length + 1, at => if @owners[at] == who { @live[at] } else { @saved[at] })
}

// The intervals that end and begin at a depth.
fn sides(cells: [Cell], at: Int) -> (Run?, Run?) {
  rocks = cells.filter_map(cell => cell.rock)
  (rocks.first_where(run => run.bottom == at), rocks.first_where(run => run.top == at))
}

// Returns false, and changes nothing, if the edit should be refused.
fn Model.try_edit(edit self, who: Int, action: Edit) -> Bool {
  plan = @plan(who, action) else return false
  var cells = copy @live, needed = List<Int>()
  for run in plan.out { paint(edit cells, plan.kind, run, none) }
  for run in plan.put {
    if run.top >= run.bottom { return false }
    if cells[run.top..run.bottom].any(cell => cell.get(plan.kind) is not none) { return false }
    paint(edit cells, plan.kind, run, run)
  }

  for run in plan.out + plan.put {
    needed.extend([run.top, run.bottom - 1])
    for cell in @live[run.top..run.bottom] {
      if cell.sample is some(sample) { needed.extend([sample.top, sample.bottom - 1]) }
    }
  }

  for at in plan.moved {
    for side in max(at - 1, 0)..=at {
      needed.push(side)
      if @live[side].rock is some(run) { needed.extend([run.top, run.bottom - 1]) }
    }
  }

  if not @hold(who, needed) { return false }
  @live = cells
  true
}

fn paint(edit cells: List<Cell>, kind: Kind, run: Run, value: Run?) {
  for edit cell in cells[run.top..run.bottom] {
    if kind is :rock { cell.rock = value } else { cell.sample = value }
  }
}

fn Model.cells_of(self, who: Int) -> List<Int> {
  List.filled_by(length + 1, at => Int(at)).filter(at => @owners[at] == who)
}

// Claims these cells, and all that lie between them and the session's own.
fn Model.hold(edit self, who: Int, cells: [Int]) -> Bool {
  wanted = (@cells_of(who) + cells).sorted()
  (first, last) = (wanted[0], wanted[wanted.size - 1])
  if @owners[first..last + 1].any(owner => owner is not none and owner != who) { return false }
  for at in first..=last { @owners[at] = who }
  true
}

// Returns false, and changes nothing, if there are unsaved edits or the cells aren't all held.
fn Model.narrow(edit self, who: Int, first: Int, last: Int) -> Bool {
  held = @cells_of(who)
  if held.any(at => @live[at] != @saved[at]) { return false }
  if not held.has(first) or not held.has(last) { return false }
  for at in held {
    if at < first or at > last { @owners[at] = none }
  }

  true
}

fn Model.revert(edit self, who: Int) {
  for at in @cells_of(who) { @live[at] = @saved[at] }
}

// Returns how many intervals were renamed, or none if it should be refused.
fn Model.rename(edit self, from: Label, to: Label) -> Int? {
  found = runs(@saved).filter(((kind, run)) => kind is :rock and run.label == from)
  if found.is_empty() or from == to { return none }
  for (_, run) in found {
    for at in run.top..run.bottom {
      around = @saved[at].sample else run
      if @owners[at] is not none
          or @owners[around.top..around.bottom].any(owner => owner is not none) {
        return none
      }
    }
  }

  for (_, run) in found {
    paint(edit @saved, :rock, run, Run { ..run, label: to })
    paint(edit @live, :rock, run, Run { ..run, label: to })
  }

  found.size
}

fn runs(cells: [Cell]) -> List<(Kind, Run)> {
  var found = List<(Kind, Run)>()
  for kind in Kind.all {
    for run in cells.filter_map(cell => cell.get(kind)) { _ = found.push_unique((kind, run)) }
  }

  found
}

fn as_runs(entries: [Entry]) -> List<(Kind, Run)> {
  entries.map(entry => {
    values = field_names.map(field => entry.values.get(field))
    (entry.kind, Run { ..run_of(entry.stretch, entry.label), values })
  })
}

fn run_of(stretch: Stretch, label: Label) -> Run {
  Run { top: stretch.top.units, bottom: stretch.bottom.units, label }
}

fn any_edit(edit rng: random.Rng, held: Stretch) -> Edit {
  at = centimeters(inside(edit rng, held))
  stretch = short_stretch(edit rng, at.units)
  label = any_label(edit rng)
  match rng.below(16) {
    0..=2 => :add(Entry { kind: :rock, stretch, label })
    3 => :add(Entry { kind: :sample, stretch, label })
    4 => :remove(if rng.below(2) == 0 { :rock } else { :sample }, at)
    5 => :relabel(at, label)
    6 => :split(at)
    7 => :join(at, if rng.below(2) == 0 { label } else { none })
    8 => :resample(at, short_stretch(edit rng, max(at.units - rng.below(3), 0)))
    9..=12 => {
      values: List<Value?> = [none, "red", "grey"]
      kind: Kind = if rng.below(4) == 0 { :sample } else { :rock }
      :describe(kind, at, field_names[rng.below(2)], values[rng.below(3)])
    }
    else => :move(at, centimeters((at.units + rng.below(5) - 2).clamp(0, length)))
  }
}

fn any_label(edit rng: random.Rng) -> Label {
  if rng.below(2) == 0 { "sand" } else { "shale" }
}

fn line_for(action: Edit) -> Text {
  match action {
    :add(Entry { kind, stretch, label, values: _ }) =>
      "{if kind is :rock { "add" } else { "sample" }} {stretch.top} {stretch.bottom} {label}"
    :remove(kind, at) => "{if kind is :rock { "remove" } else { "unsample" }} {at}"
    :relabel(at, label) => "relabel {at} {label}"
    :split(at) => "split {at}"
    :join(at, some(label)) => "join {at} {label}"
    :join(at, none) => "join {at}"
    :move(at, to) => "move {at} {to}"
    :resample(at, to) => "resample {at} {to.top} {to.bottom}"
    :describe(kind, at, field, value) =>
      "{if kind is :rock { "describe" } else { "annotate" }} {at} {field} {value else ""}"
  }
}

// A depth in the stretch or at its bottom, in centimeters.
fn inside(edit rng: random.Rng, held: Stretch) -> Int {
  min(held.top.units + rng.below(held.centimeters() + 1), length - 1)
}

fn short_stretch(edit rng: random.Rng, top: Int) -> Stretch {
  Stretch { top: centimeters(top), bottom: centimeters(min(top + 1 + rng.below(4), length)) }
}

fn centimeters(count: Int) -> Depth { Meters.units(count) }

test "sessions agree with a model that has a cell for each centimeter" (seed: u64) {
  hole = Hole { folder: "h" }
  hole.set_up()
  var rng = random.new(seed), model = Model {}, open: List<Session?> = [none, none, none]
  for _ in 0..260 {
    who = rng.below(3)
    wanted = short_stretch(edit rng, rng.below(length))
    ends = [wanted.top.units, wanted.bottom.units - 1]
    if edit open[who] is some(session) {
      match rng.below(13) {
        0 => expect did_work(() => session.widen(wanted)) == model.hold(who, ends)
        1 | 2 => {
          session.save()
          for at in model.cells_of(who) { model.saved[at] = model.live[at] }
        }
        3 | 4 => {
          kept = short_stretch(edit rng, inside(edit rng, session.held()))
          expect did_work(() => session.narrow(kept))
            == model.narrow(who, kept.top.units, kept.bottom.units - 1)
        }
        5 => {
          session.revert()
          model.revert(who)
        }
        else => {
          action = any_edit(edit rng, session.held())
          expect did_work(() => session.try_edit(action, line_for(action)))
            == model.try_edit(who, action)
        }
      }

      held = model.cells_of(who)
      expect session.held().top.units == held[0] and session.held().centimeters() == held.size

      // Whatever was refused, the session still sees all of its edits.
      mine = session.draft.log.entries.filter(entry => session.held().covers(entry.stretch))
      expect as_runs(mine)
        == runs(model.live).filter(((_, run)) => held.has(run.top) and held.has(run.bottom - 1))
    } else {
      open[who] = Session.open(hole, "somebody", wanted) catch roster.Blocked(_) { none }
      expect (open[who] is not none) == model.hold(who, ends)
    }

    // Now and then a session dies, with whatever it hasn't saved.
    if rng.below(8) == 0 {
      if open[who].take() is some(session) { end_and_replay(hole, session) }
      model.revert(who)
      for at in model.cells_of(who) { model.owners[at] = none }
    }

    if model.field_count < field_names.size and rng.below(30) == 0 {
      _ = hole.add_fields([field_names[model.field_count]])
      model.field_count += 1
    }

    if rng.below(10) == 0 {
      (from, to) = (any_label(edit rng), any_label(edit rng))
      count: Int? = renames.rename(hole, from, to) catch _ { none }
      expect count == model.rename(from, to)
    }

    log = hole.read().log
    expect as_runs(log.entries) == runs(model.saved)
    expect log.fields == field_names[..model.field_count]
  }
}

// Others may have saved since the edits were made, and may hold the depths on either side.
fn end_and_replay(hole: Hole, take session: Session) {
  (held, lines) = (session.held(), copy session.unsaved.lines)
  wanted = session.draft.merged_into(hole.read().log)
  _ = take session

  var next = Session.open(hole, "somebody", held)
  for line in lines {
    some(:change(action)) = requests.parse(line) else panic("that isn't an edit")
    next.try_edit(action, line)
  }

  expect next.draft.log == wanted and next.held() == held
}

fn did_work<E>(action: fn() fails E) -> Bool {
  action() catch _ { return false }
  true
}
