// Depths down a drill hole, and stretches between them.
import json { Json }

pub type Meters = Decimal(2)

// Each centimeter is a byte of the lock file, so this keeps depths within a file's offsets.
pub const deepest: Meters = 1_000_000_000_000_000

pub type Depth = Meters where 0 <= it <= deepest

// A stretch includes its top but not its bottom, so two that only touch don't overlap.
pub data Stretch { top: Depth, bottom: Depth }
  where top < bottom, "the top has to be above the bottom"

pub Stretch is Json

pub Stretch is Shown {
  fn text(self) -> Text { "{@top}-{@bottom}" }
}

pub fn Stretch.between(top: Depth, bottom: Depth) -> Stretch? {
  if top < bottom { Stretch { top, bottom } } else { none }
}

pub fn Stretch.centimeters(self) -> Int { @bottom.units - @top.units }

pub fn Stretch.has(self, depth: Depth) -> Bool { @top <= depth < @bottom }

pub spec fn Stretch.has_end_at(self, depth: Depth) -> Bool { @top == depth or @bottom == depth }

pub fn Stretch.overlaps(self, other: Stretch) -> Bool {
  claim result == any depth: Depth { @has(depth) and other.has(depth) }

  @top < other.bottom and other.top < @bottom
}

pub fn Stretch.covers(self, other: Stretch) -> Bool {
  claim result == every depth: Depth {
    if other.has(depth) { @has(depth) }
  }

  @top <= other.top and other.bottom <= @bottom
}

// The shortest stretch that covers both.
pub fn Stretch.widened(self, other: Stretch) -> Stretch {
  Stretch { top: min(@top, other.top), bottom: max(@bottom, other.bottom) }
}
