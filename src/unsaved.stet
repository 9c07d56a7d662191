// What a session tells its geologist about the edits that aren't saved.

// The list and the doubt about it can only be cleared together, by starting a new one.
pub type UnsavedList {
  pub readonly lines: List<Text> = [],      // the lines that made the edits, in order
  pub readonly may_be_saved: Bool = false,  // whether a failed save may have written some of those
}
  claim if @may_be_saved { not @lines.is_empty() }

pub fn UnsavedList.new() -> UnsavedList { UnsavedList {} }

pub fn UnsavedList.add(edit self, line: Str) { @lines.push(line) }

pub fn UnsavedList.cast_doubt(edit self) {
  proved require not @lines.is_empty()

  @may_be_saved = true
}
