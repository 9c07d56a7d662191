// A log's other columns, and what an interval or a sample has in them.

// Every log begins with these, so no field can have their names.
pub const fixed_columns: List<Text> = ["kind", "from", "to", "label"]

pub type Field = Text where is_field_name(it)

fn is_field_name(name: Str) -> Bool {
  not name.is_blank()
    and not name.chars.any(c => c.is_space() or c.is_unsafe_to_print())
    and not fixed_columns.has(name)
}

pub data BadName { name: Text }

pub BadName is Shown {
  fn text(self) -> Text {
    if fixed_columns.has(@name) {
      return "{@name} is a column of every log, and can't be a field"
    }

    "\"{@name}\" isn't one word without control characters"
  }
}

pub fn field_named(name: Str) -> Field { Field.of(name) else fail BadName { name } }

pub type Value = Text where not it.is_blank() and not it.chars.any(c => c.is_unsafe_to_print())

pub data Cell { field: Field, value: Value }

// The cells are in order of name, so that reordering a log's columns changes none of its entries.
pub type Values { pub readonly cells: List<Cell> = [] }
  claim every i in 0..@cells.size {
    every j in i + 1..@cells.size { @cells[i].field < @cells[j].field }
  }

pub Values is Equal

pub fn Values.new() -> Values { Values {} }

// Where the field's cell is, or would go.
fn Values.position(self, field: Field) -> Size {
  claim result <= @cells.size
  claim every i, cell in @cells { (cell.field < field) == (i < result) }

  @cells.partition_point(cell => cell.field < field)
}

pub fn Values.get(self, field: Field) -> Value? {
  claim every cell in @cells {
    if cell.field == field { result == cell.value }
  }

  claim result is none or any cell in @cells { cell.field == field }

  cell = try @cells.get(@position(field))
  if cell.field == field { cell.value } else { none }
}

// Clears the field if there's no value.
pub fn Values.set(edit self, field: Field, take value: Value?) {
  claim every each: Field {
    @get(each) == if each == field { old value } else { (old self).get(each) }
  }

  claim every cell in @cells { cell.field == field or (old @cells).has(cell) }

  at = @position(field)
  if @cells.get(at) is some(cell) and cell.field == field { _ = @cells.remove(at) }
  if value is some(given) { @cells.insert(at, Cell { field, value: given }) }
}

// A field that was asked for, and those that the log has.
pub data UnknownField { name: Text, fields: List<Field> }

pub UnknownField is Shown {
  fn text(self) -> Text {
    known = if @fields.is_empty() { "no fields" } else { @fields.join(", ") }
    "there's no field called {@name}; the log has {known}"
  }
}

pub fn find_field(fields: [Field], name: Str) -> Field {
  claim succeeds == fields.any(field => field == name)
  claim if succeeds { result == name and fields.has(result) }

  fields.first_where(field => field == name) else fail UnknownField { name, fields }
}
