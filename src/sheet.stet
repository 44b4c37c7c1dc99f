// Reads a CSV file that a person keeps, and reports a mistake by its line and column.
import csv
import printf
import unicode

pub data Mistake { line: Size, message: Text }

pub type Row { line: Size, cells: Map<Text, Text> }

// Any other column is refused, since ignoring a misspelled one would drop a customer's limits.
pub fn read_rows(text: Str, required: [Str], optional: [Str]) -> List<Row> {
  parse_rows(without_direction_marks(text), required, optional) catch csv.ParseError(e) {
    fail Mistake { line: e.line, message: "{e.kind.message()}" }
  }
}

// Pasted text brings these invisible marks along. They go before the file is cut into cells, since
// one can also be in a heading or outside a cell's quotes.
fn without_direction_marks(text: Str) -> Text {
  var kept = ""
  for char in text.chars {
    if Int(char) is not 0x061c | 0x200e | 0x200f | 0x202a..=0x202e | 0x2066..=0x2069 {
      kept.push_char(char)
    }
  }

  kept
}

fn parse_rows(text: Str, required: [Str], optional: [Str]) -> List<Row> {
  var reader = csv.named_reader(text, ',')
  reader.rename_columns(name => name.trim().lower_ascii())
  for name in required {
    if not reader.names.has(name) {
      fail Mistake { line: 1, message: "there's no column \"{name}\"" }
    }
  }

  for name in reader.names {
    if name.is_empty() or required.has(name) or optional.has(name) { continue }
    known = "{required.join(", ")}, {optional.join(", ")}"
    fail Mistake { line: 1, message: "\"{tidy(name)}\" isn't one of the columns {known}" }
  }

  var rows = List<Row>()
  while reader.next() {
    var row = Row { line: reader.line, cells: Map() }
    for at, name in reader.names {
      cell = tidy(reader.row[at])
      if cell.is_empty() { continue }
      if name.is_empty() {
        fail row.mistake("\"{cell}\" is in a column with no heading")
      }

      row.cells[name] = cell
    }

    if not row.cells.is_empty() { rows.push(row) }
  }

  rows
}

// Puts a cell on one line that's safe to print.
fn tidy(cell: Str) -> Text {
  printf.replace_control_chars(unicode.trim(cell).words().list().join(" "))
}

pub fn Row.mistake(self, message: Str) -> Mistake { Mistake { line: @line, message } }

// Returns none for a blank cell, or a column that the file leaves out.
pub fn Row.text(self, column: Str) -> Str? { @cells.get(column) }

// `expected` describes what `parse` takes, as in "a whole number".
pub fn Row.optional<T: Owned>(self, column: Str, expected: Str, parse: fn(Str) -> T?) -> T? {
  cell = try @text(column)
  value = parse(cell) else fail @mistake("{column} must be {expected}, not \"{cell}\"")
  value
}

pub fn Row.required<T: Owned>(self, column: Str, expected: Str, parse: fn(Str) -> T?) -> T {
  @optional(column, expected, parse) else fail @mistake("{column} is blank, but must be {expected}")
}
