// Reads a CSV file a row at a time, with its columns found by name.
import csv
import system
import time
import unicode

pub data BadInput { line: Int, problem: Text }

pub BadInput is Shown {
  fn text(self) -> LogLine { "line {@line}: {system.unquoted_line(@problem)}" }
}

pub type Row { reader: csv.Reader, names: List<Text> }

// Passes on each row below the header, which has to have these columns.
pub fn for_each(text: Str, columns: [Str], handle: fn(Row) fails BadInput) {
  read_rows(text, columns, handle) catch csv.ParseError(e) {
    fail BadInput { line: e.line, problem: "{e.kind.message()}" }
  }
}

// csv.named_reader would refuse a name that's repeated, even among the columns that are ignored.
fn read_rows(text: Str, columns: [Str], handle: fn(Row) fails BadInput) {
  var row = read_header(text, separator_for(text, columns))
  for column in columns {
    count = row.names.count(name => name == column)
    if count != 1 {
      amount = if count == 0 { "no" } else { "more than one" }
      fail row.error("the header has {amount} column called {column}")
    }
  }

  while row.reader.next() {
    if row.reader.row.size != row.names.size {
      fail csv.ParseError { line: row.reader.line, kind: :wrong_cell_count }
    }

    handle(row)
  }
}

fn read_header(text: Str, separator: csv.Separator) -> Row {
  var reader = csv.reader(text, separator)
  names = if reader.next() { reader.row.map(name => unicode.name_key(name)) } else { [] }
  Row { reader, names }
}

const separators: List<csv.Separator> = [',', ';', '\t', '|']

// The first separator that gives the header each of its columns once. If none does, it's the one
// that comes nearest, so that the header is refused for what's really wrong with it.
fn separator_for(text: Str, columns: [Str]) -> csv.Separator {
  separators.max_by(separator => {
    header = read_header(text, separator) catch _ { return (0, 0) }
    counts = columns.map(column => header.names.count(name => name == column))
    (counts.count(count => count > 0), counts.count(count => count == 1))
  }) else panic("there are separators")
}

fn Row.trimmed(self, column: Str) -> Str {
  at = @names.find_where(name => name == column) else panic("the header has every column")
  unicode.trim(@reader.row[at])
}

pub fn Row.is_blank(self, column: Str) -> Bool { @trimmed(column).is_empty() }

pub fn Row.cell(self, column: Str) -> Text {
  value = @trimmed(column)
  if value.is_empty() { fail @error("the {column} is blank") }
  value
}

pub fn Row.moment(self, column: Str) -> Moment {
  stamp = @cell(column)
  time.parse(stamp) else fail @error(
    "expected a time with its zone, such as 2027-01-04T08:30:00Z, but got \"{stamp}\""
  )
}

pub fn Row.error(self, problem: Str) -> BadInput { BadInput { line: @reader.line, problem } }
