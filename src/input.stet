// What all the input files have in common: they're CSV, with a header that names the columns.
import csv
import unicode

// A mistake in an input file.
pub data InputError { line: Int, message: Text }

// The cells of the columns that were asked for, in that order, without the spaces around them.
pub data Row { line: Int, cells: List<Text> }

fn malformed(problem: csv.ParseError) -> InputError {
  InputError { line: problem.line, message: "{problem.kind.message()}" }
}

// Finds a column in the header, which is the reader's row. Other columns may share a name.
fn position_of(header: csv.Reader, column: Str) -> Size {
  names = header.row.map(name => name.trim().lower_ascii())
  if names.count(name => name == column) > 1 {
    fail malformed(csv.ParseError { line: header.line, kind: :duplicate_column })
  }

  names.find_where(name => name == column)
    else fail InputError { line: header.line, message: "there's no column named \"{column}\"" }
}

// Calls `handle` for each row. The columns may come in any order, and others are ignored.
pub fn for_each_row(text: Str, columns: [Str], handle: fn(Row) fails InputError) {
  var reader = csv.reader(text, ',')
  _ = reader.next() catch e { fail malformed(e) }  // An empty file has a header with no columns.
  width = reader.row.size
  positions = columns.map(column => position_of(reader, column))

  while (reader.next() catch e { fail malformed(e) }) {
    if reader.row.size != width {
      fail malformed(csv.ParseError { line: reader.line, kind: :wrong_cell_count })
    }

    var cells = List<Text>()
    for position in positions { cells.push(unicode.trim(reader.row[position])) }
    handle(Row { line: reader.line, cells })
  }
}

pub fn Row.error(self, message: Str) -> InputError { InputError { line: @line, message } }
