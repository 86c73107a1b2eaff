// What all the input files have in common: they're CSV, with a header that names the columns.
import csv
import unicode

// A mistake in an input file.
pub data InputError { line: Int, message: Text }

// The cells of the columns that were asked for, in that order, without the spaces around them.
pub data Row { line: Int, cells: List<Text> }

fn malformed(problem: csv.ParseError) -> InputError {
  InputError { line: problem.line, message: "{problem.kind.message()}" }
}

// Calls `handle` for each row. The columns may come in any order, and others are ignored.
pub fn for_each_row(text: Str, columns: [Str], handle: fn(Row) fails InputError) {
  var reader = csv.named_reader(text, ',') catch e { fail malformed(e) }
  reader.rename_columns(name => name.trim().lower_ascii()) catch e { fail malformed(e) }

  var positions = List<Size>()
  for column in columns {
    position = reader.names.find_where(name => name == column)
      else fail InputError { line: 1, message: "there's no column named \"{column}\"" }
    positions.push(position)
  }

  while (reader.next() catch e { fail malformed(e) }) {
    var cells = List<Text>()
    for position in positions { cells.push(unicode.trim(reader.row[position])) }
    handle(Row { line: reader.line, cells })
  }
}

pub fn Row.error(self, message: Str) -> InputError { InputError { line: @line, message } }
