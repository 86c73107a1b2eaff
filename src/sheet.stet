// Writes CSV a row at a time, and is proved to write just the rows that it's given.
import csv

// A row's cells, for claims.
pub spec data Row { cells: List<List<u8>> }

pub spec fn Row.is_spelled_by(self, texts: [Text]) -> Bool {
  texts.size == @cells.size and every at, text in texts { text == @cells[at] }
}

spec fn Row.is_read_from(self, found: [List<u8>]) -> Bool {
  found.size == @cells.size and every at, cell in @cells {
    any text: Text { text == cell and csv.reads_back_as(found[at], text, true) }
  }
}

// Whoever reads this text as CSV finds exactly these rows, once they've dropped any ' that was put
// before a formula.
pub spec fn reads_as(text: [u8], rows: [Row]) -> Bool {
  opaque
  found = csv.table_of(text, ',')
  found.size == rows.size and every at, row in rows { row.is_read_from(found[at]) }
}

pub type Sheet { out: csv.Writer, pub readonly rows: ProofOnly<List<List<Text>>> }
  claim @out.escapes_formulas() and @out.separator_byte() == ','
  claim every row in @rows, text in row { text.size <= Size.max_items() }
  claim csv.has_valid_row_sizes(@rows)
    and csv.is_written_table(@out.pending_text(), @rows, ',', true)

pub spec fn Sheet.has(self, rows: [Row]) -> Bool {
  @rows.size == rows.size and every at, row in rows { row.is_spelled_by(@rows[at]) }
}

pub fn Sheet.new() -> Sheet {
  claim result.rows.size == 0

  Sheet { out: csv.Writer.for_people(',', line_ending: :lf), rows: proof_only([]) }
}

pub fn Sheet.add(edit self, row: List<Text>) {
  proved require row.size > 0
  claim @rows == old @rows + [row]

  spec before = @out.pending_text()
  @out.write_row(row)
  @rows = proof_only(@rows + [row])
  proof csv.written_table_grows(@out.pending_text(), before, @rows, @rows.size - 1, @out)
}

pub fn Sheet.into_text(take self, expected: ProofOnly<List<Row>>) -> Text {
  proved require @has(expected)
  claim reads_as(result, expected)

  proof csv.written_table_reads_back(@out.pending_text(), @rows, ',', true)
  prove every at, row in expected { row.is_read_from(csv.table_of(@out.pending_text(), ',')[at]) }

  var out = take @out
  out.take_text()
}
