// Each row's company and jobs, or else the error.
fn read_rows(text: Str) -> Text {
  var rows = List<Text>()
  for_each_row(text, ["company", "jobs"], row => rows.push(row.cells.join(" "))) catch e {
    return "{e.line}: {e.message}"
  }

  rows.join(", ")
}

test "columns that aren't read may share a name" {
  expect read_rows("company,note,jobs,Note\nAcme,a,12,b\n") == "Acme 12"
}

table Column  | heading: Str | cell: Str {
  company     | "company"    | "Acme"
  jobs        | "jobs"       | "12"
  spaced_jobs | " Jobs "     | "12"
  note        | "note"       | "a"
  upper_note  | "NOTE"       | "b"
  unnamed     | ""           | "c"
}

test "a file is read just when it has each needed column once" (others: List<Column>, at: u8) {
  var columns = others.filter(column => column != :company).first_items(5).map(column => column)
  columns.insert(Int(at) % (columns.size + 1), :company)
  header = columns.map(column => column.heading).join(",")
  row = columns.map(column => column.cell).join(",")
  expect read_rows("{header}\n{row}\n") == match columns.count(column => column.cell == "12") {
    0 => "1: there's no column named \"jobs\""
    1 => "Acme 12"
    else => "1: two columns have the same name"
  }
}

test "a row that's longer or shorter than the header is refused" {
  expect read_rows("company,jobs,note\nAcme,12,a\n{each("Bolt,12", "Bolt,1,200,a")}\n")
    == "3: a row has a different number of cells than the header"
}
