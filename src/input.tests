// Each row's company and jobs, or else the error.
fn read_rows(text: Str) -> Text {
  var rows = List<Text>()
  for_each_row(text, ["company", "jobs"], row => rows.push(row.cells.join(" "))) catch e {
    return "{e.line}: {e.message}"
  }

  rows.join(", ")
}

test "columns that aren't read may share a name" {
  expect read_rows("company,note,jobs,Note\nAcme,a,12,b\n") == "Acme 12"
}
