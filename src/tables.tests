import csv
import ./samples { Input }
import ./suppression

fn release_of(rows: [Text]) -> Release {
  grid = samples.flat_grid(rows)
  Release.of(grid, samples.rules, suppression.choose_blanks(grid, samples.rules))
}

test "a cross table has blanks for hidden cells, and 0 for cells with no reports" {
  release = release_of(["10@A 20 -", "30 50 40"])
  expect cross_table(release, :jobs) == """
    industry,industry_name,state,1,2,3
    all,,150,40,70,40
    a,,30,,,0
    b,,120,,,40

    """
  expect cross_table(release, :wages) == """
    industry,industry_name,state,1,2,3
    all,,150.00,40.00,70.00,40.00
    a,,30.00,,,0.00
    b,,120.00,,,40.00

    """
}

test "the list marks every hidden cell alike" {
  expect cell_list(release_of(["10@A 20 -"])) == """
    industry,industry_name,industry_parent,region,region_name,region_parent,jobs,wages,status
    all,,,state,,,30,30.00,published
    all,,,1,,state,,,hidden
    all,,,2,,state,,,hidden
    a,,all,state,,,30,30.00,published
    a,,all,1,,state,,,hidden
    a,,all,2,,state,,,hidden

    """
}

test "a total with hidden parts both ways has a row by industry, and then one by region" {
  grid = samples.flat_grid(["10@A -", "- 20"])
  blanks = suppression.choose_blanks(grid, samples.rules)
  expect combined_list(Release.of(grid, samples.rules, blanks, has_combined: true)) == """
    industry,region,by,hidden_parts,jobs,wages
    all,state,industry,2,30,30.00
    all,state,region,2,30,30.00

    """
}

test "a name can't shift a figure into another column, or run as a formula" {
  grid = Input {
    industries: "code,parent,name\n=1+1,,\"Odds, \"\"ends\"\"\nand more\"\n",
    regions: "code,parent,name\n@home,,-cmd\n",
    reports: samples.reports_file(samples.cell("=1+1", "@home", "50")),
  }.grid()

  release = Release.of(grid, samples.rules, suppression.choose_blanks(grid, samples.rules))

  name = "Odds, \"ends\"\nand more"
  expect csv.rows(cross_table(release, :jobs), ',')
    == [["industry", "industry_name", "'@home"], ["'=1+1", name, "50"]]
  expect csv.rows(cell_list(release), ',')[1]
    == ["'=1+1", name, "", "'@home", "'-cmd", "", "50", "50.00", "published"]
}
