// The lines that are printed for the person who ran the command.
import ./blanks { Blanks }
import ./combined { Combined }
import ./grid { Grid }
import ./ranges { Ranges }

pub fn cells_line(blanks: Blanks) -> Text {
  hidden = blanks.count()
  sensitive = blanks.reasons.count(reason => reason is some(:sensitive(_)))
  cells = blanks.reasons.size
  "{cells} {if cells == 1 { "cell" } else { "cells" }} with reports: {cells - hidden} published, "
    + "{sensitive} sensitive, {hidden - sensitive} hidden to protect those"
}

pub fn ranges_line(grid: Grid, blanks: Blanks, ranges: Ranges, added: Int) -> Text {
  "ranges: {added} more hidden, narrowest margin {ranges.narrowest_margin(grid, blanks)}%"
}

pub fn combined_line(rows: [Combined]) -> Text {
  by_industry = rows.count(row => row.axis == :industry)
  "combined: {by_industry} by industry, {rows.size - by_industry} by region"
}
