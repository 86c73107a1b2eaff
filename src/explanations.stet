// The private files, blanks.csv and ranges.csv. They hold hidden figures and companies' names.
import csv
import ./blanks { Blanks, Reason }
import ./figures { Measure }
import ./grid { Grid }
import ./ranges { Range, Ranges }
import ./sensitivity { Risk, Rules }

// A word to filter by.
fn kind(reason: Reason) -> Str {
  match reason {
    :sensitive(:too_few_employers(..)) => "too_few_employers"
    :sensitive(:dominant_employer(..)) => "dominant_employer"
    :exposed_remainder(..) => "exposed_remainder"
    :lone_blank(..) => "lone_blank"
    :leak(_, :chain_of_sums(_)) => "chain_of_sums"
    :leak(_, :exposed_company(_)) => "exposed_company"
    :leak(_, :inside_knowledge(_)) => "inside_knowledge"
    :narrow_range(..) => "narrow_range"
  }
}

fn describe_risk(grid: Grid, rules: Rules, risk: Risk) -> Text {
  match risk {
    :too_few_employers(measure, count) =>
      "{count.with_noun("employer reports", "employers report")} any {measure.name}, and at least "
        + "{rules.min_employers} are needed"
    :dominant_employer(measure, company, amount, total) =>
      "{grid.survey.companies[company]} has {measure.format(amount)} of the "
        + "{measure.format(total)} {measure.name}, which is more than {rules.max_share}%"
  }
}

fn describe_range(measure: Measure, range: Range) -> Text {
  low = measure.format(range.low)
  if range.high is some(high) {
    "between {low} and {measure.format(high)}"
  } else {
    "at {low} or more"
  }
}

fn explain(grid: Grid, rules: Rules, reason: Reason) -> Text {
  match reason {
    :sensitive(risk) => "Here {describe_risk(grid, rules, risk)}."
    :exposed_remainder(total, axis, risk) =>
      "Subtracting the published parts of {grid.label(total)} by {axis.name} would have left a sum "
        + "where {describe_risk(grid, rules, risk)}."
    :lone_blank(protected, total, axis) if protected == total =>
      "The hidden total {grid.label(total)} could have been added up from its parts by {axis.name}."
    :lone_blank(protected, total, axis) =>
      "{grid.label(protected)} would have been the only hidden part of {grid.label(total)} by "
        + "{axis.name}."
    :leak(protected, :chain_of_sums(:anyone)) =>
      "{grid.label(protected)} could have been worked out by adding and subtracting several totals."
    :leak(protected, :chain_of_sums(:knows_zeros(measure))) =>
      "{grid.label(protected)} could have been worked out by adding and subtracting several totals "
        + "and knowing which blanks have no {measure.name}."
    :leak(protected, :exposed_company(company)) =>
      "Adding and subtracting several totals would have left only cells that "
        + "{grid.survey.companies[company]} has to itself, such as {grid.label(protected)}."
    :leak(protected, :inside_knowledge(company)) =>
      "{grid.survey.companies[company]} could have worked out {grid.label(protected)} from its own "
        + "figures and several totals."
    :narrow_range(protected, measure, range) =>
      "A reader could have put the {measure.name} of {grid.label(protected)} "
        + "{describe_range(measure, range)}, which is too narrow a range."
  }
}

pub fn blank_list(grid: Grid, rules: Rules, blanks: Blanks) -> Text {
  var out = csv.Writer.for_people(',', line_ending: :lf)
  out.write_row(["industry", "region", "jobs", "wages", "reason", "explanation"])
  for at, cell in grid.cells {
    reason = blanks.reasons[at] else continue
    out.write_cell(grid.survey.industries.nodes[cell.place.industry].code)
    out.write_cell(grid.survey.regions.nodes[cell.place.region].code)
    for measure in Measure.all { out.write_cell(measure.format(cell.figures.get(measure))) }
    out.write_cell(kind(reason))
    out.write_cell(explain(grid, rules, reason))
    out.end_row()
  }

  out.take_text()
}

pub fn range_list(grid: Grid, blanks: Blanks, ranges: Ranges) -> Text {
  var out = csv.Writer.for_people(',', line_ending: :lf)
  out.write_row([
    "industry", "region", "sensitive", "jobs_low", "jobs", "jobs_high", "wages_low", "wages",
    "wages_high", "margin",
  ])

  for at, cell in grid.cells {
    if not blanks.has(at) { continue }
    out.write_cell(grid.survey.industries.nodes[cell.place.industry].code)
    out.write_cell(grid.survey.regions.nodes[cell.place.region].code)
    out.write_cell(if blanks.is_sensitive(at) { "yes" } else { "no" })
    for measure in Measure.all {
      range = ranges.get(measure)[at]
      out.write_cell(measure.format(range.low))
      out.write_cell(measure.format(cell.figures.get(measure)))
      out.write_cell(if range.high is some(high) { measure.format(high) } else { "" })
    }

    out.write_cell("{ranges.margin(grid, at)}")
    out.end_row()
  }

  out.take_text()
}
