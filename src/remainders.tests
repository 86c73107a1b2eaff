import ./samples

fn hidden_in(grid: Grid) -> Text {
  var blanks = Blanks.of_sensitive(grid, samples.rules)
  cover(grid, samples.rules, edit blanks)
  samples.hidden(grid, blanks)
}

// Takes a sketch for each industry of a single region, and returns the hidden industries.
fn hidden(sketches: [Text]) -> Text {
  labels = hidden_in(samples.flat_grid(sketches))
  labels.words().filter_map(label => label.strip_suffix("/state")).join(" ")
}

test "two blanks of one company don't cover each other" {
  expect hidden(["10@Acme", "10@ACME", "50", "40"]) == "a b d"
}

test "two lone employers can't subtract their own figures to learn each other's" {
  expect hidden(["10@Acme", "10@Bolt", "50", "40"]) == "a b d"
}

test "three lone employers cover each other" {
  expect hidden(["10@Acme", "10@Bolt", "10@Cog", "40"]) == "a b c"
}

test "a cover has to be large enough to leave real doubt" {
  // Acme would have 100 of 120 jobs with c, and has 100 of 125 with d.
  expect hidden(["100@Acme", "90", "20", "25"]) == "a d"
}

test "several small cells are hidden if none is enough" {
  expect hidden(["100@Acme", "20", "15", "10", "20"]) == "a c d"
}

// Takes a sketch for each county of the mills, and returns their hidden regions.
fn hidden_counties(sketches: [Text]) -> Text {
  var filed = List<Text>()
  for at, county in ["ash", "birch", "cedar", "dale", "elm"] {
    filed.append(samples.cell("mills", county, sketches[at]))
  }

  labels = hidden_in(Grid.of(samples.survey(filed)))
  labels.words().filter_map(label => label.strip_prefix("mills/")).join(" ")
}

test "subtraction goes on through hidden subtotals" {
  // Acme dominates north, and Bolt south. The state less Birch and Elm would be just those two.
  expect hidden_counties(["100@Acme", "10", "-", "100@Bolt", "15"]) == "north ash birch south dale"
}

test "a subtotal that's hidden as a cover has enough of its parts hidden too" {
  expect hidden_counties(["10", "30", "50", "100@Acme", "-"]) == "north birch south dale"
}

test "subtraction goes on along the other axis" {
  // b/state covers a/state. If only b/3 were hidden in it, the state less c/state and b/2 would be
  // Acme's 100 jobs and 5 more.
  expect hidden_in(samples.flat_grid(["100@Acme - -", "- 45 5", "200 200 200"]))
    == "a/state a/1 b/state b/2 c/1"
}
