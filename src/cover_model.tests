// A slow, plain version of how covers are chosen and explained, which follows README.md and
// NOTES.md. It calls nothing of the program's, and works everything out afresh at each step. So
// each row of blanks.csv has to be the cell that those pages prefer, with a reason that's true word
// for word.
import csv
import ./model
import ./worlds { Filing, Spot, World, money }

type Measure = jobs | wages

fn Measure.sum(self, filings: [Filing]) -> Int {
  filings.sum(filing => if self == :jobs { filing.jobs } else { filing.cents })
}

fn Measure.show(self, amount: Int) -> Text {
  if self == :jobs { "{amount}" } else { money(amount) }
}

// The filings of each company that reports any of this measure.
fn Measure.employers(self, filings: [Filing]) -> List<List<Filing>> {
  filings.group_by(filing => filing.company).values().filter(own => @sum(own) > 0)
}

fn label(spot: Spot) -> Text { "{spot.0}/{spot.1}" }

// A total, and those of its parts that have reports.
data Sum { total: Spot, by_industry: Bool, parts: List<Spot> }

fn Sum.axis(self) -> Str {
  if @by_industry { "industry" } else { "region" }
}

// Jobs, then wages, and then a number that's smaller for a cell that's later in the tables.
type CellSize = (Int, Int, Int)

type Plan {
  world: World,
  sizes: Map<Spot, CellSize> = Map(),
  sums: List<Sum> = [],                    // from the end of the tables to the start
  reasons: Map<Spot, List<Text>> = Map(),  // the last two columns of blanks.csv
}

fn Plan.new(world: World) -> Plan {
  var plan = Plan { world }
  for at, spot in reverse world.spots() {
    filings = world.filed_in([spot])
    if filings.is_empty() { continue }
    plan.sizes[spot] = (Measure.jobs.sum(filings), Measure.wages.sum(filings), -at)
    for by_industry in [true, false] {
      parts = world.parts_of(spot, by_industry).filter(part => plan.sizes.has(part))
      if not parts.is_empty() { plan.sums.push(Sum { total: spot, by_industry, parts }) }
    }
  }

  plan
}

fn Plan.hidden(self) -> Set<Spot> { Set.of(@reasons.keys()) }
fn Plan.size(self, spot: Spot) -> CellSize { @sizes.get(spot) else panic("the cell has reports") }

fn Plan.cost(self, spot: Spot) -> (Int, CellSize) {
  var jobs = @size(spot).0
  for sum in @sums {
    if sum.total != spot and not sum.parts.has(spot) { continue }
    others = (sum.parts + [sum.total]).filter(other => other != spot)
    if others.any(other => @reasons.has(other)) { continue }
    jobs += others.map(other => @size(other).0).min() else panic("a sum has two cells")
  }

  (jobs, @size(spot))
}

// The filings of the largest company, if it's dominant.
fn Plan.dominant(self, filings: [Filing], measure: Measure) -> List<Filing>? {
  own = try measure.employers(filings).max_by(each => measure.sum(each))
  if 100 * measure.sum(own) > @world.max_share * measure.sum(filings) { own } else { none }
}

// The name of the rule that these filings break, and how they break it.
fn Plan.risk(self, filings: [Filing]) -> (Text, Text)? {
  if filings.is_empty() { return none }
  for measure in Measure.all {
    count = measure.employers(filings).size
    if count >= @world.min_employers { continue }
    who = if count == 1 { "1 employer reports" } else { "{count} employers report" }
    return (
      "too_few_employers",
      "{who} any {measure.name}, and at least {@world.min_employers} are needed",
    )
  }

  for measure in Measure.all {
    own = @dominant(filings, measure) else continue
    share = "{measure.show(measure.sum(own))} of the {measure.show(measure.sum(filings))}"
    return (
      "dominant_employer",
      "{@world.first_spelling(own[0].company)} has {share} {measure.name}, which is more than "
        + "{@world.max_share}%",
    )
  }

  none
}

fn Plan.hide_sensitive(edit self) {
  for spot in @sizes.keys() {
    (rule, how) = @risk(@world.filed_in([spot])) else continue
    @reasons[spot] = [rule, "Here {how}."]
  }
}

// The published cells that can be subtracted from this one.
fn Plan.published_below(self, spot: Spot, by_industry: Bool) -> List<Spot> {
  model.next_below(@world, spot, by_industry)
    .filter(part => @sizes.has(part))
    .flat_map(part => if @reasons.has(part) { @published_below(part, by_industry) } else { [part] })
}

// Hides cells below `spot` until what's left of the sum is safe.
fn Plan.cover_remainder(edit self, sum: Sum, spot: Spot) {
  loop {
    left = @world.filed_in(model.left_of(@world, sum.total, sum.by_industry, @hidden()))
    (_, how) = @risk(left) else return
    candidates = @published_below(spot, sum.by_industry)
    enough = candidates.filter(other => @risk(left + @world.filed_in([other])) is none)
    choices = if enough.is_empty() { candidates } else { enough }
    cover = choices.min_by(other => @cost(other)) else return
    @reasons[cover] = [
      "exposed_remainder",
      "Subtracting the published parts of {label(sum.total)} by {sum.axis()} would have left a sum "
        + "where {how}.",
    ]
    @cover_remainder(sum, cover)
  }
}

fn Plan.cover_lone_blank(edit self, sum: Sum) {
  [alone] = (sum.parts + [sum.total]).filter(spot => @reasons.has(spot)) else return
  published = sum.parts.filter(part => part != alone)
  cover = published.min_by(part => @cost(part)) else sum.total
  danger = if alone == sum.total {
    "The hidden total {label(alone)} could have been added up from its parts"
  } else {
    "{label(alone)} would have been the only hidden part of {label(sum.total)}"
  }

  @reasons[cover] = ["lone_blank", "{danger} by {sum.axis()}."]
}

// Hides the sensitive cells, and the covers for remainders and lone blanks.
fn Plan.hide_cells(edit self) {
  @hide_sensitive()
  for sum in copy @sums {
    if not @reasons.has(sum.total) { @cover_remainder(sum, sum.total) }
  }

  loop {
    count = @reasons.size
    for sum in copy @sums { @cover_lone_blank(sum) }
    if @reasons.size == count { return }
  }
}

// How the explanation of a chain ends, if it takes a reader who knows which blanks are 0.
fn ending(zeros: Measure?) -> Text {
  if zeros is some(measure) { " and knowing which blanks have no {measure.name}." } else { "." }
}

// The blank that's named could have been worked out, and it takes all of these covers to stop that.
fn Plan.check_chain(self, explanation: Str, covers: [Spot], zeros: Measure?) {
  named = @reasons.keys().filter(spot => {
    explanation
      == "{label(spot)} could have been worked out by adding and subtracting several totals{ending(zeros)}"
  })

  expect named.size == 1
  expect zeros is none or @risk(@world.filed_in(named)) is not none
  for cover in covers {
    expect @is_revealed(named[0], covers.filter(other => other != cover), zeros)
  }

  // The largest cover couldn't be spared by hiding everything that's smaller.
  smaller = @sizes.keys().filter(spot => @size(spot) < @largest(covers))
  expect @is_revealed(named[0], smaller, zeros)
}

fn Plan.is_revealed(self, blank: Spot, also_hidden: [Spot], zeros: Measure?) -> Bool {
  unknown = (@reasons.keys() + also_hidden).filter(spot => {
    zeros is not some(measure) or measure.sum(@world.filed_in([spot])) > 0
  })

  model.revealed(@world, Set.of(unknown)).has(blank)
}

// Checks and hides the covers of one kind of chain. They're listed by explanation.
fn Plan.hide_chains(edit self, chains: Map<Text, List<Spot>>, zeros: Measure?) {
  for chain in chains.entry_list().sorted_by(chain => @largest(chain.value)) {
    @check_chain(chain.key, chain.value, zeros)
    for cover in chain.value { @reasons[cover] = ["chain_of_sums", chain.key] }
  }
}

// The company and the blank that an explanation names.
fn Plan.named_in(self, row: [Text]) -> (Int, Spot) {
  for company in @world.companies() {
    name = @world.first_spelling(company)
    for spot in model.own_spots(@world, company) {
      explanation = "Adding and subtracting several totals would have left only cells that {name} "
        + "has to itself, such as {label(spot)}."
      if row == ["exposed_company", explanation] { return (company, spot) }
    }

    if not row[1].starts_with(name) { continue }
    for spot in model.secrets_from(@world, company, model.sensitive_spots(@world)) {
      explanation =
        "{name} could have worked out {label(spot)} from its own figures and several totals."
      if row == ["inside_knowledge", explanation] { return (company, spot) }
    }
  }

  panic("the explanation names a company and a blank")
}

// The blank follows from the company's own cells, and it takes all of these covers to stop that.
fn Plan.check_leak(self, reason: [Text], covers: [Spot]) {
  (company, blank) = @named_in(reason)
  own = model.own_spots(@world, company)

  // The largest cover couldn't be spared by hiding everything that's smaller.
  smaller = @sizes.keys().filter(spot => @size(spot) < @largest(covers))
  expect model.follows(blank, own, @unknowns(smaller))
  for cover in covers {
    unknowns = @unknowns(covers.filter(other => other != cover))
    expect ([blank] + own).any(spot => model.follows(spot, own, unknowns))
  }
}

fn Plan.unknowns(self, also_hidden: [Spot]) -> Map<Spot, List<F64>> {
  model.unknowns_of(@world, @hidden().union(Set.of(also_hidden)))
}

fn Plan.largest(self, spots: [Spot]) -> CellSize {
  spots.map(spot => @size(spot)).max() else panic("there's a cover")
}

pub fn check(world: World, blank_list: Str) {
  var plan = Plan(world), chains = Map<Measure?, Map<Text, List<Spot>>>(), matched = 0
  var leaks = Map<List<Text>, List<Spot>>()
  plan.hide_cells()
  for row in csv.rows(blank_list, ',')[1..] {
    spot: Spot = (row[0], row[1])
    if plan.reasons.get(spot) is some(reason) {
      expect row[4..] == reason
      matched += 1
    } else if row[4] == "chain_of_sums" {
      zeros: Measure? = Measure.all.first_where(measure => row[5].ends_with(ending(measure)))
      chains.get_or_insert(zeros, Map()).get_or_insert(row[5], []).push(spot)
    } else {
      leaks.get_or_insert(row[4..], []).push(spot)
    }
  }

  expect matched == plan.reasons.size
  plan.hide_chains(chains.get_or_insert(none, Map()), none)
  for reason, covers in leaks { plan.check_leak(reason, covers) }
  for reason, covers in leaks {
    for cover in covers { plan.reasons[cover] = reason }
  }

  for measure in Measure.all {
    plan.hide_chains(chains.get_or_insert(measure, Map()), measure)
  }
}
