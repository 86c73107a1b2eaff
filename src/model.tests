// The rules in NOTES.md, checked slowly against the files that a run wrote. This calls nothing of
// the program's. A code begins with its parent's code, so "i02" is a part of "i0".
import csv
import random

const spellings: List<Text> = [
  "Café No",
  "CAFÉ  NO ",
  " cafe\u{301}\u{a0}no",
  "CaféNo\t",
  "Café-No. ",
  "Ｃafé’N°o#",
]

// `spelling` is a position in `spellings`.
pub data Filing {
  company: Int,
  spelling: Int = 0,
  industry: Text,
  region: Text,
  jobs: Int,
  cents: Int,
}

fn Filing.company_name(self) -> Text { "{spellings[@spelling]}{@company}" }

// The codes and the filings are in the order of their files.
pub type World {
  industries: List<Text>,
  regions: List<Text>,
  filings: List<Filing>,
  pub min_employers: Int,
  pub max_share: Int,
}

// An industry and a region.
pub type Spot = (Text, Text)

// The branches differ in depth, and some codes have only one part.
fn random_tree(top: Str, edit rng: random.Rng) -> List<Text> {
  var codes: List<Text> = [top], next = 0
  while next < codes.size and codes.size < 9 {
    code = codes[next]
    for part in 0..(if next == 0 { 1 + rng.below(5) } else { rng.below(4) }) {
      codes.push("{code}{part}")
    }

    next += 1
  }

  codes
}

fn parts(codes: [Text], code: Str) -> List<Text> {
  codes.filter(other => other.size == code.size + 1 and other.starts_with(code))
}

fn leaves(codes: [Text]) -> List<Text> { codes.filter(code => parts(codes, code).is_empty()) }

// Figures are small, so that there are ties and zeros, but now and then one is dominant.
pub fn World.random(seed: u32) -> World {
  var rng = random.new(seed), filings = List<Filing>()
  industries = random_tree("i", edit rng)
  regions = random_tree("r", edit rng)
  companies = 4 + rng.below(30)
  sparseness = rng.below(6)
  for industry in leaves(industries) {
    for region in leaves(regions) {
      for _ in 0..(if rng.below(10) < sparseness { rng.below(3) } else { 5 + rng.below(4) }) {
        jobs = if rng.below(40) == 0 { 100 } else { rng.below(12) }
        cents = if rng.below(40) == 0 { 100_000 } else { 7 * rng.below(900) }
        filings.push(Filing { company: rng.below(companies), industry, region, jobs, cents })
      }
    }
  }

  rng.shuffle(edit filings)
  World {
    industries,
    regions,
    filings,
    min_employers: 2 + rng.below(3),
    max_share: 50 + rng.below(50),
  }
}

// The top has four parts, and some of those have parts of their own.
fn wide_tree(top: Str, edit rng: random.Rng) -> List<Text> {
  var codes: List<Text> = [top]
  for part in 0..4 {
    codes.push("{top}{part}")
    for inner in 0..rng.below(3) { codes.push("{top}{part}{inner}") }
  }

  codes
}

// Two blocks of lone employers share no row or column, and one more links them. Each sum has two
// blanks or none, and yet one block's rows less its columns leave just that link.
pub fn World.bridged(seed: u32) -> World {
  owners = ["AB..", "CDE.", "..FG", "..HI"]
  var rng = random.new(seed), filings = List<Filing>()
  industries = wide_tree("i", edit rng)
  regions = wide_tree("r", edit rng)
  for industry in leaves(industries) {
    for region in leaves(regions) {
      owner = owners[industry[1] - '0'][region[1] - '0']
      for _ in 0..(if owner == '.' and rng.below(6) == 0 { rng.below(2) } else { 2 }) {
        company = if owner == '.' { 100 + filings.size } else { Int(owner) }
        (jobs, cents) = (1 + rng.below(9), 100 + rng.below(900))
        filings.push(Filing { company, industry, region, jobs, cents })
      }
    }
  }

  World { industries, regions, filings, min_employers: 2, max_share: 95 }
}

// A few companies each have several cells to themselves, among cells that are safe or empty. Now
// and then a branch is dormant, or has a dormant neighbor.
pub fn World.branched(seed: u32) -> World {
  var rng = random.new(seed), filings = List<Filing>()
  industries = random_tree("i", edit rng)
  regions = random_tree("r", edit rng)
  companies = 1 + rng.below(4)
  for industry in leaves(industries) {
    for region in leaves(regions) {
      dormant = Filing { company: 100 + filings.size, industry, region, jobs: 0, cents: 0 }
      kind = rng.below(20)
      if kind < 4 {
        jobs = rng.below(12)
        filings.push(Filing { ..dormant, company: rng.below(companies), jobs, cents: 70 * jobs })
        if kind == 0 { filings.push(dormant) }
      } else if kind >= 7 {
        for _ in 0..4 {
          (jobs, cents) = (3 + rng.below(7), 300 + rng.below(700))
          filings.push(Filing { ..dormant, company: 100 + filings.size, jobs, cents })
        }
      }
    }
  }

  World { industries, regions, filings, min_employers: 2 + rng.below(2), max_share: 80 }
}

// Three large companies have branches in most cells. The limit on a share may be so low that
// several break it at once.
pub fn World.crowded(seed: u32) -> World {
  var rng = random.new(seed), filings = List<Filing>()
  industries = random_tree("i", edit rng)
  regions = random_tree("r", edit rng)
  for industry in leaves(industries) {
    for region in leaves(regions) {
      for nth in 0..(if rng.below(5) == 0 { 3 } else { 8 }) {
        (company, most) = if nth < 3 { (nth, 30) } else { (100 + filings.size, 12) }
        (jobs, cents) = (rng.below(most << 32), rng.below(most << 32))
        filings.push(Filing { company, industry, region, jobs, cents })
      }
    }
  }

  World { industries, regions, filings, min_employers: 3, max_share: 28 + rng.below(25) }
}

// The same survey, but now and then everyone in a cell reports no jobs, no wages or neither.
pub fn World.idle(take self, seed: u32) -> World {
  var rng = random.new(seed), kinds = Map<Spot, Int>()
  for edit filing in @filings {
    kind = kinds.get_or_insert((filing.industry, filing.region), rng.below(10))
    if kind is 0 | 2 { filing.jobs = 0 }
    if kind is 1 | 2 { filing.cents = 0 }
  }

  self
}

// The same survey, with each company spelled in several ways, and the codes listed in any order.
pub fn World.untidy(take self, seed: u32) -> World {
  var rng = random.new(~seed)
  rng.shuffle(edit @industries)
  rng.shuffle(edit @regions)
  for edit filing in @filings { filing.spelling = rng.below(spellings.size) }
  self
}

fn parent(code: Str) -> Text { code[..code.size - 1] }
fn name(code: Str) -> Text { "The {code}" }

fn tree_file(codes: [Text]) -> Text {
  "code,parent,name\n" + codes.map(code => "{code},{parent(code)},{name(code)}\n").join("")
}

// The codes below `outer` as the tables list them, with each total before its parts.
fn in_table_order(codes: [Text], outer: Str = "") -> List<Text> {
  parts(codes, outer).flat_map(code => [code] + in_table_order(codes, code))
}

pub fn money(cents: Int) -> Text { "{cents / 100}.{(cents % 100).zero_pad(2)}" }

pub fn World.industry_file(self) -> Text { tree_file(@industries) }
pub fn World.region_file(self) -> Text { tree_file(@regions) }

pub fn World.report_rows(self) -> List<Text> {
  @filings.map(f => "{f.company_name()},{f.industry},{f.region},{f.jobs},{money(f.cents)}")
}

pub fn World.first_spelling(self, company: Int) -> Text {
  first = @filings.first_where(f => f.company == company) else panic("the company has filed")
  first.company_name().trim()
}

fn covers(spot: Spot, industry: Str, region: Str) -> Bool {
  industry.starts_with(spot.0) and region.starts_with(spot.1)
}

pub fn World.filed_in(self, spots: [Spot]) -> List<Filing> {
  @filings.filter(f => spots.any(spot => covers(spot, f.industry, f.region)))
}

fn World.breaks_a_rule(self, filings: [Filing], amount: fn(Filing) -> Int) -> Bool {
  var by_company = Map<Int, Int>()
  for f in filings { by_company.get_or_insert(f.company, 0) += amount(f) }
  sums = by_company.values()
  sums.count(sum => sum > 0) < @min_employers
    or sums.any(sum => sum * 100 > sums.sum() * @max_share)
}

fn World.is_sensitive(self, spots: [Spot]) -> Bool { @is_exposing(@filed_in(spots)) }

fn World.is_exposing(self, filings: [Filing]) -> Bool {
  not filings.is_empty()
    and (@breaks_a_rule(filings, f => f.jobs) or @breaks_a_rule(filings, f => f.cents))
}

pub fn World.parts_of(self, spot: Spot, by_industry: Bool) -> List<Spot> {
  if by_industry {
    parts(@industries, spot.0).map(code => (code, spot.1))
  } else {
    parts(@regions, spot.1).map(code => (spot.0, code))
  }
}

// Subtraction goes down one axis, and from the bottom of that down the other.
pub fn World.next_below(self, spot: Spot, by_industry: Bool) -> List<Spot> {
  inside = @parts_of(spot, by_industry)
  if inside.is_empty() { @parts_of(spot, not by_industry) } else { inside }
}

// What's left of a cell after subtracting all that's published below it.
pub fn World.left_over(self, spot: Spot, by_industry: Bool, hidden: Set<Spot>) -> List<Spot> {
  inside = @next_below(spot, by_industry)
  if inside.is_empty() {
    return if hidden.has(spot) { [spot] } else { [] }
  }

  inside.filter(part => hidden.has(part)).flat_map(part => @left_over(part, by_industry, hidden))
}

// Takes out of a row what the `known` rows account for.
fn reduced(take row: List<F64>, known: [List<F64>]) -> List<F64> {
  for other in known {
    lead = other.find_where(x => x.abs() > 1e-9) else continue
    factor = row[lead] / other[lead]
    for at in 0..row.size { row[at] -= factor * other[at] }
  }

  row
}

fn is_zero(row: [F64]) -> Bool { row.all(x => x.abs() <= 1e-9) }

// Writes each blank as a sum of the finest cells, and takes out what the published cells account
// for.
pub fn World.unknowns(self, hidden: Set<Spot>) -> Map<Spot, List<F64>> {
  finest = leaves(@industries).flat_map(i => leaves(@regions).map(r => (i, r)))
  var known = List<List<F64>>(), rows = Map<Spot, List<F64>>()
  for spot in @spots() {
    row = finest.map(((i, r)) => if covers(spot, i, r) { 1.0 } else { 0.0 })
    if hidden.has(spot) { rows[spot] = row } else { known.push(reduced(row, known)) }
  }

  Map.of(rows.entry_list(), entry => (entry.key, reduced(entry.value, known)))
}

// The blanks that follow from the published cells, by any amount of algebra.
pub fn World.revealed(self, hidden: Set<Spot>) -> List<Spot> {
  @unknowns(hidden).filter_map((spot, row) => if is_zero(row) { spot } else { none })
}

// Whether the cell's figures are just this company's. Others may only have filed zeros there, and
// only if it filed more.
fn World.is_alone_in(self, company: Int, spot: Spot) -> Bool {
  filings = @filed_in([spot])
  others = filings.filter(f => f.company != company)
  if others.is_empty() { return not filings.is_empty() }
  others.all(f => f.jobs + f.cents == 0) and filings.any(f => f.jobs + f.cents > 0)
}

// The finest cells that a company has to itself.
pub fn World.own_spots(self, company: Int) -> List<Spot> {
  spots = Set.of(@filings.filter(f => f.company == company).map(f => (f.industry, f.region)))
  spots.keys().filter(spot => @is_alone_in(company, spot))
}

// The sensitive cells that would tell this company too much about others.
pub fn World.secrets_from(self, company: Int, sensitive: [Spot]) -> List<Spot> {
  sensitive.filter(spot => {
    not @is_alone_in(company, spot)
      and @is_exposing(@filed_in([spot]).filter(f => f.company != company))
  })
}

pub fn World.sensitive_spots(self) -> List<Spot> { @spots().filter(spot => @is_sensitive([spot])) }

pub fn World.companies(self) -> List<Int> { Set.of(@filings.map(f => f.company)).keys() }

// Whether a blank follows from the published cells, and the other blanks that are given.
pub fn follows(blank: Spot, given: [Spot], unknowns: Map<Spot, List<F64>>) -> Bool {
  var known = List<List<F64>>()
  for spot in given.filter(spot => spot != blank) + [blank] {
    known.push(reduced(unknowns.get(spot) else panic("it's a blank"), known))
  }

  is_zero(known[known.size - 1])
}

// Checks every figure in the two cross tables, and returns the cells that are blank.
fn World.check_figures(self, jobs_table: Str, wages_table: Str) -> Set<Spot> {
  var jobs = csv.named_reader(jobs_table, ','), wages = csv.named_reader(wages_table, ',')
  var hidden = Set<Spot>()
  expect jobs.names[2..] == in_table_order(@regions) and wages.names == jobs.names
  for industry in in_table_order(@industries) {
    expect jobs.next() and jobs.row[..2] == [industry, name(industry)]
    expect wages.next() and wages.row[..2] == [industry, name(industry)]
    for region in @regions {
      filings = @filed_in([(industry, region)])
      if jobs.get(region) == "" {
        expect wages.get(region) == "" and not filings.is_empty()
        _ = hidden.add((industry, region))
      } else {
        expect jobs.get(region) == "{filings.sum(f => f.jobs)}"
        expect wages.get(region) == money(filings.sum(f => f.cents))
      }
    }
  }

  expect not jobs.next() and not wages.next()
  hidden
}

// Every cell, with or without reports, in the order of the lists.
pub fn World.spots(self) -> List<Spot> {
  regions = in_table_order(@regions)
  in_table_order(@industries).flat_map(industry => regions.map(region => (industry, region)))
}

fn World.check_lists(self, hidden: Set<Spot>, cell_list: Str, blank_list: Str) {
  var cells = csv.named_reader(cell_list, ','), blanks = csv.named_reader(blank_list, ',')
  for spot in @spots() {
    filings = @filed_in([spot])
    if filings.is_empty() { continue }
    jobs = "{filings.sum(f => f.jobs)}"
    wages = money(filings.sum(f => f.cents))
    expect cells.next() and cells.row[..3] == [spot.0, name(spot.0), parent(spot.0)]
    expect cells.row[3..6] == [spot.1, name(spot.1), parent(spot.1)]
    if not hidden.has(spot) {
      expect cells.row[6..] == [jobs, wages, "published"]
      continue
    }

    expect cells.row[6..] == ["", "", "hidden"]
    expect blanks.next() and blanks.row[..4] == [spot.0, spot.1, jobs, wages]
    expect (blanks.row[4] is "too_few_employers" | "dominant_employer") == @is_sensitive([spot])
    expect not blanks.row[5].is_empty()
  }

  expect not cells.next() and not blanks.next()
}

fn World.check_secrets(self, hidden: Set<Spot>) {
  expect hidden.is_empty() == @spots().all(spot => not @is_sensitive([spot]))

  for spot in @spots() {
    if hidden.has(spot) { continue }
    expect not @is_sensitive([spot])
    for by_industry in [true, false] {
      expect @parts_of(spot, by_industry).count(part => hidden.has(part)) != 1
      expect not @is_sensitive(@left_over(spot, by_industry, hidden))
    }
  }

  expect @revealed(hidden).is_empty()

  unknowns = @unknowns(hidden)
  sensitive = @sensitive_spots()

  // A reader who knows which blanks are 0 can take those as published.
  for in_jobs in [true, false] {
    above_zero = hidden.keys()
      .filter(spot => @filed_in([spot]).any(f => if in_jobs { f.jobs > 0 } else { f.cents > 0 }))
    expect not @revealed(Set.of(above_zero)).any(spot => sensitive.has(spot))
  }

  for company in @companies() {
    own = @own_spots(company)
    if own.is_empty() { continue }

    // If one did follow from the others, a reader would have a figure that's only this company's.
    for spot in own { expect not follows(spot, own, unknowns) }

    // Nor can the company, which knows them all, work out anyone else's secret.
    for spot in @secrets_from(company, sensitive) { expect not follows(spot, own, unknowns) }
  }
}

// Takes the text of jobs.csv, wages.csv, cells.csv and blanks.csv.
pub fn World.check(self, files: [Text]) {
  hidden = @check_figures(files[0], files[1])
  @check_lists(hidden, files[2], files[3])
  @check_secrets(hidden)
}
