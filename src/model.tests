// The rules in NOTES.md, checked slowly against the files that a run wrote. This calls nothing of
// the program's.
import csv
import ./worlds { Filing, Spot, World, encloses, in_table_order, leaves, money, name, parent }

fn breaks_a_rule(world: World, filings: [Filing], amount: fn(Filing) -> Int) -> Bool {
  var by_company = Map<Int, Int>()
  for f in filings { by_company.get_or_insert(f.company, 0) += amount(f) }
  sums = by_company.values()
  sums.count(sum => sum > 0) < world.min_employers
    or sums.any(sum => sum * 100 > sums.sum() * world.max_share)
}

fn is_sensitive(world: World, spots: [Spot]) -> Bool { is_exposing(world, world.filed_in(spots)) }

fn is_exposing(world: World, filings: [Filing]) -> Bool {
  not filings.is_empty()
    and (breaks_a_rule(world, filings, f => f.jobs) or breaks_a_rule(world, filings, f => f.cents))
}

// Subtraction goes down one axis, and from the bottom of that down the other.
pub fn next_below(world: World, spot: Spot, by_industry: Bool) -> List<Spot> {
  inside = world.parts_of(spot, by_industry)
  if inside.is_empty() { world.parts_of(spot, not by_industry) } else { inside }
}

// What's left of a cell after subtracting all that's published below it.
pub fn left_of(world: World, spot: Spot, by_industry: Bool, hidden: Set<Spot>) -> List<Spot> {
  inside = next_below(world, spot, by_industry)
  if inside.is_empty() {
    return if hidden.has(spot) { [spot] } else { [] }
  }

  inside
    .filter(part => hidden.has(part))
    .flat_map(part => left_of(world, part, by_industry, hidden))
}

// Takes out of a row what the `known` rows account for.
fn reduced(take row: List<F64>, known: [List<F64>]) -> List<F64> {
  for other in known {
    lead = other.find_where(x => x.abs() > 1e-9) else continue
    factor = row[lead] / other[lead]
    for at in 0..row.size { row[at] -= factor * other[at] }
  }

  row
}

fn is_zero(row: [F64]) -> Bool { row.all(x => x.abs() <= 1e-9) }

// Writes each blank as a sum of the finest cells, and takes out what the published cells account
// for.
pub fn unknowns_of(world: World, hidden: Set<Spot>) -> Map<Spot, List<F64>> {
  finest = leaves(world.industries).flat_map(i => leaves(world.regions).map(r => (i, r)))
  var known = List<List<F64>>(), rows = Map<Spot, List<F64>>()
  for spot in world.spots() {
    row = finest.map(((i, r)) => if encloses(spot, i, r) { 1.0 } else { 0.0 })
    if hidden.has(spot) { rows[spot] = row } else { known.push(reduced(row, known)) }
  }

  Map.of(rows.entry_list(), entry => (entry.key, reduced(entry.value, known)))
}

// The blanks that follow from the published cells, by any amount of algebra.
pub fn revealed(world: World, hidden: Set<Spot>) -> List<Spot> {
  unknowns_of(world, hidden).filter_map((spot, row) => if is_zero(row) { spot } else { none })
}

// Whether the cell's figures are just this company's. Others may only have filed zeros there, and
// only if it filed more.
fn is_alone_in(world: World, company: Int, spot: Spot) -> Bool {
  filings = world.filed_in([spot])
  others = filings.filter(f => f.company != company)
  if others.is_empty() { return not filings.is_empty() }
  others.all(f => f.jobs + f.cents == 0) and filings.any(f => f.jobs + f.cents > 0)
}

// The finest cells that a company has to itself.
pub fn own_spots(world: World, company: Int) -> List<Spot> {
  spots = Set.of(world.filings.filter(f => f.company == company).map(f => (f.industry, f.region)))
  spots.keys().filter(spot => is_alone_in(world, company, spot))
}

// The sensitive cells that would tell this company too much about others.
pub fn secrets_from(world: World, company: Int, sensitive: [Spot]) -> List<Spot> {
  sensitive.filter(spot => {
    not is_alone_in(world, company, spot)
      and is_exposing(world, world.filed_in([spot]).filter(f => f.company != company))
  })
}

pub fn sensitive_spots(world: World) -> List<Spot> {
  world.spots().filter(spot => is_sensitive(world, [spot]))
}

// Whether a blank follows from the published cells, and the other blanks that are given.
pub fn follows(blank: Spot, given: [Spot], unknowns: Map<Spot, List<F64>>) -> Bool {
  var known = List<List<F64>>()
  for spot in given.filter(spot => spot != blank) + [blank] {
    known.push(reduced(unknowns.get(spot) else panic("it's a blank"), known))
  }

  is_zero(known[known.size - 1])
}

// Checks every figure in the two cross tables, and returns the cells that are blank.
fn check_figures(world: World, jobs_table: Str, wages_table: Str) -> Set<Spot> {
  var jobs = csv.named_reader(jobs_table, ','), wages = csv.named_reader(wages_table, ',')
  var hidden = Set<Spot>()
  expect jobs.names[2..] == in_table_order(world.regions) and wages.names == jobs.names
  for industry in in_table_order(world.industries) {
    expect jobs.next() and jobs.row[..2] == [industry, name(industry)]
    expect wages.next() and wages.row[..2] == [industry, name(industry)]
    for region in world.regions {
      filings = world.filed_in([(industry, region)])
      if jobs.get(region) == "" {
        expect wages.get(region) == "" and not filings.is_empty()
        _ = hidden.add((industry, region))
      } else {
        expect jobs.get(region) == "{filings.sum(f => f.jobs)}"
        expect wages.get(region) == money(filings.sum(f => f.cents))
      }
    }
  }

  expect not jobs.next() and not wages.next()
  hidden
}

fn check_lists(world: World, hidden: Set<Spot>, cell_list: Str, blank_list: Str) {
  var cells = csv.named_reader(cell_list, ','), blanks = csv.named_reader(blank_list, ',')
  for spot in world.spots() {
    filings = world.filed_in([spot])
    if filings.is_empty() { continue }
    jobs = "{filings.sum(f => f.jobs)}"
    wages = money(filings.sum(f => f.cents))
    expect cells.next() and cells.row[..3] == [spot.0, name(spot.0), parent(spot.0)]
    expect cells.row[3..6] == [spot.1, name(spot.1), parent(spot.1)]
    if not hidden.has(spot) {
      expect cells.row[6..] == [jobs, wages, "published"]
      continue
    }

    expect cells.row[6..] == ["", "", "hidden"]
    expect blanks.next() and blanks.row[..4] == [spot.0, spot.1, jobs, wages]
    expect (blanks.row[4] is "too_few_employers" | "dominant_employer")
      == is_sensitive(world, [spot])
    expect not blanks.row[5].is_empty()
  }

  expect not cells.next() and not blanks.next()
}

fn check_secrets(world: World, hidden: Set<Spot>) {
  expect hidden.is_empty() == world.spots().all(spot => not is_sensitive(world, [spot]))

  for spot in world.spots() {
    if hidden.has(spot) { continue }
    expect not is_sensitive(world, [spot])
    for by_industry in [true, false] {
      expect world.parts_of(spot, by_industry).count(part => hidden.has(part)) != 1
      expect not is_sensitive(world, left_of(world, spot, by_industry, hidden))
    }
  }

  expect revealed(world, hidden).is_empty()

  unknowns = unknowns_of(world, hidden)
  sensitive = sensitive_spots(world)

  // A reader who knows which blanks are 0 can take those as published.
  for in_jobs in [true, false] {
    above_zero = hidden.keys().filter(spot => {
      world.filed_in([spot]).any(f => if in_jobs { f.jobs > 0 } else { f.cents > 0 })
    })

    expect not revealed(world, Set.of(above_zero)).any(spot => sensitive.has(spot))
  }

  for company in world.companies() {
    own = own_spots(world, company)
    if own.is_empty() { continue }

    // If one did follow from the others, a reader would have a figure that's only this company's.
    for spot in own { expect not follows(spot, own, unknowns) }

    // Nor can the company, which knows them all, work out anyone else's secret.
    for spot in secrets_from(world, company, sensitive) { expect not follows(spot, own, unknowns) }
  }
}

pub data PublicTables { jobs: Text, wages: Text, cells: Text }

// What a run printed, and the text of each file that it wrote.
pub data Output {
  summary: Text,
  tables: PublicTables,
  combined: Text?,
  blanks: Text,
  ranges: Text?,
}

pub fn check(world: World, output: Output) {
  hidden = check_figures(world, output.tables.jobs, output.tables.wages)
  check_lists(world, hidden, output.tables.cells, output.blanks)
  check_secrets(world, hidden)
}
