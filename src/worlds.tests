// Draws random surveys, for the slow models to judge. This calls nothing of the program's. A code
// begins with its parent's code, so "i02" is a part of "i0".
import random

const spellings: List<Text> = [
  "Café No",
  "CAFÉ  NO ",
  " cafe\u{301}\u{a0}no",
  "CaféNo\t",
  "Café-No. ",
  "Ｃafé’N°o#",
]

// `spelling` is a position in `spellings`.
pub data Filing {
  company: Int,
  spelling: Int = 0,
  industry: Text,
  region: Text,
  jobs: Int,
  cents: Int,
}

fn Filing.company_name(self) -> Text { "{spellings[@spelling]}{@company}" }

// The codes and the filings are in the order of their files.
pub data World {
  industries: List<Text>,
  regions: List<Text>,
  filings: List<Filing>,
  min_employers: Int,
  max_share: Int,
}

// An industry and a region.
pub type Spot = (Text, Text)

// The branches differ in depth, and some codes have only one part.
fn random_tree(top: Str, edit rng: random.Rng) -> List<Text> {
  var codes: List<Text> = [top], next = 0
  while next < codes.size and codes.size < 9 {
    code = codes[next]
    for part in 0..(if next == 0 { 1 + rng.below(5) } else { rng.below(4) }) {
      codes.push("{code}{part}")
    }

    next += 1
  }

  codes
}

fn parts(codes: [Text], code: Str) -> List<Text> {
  codes.filter(other => other.size == code.size + 1 and other.starts_with(code))
}

pub fn leaves(codes: [Text]) -> List<Text> { codes.filter(code => parts(codes, code).is_empty()) }

// Figures are small, so that there are ties and zeros, but now and then one is dominant.
pub fn World.random(seed: u32) -> World {
  var rng = random.new(seed), filings = List<Filing>()
  industries = random_tree("i", edit rng)
  regions = random_tree("r", edit rng)
  companies = 4 + rng.below(30)
  sparseness = rng.below(6)
  for industry in leaves(industries) {
    for region in leaves(regions) {
      for _ in 0..(if rng.below(10) < sparseness { rng.below(3) } else { 5 + rng.below(4) }) {
        jobs = if rng.below(40) == 0 { 100 } else { rng.below(12) }
        cents = if rng.below(40) == 0 { 100_000 } else { 7 * rng.below(900) }
        filings.push(Filing { company: rng.below(companies), industry, region, jobs, cents })
      }
    }
  }

  rng.shuffle(edit filings)
  World {
    industries,
    regions,
    filings,
    min_employers: 2 + rng.below(3),
    max_share: 50 + rng.below(50),
  }
}

// The top has four parts, and some of those have parts of their own.
fn wide_tree(top: Str, edit rng: random.Rng) -> List<Text> {
  var codes: List<Text> = [top]
  for part in 0..4 {
    codes.push("{top}{part}")
    for inner in 0..rng.below(3) { codes.push("{top}{part}{inner}") }
  }

  codes
}

// Two blocks of lone employers share no row or column, and one more links them. Each sum has two
// blanks or none, and yet one block's rows less its columns leave just that link.
pub fn World.bridged(seed: u32) -> World {
  owners = ["AB..", "CDE.", "..FG", "..HI"]
  var rng = random.new(seed), filings = List<Filing>()
  industries = wide_tree("i", edit rng)
  regions = wide_tree("r", edit rng)
  for industry in leaves(industries) {
    for region in leaves(regions) {
      owner = owners[industry[1] - '0'][region[1] - '0']
      for _ in 0..(if owner == '.' and rng.below(6) == 0 { rng.below(2) } else { 2 }) {
        company = if owner == '.' { 100 + filings.size } else { Int(owner) }
        (jobs, cents) = (1 + rng.below(9), 100 + rng.below(900))
        filings.push(Filing { company, industry, region, jobs, cents })
      }
    }
  }

  World { industries, regions, filings, min_employers: 2, max_share: 95 }
}

// A few companies each have several cells to themselves, among cells that are safe or empty. Now
// and then a branch is dormant, or has a dormant neighbor.
pub fn World.branched(seed: u32) -> World {
  var rng = random.new(seed), filings = List<Filing>()
  industries = random_tree("i", edit rng)
  regions = random_tree("r", edit rng)
  companies = 1 + rng.below(4)
  for industry in leaves(industries) {
    for region in leaves(regions) {
      dormant = Filing { company: 100 + filings.size, industry, region, jobs: 0, cents: 0 }
      kind = rng.below(20)
      if kind < 4 {
        jobs = rng.below(12)
        filings.push(Filing { ..dormant, company: rng.below(companies), jobs, cents: 70 * jobs })
        if kind == 0 { filings.push(dormant) }
      } else if kind >= 7 {
        for _ in 0..4 {
          (jobs, cents) = (3 + rng.below(7), 300 + rng.below(700))
          filings.push(Filing { ..dormant, company: 100 + filings.size, jobs, cents })
        }
      }
    }
  }

  World { industries, regions, filings, min_employers: 2 + rng.below(2), max_share: 80 }
}

// Three large companies have branches in most cells. The limit on a share may be so low that
// several break it at once.
pub fn World.crowded(seed: u32) -> World {
  var rng = random.new(seed), filings = List<Filing>()
  industries = random_tree("i", edit rng)
  regions = random_tree("r", edit rng)
  for industry in leaves(industries) {
    for region in leaves(regions) {
      for nth in 0..(if rng.below(5) == 0 { 3 } else { 8 }) {
        (company, most) = if nth < 3 { (nth, 30) } else { (100 + filings.size, 12) }
        (jobs, cents) = (rng.below(most << 32), rng.below(most << 32))
        filings.push(Filing { company, industry, region, jobs, cents })
      }
    }
  }

  World { industries, regions, filings, min_employers: 3, max_share: 28 + rng.below(25) }
}

// The same survey, but now and then everyone in a cell reports no jobs, no wages or neither.
pub fn World.idle(take self, seed: u32) -> World {
  var rng = random.new(seed), kinds = Map<Spot, Int>()
  for edit filing in @filings {
    kind = kinds.get_or_insert((filing.industry, filing.region), rng.below(10))
    if kind is 0 | 2 { filing.jobs = 0 }
    if kind is 1 | 2 { filing.cents = 0 }
  }

  self
}

// The same survey, with each company spelled in several ways, and the codes listed in any order.
pub fn World.untidy(take self, seed: u32) -> World {
  var rng = random.new(~seed)
  rng.shuffle(edit @industries)
  rng.shuffle(edit @regions)
  for edit filing in @filings { filing.spelling = rng.below(spellings.size) }
  self
}

pub fn parent(code: Str) -> Text { code[..code.size - 1] }
pub fn name(code: Str) -> Text { "The {code}" }

fn tree_file(codes: [Text]) -> Text {
  "code,parent,name\n" + codes.map(code => "{code},{parent(code)},{name(code)}\n").join("")
}

// The codes below `outer` as the tables list them, with each total before its parts.
pub fn in_table_order(codes: [Text], outer: Str = "") -> List<Text> {
  parts(codes, outer).flat_map(code => [code] + in_table_order(codes, code))
}

pub fn money(cents: Int) -> Text { "{cents / 100}.{(cents % 100).zero_pad(2)}" }

pub fn World.industry_file(self) -> Text { tree_file(@industries) }
pub fn World.region_file(self) -> Text { tree_file(@regions) }

pub fn World.report_rows(self) -> List<Text> {
  @filings.map(f => "{f.company_name()},{f.industry},{f.region},{f.jobs},{money(f.cents)}")
}

pub fn World.companies(self) -> List<Int> { Set.of(@filings.map(f => f.company)).keys() }

pub fn World.first_spelling(self, company: Int) -> Text {
  first = @filings.first_where(f => f.company == company) else panic("the company has filed")
  first.company_name().trim()
}

pub fn encloses(spot: Spot, industry: Str, region: Str) -> Bool {
  industry.starts_with(spot.0) and region.starts_with(spot.1)
}

pub fn World.filed_in(self, spots: [Spot]) -> List<Filing> {
  @filings.filter(f => spots.any(spot => encloses(spot, f.industry, f.region)))
}

pub fn World.parts_of(self, spot: Spot, by_industry: Bool) -> List<Spot> {
  if by_industry {
    parts(@industries, spot.0).map(code => (code, spot.1))
  } else {
    parts(@regions, spot.1).map(code => (spot.0, code))
  }
}

// Every cell, with or without reports, in the order of the lists.
pub fn World.spots(self) -> List<Spot> {
  regions = in_table_order(@regions)
  in_table_order(@industries).flat_map(industry => regions.map(region => (industry, region)))
}
