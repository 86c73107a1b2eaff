// The employers' confidential reports, one for each establishment.
import unicode
import ./figures { Figures, Measure }
import ./hierarchy { Hierarchy }
import ./input { Row }

// `company` is a position in `Survey.companies`. The industry and the region are nodes that have
// no parts.
pub data Report { company: Size, industry: Size, region: Size, figures: Figures }

// Everything that was read. `companies` has each name as it was first spelled.
pub type Survey {
  pub readonly industries: Hierarchy,
  pub readonly regions: Hierarchy,
  pub readonly companies: List<Text>,
  pub readonly reports: List<Report>,
}
  claim every report in @reports {
    @industries.is_finest(report.industry) and @regions.is_finest(report.region)
  }

// What the reports at these positions add up to.
pub spec fn sum_of(reports: [Report], members: [Int], measure: Measure) -> Int {
  members.sum(at => if reports.get(at) is some(report) { report.figures.get(measure) } else { 0 })
}

fn is_visible(letter: Char) -> Bool {
  not letter.is_space()
    and not unicode.is_default_ignorable(letter)
    and unicode.category(letter) != :control
    and letter != '\u{2800}'  // the Braille cell with no dots
}

// Unicode calls these letters, but in a name they're typed for apostrophes and quotation marks.
fn is_apostrophe(letter: Char) -> Bool {
  letter is '\u{2b9}'..='\u{2bf}' | '\u{2c8}' | '\u{2ca}' | '\u{2cb}' | '\u{2ee}'
}

// This takes in numerals that are written as letters, such as Ⅳ and 〇.
fn is_letter_or_digit(letter: Char) -> Bool {
  (unicode.is_letter(letter) and not is_apostrophe(letter))
    or unicode.category(letter) is :decimal_number | :letter_number
}

// A full-width or half-width letter or digit becomes the ordinary one. Doing the same to any other
// character would make letters of ™, and an accent of ´.
fn at_ordinary_width(letter: Char) -> Char {
  if letter is not '\u{ff00}'..='\u{ffef}' or not is_letter_or_digit(letter) { return letter }
  unicode.nfkd("{letter}").chars.first() else panic("each of these has one ordinary form")
}

// Two spellings of one company would pass for two employers, so only a name's letters, with their
// accents, and its digits count, whatever their case or width.
fn company_key(name: Str) -> Text {
  // Invisible characters go first, since one could keep a letter from its accent.
  var visible = ""
  for letter in name.chars {
    if is_visible(letter) { visible.push_char(letter) }
  }

  // Turkish pairs ı with I, and i with İ, so the dot on an i doesn't count either.
  var key = "", base = ' '
  for typed in unicode.nfd(unicode.name_key(visible)).chars {
    letter = if typed == 'ı' { 'i' } else { at_ordinary_width(typed) }
    if unicode.category(letter) is not :nonspacing_mark | :spacing_mark { base = letter }
    if is_letter_or_digit(base) and (base, letter) != ('i', '\u{307}') { key.push_char(letter) }
  }

  key
}

// A report filed under a subtotal would be in none of its parts, and subtraction would reveal it.
fn finest_node(tree: Hierarchy, kind: Str, code: Str, row: Row) -> Size {
  node = tree.find(code) else fail row.error("the {kind} \"{code}\" isn't listed")
  if tree.nodes[node].has_parts {
    fail row.error("the {kind} \"{code}\" has parts, so the report has to name one of them")
  }

  node
}

pub fn parse(take industries: Hierarchy, take regions: Hierarchy, text: Str) -> Survey {
  var companies = List<Text>(), company_by_key = Map<Text, Size>()
  var reports = List<Report>(), establishments = Set<Text>(), grand_total = Figures {}
  columns = ["establishment", "company", "industry", "region", "jobs", "wages"]
  input.for_each_row(text, columns, row => {
    [establishment, name, industry, region, jobs, wages] =
      row.cells else panic("a row has the columns that were asked for")
    if establishment.is_empty() { fail row.error("the establishment is blank") }
    if not establishments.add(establishment) {
      fail row.error("the establishment \"{establishment}\" has already reported")
    }

    if not name.chars.any(is_visible) { fail row.error("the company is blank") }
    key = company_key(name)
    if key.is_empty() {
      fail row.error("the company is blank, apart from punctuation or symbols")
    }

    company = company_by_key.get_or_insert(key, companies.size)
    if company == companies.size { companies.push(name) }

    figures = Figures {
      jobs: Measure.jobs.parse(jobs) else fail row.error("jobs has to be a number such as 0 or 12"),
      wages: Measure.wages.parse(wages)
        else fail row.error("wages has to be an amount such as 0, 1200 or 1200.50"),
    }

    // No total is larger than this one, so no later sum can overflow.
    grand_total = grand_total.checked_add(figures)
      else fail row.error("the jobs or the wages add up to more than can be counted")

    reports.push(Report {
      company,
      industry: finest_node(industries, "industry", industry, row),
      region: finest_node(regions, "region", region, row),
      figures,
    })
  })

  Survey { industries, regions, companies, reports }
}
