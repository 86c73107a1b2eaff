import random
import ./hierarchy
import ./samples

fn refusal(rows: Str) -> Text {
  industries = hierarchy.parse(samples.industries)
  regions = hierarchy.parse(samples.regions)
  _ = parse(industries, regions, samples.report_header + rows) catch e {
    return "{e.line}: {e.message}"
  }

  "accepted"
}

test "a report is read" {
  expect samples.survey(["Acme, mills ,ash,12,3400.5"]).reports
    == [Report { company: 0, industry: 3, region: 2, figures: Figures { jobs: 12, wages: 340050 } }]
}

test "case, spacing and the way an accent was typed don't make a new company" {
  names: List<Text> = ["Café Co", "Bolt", " CAFÉ  CO", "cafe\u{301}\u{a0}co", "CaféCo"]
  survey = samples.survey(names.map(name => "{name},cafes,ash,1,1"))
  expect survey.companies == ["Café Co", "Bolt"]
  expect survey.reports.map(report => report.company) == [0, 1, 0, 0, 0]
}

test "nor does a Turkish capital, or a character that can't be seen" {
  names: List<Text> = ["Işık ipek", "IŞIK İPEK", "Işık\u{200b}ipek", "\u{feff}Işık i\u{ad}pek"]
  expect samples.survey(names.map(name => "{name},cafes,ash,1,1")).companies == ["Işık ipek"]
}

test "nor does a control character, or something invisible between a letter and its accent" {
  (name, other) = each(
    ("Acme", "Acme\u{0}"),
    ("Acme", "Ac\u{7f}me\u{1f}"),
    ("Acme", "Acme\u{2800}"),
    ("Café", "Cafe\u{200b}\u{301}"),
    ("Kı\u{301}r", "KÍR"),
  )
  expect samples.survey(["{name},cafes,ash,1,1", "{other},cafes,ash,1,1"]).companies == [name]
}

test "a name that can't be seen is blank, and isn't one more employer" {
  expect refusal("1,{each("\u{200b}", "\u{0}", "\u{feff} \u{ad}")},mills,ash,1,1")
    == "2: the company is blank"
}

test "no letter makes a new company by changing its case" {
  var split = ""
  for code in 0..0x1_f000 {
    letter = Char.of(u32(code)) else continue
    name = "a{letter}"
    for other in [unicode.upper(name), unicode.lower(name)] {
      if other != name and company_key(other) != company_key(name) { split.push_char(letter) }
    }
  }

  expect split == ""
}

test "no invisible character changes a name, or is a name by itself" {
  for code in 0..0xe_1000 {
    letter = Char.of(u32(code)) else continue
    is_invisible = letter.is_space()
      or unicode.is_default_ignorable(letter)
      or unicode.category(letter) == :control
      or letter == '\u{2800}'  // the Braille cell with no dots
    if not is_invisible { continue }

    expect company_key("{letter}Cafe{letter}\u{301}{letter}") == company_key("Café")
    expect refusal("1,\"{letter}\",mills,ash,1,1") == "2: the company is blank"
  }
}

test "no punctuation or symbol changes a name, or is a name by itself" {
  for code in 0..0x2_0000 {
    sign = Char.of(u32(code)) else continue
    if not unicode.is_punctuation_or_symbol(sign) { continue }

    for typed in ["{sign}", unicode.nfd("{sign}")] {
      expect company_key("{typed}Ca{typed}fé{typed}7{typed}") == company_key("Café7")
      expect company_key(typed) == ""
    }
  }
}

test "every letter and digit that can be seen counts, unless it's an apostrophe" {
  var lost = ""
  for code in 0..0x3_4000 {
    letter = Char.of(u32(code)) else continue
    if unicode.is_default_ignorable(letter) { continue }
    if not unicode.is_letter(letter) and not unicode.is_digit(letter) { continue }
    if company_key("a{letter}") == company_key("a") { lost.push_char(letter) }
  }

  // U+0374 is another code for the first of these.
  expect lost == "ʹ\u{02ba}ʻʼʽʾʿˈˊ\u{02cb}\u{02ee}\u{374}"
}

test "each full-width letter and digit matches the ordinary one" {
  for code in 0x21..0x7f {
    wide = Char.of(u32(code + 0xfee0)) else panic("it's in the block of full-width forms")
    expect company_key("a{wide}") == company_key("a{Char(u8(code))}")
  }
}

const invisible: List<Char> = [' ', '\t', '\u{0}', '\u{a0}', '\u{ad}', '\u{34f}', '\u{200b}']
const punctuation: List<Char> = ['.', ',', '-', '&', '\'', '’', 'ʼ', '´', '。', '，', '™', '≠']

// Each row is one letter, in all the ways that it can be typed.
const letters: List<List<Text>> = [
  ["e", "E", "ｅ", "Ｅ"],
  ["é", "É", "e\u{301}", "E\u{301}", "Ｅ\u{301}"],
  ["ệ", "Ệ", "e\u{323}\u{302}", "E\u{302}\u{323}", "ê\u{323}"],
  ["ż", "Ż", "z\u{307}"],
  ["z", "Z"],
  ["i", "I", "ı", "İ", "I\u{307}", "Ｉ\u{307}"],
  ["í", "Í", "ı\u{301}", "İ\u{301}"],
  ["ị", "Ị", "ı\u{323}", "İ\u{323}"],
  ["ß", "ẞ", "ss", "SS"],
  ["σ", "ς", "Σ"],
  ["한", "\u{1112}\u{1161}\u{11ab}"],
  ["カ", "ｶ"],
  ["ガ", "ｶﾞ"],
  ["क"],
  ["का"],
  ["7", "７"],
]

// Types these letters in any way, with invisible characters anywhere and punctuation after any.
fn typed(name: [Int], edit rng: random.Rng) -> Text {
  var text = ""
  for at in name {
    for part in letters[at][rng.below(letters[at].size)].chars {
      text.push_char(part)
      if rng.below(3) == 0 { text.push_char(invisible[rng.below(invisible.size)]) }
    }

    if rng.below(3) == 0 { text.push_char(punctuation[rng.below(punctuation.size)]) }
  }

  text
}

test "two names are one company just when they have the same letters" (seed: u32) {
  var rng = random.new(seed)
  names = List.filled_by(20, _ => List.filled_by(1 + rng.below(2), _ => rng.below(letters.size)))
  survey = samples.survey(names.map(name => "\"{typed(name, edit rng)}\",cafes,ash,1,1"))
  for i, one in survey.reports {
    for j, other in survey.reports {
      expect (one.company == other.company) == (names[i] == names[j])
    }
  }
}

test "a report that can't be counted is refused" {
  expect refusal(",A,mills,ash,1,1") == "2: the establishment is blank"
  expect refusal("1, ,mills,ash,1,1") == "2: the company is blank"
  expect refusal("1,A,mills,ash,1,1\n1,B,farms,elm,1,1")
    == "3: the establishment \"1\" has already reported"
  expect refusal("1,A,banks,ash,1,1") == "2: the industry \"banks\" isn't listed"
  expect refusal("1,A,mills,north,1,1")
    == "2: the region \"north\" has parts, so the report has to name one of them"
  expect refusal("1,A,mills,ash,-1,1") == "2: jobs has to be a number such as 0 or 12"
  expect refusal("1,A,mills,ash,1,") == "2: wages has to be an amount such as 0, 1200 or 1200.50"
}

test "totals that wouldn't fit are refused" {
  largest = "1,A,mills,ash,9223372036854775807,92233720368547758.07\n"
  expect refusal(largest + "2,B,farms,elm,0,0") == "accepted"
  expect refusal(largest + "2,B,farms,elm,{each("1,0", "0,0.01")}")
    == "3: the jobs or the wages add up to more than can be counted"
}
