// Decides whether publishing the total of some reports would expose a business.
part proofs/sensitivity

import ./figures { Amount, Measure }
import ./reports { Report, sum_of }
import ./totals { Cell }

// With 1 or 100, a lone employer's figures could be published.
pub type EmployerCount = Int where it >= 2, "has to be at least 2"
pub type Percent = Int where 1 <= it <= 99

pub data Rules { min_employers: EmployerCount, max_share: Percent }

pub type Risk =
  | too_few_employers(measure: Measure, count: Size)
  | dominant_employer(measure: Measure, company: Size, amount: Amount, total: Amount)

// What one company's branches add up to, among the reports at these positions.
pub spec fn company_sum(reports: [Report], members: [Int], measure: Measure, company: Size) -> Int {
  claim 0 <= result

  members.sum(at => if reports.get(at) is some(report) and report.company == company {
    report.figures.get(measure)
  } else {
    0
  })
}

// The companies that report more than nothing, each listed once. A dormant company hides nobody.
spec fn employers(reports: [Report], members: [Int], measure: Measure) -> [Int] {
  decreases members.size
  claim every company: Size {
    result.count(each => each == company)
      == if company_sum(reports, members, measure, company) > 0 { 1 } else { 0 }
  }

  at = members.last() else return []
  earlier = employers(reports, members[..members.size - 1], measure)
  report = reports.get(at) else return earlier
  if report.figures.get(measure) == 0 or earlier.has(report.company) {
    earlier
  } else {
    earlier + [report.company]
  }
}

pub spec fn is_safe(reports: [Report], members: [Int], rules: Rules) -> Bool {
  every measure: Measure {
    employers(reports, members, measure).size >= rules.min_employers and every company: Size {
      100 * company_sum(reports, members, measure, company)
        <= rules.max_share * sum_of(reports, members, measure)
    }
  }
}

// The total of no reports is 0, which exposes nobody.
pub spec fn is_harmless(reports: [Report], members: [Int], rules: Rules) -> Bool {
  members.size == 0 or is_safe(reports, members, rules)
}

// All that the risk says is true of these reports, and it breaks a rule.
pub spec fn Risk.is_true_of(self, reports: [Report], members: [Int], rules: Rules) -> Bool {
  opaque
  match self {
    :too_few_employers(measure, count) =>
      count == employers(reports, members, measure).size and count < rules.min_employers
    :dominant_employer(measure, company, amount, total) => amount
        == company_sum(reports, members, measure, company)
      and total == sum_of(reports, members, measure)
      and 100 * amount > rules.max_share * total
  }
}

// How one measure is split between companies. `leader` has the `largest` amount.
type Shares {
  by_company: Map<Size, Amount> = Map(),
  total: Amount = 0,
  leader: Size = 0,
  largest: Amount = 0,
}
  claim every _, amount in @by_company { 0 < amount <= @largest }
  claim @largest == (@by_company.get(@leader) else 0)

spec fn Shares.describes(self, reports: [Report], members: [Int], measure: Measure) -> Bool {
  @total == sum_of(reports, members, measure)
    and @by_company.size == employers(reports, members, measure).size
    and every company: Size {
      (@by_company.get(company) else 0) == company_sum(reports, members, measure, company)
    }
}

fn Shares.add(
  edit self,
  reports: [Report],
  at: Size,
  measure: Measure,
  members: ProofOnly<List<Int>>,
) {
  proved require @describes(reports, members, measure)
  claim @describes(reports, members + [at], measure)

  company = reports[at].company
  amount = reports[at].figures.get(measure)
  prove (members + [at])[..members.size] == members
  if amount == 0 { return }
  edit share = @by_company.get_or_insert(company, 0)
  share += amount
  @total += amount
  if share > @largest {
    @largest = share
    @leader = company
  }
}

fn Rules.is_too_much(self, amount: i128, total: i128) -> Bool {
  100 * amount > i128(@max_share) * total
}

// The reports of a cell, or of several cells taken together, by company.
pub type Tally {
  jobs: Shares = Shares {},
  wages: Shares = Shares {},
  pub readonly members: ProofOnly<List<Int>> = proof_only([]),
}

pub spec fn Tally.is_right(self, reports: [Report]) -> Bool {
  opaque
  @jobs.describes(reports, @members, :jobs) and @wages.describes(reports, @members, :wages)
}

pub fn Tally.of(reports: [Report], members: [Size]) -> Tally {
  claim result.is_right(reports) and result.members == members

  var tally = Tally {}
  tally.add(reports, members)
  tally
}

pub fn Tally.add(edit self, reports: [Report], members: [Size]) {
  proved require @is_right(reports)
  claim @is_right(reports) and @members == old @members + members

  for at in members {
    @jobs.add(reports, at, :jobs, @members)
    @wages.add(reports, at, :wages, @members)
    @members = proof_only(@members + [at])
  }
}

fn Tally.shares(self, measure: Measure) -> read Shares {
  match measure {
    :jobs => @jobs
    :wages => @wages
  }
}

pub fn Tally.risk(self, reports: ProofOnly<List<Report>>, rules: Rules) -> Risk? {
  proved require @is_right(reports)
  claim (result is none) == is_safe(reports, @members, rules)
  claim if result is some(risk) { risk.is_true_of(reports, @members, rules) }

  for measure in Measure.all {
    count = @shares(measure).by_company.size
    if count < rules.min_employers { return :too_few_employers(measure, count) }
  }

  for measure in Measure.all {
    shares = @shares(measure)
    if rules.is_too_much(shares.largest, shares.total) {
      return :dominant_employer(measure, shares.leader, shares.largest, shares.total)
    }
  }

  none
}

// A company has too large an amount of this total.
pub data Dominance { measure: Measure, company: Size, amount: Amount, total: Amount }

// There may be several in one measure, if the limit on a share is below half.
pub fn Tally.dominances(self, rules: Rules) -> List<Dominance> {
  Measure.all.flat_map(measure => {
    total = @shares(measure).total
    @shares(measure).by_company.filter_map((company, amount) => {
      if rules.is_too_much(amount, total) {
        Dominance { measure, company, amount, total }
      } else {
        none
      }
    })
  })
}

// Whether the company would still be dominant with this cell added, counting its branches there.
pub fn Dominance.outlasts(self, reports: [Report], cell: Cell, rules: Rules) -> Bool {
  total = i128(@total) + cell.figures.get(@measure)
  if rules.is_too_much(@amount, total) { return true }  // This spares a look at the cell's reports.

  there = cell.members.sum(at => {
    if reports[at].company == @company { reports[at].figures.get(@measure) } else { 0 }
  })

  rules.is_too_much(i128(@amount) + there, total)
}

// Returns none if the total of these reports may be published.
pub fn risk_of(reports: [Report], members: [Size], rules: Rules) -> Risk? {
  claim (result is none) == is_safe(reports, members, rules)
  claim if result is some(risk) { risk.is_true_of(reports, members, rules) }

  // Whatever the thresholds are, a total that passes is never one company's own figure.
  claim if result is none {
    every measure: Measure, company: Size {
      company_sum(reports, members, measure, company) < sum_of(reports, members, measure)
    }
  } by {
    nobody_has_it_all(reports, members, rules)
  }

  Tally.of(reports, members).risk(proof_only(reports), rules)
}
