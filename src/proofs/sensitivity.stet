part of sensitivity

proof fn has_no_fewer_employers(reports: [Report], less: [Int], more: [Int], measure: Measure) {
  require every company: Size {
    company_sum(reports, less, measure, company) <= company_sum(reports, more, measure, company)
  }

  claim employers(reports, less, measure).size <= employers(reports, more, measure).size

  employers_are_distinct(reports, less, measure)
  pigeonhole(employers(reports, less, measure), each => each, employers(reports, more, measure))
}

proof fn employers_are_distinct(reports: [Report], members: [Int], measure: Measure) {
  claim employers(reports, members, measure).all_distinct(each => each)
  claim every company in employers(reports, members, measure) { 0 <= company <= Size.largest() }

  if members.size > 0 {
    employers_are_distinct(reports, members[..members.size - 1], measure)
  }
}

// Harmless groups of reports are still harmless when they're taken together.
pub proof fn harmless_together(reports: [Report], a: [Int], b: [Int], both: [Int], rules: Rules) {
  require is_harmless(reports, a, rules), is_harmless(reports, b, rules)
  require is_permutation(both, a + b)
  claim is_harmless(reports, both, rules)

  permutation_size(both, a + b)
  prove every measure: Measure {
    sum_of(reports, both, measure) == sum_of(reports, a, measure) + sum_of(reports, b, measure)
  }

  prove every measure: Measure, company: Size {
    company_sum(reports, both, measure, company)
      == company_sum(reports, a, measure, company) + company_sum(reports, b, measure, company)
  }

  prove every measure: Measure {
    employers(reports, both, measure).size >= employers(reports, a, measure).size
      and employers(reports, both, measure).size >= employers(reports, b, measure).size
  } by {
    has_no_fewer_employers(reports, a, both, measure)
    has_no_fewer_employers(reports, b, both, measure)
  }
}

proof fn nobody_has_it_all(reports: [Report], members: [Int], rules: Rules) {
  require is_safe(reports, members, rules)
  claim every measure: Measure, company: Size {
    company_sum(reports, members, measure, company) < sum_of(reports, members, measure)
  } by {
    employers_are_distinct(reports, members, measure)
    first = employers(reports, members, measure)[0]
    prove company_sum(reports, members, measure, first) > 0
  }
}

pub proof fn true_in_any_order(risk: Risk, reports: [Report], a: [Int], b: [Int], rules: Rules) {
  require risk.is_true_of(reports, a, rules), is_permutation(b, a)
  claim risk.is_true_of(reports, b, rules)

  prove every measure: Measure {
    employers(reports, a, measure).size == employers(reports, b, measure).size
  } by {
    has_no_fewer_employers(reports, a, b, measure)
    has_no_fewer_employers(reports, b, a, measure)
  }
}
