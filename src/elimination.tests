import random

fn in_order(terms: [Term]) -> List<Term> { terms.sorted_by(term => term.index) }

fn same(a: Size, b: Size) -> List<Term> { [Term.plus(a), Term.minus(b)] }

test "a factor times its inverse is 1" (factor: Factor) {
  expect factor * inverse(factor) % prime == Int(factor != 0)
}

test "the last edge of a cycle follows from the others, and one that hangs from it doesn't" {
  var equations = Equations(4)
  expect equations.solve_all([same(0, 1), same(1, 2)], _ => true).is_empty()
  expect equations.simplify(same(2, 0)).is_empty()
  expect not equations.simplify(same(2, 3)).is_empty()
}

test "signs count, and so do factors other than 1" {
  var equations = Equations(3)
  opposite: List<List<Term>> = [
    [Term.plus(0), Term.plus(1)],
    [Term.plus(1), Term.plus(2)],
    [Term.plus(0), Term.plus(2)],
  ]
  expect equations.solve_all(opposite, _ => true).is_empty() and equations.count() == 3
  expect equations.simplify([Term.plus(2)]).is_empty()
}

test "what stays unsolved has none of the variables that were wanted" {
  var equations = Equations(3)
  unsolved = equations.solve_all([same(1, 0), same(0, 2), []], index => index == 0)
  expect unsolved.map(terms => in_order(terms)) == [same(1, 2)]
}

test "simplifying adds no equation, and clearing forgets them all" {
  var equations = Equations(3)
  equations.solve(same(0, 1), Term.plus(0))
  expect in_order(equations.simplify(same(0, 2))) == same(1, 2) and equations.count() == 1
  equations.clear()
  expect in_order(equations.simplify(same(0, 2))) == same(0, 2)
}

fn value_of(terms: [Term], values: [Factor]) -> Int {
  terms.sum(term => term.factor * values[term.index] % prime) % prime
}

fn random_terms(edit rng: random.Rng) -> List<Term> {
  List.filled_by(rng.below(6), _ => Term { index: rng.below(12), factor: 1 + rng.below(prime - 1) })
}

test "the values that are filled in meet every equation" (seed: u32) {
  var rng = random.new(seed), equations = Equations(12)
  given = List.filled_by(rng.below(14), _ => random_terms(edit rng))
  expect equations.solve_all(given, _ => true).is_empty()

  free = List.filled_by(12, _ => Factor(rng.below(prime)))
  var values = copy free, as_terms = List.filled_by(12, index => List.filled(1, Term.plus(index)))
  equations.fill_in(edit values)
  equations.fill_in_terms(edit as_terms, 12)
  expect given.all(terms => value_of(terms, values) == 0)
  expect as_terms.map(terms => value_of(terms, free)) == values

  other = random_terms(edit rng)
  expect value_of(equations.simplify(other), free) == value_of(other, values)
}
