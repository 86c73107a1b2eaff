// Gaussian elimination on sparse equations. Each says that a list of terms adds up to 0.
//
// It works modulo a large prime, so nothing is rounded and nothing overflows. That only differs
// from working with fractions if a determinant is a multiple of the prime.
part proofs/elimination

pub const prime = 2_147_483_647

pub type Factor = Int where 0 <= it < prime

pub spec fn is_zero(number: Int) -> Bool { number % prime == 0 }

// The factor that gives 1 when it's multiplied by this one. For 0, it's 0.
pub fn inverse(factor: Factor) -> Factor {
  if factor == 1 or factor == prime - 1 { return factor }

  // By Fermat's little theorem, it's the factor to the power of the prime less 2.
  var result: Factor = 1, square = factor, power = prime - 2
  while power > 0 {
    if power % 2 == 1 { result = result * square % prime }
    square = square * square % prime
    power /= 2
  }

  result
}

// So many times the variable that has this index.
pub data Term { index: Size, factor: Factor }

pub fn Term.plus(index: Size) -> Term { Term { index, factor: 1 } }
pub fn Term.minus(index: Size) -> Term { Term { index, factor: prime - 1 } }

// Adds up terms, in a time that doesn't depend on how many it already has.
type Accumulator { factors: List<Factor?>, indexes: List<Size> = [] }

// Returns true if it's the first term with its index.
fn Accumulator.add(edit self, term: Term, times: Factor) -> Bool {
  before = @factors[term.index]
  @factors[term.index] = ((before else 0) + term.factor * times) % prime
  if before is none { @indexes.push(term.index) }
  before is none
}

// Returns the terms that haven't canceled out, and starts again.
fn Accumulator.finish(edit self) -> List<Term> {
  var terms = List<Term>()
  for index in @indexes {
    if @factors[index].take() is some(factor) and factor != 0 { terms.push(Term { index, factor }) }
  }

  @indexes.clear()
  terms
}

// The variable at `index` equals these terms. None of them was solved for before it was.
data Solution { index: Size, terms: List<Term> }

// Equations that have each been solved for one variable. The other variables are *free*.
pub type Equations {
  solutions: List<Solution> = [],
  solution_of: List<Size?>,  // for each variable, a position in `solutions`
  uses: List<Int>,  // for each variable, how many equations that are waiting to be solved have it
  accumulator: Accumulator,
}

pub fn Equations.new(variables: Size) -> Equations {
  Equations {
    solution_of: List.filled(variables, none),
    uses: List.filled(variables, 0),
    accumulator: Accumulator { factors: List.filled(variables, none) },
  }
}

pub fn Equations.count(self) -> Size { @solutions.size }

// This is quicker than making another, if there are many variables.
pub fn Equations.clear(edit self) {
  while @solutions.pop() is some(solution) { @solution_of[solution.index] = none }
}

// Returns what these terms come to, in free variables alone.
pub fn Equations.simplify(edit self, terms: [Term]) -> List<Term> {
  // The earliest solution goes first, so none is needed twice.
  var waiting = Heap<Size>(), next = terms, times: Factor = 1
  loop {
    for term in next {
      if @accumulator.add(term, times) and @solution_of[term.index] is some(at) {
        waiting.push(at, (a, b) => a < b)
      }
    }

    at = waiting.pop((a, b) => a < b) else return @accumulator.finish()
    times = @accumulator.factors[@solutions[at].index].take() else panic("it was added with a term")
    next = if times == 0 { [] } else { @solutions[at].terms }
  }
}

// Solves an equation that has just been simplified, for one of its terms.
pub fn Equations.solve(edit self, take terms: List<Term>, chosen: Term) {
  scale = prime - inverse(chosen.factor)
  terms.retain(term => term.index != chosen.index)
  for edit term in terms { term.factor = term.factor * scale % prime }
  @solution_of[chosen.index] = @solutions.size
  @solutions.push(Solution { index: chosen.index, terms })
}

// Solves the equations for the variables that `is_wanted` picks. Returns the equations that stay
// unsolved, since none of those is left in them.
//
// A solution is copied into each equation that has its variable, which makes that one longer. So
// the shortest are solved first, each for the variable that the fewest others have.
pub fn Equations.solve_all(
  edit self,
  take waiting: List<List<Term>>,
  is_wanted: fn(Size) -> Bool,
) -> List<List<Term>> {
  for terms in waiting { @count_uses(terms, 1) }

  var unsolved = List<List<Term>>(), longest = 1
  while not waiting.is_empty() {
    for equation in replace(edit waiting, []) {
      @count_uses(equation, -1)
      terms = @simplify(equation)
      wanted = terms.filter(term => is_wanted(term.index))
      if wanted.size > longest {
        @count_uses(terms, 1)
        waiting.push(terms)
      } else if wanted.min_by(term => @uses[term.index]) is some(chosen) {
        @solve(terms, chosen)
      } else if not terms.is_empty() {
        unsolved.push(terms)
      }
    }

    longest += 1 + longest / 4
  }

  unsolved
}

fn Equations.count_uses(edit self, terms: [Term], step: Int) {
  for term in terms { @uses[term.index] += step }
}

// Takes a value for each free variable, and works out the others'.
pub fn Equations.fill_in(self, edit values: [Factor]) {
  for solution in reverse @solutions {
    values[solution.index] =
      solution.terms.sum(term => term.factor * values[term.index] % prime) % prime
  }
}

// The same, where each value is itself a list of terms, in this many other variables.
pub fn Equations.fill_in_terms(self, edit values: [List<Term>], variables: Size) {
  var accumulator = Accumulator { factors: List.filled(variables, none) }
  for solution in reverse @solutions {
    for term in solution.terms {
      for inner in values[term.index] { _ = accumulator.add(inner, term.factor) }
    }

    values[solution.index] = accumulator.finish()
  }
}
