// Gaussian elimination on sparse vectors, which finds the sets of them that cancel out.
//
// It works modulo a large prime, so nothing is rounded and nothing overflows. That only differs
// from working with fractions if a determinant is a multiple of the prime, and those of a table's
// sums are tiny.

const prime = 2_147_483_647

type Factor = Int where 0 <= it < prime

pub data Term { index: Size, factor: Factor }

pub fn Term.plus(index: Size) -> Term { Term { index, factor: 1 } }
pub fn Term.minus(index: Size) -> Term { Term { index, factor: prime - 1 } }

// Returns `a * a_times - b * b_times`. A vector's terms are in order of index, and none is 0.
fn combine(a: [Term], a_times: Factor, b: [Term], b_times: Factor) -> List<Term> {
  var sum = List<Term>(), i = 0, j = 0
  sum.reserve(a.size + b.size)
  while i < a.size or j < b.size {
    index = if j == b.size {
      a[i].index
    } else if i == a.size {
      b[j].index
    } else {
      min(a[i].index, b[j].index)
    }

    var value = 0
    if i < a.size and a[i].index == index {
      value += a[i].factor * a_times
      i += 1
    }

    if j < b.size and b[j].index == index {
      value -= b[j].factor * b_times
      j += 1
    }

    factor = value.floor_mod(prime)
    if factor != 0 { sum.push(Term { index, factor }) }
  }

  sum
}

// A combination of the vectors that were added. `sources` says how much of each is in it, by id.
data Combination { terms: List<Term>, sources: List<Term> }

// Each combination is filed under the index of its first term.
pub type Basis { by_first_index: List<Combination?> }

pub fn Basis.new(dimensions: Size) -> Basis {
  Basis { by_first_index: List.filled(dimensions, none) }
}

// Adds a vector. If it can be made from earlier ones, this returns their ids and its own, and every
// one of them is needed for that. Otherwise it returns no ids.
pub fn Basis.add(edit self, id: Size, take terms: List<Term>) -> List<Size> {
  var left = Combination { terms, sources: [Term.plus(id)] }
  while left.terms.first() is some(first) {
    known = @by_first_index[first.index] else {
      @by_first_index[first.index] = left
      return []
    }

    scale = known.terms[0].factor
    left = Combination {
      terms: combine(left.terms, scale, known.terms, first.factor),
      sources: combine(left.sources, scale, known.sources, first.factor),
    }
  }

  left.sources.map(source => source.index)
}
