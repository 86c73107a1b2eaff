// Gaussian elimination on sparse vectors, which finds the sets of them that cancel out.
//
// It works modulo a large prime, so nothing is rounded and nothing overflows. That only differs
// from working with fractions if a determinant is a multiple of the prime, and those of a table's
// sums are tiny.
part proofs/elimination

const prime = 2_147_483_647

type Factor = Int where 0 <= it < prime

pub data Term { index: Size, factor: Factor }

pub fn Term.plus(index: Size) -> Term { Term { index, factor: 1 } }
pub fn Term.minus(index: Size) -> Term { Term { index, factor: prime - 1 } }

pub fn indexes(terms: [Term]) -> List<Size> { terms.map(term => term.index) }

pub spec fn is_zero(number: Int) -> Bool { number % prime == 0 }

// Claims describe vectors by what they weigh, for every choice of a weight for each position.
pub spec data Weights { values: List<Int> }

pub spec fn Weights.at(self, position: Int) -> Int { @values.get(position) else 0 }

pub spec fn Weights.of(self, terms: [Term]) -> Int {
  terms.sum(term => term.factor * @at(term.index))
}

spec fn is_vector(terms: [Term]) -> Bool {
  every i in 0..terms.size {
    terms[i].factor != 0 and every j in 0..i { terms[j].index < terms[i].index }
  }
}

// None of these positions is the only one that has any weight.
pub spec fn Weights.singles_out_none(self, positions: [Int]) -> Bool {
  every position in positions {
    is_zero(@at(position)) or any other in positions { other != position and @at(other) != 0 }
  }
}

spec fn is_difference(sum: [Term], a: [Term], a_times: Int, b: [Term], b_times: Int) -> Bool {
  opaque
  every weights: Weights {
    is_zero(weights.of(sum) - a_times * weights.of(a) + b_times * weights.of(b))
  }
}

// Returns `a * a_times - b * b_times`. A vector's terms are in order of index, and none is 0.
fn combine(a: [Term], a_times: Factor, b: [Term], b_times: Factor) -> List<Term> {
  claim if is_vector(a) and is_vector(b) { is_vector(result) }
  claim is_difference(result, a, a_times, b, b_times)

  var sum = List<Term>(), i = 0, j = 0
  sum.reserve(a.size + b.size)
  while i < a.size or j < b.size {
    // The sum is right for the terms that have been used.
    invariant is_difference(sum, a[..i], a_times, b[..j], b_times)
    invariant if is_vector(a) and is_vector(b) {
      is_vector(sum) and every term in sum {
        (i == a.size or term.index < a[i].index) and (j == b.size or term.index < b[j].index)
      }
    }

    spec (sum_before, i_before, j_before) = (sum, i, j)
    index = if j == b.size {
      a[i].index
    } else if i == a.size {
      b[j].index
    } else {
      min(a[i].index, b[j].index)
    }

    var value = 0
    if i < a.size and a[i].index == index {
      value += a[i].factor * a_times
      i += 1
    }

    if j < b.size and b[j].index == index {
      value -= b[j].factor * b_times
      j += 1
    }

    factor = value.floor_mod(prime)
    if factor != 0 { sum.push(Term { index, factor }) }
    proof one_more_term(
      sum_before,
      sum,
      a[..i_before],
      a[..i],
      a_times,
      b[..j_before],
      b[..j],
      b_times,
      index,
    )
  }

  sum
}

// Whether the products of two vectors' terms add up to 0.
pub fn are_orthogonal(a: [Term], b: [Term]) -> Bool {
  var sum = 0
  for term in a {
    other = b.get(b.partition_point(each => each.index < term.index)) else break
    if other.index == term.index { sum = (sum + term.factor * other.factor) % prime }
  }

  sum == 0
}

// A combination of the vectors that were added. `sources` says how much of each is in it, by id.
data Combination { terms: List<Term>, sources: List<Term> }

// Each combination is filed under the index of its first term.
pub type Basis { by_first_index: Map<Size, Combination> }
  claim every _, known in @by_first_index { is_vector(known.sources) }

spec fn Combination.agrees(self, by_index: Weights, by_id: Weights) -> Bool {
  opaque
  is_zero(by_index.of(@terms) - by_id.of(@sources))
}

// This holds as long as each id that's added weighs the same as its vector.
pub spec fn Basis.agrees(self, by_index: Weights, by_id: Weights) -> Bool {
  every _, known in @by_first_index { known.agrees(by_index, by_id) }
}

pub fn Basis.new() -> Basis {
  claim every by_index: Weights, by_id: Weights { result.agrees(by_index, by_id) }

  Basis { by_first_index: Map() }
}

// Takes earlier vectors away from this one, for as long as one can remove its first term.
fn Basis.reduce(self, id: Size, take terms: List<Term>) -> Combination {
  claim is_vector(result.sources)
  claim every by_index: Weights, by_id: Weights {
    if @agrees(by_index, by_id) and is_zero(by_index.of(old terms) - by_id.at(id)) {
      result.agrees(by_index, by_id)
    }
  }

  var left = Combination { terms, sources: [Term.plus(id)] }
  while left.terms.first() is some(first) {
    invariant every by_index: Weights, by_id: Weights {
      if @agrees(by_index, by_id) and is_zero(by_index.of(old terms) - by_id.at(id)) {
        left.agrees(by_index, by_id)
      }
    }

    known = @by_first_index.get(first.index) else break
    scale = known.terms[0].factor
    left = Combination {
      terms: combine(left.terms, scale, known.terms, first.factor),
      sources: combine(left.sources, scale, known.sources, first.factor),
    }
  }

  left
}

// Adds a vector. If it can be made from earlier ones, this returns how much of them and of it
// cancel out, by id, and every one of them is needed for that. Otherwise it returns no terms.
pub fn Basis.add(edit self, id: Size, take terms: List<Term>) -> List<Term> {
  claim every by_index: Weights, by_id: Weights {
    if (old self).agrees(by_index, by_id) and is_zero(by_index.of(old terms) - by_id.at(id)) {
      @agrees(by_index, by_id) and by_id.singles_out_none(indexes(result))
    }
  }

  left = @reduce(id, terms)
  if left.terms.first() is some(first) {
    @by_first_index[first.index] = left
    return []
  }

  spec ids = indexes(left.sources)
  prove every by_index: Weights, by_id: Weights {
    if left.agrees(by_index, by_id) { by_id.singles_out_none(ids) }
  } by {
    no_term_is_alone(left.sources, ids, by_id)
  }

  left.sources
}

// Returns what `add` would, without adding the vector.
pub fn Basis.try_out(self, id: Size, take terms: List<Term>) -> List<Term> {
  left = @reduce(id, terms)
  if left.terms.is_empty() { left.sources } else { [] }
}

// A vector can only be made from the basis if its first term has one of these indexes.
pub fn Basis.first_indexes(self) -> List<Size> { @by_first_index.keys() }
