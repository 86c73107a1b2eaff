part of elimination

// The square of this is more than the prime.
const divisor_limit = 46_341

// This halves the range so that the prover can work it out without recursing deeply.
spec fn has_no_divisor_in(from: Int, count: Int) -> Bool {
  decreases count
  claim if result {
    every divisor in from..from + count { divisor > 0 and prime % divisor != 0 }
  }

  if count <= 1 { return count <= 0 or (from > 0 and prime % from != 0) }
  half = count / 2
  has_no_divisor_in(from, half) and has_no_divisor_in(from + half, count - half)
}

proof fn is_prime(divisor: Int) {
  require 2 <= divisor < prime
  claim prime % divisor != 0

  prove has_no_divisor_in(2, divisor_limit)

  if divisor >= divisor_limit and prime % divisor == 0 {
    other = prime / divisor
    prove prime % other == 0
  }
}

// This is Euclid's lemma.
proof fn cancels(factor: Int, number: Int) {
  require 0 < factor < prime, is_zero(factor * number)
  decreases factor
  claim is_zero(number)

  if factor > 1 {
    is_prime(factor)
    cancels(prime % factor, number)
  }
}

// `after` is `before`, perhaps with one more term, at this index.
spec fn is_step(before: [Term], after: [Term], index: Int) -> Bool {
  after == before
    or (after.size == before.size + 1
      and after[..before.size] == before
      and after[before.size].index == index)
}

spec fn added_factor(before: [Term], after: [Term]) -> Int { after.get(before.size)?.factor else 0 }

proof fn weight_of_step(before: [Term], after: [Term], index: Int, weights: Weights) {
  require is_step(before, after, index)
  claim weights.of(after) == weights.of(before) + added_factor(before, after) * weights.at(index)
}

proof fn one_more_term(
  sum: [Term],
  next_sum: [Term],
  a: [Term],
  next_a: [Term],
  a_times: Int,
  b: [Term],
  next_b: [Term],
  b_times: Int,
  index: Int,
) {
  require is_difference(sum, a, a_times, b, b_times)
  require is_step(sum, next_sum, index), is_step(a, next_a, index), is_step(b, next_b, index)
  require is_zero(
    added_factor(sum, next_sum)
      - a_times * added_factor(a, next_a)
      + b_times * added_factor(b, next_b)
  )
  claim is_difference(next_sum, next_a, a_times, next_b, b_times)

  prove every weights: Weights {
    is_zero(weights.of(next_sum) - a_times * weights.of(next_a) + b_times * weights.of(next_b))
  } by {
    weight_of_step(sum, next_sum, index, weights)
    prove is_zero(weights.of(sum) - a_times * weights.of(a) + b_times * weights.of(b))
  }
}

// If a vector weighs nothing, one of its terms can't have all the weight.
proof fn no_term_is_alone(terms: [Term], positions: [Int], weights: Weights) {
  require is_vector(terms), is_zero(weights.of(terms))
  require positions.size == terms.size, every i, term in terms { positions[i] == term.index }
  claim weights.singles_out_none(positions)

  prove every i, position in positions {
    if every other in positions { other == position or weights.at(other) == 0 } {
      is_zero(weights.at(position))
    }
  } by {
    cancels(terms[i].factor, weights.at(position))
  }
}
