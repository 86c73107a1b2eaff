part of elimination

// The square of this is more than the prime.
const divisor_limit = 46_341

// This halves the range so that the prover can work it out without recursing deeply.
spec fn has_no_divisor_in(from: Int, count: Int) -> Bool {
  decreases count
  claim if result {
    every divisor in from..from + count { divisor > 0 and prime % divisor != 0 }
  }

  if count <= 1 { return count <= 0 or (from > 0 and prime % from != 0) }
  half = count / 2
  has_no_divisor_in(from, half) and has_no_divisor_in(from + half, count - half)
}

proof fn is_prime(divisor: Int) {
  require 2 <= divisor < prime
  claim prime % divisor != 0

  prove has_no_divisor_in(2, divisor_limit)

  if divisor >= divisor_limit and prime % divisor == 0 {
    other = prime / divisor
    prove prime % other == 0
  }
}

// This is Euclid's lemma.
pub proof fn cancels(factor: Int, number: Int) {
  require 0 < factor < prime, is_zero(factor * number)
  decreases factor
  claim is_zero(number)

  if factor > 1 {
    is_prime(factor)
    cancels(prime % factor, number)
  }
}
