test "the edges of a cycle cancel out, and one that hangs from it isn't among them" {
  var basis = Basis.new()
  expect basis.add(0, [Term.plus(0), Term.minus(1)]).is_empty()
  expect basis.add(1, [Term.plus(1), Term.minus(2)]).is_empty()
  expect basis.add(2, [Term.plus(2), Term.minus(3)]).is_empty()
  expect indexes(basis.add(3, [Term.minus(0), Term.plus(2)])) == [0, 1, 3]
}

test "signs count, and so do factors other than 1" {
  var basis = Basis.new()
  expect basis.add(0, [Term.plus(0), Term.plus(1)]).is_empty()
  expect basis.add(1, [Term.plus(1), Term.plus(2)]).is_empty()
  expect basis.add(2, [Term.plus(0), Term.plus(2)]).is_empty()
  expect indexes(basis.add(3, [Term.plus(2)])) == [0, 1, 2, 3]
}

test "an empty vector cancels by itself" {
  var basis = Basis.new()
  expect indexes(basis.add(7, [])) == [7]
}

test "trying a vector out doesn't add it" {
  var basis = Basis.new()
  expect basis.add(0, [Term.plus(0), Term.minus(1)]).is_empty()
  expect basis.try_out(1, [Term.plus(1)]).is_empty() and basis.first_indexes() == [0]
  expect basis.try_out(2, [Term.minus(0), Term.plus(1)]) == [Term.plus(0), Term.plus(2)]
}

test "vectors are orthogonal if their shared terms cancel out" {
  both: List<Term> = [Term.plus(1), Term.plus(3)]
  expect are_orthogonal(both, [Term.plus(0), Term.plus(1), Term.minus(3)])
  expect are_orthogonal(both, [Term.plus(2)])
  expect not are_orthogonal(both, [Term.plus(1), Term.minus(2)])
}
