// Lemmas for counting pairs. None of this is built.
import ./lists { are_distinct, are_within, is_in, place }

internal spec fn upto(size: Int) -> [Int] { range_list(0, size) }

internal proof fn one_term(size: Int, at: Int, term: fn(Int) -> Int) {
  require every other in 0..size { other == at or term(other) == 0 }
  claim upto(size).sum(term) == if 0 <= at < size { term(at) } else { 0 }
}

// A sum over a list's positions is the sum over all numbers, if those that it lacks add nothing.
internal proof fn sum_by_place(
  numbers: [Int],
  size: Int,
  by_place: fn(Int) -> Int,
  by_number: fn(Int) -> Int,
) {
  require are_distinct(numbers), are_within(numbers, 0, size)
  require every number in 0..size {
    by_number(number) == if is_in(numbers, number) { by_place(place(numbers, number)) } else { 0 }
  }

  claim upto(numbers.size).sum(by_place) == upto(size).sum(by_number)

  spec terms = upto(numbers.size).map(by_place)
  first_places(numbers, size, terms, numbers.size)
  prove upto(numbers.size).sum(by_place) == terms[..numbers.size].sum()
}

spec fn term_of(numbers: [Int], terms: [Int], count: Int, number: Int) -> Int {
  at = place(numbers, number)
  if 0 <= at < count { lists.item(terms, at) } else { 0 }
}

proof fn first_places(numbers: [Int], size: Int, terms: [Int], count: Int) {
  require are_distinct(numbers),
    are_within(numbers, 0, size),
    terms.size == numbers.size,
    0 <= count <= terms.size
  claim terms[..count].sum() == upto(size).sum(number => term_of(numbers, terms, count, number))

  if count > 0 {
    first_places(numbers, size, terms, count - 1)
    sum_differs_at(
      upto(size),
      numbers[count - 1],
      number => term_of(numbers, terms, count, number),
      number => term_of(numbers, terms, count - 1, number),
    )
  }
}

// Each pair is counted once for its first, and once for its second.
internal proof fn degrees_count_twice(
  size: Int,
  times: fn(Int, Int) -> Int,
  as_first: fn(Int) -> Int,
  degree: fn(Int) -> Int,
) {
  require every a in 0..size { as_first(a) == upto(size).sum(b => times(a, b)) }
  require every a in 0..size { degree(a) == upto(size).sum(b => times(a, b) + times(b, a)) }
  claim upto(size).sum(degree) == 2 * upto(size).sum(as_first)

  sum_by_rows_or_columns(upto(size), upto(size), times, as_first, a => degree(a) - as_first(a))
}

internal proof fn sum_splits(
  size: Int,
  part: fn(Int) -> Int,
  rest: fn(Int) -> Int,
  whole: fn(Int) -> Int,
) {
  require every at in 0..size { whole(at) == part(at) + rest(at) }
  claim upto(size).sum(whole) == upto(size).sum(part) + upto(size).sum(rest)
}

internal proof fn same_terms(size: Int, term: Int, is_counted: fn(Int) -> Bool) {
  claim upto(size).sum(at => if is_counted(at) { term } else { 0 })
    == term * upto(size).count(is_counted)
}
