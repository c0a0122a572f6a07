// The comparisons that a caller can ask for.

// How the first record's value has to compare with the second's.
pub table Comparison | allows_less: Bool | allows_tie: Bool | allows_greater: Bool {
  equal              | false             | true             | false
  not_equal          | true              | false            | true
  less               | true              | false            | false
  at_most            | true              | true             | false
  greater            | false             | false            | true
  at_least           | false             | true             | true
}

// What a comparison means, in the language's own operators.
pub spec fn compares<K: Ordered + Exact>(a: K, comparison: Comparison, b: K) -> Bool {
  match comparison {
    :equal => a == b
    :not_equal => a != b
    :less => a < b
    :at_most => a <= b
    :greater => a > b
    :at_least => a >= b
  }
}
