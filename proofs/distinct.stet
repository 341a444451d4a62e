// Lemmas about lists in which no two items have the same key.

pub proof fn pieces<T: Exact, U: Exact, K: Equal + Exact>(
  xs: [T],
  piece: fn(T) -> [U],
  key: fn(U) -> K,
) {
  require every x in xs { piece(x).all_distinct(key) }
  claim xs.flat_map(piece).all_distinct(key) == every later in 0..xs.size {
    every earlier in 0..later { are_disjoint(piece(xs[earlier]), piece(xs[later]), key) }
  }

  if xs.size > 0 {
    rest = xs[..xs.size - 1]
    pieces(rest, piece, key)
    prove identical(xs.flat_map(piece), rest.flat_map(piece) + piece(xs[xs.size - 1]))
    joined(rest.flat_map(piece), piece(xs[xs.size - 1]), key)
  }
}

pub proof fn joined<U: Exact, K: Equal + Exact>(a: [U], b: [U], key: fn(U) -> K) {
  claim (a + b).all_distinct(key)
    == (a.all_distinct(key) and b.all_distinct(key) and are_disjoint(a, b, key))
}

pub spec fn are_disjoint<U: Exact, K: Equal + Exact>(a: [U], b: [U], key: fn(U) -> K) -> Bool {
  every x in a {
    every y in b { key(x) != key(y) }
  }
}
