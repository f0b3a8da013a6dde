// Facts about any list, for the proofs of counting and of privacy.

pub proof fn filters_commute<T: Exact>(items: [T], f: fn(T) -> Bool, g: fn(T) -> Bool) {
  claim identical(items.filter(f).filter(g), items.filter(g).filter(f))
}

pub proof fn filters_combine<T: Exact>(
  items: [T],
  f: fn(T) -> Bool,
  g: fn(T) -> Bool,
  both: fn(T) -> Bool,
) {
  require every item in items { both(item) == (f(item) and g(item)) }
  claim identical(items.filter(f).filter(g), items.filter(both))
}

pub proof fn permutation_filter_map<T: Exact, U: Exact>(first: [T], second: [T], f: fn(T) -> U?) {
  require is_permutation(first, second)
  claim is_permutation(first.filter_map(f), second.filter_map(f))

  prove every mapped in first.filter_map(f) + second.filter_map(f) {
    first.filter_map(f).count_of(mapped) == second.filter_map(f).count_of(mapped)
  } by {
    count_after_filter_map(first, f, mapped)
    count_after_filter_map(second, f, mapped)
  }
}

proof fn count_after_filter_map<T: Exact, U: Exact>(items: [T], f: fn(T) -> U?, mapped: U) {
  claim items.filter_map(f).count_of(mapped)
    == items.count(item => identical(f(item), some(mapped)))
}
