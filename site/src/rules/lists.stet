// Facts about lists that the proofs here need, and that have nothing to do with clubs.

// It makes no difference which of two filters comes first.
pub proof fn filters_commute<T: Exact>(items: [T], one: fn(T) -> Bool, other: fn(T) -> Bool) {
  claim identical(items.filter(one).filter(other), items.filter(other).filter(one))

  if items.size > 0 { filters_commute(items[..items.size - 1], one, other) }
}

// Two filters in turn are one filter that asks both questions.
pub proof fn filters_combine<T: Exact>(
  items: [T],
  one: fn(T) -> Bool,
  other: fn(T) -> Bool,
  both: fn(T) -> Bool,
) {
  require every item in items { both(item) == (one(item) and other(item)) }
  claim identical(items.filter(one).filter(other), items.filter(both))

  if items.size > 0 { filters_combine(items[..items.size - 1], one, other, both) }
}

// A list with nothing twice can't have more of a kind than a list that has all of those.
pub proof fn count_within<T: Exact>(some_of: [T], all_of: [T], is_counted: fn(T) -> Bool) {
  require some_of.all_distinct(it => it)
  require every item in some_of {
    if is_counted(item) { all_of.has(item) }
  }

  claim some_of.count(is_counted) <= all_of.count(is_counted)

  pigeonhole(some_of.filter(is_counted), it => it, all_of.filter(is_counted))
}

// Dropping items never adds to a count, and takes from it if one of them was counted.
pub proof fn count_after_dropping<T: Exact>(
  items: [T],
  is_kept: fn(T) -> Bool,
  is_counted: fn(T) -> Bool,
) {
  spec left = items.filter(is_kept).count(is_counted)
  claim left <= items.count(is_counted)
  claim if items.any(it => is_counted(it) and not is_kept(it)) { left < items.count(is_counted) }

  if items.size > 0 {
    count_after_dropping(items[..items.size - 1], is_kept, is_counted)
  }
}

// Sorting the items into two heaps leaves their total as it was.
pub proof fn sum_of_two_heaps<T: Exact>(
  items: [T],
  is_in_one: fn(T) -> Bool,
  is_in_other: fn(T) -> Bool,
  weight: fn(T) -> Int,
) {
  require every item in items { is_in_one(item) != is_in_other(item) }
  claim items.sum(weight)
    == items.filter(is_in_one).sum(weight) + items.filter(is_in_other).sum(weight)

  if items.size > 0 {
    sum_of_two_heaps(items[..items.size - 1], is_in_one, is_in_other, weight)
  }
}

// Items whose keys all differ still do when some are dropped.
pub proof fn filter_keeps_apart<T: Exact>(
  items: [T],
  is_kept: fn(T) -> Bool,
  key_of: fn(T) -> Int,
) {
  require items.all_distinct(key_of)
  claim items.filter(is_kept).all_distinct(key_of)

  if items.size > 0 { filter_keeps_apart(items[..items.size - 1], is_kept, key_of) }
}
