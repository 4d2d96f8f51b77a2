// Facts about lists that the proofs here need, and that have nothing to do with clubs.

// Counting among some of the items is the same as counting those that pass both tests.
pub proof fn count_among<T: Exact>(
  items: [T],
  is_chosen: fn(T) -> Bool,
  is_counted: fn(T) -> Bool,
  is_both: fn(T) -> Bool,
) {
  require every item in items { is_both(item) == (is_chosen(item) and is_counted(item)) }
  claim items.filter(is_chosen).count(is_counted) == items.count(is_both)

  if items.size > 0 {
    count_among(items[..items.size - 1], is_chosen, is_counted, is_both)
  }
}
