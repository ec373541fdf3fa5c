// Medians. An even number of values has two in the middle, so each caller says which it takes.

pub fn upper(values: [Int]) -> Int {
  require values.size > 0

  values.sorted()[values.size / 2]
}

// Items with the same key are ranked in the order that they're given.
pub fn lower_by<T: Copy>(items: [T], key: fn(T) -> Int) -> T {
  require items.size > 0

  items.sorted_by(item => key(item))[(items.size - 1) / 2]
}

// Each value counts for its own size, so half of the total is in values no greater than this one.
// Of two in the middle, it's the lower.
pub fn weighted(values: [Int]) -> Int {
  var left = values.sum() / 2
  for value in values.sorted() {
    if value >= left { return value }
    left -= value
  }

  panic("a median needs values")
}

expect upper([4, 1, 3, 2]) == 3 and upper([3, 1, 2]) == 2
expect lower_by([4, 1, 3, 2], value => value) == 2 and lower_by([3, 1, 2], value => value) == 2
expect weighted([1, 9, 1, 1]) == 9 and weighted([1, 3, 2]) == 2
