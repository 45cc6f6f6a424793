// Keeps the first of each item, in order.
pub fn without_repeats<T: Equal + Copy>(items: [T]) -> List<T> {
  claim every item in items { result.has(item) }
  claim every item in result { items.has(item) }
  claim result.is_empty() == items.is_empty()

  var found = List<T>()
  for item in items {
    if not found.has(item) { found.push(item) }
  }

  found
}

expect without_repeats([3, 1, 3, 2, 1]) == [3, 1, 2]
