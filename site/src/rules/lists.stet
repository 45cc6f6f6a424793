// Keeps the first of each item, in order.
pub fn without_repeats<T: Equal + Copy>(items: [T]) -> List<T> {
  claim every item in items { result.has(item) }
  claim every item in result { items.has(item) }
  claim result.is_empty() == items.is_empty()
  claim has_no_repeats(result)

  var found = List<T>()
  for item in items {
    if not found.has(item) { found.push(item) }
  }

  found
}

pub spec fn has_no_repeats<T: Equal>(items: [T]) -> Bool {
  every j, later in items {
    every i in 0..j { items[i] != later }
  }
}

expect without_repeats([3, 1, 3, 2, 1]) == [3, 1, 2]
