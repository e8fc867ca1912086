// The choice that's made of the firm wolves, and again of the extra strays.

// Takes the items in order, and keeps each one that's apart from all of those kept before it.
pub fn keep_apart<T: Copy + Equal>(items: [T], are_apart: pure fn(T, T) -> Bool) -> List<T> {
  claim every item in result { items.has(item) }
  claim every item in items {
    result.has(item) or any other in result { not are_apart(item, other) }
  }

  claim every i, later in result {
    every j, earlier in result {
      if j < i { are_apart(later, earlier) }
    }
  }

  var kept = List<T>()
  for item in items {
    if kept.all(earlier => are_apart(item, earlier)) { kept.push(item) }
  }

  kept
}
