// Lemmas about choosing the earliest edits from several authors' lists.
part of history

spec fn are_distinct(edits: [Edit]) -> Bool {
  every j in 0..edits.size {
    every i in 0..j { edits[i].stamp != edits[j].stamp }
  }
}

// Whether `known` is one of the edits, or else is later than `limit` of them.
spec fn is_in_or_after(known: Edit, edits: [Edit], limit: Int) -> Bool {
  edits.has(known) or edits.count(other => other.stamp < known.stamp) >= limit
}

proof fn first_are_earliest(edits: [Edit], first: Int, limit: Size, known: Edit) {
  require is_rising(edits) and 0 <= first <= edits.size
  claim if edits[first..].has(known) {
    is_in_or_after(known, edits[first..].first_items(limit), limit)
  }
}

proof fn joined(a: [Edit], b: [Edit], limit: Size) {
  claim every known: Edit {
    if is_in_or_after(known, a, limit) or is_in_or_after(known, b, limit) {
      is_in_or_after(known, a + b, limit)
    }
  }
}

proof fn earliest_are_first(edits: [Edit], limit: Size, known: Edit) {
  require is_rising(edits) and is_in_or_after(known, edits, limit)
  claim edits.first_items(limit).has(known)
    or (edits.size >= limit and every sent in edits.first_items(limit) { sent.stamp < known.stamp })
}
