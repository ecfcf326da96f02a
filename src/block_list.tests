import random

// The items are kept in rising order, so that any index can be found by its item.
fn position_of(list: BlockList<Int>, plain: [Int], index: Int) -> Position {
  list.partition_point(item => index == plain.size or item < plain[index])
}

test "it holds what a plain list does, in blocks that are neither empty nor long" (seed: Int) {
  var rng = random.new(seed), plain = List<Int>(), list = BlockList<Int>([]), most_blocks = 0
  for _ in 0..300 {
    first = rng.below(plain.size + 1)
    after = min(first + rng.below(if rng.chance(0.05) { 200 } else { 3 }), plain.size)
    (start, end) = (position_of(list, plain, first), position_of(list, plain, after))
    expect list.between(start, end).map(item => copy item) == plain[first..after]
    expect list.get(start) == plain.get(first) and list.get_before(end) == plain.get(after - 1)

    (low, high) = (plain.get(first - 1) else 0, plain.get(after) else (1 << 60))
    count = min(rng.below(if rng.chance(0.1) { 200 } else { 4 }), high - low - 1)
    more = List.filled_by(count, i => low + (high - low) / (count + 1) * (i + 1))
    list.replace_range(start, end, more)
    plain.replace_range(first, after, more)
    expect list.list() == plain
    expect list.earlier.all(block => 0 < block.size <= max_block_size)
    expect list.last.size <= max_block_size
    most_blocks = max(most_blocks, list.earlier.size)
  }

  expect most_blocks > 3
}
