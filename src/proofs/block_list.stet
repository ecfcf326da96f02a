// Lemmas about where a block's items are among all of them.
part of block_list

// The items of the blocks that come before this one, and of those that come after it.
spec fn BlockList.before<T>(self, number: Int) -> [T] { joined(@earlier[..number]) }

spec fn BlockList.after<T>(self, number: Int) -> [T] { after_block(@earlier, @last, number) }

spec fn after_block<T: Exact>(earlier: [List<T>], last: [T], number: Int) -> [T] {
  if 0 <= number < earlier.size { joined(earlier[number + 1..]) + last } else { [] }
}

proof fn around_block<T: Exact>(earlier: [List<T>], last: [T], number: Int) {
  require 0 <= number <= earlier.size

  spec block = if number == earlier.size { last } else { earlier[number][..] }
  spec rest = block + after_block(earlier, last, number)
  claim identical(joined(earlier) + last, joined(earlier[..number]) + rest)
  claim identical(joined(earlier[number..]) + last, rest)
  claim if number < earlier.size {
    identical(joined(earlier[..number + 1]), joined(earlier[..number]) + block)
  }
}

proof fn cut_at<T>(list: BlockList<T>, at: Position) {
  claim if list.index(at) is some(index) {
    identical(list.items[..index], list.before(at.block) + list.block(at.block)[..at.offset])
      and identical(list.items[index..], list.block(at.block)[at.offset..] + list.after(at.block))
  }
}

proof fn earlier_block_has_lower_index<T>(list: BlockList<T>, a: Position, b: Position) {
  claim if list.index(a) is some(low) and list.index(b) is some(high) and a.block < b.block {
    low < high
  }
}
