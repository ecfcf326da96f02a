// A list that's quick to change in the middle, however long it is. Its items are kept in short
// blocks, so a change moves only those that share a block with it.
part proofs/block_list

const max_block_size = 64

// The last block is kept apart, so that a short list costs no more than a plain one.
pub type BlockList<T> {
  earlier: List<List<T>> = [],
  last: List<T>,
  pub readonly items: ProofOnly<List<T>>,
}
  claim identical(@items, joined(@earlier) + @last)
  claim every block in @earlier { block.size > 0 }

// Where an item is, or the list's end. It's good until the list is changed.
pub type Position { block: Int, offset: Int }

spec fn joined<T: Exact>(blocks: [List<T>]) -> [T] { blocks.flat_map(block => block) }

// The position's index in `items`, or none if the list has no such position.
pub spec fn BlockList.index<T>(self, at: Position) -> Int? {
  claim if result is some(index) { 0 <= index <= @items.size }

  if at.block == @earlier.size and 0 <= at.offset <= @last.size
      or 0 <= at.block < @earlier.size and 0 <= at.offset < @earlier[at.block].size {
    joined(@earlier[..at.block]).size + at.offset
  } else {
    none
  }
}

pub fn BlockList.new<T>(take items: List<T>) -> BlockList<T> {
  claim identical(result.items, old items)

  BlockList { items: proof_only(items), last: items }
}

fn BlockList.block<T>(self, number: Int) -> edit List<T> {
  if number == @earlier.size { @last } else { @earlier[number] }
}

pub fn BlockList.list<T: Copy>(self) -> List<T> {
  claim identical(result, @items)

  @earlier.flatten() + @last
}

// The position of the first item that isn't `is_before`. All those that are have to come first.
pub fn BlockList.partition_point<T>(self, is_before: fn(T) -> Bool) -> Position {
  claim @index(result) is some(index)
    and (index == 0 or is_before(@items[index - 1]))
    and (index == @items.size or not is_before(@items[index]))

  block = @earlier.partition_point(items => is_before(items[items.size - 1]))
  Position { block, offset: @block(block).partition_point(is_before) }
}

pub fn BlockList.get<T>(self, at: Position) -> read T? {
  proved require @index(at) is not none
  claim @index(at) is some(index) and identical(result, @items.get(index))

  @block(at.block).get(at.offset)
}

pub fn BlockList.get_before<T>(self, at: Position) -> read T? {
  proved require @index(at) is not none
  claim @index(at) is some(index) and identical(result, @items.get(index - 1))

  if at.offset > 0 {
    @block(at.block)[at.offset - 1]
  } else {
    (try @earlier.get(at.block - 1)).last()
  }
}

// The items from `start` up to `end`.
pub fn BlockList.between<T>(self, start: Position, end: Position) -> List<read T> {
  proved require @index(start) is some(first) and @index(end) is some(after) and first <= after
  claim @index(start) is some(first)
    and @index(end) is some(after)
    and identical(result, @items[first..after])

  spec from = @before(start.block).size + start.offset
  proof earlier_block_has_lower_index(self, end, start)
  var found = List<read T>(), offset = start.offset
  for number in start.block..end.block {
    invariant identical(found, @items[from..@before(number).size + offset])

    add_all(edit found, @earlier[number][offset..])
    offset = 0
  }

  add_all(edit found, @block(end.block)[offset..end.offset])
  found
}

fn add_all<T>(edit found: List<read T>, items: [T]) {
  from items
  claim identical(found, old found + items)

  for item in items { found.push(item) }
}

// Puts `more` in place of the items from `start` up to `end`.
pub fn BlockList.replace_range<T>(edit self, start: Position, end: Position, take more: List<T>) {
  proved require @index(start) is some(first) and @index(end) is some(after) and first <= after
  claim (old self).index(start) is some(first)
    and (old self).index(end) is some(after)
    and identical(@items, (old @items)[..first] + old more + (old @items)[after..])

  spec was = self
  proof earlier_block_has_lower_index(self, end, start)
  proof cut_at(self, start)
  proof cut_at(self, end)
  number = start.block
  if number == end.block {
    @block(number).replace_range(start.offset, end.offset, more)
  } else {
    @block(end.block).remove_range(0, end.offset)
    @earlier.remove_range(number + 1, end.block)
    @earlier[number].truncate(start.offset)
    @earlier[number].append(more)
    proof around_block(@earlier, @last, number + 1)
    prove identical(after_block(@earlier, @last, number + 1), was.after(end.block))
  }

  proof around_block(@earlier, @last, number)
  @items = proof_only(joined(@earlier) + @last)
  if number < @earlier.size and @earlier[number].is_empty() { _ = @earlier.remove(number) }
  @shorten(number)
}

// Cuts a block into several if it has grown too long.
fn BlockList.shorten<T>(edit self, number: Int) {
  proved require 0 <= number <= @earlier.size
  claim identical(@items, old @items)

  if @block(number).size <= max_block_size { return }
  spec was = self
  proof around_block(@earlier, @last, number)
  cut = cut_front(edit @block(number))
  spec moved = number + cut.size
  @earlier.replace_range(number, number, cut)
  proof around_block(@earlier, @last, moved)
  prove identical(after_block(@earlier, @last, moved), was.after(number))
}

// Takes blocks from the front of a long one, and leaves it and them half full at most.
fn cut_front<T>(edit block: List<T>) -> List<List<T>> {
  claim identical(joined(result) + block, old block)
  claim (every cut in result { cut.size > 0 }) and (block.size > 0) == (old block.size > 0)

  var front = replace(edit block, []), cut = List<List<T>>()
  block = cut_end(edit front)
  while not front.is_empty() {
    invariant identical(front + joined(cut.reversed()) + block, old block)

    cut.push(cut_end(edit front))
  }

  cut.reverse()
  cut
}

fn cut_end<T>(edit items: List<T>) -> List<T> {
  items.split_off(max(items.size - max_block_size / 2, 0))
}
