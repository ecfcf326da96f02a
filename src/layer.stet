// A value for every part of a path, such as its length or its direction. Where edits overlap, the
// later stamp wins, so the order in which they arrive doesn't matter.
part proofs/layer

import ./block_list { BlockList, Position }
import ./stamp { Stamp }
import ./stretch { Point, Stretch }

pub data Patch<T> { stretch: Stretch, stamp: Stamp, value: T }

pub type Layer<T> { pub readonly patches: BlockList<Patch<T>> }
  claim @patches.items.size > 0 and is_row(@patches.items)

// Whether the patches are in rising order, with no gap or overlap.
pub spec fn is_row<T>(patches: [Patch<T>]) -> Bool {
  (every i in 1..patches.size { patches[i - 1].stretch.high == patches[i].stretch.low })
    and every j in 0..patches.size {
      every i in 0..j { patches[i].stretch.high <= patches[j].stretch.low }
    }
}

// Whether the layer begins and ends where `whole` does, and so covers it exactly once.
pub spec fn Layer.spans<T>(self, whole: Stretch) -> Bool {
  row = @patches.items
  row[0].stretch.low == whole.low and row[row.size - 1].stretch.high == whole.high
}

// The stamp and the value that are on top at this ground. It's none past the path's end.
pub spec fn Layer.top<T>(self, ground: Point) -> (Stamp, T)? { top_of(@patches.items, ground) }

spec fn top_of<T>(patches: [Patch<T>], ground: Point) -> (Stamp, T)? {
  last = try patches.last()
  if last.stretch.covers(ground) {
    (last.stamp, last.value)
  } else {
    top_of(patches[..patches.size - 1], ground)
  }
}

// What's on top at this ground once `new` has been painted there.
pub spec fn repainted<T>(top: (Stamp, T)?, new: Patch<T>, ground: Point) -> (Stamp, T)? {
  (stamp, _) = try top
  if new.stretch.covers(ground) and not stamp > new.stamp { (new.stamp, new.value) } else { top }
}

// What's on top once an edit has given this ground a value, if it gives one.
pub spec fn covered<T>(top: (Stamp, T)?, stamp: Stamp, given: T?) -> (Stamp, T)? {
  (earlier, _) = try top
  if given is some(value) and not earlier > stamp { (stamp, value) } else { top }
}

// `base` has to cover the whole path.
pub fn Layer.new<T>(take base: Patch<T>) -> Layer<T> {
  claim identical(result.patches.items, [old base])

  Layer { patches: BlockList([base]) }
}

// Whether the patches from `first` up to `end` are just those that have ground in common with
// `stretch`.
pub spec fn are_over<T>(row: [Patch<T>], first: Int, end: Int, stretch: Stretch) -> Bool {
  0 <= first <= end <= row.size and every i, patch in row {
    (i < first) == (patch.stretch.high <= stretch.low)
      and (i < end) == (patch.stretch.low < stretch.high)
  }
}

// The patches that have ground in common with `stretch`, as a range of positions.
pub fn Layer.positions(self, stretch: Stretch) -> (Position, Position) {
  claim @patches.index(result.0) is some(first)
    and @patches.index(result.1) is some(end)
    and are_over(@patches.items, first, end, stretch)

  (
    @patches.partition_point(patch => patch.stretch.high <= stretch.low),
    @patches.partition_point(patch => patch.stretch.low < stretch.high),
  )
}

// The patches that have ground in common with `stretch`.
pub fn Layer.over(self, stretch: Stretch) -> List<read Patch<T>> {
  (start, end) = @positions(stretch)
  @patches.between(start, end)
}

// Lays `new` under whatever is later than it, and over the rest.
pub fn Layer.paint<T: Copy + Owned + Equal>(edit self, new: Patch<T>) {
  from new
  claim every whole: Stretch { @spans(whole) == (old self).spans(whole) }
  claim every ground: Point {
    @top(ground) == repainted((old self).top(ground), new, ground)
  }

  (start, end) = @positions(new.stretch)
  under = @patches.between(start, end)
  var painted = List<Patch<T>>()
  for i, patch in under {
    invariant is_row(painted) and (painted.size == 0) == (i == 0)
    invariant if i > 0 {
      painted[0].stretch.low == under[0].stretch.low
        and painted[painted.size - 1].stretch.high == under[i - 1].stretch.high
    }

    invariant every ground: Point {
      top_of(painted, ground) == repainted(top_of(under[..i], ground), new, ground)
    }

    add_painted(edit painted, patch, new)
  }

  proof splice(
    @patches.items,
    @patches.index(start) else 0,
    @patches.index(end) else 0,
    painted,
    new,
  )
  @patches.replace_range(start, end, painted)
}

// Adds what `patch` becomes when `new` is painted on it.
fn add_painted<T: Copy + Owned + Equal>(edit row: List<Patch<T>>, patch: Patch<T>, new: Patch<T>) {
  from patch, new
  proved require is_row(row)
    and (row.size == 0 or row[row.size - 1].stretch.high == patch.stretch.low)
  proved require patch.stretch.overlap(new.stretch) is not none
  claim row.size > 0 and is_row(row) and row[row.size - 1].stretch.high == patch.stretch.high
  claim row[0].stretch.low
    == if old row.size == 0 { patch.stretch.low } else { (old row)[0].stretch.low }
  claim every ground: Point {
    top_of(row, ground)
      == if patch.stretch.covers(ground) {
        repainted((patch.stamp, patch.value), new, ground)
      } else {
        top_of(old row, ground)
      }
  }

  if patch.stamp > new.stamp { return add(edit row, patch) }

  common = patch.stretch.overlap(new.stretch) else panic("only overlapping patches were chosen")
  if patch.stretch.below(common.low) is some(stretch) { add(edit row, Patch { ..patch, stretch }) }
  add(edit row, Patch { ..new, stretch: common })
  if patch.stretch.above(common.high) is some(stretch) { add(edit row, Patch { ..patch, stretch }) }
}

// Adds a patch to the end of a row, or lengthens the last one if it's from the same edit.
fn add<T: Copy + Owned + Equal>(edit row: List<Patch<T>>, patch: Patch<T>) {
  from patch
  proved require is_row(row)
    and (row.size == 0 or row[row.size - 1].stretch.high == patch.stretch.low)
  claim row.size > 0 and is_row(row) and row[row.size - 1].stretch.high == patch.stretch.high
  claim row[0].stretch.low
    == if old row.size == 0 { patch.stretch.low } else { (old row)[0].stretch.low }
  claim every ground: Point {
    top_of(row, ground)
      == if patch.stretch.covers(ground) {
        (patch.stamp, patch.value)
      } else {
        top_of(old row, ground)
      }
  }

  if edit row.last() is some(last) and last.stamp == patch.stamp and last.value == patch.value {
    last.stretch = Stretch { low: last.stretch.low, high: patch.stretch.high }
  } else {
    row.push(patch)
  }
}

// Each bit of the path's ground is in exactly one patch, and no other ground is in any.
pub proof fn covers_once<T>(layer: Layer<T>, whole: Stretch, ground: Point) {
  require layer.spans(whole)
  claim layer.patches.items.count(patch => patch.stretch.covers(ground))
    == if whole.covers(ground) { 1 } else { 0 }
  claim (layer.top(ground) is not none) == whole.covers(ground)

  row_covers_once(layer.patches.items, ground)
  top_is_covered(layer.patches.items, ground)
}
