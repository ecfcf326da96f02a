// A value for every part of a path, such as its length or its direction. Where edits overlap, the
// later stamp wins, so the order in which they arrive doesn't matter.
import ./stamp { Stamp }
import ./stretch { Point, Stretch }

pub data Patch<T> { stretch: Stretch, stamp: Stamp, value: T }

// The patches are in rising order, and cover the path exactly once.
pub type Layer<T> { pub readonly patches: List<Patch<T>> }

// `base` has to cover the whole path.
pub fn Layer.new<T>(take base: Patch<T>) -> Layer<T> { Layer { patches: [base] } }

// The patches that have ground in common with `stretch`, as a range of positions.
fn Layer.positions(self, stretch: Stretch) -> (Int, Int) {
  first = @patches.partition_point(patch => patch.stretch.high <= stretch.low)
  (first, first + @patches[first..].partition_point(patch => patch.stretch.low < stretch.high))
}

// The patches that have ground in common with `stretch`.
pub fn Layer.over(self, stretch: Stretch) -> [Patch<T>] {
  (first, end) = @positions(stretch)
  @patches[first..end]
}

// Lays `new` over whatever is older than it, and under whatever is later.
pub fn Layer.paint<T: Copy + Owned>(edit self, new: Patch<T>) {
  from new

  (first, end) = @positions(new.stretch)
  var painted = List<Patch<T>>()
  for patch in @patches[first..end] {
    if patch.stamp > new.stamp {
      painted.push(patch)
      continue
    }

    common = patch.stretch.overlap(new.stretch) else panic("only overlapping patches were chosen")
    if patch.stretch.below(common.low) is some(stretch) { painted.push(Patch { ..patch, stretch }) }
    if edit painted.last() is some(last) and last.stamp == new.stamp {
      last.stretch = Stretch { low: last.stretch.low, high: common.high }
    } else {
      painted.push(Patch { ..new, stretch: common })
    }

    if patch.stretch.above(common.high) is some(stretch) {
      painted.push(Patch { ..patch, stretch })
    }
  }

  @patches.replace_range(first, end, painted)
}
