// Lemmas about rows of patches.
part of layer

proof fn row_covers_once<T>(row: [Patch<T>], ground: Point) {
  require row.size > 0 and is_row(row)
  claim row.count(patch => patch.stretch.covers(ground))
    == if row[0].stretch.low <= ground < row[row.size - 1].stretch.high { 1 } else { 0 }

  if row.size > 1 { row_covers_once(row[..row.size - 1], ground) }
}

pub proof fn top_is_its_patch<T>(layer: Layer<T>, ground: Point) {
  claim every patch in layer.patches.items {
    if patch.stretch.covers(ground) { identical(layer.top(ground), (patch.stamp, patch.value)) }
  }

  claim (layer.top(ground) is none)
    == every patch in layer.patches.items { not patch.stretch.covers(ground) }

  top_of_row(layer.patches.items, ground)
}

proof fn top_of_row<T>(row: [Patch<T>], ground: Point) {
  require is_row(row)
  claim every patch in row {
    if patch.stretch.covers(ground) { identical(top_of(row, ground), (patch.stamp, patch.value)) }
  }

  if row.size > 0 { top_of_row(row[..row.size - 1], ground) }
}

proof fn top_of_joined<T>(a: [Patch<T>], b: [Patch<T>], ground: Point) {
  claim top_of(a + b, ground) == (top_of(b, ground) else top_of(a, ground))
}

proof fn top_is_covered<T>(patches: [Patch<T>], ground: Point) {
  claim (top_of(patches, ground) is none)
    == every patch in patches { not patch.stretch.covers(ground) }
}

proof fn splice<T>(patches: [Patch<T>], first: Int, end: Int, painted: [Patch<T>], new: Patch<T>) {
  require 0 <= first <= end <= patches.size
  require every i, patch in patches {
    if patch.stretch.overlap(new.stretch) is not none { first <= i < end }
  }

  require every ground: Point {
    top_of(painted, ground) == repainted(top_of(patches[first..end], ground), new, ground)
  }

  spec spliced = patches[..first] + painted + patches[end..]
  claim every ground: Point {
    top_of(spliced, ground) == repainted(top_of(patches, ground), new, ground)
  } by {
    top_of_joined(patches[..first] + painted, patches[end..], ground)
    top_of_joined(patches[..first], painted, ground)
    top_of_joined(patches[..first] + patches[first..end], patches[end..], ground)
    top_of_joined(patches[..first], patches[first..end], ground)
    prove patches[..first] + patches[first..end] + patches[end..] == patches
    top_is_covered(patches[..first], ground)
    top_is_covered(patches[end..], ground)
  }
}
