import ./helpers/sketch { stamp }

fn patch(low: Point, high: Point, time: Int, value: Bool) -> Patch<Bool> {
  Patch { stretch: Stretch { low, high }, stamp: stamp(time), value }
}

test "a patch is cut by a later one, and joined up over the earlier ones" {
  var layer = Layer.new(patch(0, 10, 1, true))
  for new in [patch(2, 3, 2, false), patch(5, 6, 4, true), patch(1, 8, 3, false)] {
    layer.paint(new)
  }

  expect layer.patches.list() == [
    patch(0, 1, 1, true),
    patch(1, 5, 3, false),
    patch(5, 6, 4, true),
    patch(6, 8, 3, false),
    patch(8, 10, 1, true),
  ]
}

test "patches with one stamp keep their own values" {
  var layer = Layer.new(patch(0, 10, 1, true))
  layer.paint(patch(4, 10, 1, false))
  expect layer.patches.list() == [patch(0, 4, 1, true), patch(4, 10, 1, false)]
}
