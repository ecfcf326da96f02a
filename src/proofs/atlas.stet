// A lemma that paths which only gain splits keep their routes continuous.
part of atlas

proof fn legs_still_meet(after: Directory<Trail>, before: Directory<Trail>, legs: [Leg]) {
  require every name: Name {
    if before.get(name) is some(was) {
      after.get(name) is some(now)
        and now.path.whole == was.path.whole
        and now.start == was.start
        and now.end == was.end
        and every point: Point {
          if was.path.splits.items.has(point) { now.path.splits.items.has(point) }
        }
    }
  }

  claim if legs_meet(before, legs) { legs_meet(after, legs) }
}
