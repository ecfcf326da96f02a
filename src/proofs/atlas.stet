// A lemma that paths which only gain splits keep their routes continuous.
part of atlas

proof fn pieces_still_meet(after: Directory<Trail>, before: Directory<Trail>, pieces: [Piece]) {
  require every name: Name {
    if before.get(name) is some(was) {
      after.get(name) is some(now)
        and now.path.whole == was.path.whole
        and now.start == was.start
        and now.end == was.end
        and every point: Point {
          if was.path.splits.items.has(point) { now.path.splits.items.has(point) }
        }
    }
  }

  claim if pieces_meet(before, pieces) { pieces_meet(after, pieces) }
}
