// Lemmas that each kind of edit keeps a path the merge of its edits.
part of merge

// Whether `now` is `was` with one more edit, which may be to another path.
pub spec fn is_step(now: Path, was: Path, name: Name, new: Edit) -> Bool {
  now.whole == was.whole
    and (every point: Point {
      now.splits.items.has(point) == (was.splits.items.has(point) or splits(new, name, point))
    })
    and (every ground: Point {
      now.survey.drawings.top(ground)
        == covered(was.survey.drawings.top(ground), new.stamp, drawing_given(new, name, ground))
    })
    and (every ground: Point {
      now.runs_upward.top(ground)
        == covered(was.runs_upward.top(ground), new.stamp, direction_given(new, name, ground))
    })
    and (every stamp: Stamp, ground: Point {
      now.removals.marks(stamp, ground)
        == (removes(new, name, stamp, ground)
          or (was.removals.marks(stamp, ground) and not restores(new, name, stamp, ground)))
    })
    and (every stamp: Stamp {
      now.removals.knows(stamp)
        == (was.removals.knows(stamp)
          or (stamp == new.stamp and new.change is :remove(on, _, _) and on == name))
    })
    and (if new.change is :restore(on, _, seen) and on == name {
      every stamp in seen { was.removals.knows(stamp) }
    })
    and every stamp: Stamp, ground: Point {
      now.notes.marks(stamp, ground)
        == (notes(new, name, stamp, ground) or was.notes.marks(stamp, ground))
    }
}

pub proof fn stamp_is_unused(path: Path, name: Name, edits: [Edit], stamp: Stamp) {
  require is_merge_of(path, name, edits) and every made in edits { made.stamp != stamp }
  claim every ground: Point {
    not path.removals.marks(stamp, ground) and not path.notes.marks(stamp, ground)
  }
}

pub proof fn step_keeps_merge(now: Path, was: Path, name: Name, edits: [Edit], new: Edit) {
  require is_merge_of(was, name, edits) and is_step(now, was, name, new)
  require every made in edits { made.stamp != new.stamp }
  claim is_merge_of(now, name, edits + [new])

  prove has_its_removals(now, name, edits + [new])
  prove has_its_notes(now, name, edits + [new])
}

pub proof fn new_path_is_merge(path: Path, name: Name, edits: [Edit], new: Edit) {
  require new.change is :draw(_, metres, _, _)
    and path_of(new) == name
    and path.is_fresh(new.stamp, metres)
  require every made in edits { path_of(made) != name }
  claim is_merge_of(path, name, edits + [new])
}

pub proof fn merges_are_alike(a: Path, b: Path, name: Name, ours: [Edit], theirs: [Edit]) {
  require is_merge_of(a, name, ours) and is_merge_of(b, name, theirs) and a.whole == b.whole
  require have_same_edits(ours, theirs)
  require every x in ours {
    every y in ours { x.stamp != y.stamp or x == y }
  }

  claim are_alike(a, b)

  prove a.splits.items == b.splits.items by {
    same_members_sorted(a.splits.items, b.splits.items, (x, y) => x < y)
  }

  prove every ground: Point {
    a.survey.drawings.top(ground) == b.survey.drawings.top(ground)
  } by {
    latest_is_unique(
      a.survey.drawings.top(ground),
      b.survey.drawings.top(ground),
      ours,
      theirs,
      made => drawing_given(made, name, ground),
    )
  }

  prove every span: Span { a.survey.exact_length(span) == b.survey.exact_length(span) } by {
    survey.same_drawings_same_length(a.survey, b.survey, span)
  }

  prove every ground: Point { a.runs_upward.top(ground) == b.runs_upward.top(ground) } by {
    layer.covers_once(a.runs_upward, a.whole, ground)
    latest_is_unique(
      a.runs_upward.top(ground),
      b.runs_upward.top(ground),
      ours,
      theirs,
      made => direction_given(made, name, ground),
    )
  }

  prove every stamp: Stamp, ground: Point {
    a.removals.marks(stamp, ground) == b.removals.marks(stamp, ground)
  }

  prove every stamp: Stamp, ground: Point {
    a.notes.marks(stamp, ground) == b.notes.marks(stamp, ground)
  }
}

proof fn latest_is_unique<T>(
  a: (Stamp, T)?,
  b: (Stamp, T)?,
  ours: [Edit],
  theirs: [Edit],
  given: fn(Edit) -> T?,
) {
  require have_same_edits(ours, theirs)
  require every x in ours {
    every y in ours { x.stamp != y.stamp or x == y }
  }

  claim if is_latest(a, ours, given) and is_latest(b, theirs, given) { identical(a, b) }
}
