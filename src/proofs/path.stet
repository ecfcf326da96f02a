// Lemmas about the way that a path runs.
part of path

proof fn runs_one_way(path: Path, low: Point, ground: Point) {
  require path.whole.low <= low <= ground < path.whole.high
  require every split in path.splits.items { not low < split <= ground }
  claim path.runs_upward.top(ground) == path.runs_upward.top(low)
  decreases ground.units

  if low < ground { runs_one_way(path, low, ground - 0.001) }
}

proof fn chain_covers(spans: [Span], ground: Point) {
  require every j in 1..spans.size { spans[j - 1].stretch().high == spans[j].stretch().low }
  claim if spans.size > 0
      and spans[0].stretch().low <= ground < spans[spans.size - 1].stretch().high {
    any span in spans { span.stretch().covers(ground) }
  }

  if spans.size > 1 { chain_covers(spans[..spans.size - 1], ground) }
}

proof fn broken_just_if_removed(path: Path, span: Span, segments: [Segment]) {
  require every segment in segments {
    path.is_marked_rightly(segment) and span.stretch().includes(segment.span.stretch())
  }

  require every ground: Point {
    if span.stretch().covers(ground) {
      segments.count(segment => segment.span.stretch().covers(ground)) == 1
    }
  }

  claim segments.any(segment => not segment.breaks.is_empty()) == path.has_removal_on(span)

  prove every segment in segments {
    if segment.breaks.size > 0 { path.has_removal_on(span) }
  } by {
    prove shows(segment.breaks, segment.breaks[0].stamp, segment.breaks[0].span.stretch().low)
  }
}
