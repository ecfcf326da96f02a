// Lemmas about the way that a path runs.
part of path

proof fn runs_one_way(path: Path, low: Point, ground: Point) {
  require path.whole.low <= low <= ground < path.whole.high
  require every split in path.splits { not low < split <= ground }
  claim path.runs_upward.top(ground) == path.runs_upward.top(low)
  decreases ground.units

  if low < ground { runs_one_way(path, low, ground - 0.001) }
}

proof fn chain_covers(spans: [Span], ground: Point) {
  require every j in 1..spans.size { spans[j - 1].stretch().high == spans[j].stretch().low }
  claim if spans.size > 0
      and spans[0].stretch().low <= ground < spans[spans.size - 1].stretch().high {
    any span in spans { span.stretch().covers(ground) }
  }

  if spans.size > 1 { chain_covers(spans[..spans.size - 1], ground) }
}
