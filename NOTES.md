# Notes

## Open questions about the spec

None.

## Rules that must always hold

1. Splitting a path never changes my route's length, in any units, or its direction of travel.
2. Two different splits of one path both take effect, and leave no gap or overlap.
3. If my route uses a removed stretch, it's shown as broken at that place, and nowhere else.
4. My routes and notes stay on the same ground, however the paths are split, reversed or redrawn.
5. Devices that have heard the same edits show the same thing, whatever order those came in.
6. An edit that my device has accepted is never lost or applied twice, whatever crashes and
   whatever the network does, and it reaches everyone who stays in touch.
7. A detoured walk has no gap, and reaches each junction that its hiker named, in order. Its detours
   use no ground that the choosing device knew was removed.
8. A leg gets the least change that's allowed, and is left broken only if no allowed detours clear it.
9. Splitting or reversing a path never changes which ground a detour takes, or which way it's walked.
10. The units change only how distances are printed. The same segments, breaks, notes and detours
    appear in the same order, and the same lines are refused.
11. No name has an invisible direction mark in it.
12. Any junction can be typed just as my device prints it at that moment, and means that junction.

## Other rules that a user would notice

- "Later" means later by a Lamport clock, so an edit beats all that its hiker had heard of. A tie
  goes to the device whose name sorts last.
- A removal beats a restoration by someone who hadn't heard of it. Of two redraws or two reversals,
  the later wins, just where they overlap. Of two reroutes of one route, the later wins whole, even
  if it needed no detour.
- Paths have no coordinates, so to redraw a stretch is to give it a new length.
- To be "rejoined" is to have a removed stretch restored. A split can't be undone.
- A route can't pass a ring's first junction without naming it, though a detour can. On a ring drawn
  from `dock`, with `beach` at 100 and `hut` at 500, `hut ring beach` goes down from 500 to 100, and
  `beach ring beach` is refused. The way round by the dock is `hut ring dock ring beach`.
- A path or a redrawn stretch is 1 to 40,000,000 whole metres long. A point may have three decimals,
  so that a short stretch can still be split finely after it's redrawn as a long one.
- A stretch's ends may come in either order. One with three dots, such as `5...6`, makes the script
  wrong.
- A redraw spreads its stretch's points evenly. Distances are rounded down to whole metres in a way
  that always adds up, so a very short segment or break can show as 0 m.
- In km or miles, each distance is converted from those whole metres, and rounded to the nearest
  hundredth, with a half going up. A path's length is the sum of its printed segments, so a split can
  change it. A route's is the sum of its legs, each rounded whole, so by rule 1 it needn't be the sum
  of its printed segments. A leg with detours is rounded in parts, which end where the walk changes
  paths or passes a ring's first junction.
- A redraw doesn't restore a removed stretch. A broken route's length includes its breaks, and a
  route may be suggested over a stretch that's known to be removed.
- A route that only touches the end of a removed stretch isn't broken. Removals that overlap are each
  shown, and one that crosses a junction is shown on both segments.
- Two hikers who make the same reversal while apart don't undo each other.
- Two splits at the same point make one junction. It's printed with both names, as `gap/saddle`, and
  either name refers to it.
- In `suggest`, and at either end of a `draw`, names joined by `/` mean the one junction that each of
  them means by itself on that device. They may come in any order, be repeated or left out, and have
  authors. If one is empty, unknown or ambiguous, or means another junction, the line is refused, and
  the first such name is blamed. A joined name never makes a new junction.
- If hikers who are apart give one name to different paths, junctions or routes, those stay
  different things, and become `lake@ann` and `lake@bo`. The bare name is then refused.
- A new name can't have `@` or `/` in it or begin with `-`. A device's can't have `:`, `|`, `@` or
  `/`, or begin with `#`.
- A line ends with LF or CR LF. Any other line break inside a line, even a comment, makes the script
  wrong. Other control characters, apart from tabs, are allowed only in comments. The direction marks
  U+200E, U+200F and U+061C are also allowed in the words of a note or of a removal's reason, and are
  printed as given.
- A device refuses a name that's taken or unknown to it, a point past a path's end, a split at a
  junction, a reversal that doesn't end at junctions, a restoration where nothing is removed, and a
  route whose paths don't join its junctions.
- Names are compared byte for byte, so `Gate` and `gate` are two junctions, and so are two encodings
  of `café`. A `draw` makes a new junction for a misspelled one without warning.
- Nothing can be deleted or renamed, and a note can't be changed. Only a reroute moves a route.
- Detours are measured in the whole metres that are printed, so a segment of 0 m adds no change.
- Two detours of one leg may share junctions and segments, since the rule against passing a junction
  twice is for each by itself.
- A detour can't go from the start of a whole ring to its end, since those are one junction.
- A device that crashes at random is back within five ticks. If that happens as it saves its hiker's
  edit, the hiker looks and repeats the edit if it's missing, so the script's line still takes effect
  once.
- Every crash rebuilds the device from its whole journal, even if that makes a long script slow.
- A sync gives up when no device has learned anything for 10,000 ticks.
