# Notes

## Rules that must always hold

1. Splitting a path never changes my route's length, in any units, or its direction of travel.
2. Two different splits of one path both take effect, and leave no gap or overlap.
3. If my route uses a removed stretch, it's shown as broken at that place, and nowhere else.
4. My routes and notes stay on the same ground, however the paths are split, reversed or redrawn.
   Only a reroute moves a route.
5. Devices that have heard the same edits show the same thing, whatever order those came in.
6. An edit that my device has accepted is never lost or applied twice, whatever crashes and
   whatever the network does, and it reaches everyone who stays in touch.
7. A detoured walk has no gap, and reaches each junction that its hiker named, in order. Its detours
   use no ground that the choosing device knew was removed.
8. A leg gets the least change that's allowed, and is left broken only if no allowed detours clear it.
   No split or reversal changes which ground that takes, or which way it's walked.
9. The units change only how distances are printed.
10. No name has an invisible direction mark in it.
11. Any junction can be typed just as my device prints it at that moment, and means that junction.

## Other rules that a user would notice

Edits:

- "Later" means later by a Lamport clock, so an edit beats all that its hiker had heard of. A tie
  goes to the device whose name sorts last.
- Two hikers who make the same reversal while apart don't undo each other.
- To be "rejoined" is to have a removed stretch restored. A redraw doesn't restore one.
- Nothing can be deleted or renamed, a split can't be undone, and a note can't be changed.
- A device refuses a name that's taken or unknown to it, a point past a path's end, a split at a
  junction, a reversal that doesn't end at junctions, a restoration where nothing is removed, and a
  route whose paths don't join its junctions.

Routes and detours:

- A route can't pass a ring's first junction without naming it, though a detour can. On a ring drawn
  from `dock`, with `beach` at 100 and `hut` at 500, `hut ring beach` goes down from 500 to 100, and
  `beach ring beach` is refused. The way round by the dock is `hut ring dock ring beach`.
- A route may be suggested over a stretch that's known to be removed, and its length includes its
  breaks.
- A route that only touches the end of a removed stretch isn't broken. Removals that overlap are each
  shown, and one that crosses a junction is shown on both segments.
- Distances are rounded down to whole metres in a way that always adds up, so a very short segment or
  break can show as 0 m. Detours are measured in those metres, so such a segment adds no change.
- Two detours of one leg may share junctions and segments, since the rule against passing a junction
  twice is for each by itself.
- A detour can't go from the start of a whole ring to its end, since those are one junction.

Scripts:

- A path or a redrawn stretch is 1 to 40,000,000 whole metres long. A point may have three decimals,
  so that a short stretch can still be split finely after it's redrawn as a long one.
- A stretch's ends may come in either order. One with three dots, such as `5...6`, makes the script
  wrong.
- A new name can't have `@` or `/` in it or begin with `-`. A device's can't have `:`, `|`, `@` or
  `/`, or begin with `#`.
- Names are compared byte for byte, so `Gate` and `gate` are two junctions, and so are two encodings
  of `café`. A `draw` makes a new junction for a misspelled one without warning.
- A line ends with LF or CR LF. Any other line break inside a line, even a comment, makes the script
  wrong. Other control characters, apart from tabs, are allowed only in comments.

Faults:

- A device that crashes at random is back within five ticks. If that happens as it saves its hiker's
  edit, the hiker looks and repeats the edit if it's missing, so the script's line still takes effect
  once.
- A sync gives up when no device has learned anything for 10,000 ticks.
