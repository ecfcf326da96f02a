# Notes

## Open questions about the spec

- **Does a redrawn path have a shape?** The spec speaks only of lengths and directions, so paths
  have no coordinates here. To redraw a stretch is to give it a new length.
- **What is "rejoined"?** It's in the title alone. It's taken to mean that a removed stretch can be
  restored, which makes its routes whole again. A split can't be undone.
- **Which of two clashing edits wins?** The spec says so only for splits. A removal beats a
  restoration by someone who hadn't heard of it, since that's the safer mistake. For redraws and
  reversals the later one wins, just where they overlap.

## Rules that must always hold

1. Splitting a path never changes my route's length or direction of travel.
2. Two different splits of one path both take effect, and leave no gap or overlap.
3. If my route uses a removed stretch, it's shown as broken at that place, and nowhere else.
4. My routes and notes stay on the same ground, however the paths are split, reversed or redrawn.
5. Devices that have heard the same edits show the same thing, whatever order those came in.
6. An edit that my device has accepted is never lost or applied twice, whatever crashes and
   whatever the network does, and it reaches everyone who stays in touch.
