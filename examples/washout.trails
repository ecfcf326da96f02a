# Three hikers edit the same ridge while they're out of touch.
devices ann bo cy

ann: draw ridge gate summit 1200
ann: draw valley gate summit 1900
ann: note ridge 900..920 spring
sync

partition ann | bo | cy
ann: suggest loop gate ridge summit valley gate
bo: split ridge 400 saddle
bo: reverse valley
cy: split ridge 800 cairn
cy: remove ridge 500..650 washed out
ann: routes

heal
sync
bo: routes

# The path is rebuilt round the washout, and is longer for it.
cy: redraw ridge 500..650 240
cy: restore ridge 500..650
crash cy
