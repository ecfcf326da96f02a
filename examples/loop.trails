devices ann bo cy
ann: draw ridge gate summit 1200
ann: draw valley gate summit 1900
ann: suggest loop gate ridge summit valley gate
sync

# Neither of these hikers has heard of the other's edit.
bo: split ridge 400 saddle
cy: remove ridge 500..650 washed out
