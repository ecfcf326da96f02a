# Writes a script in which hikers take turns to make one kind of edit, once in every 100 m of a
# chain of paths that the route r follows. Takes these settings, each as NAME=VALUE:
#   kind      split, reverse, redraw, note, remove or restore
#   edits     how many there are
#   hikers    how many take turns (1)
#   paths     how many the chain has (1)
#   order     whether the edits go up the chain, go down it or are scattered (up)
#   cut       yes, if the paths already have a junction every 100 m (no)
#   closures  how many hikers have already removed the whole of each path (0)
#   crashes   how many times h0's device then has to apply all the edits again (0)
write_edits() {
  awk '
    function path(i) { return "p" int(i / each) }
    function stretch(i, width) { return path(i) " " (i % each * 100) ".." (i % each * 100 + width) }
    function split_at(hiker, i) {
      if (i % each > 0) print hiker ": split " path(i) " " (i % each * 100) " s" i
    }
    END {
      each = edits / paths
      printf "devices"
      for (h = 0; h < hikers; h++) printf " h" h
      print ""
      for (p = 0; p < paths; p++) print "h0: draw p" p " j" p " j" (p + 1) " " (each * 100)
      printf "h0: suggest r j0"
      for (p = 0; p < paths; p++) printf " p" p " j" (p + 1)
      print ""
      for (i = 0; i < edits && cut == "yes"; i++) split_at("h0", i)
      print "sync"
      for (h = 0; h < closures; h++) {
        for (p = 0; p < paths; p++) print "h" h ": remove p" p " 0.." (each * 100) " closed"
      }
      print "sync"
      for (turn = 0; turn < edits; turn++) {
        i = order == "up" ? turn : order == "down" ? edits - 1 - turn : turn * 7919 % edits
        hiker = "h" (turn % hikers)
        if (kind == "split") split_at(hiker, i)
        if (kind == "reverse") print hiker ": reverse " stretch(i, 100)
        if (kind == "redraw") print hiker ": redraw " stretch(i, 50) " 70"
        if (kind == "note" || kind == "remove") print hiker ": " kind " " stretch(i, 50) " rocks"
        if (kind == "restore") print hiker ": restore " stretch(i, 50)
      }
      for (k = 0; k < crashes; k++) print "crash h0\nrestart h0"
    }' hikers=1 paths=1 order=up cut=no closures=0 crashes=0 "$@" /dev/null > script.trails
}
