# Reviews

## 2027-01-07, of 52fdc1b

I found no wrong answer, lost edit or panic. Two kinds of large script take minutes.

### What I tried

- 20,000 random scripts against a new model that tries every detour, in all three units. They had
  rings, clashing names, partitions, crashes, segments of 0 m and paths of 40,000 km. The output, the
  refused lines and the exit code always matched.
- 600 scripts that edit, crash and partition in the middle of a sync, with up to 70% crashes. No note
  was lost or doubled, or shown before its hiker's earlier ones.
- Odd numbers, stretches, Unicode, line ends and options. A script that's cut short, given twice or
  reached through a link, the program piped into itself, and a full disk.
- Detours in a grid of 24,000 paths, up to 1,000 devices, and up to 50,000 edits to one path.

### Bugs

Both need tens of thousands of edits to one path, and print the right routes if they finish. This
writes their scripts. The times are from `stet build`, with three runs at once on four cores.

    script() { awk -v kind=$1 -v n=$2 'BEGIN {
      print "devices h0 h1 h2 h3 h4\nh0: draw p a b " n*100 "\nh0: suggest r a p b"
      if (kind == "reopen") print "h0: remove p 0.." n*100 " closed"
      print "sync"
      for (i = 0; i < n; i++) {
        at = (kind == "down" ? n-1-i : i) * 100; s = at ".." at+50
        print "h" i%5 ": " (kind == "reopen" ? "restore p " s : kind == "note" ? "note p " s " x" : "redraw p " s " 70")
      } }'; }
    script down 20000 | tmp/main

| Kind | 10,000 | 20,000 | 50,000 | 50,000 with `--crash 0` |
|-|-|-|-|-|
| `down` | 15 s | 109 s | stopped after 25 min | 53 s |
| `up` | 5 s | 35 s | 6 min | 7 s |
| `reopen` | 14 s | 89 s | 24 min | 30 s |
| `note`, to compare | 1.4 s | | 33 s | |

1. **Redrawing a long trail bit by bit takes minutes.** Five hikers resurvey it every 100 m, from its
   far end (`down`) or from its start (`up`). README.md says that 10,000 edits take a few seconds, and
   50,000 about a minute, or seconds with `--crash 0`. But 50,000 hadn't finished after 25 minutes.
   The number of crashes doesn't explain it: 20,000 such redraws spread over 200 paths crash just as
   often, and take 5 s in place of 109 s.
2. **Reopening a closed trail bit by bit takes minutes.** One removal closes it all, and five hikers
   restore 50 m of every 100 (`reopen`). By README.md, 50,000 should take about a minute, as that many
   notes do. They took 24 minutes.

### For the owner to decide

These follow README.md and NOTES.md, but could hurt or surprise a hiker.

1. **In km or miles, a route's first line isn't always the sum of its segments,** though the ticket
   asks for that. It's the open question in NOTES.md. After `draw p a b 1010` and `split p 505 x`,
   `suggest r a p b` says 1.01 km above two segments of 0.51 km, although the split came before the
   route. `suggest s a p x p b` has the same two lines and says 1.02 km, as the path does.
2. **A reroute can shrink a loop to almost nothing, for everyone.** After `draw lake dock dock 5000`,
   `split lake 50 hut`, `draw spur dock hut 60`, `suggest round dock lake dock` and
   `remove lake 10..2010`, `reroute round` makes the 5 km loop a walk of 120 m, out and back along the
   spur, and calls it `continuous`. That is the least change that the rules allow.
3. **Of two overlapping redraws made apart, the loser is dropped without a word.** On a path of 1000 m,
   ann's `redraw p 100..200 900` and bo's `redraw p 0..1000 1010` give 1010 m. Nobody is told that
   ann's extra 800 m is gone.
4. **A left-to-right or right-to-left mark (U+200E, U+200F) in a note makes the whole script wrong,**
   as "a control character". They're invisible, and can come with pasted Hebrew or Arabic.
