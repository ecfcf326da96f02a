# Reviews

## 2027-01-07, of 52fdc1b

I found no wrong answer, lost edit or panic. Two kinds of large script take minutes.

### What I tried

- 20,000 random scripts against a new model that tries every detour, in all three units. They had
  rings, clashing names, partitions, crashes, segments of 0 m and paths of 40,000 km. The output, the
  refused lines and the exit code always matched.
- 600 scripts that edit, crash and partition in the middle of a sync, with up to 70% crashes. No note
  was lost or doubled, or shown before its hiker's earlier ones.
- Odd numbers, stretches, Unicode, line ends and options. A script that's cut short, given twice or
  reached through a link, the program piped into itself, and a full disk.
- Detours in a grid of 24,000 paths, up to 1,000 devices, and up to 50,000 edits to one path.

### Bugs

Both need tens of thousands of edits to one path, and print the right routes if they finish. This
writes their scripts. The times are from `stet build`, with three runs at once on four cores.

    script() { awk -v kind=$1 -v n=$2 'BEGIN {
      print "devices h0 h1 h2 h3 h4\nh0: draw p a b " n*100 "\nh0: suggest r a p b"
      if (kind == "reopen") print "h0: remove p 0.." n*100 " closed"
      print "sync"
      for (i = 0; i < n; i++) {
        at = (kind == "down" ? n-1-i : i) * 100; s = at ".." at+50
        print "h" i%5 ": " (kind == "reopen" ? "restore p " s : kind == "note" ? "note p " s " x" : "redraw p " s " 70")
      } }'; }
    script down 20000 | tmp/main

| Kind | 10,000 | 20,000 | 50,000 | 50,000 with `--crash 0` |
|-|-|-|-|-|
| `down` | 15 s | 109 s | stopped after 25 min | 53 s |
| `up` | 5 s | 35 s | 6 min | 7 s |
| `reopen` | 14 s | 89 s | 24 min | 30 s |
| `note`, to compare | 1.4 s | | 33 s | |

1. **Redrawing a long trail bit by bit takes minutes.** Five hikers resurvey it every 100 m, from its
   far end (`down`) or from its start (`up`). README.md says that 10,000 edits take a few seconds, and
   50,000 about a minute, or seconds with `--crash 0`. But 50,000 hadn't finished after 25 minutes.
   The number of crashes doesn't explain it: 20,000 such redraws spread over 200 paths crash just as
   often, and take 5 s in place of 109 s.
2. **Reopening a closed trail bit by bit takes minutes.** One removal closes it all, and five hikers
   restore 50 m of every 100 (`reopen`). By README.md, 50,000 should take about a minute, as that many
   notes do. They took 24 minutes.

### For the owner to decide

These follow README.md and NOTES.md, but could hurt or surprise a hiker.

1. **In km or miles, a route's first line isn't always the sum of its segments,** though the ticket
   asks for that. It's the open question in NOTES.md. After `draw p a b 1010` and `split p 505 x`,
   `suggest r a p b` says 1.01 km above two segments of 0.51 km, although the split came before the
   route. `suggest s a p x p b` has the same two lines and says 1.02 km, as the path does.
2. **A reroute can shrink a loop to almost nothing, for everyone.** After `draw lake dock dock 5000`,
   `split lake 50 hut`, `draw spur dock hut 60`, `suggest round dock lake dock` and
   `remove lake 10..2010`, `reroute round` makes the 5 km loop a walk of 120 m, out and back along the
   spur, and calls it `continuous`. That is the least change that the rules allow.
3. **Of two overlapping redraws made apart, the loser is dropped without a word.** On a path of 1000 m,
   ann's `redraw p 100..200 900` and bo's `redraw p 0..1000 1010` give 1010 m. Nobody is told that
   ann's extra 800 m is gone.
4. **A left-to-right or right-to-left mark (U+200E, U+200F) in a note makes the whole script wrong,**
   as "a control character". They're invisible, and can come with pasted Hebrew or Arabic.

## 2027-01-07, a second review, of 0481d4c

The code is as it was in the review above, whose bugs are still open. I found no wrong answer, lost
edit or panic. One kind of small script takes minutes, if it has well over a hundred hikers.

### What I tried

- Both tickets' promises that old scripts print what they did. 3,000 random scripts against a build
  from before `--units`, and 3,000 against one from before detours, with various faults. The output,
  errors, fault counts and exit codes were the same. In km or miles, only the distances changed.
- Detours in 1,500 larger parks, with legs of up to 60 segments, rings and many ties. The change and
  the walk's length always matched a separate search from each junction of the leg.
- 9,000 scripts with a character or two changed. Each control, space and format character below
  U+10000, alone on a line, at either end of one, and between two words. Emoji and joiners in notes.
- Many hikers making the same edit, or using the same names. One stretch removed and restored 25,000
  times, 1,000 reversals of a path of 4,000 segments, 1,500 reroutes, and a junction inside each of
  5,000 washouts. `--delay 1000`, and syncs with nearly every device off.

### Bug

1. **It takes minutes when many hikers make the same junction and give it the same name.** Each of
   200 hikers splits the ridge at the saddle before hearing from the others, and suggests a route over
   it. That's 401 edits, and 601 lines of output.

       crowd() { awk -v n=$1 'BEGIN {
         printf "devices"; for (i = 0; i < n; i++) printf " h" i
         print "\nh0: draw ridge gate summit 1200\nsync"
         for (i = 0; i < n; i++) print "h" i ": split ridge 400 saddle\nh" i ": suggest r" i " gate ridge summit"
       }'; }
       crowd 200 | tmp/main

   It should take seconds at most. If h0 makes the split alone and syncs, the same 200 devices print
   the same routes in 0.3 s. If each hiker gives the junction a different name, they take 3.6 s. But
   with one name it took **4 minutes**, and doubling the hikers multiplies the time by about 15.
   Turning the faults off doesn't help. The times are from `stet build`, with up to four runs at once
   on four cores.

   | Hikers | 30 | 50 | 100 | 150 | 200 |
   |-|-|-|-|-|-|
   | Time | 0.2 s | 1.1 s | 16 s | 84 s | 247 s |

The earlier review's second bug also shows within README.md's "ten thousand edits take a few seconds".
If all five hikers report the closure, and not just h0, `reopen` takes 35 s for 10,000.

### For the owner to decide

These follow README.md and NOTES.md, but could hurt or surprise a hiker.

1. **Redrawing a path at the length that it already has can move its junctions.** After
   `draw p a b 1200`, `split p 400 s` and `redraw p 0..400 900`, `paths` shows 900 m and 800 m, or
   1700 m in all. A hiker who confirms that with `redraw p 0..1200 1700` makes them 566 m and 1134 m.
   So a route from `a` to `s` loses 334 m without warning, although that hiker had seen the 900 m.
2. **A junction can't be typed as it's printed.** If ann and bo split a path at one point as `gap` and
   `saddle`, routes show `gap/saddle`. But `suggest s a p gap/saddle` is refused with "no junction is
   called gap/saddle". Only `gap` or `saddle` works, and the message doesn't say so.
3. **A sync gives up sooner when most devices are off,** and the closing routes are then not printed.
   With 30 devices, 28 of them crashed, 1,000 draws and `--loss 90`, `sync` ended with exit code 3 for
   four seeds of five. If only the other two devices are listed, it finished for all five.
4. **README.md gives times for five devices only.** 10,000 draws take 46 s and 1.9 GB on 100 devices.
   On 200 they take 65 s and 3.7 GB, even with `--crash 0`.
