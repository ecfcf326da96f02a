# Trails Split and Rejoined

This program shows how hikers' devices can share a map of trails that everyone edits, even while
they're out of touch. A route that one hiker suggests stays continuous while others split, reverse or
redraw its paths, and it's shown as broken where a stretch is removed. You write a script of what the
hikers do. The program plays it on simulated devices, which crash and talk over a faulty network. Then
it brings them all back into touch, and prints each route.

## A first script

In [examples/loop.trails](examples/loop.trails), ann draws two paths and suggests a loop round them.
Then bo makes a new junction on the ridge, and cy reports a washout.

```
devices ann bo cy
ann: draw ridge gate summit 1200
ann: draw valley gate summit 1900
ann: suggest loop gate ridge summit valley gate
sync

# Neither of these hikers has heard of the other's edit.
bo: split ridge 400 saddle
cy: remove ridge 500..650 washed out
```

Build the program, and play the script:

```
stet build
tmp/main examples/loop.trails
```

This is all that it prints. The last line counts the faults, and goes to standard error.

```
-- routes on every device
route loop by ann: 3100 m, BROKEN
  1. gate -> saddle, 400 m forward on ridge 0..400
  2. saddle -> summit, 800 m forward on ridge 400..1200
       BREAK 100 to 250 m after saddle, at 500..650: washed out (cy)
  3. summit -> gate, 1900 m backward on valley 1900..0
ticks: 26; messages: 94 sent, 17 lost, 5 repeated; crashes: 1, 0 while saving
```

Both edits took effect, and the loop is as long as it was. There's a longer script in
[examples/washout.trails](examples/washout.trails), and [its output](examples/washout.out) is beside it.

## The words that are used here

- A **path**, such as `ridge`, runs between two **junctions**, such as `gate` and `summit`. It has a
  length, but no coordinates. A **ring** is a path that ends at the junction where it starts.
- Numbers such as `500..650` are **permanent points**, and the ground between two of them is a
  **stretch**. A point is named by how many metres along the path it was when the path was first drawn,
  like a milepost, and no later edit renames it.
- A **segment** is the part of a path from one junction to the next, and is printed as a numbered line.
  `forward` and `backward` say whether the walker goes the way that the segment now runs.
- A **route** is a walk that a hiker has suggested. A **leg** of it runs from one junction that its
  hiker named to the next. The loop above has two legs, and the first of them now has two segments.
- A **tick** is one step of simulated time. In each tick, every device that's on tries to sync with
  another.

## Scripts

A script is read from a file or from standard input. It begins with the names of the devices, as in
`devices ann bo cy`, and has one command on each line. A line that begins with `#` is a comment.

| A hiker's command | What it does, on that hiker's device |
|-|-|
| `ann: draw ridge gate summit 1200` | Draws a path of 1200 m between two junctions, and makes either one if it's new |
| `ann: suggest up gate ridge summit` | Suggests a route: a junction, and then any number of paths, each with the junction where it's left. `-ring` follows a path toward its lower points, which is needed only to or from a ring's first junction |
| `ann: split ridge 400 saddle` | Makes a junction at point 400 |
| `ann: redraw ridge 100..300 450` | Makes that stretch 450 m long, with its points spread evenly |
| `ann: reverse ridge 0..400` | Reverses the segments between two junctions, or with no stretch, the whole path |
| `ann: remove ridge 500..650 washed out` | Removes a stretch. The reason is optional |
| `ann: restore ridge 500..650` | Lifts the removals there that this device has heard of |
| `ann: note ridge 900..920 spring` | Attaches a note to a stretch |
| `ann: routes`, `ann: paths` | Prints what this device shows now |
| `ann: detour up` | Prints the best way to walk a route round the breaks that this device knows of, and changes nothing |
| `ann: reroute up` | Makes that walk the route, for everyone. It's refused if the walk would still be broken |

| A command for the network | What it does |
|-|-|
| `sync` | Runs until the devices that can reach each other have the same edits |
| `run 20` | Runs for 20 ticks. Between `run`s and `sync`s no time passes, so edits are concurrent |
| `partition ann \| bo`, `heal` | Cuts the devices into groups, with one more for those that aren't listed, and joins them again |
| `crash ann`, `restart ann` | Turns a device off, which loses its memory but not its disk, and on again |

**A redraw replaces any earlier redraws within its stretch.** So it can change the distances to the
junctions there, even if its total stays the same. If `redraw ridge 0..400 900` has put the saddle
900 m along a ridge of 1700 m, `redraw ridge 0..1200 1700` puts it 566 m along.

**The loser of two overlapping redraws isn't told.** If they're made apart, the later one wins where
they overlap. On a path of 1000 m, ann's `redraw p 100..200 900` and a later `redraw p 0..1000 1010`
by bo give 1010 m, and nobody is told that ann's extra 800 m is gone.

If hikers who are apart give one name to different paths, junctions or routes, those stay different
things, and become `lake@ann` and `lake@bo`. The bare name is then refused.

Two splits at the same point make one junction, which is printed with both names, as `gap/saddle`. A
junction can be typed just as the device prints it. In `suggest`, or at either end of a `draw`, give one
or more of its names, in any order and even repeated, each with its author if need be, as in
`saddle/gap@ann`. The line is refused unless each of them, by itself, means that one junction, so joined
names never make a new one. The refusal blames the first name that is empty, unknown, ambiguous or
another junction's.

A note or a reason may have the invisible direction marks that come with pasted Hebrew or Arabic
(U+200E, U+200F and U+061C), and they're printed as given. Anywhere else outside a comment, they make
the script wrong.

The exit code is 0 if all went well, 1 if a device refused a line (the script goes on), 2 for a wrong
script or option, 3 if the faults were so bad that a sync gave up, and 4 if the output couldn't be
written.

## Faults

| Option | What it means | Default |
|-|-|-|
| `--loss N` | N percent of messages are lost | 20 |
| `--repeat N` | N percent of the messages that aren't lost arrive twice | 10 |
| `--delay N` | A message takes from 1 to N ticks, so it can overtake another. N is at most 1000 | 5 |
| `--crash N` | A device crashes in N percent of its ticks and of its saves, and restarts by itself | 2 |
| `--seed N` | N chooses which faults happen, so the same seed repeats a run exactly | 1 |

This prints the same route as above, through many more faults:

```
tmp/main examples/loop.trails --seed 7 --loss 60 --repeat 30 --delay 20 --crash 10
```

Ten thousand edits on five devices take a few seconds, if the script syncs only now and then. Each
crash replays every edit on that device's disk, so 50,000 take about a minute, and 10,000 with a `sync`
after each take about two minutes. With `--crash 0`, those take seconds too. The times are much the
same if the edits are all along one path, in any order.

## Detours

Anyone can look for a way round a route's breaks with `detour`, and make that the route with `reroute`.
Add these lines to the first script:

```
sync
bo: draw bypass saddle summit 950
bo: reroute loop
```

Its standard output is then:

```
-- routes on every device
route loop by ann, rerouted by bo: 3250 m, continuous
  1. gate -> saddle, 400 m forward on ridge 0..400
  2. saddle -> summit, 950 m forward on bypass 0..950 (detour)
  3. summit -> gate, 1900 m backward on valley 1900..0
```

Both commands start afresh from the route as it was first suggested, and mend each broken leg by itself.

- A detour leaves the leg at a junction, and rejoins it at a different one further along. In between
  it doesn't touch the leg, pass a junction twice or use a segment that has any removed ground.
- The detours that are chosen clear all of the leg's breaks with the **least change**, which is their
  metres plus the metres that they skip. If none can, the leg stays as it is.
- A tie goes to the shorter walk. After that, where the walks first part, it goes to staying on the
  leg, then to the path that `paths` lists first, and then to going toward higher points.

A rerouted route keeps to the ground that was chosen, and breaks if some of that is removed. Only
another reroute moves it, and one that needs no detour puts it back as it was first suggested.

**A reroute can shrink a loop to almost nothing, for everyone.** Suppose that a route goes once round
a ring of 5 km from the dock, and 2 km of it is removed, from just past the dock onward. If a spur of
60 m joins the dock to a hut in the removed part, the least change is to walk out along the spur and
back. The route is then 120 m long, and is called `continuous`. So look at `detour` before you reroute.

In a park of 25,000 paths, either command usually takes less than half a second, even with thousands
of breaks. It's slower if each of many breaks needs a search of the whole park: 2,500 such breaks
among 15,000 paths take about ten seconds.

## Units

`--units` takes `m` (the default), `km` or `mi`, and prints every distance in that unit. With
`--units mi`, the first script's standard output is:

```
-- routes on every device
route loop by ann: 1.93 mi, BROKEN
  1. gate -> saddle, 0.25 mi forward on ridge 0..400
  2. saddle -> summit, 0.50 mi forward on ridge 400..1200
       BREAK 0.06 to 0.16 mi after saddle, at 500..650: washed out (cy)
  3. summit -> gate, 1.18 mi backward on valley 1900..0
```

Each distance is converted from its whole metres and rounded to the nearest hundredth, with a half
going up. A mile is 1609.344 m. Permanent points, the words of notes and removals, and error messages
stay as they are. Scripts still give lengths in metres, and detours are still chosen by metres.

A path's first line gives the total of the segments that are printed below it, so a split can change
it. A route's doesn't always, since a split must never change a route's length. Each of its legs is
rounded whole, and those are added up. So a route of 1.01 km is still 1.01 km when it's been split into
two segments of 0.51 km. A leg with detours is rounded in **pieces**, which end where the walk changes
paths, turns back or passes a ring's first junction.

## What's proved, and what's tested

The compiler proves the rules below for every input, while a test tries only some inputs. The proofs
stop short in three ways:

- They're about the edits that a device has, and what it works out from them. Turning a script's line
  into the right edit is mostly only tested. So is all that's printed, apart from each route's first
  line in `routes` and the closing list.
- They take one step of a device at a time. That every edit reaches every device in the end is only
  tested.
- They don't rule out a panic, or a call that never ends.

**These are proved of routes** (in promises, itinerary, atlas, report and units):

- A route's legs meet at junctions, and no later edit parts them.
- Only a reroute changes which ground a route follows, or which way. That goes for its detours too.
- A rerouted route is the whole walk of its latest reroute. Its first line names that reroute's hiker
  just if some of the walk is marked as a detour.
- A route's segments cover its ground end to end, in order and in its direction, and none runs through
  a split. So two splits both take effect, with no gap or overlap.
- Each segment has a break on just the ground that's removed, and each note on just its own ground.
- A route's first line gives its length, and says `BROKEN` just if it uses removed ground. In km or
  miles, the length is the sum of its legs or their pieces, each rounded by itself. That can differ
  from the sum of the printed segments (see [Units](#units)).
- A split never changes that length, in any units, or whether some ground is walked `forward` or
  `backward`.
- Rounding gives the nearest hundredth of a kilometre or a mile, and a half goes up.

**These are proved of paths** (in promises, layer, survey, path, request and merge):

- Each bit of a path has one length, from the latest redraw there if any, and one direction, from the
  latest reversal there if any. No segment runs both ways, and no length is negative.
- A redrawn stretch gets its new length, spread evenly, except where a later redraw overlaps it. The
  rest of the path keeps its own.
- A reversal turns all of its stretch round from the way that its device had it, except where a later
  reversal overlaps it. It turns nothing else, and changes no walk's segments, lengths, breaks or notes.
- A restoration lifts the removals that its device had on its stretch, just there, and no others.
- Devices that have the same edits, in any order, have the same routes, and the same paths with the
  same ends, splits, lengths, directions, removed ground and noted ground.

**These are proved of each step that a device takes** (in device, history, ledger, journal and
durability). To sync, a device sends another a summary of the edits that it has, and that one answers.

- A device applies no edit twice, however late or often a message comes.
- It applies an edit only after all those that the edit's author had seen. The proof assumes that it
  and the sender have done so up to now, and that a device hasn't lost any of its own edits.
- If it has edits that a summary lacks, it answers with at least one of them.
- It takes all the new edits in an answer, unless its save fails or it no longer has all that its
  summary listed.
- When it makes or receives an edit, it uses it only after its disk has confirmed the save. So all
  that it has is on that disk.
- A restart gives back every saved edit, in order, whatever an unfinished save has left after them.
- A save that's cut short, with or without zeros in place of the rest, leaves all of its edits just as
  they were made, or none of them. Those are the only ways in which the simulated disk fails.

**Some rules are checked on every run,** and the program panics if one is broken. It checks that a
route, a reroute or a reversal arrives after its paths and junctions, that a route's legs meet as it
arrives, that a device's disk has no edit twice, and that all devices end up printing the same routes.

The search for detours isn't proved, but its answer for each leg is checked on every call, by a panic.
From that check it's proved (in detour and request) that a detoured walk has no gap, reaches each
junction that its hiker named, in order, and leaves each unbroken leg as it is. Its detours use no
ground that the choosing device knew was removed, and nor does any part of a reroute.

**The rest is only tested:**

- Tests check how a script and its options are read, what a name means, and which lines are accepted or
  refused. That includes that a junction can be typed as it's printed, and that no name has a direction
  mark.
- They check that an edit is what its hiker asked for: a new path's ends and length, a redraw's length,
  the place of a split, redraw, removal or note, and a route's paths and directions.
- They check that the detours are allowed ones, have the least change and win any tie, that just their
  segments are marked, and that a leg is left broken only if none clear it.
- They check that a split or a reversal doesn't change which detours a new search chooses, or their
  rounded length.
- They check what's printed: all of `paths` and `detour`, and all of a route below its first line. That
  includes names, words, order and the distances to breaks and notes, and that nothing is left out or
  listed twice.
- They check that a rounded distance is written rightly with two decimals, even on a route's first line,
  that a first line is the sum of the segments where [Units](#units) says so, and that the units change
  nothing else.
- They check the simulation, and that a hiker repeats an edit that a crash interrupted.
- The scripts in test/ check speed. They time each kind of edit, in any order on one path, against as
  many on 2,000 paths, and names that hikers share against names that differ. They also set time limits
  on syncing, on printing routes and on finding detours.

The main tests play generated scripts through lost, repeated and late messages, partitions, crashes
and torn writes, and compare what's printed and which lines are refused with a separate model. Their
hikers draw paths while apart, start them at splits, make rings, suggest routes of several legs, clash
over names, join a junction's names, sync while a device is off, and go on editing in the middle of a
sync. They also look for detours and reroute, in tangles of short paths where many walks tie. The model
chooses by trying every allowed detour. Some scripts are played in km or miles.

To check all of this, run `stet prove --thorough` and then `stet test --thorough --scripts`.

## Where things are

[NOTES.md](NOTES.md) has the rules that must always hold, and the smaller rules that aren't given here.
The top of src/promises.stet says which claims carry each of the first kind.

| In src/ | |
|-|-|
| stretch, layer, survey, locator, markings, path | One path: its points, lengths, splits, directions, removals and notes |
| block_list | The list that keeps those in order, and is quick to change in the middle |
| directory, junctions | How things are named, and how a junction's names are typed and printed |
| stamp, change, route, atlas | Edits, and how they merge into a trail network |
| request, itinerary, report, units | From a hiker's words to permanent points, and back |
| park, search, detour | The best way round a route's breaks |
| device, history, journal | The rules that each device follows to sync and to survive a crash |
| network, disk, simulation | The simulated world and its faults |
| script, playback, main | The command |
| promises, merge, ledger, durability | Rules that are there only to be proved. The lemmas are in src/proofs/ |
| NAME.tests | The tests of the module NAME.stet |
| whole_scripts/ | Tests that play whole scripts through the real main, by subject |
| model/ | The model, and the scripts that are generated from it |
| helpers/ | What tests share, to start main and to build small atlases |

In test/, each .sh file runs the built program, and is named for what it protects. The .inc files hold
what they share.
