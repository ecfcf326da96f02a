# Trails Split and Rejoined

Hikers' devices merge their edits to a trail network. A suggested route stays continuous while other
people split, reverse or redraw its paths, and is shown as broken where a stretch is removed. Anyone
can find a way round the break, and make that the route. The command plays a script of edits on
simulated devices, which crash and talk over a faulty network. Then it brings them all back into
touch, and prints each route.

    stet build
    tmp/main examples/washout.trails
    tmp/main examples/washout.trails --seed 7 --loss 60 --repeat 30 --delay 20 --crash 10

Both runs print [the same routes](examples/washout.out), and a count of the faults on standard error.
Here is bo's view of ann's loop, after bo and cy each split the ridge and cy marked a washout:

    route loop by ann: 3100 m, BROKEN
      1. gate -> saddle, 400 m forward on ridge 0..400
      2. saddle -> cairn, 400 m forward on ridge 400..800
           BREAK 100 to 250 m after saddle, at 500..650: washed out (cy)
      3. cairn -> summit, 400 m forward on ridge 800..1200
           note 100 to 120 m after cairn, at 900..920: spring (ann)
      4. summit -> gate, 1900 m forward on valley 1900..0

Numbers such as `400..800` are **permanent points**. A point is named by how many metres along the
path it was when the path was first drawn, like a milepost, and no later edit renames it. `forward`
and `backward` say whether the walker goes the way that the segment now runs.

## Units

`--units` takes `m` (the default), `km` or `mi`, and prints every distance in that unit:

    route loop by ann: 1.93 mi, BROKEN
      1. gate -> saddle, 0.25 mi forward on ridge 0..400
      2. saddle -> summit, 0.50 mi forward on ridge 400..1200
           BREAK 0.06 to 0.16 mi after saddle, at 500..650: washed out (cy)
      3. summit -> gate, 1.18 mi forward on valley 1900..0

Each distance is converted from its whole metres and rounded to the nearest hundredth, with a half
going up. A mile is 1609.344 m. Permanent points, the words of notes and removals, and error messages
stay as they are. Scripts still give lengths in metres, and detours are still chosen by metres.

A first line gives the total of the segments that are printed below it, with one exception, since a
split must never change a route's length. Where a route or a detour runs on through a split that its
hiker didn't name as the end of a leg, the segments on both sides are added up before they're rounded.
So a route of 1.01 km is still 1.01 km when it's been split into two segments of 0.51 km.

## Scripts

A script is read from a file or from standard input. It begins with `devices ann bo cy`, and has one
command on each line. A line that begins with `#` is a comment.

| A hiker's command | What it does, on that hiker's device |
|-|-|
| `ann: draw ridge gate summit 1200` | Draws a path of 1200 m between two junctions, and makes either one if it's new |
| `ann: suggest up gate ridge summit` | Suggests a route: a junction, and then any number of paths, each with the junction where it's left. `-ring` follows a path toward its lower points, which is needed only to or from a ring's first junction |
| `ann: split ridge 400 saddle` | Makes a junction at point 400 |
| `ann: redraw ridge 100..300 450` | Makes that stretch 450 m long, with its points spread evenly |
| `ann: reverse ridge 0..400` | Reverses the segments between two junctions, or with no stretch, the whole path |
| `ann: remove ridge 500..650 washed out` | Removes a stretch. The reason is optional |
| `ann: restore ridge 500..650` | Lifts the removals there that this device has heard of |
| `ann: note ridge 900..920 spring` | Attaches a note to a stretch |
| `ann: routes`, `ann: paths` | Prints what this device shows now |
| `ann: detour up` | Prints the best way to walk a route round the breaks that this device knows of, and changes nothing |
| `ann: reroute up` | Makes that walk the route, for everyone. It's refused if the walk would still be broken |

**A redraw replaces any earlier redraws within its stretch.** So it can change the distances to the
junctions there, even if its total stays the same. If `redraw ridge 0..400 900` has put the saddle
900 m along a ridge of 1700 m, `redraw ridge 0..1200 1700` puts it 566 m along.

A junction can be typed just as the device prints it. One that has several names is printed as
`gap/saddle`. In `suggest`, or at either end of a `draw`, give one or more of those names in any order,
each with its author if need be, as in `saddle/gap@ann`. The line is refused unless each of them, by
itself, means that one junction.

A note or a reason may have the invisible direction marks that come with pasted Hebrew or Arabic
(U+200E, U+200F and U+061C). Anywhere else outside a comment, they make the script wrong.

| A command for the network | What it does |
|-|-|
| `sync` | Runs until the devices that can reach each other have the same edits |
| `run 20` | Runs for 20 ticks. Between `run`s and `sync`s no time passes, so edits are concurrent |
| `partition ann \| bo`, `heal` | Cuts the devices into groups, with one more for those that aren't listed, and joins them again |
| `crash ann`, `restart ann` | Turns a device off, which loses its memory but not its disk, and on again |

The exit code is 0, or 1 if a device refused a line (the script goes on), 2 for a wrong script or
option, 3 if the faults were so bad that a sync gave up, and 4 if the output couldn't be written.

Ten thousand edits on five devices take a few seconds, if the script syncs only now and then. Each
crash replays that device's whole journal, so 50,000 take about a minute, and 10,000 with a `sync`
after each take about two minutes. With `--crash 0`, those take seconds too. The times are much the
same if the edits are all along one path, in any order.

## Detours

    route loop by ann, rerouted by bo: 2250 m, continuous
      1. gate -> saddle, 400 m forward on ridge 0..400
      2. saddle -> cairn, 550 m forward on bypass 0..550 (detour)
      3. cairn -> summit, 400 m forward on ridge 800..1200
      4. summit -> gate, 900 m backward on valley 900..0

Both commands start afresh from the route as it was first suggested. They mend each broken **leg**,
from one junction that its hiker named to the next, by itself.

- A detour leaves the leg at a junction, and rejoins it at a different one further along. In between
  it doesn't touch the leg, pass a junction twice or use a segment that has any removed ground.
- The detours that are chosen clear all of the leg's breaks with the **least change**, which is their
  metres plus the metres that they skip. If none can, the leg stays as it is.
- A tie goes to the shorter walk. After that, where the walks first part, it goes to staying on the
  leg, then to the path that `paths` lists first, and then to going toward higher points.

A rerouted route keeps to the ground that was chosen, and breaks if some of that is removed. Only
another reroute moves it, and one that needs no detour puts it back as it was first suggested.

In a park of 25,000 paths, either command usually takes less than half a second, even with thousands
of breaks. It's slower if each of many breaks needs a search of the whole park: 2,500 such breaks
among 15,000 paths take about ten seconds.

## What's proved, and what's tested

The proofs cover every input, but they stop short in three ways:

- They're about the edits that a device has, and what it works out from them. Turning a script's line
  into the right edit is mostly only tested. So is all that's printed, apart from each route's first
  line in `routes` and the closing list.
- They take one step of a device at a time. That every edit reaches every device in the end is only
  tested.
- They don't rule out a panic, or a call that never ends.

**Proved of routes** (in promises, itinerary, atlas, report and units). A leg runs from one junction
that the route's hiker named to the next.

- A route's legs meet at junctions, and no later edit parts them.
- Only a reroute changes which ground a route follows, or which way. That goes for its detours too.
- A rerouted route is the whole walk of its latest reroute. Its first line names that reroute's hiker
  just if some of the walk is marked as a detour.
- A route's segments cover its ground end to end, in order and in its direction, and none runs through
  a split. So two splits both take effect, with no gap or overlap.
- Each segment has a break on just the ground that's removed, and each note on just its own ground.
- A route's first line gives its length, and says `BROKEN` just if it uses removed ground. In km or
  miles, the length is the sum of its legs or their detoured parts, each rounded by itself. That can
  differ from the sum of the printed segments (see [Units](#units)).
- A split never changes that length, in any units, or whether some ground is walked `forward` or
  `backward`.
- Rounding gives the nearest hundredth of a kilometre or a mile, and a half goes up.

**Proved of paths** (in layer, survey, path, request and merge):

- Each bit of a path has one length, from the latest redraw there if any, and one direction, from the
  latest reversal there if any. No segment runs both ways, and no length is negative.
- A redrawn stretch gets its new length, spread evenly, except where a later redraw overlaps it. The
  rest of the path keeps its own.
- A reversal turns all of its stretch round from the way that its device had it, except where a later
  reversal overlaps it. It turns nothing else, and changes no walk's segments, lengths, breaks or notes.
- A restoration lifts the removals that its device had on its stretch, just there, and no others.
- Devices that have the same edits, in any order, have the same routes, and the same paths with the
  same ends, splits, lengths, directions, removed ground and noted ground.

**Proved of each step that a device takes** (in device, history, ledger, journal and durability). To
sync, a device sends another a summary of the edits that it has, and that one answers.

- A device applies no edit twice, however late or often a message comes.
- It applies an edit only after all those that the edit's author had seen. The proof assumes that it
  and the sender have done so up to now, and that a device hasn't lost any of its own edits.
- If it has edits that a summary lacks, it answers with at least one of them.
- It takes all the new edits in an answer, unless its save fails or it no longer has all that its
  summary listed.
- When it makes or receives an edit, it uses it only after its disk has confirmed the save. So all
  that it has is on that disk.
- A restart gives back every saved edit, in order, whatever an unfinished save has left after them.
- A save that's cut short, with or without zeros in place of the rest, leaves all of its edits just as
  they were made, or none of them. Those are the only ways in which the simulated disk fails.

**Checked on every run,** by a panic: that a route, a reroute or a reversal arrives after its paths
and junctions, that a route's legs meet as it arrives, that a device's disk has no edit twice, and that
all devices end up printing the same routes.

The search for detours isn't proved, but its answer for each leg is checked on every call, by a panic.
From that check it's proved (in detour and request) that a detoured walk has no gap, reaches each
junction that its hiker named, in order, and leaves each unbroken leg as it is. Its detours use no
ground that the choosing device knew was removed, and nor does any part of a reroute.

**Only tested:**

- Reading a script and its options, finding what a name means, and which lines are accepted or refused.
  That includes that a junction can be typed as it's printed, and that no name has a direction mark.
- That an edit is what its hiker asked for: a new path's ends and length, a redraw's length, the place
  of a split, redraw, removal or note, and a route's paths and directions.
- That the detours are allowed ones, have the least change and win any tie, that just their segments
  are marked, and that a leg is left broken only if none clear it.
- That a split or a reversal doesn't change which detours a new search chooses, or their rounded length.
- What's printed: all of `paths` and `detour`, and all of a route below its first line. That includes
  names, words, order and the distances to breaks and notes, and that nothing is left out or listed
  twice.
- That a rounded distance is written rightly with two decimals, even on a route's first line, that a
  first line is the sum of the segments where [Units](#units) says so, and that the units change nothing
  else.
- The simulation, and a hiker's repeating of an edit that a crash interrupted.
- Speed. The scripts in test/ time each kind of edit to a path, in any order on one path, against as
  many on 2,000 paths. They also time names that hikers share against names that differ.

The main tests play generated scripts through lost, repeated and late messages, partitions, crashes
and torn writes, and compare what's printed and which lines are refused with a separate model. Their
hikers draw paths while apart, start them at splits, make rings, suggest routes of several legs, clash
over names, join a junction's names, sync while a device is off, and go on editing in the middle of a
sync. They also look for detours and reroute, in tangles of short paths where many walks tie. The model
chooses by trying every allowed detour. Some scripts are played in km or miles.

## Where things are

| In src/ | |
|-|-|
| stretch, layer, survey, locator, markings, path | One path: its points, lengths, splits, directions, removals and notes |
| block_list | The list that keeps those in order, and is quick to change in the middle |
| directory, junctions | How things are named, and how a junction's names are typed and printed |
| stamp, change, route, atlas | Edits, and how they merge into a trail network |
| request, itinerary, report, units | From a hiker's words to permanent points, and back |
| park, search, detour | The best way round a route's breaks |
| device, history, journal | The rules that each device follows to sync and to survive a crash |
| network, disk, simulation | The simulated world and its faults |
| script, playback, main | The command |
| promises, merge, ledger, durability | Rules that are there only to be proved. The lemmas are in src/proofs/ |
| NAME.tests | The tests of the module NAME.stet |
| whole_scripts/ | Tests that play whole scripts through the real main, by subject |
| model/ | The model, and the scripts that are generated from it |
| helpers/ | What tests share, to start main and to build small atlases |
