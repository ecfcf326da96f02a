# Trails Split and Rejoined

Hikers' devices merge their edits to a trail network. A suggested route stays continuous while other
people split, reverse or redraw its paths, and is shown as broken where a stretch is removed. The
command plays a script of edits on simulated devices, which crash and talk over a faulty network.
Then it brings them all back into touch, and prints each route.

    stet build
    tmp/main examples/washout.trails
    tmp/main examples/washout.trails --seed 7 --loss 60 --repeat 30 --delay 20 --crash 10

Both runs print [the same routes](examples/washout.out), and a count of the faults on standard error.
Here is bo's view of ann's loop, after bo and cy each split the ridge and cy marked a washout:

    route loop by ann: 3100 m, BROKEN
      1. gate -> saddle, 400 m forward on ridge 0..400
      2. saddle -> cairn, 400 m forward on ridge 400..800
           BREAK 100 to 250 m after saddle, at 500..650: washed out (cy)
      3. cairn -> summit, 400 m forward on ridge 800..1200
           note 100 to 120 m after cairn, at 900..920: spring (ann)
      4. summit -> gate, 1900 m forward on valley 1900..0

Numbers such as `400..800` are **permanent points**. A point is named by how many metres along the
path it was when the path was first drawn, like a milepost, and no later edit renames it. `forward`
and `backward` say whether the walker goes the way that the segment now runs.

## Scripts

A script is read from a file or from standard input. It begins with `devices ann bo cy`, and has one
command on each line. A line that begins with `#` is a comment.

| A hiker's command | What it does, on that hiker's device |
|-|-|
| `ann: draw ridge gate summit 1200` | Draws a path of 1200 m between two junctions, and makes either one if it's new |
| `ann: suggest up gate ridge summit` | Suggests a route: a junction, and then any number of paths, each with the junction where it's left. `-ring` follows a path toward its lower points, which matters only on a ring |
| `ann: split ridge 400 saddle` | Makes a junction at point 400 |
| `ann: redraw ridge 100..300 450` | Makes that stretch 450 m long |
| `ann: reverse ridge 0..400` | Reverses the segments between two junctions, or with no stretch, the whole path |
| `ann: remove ridge 500..650 washed out` | Removes a stretch. The reason is optional |
| `ann: restore ridge 500..650` | Lifts the removals there that this device has heard of |
| `ann: note ridge 900..920 spring` | Attaches a note to a stretch |
| `ann: routes`, `ann: paths` | Prints what this device shows now |

| A command for the network | What it does |
|-|-|
| `sync` | Runs until the devices that can reach each other have the same edits |
| `run 20` | Runs for 20 ticks. Between `run`s and `sync`s no time passes, so edits are concurrent |
| `partition ann \| bo`, `heal` | Cuts the devices into groups, with one more for those that aren't listed, and joins them again |
| `crash ann`, `restart ann` | Turns a device off, which loses its memory but not its disk, and on again |

The exit code is 0, or 1 if a device refused a line (the script goes on), 2 for a wrong script or
option, 3 if the faults were so bad that a sync gave up, and 4 if the output couldn't be written.

Ten thousand edits on five devices take about two seconds. Each crash replays that device's whole
journal, so 50,000 take about a minute, and much less with `--crash 0`.

## What's proved, and what's tested

These are **proved** for every path, and every walk from one of its points to another
(the claims are in promises, path, markings and survey, in src/):

- A split doesn't change the walk's length. Its segments still run end to end, from the walk's start
  to its finish, and all in its direction.
- After two splits, no segment runs through either one. Each bit of the walk's ground is in exactly
  one segment.
- Each segment has a break on just the ground that's removed, and each note on just its own ground.
- A restoration lifts only the removals that it lists, and only on its stretch.
- A reversal changes none of the walk's segments, lengths, breaks or notes.
- No length is negative.

It's also proved that a running device changes only after its disk has confirmed a write, so an edit
that's refused or interrupted leaves its memory as it was.

The rest is **only tested**: that a route's legs join up, the lengths that redraws give, which way a
segment runs, which removals a restoration lists, names, the printed text, recovery from a crash, and
that every edit reaches every device once. The main test plays generated scripts through lost,
repeated and late messages, partitions, crashes and torn writes, and compares all that's printed with
a separate model. That all devices end up showing the same routes is also **checked on every run**.

## Where things are

| In src/ | |
|-|-|
| stretch, layer, survey, markings, path | One path: its points, lengths, splits, directions, removals and notes |
| stamp, change, directory, atlas | Edits, and how they merge into a trail network |
| request, report | From a hiker's words to permanent points, and back |
| device, history, journal | The rules that each device follows to sync and to survive a crash |
| network, disk, simulation | The simulated world and its faults |
| script, playback, main | The command |
