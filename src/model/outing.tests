// Makes up a script in which three hikers draw and edit a network, and what it should print.
import random { Rng }
import ./bypass
import ./view { Deed, Hiker, Kind, Thing, Unit, Verb, View }
import ./wish { Turn, Wish, called }

const max_metres = 40_000_000  // A script with a higher point or length is malformed.

pub const max_delay = 8  // The most ticks that a message may take when the script is played.

pub type Outing {
  pub readonly unit: Unit,
  rng: Rng,
  whim: Rng,  // Chooses the detours and reroutes.
  lines: List<Text> = ["devices ann bo cy"],
  printed: Text = "",
  pub readonly refused: List<Int> = [],           // The numbers of the lines.
  deeds: List<Deed> = [],                         // A deed's id is its position here.
  heard: List<Set<Int>> = [Set(), Set(), Set()],  // The ids that each hiker has heard of.
}

// Everyone starts with a loop round two paths, so that there's ground for their edits to clash on.
pub fn Outing.new(seed: Int, steps: Int, unit: Unit = :m) -> Outing {
  var outing = Outing { unit, rng: random.new(seed), whim: random.stream(seed, 1) }
  outing.attempt(:ann, :draw("east", "gate", "summit", 6))
  outing.attempt(:ann, :draw("west", "gate", "summit", 6))
  outing.attempt(:ann, :suggest("loop", "gate", [
    Turn { path: "east", is_downward: false, to: "summit" },
    Turn { path: "west", is_downward: false, to: "gate" },
  ]))
  outing.sync_without(:bo)
  outing.sync_without(:cy)
  for _ in 0..steps {
    outing.step()
    if outing.whim.chance(0.1) { outing.look_for_detour(Hiker.all[outing.whim.below(3)]) }
    if outing.whim.chance(0.1) { outing.reroute(Hiker.all[outing.whim.below(3)]) }
  }

  outing
}

// One hiker makes a tangle of very short paths, where detours are many and often tie. Then everyone
// looks for detours and reroutes as they go on editing it.
pub fn Outing.in_tangle(seed: Int, unit: Unit = :m) -> Outing {
  var outing = Outing(seed, 0, unit)
  for _ in 0..30 { outing.entangle(:ann) }
  outing.sync_without(:bo)
  outing.sync_without(:cy)
  for _ in 0..20 {
    hiker = Hiker.all[outing.rng.below(3)]
    if outing.rng.chance(0.3) { outing.entangle(hiker) } else { outing.step() }
    outing.look_for_detour(hiker)
    if outing.whim.chance(0.5) { outing.reroute(hiker) }
  }

  outing
}

fn Outing.entangle(edit self, hiker: Hiker) {
  wish = tangling_wish(edit @rng, @view(hiker), @deeds.size)
  @attempt(hiker, wish)
}

pub fn Outing.script(self) -> Text { @lines.join("\n") }

pub fn Outing.output(self) -> Text {
  "{@printed}-- routes on every device\n{View { deeds: @deeds }.listing(:route, @unit)}"
}

fn Outing.step(edit self) {
  hiker = Hiker.all[@rng.below(3)]
  match @rng.below(24) {
    0 | 1 => @sync_without(hiker)
    2 => @sync_while_off(hiker)
    3 => @lines.extend(["crash {hiker.name}", "restart {hiker.name}"])
    4 => @look(hiker, :route)
    5 => @look(hiker, :path)
    else => @improvise(hiker)
  }
}

pub fn Outing.improvise(edit self, hiker: Hiker) {
  wish = any_wish(edit @rng, @view(hiker), @deeds.size)
  @attempt(hiker, wish)
  if @rng.chance(if wish is :split(_, _, _) { 0.6 } else { 0.15 }) {
    @echo(Hiker.all[@rng.below(3)], wish)
  }
}

// Has a hiker make the edit that's just been made, which they may not have heard of.
fn Outing.echo(edit self, hiker: Hiker, wish: Wish) {
  if wish is :split(path, point, _) and @rng.chance(0.5) {
    @attempt(hiker, :split(path, point, "twin{@deeds.size}"))
  } else {
    @attempt(hiker, wish)
  }
}

pub fn Outing.view(self, hiker: Hiker) -> View {
  View { deeds: @deeds.filter(deed => @heard[Int(hiker)].has(deed.id)) }
}

fn Outing.sync_without(edit self, absent: Hiker) {
  @lines.extend(["partition {absent.name}", "sync"])
  @share_without(absent)
}

// The device that's off refuses its hiker. The `run` lets any replies that are on their way to it
// arrive, and be dropped, so that the model needn't guess whether it gets them later.
fn Outing.sync_while_off(edit self, absent: Hiker) {
  @lines.extend(["heal", "crash {absent.name}", "{absent.name}: note east 0..1 lost"])
  @refused.push(@lines.size)
  @lines.extend(["sync", "run {2 * max_delay}", "restart {absent.name}"])
  @share_without(absent)
}

fn Outing.share_without(edit self, absent: Hiker) {
  (a, b) = ((Int(absent) + 1) % 3, (Int(absent) + 2) % 3)
  both = @heard[a].union(@heard[b])
  @heard[a] = both
  @heard[b] = both
}

// Notes what has reached a hiker's device, where the script leaves that to chance.
pub fn Outing.hear(edit self, hiker: Hiker, has_arrived: fn(Deed) -> Bool) {
  @heard[Int(hiker)].extend(@deeds.filter(has_arrived).map(deed => deed.id))
}

fn Outing.look(edit self, hiker: Hiker, kind: Kind) {
  @lines.push("{hiker.name}: {kind.name}s")
  heading = "-- {kind.name}s on {hiker.name}'s device, at line {@lines.size}"
  @printed.add("{heading}\n{@view(hiker).listing(kind, @unit)}\n")
}

fn Outing.look_for_detour(edit self, hiker: Hiker) {
  view = @view(hiker)
  label = any_route_label(edit @whim, view)
  @lines.push("{hiker.name}: detour {label}")
  route = called(view, :route, label) else return @refused.push(@lines.size)
  naming = view.namings(:route).first_where(known => known.thing == route) else panic("it's known")
  heading = "-- detour on {hiker.name}'s device, at line {@lines.size}"
  entry = view.entry(view.title(naming), bypass.best_ways(view, route), @unit)
  @printed.add("{heading}\n{entry}\n")
}

pub fn Outing.reroute(edit self, hiker: Hiker) {
  label = any_route_label(edit @whim, @view(hiker))
  @attempt(hiker, :reroute(label))
}

fn Outing.attempt(edit self, hiker: Hiker, wish: Wish) {
  view = @view(hiker)
  id = @deeds.size
  @lines.push("{hiker.name}: {wish.words(id)}")
  grant = wish.grant(view, hiker, id) else return @refused.push(@lines.size)
  time = (view.deeds.map(deed => deed.time).max() else 0) + 1
  seen = copy @heard[Int(hiker)]
  @deeds.push(Deed { id, time, hiker, act: grant.act, namings: grant.namings, seen })
  @heard[Int(hiker)].add(id)
}

fn pick<T: Copy + Owned>(edit rng: Rng, choices: [T]) -> T {
  rng.choice(choices) else panic("there's something to choose")
}

// It's mostly one that the device prints, but may be ambiguous, or name any hiker as its author.
fn any_label(edit rng: Rng, view: View, thing: Thing) -> Text {
  label = pick(edit rng, view.labels(thing))
  word = label.cut('@').0
  match rng.below(30) {
    0 | 1 => word
    2 => "{word}@{pick(edit rng, Hiker.all).name}"
    else => label
  }
}

fn any_route_label(edit rng: Rng, view: View) -> Text {
  route = pick(edit rng, view.namings(:route)).thing
  any_label(edit rng, view, route)
}

// It's sometimes one that another hiker may choose too, or has given to another kind of thing.
fn any_word(edit rng: Rng, fresh: Str) -> Text {
  if rng.chance(0.75) { fresh } else { pick(edit rng, ["lake", "hut", "lake2"]) }
}

// It's one name, or all that are printed, or a few in any order, perhaps with a stray among them.
fn label_at(edit rng: Rng, view: View, path: Int, point: Int) -> Text {
  junction = view.junction_at(path, point) else panic("a junction's point was chosen")
  thing = Thing.junction(junction)
  if rng.chance(0.3) { return view.labels(thing).join("/") }
  count = if rng.chance(0.2) { 2 + rng.below(2) } else { 1 }
  var names = List.filled_by(count, _ => any_label(edit rng, view, thing))
  if rng.chance(0.04) {
    other = pick(edit rng, view.namings(:junction))
    stray = pick(edit rng, [Text(""), "nowhere", other.word, other.in_full()])
    names.insert(rng.below(count + 1), stray)
  }

  names.join("/")
}

fn paths_in(view: View) -> List<Int> {
  view.deeds.filter(deed => deed.act is :draw(_, _, _)).map(deed => deed.id)
}

// It's often a point that's been used, so that edits meet and overlap, or a thousandth from one.
fn any_point(edit rng: Rng, view: View, path: Int) -> Int {
  last = view.last_point(path)
  match rng.below(8) {
    0..=2 => pick(edit rng, view.marks(path))
    3 => (pick(edit rng, view.marks(path)) + pick(edit rng, [-1, 1])).clamp(0, max_metres * 1000)
    4 => rng.below(last + 1)
    else => last / 1000 * rng.below(7) / 6 * 1000
  }
}

fn any_length(edit rng: Rng) -> Int {
  if rng.chance(0.1) { max_metres } else { 1 + rng.below(40) }
}

fn any_wish(edit rng: Rng, view: View, id: Int) -> Wish {
  paths = paths_in(view)
  path = if rng.chance(0.4) { paths[0] } else { pick(edit rng, paths) }
  label = any_label(edit rng, view, :path(path))
  verb: Verb = match rng.below(16) {
    0 | 1 => return any_drawing(edit rng, view, path, id)
    2..=4 => return :split(label, any_point(edit rng, view, path), any_word(edit rng, "j{id}"))
    5 | 6 => return any_route(edit rng, view, path, any_word(edit rng, "r{id}"))
    7 => return :reverse_all(label)
    8 | 9 => :reverse
    10 | 11 => :redraw(any_length(edit rng))
    12 | 13 => :remove
    14 => :restore
    else => :note
  }

  ends = if verb is :reverse and rng.chance(0.9) {
    rng.sample(view.junction_points(path), 2).sorted()
  } else {
    List.filled_by(2, _ => any_point(edit rng, view, path)).sorted()
  }

  if ends[0] < ends[1] {
    :mark(verb, label, ends[0], ends[1])
  } else {
    :mark(verb, label, 0, view.last_point(path))
  }
}

// Half of these are on one of the first three paths, so that some legs pass many junctions. A point
// is a whole or half metre, so some segments have 0 m.
fn tangling_wish(edit rng: Rng, view: View, id: Int) -> Wish {
  paths = paths_in(view)
  path = pick(edit rng, if rng.chance(0.5) { paths.first_items(3) } else { paths[..] })
  label = view.labels(:path(path))[0]
  point = rng.below(view.last_point(path) / 500) * 500
  ends = List.filled_by(2, _ => pick(edit rng, view.namings(:junction)).in_full())
  word = "{pick(edit rng, ["a", "m", "z"])}{id}"
  match rng.below(12) {
    _ if paths.size == 2 => :draw(word, "gate", "gate", 6)
    0..=3 => :draw(word, ends[0], ends[1], 1 + rng.below(3))
    4..=8 => :split(label, point, "j{id}")
    9 => any_route(edit rng, view, path, word)
    else => :mark(:remove, label, point, point + 1)
  }
}

// Each end is new or is one of the junctions on `path`. Some are rings.
fn any_drawing(edit rng: Rng, view: View, path: Int, id: Int) -> Wish {
  ends = ["a{id}", "b{id}"].map(word => if rng.chance(0.3) {
    any_word(edit rng, word)
  } else {
    label_at(edit rng, view, path, pick(edit rng, view.junction_points(path)))
  })

  word = any_word(edit rng, "p{id}")
  :draw(word, ends[0], ends[if rng.chance(0.2) { 0 } else { 1 }], any_length(edit rng))
}

// Wanders from a junction on `first`, along up to four paths.
fn any_route(edit rng: Rng, view: View, first: Int, word: Str) -> Wish {
  var path = first, point = pick(edit rng, view.junction_points(first)), turns = List<Turn>()
  start = label_at(edit rng, view, path, point)
  for _ in 0..1 + rng.below(4) {
    here = view.junction_at(path, point)
    exits = paths_in(view).flat_map(other => {
      view.marks(other)
        .filter(mark => view.junction_at(other, mark) == here)
        .map(mark => (other, mark))
    })

    (next, from) = if rng.chance(0.05) { (first, 0) } else { pick(edit rng, exits) }
    (path, point) =
      (next, pick(edit rng, view.junction_points(next).filter(other => other != from)))
    turns.push(Turn {
      path: any_label(edit rng, view, :path(path)),
      is_downward: rng.chance(if point < from { 0.5 } else { 0.05 }),
      to: label_at(edit rng, view, path, point),
    })
  }

  :suggest(word, start, turns)
}

test "outings meet the rare cases that they're meant to" {
  outings = List.filled_by(20, seed => Outing(seed, 120))
  output = outings.map(outing => outing.output()).join("")
  for sign in ["path lake@", "route lake@", "-> lake@", "/twin", "BREAK", ", continuous"] {
    expect output.contains(sign)
  }

  refused =
    outings.flat_map(outing => outing.refused.map(line => outing.lines[line - 1])).join("\n")
  for verb in [
    "draw", "split", "redraw", "reverse", "remove", "restore", "note", "suggest", "detour",
    "reroute",
  ] {
    expect refused.contains(": {verb} ")
  }

  joined = outings.flat_map(outing => outing.lines.filter(line => line.contains("/twin")))
  for verb in ["draw", "suggest"] {
    expect joined.any(line => line.contains(": {verb} ") and not refused.contains(line))
  }

  expect refused.contains("/ ") and refused.contains("/nowhere")
  deeds = outings.flat_map(outing => outing.deeds)
  expect deeds.size > 2 * outings.sum(outing => outing.refused.size)
  expect deeds.count(deed => deed.act is :mark(:restore, _)) > outings.size
  expect deeds.any(deed => deed.act is :draw(_, start, end) and start == end)
  expect deeds.any(deed => deed.act is :draw(_, start, _) and start.point % 1000 != 0)
}

// Whether the deeds are different reroutes of one route, made by hikers who were apart.
fn are_rivals(a: Deed, b: Deed) -> Bool {
  a.act is :reroute(ours, _)
    and b.act is :reroute(theirs, _)
    and ours == theirs
    and a.act != b.act
    and not a.seen.has(b.id)
    and not b.seen.has(a.id)
}

test "tangles meet the rare cases that they're meant to" {
  outings = List.filled_by(20, seed => Outing.in_tangle(seed))
  output = outings.map(outing => outing.output()).join("")
  walks = output.split_text("-- ").filter(block => block.starts_with("detour"))
  mended = walks.filter(walk => walk.contains("(detour)"))
  expect mended.size > walks.size / 5 and mended.any(walk => walk.contains("BROKEN"))
  expect mended.any(walk => walk.count("(detour)") > 4)
  expect output.lines().any(line => line.contains(", 0 m ") and line.ends_with("(detour)"))
  expect output.lines().any(line => line.contains("rerouted by") and line.ends_with("BROKEN"))
  expect outings.any(outing => outing.deeds.any(a => outing.deeds.any(b => are_rivals(a, b))))
}
