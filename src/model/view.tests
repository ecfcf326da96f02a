// A slow, plain model of the spec, which shares no code with the program. It keeps only a list of
// deeds, and works out each little cell of a path afresh from them.

pub type Hiker = ann | bo | cy
pub type Unit = m | km | mi

// A path is known by the id of the deed that drew it. Points are counted in thousandths.
pub data Spot { path: Int, point: Int }
pub data Ground { path: Int, low: Int, high: Int }
pub data Way { path: Int, from: Int, to: Int, is_detour: Bool = false }

pub type Verb = redraw(metres: Int) | reverse | remove | restore | note

pub type Act =
  | draw(metres: Int, start: Spot, end: Spot)
  | split(Spot)
  | mark(Verb, Ground)
  | suggest
  | reroute(route: Thing, ways: List<Way>)

pub type Kind = path | junction | route
pub type Thing = path(id: Int) | junction(Spot) | route(id: Int, ways: List<Way>)
pub data Naming { word: Text, hiker: Hiker, thing: Thing }

// An edit, with the names that it gave, and the ids of all the deeds that its hiker had heard of.
pub data Deed { id: Int, time: Int, hiker: Hiker, act: Act, namings: List<Naming>, seen: Set<Int> }

// The deeds that one hiker has heard of.
pub data View { deeds: List<Deed> }

pub fn point_text(point: Int) -> Text {
  "{point / 1000}.{(point % 1000).zero_pad(3)}".without_trailing_zeros()
}

pub table Thing.kind(self) -> Kind {
  :path(_)     => :path
  :junction(_) => :junction
  :route(_, _) => :route
}

pub fn View.namings(self, kind: Kind) -> List<Naming> {
  var found = List<Naming>()
  for deed in @deeds {
    found.extend(deed.namings.filter(naming => naming.thing.kind() == kind))
  }

  found.sorted_by(naming => (naming.word[..], naming.hiker.name))
}

// The different things that have been given a word.
pub fn View.meanings(self, kind: Kind, word: Str) -> List<Thing> {
  var things = List<Thing>()
  for naming in @namings(kind) {
    if naming.word == word { things.push_unique(naming.thing) }
  }

  things
}

pub fn Naming.in_full(self) -> Text { "{@word}@{@hiker.name}" }

fn View.label(self, naming: Naming) -> Text {
  if @meanings(naming.thing.kind(), naming.word).size == 1 { naming.word } else { naming.in_full() }
}

pub fn View.labels(self, thing: Thing) -> List<Text> {
  namings = @namings(thing.kind()).filter(naming => naming.thing == thing)
  Set.of(namings.map(naming => @label(naming))).keys()
}

// The path's last point, and the junctions at its two ends.
fn View.ends(self, path: Int) -> (Int, Spot, Spot) {
  deed = @deeds.first_where(known => known.id == path) else panic("the path is known")
  :draw(metres, start, end) = deed.act else panic("a path's id is that of its drawing")
  (metres * 1000, start, end)
}

pub fn View.last_point(self, path: Int) -> Int { @ends(path).0 }

pub fn View.junction_at(self, path: Int, point: Int) -> Spot? {
  (last, start, end) = @ends(path)
  spot = Spot { path, point }
  if point == 0 { return start }
  if point == last { return end }
  if @deeds.any(deed => deed.act == :split(spot)) { spot } else { none }
}

// Each of the path's points that a deed mentions, in rising order. The ground between two of them
// is a cell, which is known by its low point.
pub fn View.marks(self, path: Int) -> List<Int> {
  var marks = Set.of([0, @last_point(path)])
  for deed in @deeds {
    if deed.act is :split(spot) and spot.path == path { marks.add(spot.point) }
    if deed.act is :mark(_, ground) and ground.path == path {
      marks.extend([ground.low, ground.high])
    }
  }

  marks.keys().sorted()
}

pub fn View.junction_points(self, path: Int) -> List<Int> {
  @marks(path).filter(point => @junction_at(path, point) is not none)
}

// What the deed did to a cell, if anything.
fn Deed.verb_at(self, path: Int, cell: Int) -> Verb? {
  :mark(verb, ground) = @act else return none
  if ground.path == path and ground.low <= cell < ground.high { verb } else { none }
}

fn View.latest(self, is_wanted: fn(Deed) -> Bool) -> Deed? {
  try @deeds.filter(is_wanted).max_by(deed => (deed.time, deed.hiker.name))
}

fn View.metres(self, path: Int, low: Int, high: Int) -> Int {
  deed = @latest(known => known.verb_at(path, low) is some(:redraw(_)))
    else return high / 1000 - low / 1000
  :mark(:redraw(metres), ground) = deed.act else panic("only redraws were chosen")
  width = ground.high - ground.low
  metres * (high - ground.low) / width - metres * (low - ground.low) / width
}

// A reversal makes a cell run the other way from how its hiker saw it.
fn View.runs_upward(self, path: Int, cell: Int) -> Bool {
  deed = @latest(known => known.verb_at(path, cell) is some(:reverse)) else return true
  not View { deeds: @deeds.filter(earlier => deed.seen.has(earlier.id)) }.runs_upward(path, cell)
}

// Whether the deed is a removal or a note, as `verb` says, that's still on a cell.
pub fn View.stands(self, deed: Deed, verb: Verb, path: Int, cell: Int) -> Bool {
  if deed.verb_at(path, cell) != verb { return false }
  verb is :note
    or not @deeds.any(
      other => other.verb_at(path, cell) is some(:restore) and other.seen.has(deed.id)
    )
}

// In metres, or else in hundredths of the unit. What's left over goes up if it's half or more.
fn Unit.count(self, metres: Int) -> Int {
  step = match self {
    :m => return metres
    :km => 1_000_000
    :mi => 1_609_344
  }

  metres * 100_000 / step + if 2 * (metres * 100_000 % step) >= step { 1 } else { 0 }
}

fn Unit.digits(self, count: Int) -> Text {
  if self is :m { "{count}" } else { "{count / 100}.{(count % 100).zero_pad(2)}" }
}

data Listing {
  unit: Unit = :m,
  lines: List<Text> = [],
  segments: Int = 0,
  metres: Int = 0,
  is_broken: Bool = false,
}

// Steps one cell at a time, and ends a segment at each junction.
fn View.walk(self, edit listing: Listing, way: Way) {
  rising = @marks(way.path).filter(mark => min(way.from, way.to) <= mark <= max(way.from, way.to))
  var marks = List<Int>()
  for at in if way.from < way.to { rising } else { rising.reversed() } {
    marks.push(at)
    if marks.size > 1 and @junction_at(way.path, at) is not none {
      @add_segment(edit listing, way.path, marks, way.is_detour)
      marks = [at]
    }
  }
}

// The way's length, and whether it's broken.
pub fn View.measure(self, way: Way) -> (Int, Bool) {
  var listing = Listing {}
  @walk(edit listing, way)
  (listing.metres, listing.is_broken)
}

fn View.junction_label(self, path: Int, point: Int) -> Text {
  @labels(:junction(@junction_at(path, point) else panic("a way ends at junctions"))).join("/")
}

fn span_text(from: Int, to: Int) -> Text { "{point_text(from)}..{point_text(to)}" }

fn View.add_segment(self, edit listing: Listing, path: Int, marks: [Int], is_detour: Bool) {
  cells = List.filled_by(marks.size - 1, i => min(marks[i], marks[i + 1]))
  lengths = List.filled_by(cells.size, i => @metres(path, cells[i], max(marks[i], marks[i + 1])))
  (from, to) = (marks[0], marks[cells.size])
  (start, end) = (@junction_label(path, from), @junction_label(path, to))
  expect cells.all(cell => @runs_upward(path, cell) == @runs_upward(path, cells[0]))
  way = if @runs_upward(path, cells[0]) == (from < to) { "forward" } else { "backward" }
  ground =
    "{@labels(:path(path))[0]} {span_text(from, to)}{if is_detour { " (detour)" } else { "" }}"
  listing.segments += 1
  listing.metres += lengths.sum()
  unit = listing.unit
  length = "{unit.digits(unit.count(lengths.sum()))} {unit.name}"
  listing.lines.push("  {listing.segments}. {start} -> {end}, {length} {way} on {ground}")

  deeds = @deeds
    .filter(deed => deed.act is :mark(_, marked) and marked.path == path)
    .sorted_by(deed => (deed.time, deed.hiker.name))
  for (verb, label) in [(Verb.remove, "BREAK"), (Verb.note, "note")] {
    standing = deeds.map(deed => cells.map(cell => @stands(deed, verb, path, cell)))
    for first in 0..cells.size {
      for i, deed in deeds {
        is_on = standing[i]
        if not is_on[first] or (first > 0 and is_on[first - 1]) { continue }
        last = first + (is_on[first..].find(false) else cells.size - first)
        ends = [first, last].map(cell => unit.digits(unit.count(lengths[..cell].sum())))
        distance = "{ends[0]} to {ends[1]} {unit.name} after {start}"
        place = "{distance}, at {span_text(marks[first], marks[last])}"
        listing.lines.push("       {label} {place}: t{deed.id} ({deed.hiker.name})")
        if verb is :remove { listing.is_broken = true }
      }
    }
  }
}

// A path is listed a segment at a time, each in the direction that it runs.
fn View.ways(self, thing: Thing) -> List<Way> {
  if thing is :route(_, ways) { return ways }
  :path(path) = thing else panic("junctions aren't listed")
  points = @junction_points(path)
  List.filled_by(points.size - 1, i => if @runs_upward(path, points[i]) {
    Way { path, from: points[i], to: points[i + 1] }
  } else {
    Way { path, from: points[i + 1], to: points[i] }
  })
}

pub fn View.title(self, naming: Naming) -> Text {
  "{naming.thing.kind().name} {@label(naming)} by {naming.hiker.name}"
}

// Each way is rounded by itself. A path's ways are its segments, and a route's are its legs.
pub fn View.entry(self, title: Str, ways: [Way], unit: Unit) -> Text {
  var listing = Listing { unit }, total = 0
  for way in ways {
    before = listing.metres
    @walk(edit listing, way)
    total += unit.count(listing.metres - before)
  }

  state = if listing.is_broken { "BROKEN" } else { "continuous" }
  "{title}: {unit.digits(total)} {unit.name}, {state}\n{listing.lines.join("\n")}\n"
}

// What `routes` or `paths` prints.
pub fn View.listing(self, kind: Kind, unit: Unit = :m) -> Text {
  var text = ""
  for naming in @namings(kind) {
    var title = @title(naming), ways = @ways(naming.thing)
    last_reroute = @latest(deed => deed.act is :reroute(route, _) and route == naming.thing)
    if last_reroute is some(deed) and deed.act is :reroute(_, chosen) {
      ways = chosen
      if ways.any(way => way.is_detour) { title.add(", rerouted by {deed.hiker.name}") }
    }

    text.add(@entry(title, ways, unit))
  }

  if text.is_empty() { "no {kind.name}s\n" } else { text }
}
