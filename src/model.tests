// A slow, plain model of the spec, which shares no code with the program. It has two paths from the
// gate to the summit, each six cells long, and works out every cell afresh from a list of deeds.

pub type Hiker = ann | bo | cy
pub type Side = east | west
pub type Mark = Int where 0 <= it <= 6
pub type Length = Int where 1 <= it <= 40

// The cells from `low` up to `high`, on one path.
pub data Cells { side: Side, low: Mark, high: Mark } where low < high

pub type Act = split | redraw(Length) | reverse | remove | restore | note | suggest(is_upward: Bool)

// An edit, with the ids of all the deeds that its hiker had heard of.
pub data Deed { id: Int, time: Int, hiker: Hiker, act: Act, cells: Cells, seen: Set<Int> }

// The deeds that one hiker has heard of.
pub data View { deeds: List<Deed> }

fn Deed.touches(self, side: Side, cell: Int) -> Bool {
  @cells.side == side and @cells.low <= cell < @cells.high
}

fn View.latest(self, is_wanted: fn(Deed) -> Bool) -> Deed? {
  try @deeds.filter(is_wanted).max_by(deed => (deed.time, deed.hiker.name))
}

// A split is made at the high end of its cells, and names the junction after its id.
pub fn View.junction_names(self, side: Side, mark: Int) -> List<Text> {
  if mark == 0 { return ["gate"] }
  if mark == 6 { return ["summit"] }
  splits = @deeds.filter(
    deed => deed.act is :split and deed.cells.side == side and deed.cells.high == mark
  )
  splits.map(deed => "j{deed.id}").sorted()
}

fn View.metres(self, side: Side, cell: Int) -> Int {
  deed = @latest(each_deed => each_deed.act is :redraw(_) and each_deed.touches(side, cell))
    else return 1
  :redraw(length) = deed.act else panic("only redraws were chosen")
  width = deed.cells.high - deed.cells.low
  length * (cell + 1 - deed.cells.low) / width - length * (cell - deed.cells.low) / width
}

// A reversal makes a cell run the other way from how its hiker saw it.
fn View.runs_upward(self, side: Side, cell: Int) -> Bool {
  deed = @latest(each_deed => each_deed.act is :reverse and each_deed.touches(side, cell))
    else return true
  not View { deeds: @deeds.filter(earlier => deed.seen.has(earlier.id)) }.runs_upward(side, cell)
}

// Whether a removal or a note is still on a cell.
pub fn View.stands(self, deed: Deed, side: Side, cell: Int) -> Bool {
  is_restored = @deeds.any(
    other => other.act is :restore and other.touches(side, cell) and other.seen.has(deed.id)
  )
  deed.touches(side, cell) and not (deed.act is :remove and is_restored)
}

data Listing { lines: List<Text> = [], segments: Int = 0, metres: Int = 0, is_broken: Bool = false }

// Steps one cell at a time, and ends a segment at each junction.
fn View.walk(self, edit listing: Listing, side: Side, from: Int, to: Int) {
  var marks: List<Int> = [from], at = from
  while at != to {
    at += (to - from).sign()
    marks.push(at)
    if not @junction_names(side, at).is_empty() {
      @add_segment(edit listing, side, marks)
      marks = [at]
    }
  }
}

fn View.add_segment(self, edit listing: Listing, side: Side, marks: [Int]) {
  cells = List.filled_by(marks.size - 1, i => min(marks[i], marks[i + 1]))
  lengths = cells.map(cell => @metres(side, cell))
  (from, to) = (marks[0], marks[cells.size])
  (start, end) = (@junction_names(side, from).join("/"), @junction_names(side, to).join("/"))
  way = if @runs_upward(side, cells[0]) == (from < to) { "forward" } else { "backward" }
  listing.segments += 1
  listing.metres += lengths.sum()
  listing.lines.push(
    "  {listing.segments}. {start} -> {end}, {lengths.sum()} m {way} on {side.name} {from}..{to}"
  )

  for (act, label) in [(Act.remove, "BREAK"), (Act.note, "note")] {
    deeds = @deeds.filter(deed => deed.act == act).sorted_by(deed => (deed.time, deed.hiker.name))
    for first in 0..cells.size {
      for deed in deeds {
        is_on = cells.map(cell => @stands(deed, side, cell))
        if not is_on[first] or (first > 0 and is_on[first - 1]) { continue }
        last = first + (is_on[first..].find(false) else cells.size - first)
        place = "{lengths[..first].sum()} to {lengths[..last].sum()} m after {start}, at {marks[first]}..{marks[last]}"
        listing.lines.push("       {label} {place}: t{deed.id} ({deed.hiker.name})")
        if act is :remove { listing.is_broken = true }
      }
    }
  }
}

fn View.route(self, title: Str, legs: [(Side, Int, Int)]) -> Text {
  var listing = Listing {}
  for (side, from, to) in legs { @walk(edit listing, side, from, to) }
  state = if listing.is_broken { "BROKEN" } else { "continuous" }
  "route {title}: {listing.metres} m, {state}\n{listing.lines.join("\n")}\n"
}

// There's always a loop, up the east path and down the west one.
pub fn View.routes(self) -> Text {
  var text = @route("loop by ann", [(:east, 0, 6), (:west, 6, 0)])
  for deed in @deeds.sorted_by(each_deed => "r{each_deed.id}") {
    :suggest(is_upward) = deed.act else continue
    Cells { side, low, high } = deed.cells
    leg: (Side, Int, Int) = if is_upward { (side, low, high) } else { (side, high, low) }
    text.add(@route("r{deed.id} by {deed.hiker.name}", [leg]))
  }

  text
}
