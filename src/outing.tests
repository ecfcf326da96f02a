// Makes up a script in which three hikers edit the model's two paths, and what it should print.
import random { Rng }
import ./model { Act, Cells, Deed, Hiker, Side, View }

pub type Outing {
  lines: List<Text>,
  printed: Text = "",
  deeds: List<Deed> = [],  // A deed's id is its position here.
  heard: List<Set<Int>>,   // The ids that each hiker has heard of.
}

pub fn Outing.new(seed: Int, steps: Int) -> Outing {
  var rng = random.new(seed)
  var outing = Outing {
    lines: [
      "devices ann bo cy",
      "ann: draw east gate summit 6",
      "ann: draw west gate summit 6",
      "ann: suggest loop gate east summit west gate",
      "sync",
    ],
    heard: [Set(), Set(), Set()],
  }

  for _ in 0..steps {
    hiker = Hiker.all[rng.below(3)]
    match rng.below(10) {
      0 | 1 => outing.sync_without(hiker)
      2 => outing.lines.extend(["crash {hiker.name}", "restart {hiker.name}"])
      3 => outing.look(hiker)
      else => outing.attempt(hiker, any_act(edit rng), any_cells(edit rng))
    }
  }

  outing
}

pub fn Outing.script(self) -> Text { @lines.join("\n") }

pub fn Outing.output(self) -> Text {
  "{@printed}-- routes on every device\n{View { deeds: @deeds }.routes()}"
}

fn any_act(edit rng: Rng) -> Act {
  match rng.below(9) {
    0 => :split
    1 | 2 => :redraw(1 + rng.below(40))
    3 | 4 => :reverse
    5 => :remove
    6 => :restore
    7 => :note
    else => :suggest(rng.chance(0.5))
  }
}

fn any_cells(edit rng: Rng) -> Cells {
  marks = rng.sample([0, 0, 1, 2, 3, 4, 5, 6, 6], 2).sorted()
  side = Side.all[rng.below(2)]
  if marks[0] == marks[1] {
    Cells { side, low: 0, high: 6 }
  } else {
    Cells { side, low: marks[0], high: marks[1] }
  }
}

fn Outing.view(self, hiker: Hiker) -> View {
  View { deeds: @deeds.filter(deed => @heard[Int(hiker)].has(deed.id)) }
}

fn Outing.sync_without(edit self, absent: Hiker) {
  @lines.extend(["partition {absent.name}", "sync"])
  (a, b) = ((Int(absent) + 1) % 3, (Int(absent) + 2) % 3)
  both = @heard[a].union(@heard[b])
  @heard[a] = both
  @heard[b] = both
}

fn Outing.look(edit self, hiker: Hiker) {
  @lines.push("{hiker.name}: routes")
  @printed.add(
    "-- routes on {hiker.name}'s device, at line {@lines.size}\n{@view(hiker).routes()}\n"
  )
}

fn Outing.attempt(edit self, hiker: Hiker, act: Act, cells: Cells) {
  view = @view(hiker)
  time = (view.deeds.map(deed => deed.time).max() else 0) + 1
  deed = Deed { id: @deeds.size, time, hiker, act, cells, seen: @heard[Int(hiker)] }
  words = request_for(deed, view) else return
  @lines.push("{hiker.name}: {words}")
  @heard[Int(hiker)].add(deed.id)
  @deeds.push(deed)
}

// Returns none if the hiker's device should refuse the deed.
fn request_for(deed: Deed, view: View) -> Text? {
  Cells { side, low, high } = deed.cells
  place = "{side.name} {low}..{high}"
  (lower, upper) = (view.junction_names(side, low), view.junction_names(side, high))
  match deed.act {
    :split => if upper.is_empty() { "split {side.name} {high} j{deed.id}" } else { none }
    :redraw(length) => "redraw {place} {length}"
    :reverse => if lower.is_empty() or upper.is_empty() { none } else { "reverse {place}" }
    :remove => "remove {place} t{deed.id}"
    :note => "note {place} t{deed.id}"
    :restore => {
      cells = List.filled_by(high - low, i => low + i)
      removals = view.deeds.filter(other => other.act is :remove)
      if removals.any(removal => cells.any(cell => view.stands(removal, side, cell))) {
        "restore {place}"
      } else {
        none
      }
    }
    :suggest(true) => "suggest r{deed.id} {try lower.first()} {side.name} {try upper.last()}"
    :suggest(false) => "suggest r{deed.id} {try upper.first()} {side.name} {try lower.last()}"
  }
}
