import random
import ./change { Piece }
import ./detour
import ./model/view { Hiker }
import ./model/outing { Outing }
import ./stamp { Stamp }
import ./stretch { Offset }
import ./atlas { Atlas }

const harsh = Faults { loss: 30, repeat: 30, delay: 8, crash: 10 }

// Plays the outing's lines from the one at `start`, and returns how many it has.
fn catch_up(edit simulation: Simulation, outing: Outing, start: Int) -> Int {
  lines = script.parse(outing.script()).lines
  for line in lines[start..] {
    is_refused = {
      perform(edit simulation, line, :m)
      false
    } catch Refusal(_) {
      true
    }

    expect is_refused == outing.refused.has(line.number)
  }

  lines.size
}

// Nobody waits for a sync here, so hikers build on whichever edits have happened to reach them.
test "in the middle of a sync, a device shows just the edits that it has" (seed: Int) {
  set_time_limit(120s)
  var rng = random.new(seed), outing = Outing(seed, 0)
  var simulation = Simulation(["ann", "bo", "cy"], harsh, seed)
  var played = catch_up(edit simulation, outing, 0)
  for step in 0..80 {
    outing.improvise(Hiker.all[rng.below(3)])
    if step % 4 == 0 { outing.reroute(Hiker.all[rng.below(3)]) }
    played = catch_up(edit simulation, outing, played)
    for _ in 0..rng.below(4) { simulation.tick() }
    for index, hiker in Hiker.all {
      device = simulation.device(index)
      outing.hear(hiker, deed => device.history.has(Stamp {
        time: deed.time,
        author: deed.hiker.name,
      }))

      view = outing.view(hiker)
      ids = Set.of(view.deeds.map(deed => deed.id))
      expect device.history.size == ids.size
      expect view.deeds.all(deed => ids.has_all(deed.seen))
      if step % 10 == 9 {
        expect report.routes(device.atlas) == view.listing(:route)
        expect report.paths(device.atlas) == view.listing(:path)
      }
    }
  }
}

// The pieces that each route's detour would have.
fn detoured_walks(atlas: Atlas) -> List<List<Piece>> {
  atlas.routes.names().map(route => detour.walk(atlas, route))
}

// The first line of each route and of its detour, in each of the units.
fn first_lines(atlas: Atlas) -> List<Text> {
  Units.all.flat_map(units => {
    detours = atlas.routes.names().map(route => report.detoured_route(atlas, route, units))
    listings = report.routes(atlas, units) + detours.join("")
    listings.lines().filter(line => line.starts_with("route ")).map(line => "{line}")
  })
}

test "splits and reversals change no detour, and no route's printed length" (seed: Int) {
  set_time_limit(120s)
  var rng = random.new(seed), simulation = Simulation(["ann", "bo", "cy"], harsh, seed)
  for line in script.parse(Outing.in_tangle(seed).script()).lines {
    if line.command is not :show(_, _) {
      perform(edit simulation, line, :m) catch Refusal(_) {}
    }
  }

  atlas = copy simulation.device(0).atlas
  (walks, lines) = (detoured_walks(atlas), first_lines(atlas))
  for i, name in atlas.trails.names() {
    (path, label) = (atlas.trails.at(name).path, atlas.trails.label(name))
    point = Offset(0.001) * rng.below(path.whole.high.units)
    if not path.has_junction(point) { simulation.record(0, :split(label, point, "cut{i}")) }
    if rng.chance(0.5) { simulation.record(0, :reverse(label, none)) }
    expect detoured_walks(simulation.device(0).atlas) == walks
  }

  expect first_lines(simulation.device(0).atlas) == lines
}
