// The part of the model that chooses detours. It tries every detour that the rules allow.
import ./view { Spot, Thing, View, Way }

// One segment, walked one way. `rank` is its place in the order that settles a tie.
data Hop { way: Way, start: Spot, end: Spot, metres: Int, is_removed: Bool, rank: (Int, Bool) }

data Walk { hops: List<Hop>, change: Int }

fn all_hops(view: View) -> List<Hop> {
  var hops = List<Hop>()
  for order, naming in view.namings(:path) {
    :path(path) = naming.thing else panic("only paths were listed")
    points = view.junction_points(path)
    for i in 1..points.size {
      for (from, to) in [(points[i - 1], points[i]), (points[i], points[i - 1])] {
        way = Way { path, from, to }
        (metres, is_removed) = view.measure(way)
        start = view.junction_at(path, from) else panic("a junction's point was chosen")
        end = view.junction_at(path, to) else panic("a junction's point was chosen")
        hops.push(Hop { way, start, end, metres, is_removed, rank: (order, to < from) })
      }
    }
  }

  hops
}

fn Hop.is_on(self, leg: Way) -> Bool {
  @way.path == leg.path
    and [@way.from, @way.to].all(point => min(leg.from, leg.to) <= point <= max(leg.from, leg.to))
}

// All the ways to go on from `so_far` until the leg is met, with no junction passed twice.
fn detours(usable: [Hop], on_leg: [Spot], start: Spot, so_far: [Hop]) -> List<List<Hop>> {
  here = so_far.last()?.end else start
  var found = List<List<Hop>>()
  for hop in usable {
    if hop.start != here or hop.end == start or so_far.any(done => done.end == hop.end) { continue }
    longer = so_far + [Hop { ..hop, way: Way { ..hop.way, is_detour: true } }]
    if on_leg.has(hop.end) {
      found.push(longer)
    } else {
      found.append(detours(usable, on_leg, start, longer))
    }
  }

  found
}

fn Walk.score(self) -> (Int, Int, List<(Bool, (Int, Bool))>) {
  (@change, @hops.sum(hop => hop.metres), @hops.map(hop => (hop.way.is_detour, hop.rank)))
}

fn mended(hops: [Hop], leg: Way) -> List<Way> {
  own = hops
    .filter(hop => hop.is_on(leg) and (hop.way.from < hop.way.to) == (leg.from < leg.to))
    .sorted_by(hop => (hop.way.from - leg.from).abs())
  if not own.any(hop => hop.is_removed) { return [leg] }

  on_leg = [own[0].start] + own.map(hop => hop.end)
  usable = hops.filter(hop => not hop.is_removed and not hop.is_on(leg))
  var best = Map<Int, Walk>()  // From each of the leg's junctions to its end.
  best[own.size] = Walk { hops: [], change: 0 }
  for left in reverse 0..own.size {
    var walks = List<Walk>()
    if not own[left].is_removed and best.get(left + 1) is some(rest) {
      walks.push(Walk { hops: [own[left]] + rest.hops, change: rest.change })
    }

    for detour in detours(usable, on_leg, on_leg[left], []) {
      for rejoined in left + 1..on_leg.size {
        if on_leg[rejoined] == detour.last()?.end and best.get(rejoined) is some(rest) {
          change = detour.sum(hop => hop.metres) + own[left..rejoined].sum(hop => hop.metres)
          walks.push(Walk { hops: detour + rest.hops, change: change + rest.change })
        }
      }
    }

    if walks.min_by(walk => walk.score()) is some(walk) { best[left] = walk }
  }

  if best.get(0) is some(walk) { runs(walk.hops) } else { [leg] }
}

// One way for each run of hops along a path.
fn runs(hops: [Hop]) -> List<Way> {
  var ways = List<Way>(), first = 0
  for i, hop in hops {
    goes_on =
      hops.get(i + 1) is some(next) and next.rank == hop.rank and next.way.from == hop.way.to
    if not goes_on {
      ways.push(Way { ..hop.way, from: hops[first].way.from })
      first = i + 1
    }
  }

  ways
}

pub fn best_ways(view: View, route: Thing) -> List<Way> {
  :route(_, legs) = route else panic("only a route has detours")
  hops = all_hops(view)
  legs.flat_map(leg => mended(hops, leg))
}
