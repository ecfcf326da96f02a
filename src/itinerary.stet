// A route as someone would walk it now: its legs, translated into the segments of their paths.
part proofs/itinerary

import ./atlas { Atlas, is_on_network, is_split_of, junction_on, legs_meet }
import ./change { Leg, Place }
import ./directory { Name }
import ./path { Path, Segment }
import ./stretch { Point, Span, is_walk_of }

pub data Stage { path: Name, segment: Segment, is_forward: Bool, is_detour: Bool = false }

pub fn Stage.leg(self) -> Leg {
  Leg { path: @path, span: @segment.span, is_detour: @is_detour }
}

// Whether `pieces` are `legs` cut smaller: the same ground, in the same order and direction, and
// with the same parts marked as detours.
pub spec fn are_pieces_of(pieces: [Leg], legs: [Leg]) -> Bool {
  piece = pieces.last() else return legs.is_empty()
  leg = legs.last() else return false
  (earlier_pieces, earlier_legs) = (pieces[..pieces.size - 1], legs[..legs.size - 1])
  if piece == leg { return are_pieces_of(earlier_pieces, earlier_legs) }
  piece.path == leg.path
    and piece.is_detour == leg.is_detour
    and piece.span.to == leg.span.to
    and leg.span.passes(piece.span.from)
    and are_pieces_of(
      earlier_pieces,
      earlier_legs + [Leg { ..leg, span: Span { from: leg.span.from, to: piece.span.from } }],
    )
}

pub spec fn leg_length(atlas: Atlas, leg: Leg) -> Int {
  if atlas.trails.get(leg.path) is some(trail) {
    trail.path.survey.exact_length(leg.span)
  } else {
    0
  }
}

pub fn measure(atlas: Atlas, leg: Leg) -> Int {
  claim result == leg_length(atlas, leg) and result >= 0

  atlas.trails.at(leg.path).path.survey.length(leg.span)
}

pub spec fn uses_removed_ground(atlas: Atlas, leg: Leg) -> Bool {
  atlas.trails.get(leg.path) is some(trail) and trail.path.has_removal_on(leg.span)
}

// Whether the stage has no junction inside it, and has its ground's length, direction, breaks and
// notes.
pub spec fn is_true_to(atlas: Atlas, stage: Stage) -> Bool {
  trail = atlas.trails.get(stage.path) else return false
  span = stage.segment.span
  (every split in trail.path.splits.items { not span.passes(split) })
    and stage.segment.metres == trail.path.survey.exact_length(span)
    and trail.path.is_marked_rightly(stage.segment)
    and every ground: Point {
      if span.stretch().covers(ground) {
        stage.is_forward == (trail.path.rises_at(ground) == span.is_rising())
      }
    }
}

pub fn of_route(atlas: Atlas, name: Name) -> List<Stage> {
  claim atlas.routes.get(name) is some(route)
    and are_pieces_of(result.map(stage => stage.leg()), route.legs())
    and result.sum(stage => stage.segment.metres) == route.legs().sum(leg => leg_length(atlas, leg))
    and is_broken(result) == any leg in route.legs() { uses_removed_ground(atlas, leg) }
  claim legs_meet(atlas.trails, result.map(stage => stage.leg()))
  claim every stage in result { is_true_to(atlas, stage) }

  of_legs(atlas, atlas.routes.at(name).legs())
}

pub fn of_legs(atlas: Atlas, legs: [Leg]) -> List<Stage> {
  proved require legs_meet(atlas.trails, legs)
  claim are_pieces_of(result.map(stage => stage.leg()), legs)
    and result.sum(stage => stage.segment.metres) == legs.sum(leg => leg_length(atlas, leg))
    and is_broken(result) == any leg in legs { uses_removed_ground(atlas, leg) }
  claim legs_meet(atlas.trails, result.map(stage => stage.leg()))
  claim every stage in result { is_true_to(atlas, stage) }

  var stages = List<Stage>()
  for i, leg in legs {
    // Each of the claims holds of the legs so far.
    invariant are_pieces_of(stages.map(stage => stage.leg()), legs[..i])
    invariant stages.sum(stage => stage.segment.metres)
      == legs[..i].sum(done => leg_length(atlas, done))
    invariant is_broken(stages) == any done in legs[..i] { uses_removed_ground(atlas, done) }
    invariant legs_meet(atlas.trails, stages.map(stage => stage.leg()))
    invariant every stage in stages { is_true_to(atlas, stage) }

    more = of_leg(atlas, leg)
    proof joined_pieces(
      stages.map(stage => stage.leg()),
      legs[..i],
      more.map(stage => stage.leg()),
      leg,
    )
    proof joined_legs_meet(atlas, stages.map(stage => stage.leg()), more.map(stage => stage.leg()))
    prove (stages + more).map(stage => stage.leg())
      == stages.map(stage => stage.leg()) + more.map(stage => stage.leg())
    stages.append(more)
  }

  stages
}

fn of_leg(atlas: Atlas, leg: Leg) -> List<Stage> {
  proved require is_on_network(atlas.trails, leg)
  claim every stage in result {
    stage.path == leg.path and stage.is_detour == leg.is_detour and is_true_to(atlas, stage)
  }

  claim is_walk_of(result.map(stage => stage.segment.span), leg.span)
  claim legs_meet(atlas.trails, result.map(stage => stage.leg()))
  claim result.sum(stage => stage.segment.metres) == leg_length(atlas, leg)
  claim is_broken(result) == uses_removed_ground(atlas, leg)

  path = atlas.trails.at(leg.path).path
  path.walk(leg.span)
    .map(segment => Stage { ..stage(leg.path, path, segment), is_detour: leg.is_detour })
}

// All of a path's segments, each in the direction that it runs.
pub fn of_path(atlas: Atlas, name: Name) -> List<Stage> {
  path = atlas.trails.at(name).path
  path.segments().map(segment => stage(name, path, segment))
}

fn stage(name: Name, path: Path, segment: Segment) -> Stage {
  Stage { path: name, segment, is_forward: path.is_forward(segment.span) }
}

pub fn is_broken(stages: [Stage]) -> Bool {
  stages.any(stage => not stage.segment.breaks.is_empty())
}
