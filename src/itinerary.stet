// A route as someone would walk it now: its pieces, translated into the segments of their paths.
part proofs/itinerary

import ./atlas { Atlas, is_on_network, is_split_of, junction_on, pieces_meet }
import ./change { Piece, Place }
import ./directory { Name }
import ./path { Path, Segment }
import ./stretch { Point, Span, is_walk_of }

pub data Stage { path: Name, segment: Segment, is_forward: Bool, is_detour: Bool = false }

pub fn Stage.piece(self) -> Piece {
  Piece { path: @path, span: @segment.span, is_detour: @is_detour }
}

// Whether `cuts` are the pieces of `walk` cut smaller: the same ground, in the same order and
// direction, and with the same parts marked as detours.
pub spec fn are_pieces_of(cuts: [Piece], walk: [Piece]) -> Bool {
  cut = cuts.last() else return walk.is_empty()
  piece = walk.last() else return false
  (earlier_cuts, earlier_walk) = (cuts[..cuts.size - 1], walk[..walk.size - 1])
  if cut == piece { return are_pieces_of(earlier_cuts, earlier_walk) }
  cut.path == piece.path
    and cut.is_detour == piece.is_detour
    and cut.span.to == piece.span.to
    and piece.span.passes(cut.span.from)
    and are_pieces_of(
      earlier_cuts,
      earlier_walk + [Piece { ..piece, span: Span { from: piece.span.from, to: cut.span.from } }],
    )
}

pub spec fn piece_length(atlas: Atlas, piece: Piece) -> Int {
  if atlas.trails.get(piece.path) is some(trail) {
    trail.path.survey.exact_length(piece.span)
  } else {
    0
  }
}

pub fn measure(atlas: Atlas, piece: Piece) -> Int {
  claim result == piece_length(atlas, piece) and result >= 0

  atlas.trails.at(piece.path).path.survey.length(piece.span)
}

pub spec fn uses_removed_ground(atlas: Atlas, piece: Piece) -> Bool {
  atlas.trails.get(piece.path) is some(trail) and trail.path.has_removal_on(piece.span)
}

// Whether the stage has no junction inside it, and has its ground's length, direction, breaks and
// notes.
pub spec fn is_true_to(atlas: Atlas, stage: Stage) -> Bool {
  trail = atlas.trails.get(stage.path) else return false
  span = stage.segment.span
  (every split in trail.path.splits.items { not span.passes(split) })
    and stage.segment.metres == trail.path.survey.exact_length(span)
    and trail.path.is_marked_rightly(stage.segment)
    and every ground: Point {
      if span.stretch().covers(ground) {
        stage.is_forward == (trail.path.rises_at(ground) == span.is_rising())
      }
    }
}

pub fn of_route(atlas: Atlas, name: Name) -> List<Stage> {
  claim atlas.routes.get(name) is some(route)
    and are_pieces_of(result.map(stage => stage.piece()), route.walk())
    and result.sum(stage => stage.segment.metres)
      == route.walk().sum(piece => piece_length(atlas, piece))
    and is_broken(result) == any piece in route.walk() { uses_removed_ground(atlas, piece) }
  claim pieces_meet(atlas.trails, result.map(stage => stage.piece()))
  claim every stage in result { is_true_to(atlas, stage) }

  of_walk(atlas, atlas.routes.at(name).walk())
}

pub fn of_walk(atlas: Atlas, walk: [Piece]) -> List<Stage> {
  proved require pieces_meet(atlas.trails, walk)
  claim are_pieces_of(result.map(stage => stage.piece()), walk)
    and result.sum(stage => stage.segment.metres) == walk.sum(piece => piece_length(atlas, piece))
    and is_broken(result) == any piece in walk { uses_removed_ground(atlas, piece) }
  claim pieces_meet(atlas.trails, result.map(stage => stage.piece()))
  claim every stage in result { is_true_to(atlas, stage) }

  var stages = List<Stage>()
  for i, piece in walk {
    // Each of the claims holds of the pieces so far.
    invariant are_pieces_of(stages.map(stage => stage.piece()), walk[..i])
    invariant stages.sum(stage => stage.segment.metres)
      == walk[..i].sum(done => piece_length(atlas, done))
    invariant is_broken(stages) == any done in walk[..i] { uses_removed_ground(atlas, done) }
    invariant pieces_meet(atlas.trails, stages.map(stage => stage.piece()))
    invariant every stage in stages { is_true_to(atlas, stage) }

    more = of_piece(atlas, piece)
    proof joined_pieces(
      stages.map(stage => stage.piece()),
      walk[..i],
      more.map(stage => stage.piece()),
      piece,
    )
    proof joined_pieces_meet(
      atlas,
      stages.map(stage => stage.piece()),
      more.map(stage => stage.piece()),
    )
    prove (stages + more).map(stage => stage.piece())
      == stages.map(stage => stage.piece()) + more.map(stage => stage.piece())
    stages.append(more)
  }

  stages
}

fn of_piece(atlas: Atlas, piece: Piece) -> List<Stage> {
  proved require is_on_network(atlas.trails, piece)
  claim every stage in result {
    stage.path == piece.path and stage.is_detour == piece.is_detour and is_true_to(atlas, stage)
  }

  claim is_walk_of(result.map(stage => stage.segment.span), piece.span)
  claim pieces_meet(atlas.trails, result.map(stage => stage.piece()))
  claim result.sum(stage => stage.segment.metres) == piece_length(atlas, piece)
  claim is_broken(result) == uses_removed_ground(atlas, piece)

  path = atlas.trails.at(piece.path).path
  path.walk(piece.span)
    .map(segment => Stage { ..stage(piece.path, path, segment), is_detour: piece.is_detour })
}

// All of a path's segments, each in the direction that it runs.
pub fn of_path(atlas: Atlas, name: Name) -> List<Stage> {
  path = atlas.trails.at(name).path
  path.segments().map(segment => stage(name, path, segment))
}

fn stage(name: Name, path: Path, segment: Segment) -> Stage {
  Stage { path: name, segment, is_forward: path.is_forward(segment.span) }
}

pub fn is_broken(stages: [Stage]) -> Bool {
  stages.any(stage => not stage.segment.breaks.is_empty())
}
