// What devices tell each other. A change refers to ground only by permanent points, so it means the
// same thing whichever other changes got there first.
import ./directory { Name }
import ./stamp { Stamp }
import ./stretch { Point, Span, Stretch }
import ./survey { Drawing, Metres }

// A junction is identified by the place where it was made, whatever paths have met it since.
pub data Place { path: Name, point: Point }

// Where a new path starts or ends.
pub type End = new_junction(word: Text) | junction(Place)

// A part of a walk that goes along one path, between two junctions. A *leg* is a piece of a route
// as it was first suggested, so it runs from one junction that the route's hiker named to the next.
// Detours replace a leg with several pieces, which aren't legs.
pub data Piece { path: Name, span: Span, is_detour: Bool = false }

pub type Change =
  | draw(word: Text, metres: Metres, start: End, end: End)
  | split(place: Place, word: Text)
  | redraw(path: Name, drawing: Drawing)
  | orient(path: Name, spans: List<Span>)
  | remove(path: Name, stretch: Stretch, reason: Text)
  | restore(path: Name, stretch: Stretch, seen: List<Stamp>)
  | note(path: Name, stretch: Stretch, text: Text)
  | suggest(word: Text, legs: List<Piece>)
  | reroute(route: Name, walk: List<Piece>)
