// Makes small networks and edits for tests. Unless a test says otherwise, they're all ann's.
import ../atlas { Atlas }
import ../request { Request }
import ../script
import ../stamp { Stamp }

pub fn stamp(time: Int) -> Stamp { Stamp { time, author: "ann" } }

// Reads an edit that's written as in a script, without its hiker's name.
pub fn request_of(words: Str) -> Request {
  command = script.parse("devices ann\nann: {words}").lines[0].command
  :request(_, request) = command else panic("only edits are given")
  request
}

// The atlas after these edits, of which the first is made at time 1.
pub fn atlas_of(edits: [Str]) -> Atlas {
  var atlas = Atlas()
  for i, words in edits {
    atlas.apply(stamp(i + 1), request_of(words).to_change(atlas, "ann"))
  }

  atlas
}
