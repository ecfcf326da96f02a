// Makes small networks for tests.
import ../atlas { Atlas }
import ../script
import ../stamp { Stamp }

// The atlas after one hiker has made these edits, which are written as in a script.
pub fn atlas_of(edits: [Str]) -> Atlas {
  var atlas = Atlas()
  for line in script.parse("devices ann\nann: {edits.join("\nann: ")}").lines {
    :request(_, request) = line.command else panic("only edits were given")
    atlas.apply(Stamp { time: line.number, author: "ann" }, request.to_change(atlas, "ann"))
  }

  atlas
}
