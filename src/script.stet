// Reads the script that says what the hikers do and what happens to their network.
import ./request { Request, Step }
import ./stretch { Offset, Point, Stretch, max_metres }
import ./survey { Drawing, Metres }

pub data Script { devices: List<Text>, lines: List<Line> }
pub data Line { number: Int, command: Command }

// A device is given by its position in `Script.devices`.
pub type Command =
  | request(device: Int, request: Request)
  | show(device: Int, view: View)
  | run(ticks: Size)
  | sync
  | partition(groups: List<List<Int>>)
  | heal
  | crash(device: Int)
  | restart(device: Int)

pub type View = routes | paths | detour(route: Text)

pub data ScriptError { line: Int, reason: Text }

data Malformed { reason: Text }

fn malformed(reason: Str) -> Malformed { Malformed { reason } }

const no_devices = "a script has to begin with: devices NAME..."

pub fn parse(text: Str) -> Script {
  var script = Script { devices: [], lines: [] }
  for index, line in text.trim_prefix("\u{feff}").lines() {
    if line.is_blank() { continue }
    script.add_line(index + 1, line.trim()) catch Malformed(problem) {
      fail ScriptError { line: index + 1, reason: problem.reason }
    }
  }

  if script.devices.is_empty() { fail ScriptError { line: 1, reason: no_devices } }
  script
}

fn Script.add_line(edit self, number: Int, line: Str) {
  if line.starts_with("#") { return check_characters(line, kind => kind.in_comment) }
  (fixed, free_text) = cut_free_text(line)
  check_characters(fixed, kind => kind.in_command)
  check_characters(free_text, kind => kind.in_free_text)

  words = fixed.words().list()
  if @devices.is_empty() {
    @devices = device_names(words)
  } else {
    @lines.push(Line { number, command: @command(words, free_text.words().list().join(" ")) })
  }
}

// Which characters may stand where. Free text is a note's words or a removal's reason.
//
// Direction marks come with pasted Hebrew or Arabic. They're invisible, so in a name they would
// make it look like another. Names and free text are printed, so they mustn't be able to drive a
// terminal. A comment isn't, but it mustn't hide a command that an editor shows on its own line.
table CharKind   | in_command: Bool | in_free_text: Bool | in_comment: Bool {
  ordinary       | true             | true               | true
  direction_mark | false            | true               | true
  control        | false            | false              | true
  line_break     | false            | false              | false
}

fn kind_of(c: Char) -> CharKind {
  match c {
    '\t' => :ordinary
    '\u{200e}' | '\u{200f}' | '\u{61c}' => :direction_mark
    '\r' | '\u{b}' | '\u{c}' | '\u{85}' | '\u{2028}' | '\u{2029}' => :line_break
    _ if c.is_unsafe_to_print() => :control
    else => :ordinary
  }
}

fn check_characters(text: Str, is_allowed: fn(CharKind) -> Bool) {
  for c in text.chars {
    if not is_allowed(kind_of(c)) { fail malformed("the line has a control character") }
  }
}

// Cuts a trimmed line into its fixed words and its free text, which most lines don't have. Nothing
// else decides where free text begins.
fn cut_free_text(line: Str) -> (Str, Str) {
  match line.words_n(5) {
    [hiker, "note" | "remove", _path, _stretch, rest] if hiker.ends_with(":") =>
      (line.trim_suffix(rest), rest)
    else => (line, "")
  }
}

fn device_names(words: [Str]) -> List<Text> {
  ["devices", _, ..] = words else fail malformed(no_devices)
  var names = Set<Text>()
  for word in words[1..] {
    if word.starts_with("#") or word.bytes.any(byte => byte is ':' | '|' | '@' | '/') {
      fail malformed(
        "{word} can't be a device's name, since it has : | @ or / in it or begins with #"
      )
    }

    if not names.add(word) { fail malformed("{word} is listed twice") }
  }

  names.keys()
}

fn Script.command(self, words: [Str], free_text: Str) -> Command {
  if words[0].strip_suffix(":") is some(name) {
    device = @device(name)
    return match words[1..] {
      ["routes"] => :show(device, :routes)
      ["paths"] => :show(device, :paths)
      ["detour", route] => :show(device, :detour(route))
      else => :request(device, request(words[1..], free_text))
    }
  }

  match words {
    ["run", ticks] => :run(tick_count(ticks))
    ["sync"] => :sync
    ["partition", _, ..] => :partition(@groups(words[1..]))
    ["heal"] => :heal
    ["crash", name] => :crash(@device(name))
    ["restart", name] => :restart(@device(name))
    else => fail misuse(words, network_forms)
  }
}

fn Script.device(self, name: Str) -> Int {
  @devices.find_where(device => device == name) else fail malformed("no device is called {name}")
}

// The devices that aren't listed form one more group.
fn Script.groups(self, words: [Str]) -> List<List<Int>> {
  var groups = words.split_where(word => word == "|").map(names => names.map(name => @device(name)))
  var listed = Set<Int>()
  for device in groups.flatten() {
    if not listed.add(device) { fail malformed("{@devices[device]} is listed twice") }
  }

  groups.push(List.filled_by(@devices.size, i => i).filter(device => not listed.has(device)))
  groups
}

fn request(words: [Str], free_text: Str) -> Request {
  match words {
    ["draw", path, start, end, length] => :draw(path, start, end, metres(length))
    ["split", path, at, junction] => :split(path, point(at), junction)
    ["redraw", path, part, length] =>
      :redraw(path, Drawing { stretch: stretch(part), metres: metres(length) })
    ["reverse", path] => :reverse(path, none)
    ["reverse", path, part] => :reverse(path, stretch(part))
    ["remove", path, part] if free_text.is_empty() => :remove(path, stretch(part), "removed")
    ["remove", path, part] => :remove(path, stretch(part), free_text)
    ["restore", path, part] => :restore(path, stretch(part))
    ["note", path, part] if not free_text.is_empty() => :note(path, stretch(part), free_text)
    ["suggest", route, start, _, _, ..] if words.size % 2 == 1 =>
      :suggest(route, start, words[3..].chunks(2).map(pair => step(pair[0], pair[1])))
    ["reroute", route] => :reroute(route)
    else => fail misuse(words, hiker_forms)
  }
}

fn step(path: Str, to: Str) -> Step {
  Step { path: path.trim_prefix("-"), to, is_downward: path.starts_with("-") }
}

fn tick_count(word: Str) -> Size {
  if word.to_int() is some(number) and Size.of(number) is some(ticks) { return ticks }
  fail malformed("{word} isn't a number of ticks")
}

fn metres(word: Str) -> Metres {
  if word.to_int() is some(number) and Metres.of(number) is some(length) { return length }
  fail malformed("{word} isn't a length: expected whole metres from 1 to {max_metres}")
}

fn point(word: Str) -> Point {
  if Offset.read(word) is some(number) and Point.of(number) is some(at) { return at }
  fail malformed("{word} isn't a point: expected 0 to {max_metres}, with at most 3 decimals")
}

// The ends may come in either order, so that a span can be copied from a printed route.
fn stretch(word: Str) -> Stretch {
  // With a third dot, 5...6 could be 5..0.6 as well as 5..6.
  ends = word.split_text("..").list()
  if ends.size != 2 or word.contains("...") {
    fail malformed("{word} isn't a stretch: expected POINT..POINT")
  }

  (a, b) = (point(ends[0]), point(ends[1]))
  if a == b {
    fail malformed("{word} isn't a stretch: its ends are the same")
  }

  Stretch { low: min(a, b), high: max(a, b) }
}

const network_forms: List<Text> = [
  "DEVICE: ...",
  "run TICKS",
  "sync",
  "partition DEVICE... [| DEVICE...]...",
  "heal",
  "crash DEVICE",
  "restart DEVICE",
]

const hiker_forms: List<Text> = [
  "draw PATH JUNCTION JUNCTION METRES",
  "split PATH POINT JUNCTION",
  "redraw PATH POINT..POINT METRES",
  "reverse PATH [POINT..POINT]",
  "remove PATH POINT..POINT [REASON]",
  "restore PATH POINT..POINT",
  "note PATH POINT..POINT TEXT",
  "suggest ROUTE JUNCTION PATH JUNCTION [PATH JUNCTION]...",
  "routes",
  "paths",
  "detour ROUTE",
  "reroute ROUTE",
]

// Shows the form of the command that was meant, or else lists the commands.
fn misuse(words: [Str], forms: [Text]) -> Malformed {
  verbs = forms.map(form => Text(form.cut(' ').0))
  if words is [verb, ..] and verbs.find_where(known => known == verb) is some(at) {
    return malformed("expected: {forms[at]}")
  }

  malformed("expected one of: {verbs.join(" ")}")
}
