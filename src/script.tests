fn read_line(line: Str) -> Command { parse("devices ann bo cy\n{line}").lines[0].command }

fn complaint(line: Str) -> Text {
  _ = read_line(line) catch e { return e.reason }
  "accepted"
}

const gully = Stretch { low: 2.5, high: 10 }

test read_line {
  "bo: draw ridge gate summit 1200"      => :request(1, :draw("ridge", "gate", "summit", 1200))
  "bo: split ridge 400.25 saddle"        => :request(1, :split("ridge", 400.25, "saddle"))
  "bo: redraw ridge 2.5..10 70"          => :request(1, :redraw("ridge", Drawing { stretch: gully, metres: 70 }))
  "bo: reverse ridge"                    => :request(1, :reverse("ridge", none))
  "bo: reverse ridge 10..2.5"            => :request(1, :reverse("ridge", gully))
  "bo: remove ridge 2.5..10"             => :request(1, :remove("ridge", gully, "removed"))
  "bo: remove ridge 2.5..10 washed\tout" => :request(1, :remove("ridge", gully, "washed out"))
  "bo: restore ridge 2.5..10"            => :request(1, :restore("ridge", gully))
  "bo: note ridge 2.5..10 café #2"       => :request(1, :note("ridge", gully, "café #2"))
  "bo: suggest lap dock -ring dock"      => :request(1, :suggest("lap", "dock", [Step { path: "ring", to: "dock", is_downward: true }]))
  "bo: reroute loop"                     => :request(1, :reroute("loop"))
  "cy: routes"                           => :show(2, :routes)
  "cy: detour loop@ann"                  => :show(2, :detour("loop@ann"))
  "run 0"                                => :run(0)
  "partition bo"                         => :partition([[1], [0, 2]])
  "partition cy ann | bo"                => :partition([[2, 0], [1], []])
  "crash cy"                             => :crash(2)
}

test complaint {
  "di: routes"                => "no device is called di"
  "split ridge 4 x"           => "expected one of: DEVICE: run sync partition heal crash restart"
  "bo:"                       => "expected one of: draw split redraw reverse remove restore note suggest routes paths detour reroute"
  "bo: split ridge 400"       => "expected: split PATH POINT JUNCTION"
  "bo: suggest r a p b q"     => "expected: suggest ROUTE JUNCTION PATH JUNCTION [PATH JUNCTION]..."
  "bo: detour"                => "expected: detour ROUTE"
  "bo: detour loop now"       => "expected: detour ROUTE"
  "bo: reroute"               => "expected: reroute ROUTE"
  "bo: draw p a b 0"          => "0 isn't a length: expected whole metres from 1 to 40000000"
  "bo: draw p a b 40000001"   => "40000001 isn't a length: expected whole metres from 1 to 40000000"
  "bo: split p -1 x"          => "-1 isn't a point: expected 0 to 40000000, with at most 3 decimals"
  "bo: split p 1.0001 x"      => "1.0001 isn't a point: expected 0 to 40000000, with at most 3 decimals"
  "bo: remove p 5"            => "5 isn't a stretch: expected POINT..POINT"
  "bo: remove p 5..5.0"       => "5..5.0 isn't a stretch: its ends are the same"
  "bo: note p 1..2 \u{1b}[2J" => "the line has a control character"
  "run -1"                    => "-1 isn't a number of ticks"
  "partition ann | ann"       => "ann is listed twice"
}

test "a script begins with its devices, and its lines keep their numbers" {
  expect parse("# A walk\n\ndevices ann\r\n  # Later\nsync\n")
    == Script { devices: ["ann"], lines: [Line { number: 5, command: :sync }] }
  expect parse(each("", "sync", "devices")) fails ScriptError { line: 1, .. }
  expect parse(each("devices ann ann", "devices a@b", "devices #a")) fails ScriptError {
    line: 1,
    ..,
  }
}

test "a stretch with three dots is refused, and isn't taken for some other ground" {
  expect complaint("bo: remove ridge 500...650")
    == "500...650 isn't a stretch: expected POINT..POINT"
}

// Every word of up to `size` characters that a number could be made of.
fn number_like_words(size: Int) -> List<Text> {
  if size == 0 { return [""] }
  [""] + number_like_words(size - 1).flat_map(word => "05.-e".char_list().map(c => "{word}{c}"))
}

test "however its ends are spelled, a stretch lies between them or is refused" {
  spellings = number_like_words(3).filter_map(word => (copy word, point(word)) catch _ { none })
  for (first, a) in spellings {
    for (second, b) in spellings {
      found: Stretch? = stretch("{first}..{second}") catch _ { none }
      if found is some(part) {
        expect (part.low, part.high) == (min(a, b), max(a, b))
      } else {
        expect a == b or first.ends_with(".") or second.starts_with(".")
      }
    }
  }
}

test "a carriage return doesn't turn the next line into part of a note" {
  expect complaint("bo: note ridge 1..2 spring\rbo: remove ridge 5..9 washed out")
    == "the line has a control character"
}

// All that Unicode counts as the end of a line, and that an editor may show as one.
const line_ends: List<Text> = [
  "\n",
  "\r\n",
  "\r\r\n",
  "\r",
  "\u{b}",
  "\u{c}",
  "\u{85}",
  "\u{2028}",
  "\u{2029}",
]

test "whatever ends a line, the next command is read or the script is refused" {
  before =
    each("", "# a comment", "sync", "partition ann", "bo: remove p 1..2", "bo: note p 1..2 x")
  end = each(line_ends)
  script = parse("devices ann bo\n{before}{end}bo: remove p 2.5..10 gone") catch _ {
    expect not end.ends_with("\n")
    return
  }

  expect script.lines.last()?.command == :request(1, :remove("p", gully, "gone"))
}

test "a control character other than a tab is allowed only in a comment" {
  control = Char(u8(each(0..32)))
  if control is '\t' | '\n' { return }
  expect complaint("bo: note p 1..2 a{control}b") == "the line has a control character"
  if not line_ends.has("{control}") { expect read_line("# a{control}b\nheal") == :heal }
}

const direction_marks: List<Char> = ['\u{200e}', '\u{200f}', '\u{61c}']

test "a direction mark is kept in a note's or a reason's words, and is wrong anywhere else" {
  // Each line is its fixed part, and then any words that are the hiker's own.
  (fixed, own) = each(
    ("bo: note p 1..2 ", "a spring"),
    ("\tbo:  remove\tp 2..1\t", "note x "),
    ("bo: remove p 1..2", ""),
    ("bo: restore p 1..2", ""),
    ("bo: draw note a b 5", ""),
    ("bo: split remove 1 x", ""),
    ("bo: redraw p 1..2 5", ""),
    ("bo: reverse p 1..2", ""),
    ("bo: suggest note a p b -q c/d@bo", ""),
    ("bo: detour r", ""),
    ("bo: reroute r", ""),
    ("bo: routes", ""),
    ("partition note ann | bo cy", ""),
    ("crash bo", ""),
    ("run 5", ""),
    ("", ""),
  )
  mark = each(direction_marks)
  plain = fixed + own
  for at in 0..=plain.size {
    line = "{plain[..at]}{mark}{plain[at..]}"
    if own.is_empty() or at < fixed.size {
      expect complaint(line) == "the line has a control character"
    } else {
      expect read_line(line) is :request(1, :note("p", _, text) | :remove("p", _, text))
        and text == line[fixed.size..].trim()
    }
  }
}

test "a misplaced character is the first complaint, and a mark in free text is never one" {
  expect complaint("di: note p\u{200f} 1..1 x") == "the line has a control character"
  expect complaint("bo: note p 1..2\u{c}x") == "the line has a control character"
  expect complaint("di: note p 1..2 x\u{200f}") == "no device is called di"
  expect complaint("bo: remove p 1..1 x\u{200f}") == "1..1 isn't a stretch: its ends are the same"
  expect complaint("bo: note p 1..2") == "expected: note PATH POINT..POINT TEXT"
}

test "no device's name has a direction mark, and a comment may" {
  (plain, mark) = ("devices note ann bo cy", each(direction_marks))
  at = each(0..=plain.size)
  expect parse("{plain[..at]}{mark}{plain[at..]}") fails ScriptError {
    line: 1,
    reason: "the line has a control character",
  }

  expect read_line("#{mark} a{mark}\nheal") == :heal
}

test "a note keeps any character but a control, and a name any but a direction mark too" {
  for code in 0x21..0x10000 {
    c = Char.of(u32(code)) else continue
    is_control = code is 0x7f..=0x9f | 0x2028..=0x202e | 0x2066..=0x2069
    if is_control {
      expect complaint("bo: note p 1..2 a{c}") == "the line has a control character"
    } else {
      expect read_line("bo: note p 2.5..10 a{c}") == :request(1, :note("p", gully, "a{c}"))
    }

    expect (complaint("bo: split p 1 a{c}") != "accepted") == (is_control or direction_marks.has(c))
  }
}
