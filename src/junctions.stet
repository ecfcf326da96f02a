// How junctions are named, typed and printed.
//
// Hikers who split a path at the same point have made one junction, which has each one's name. A
// label is one or more of those names, joined by /. Each is written WORD or WORD@AUTHOR, and no
// word has / or @ in it, since a device refuses such a name.
import ./change { Place }
import ./directory { Directory, Name }

// The last two fields are indexes of the first, and only `add` changes any of them.
pub type Junctions {
  pub readonly places: Directory<Place> = Directory(),
  names: Map<Place, List<Name>> = Map(),  // Each junction's are in order.
  // The words that have been given to different junctions. Hikers who split a path at the same
  // point may well choose the same word for it too, and then that word isn't ambiguous.
  ambiguous_words: Set<Text> = Set(),
}

// What a label that a hiker typed turns out to be.
pub type Meaning =
  | junction(Place)
  | unused               // It's a single name, which no junction has.
  | unclear(name: Text)  // This name is ambiguous, or is joined to others and is unknown.
  | has_empty_name
  | different(first: Text, other: Text)  // These names are those of two junctions.

pub fn Junctions.new() -> Junctions { Junctions {} }

pub fn Junctions.add(edit self, name: Name, place: Place) {
  if @places.any_match(name.word) is some(other) and other != place {
    @ambiguous_words.add(name.word)
  }

  @places.add(name, place)
  edit names = @names.get_or_insert(place, [])
  names.insert(names.partition_point(known => known < name), name)
}

// Joined names mean the one junction that each of them means by itself. The first that doesn't is
// blamed.
pub fn Junctions.meaning(self, label: Str) -> Meaning {
  (first, some(_)) = label.cut('/') else return @meaning_of_one_name(label)
  wanted = @meaning_of_one_name(first)
  for name in label.split('/') {
    if name.is_empty() { return :has_empty_name }
    meant = @meaning_of_one_name(name)
    if meant is not :junction(_) { return :unclear(name) }
    if meant != wanted { return :different(first, name) }
  }

  wanted
}

fn Junctions.meaning_of_one_name(self, name: Str) -> Meaning {
  place = @places.any_match(name) else return :unused

  // Only a bare word can be ambiguous, since no hiker gives one word to two junctions.
  is_bare = not name.has('@')
  if is_bare and @ambiguous_words.has(name) { :unclear(name) } else { :junction(place) }
}

// All of the junction's words, each with its authors only if it's ambiguous. Typing this label
// means that junction.
pub fn Junctions.label(self, junction: Place) -> Text {
  var labels = List<Text>()
  for alike in @names[junction].chunks_by(name => name.word[..]) {
    if @ambiguous_words.has(alike[0].word) {
      for name in alike { labels.push(@places.label(name)) }
    } else {
      labels.push(alike[0].word)
    }
  }

  labels.join("/")
}
