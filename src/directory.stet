// Finds things by the names that hikers gave them.

// Hikers who are out of touch may give two things the same word, so a name includes its author. A
// device refuses a word that it knows to be taken, which makes the pair unique.
pub data Name { word: Text, author: Text }

pub Name is Ordered

pub type Directory<T> { by_word: Map<Text, Map<Text, T>> = Map() }

pub fn Directory.new<T>() -> Directory<T> {
  claim every name: Name { result.get(name) is none }

  Directory {}
}

pub spec fn Directory.get<T>(self, name: Name) -> T? {
  try (try @by_word.get(name.word)).get(name.author)
}

pub fn Directory.add<T>(edit self, name: Name, take value: T) {
  claim (old self).get(name) is none and identical(@get(name), old value)
  claim every other: Name {
    other == name or identical(@get(other), (old self).get(other))
  }

  edit by_author = @by_word.get_or_insert(name.word, Map())
  if by_author.has(name.author) { panic("a hiker never uses a name twice") }
  by_author[name.author] = value
}

// The name has to be there. A thing always arrives before any edit that names it.
pub fn Directory.at<T>(self, name: Name) -> edit T { @by_word[name.word][name.author] }

// The names that `label` could mean, in order. It's either WORD or WORD@AUTHOR.
pub fn Directory.matches<T>(self, label: Str) -> List<Name> {
  (word, wanted) = label.cut('@')
  by_author = @by_word.get(word) else return []
  authors = by_author.keys().filter(author => wanted is none or wanted == author[..])
  authors.sorted().map(author => Name { word, author })
}

// One of the things that `label` could mean. It takes no longer if there are many.
pub fn Directory.any_match<T>(self, label: Str) -> read T? {
  (word, wanted) = label.cut('@')
  by_author = try @by_word.get(word)
  if wanted is some(author) { by_author.get(author) } else { by_author.value_at(0) }
}

// The shortest label that means just this name.
pub fn Directory.label<T>(self, name: Name) -> Text {
  if @by_word[name.word].size == 1 { name.word } else { "{name.word}@{name.author}" }
}

pub fn Directory.names<T>(self) -> List<Name> {
  @by_word.keys().sorted().flat_map(word => @matches(word))
}

test "a word needs its author only when two hikers have used it" {
  anns = Name { word: "lake", author: "ann" }
  bos = Name { word: "lake", author: "bo" }
  var directory = Directory<Int>()
  directory.add(bos, 1)
  expect directory.label(bos) == "lake" and directory.matches("lake") == [bos]

  directory.add(anns, 2)
  expect directory.label(bos) == "lake@bo" and directory.matches("lake") == [anns, bos]
  expect directory.matches("lake@ann") == [anns] and directory.at(anns) == 2
  expect directory.matches("lake@cy") == [] and directory.matches("pond") == []
  expect directory.any_match("lake") is some(1 | 2) and directory.any_match("lake@ann") == 2
  expect directory.any_match(each("lake@cy", "lake@", "pond")) is none
}
