// The edits that a device has heard of, and which of them another device lacks.
import bytes { Bytes }
import ./change { Change }
import ./stamp { Stamp }

pub data Edit { stamp: Stamp, change: Change }

pub Edit is Bytes

// The time of the latest edit from each author. A device that has one of an author's edits has all
// the earlier ones, so this says exactly which edits it has.
pub type Versions = Map<Text, Int>

pub type History {
  pub readonly versions: Versions = Map(),
  pub readonly size: Int = 0,
  by_author: Map<Text, List<Edit>> = Map(),  // Each list is in order of time.
}

pub fn History.new() -> History { History {} }

fn includes(versions: Versions, stamp: Stamp) -> Bool {
  versions.get(stamp.author) is some(latest) and stamp.time <= latest
}

pub fn History.has(self, stamp: Stamp) -> Bool { includes(@versions, stamp) }

pub fn History.has_all(self, versions: Versions) -> Bool {
  versions.all((author, time) => @has(Stamp { time, author }))
}

// A stamp that's later than every edit here.
pub fn History.next_stamp(self, author: Str) -> Stamp {
  claim every stamp: Stamp {
    if @has(stamp) { stamp.time < result.time }
  }

  Stamp { time: (@versions.values().max() else 0) + 1, author }
}

pub fn History.add(edit self, new: Edit) {
  require not @has(new.stamp)

  @versions[new.stamp.author] = new.stamp.time
  @by_author.get_or_insert(new.stamp.author, []).push(new)
  @size += 1
}

// The earliest edits that a device with `versions` lacks, in order of their stamps. An edit is
// later than all that it relies on, so these can be applied in this order, wherever `limit` falls.
pub fn History.missing_from(self, versions: Versions, limit: Size) -> List<Edit> {
  var missing = List<read Edit>()
  for _, edits in @by_author {
    first = edits.partition_point(known => includes(versions, known.stamp))
    for lacking in edits[first..].first_items(limit) { missing.push(lacking) }
  }

  missing.sort_with((a, b) => a.stamp < b.stamp)
  missing.first_items(limit).map(lacking => copy lacking)
}
