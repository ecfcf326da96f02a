// The edits that a device has heard of, and which of them another device lacks.
part proofs/history

import bytes { Bytes }
import ./change { Change }
import ./stamp { Stamp }

pub data Edit { stamp: Stamp, change: Change }

pub Edit is Bytes

// The time of the latest edit from each author. A device that has one of an author's edits has all
// the earlier ones, so this says exactly which edits it has.
pub type Versions = Map<Text, Int>

pub type History {
  pub readonly versions: Versions = Map(),
  pub readonly size: Int = 0,
  by_author: Map<Text, List<Edit>> = Map(),
  pub readonly log: ProofOnly<List<Edit>> = proof_only([]),  // In the order that they were added.
}
  claim @size == @log.size
  claim every stamp: Stamp {
    includes(@versions, stamp) == any known in @log {
      known.stamp.author == stamp.author and stamp.time <= known.stamp.time
    }
  }
  claim every author, edits in @by_author {
    is_rising(edits) and every known in edits { known.stamp.author == author and @log.has(known) }
  }
  claim every known in @log {
    @by_author.get(known.stamp.author) is some(edits) and edits.has(known)
  }

// Some of one history's edits, for a device that has all those that `follow` includes. Only
// `History.offer` makes one, so its claims hold however late or often the network delivers it.
pub type Offer {
  pub readonly follow: Versions,
  pub readonly edits: List<Edit>,
  pub readonly source: ProofOnly<List<Edit>>,  // The sender's log.
}
  claim is_rising(@edits) and every sent in @edits { @source.has(sent) }
  // It skips nothing that's earlier than an edit that it has.
  claim every sent in @edits {
    every known in @source {
      if known.stamp < sent.stamp { includes(@follow, known.stamp) or @edits.has(known) }
    }
  }

// Whether the edits are in order of their stamps, with none twice.
pub spec fn is_rising(edits: [Edit]) -> Bool {
  every j in 0..edits.size {
    every i in 0..j { edits[i].stamp < edits[j].stamp }
  }
}

pub fn History.new() -> History {
  claim result.log.is_empty()

  History {}
}

pub fn includes(versions: Versions, stamp: Stamp) -> Bool {
  versions.get(stamp.author) is some(latest) and stamp.time <= latest
}

pub fn History.has(self, stamp: Stamp) -> Bool { includes(@versions, stamp) }

pub fn History.has_all(self, versions: Versions) -> Bool {
  claim if result {
    every stamp: Stamp {
      if includes(versions, stamp) { @has(stamp) }
    }
  }

  claim if every author, time in versions { @has(Stamp { time, author }) } { result }

  versions.all((author, time) => @has(Stamp { time, author }))
}

// A stamp that's later than every edit here.
pub fn History.next_stamp(self, author: Str) -> Stamp {
  claim every stamp: Stamp {
    if @has(stamp) { stamp.time < result.time }
  }

  Stamp { time: (@versions.values().max() else 0) + 1, author }
}

pub fn History.add(edit self, new: Edit) {
  require not @has(new.stamp)
  claim @log == old @log + [new]

  @versions[new.stamp.author] = new.stamp.time
  @by_author.get_or_insert(new.stamp.author, []).push(new)
  @size += 1
  @log = proof_only(@log + [new])
}

// What to send to a device with `versions`, or none if it lacks nothing.
pub fn History.offer(self, versions: Versions, limit: Size) -> Offer? {
  require limit > 0
  claim (result is none) == every known in @log { includes(versions, known.stamp) }
  claim if result is some(offer) {
    offer.source == @log
      and identical(offer.follow, versions)
      and offer.edits.size > 0
      and every sent in offer.edits { not includes(versions, sent.stamp) }
  }

  edits = @missing_from(versions, limit)
  if edits.is_empty() { none } else { Offer { follow: versions, edits, source: @log } }
}

// The earliest edits that a device with `versions` lacks, in order of their stamps. An edit is
// later than all that it relies on, so these can be applied in this order, wherever `limit` falls.
fn History.missing_from(self, versions: Versions, limit: Size) -> List<Edit> {
  claim is_rising(result) and result.size <= limit
  claim every sent in result { @log.has(sent) and not includes(versions, sent.stamp) }

  // An edit that's lacking is left out only if there's no room for it after the earlier ones.
  claim every known in @log {
    includes(versions, known.stamp)
      or result.has(known)
      or (result.size == limit and every sent in result { sent.stamp < known.stamp })
  }

  var missing = List<read Edit>()
  for _, edits in @by_author {
    invariant every sent in missing {
      @log.has(sent) and not includes(versions, sent.stamp) and not _rest.has(sent.stamp.author)
    }

    invariant are_distinct(missing)
    invariant every known in @log {
      _rest.has(known.stamp.author)
        or includes(versions, known.stamp)
        or is_in_or_after(known, missing, limit)
    }

    first = edits.partition_point(known => includes(versions, known.stamp))
    chosen = edits[first..].first_items(limit)
    spec before = missing
    for lacking in chosen { missing.push(lacking) }
    prove missing == before + chosen
    prove every known in edits {
      includes(versions, known.stamp) or is_in_or_after(known, chosen, limit)
    } by {
      first_are_earliest(edits, first, limit, known)
    }

    proof joined(before, chosen, limit)
  }

  spec unsorted = missing
  missing.sort_with((a, b) => a.stamp < b.stamp)
  prove is_rising(missing)
  prove every known in @log {
    if is_in_or_after(known, unsorted, limit) {
      missing.first_items(limit).has(known)
        or (missing.size >= limit
          and every sent in missing.first_items(limit) { sent.stamp < known.stamp })
    }
  } by {
    earliest_are_first(missing, limit, known)
  }

  missing.first_items(limit).map(lacking => copy lacking)
}
