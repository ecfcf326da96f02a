// What it means for a device to apply each edit after all that it relies on. Only claims use this
// module: a ledger of everyone's edits is something that no device has.
import ./history { Edit, Offer, Versions, includes, is_rising }

// An edit, and all those that its author's device had when it was made.
pub spec data Entry { made: Edit, seen: List<Edit> }

// Whether each edit is later than all that its author had seen, which includes their own earlier
// ones, and no two edits share a stamp.
pub spec fn is_ledger(ledger: [Entry]) -> Bool {
  (every entry in ledger {
    every earlier in entry.seen { earlier.stamp.time < entry.made.stamp.time }
  })
    and every a in ledger {
      every b in ledger {
        if a.made.stamp.author == b.made.stamp.author and a.made.stamp.time <= b.made.stamp.time {
          a == b or b.seen.has(a.made)
        }
      }
    }
}

// Whether each edit in a device's log is in the ledger, and comes after all that its author had
// seen.
pub spec fn follows(log: [Edit], ledger: [Entry]) -> Bool {
  every i, made in log {
    any entry in ledger {
      entry.made == made and every earlier in entry.seen { log[..i].has(earlier) }
    }
  }
}

// Whether the log has an edit by this author that's at least this late, which is all that a device
// can tell from its versions.
pub spec fn reaches(log: [Edit], made: Edit) -> Bool {
  any known in log {
    known.stamp.author == made.stamp.author and made.stamp.time <= known.stamp.time
  }
}

// Versions never hide a gap: a device that seems to have an edit really has it.
pub proof fn reached_is_held(log: [Edit], ledger: [Entry], made: Edit) {
  require is_ledger(ledger) and follows(log, ledger)
  require reaches(log, made) and any entry in ledger { entry.made == made }
  claim log.has(made)
}

// A device may add an edit from `source` once it seems to have all the earlier ones there.
proof fn adding_keeps_order(log: [Edit], source: [Edit], new: Edit, ledger: [Entry]) {
  require is_ledger(ledger) and follows(log, ledger) and follows(source, ledger) and source.has(new)
  require every earlier in source {
    if earlier.stamp < new.stamp { reaches(log, earlier) }
  }

  claim follows(log + [new], ledger)

  prove every earlier in source {
    if earlier.stamp < new.stamp { log.has(earlier) }
  }
}

pub proof fn adding_all_keeps_order(log: [Edit], source: [Edit], fresh: [Edit], ledger: [Entry]) {
  require is_ledger(ledger) and follows(log, ledger) and follows(source, ledger)
  require is_rising(fresh) and every new in fresh {
    source.has(new) and every earlier in source {
      if earlier.stamp < new.stamp { reaches(log, earlier) or fresh.has(earlier) }
    }
  }

  claim follows(log + fresh, ledger)
  decreases fresh.size

  if fresh.last() is some(new) {
    before = fresh[..fresh.size - 1]
    adding_all_keeps_order(log, source, before, ledger)
    adding_keeps_order(log + before, source, new, ledger)
  }
}

// Whether the log has all the edits that `author` has ever made.
pub spec fn has_all_by(log: [Edit], author: Str, ledger: [Entry]) -> Bool {
  every entry in ledger {
    if entry.made.stamp.author == author { log.has(entry.made) }
  }
}

// A new edit extends the ledger. Its author's log still follows that.
pub proof fn making_keeps_order(log: [Edit], new: Edit, ledger: [Entry]) {
  require is_ledger(ledger) and follows(log, ledger) and has_all_by(log, new.stamp.author, ledger)
  require every known in log { known.stamp.time < new.stamp.time }

  spec longer = ledger + [Entry { made: new, seen: log }]
  claim is_ledger(longer) and follows(log + [new], longer)
}

// A device still follows the ledger when someone else makes an edit, or when a crash loses the end
// of its log.
pub proof fn order_lasts(log: [Edit], kept: Size, ledger: [Entry], later: [Entry]) {
  require follows(log, ledger) and kept <= log.size
  claim follows(log[..kept], ledger + later)
}
