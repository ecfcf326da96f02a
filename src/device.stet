// The rules that each hiker's device follows.
//
// A device tells another what it has, and that one replies with some of what it lacks. Neither
// remembers the exchange, so any message may be lost, repeated or late: the next one makes up for
// it.
import ./atlas { Atlas }
import ./history { Edit, History, Offer, Versions, includes, is_rising }
import ./journal { Storage }
import ./ledger {
  Entry, adding_all_keeps_order, follows, has_all_by, is_ledger, making_keeps_order, reaches,
}
import ./request { Request }
import ./stamp { Stamp }

const max_edits_per_message = 64

pub type Message = summary(Versions) | edits(Offer)

pub type Device {
  pub readonly name: Text,
  pub readonly history: History = History(),
  pub readonly atlas: Atlas = Atlas(),
}
  // The atlas has had each edit in the history, once, and no others.
  claim @atlas.applied == @history.log

// Starts a device with whatever its storage holds, which is nothing the first time.
pub fn Device.start(name: Str) -> Device {
  var device = Device { name }
  saved = journal.recover()
  for i, made in saved {
    invariant device.history.log == saved[..i]

    device.apply(made)
  }

  device
}

// Makes the edit that the device's own hiker asks for. It needs no other device.
pub fn Device.record(edit self, request: Request) {
  claim if succeeds { Storage.append returned :saved } else { identical(self, old self) }

  // It adds one edit, which is later than all that the device had.
  claim if succeeds {
    @history.log.last() is some(new)
      and @history.log == old @history.log + [new]
      and new.stamp.author == @name
      and every known in old @history.log { known.stamp.time < new.stamp.time }
  }

  // The new edit comes after all that it relies on, and its stamp has never been used.
  claim if succeeds and @history.log.last() is some(made) {
    every ledger: List<Entry> {
      log = old @history.log
      longer = ledger + [Entry { made, seen: log }]
      if is_ledger(ledger) and follows(log, ledger) and has_all_by(log, @name, ledger) {
        is_ledger(longer)
          and follows(@history.log, longer)
          and has_all_by(@history.log, @name, longer)
      }
    }
  }

  change = request.to_change(@atlas, @name)
  new = Edit { stamp: @history.next_stamp(@name), change }
  spec log = @history.log
  prove every ledger: List<Entry> {
    longer = ledger + [Entry { made: new, seen: log }]
    if is_ledger(ledger) and follows(log, ledger) and has_all_by(log, @name, ledger) {
      is_ledger(longer) and follows(log + [new], longer)
    }
  } by {
    making_keeps_order(log, new, ledger)
  }

  @learn([new])
}

pub fn Device.summary(self) -> Message {
  claim result is :summary(versions)
    and every stamp: Stamp { includes(versions, stamp) == @history.has(stamp) }

  :summary(@history.versions)
}

// Returns the reply, if there's anything to say.
pub fn Device.receive(edit self, message: Message) -> Message? {
  claim identical(self, old self) or Storage.append returned :saved

  // An edit that the device already has is never applied again.
  claim before History.add(history, new) { not history.has(new.stamp) }

  // It offers its own edits just if the other device lacks some, and then at least one is new
  // there.
  claim if message is :summary(versions) {
    succeeds
      and if any known in @history.log { not includes(versions, known.stamp) } {
        result is some(:edits(offer))
          and offer.source == @history.log
          and identical(offer.follow, versions)
          and any sent in offer.edits { not includes(versions, sent.stamp) }
      } else {
        result is none
      }
  }

  // It takes all that's new in an offer, unless it lacks what the offer follows.
  claim if succeeds and message is :edits(offer) and (old @history).has_all(offer.follow) {
    @history.log == old @history.log + offer.edits.filter(new => not (old @history).has(new.stamp))
  } else {
    @history.log == old @history.log
  }

  // Each edit comes after all that its author had seen, if that was so on both devices before.
  claim if message is :edits(offer) {
    every ledger: List<Entry> {
      if is_ledger(ledger) and follows(offer.source, ledger) and follows(old @history.log, ledger) {
        follows(@history.log, ledger)
      }
    }
  }

  match message {
    :summary(versions) => :edits(try @history.offer(versions, max_edits_per_message))
    :edits(offer) => {
      if not @history.has_all(offer.follow) { return none }
      fresh = offer.edits.filter(new => not @history.has(new.stamp))
      spec log = @history.log
      prove every sent in fresh {
        every known in offer.source {
          if known.stamp < sent.stamp { reaches(log, known) or fresh.has(known) }
        }
      }

      prove every ledger: List<Entry> {
        if is_ledger(ledger) and follows(offer.source, ledger) and follows(log, ledger) {
          follows(log + fresh, ledger)
        }
      } by {
        adding_all_keeps_order(log, offer.source, fresh, ledger)
      }

      @learn(fresh)
      none
    }
  }
}

// Edits are saved before they're shown or offered to anyone. Otherwise a crash could make a device
// forget an edit that others have, and give its stamp to a different one.
fn Device.learn(edit self, edits: List<Edit>) {
  proved require is_rising(edits) and every new in edits { not @history.has(new.stamp) }
  claim before Device.apply(_, _) { Storage.append returned :saved }
  claim before History.add(history, new) { not history.has(new.stamp) }
  claim if succeeds { @history.log == old @history.log + edits } else { identical(self, old self) }
  claim @name == old @name

  if edits.is_empty() { return }
  journal.save(edits)
  for i, new in edits {
    invariant @history.log == old @history.log + edits[..i]

    @apply(new)
  }
}

fn Device.apply(edit self, new: Edit) {
  claim @history.log == old @history.log + [new] and @name == old @name

  @history.add(new)
  @atlas.apply(new.stamp, new.change)
}
