// The rules that each hiker's device follows.
//
// A device tells another what it has, and that one replies with some of what it lacks. Neither
// remembers the exchange, so any message may be lost, repeated or late: the next one makes up for
// it.
import ./atlas { Atlas }
import ./history { Edit, History, Versions }
import ./journal { Storage }
import ./request { Request }

const max_edits_per_message = 64

pub type Message =
  | summary(Versions)
  | edits(follow: Versions, edits: List<Edit>)  // These rely on the edits that they follow.

pub type Device {
  pub readonly name: Text,
  pub readonly history: History = History(),
  pub readonly atlas: Atlas = Atlas(),
}
  // The atlas has had each edit in the history, once, and no others.
  claim @atlas.applied == @history.log

// Starts a device with whatever its storage holds, which is nothing the first time.
pub fn Device.start(name: Str) -> Device {
  var device = Device { name }
  for saved in journal.recover() { device.apply(saved) }
  device
}

// Makes the edit that the device's own hiker asks for. It needs no other device.
pub fn Device.record(edit self, request: Request) {
  claim if succeeds { Storage.append returned :saved } else { identical(self, old self) }

  change = request.to_change(@atlas, @name)
  @learn([Edit { stamp: @history.next_stamp(@name), change }])
}

pub fn Device.summary(self) -> Message { :summary(@history.versions) }

// Returns the reply, if there's anything to say.
pub fn Device.receive(edit self, message: Message) -> Message? {
  claim identical(self, old self) or Storage.append returned :saved

  match message {
    :summary(versions) => {
      missing = @history.missing_from(versions, max_edits_per_message)
      if missing.is_empty() { none } else { :edits(versions, missing) }
    }
    :edits(follow, edits) => {
      if @history.has_all(follow) { @learn(edits.filter(new => not @history.has(new.stamp))) }
      none
    }
  }
}

// Edits are saved before they're shown or offered to anyone. Otherwise a crash could make a device
// forget an edit that others have, and give its stamp to a different one.
fn Device.learn(edit self, edits: List<Edit>) {
  claim before Device.apply(_, _) { Storage.append returned :saved }

  if edits.is_empty() { return }
  journal.save(edits)
  for new in edits { @apply(new) }
}

fn Device.apply(edit self, new: Edit) {
  @history.add(new)
  @atlas.apply(new.stamp, new.change)
}
