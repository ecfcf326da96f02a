// The rules that each hiker's device follows.
//
// A device tells another what it has, and that one replies with some of what it lacks. Neither
// remembers the exchange, so any message may be lost, repeated or late: the next one makes up for
// it.
import ./atlas { Atlas }
import ./history { Edit, History, Versions }
import ./request { Request }

const max_edits_per_message = 64

pub type Message =
  | summary(Versions)
  | edits(follow: Versions, edits: List<Edit>)  // These rely on the edits that they follow.

pub type Device {
  pub readonly name: Text,
  pub readonly history: History = History(),
  pub readonly atlas: Atlas = Atlas(),
}

pub fn Device.new(name: Str) -> Device { Device { name } }

// Makes the edit that the device's own hiker asks for. It needs no other device.
pub fn Device.record(edit self, request: Request) {
  change = request.to_change(@atlas, @name)
  @learn([Edit { stamp: @history.next_stamp(@name), change }])
}

pub fn Device.summary(self) -> Message { :summary(@history.versions) }

// Returns the reply, if there's anything to say.
pub fn Device.receive(edit self, message: Message) -> Message? {
  match message {
    :summary(versions) => {
      missing = @history.missing_from(versions, max_edits_per_message)
      if missing.is_empty() { none } else { :edits(versions, missing) }
    }
    :edits(follow, edits) => {
      if @history.has_all(follow) { @learn(edits.filter(new => not @history.has(new.stamp))) }
      none
    }
  }
}

fn Device.learn(edit self, edits: [Edit]) {
  for new in edits {
    @history.add(new)
    @atlas.apply(new.stamp, new.change)
  }
}
