// Runs several devices on the simulated network, and crashes them. One seed decides every fault.
import random { Rng }
import ./device { Device }
import ./disk { Disk, Tear }
import ./journal { PowerCut, Storage }
import ./network { Faults, Network, Packet, happens }
import ./request { Refusal, Request }

const max_reboot_ticks = 5

// How long `sync` waits for any device to learn anything. It's several times the longest delay.
pub const patience_ticks = 10_000

pub data Stalled {}

data Node {
  device: Device,
  disk: Disk,
  group: Int = 0,
  is_off: Bool = false,  // It stays off until it's restarted.
  awake_at: Int = 0,     // After a random crash, it's off the network until this tick.
}

pub type Simulation {
  nodes: List<Node>,
  groups: List<List<Int>>,  // The nodes that can reach each other.
  faults: Faults,
  rng: Rng,
  pub readonly network: Network,
  pub readonly crashes: Int = 0,
  pub readonly crashes_while_saving: Int = 0,
}

pub fn Simulation.new(names: [Text], faults: Faults, seed: Int) -> Simulation {
  nodes = names.map(name => {
    var disk = Disk {}
    device = with Storage = edit disk { Device.start(name) }
    Node { device, disk }
  })

  Simulation {
    groups: [List.filled_by(nodes.size, i => i)],
    nodes,
    faults,
    rng: random.stream(seed, 0),
    network: Network(faults, random.stream(seed, 1)),
  }
}

// The device as its hiker sees it, which they can't while it's off.
pub fn Simulation.device(self, index: Int) -> read Device {
  node = @nodes[index]
  if node.is_off {
    fail Refusal { reason: "{node.device.name} has crashed, and needs a restart" }
  }

  node.device
}

// If the device crashes as it saves the edit, its hiker starts it again, looks, and repeats the
// edit if it isn't there.
pub fn Simulation.record(edit self, index: Int, request: Request) {
  size = @device(index).history.size
  while @nodes[index].device.history.size == size {
    @risk_next_save(index)
    edit node = @nodes[index]
    with Storage = edit node.disk { node.device.record(request) } catch PowerCut(_) {
      @crashes_while_saving += 1
      @reboot(index)
    }
  }
}

// Nodes in different groups can't reach each other. Each node has to be in one group.
pub fn Simulation.partition(edit self, groups: List<List<Int>>) {
  require groups.flatten().sorted() == List.filled_by(@nodes.size, i => i)

  @groups = groups
  for group, members in groups {
    for index in members { @nodes[index].group = group }
  }
}

pub fn Simulation.heal(edit self) { @partition([List.filled_by(@nodes.size, i => i)]) }

pub fn Simulation.crash(edit self, index: Int) {
  if @nodes[index].is_off { return }
  @reboot(index)
  @nodes[index].is_off = true
}

pub fn Simulation.restart(edit self, index: Int) { @nodes[index].is_off = false }

// Each device that's up either crashes or sends its summary to another in its group. Then the
// packets that are due arrive.
pub fn Simulation.tick(edit self) {
  for index in 0..@nodes.size {
    if not @is_up(index) { continue }
    if happens(edit @rng, @faults.crash) { @reboot(index) } else { @gossip(index) }
  }

  for packet in @network.advance() { @deliver(packet) }
}

// Runs until the devices of each group have the same edits, apart from any that are off. The faults
// go on meanwhile.
pub fn Simulation.sync(edit self) {
  claim if succeeds { @is_in_sync() }

  var idle_ticks = 0
  while not @is_in_sync() {
    if idle_ticks == patience_ticks { fail Stalled {} }
    before = @edits_held()
    @tick()
    idle_ticks = if @edits_held() == before { idle_ticks + 1 } else { 0 }
  }
}

// Brings every device back into touch, and syncs them.
pub fn Simulation.reunite(edit self) {
  @heal()
  for index in 0..@nodes.size { @restart(index) }
  @sync()
}

pub fn Simulation.on_each_device<T>(self, look: fn(Device) -> T) -> List<T> {
  @nodes.map(node => look(node.device))
}

fn Simulation.is_in_sync(self) -> Bool {
  @groups.all(members => {
    on = members.filter(index => not @nodes[index].is_off)
    on.all(index => @nodes[index].device.history.versions == @nodes[on[0]].device.history.versions)
  })
}

fn Simulation.edits_held(self) -> Int { @nodes.sum(node => node.device.history.size) }

fn Simulation.is_up(self, index: Int) -> Bool {
  not @nodes[index].is_off and @nodes[index].awake_at <= @network.now
}

fn Simulation.gossip(edit self, from: Int) {
  others = @groups[@nodes[from].group].filter(index => index != from)
  to = @rng.choice(others) else return
  @network.send(Packet { from, to, message: @nodes[from].device.summary() })
}

fn Simulation.deliver(edit self, packet: Packet) {
  if not @is_up(packet.to) or @nodes[packet.from].group != @nodes[packet.to].group { return }

  @risk_next_save(packet.to)
  edit node = @nodes[packet.to]
  reply = with Storage = edit node.disk { node.device.receive(packet.message) } catch PowerCut(_) {
    @crashes_while_saving += 1
    @reboot(packet.to)
    return
  }

  if reply is some(message) {
    @network.send(Packet { from: packet.to, to: packet.from, message })
  }
}

fn Simulation.risk_next_save(edit self, index: Int) {
  @nodes[index].disk.tear = if happens(edit @rng, @faults.crash) {
    Tear { percent: @rng.below(101), is_padded: happens(edit @rng, 50) }
  } else {
    none
  }
}

// Throws away the device's memory, and starts it again from its disk.
fn Simulation.reboot(edit self, index: Int) {
  @crashes += 1
  awake_at = @network.now + 1 + @rng.below(max_reboot_ticks)
  edit node = @nodes[index]
  node.awake_at = awake_at
  node.device = with Storage = edit node.disk { Device.start(node.device.name) }
}
