import ./report
import ./stretch

const harsh = Faults { loss: 40, repeat: 30, delay: 8, crash: 15 }
const ann = 0
const bo = 1
const cy = 2

fn three_hikers(faults: Faults, seed: Int) -> Simulation {
  var simulation = Simulation(["ann", "bo", "cy"], faults, seed)
  simulation.record(ann, :draw("ridge", "gate", "summit", 1000))
  simulation
}

fn Simulation.sizes(self) -> List<Int> { @nodes.map(node => node.device.history.size) }

test "every edit reaches every device once, through all the faults" (seed: Int) {
  var simulation = three_hikers(harsh, seed)
  simulation.sync()
  for i in 1..=60 {
    simulation.record(i % 3, :split("ridge", stretch.Offset(i), "post{i}"))
    simulation.tick()
  }

  simulation.sync()
  expect simulation.sizes() == [61, 61, 61]
  expect simulation.crashes > simulation.crashes_while_saving > 0
  shown = report.paths(simulation.device(ann).atlas)
  expect shown.lines().size == 62
  expect [bo, cy].all(other => report.paths(simulation.device(other).atlas) == shown)
}

test "nothing crosses a partition until it heals" (seed: Int) {
  var simulation = three_hikers(harsh, seed)
  simulation.partition([[ann, cy], [bo]])
  simulation.sync()
  for _ in 0..50 { simulation.tick() }
  expect simulation.sizes() == [1, 0, 1]

  simulation.heal()
  simulation.sync()
  expect simulation.sizes() == [1, 1, 1]
}

test "a crashed device keeps its edits to itself until it's restarted" (seed: Int) {
  var simulation = three_hikers(harsh, seed)
  simulation.crash(ann)
  expect simulation.record(ann, :split("ridge", 5, "post")) fails Refusal { .. }
  for _ in 0..50 { simulation.tick() }
  simulation.sync()
  expect simulation.sizes() == [1, 0, 0]

  simulation.restart(ann)
  simulation.sync()
  expect simulation.sizes() == [1, 1, 1]
}

test "a sync that can't succeed gives up" {
  faults = each(Faults { ..harsh, loss: 100, crash: 0 }, Faults { ..harsh, crash: 100 })
  var simulation = three_hikers(faults, 1)
  expect simulation.sync() fails Stalled {}
}
