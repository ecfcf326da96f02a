import ./disk { Disk, Tear }
import ./journal { PowerCut }
import ./report
import ./request { Step }
import ./stretch { Stretch }

// Only a test with one device restarts it, so the devices of the other tests can share a disk.
with Storage = Disk {}

fn blank(name: Str) -> Device { Device { name } }

// What `source` would send to `device` now.
fn offer(edit source: Device, device: Device) -> Message {
  source.receive(device.summary()) else panic("there's something to send")
}

fn Device.pull(edit self, edit source: Device) { _ = @receive(offer(edit source, self)) }

fn ann_with_ridge() -> Device {
  var ann = blank("ann")
  ann.record(:draw("ridge", "gate", "summit", 1000))
  ann
}

test "edits made apart merge, and pass through a third device" {
  var ann = ann_with_ridge(), bo = blank("bo"), cy = blank("cy")
  bo.pull(edit ann)
  cy.pull(edit bo)
  ann.record(:suggest("up", "gate", [Step { path: "ridge", to: "summit" }]))
  bo.record(:split("ridge", 400, "saddle"))
  cy.record(:remove("ridge", Stretch { low: 500, high: 650 }, "washed out"))
  bo.pull(edit cy)
  ann.pull(edit bo)
  cy.pull(edit ann)
  expect report.routes(ann.atlas) == report.routes(cy.atlas)
  expect report.routes(ann.atlas) == """
    route up by ann: 1000 m, BROKEN
      1. gate -> saddle, 400 m forward on ridge 0..400
      2. saddle -> summit, 600 m forward on ridge 400..1000
           BREAK 100 to 250 m after saddle, at 500..650: washed out (cy)

    """
  expect ann.receive(cy.summary()) is none
}

test "a message that's repeated or overtaken adds each edit once" {
  var ann = ann_with_ridge(), bo = blank("bo")
  early = offer(edit ann, bo)
  ann.record(:split("ridge", 400, "saddle"))
  late = offer(edit ann, bo)
  for message in each([early, late, late], [late, early, late]) { _ = bo.receive(message) }
  expect bo.history.size == 2 and report.paths(bo.atlas) == report.paths(ann.atlas)
}

test "edits are ignored by a device that lacks what they follow" {
  var ann = ann_with_ridge(), bo = blank("bo"), cy = blank("cy")
  bo.pull(edit ann)
  ann.record(:split("ridge", 400, "saddle"))
  _ = cy.receive(offer(edit ann, bo))
  expect cy.history.size == 0
}

test "a long history arrives in parts, each of which can be applied" {
  var ann = ann_with_ridge(), bo = blank("bo"), cy = blank("cy")
  for i in 0..40 {
    bo.pull(edit ann)
    bo.record(:draw("spur{i}", "summit", "hut{i}", 10))
    ann.pull(edit bo)
    ann.record(:split("spur{i}", 5, "bend{i}"))
  }

  cy.pull(edit ann)
  expect cy.history.size == max_edits_per_message
  cy.pull(edit ann)
  expect cy.history.size == 81 and report.paths(cy.atlas) == report.paths(ann.atlas)
}

test "a crash as a reply is saved keeps all of its edits or none, and they're sent again" {
  var ann = blank("ann"), disk = Disk {}
  ann.record(:draw("ridge", "gate", "summit", 1000))
  ann.record(:split("ridge", 400, "saddle"))
  var bo = blank("bo")
  percent = each(0..=100)
  disk.tear = Tear { percent, is_padded: each(false, true) }
  with Storage = edit disk {
    expect bo.receive(offer(edit ann, bo)) fails PowerCut {}
    bo = Device.start("bo")
    expect bo.history.size == if percent == 100 { 2 } else { 0 }

    if ann.receive(bo.summary()) is some(again) { _ = bo.receive(again) }
    expect report.paths(Device.start("bo").atlas) == report.paths(ann.atlas)
  }
}

test "a crash in the middle of a save loses only that edit, and later saves are kept" {
  var ann = ann_with_ridge()
  percent = each(0..=100)
  Storage.tear = Tear { percent, is_padded: each(false, true) }
  expect ann.record(:split("ridge", 400, "saddle")) fails PowerCut {}
  expect ann.history.size == 1

  ann = Device.start("ann")
  expect ann.history.size == if percent == 100 { 2 } else { 1 }

  ann.record(:split("ridge", 700, "cairn"))
  restarted = Device.start("ann")
  expect report.paths(restarted.atlas) == report.paths(ann.atlas)
  expect restarted.history.versions == ann.history.versions
}

// Zeros in place of this reason's last eight letters give its record the same checksum.
test "a torn write isn't taken for an edit, even if its checksum is right" {
  var ann = ann_with_ridge()
  percent = each(0..=100)
  Storage.tear = Tear { percent, is_padded: true }
  gap = Stretch { low: 5, high: 9 }
  expect ann.record(:remove("ridge", gap, "bridge aiozlehg")) fails PowerCut {}

  shown = report.paths(Device.start("ann").atlas)
  if percent == 100 {
    expect shown.ends_with("at 5..9: bridge aiozlehg (ann)\n")
  } else {
    expect shown == report.paths(ann.atlas)
  }
}
