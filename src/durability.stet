// The rule that a crash loses no accepted edit, for a device and its simulated disk together. The
// program never calls these functions. Each is proved to return true, whatever it's given.
import ./device { Device, Message }
import ./disk { Disk }
import ./history { Edit }
import ./journal { Record, Storage, begins_with, bytes_of, edits_of, has_only, whole_size }
import ./request { Request }

// Whether the disk has just these records, and they have just this log.
pub spec fn holds(disk: Disk, records: [Record], log: [Edit]) -> Bool {
  begins_with(disk.bytes, records)
    and bytes_of(records).size == disk.bytes.size
    and edits_of(records) == log
}

// A restart gives back every saved edit, whatever has been left after them. Unless that passes for
// a whole record, it gives back nothing else, and cuts it off.
pub fn restart_recovers(
  disk: Disk,
  name: Text,
  records: ProofOnly<List<Record>>,
) -> ProofOnly<Bool> {
  proved require begins_with(disk.bytes, records) and records.size <= Size.max_items()
  claim result

  var after = copy disk
  device = with Storage = edit after { Device.start(name) }
  prove after.bytes.is_prefix_of(disk.bytes)

  proof_only(
    edits_of(records).is_prefix_of(device.history.log)
      and begins_with(after.bytes, records)
      and (not has_only(disk.bytes, records) or holds(after, records, device.history.log))
  )
}

// The start of a record never passes for a whole one, with or without zeros after it.
pub proof fn torn_record_is_not_whole(record: [u8], edits: List<Edit>, torn: [u8], kept: Size) {
  require journal.is_record(record, edits) and kept < record.size
  require record[..kept].is_prefix_of(torn) and every i in kept..torn.size { torn[i] == 0 }
  claim journal.whole_size(torn) is none
}

// Wherever the power is cut as edits are saved, a restart has all of them, just as they were, or
// none. It has nothing else that's new, and neither has the disk.
pub fn save_is_all_or_nothing(
  disk: Disk,
  edits: List<Edit>,
  records: ProofOnly<List<Record>>,
) -> ProofOnly<Bool> {
  proved require holds(disk, records, edits_of(records)) and records.size < Size.max_items()
  claim result

  var after = copy disk
  with Storage = edit after { journal.save(edits) } catch journal.PowerCut(_) {}
  spec added = Record { bytes: after.bytes[disk.bytes.size..], edits }
  recovered = with Storage = edit after { journal.recover() }
  proof_only(holds(after, records, recovered) or holds(after, records + [added], recovered))
}

pub type Event = request(Request) | message(Message)

// Whatever a device is asked or told, all that it has afterward is on its disk. If the power is cut
// as it saves, the disk still begins with all that it had before.
pub fn saved_before_used(
  device: Device,
  disk: Disk,
  event: Event,
  records: ProofOnly<List<Record>>,
) -> ProofOnly<Bool> {
  proved require holds(disk, records, device.history.log)
  claim result

  var running = copy device, after = copy disk, is_cut = false
  with Storage = edit after {
    match event {
      :request(request) => running.record(request)
      :message(message) => _ = running.receive(message)
    }
  } catch e {
    is_cut = e is journal.PowerCut(_)
  }

  prove is_cut
    or (after.bytes == disk.bytes and running.history.log == device.history.log)
    or journal.is_record(
      after.bytes[disk.bytes.size..],
      running.history.log[device.history.log.size..],
    )
  spec log = running.history.log
  spec added = Record {
    bytes: after.bytes[disk.bytes.size..],
    edits: log[device.history.log.size..],
  }

  proof_only(
    if is_cut {
      log == device.history.log and begins_with(after.bytes, records)
    } else {
      holds(after, records, log) or holds(after, records + [added], log)
    }
  )
}
