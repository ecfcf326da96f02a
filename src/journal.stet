// How a device keeps its edits through a crash. They're appended to its storage as records, each
// of which is a checksum, a size and some edits.
import bytes
import crc
import ./history { Edit }

// A device's own storage. If the power is cut during an append, any part of it may have been kept.
pub port Storage {
  contents() -> List<u8>
  append(record: [u8]) -> saved | power_cut
  truncate(size: Size)
}

// The device has stopped, and has to be started again from its storage.
pub data PowerCut {}

const header_size = 8

pub fn save(edits: List<Edit>) {
  claim succeeds == (Storage.append returned :saved)

  if Storage.append(encode(edits)) is :power_cut { fail PowerCut {} }
}

// Returns the edits that were saved, in order. An unfinished record is cut off, since it would hide
// the records that are appended after it.
pub fn recover() -> List<Edit> {
  contents = Storage.contents()
  var edits = List<Edit>(), at = 0
  while decode(contents[at..]) is some((more, size)) {
    edits.extend(more)
    at += size
  }

  if at < contents.size { Storage.truncate(at) }
  edits
}

fn encode(edits: List<Edit>) -> List<u8> {
  body = bytes.encode(edits)
  sized = concat([u32(body.size).le_bytes(), body])
  concat([crc.crc32c(0, sized).le_bytes(), sized])
}

// Returns the first record's edits and its size, or none if it isn't whole.
fn decode(contents: [u8]) -> (List<Edit>, Size)? {
  size = header_size + Int(try contents.le32(4))
  record = try contents.slice(0, size)
  if record.le32(0) != crc.crc32c(0, record[4..]) { return none }
  (try bytes.try_decode<List<Edit>>(record[header_size..]), size)
}
