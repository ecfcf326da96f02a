// How a device keeps its edits through a crash. They're appended to its storage as records, each
// of which is a checksum, a size, some edits and an end mark.
part proofs/journal

import bytes
import crc
import ./history { Edit }

// A device's own storage. If the power is cut during an append, any part of it may have been kept.
pub port Storage {
  contents() -> List<u8>
  append(record: [u8]) -> saved | power_cut
  truncate(size: Size)
}

// The device has stopped, and has to be started again from its storage.
pub data PowerCut {}

const header_size = 8

// A torn write may leave zeros in place of the rest of a record, and for some edits those have the
// same checksum. They never have this last byte.
const end_mark: u8 = 0xff

// One call of `save`: the bytes that it appends, and the edits that they hold.
pub spec data Record { bytes: List<u8>, edits: List<Edit> }

// The size of the first record in `contents`, if it's all there and its checksum is right.
pub spec fn whole_size(contents: [u8]) -> Int? {
  size = header_size + Int(try contents.le32(4)) + 1
  if size <= contents.size
      and contents[size - 1] == end_mark
      and contents.le32(0) == crc.crc32c_of(0, contents[4..size]) {
    size
  } else {
    none
  }
}

pub spec fn is_record(record: [u8], edits: List<Edit>) -> Bool {
  whole_size(record) == record.size
    and edits.size <= Size.max_items()
    and bytes.spells(record[header_size..record.size - 1], edits)
}

pub spec fn bytes_of(records: [Record]) -> [u8] { records.flat_map(record => record.bytes) }

pub spec fn edits_of(records: [Record]) -> [Edit] { records.flat_map(record => record.edits) }

// Whether `contents` has these records first, whatever comes after them.
pub spec fn begins_with(contents: [u8], records: [Record]) -> Bool {
  bytes_of(records).is_prefix_of(contents)
    and every record in records { is_record(record.bytes, record.edits) }
}

// Whether it has nothing after them that could be taken for another.
pub spec fn has_only(contents: [u8], records: [Record]) -> Bool {
  begins_with(contents, records) and whole_size(contents[bytes_of(records).size..]) is none
}

pub fn save(edits: List<Edit>) {
  claim succeeds == (Storage.append returned :saved)
  claim Storage.append.calls.size == 1
  claim before Storage.append(record) { is_record(record, edits) }

  if Storage.append(encode(edits)) is :power_cut { fail PowerCut {} }
}

// Returns the edits that were saved, in order. An unfinished record is cut off, since it would hide
// the records that are appended after it.
pub fn recover() -> List<Edit> {
  contents = Storage.contents()
  (edits, size) = decode_all(contents)
  if size < contents.size { Storage.truncate(size) }
  edits
}

// Returns the edits of the whole records, and the size of those records.
fn decode_all(contents: [u8]) -> (List<Edit>, Size) {
  claim result.1 <= contents.size
  claim every records: List<Record> {
    if begins_with(contents, records) {
      edits_of(records).is_prefix_of(result.0) and bytes_of(records).size <= result.1
    }
  }

  claim every records: List<Record> {
    if has_only(contents, records) {
      result.0 == edits_of(records) and result.1 == bytes_of(records).size
    }
  }

  var edits = List<Edit>(), at = 0
  spec var count = 0
  loop {
    invariant 0 <= at <= contents.size and 0 <= count
    invariant every records: List<Record> {
      if begins_with(contents, records) { has_read(contents, records, count, edits, at) }
    }

    prove every records: List<Record> {
      if begins_with(contents, records) and count < records.size {
        records[count].bytes.is_prefix_of(contents[at..])
          and whole_size(contents[at..]) == records[count].bytes.size
          and is_record(contents[at..][..records[count].bytes.size], records[count].edits)
          and bytes_of(records[..count + 1]).size == at + records[count].bytes.size
          and edits_of(records[..count + 1]) == edits + records[count].edits
      }
    } by {
      next_record(contents, records, count)
    }

    (more, size) = decode(contents[at..]) else return (edits, at)
    edits.extend(more)
    at += size
    spec count += 1
  }
}

fn encode(edits: List<Edit>) -> List<u8> {
  claim is_record(result, edits)

  body = bytes.encode(edits)
  sized = concat([u32(body.size).le_bytes(), body, [end_mark]])
  concat([crc.crc32c(0, sized).le_bytes(), sized])
}

// Returns the first record's edits and its size, or none if it isn't whole.
fn decode(contents: [u8]) -> (List<Edit>, Size)? {
  claim if result is some((_, size)) { whole_size(contents) == size }
  claim every edits: List<Edit> {
    if whole_size(contents) is some(size) and is_record(contents[..size], edits) {
      result is some((found, _)) and found == edits
    }
  }

  size = header_size + Int(try contents.le32(4)) + 1
  record = try contents.slice(0, size)
  if record[size - 1] != end_mark or record.le32(0) != crc.crc32c(0, record[4..]) { return none }
  (try bytes.try_decode<List<Edit>>(record[header_size..size - 1]), size)
}
