// Lemmas about reading records one after another.
part of journal

// Whether `edits` and `at` are right after `count` records have been read, which may be more than
// those that are listed.
spec fn has_read(contents: [u8], records: [Record], count: Int, edits: [Edit], at: Int) -> Bool {
  if 0 <= count <= records.size {
    edits == edits_of(records[..count]) and at == bytes_of(records[..count]).size
  } else {
    edits_of(records).is_prefix_of(edits)
      and bytes_of(records).size <= at
      and not has_only(contents, records)
  }
}

proof fn next_record(contents: [u8], records: [Record], count: Int) {
  require begins_with(contents, records) and 0 <= count < records.size

  spec at = bytes_of(records[..count]).size
  spec record = records[count]
  claim at <= contents.size and record.bytes.is_prefix_of(contents[at..])
  claim whole_size(contents[at..]) == record.bytes.size
  claim bytes_of(records[..count + 1]).size == at + record.bytes.size
  claim edits_of(records[..count + 1]) == edits_of(records[..count]) + record.edits

  prove bytes_of(records)
    == bytes_of(records[..count]) + record.bytes + bytes_of(records[count + 1..])
  size_ignores_the_rest(record.bytes, contents[at..])
}

proof fn size_ignores_the_rest(start: [u8], contents: [u8]) {
  require start.is_prefix_of(contents)
  claim if whole_size(start) is some(size) { whole_size(contents) == size }
}
