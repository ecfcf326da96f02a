// Simulated storage, whose power can be cut in the middle of an append.
import ./journal { Storage }

// What an interrupted append leaves: the first `percent` of its bytes, and perhaps zeros in place
// of the rest.
pub data Tear { percent: Percent, is_padded: Bool }
pub type Percent = Int where 0 <= it <= 100

pub data Disk {
  bytes: List<u8> = [],
  tear: Tear? = none,  // If there's one, it cuts the next append short.
}

pub Disk is Storage {
  fn contents(self) -> List<u8> { @bytes }

  fn append(edit self, record: [u8]) -> Storage.append {
    tear = @tear.take() else {
      @bytes.extend(record)
      return :saved
    }

    kept = record.size * tear.percent / 100
    @bytes.extend(record[..kept])
    if tear.is_padded { @bytes.grow_by(record.size - kept, 0) }
    :power_cut
  }

  fn truncate(edit self, size: Size) { @bytes.truncate(size) }
}
