// The ledger on disk: its bytes, followed by their checksum.
import bytes
import crc
import io
import ./ledger { Ledger }

pub data Unreadable {}

fn encode(kept: Ledger) -> List<u8> {
  var contents = bytes.encode(kept)
  contents.put_le32(crc.crc32(0, contents))
  contents
}

fn decode(contents: [u8]) -> Ledger {
  end = contents.size - 4
  checksum = contents.le32(end) else fail Unreadable {}
  if checksum != crc.crc32(0, contents[..end]) { fail Unreadable {} }
  bytes.try_decode<Ledger>(contents[..end]) else fail Unreadable {}
}

pub fn load(path: Path) -> Ledger { decode(io.read(path)) }

// Returns the summary that `change` gives. Starts a new ledger if there's no file. Nothing is saved
// if `change` fails, and other runs wait their turn.
pub fn update<E>(path: Path, change: readonly fn(edit Ledger) -> Text fails E) -> Text {
  var summary = ""
  io.update(path, contents => {
    var kept = if contents is some(saved) { decode(saved) } else { Ledger() }
    summary = change(edit kept)
    encode(kept)
  })

  summary
}

pub proof fn what_is_saved_reads_back(kept: Ledger) { claim decode(encode(kept)) == kept }
