// A log that's read twice. It stays open, and ends where it did at first, so its writer may go on
// appending to it or rotate it.
import io
import xxh { Xxh64 }

pub type Snapshot { file: io.File, size: Size }

// This is none for what can't be read twice. That isn't opened, since a pipe would wait for its
// writer.
pub fn Snapshot.open(path: Path) -> Snapshot? {
  if io.stat(path)?.kind is some(:pipe | :socket | :char_device | :block_device) { return none }
  file = io.open(path)
  Snapshot { size: file.size(), file }
}

// How far one pass has come through a snapshot, and a hash of what it has read.
pub type Cursor { position: Size = 0, hash: Xxh64, expected: u64? }

// A second pass gives the first one's digest, and fails at the end if it has read anything else.
pub fn Cursor.new(expected: u64? = none) -> Cursor { Cursor { hash: Xxh64.new(), expected } }

pub fn Cursor.digest(self) -> u64 { @hash.digest() }

// Returns how many bytes it read, which is 0 only at the end.
pub fn Snapshot.read(self, edit cursor: Cursor, edit into: [u8]) -> Int {
  wanted = min(@size - cursor.position, into.size)
  count = @file.read_at(cursor.position, edit into[..wanted])
  cursor.position += count
  cursor.hash.add(into[..count])
  if count == 0 and cursor.expected is some(digest) and cursor.digest() != digest {
    fail @file.error(:changed)
  }

  count
}
