// The files and pipes that the logs are read from.
import io

// The reader can wait, and knows the right reason for each failure. But a regular file is read
// straight into the caller's buffer, for as long as that goes well.
pub type Input { reader: io.Reader, file: io.File?, position: Size = 0 }

pub fn Input.open(path: Path) -> Input {
  is_regular = io.stat(path)?.kind == :file
  if not is_regular { return Input { reader: io.reader(path), file: none } }
  file = io.open(path)
  Input { reader: file.reader(), file }
}

pub fn Input.is_regular(self) -> Bool { @file is not none }

// Returns how many bytes it read, which is 0 only at the end.
pub fn Input.read(edit self, edit into: [u8]) -> Int {
  wanted = min((@reader.size() else 0) - @position, into.size)
  if wanted > 0 and @file is some(file) and file.read_at(@position, edit into[..wanted]) == wanted {
    @position += wanted
    return wanted
  }

  if @reader.position() < @position { _ = @reader.seek(@position) }
  count = min(@reader.fill(1), into.size)
  into[..count].copy_from(@reader.buffered()[..count])
  @reader.skip(count)
  @position += count
  count
}
