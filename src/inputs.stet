// The files and pipes that the logs are read from.
import io

// A regular file, and the size that it had when it was opened.
type Regular { file: io.File, size: Size }

// Each log has a reader, which may wait, and reports whatever goes wrong. Only some are files.
pub data Inputs { readers: List<io.Reader>, files: Files }

pub type Files { by_thread: List<Regular?> }

pub fn Inputs.open(paths: [Path]) -> Inputs {
  var readers = List<io.Reader>(), by_thread = List<Regular?>()
  for path in paths {
    if io.stat(path)?.kind != :file {
      readers.push(io.reader(path))
      by_thread.push(none)
      continue
    }

    file = io.open(path)
    reader = file.reader()
    by_thread.push(Regular { file, size: reader.size() else 0 })
    readers.push(reader)
  }

  Inputs { readers, files: Files { by_thread } }
}

// Returns up to `size` bytes from an offset, if that takes no waiting. After a failure, the log's
// reader is asked for the same bytes, and gives the reason.
pub fn Files.peek(self, thread: Size, at: Size, size: Size) -> List<u8>? {
  regular = try @by_thread[thread]
  if at >= regular.size { return none }
  regular.file.read_exact(at, min(size, regular.size - at)) catch _ { none }
}

// Returns none at the end of the log.
pub fn next_chunk(edit reader: io.Reader, at: Size) -> List<u8>? {
  if reader.position() < at { _ = reader.seek(at) }
  reader.next()
}
