// The file or the stream that a recording comes from. This module knows nothing of what's in it.
import io
import system { FileTime }

data Version { size: Int, modified: FileTime }

pub type Source {
  file: io.File?,  // This is none if standard input has to be read as a stream.
  first_version: Version?,
}

// With no path, this opens standard input.
pub fn open(path: Path?) -> Source {
  file: io.File? = if path is some(named) { io.open(named) } else { io.open_stdin() }

  // This has to come before any reader, which stops at the size that the file had when it was made.
  first_version = version_of(file)
  Source { file, first_version }
}

pub fn Source.has_changed(self) -> Bool { version_of(@file) != @first_version }

// Returns none for a pipe or a terminal. It asks about the open file and not its name, since one
// that's replaced by mv is still read whole.
fn version_of(opened: io.File?) -> Version? {
  // Standard input may be a file even though it can't be opened as one, as when a script has read
  // its first line. If the system won't say, it's read like a pipe.
  stat = if opened is some(file) {
    file.stat()
  } else {
    try (io.stat("/dev/stdin") catch _ { none })
  }

  if stat.kind is :file { Version { size: stat.size, modified: stat.modified } } else { none }
}

// Passes on each line without its LF. Returns false if any bytes follow the last LF, which the
// library's each_line can't tell.
pub fn Source.split_at_lf<E>(self, handle: fn([u8]) fails E) -> Bool {
  var input = if @file is some(file) { file.reader() } else { io.stdin() }
  var searched = 0  // How many buffered bytes have no LF, so a long line is only searched once.
  while input.fill(searched + 1) > searched {
    if input.buffered()[searched..].find('\n') is some(at) {
      handle(input.buffered()[..searched + at])
      input.skip(searched + at + 1)
      searched = 0
    } else {
      searched = input.buffered().size
    }
  }

  if searched > 0 { handle(input.buffered()) }
  searched == 0
}
