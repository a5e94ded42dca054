// A text's bytes. A large file is never held whole: it's read twice, a piece at a time.
import io
import system

pub type Source = file(io.File, opened: io.Stat) | memory(List<u8>)

pub type SourceError =
  | unreadable(io.Error)
  | not_utf8
  | changed  // The file isn't as it was when it was opened.

pub fn SourceError.message(self, path: Path) -> Text {
  match self {
    :unreadable(why) => why.unquoted()
    :not_utf8 => io.error(path, :not_utf8).unquoted()
    :changed => io.error(path, :changed).unquoted()
  }
}

// A pipe can't be read twice, so it's held whole, and so is a file of up to `max_held` bytes.
pub fn open(path: Path, max_held: Size) -> Source {
  {
    if io.stat(path) is some(stat) and stat.kind is :file and stat.size > max_held {
      file = io.open(path)
      opened = file.stat()
      Source.file(file, opened)
    } else {
      Source.memory(io.read(path))
    }
  } catch e {
    fail SourceError.unreadable(e)
  }
}

// A text that's needed more than once. A file is opened again each time, so that any number of them
// take little memory, and anything else is held.
pub type Input { pub readonly path: Path, held: Source? }

pub fn Input.new(path: Path) -> Input {
  stat = io.stat(path) catch e { fail SourceError.unreadable(e) }
  Input { path, held: if stat?.kind == :file { none } else { open(path, 0) } }
}

// If the file changes meanwhile, the work is done again from one whole copy.
pub fn Input.with_source<R: Owned, E>(
  self,
  max_held: Size,
  work: fn(Source) -> R fails SourceError | E,
) -> R {
  if @held is some(bytes) { return work(bytes) }
  work(open(@path, max_held)) catch SourceError.changed { work(open(@path, system.no_limit)) }
}

pub fn Source.size(self) -> Size {
  match self {
    :file(_, opened) => opened.size
    :memory(bytes) => bytes.size
  }
}

pub fn Source.read(self, from: Size, to: Size) -> List<u8> {
  var bytes = List<u8>()
  @read_into(from, to, edit bytes)
  bytes
}

// Reads into the start of `room`, which grows if it's too small.
pub fn Source.read_into(self, from: Size, to: Size, edit room: List<u8>) {
  size = to - from
  room.grow_to(size, 0)
  match self {
    :file(file, _) => {
      count = file.read_at(from, edit room[..size]) catch e { fail SourceError.unreadable(e) }
      if count < size { fail SourceError.changed }
    }
    :memory(bytes) => room[..size].copy_from(bytes[from..to])
  }
}

// Fails unless all that has been read so far is of one version of the file.
pub fn Source.check_unchanged(self) {
  :file(file, opened) = self else return
  now = file.stat() catch e { fail SourceError.unreadable(e) }
  if now != opened { fail SourceError.changed }
}
