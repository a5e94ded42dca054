// Saves a text as it's written, whole or not at all, as `io.save` would. That waits for the disk
// only once it has all of the text, which takes as long as revising it. Here the disk keeps up
// meanwhile.
import io
import system { Disk, FileId, FsError, OpenFile }
import tasks

// Where the text goes. It may move from core to core.
pub type Sink = draft(file: FileId, size: Size, name: Text) | memory(List<u8>)

pub fn Sink.add(edit self, text: [u8]) {
  match edit self {
    :draft(file, size, name) => {
      if Disk.write_at(file, size, text) is :failed(reason) { fail io.Error { path: name, reason } }
      size += text.size
    }
    :memory(all) => all.extend(text)
  }
}

// `fill` has to give the sink back. If it fails, the file is left as it was.
pub fn save<R: Owned, E>(path: Path, fill: fn(take Sink) -> (Sink, R) fails E) -> R {
  (folder, draft) = start_draft(path) else {
    (:memory(text), result) = fill(Sink.memory([])) else panic("the sink is given back")
    io.save(path, text)
    return result
  }

  result = {
    (_, filled) = tasks.cancel_when(
      () => fill(Sink.draft(draft.id(), 0, path.display())),
      () => keep_syncing(draft),
    )

    draft.sync() catch reason { fail io.error(path, reason) }
    match Disk.publish(draft, false, false) {
      :done => filled
      :failed(reason) => fail io.error(path, reason)
      else => fail io.error(path, :other)
    }
  } catch e {
    _ = Disk.unlink(draft)
    fail e
  }

  // Some disks can't sync a folder, and keep a new name as well as they can.
  folder.sync() catch reason {
    if reason is not :invalid | :unsupported { fail io.error(path, reason) }
  }

  result
}

// Returns the folder, and a hidden file in it that has the permissions of the one that it'll
// replace. Links, devices and every refusal are left to `io.save`.
fn start_draft(path: Path) -> (OpenFile, OpenFile)? {
  existing = io.stat_no_follow(path) catch _ { return none }
  if existing is some(stat) and stat.kind is not :file { return none }
  name = try path.name()
  if not path.display().ends_with(name.bytes) { return none }
  :ok(folder) = Disk.open_to_change(:path(path)) else return none
  :ok(draft) = Disk.draft(folder, name.bytes, :writable, none) else return none
  (folder, draft)
}

// Runs until it's canceled. A sync that fails here makes every later write and sync fail too. None
// is left running, since the last sync would wait for that one instead of covering what came after.
fn keep_syncing(draft: OpenFile) {
  while tasks.sleep(1ms) is :woke {
    _ = tasks.uncanceled(forever, () => Disk.sync_yielding(draft, false))
  }
}
