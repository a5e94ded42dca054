import sim
import system { FakeDisk }

// Slow enough for syncs to run between the pieces.
fn save_slowly(path: Path) {
  save(path, sink => {
    var filled = sink
    for piece in ["one ", "two ", "three"] {
      filled.add(piece)
      _ = tasks.sleep(2ms)
    }

    (filled, ())
  })
}

fn disk_with_old_text() -> FakeDisk {
  var disk = FakeDisk.new()
  disk.files["out"] = copy "old".bytes
  disk
}

with Fs, Disk, FileInfo, FileControl = disk_with_old_text()

test "the text is synced while it's written" {
  save_slowly("out")
  expect Disk.sync_yielding.calls.size >= 2
  expect io.read_text("out") == "one two three"
}

test "whatever fails, the text is whole, and it lasts if the save succeeded" {
  var is_saved = false
  simulate(() => {
    save_slowly("out") catch _ { return }
    is_saved = true
  })

  Disk.restart(Sim.below(9))
  text = io.read_text("out")
  expect text == "one two three" or (text == "old" and not is_saved)
}

test "a full disk leaves the old text, and no draft" {
  Fs.free_bytes = 6
  expect save_slowly("out") fails io.Error { reason: :full, .. }
  expect io.read_text("out") == "old"
  expect io.list_names(".") == ["out"]
}
