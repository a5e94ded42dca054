import system { FakeDisk }

fn disk_with_inputs() -> FakeDisk {
  var disk = FakeDisk.new()
  for name in ["book", "notes/a", "notes/b", "done/a"] { disk.files[name] = [] }
  disk
}

with Fs, Disk, FileInfo, FileControl = disk_with_inputs()

fn problem(out: Path, folder: Path, texts: [Path] = ["notes/a", "notes/b"]) -> Text {
  check(["book"] + texts, out, texts.map(text => path_in(folder, text))) catch Clash(clash) {
    return copy clash.message
  }

  ""
}

test "outputs may share a folder, whether or not they're there already" {
  expect problem("out", "new/deep") == ""
  expect problem("new/out", "new") == ""
  expect problem("done/out", "done") == ""
  expect problem("out", ".") == ""
}

test "no output may be an input" {
  expect problem("out", "done/../notes").ends_with("would overwrite the input notes/a")
  expect problem("./notes/b", "new").ends_with("would overwrite the input notes/b")
  expect problem("new/../book", "new").starts_with("new/../book: ")
  file_details.make_hard_link("book", "done/b")
  expect problem("out", "done") == "done/b: saving it would overwrite the input book"
}

test "no two outputs may be one file" {
  expect problem("out", "new", ["notes/a", "done/a"]) == "new/a: two texts would be saved there"
  expect problem("./done/a", "done") == "done/a: saving it would overwrite the output ./done/a"
  expect problem("./new//b", "new").starts_with("new/b: it clashes with OUT")
  expect problem("new", "new").starts_with("new/a: it clashes with OUT")
}

test "a link hides no clash, even if it leads to nothing yet" {
  file_details.make_symlink("done/b", "out")
  expect problem("out", "done").starts_with("done/b: it clashes with OUT")
  file_details.make_symlink("done", "alias")
  expect problem("alias/b", "done").starts_with("done/b: it clashes with OUT")
  file_details.make_symlink("other", "done/b")
  expect problem("done/other", "done").starts_with("done/b: it's a link")
}
