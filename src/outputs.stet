// Makes sure that no output of a run is one of its inputs, or the same file as another output.
import file_details
import io

pub data Clash { message: Text }

// Where a text is saved.
pub fn path_in(folder: Path, text: Path) -> Path {
  name = text.name() else fail Clash { message: "{text}: it has no file name" }
  "{folder}/{name}"
}

// The files that mustn't be saved over, whatever they're called.
pub type Taken { files: List<TakenFile> }

data TakenFile { stat: io.Stat, description: Text }

pub fn Taken.new(inputs: [Path]) -> Taken {
  var taken = Taken { files: [] }
  for input in inputs { taken.add(input, "the input") }
  taken
}

pub fn Taken.add_output(edit self, output: Path) { @add(output, "the output") }

fn Taken.add(edit self, path: Path, role: Str) {
  stat = io.stat(path) else return
  @files.push(TakenFile { stat, description: "{role} {path}" })
}

pub fn Taken.check_is_free(self, output: Path) {
  claim if succeeds {
    last io.stat(output) returned found
      and if found is some(stat) {
        every file in @files { not file.stat.is_same_file(stat) }
      }
  }

  stat = io.stat(output) else return
  if @files.first_where(file => file.stat.is_same_file(stat)) is some(file) {
    fail Clash { message: "{output}: saving it would overwrite {file.description}" }
  }
}

// Checks all the outputs before any is saved. The texts' are in one folder, which may be missing.
pub fn check(inputs: [Path], out: Path, text_outputs: [Path]) {
  var names = Set<Text>()
  for output in text_outputs {
    if not names.add(output.encoded()) {
      fail Clash { message: "{output}: two texts would be saved there" }
    }

    if io.stat_no_follow(output)?.kind == :link {
      fail Clash { message: "{output}: it's a link, which might lead to another of the files" }
    }
  }

  var taken = Taken(inputs)
  for output in [out] + text_outputs {
    taken.check_is_free(output)
    taken.add_output(output)
  }

  for output in text_outputs {
    if overlaps(output, out) {
      fail Clash { message: "{output}: it clashes with OUT, {out}" }
    }
  }
}

// Neither has to exist yet, so this goes by where their names lead.
fn overlaps(output: Path, out: Path) -> Bool {
  target = if io.stat_no_follow(out)?.kind == :link {
    // A link into the folder can't be followed while that's missing.
    file_details.resolve_link(out) catch e { fail Clash { message: e.unquoted() } }
  } else {
    out
  }

  (io.is_within(output, target) or io.is_within(target, output)) catch e {
    // "new/../book.txt" leads nowhere yet, but to an input once the folder is made.
    if e.reason is :invalid { fail Clash { message: e.unquoted() } }
    fail e
  }
}
