// renumber RULEBOOK MOVES OUT [--wording FILE] [--plain]
import cli
import io
import system
import ./moves { BadMove }
import ./outline { BadRulebook }
import ./pipeline { Revision }
import ./search { Method }
import ./wording { Wording }

// Applies a list of moves to a French rulebook, and keeps its references pointing at the same
// articles. Saves the revised text, and prints a table of changes.
data Options {
  rulebook: cli.File,  // UTF-8 text, with a heading such as "Article 12" above each article
  moves: cli.File,     // lines such as: insert 8 bis, remove 14, move 3 to 20, renumber 9..40 to 10
  out: cli.File,       // where to save the revised text
  wording: cli.File?,  // more keywords, names of other documents and so on
  plain: Bool,         // scan a byte at a time, without SIMD masks
}

Options is cli.Cli {
  rulebook as "RULEBOOK", moves as "MOVES", out as "OUT", wording as "--wording FILE"
}

const french = Wording.french()

const exit_flagged: u8 = 1
const exit_refused: u8 = 2
const exit_output_lost: u8 = 3

type Failure { exit_code: u8, message: Text }

fn refusal(take message: Text) -> Failure { Failure { exit_code: exit_refused, message } }

fn main() -> u8 {
  options = cli.read<Options>("renumber") catch e { return cli.report(e) }
  run(options) catch failure {
    io.report(failure.exit_code, "renumber: {system.unquoted_line(failure.message)}")
  }
}

fn run(options: Options) -> u8 {
  revised = revise_files(options)
  io.save(options.out.path(), revised.text) catch e {
    fail Failure { exit_code: exit_output_lost, message: e.unquoted() }
  }

  io.write_stdout(revised.table_text()) catch e {
    message = "the text was saved, but the table is incomplete: {e.unquoted()}"
    fail Failure { exit_code: exit_output_lost, message }
  }

  io.print_error(summary(revised))
  if revised.tally.flagged > 0 { exit_flagged } else { 0 }
}

fn revise_files(options: Options) -> Revision {
  file = options.wording else return revise_with(french, options)
  var words = copy french
  lines = read_input(file, options.out)
  words.add_lines(lines) catch e { fail refusal("{file.path()}: line {e.line}: {e.reason}") }
  revise_with(words, options)
}

fn revise_with(words: Wording, options: Options) -> Revision {
  moves_text = read_input(options.moves, options.out)
  rulebook = read_input(options.rulebook, options.out)
  method: Method = if options.plain { :plain } else { :masks }
  pipeline.revise(
    rulebook,
    moves.parse(moves_text),
    words,
    method,
    pipeline.usual_batch_bytes,
  ) catch e {
    fail refusal(match e {
      BadMove(bad) => "{options.moves.path()}: line {bad.line}: {bad.reason}"
      BadRulebook(bad) => "{options.rulebook.path()}: {bad}"
    })
  }
}

// Saving over the rulebook would lose its removed articles, and a second run would move the rest
// again.
fn read_input(file: cli.File, out: cli.File) -> Text {
  is_output = io.is_same_file(file.path(), out.path()) catch e { fail refusal(e.unquoted()) }
  if is_output {
    fail refusal("{file.path()}: OUT can't be one of the inputs")
  }

  io.read_text(file.path()) catch e { fail refusal(e.unquoted()) }
}

fn summary(revised: Revision) -> Text {
  found = revised.tally.own.with_noun("reference", "references")
  counts = "{revised.tally.rewritten} rewritten, {revised.tally.flagged} flagged"
  "{found}: {counts}; skipped {revised.tally.others} to other documents"
}
