// renumber RULEBOOK MOVES OUT [--wording FILE] [--plain]
import cli
import io
import system
import ./moves { BadMove }
import ./outline { BadRulebook }
import ./pipeline { Pipeline, Report }
import ./revision { Tally }
import ./saving { Sink }
import ./search { Method }
import ./source { SourceError }
import ./wording { Wording }

// Applies a list of moves to a French rulebook, and keeps its references pointing at the same
// articles. Saves the revised text, and prints a table of changes.
data Options {
  rulebook: cli.File,  // UTF-8 text, with a heading such as "Article 12" above each article
  moves: cli.File,     // lines such as: insert 8 bis, remove 14, move 3 to 20, renumber 9..40 to 10
  out: cli.File,       // where to save the revised text
  wording: cli.File?,  // more keywords, names of other documents and so on
  plain: Bool,         // scan a byte at a time, without SIMD masks
}

Options is cli.Cli {
  rulebook as "RULEBOOK", moves as "MOVES", out as "OUT", wording as "--wording FILE"
}

const french = Wording.french()

const exit_flagged: u8 = 1
const exit_refused: u8 = 2
const exit_output_lost: u8 = 3

type Failure { exit_code: u8, message: Text }

fn refusal(take message: Text) -> Failure { Failure { exit_code: exit_refused, message } }

fn main() -> u8 {
  options = cli.read<Options>("renumber") catch e { return cli.report(e) }
  run(options) catch failure {
    io.report(failure.exit_code, "renumber: {system.unquoted_line(failure.message)}")
  }
}

fn run(options: Options) -> u8 {
  // Nothing is saved but OUT, and only once each input is known to be another file.
  claim before saving.save(path, _) {
    path == options.out.path()
      and check_is_not_output(options.rulebook, options.out) returned _
      and check_is_not_output(options.moves, options.out) returned _
      and if options.wording is some(file) { check_is_not_output(file, options.out) returned _ }
  }

  claim never uses files except [files.read, saving.save, Sink.add]

  report = if options.wording is some(file) {
    revise_files(options, read_wording(file, options.out))
  } else {
    revise_files(options, french)
  }

  report.write_table((), (edit _, text) => io.write_stdout(text)) catch e {
    message = "the text was saved, but the table is incomplete: {e.unquoted()}"
    fail Failure { exit_code: exit_output_lost, message }
  }

  io.print_error(summary(report.tally))
  if report.tally.flagged > 0 { exit_flagged } else { 0 }
}

fn read_wording(file: cli.File, out: cli.File) -> Wording {
  var words = copy french
  lines = read_input(file, out)
  words.add_lines(lines) catch e { fail refusal("{file.path()}: line {e.line}: {e.reason}") }
  words
}

fn revise_files(options: Options, words: Wording) -> Report {
  moves_text = read_input(options.moves, options.out)
  check_is_not_output(options.rulebook, options.out)
  path = options.rulebook.path()
  {
    // If the rulebook changes under us, nothing has been saved yet. It's then read whole, just
    // once.
    revise(
      options,
      words,
      moves_text,
      max_held: pipeline.usual_piece_bytes,
    ) catch SourceError.changed {
      revise(options, words, moves_text, max_held: system.no_limit)
    }
  } catch e {
    fail match e {
      SourceError(:unreadable(why)) => refusal(why.unquoted())
      SourceError(:not_utf8) => refusal(io.error(path, :not_utf8).unquoted())
      SourceError(:changed) => refusal(io.error(path, :changed).unquoted())
      BadMove(bad) => refusal("{options.moves.path()}: line {bad.line}: {bad.reason}")
      BadRulebook(bad) => refusal("{path}: {bad}")
      io.Error(why) => Failure { exit_code: exit_output_lost, message: why.unquoted() }
    }
  }
}

fn revise(options: Options, words: Wording, moves_text: Str, max_held: Size) -> Report {
  rulebook = source.open(options.rulebook.path(), max_held)
  method: Method = if options.plain { :plain } else { :masks }
  stages = Pipeline { source: rulebook, wording: words, method }
  joiner = stages.scan()
  book = stages.plan(joiner, moves.parse(moves_text))
  saving.save(options.out.path(), sink => stages.write_text(book, sink, Sink.add))
}

fn read_input(file: cli.File, out: cli.File) -> Text {
  check_is_not_output(file, out)
  io.read_text(file.path()) catch e { fail refusal(e.unquoted()) }
}

// Saving over the rulebook would lose its removed articles, and a second run would move the rest
// again.
fn check_is_not_output(file: cli.File, out: cli.File) {
  claim if succeeds { io.is_same_file(file.path(), out.path()) returned false }

  is_output = io.is_same_file(file.path(), out.path()) catch e { fail refusal(e.unquoted()) }
  if is_output {
    fail refusal("{file.path()}: OUT can't be one of the inputs")
  }
}

fn summary(tally: Tally) -> Text {
  found = tally.own.with_noun("reference", "references")
  counts = "{tally.rewritten} rewritten, {tally.flagged} flagged"
  "{found}: {counts}; skipped {tally.others} to other documents"
}
