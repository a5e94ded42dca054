// renumber RULEBOOK MOVES OUT [--wording FILE] [--annex FILE]... [--commentary FILE]...
//   [--into FOLDER] [--ranges] [--plain]
import cli
import io
import system
import ./changes
import ./companions { Companion }
import ./moves { BadMove }
import ./outline { BadRulebook }
import ./outputs { Clash, Taken }
import ./owners { Reader }
import ./pipeline { Pipeline, Report }
import ./revision { Book, Tally }
import ./saving { Sink }
import ./search { Method }
import ./source { Input, SourceError }
import ./wording { Wording }

// Applies a list of moves to a French rulebook, and keeps its references pointing at the same
// articles. Saves the revised text, and prints a table of changes.
data Options {
  rulebook: cli.File,  // UTF-8 text, with a heading such as "Article 12" above each article
  moves: cli.File,  // lines such as: insert 8 bis, remove 14, move 3 to 20, renumber 9..40 to 10
  out: cli.File,  // where to save the revised text
  wording: cli.File?,  // more keywords, names of other documents and so on
  annexes: List<cli.File>,  // a text with articles of its own, that cites the rulebook
  commentaries: List<cli.File>,  // a text with none, that cites the rulebook
  into: cli.File?,  // where to save the revised annexes and commentaries
  ranges: Bool,  // in a rewritten list, write "20, 21 et 22" as "20 à 22"
  plain: Bool,  // scan a byte at a time, without SIMD masks
}

Options is cli.Cli {
  rulebook as "RULEBOOK",
  moves as "MOVES",
  out as "OUT",
  wording as "--wording FILE",
  annexes as "--annex FILE",
  commentaries as "--commentary FILE",
  into as "--into FOLDER"
}

fn Options.method(self) -> Method {
  if @plain { :plain } else { :masks }
}

// In the order of the table.
fn Options.texts(self) -> List<cli.File> { @annexes + @commentaries }

fn Options.inputs(self) -> List<Path> {
  var files = [@rulebook, @moves] + @texts()
  if @wording is some(file) { files.push(file) }
  files.map(file => file.path())
}

const french = Wording.french()

const exit_flagged: u8 = 1
const exit_refused: u8 = 2
const exit_output_lost: u8 = 3

type Failure { exit_code: u8, message: Text }

fn refusal(take message: Text) -> Failure { Failure { exit_code: exit_refused, message } }

fn lost_output(take message: Text) -> Failure { Failure { exit_code: exit_output_lost, message } }

fn main() -> u8 {
  options = cli.read<Options>("renumber") catch e { return cli.report(e) }
  run(options) catch failure {
    io.report(failure.exit_code, "renumber: {system.unquoted_line(failure.message)}")
  }
}

fn run(options: Options) -> u8 {
  // Nothing is saved until OUT is known to be none of the rulebook, the moves and the wording.
  claim before saving.save(_, _) {
    check_is_not_output(options.rulebook, options.out) returned _
      and check_is_not_output(options.moves, options.out) returned _
      and if options.wording is some(file) { check_is_not_output(file, options.out) returned _ }
  }

  // With no other texts, only OUT is saved. With some, each output is first found to be free.
  claim before saving.save(path, _) {
    if options.into is none {
      path == options.out.path()
    } else {
      Taken.check_is_free(_, path) returned _
    }
  }

  // A run that's refused has saved nothing.
  claim if fails Failure(failure) and failure.exit_code == exit_refused {
    saving.save never returned _
  }

  claim never uses files except [files.read, io.make_folders, saving.save, Sink.add]

  has_texts = not options.texts().is_empty()
  if has_texts and options.into is none {
    fail refusal("an annex or a commentary needs --into FOLDER")
  }

  if not has_texts and options.into is not none {
    fail refusal("--into needs an --annex or a --commentary")
  }

  reports = if options.wording is some(file) {
    revise_files(options, read_wording(file, options.out))
  } else {
    revise_files(options, french)
  }

  print_table(options, reports) catch e {
    fail lost_output("the text was saved, but the table is incomplete: {e.unquoted()}")
  }

  var tally = Tally {}
  for report in reports { tally.add(report.tally) }
  io.print_error(summary(tally))
  if tally.flagged > 0 { exit_flagged } else { 0 }
}

// The first report is the rulebook's.
fn print_table(options: Options, reports: [Report]) {
  has_names = options.into is not none
  io.write_stdout(if has_names { "file\t{changes.header}" } else { changes.header })
  for index, file in [options.rulebook] + options.texts() {
    name = file.text().replace("\t", " ").replace("\r", " ").replace("\n", " ")
    lead = if has_names { "{name}\t" } else { "" }
    reports[index].write_rows(lead, (), (edit _, text) => io.write_stdout(text))
  }
}

fn read_wording(file: cli.File, out: cli.File) -> Wording {
  var words = copy french
  lines = read_input(file, out)
  words.add_lines(lines) catch e { fail refusal("{file.path()}: line {e.line}: {e.reason}") }
  words
}

fn revise_files(options: Options, words: Wording) -> List<Report> {
  moves_text = read_input(options.moves, options.out)
  check_is_not_output(options.rulebook, options.out)
  path = options.rulebook.path()
  {
    texts = check_texts(options, words)

    // If the rulebook changes under us, nothing has been saved yet. It's then read whole, just
    // once.
    revise(
      options,
      words,
      moves_text,
      texts,
      max_held: pipeline.usual_piece_bytes,
    ) catch SourceError.changed {
      revise(options, words, moves_text, texts, max_held: system.no_limit)
    }
  } catch e {
    fail match e {
      SourceError(problem) => refusal(problem.message(path))
      BadMove(bad) => refusal("{options.moves.path()}: line {bad.line}: {bad.reason}")
      BadRulebook(bad) => refusal("{path}: {bad}")
      Clash(clash) => refusal(clash.message)
      io.Error(why) => lost_output(why.unquoted())
      Failure(failure) => failure
    }
  }
}

fn revise(
  options: Options,
  words: Wording,
  moves_text: Str,
  texts: [Input],
  max_held: Size,
) -> List<Report> {
  rulebook = source.open(options.rulebook.path(), max_held)
  stages = Pipeline { source: rulebook, wording: words, method: options.method() }
  joiner = stages.scan()
  book = stages.plan(joiner, moves.parse(moves_text), options.ranges)
  out = options.out.path()
  into =
    options.into else return [saving.save(out, sink => stages.write_text(book, sink, Sink.add))]

  folder = into.path()
  var taken = make_folder(options, folder)
  taken.check_is_free(out)
  report = saving.save(out, sink => stages.write_text(book, sink, Sink.add))

  // Now that something has been saved, nothing is a refusal.
  [report] + (save_texts(options, folder, texts, book, edit taken) catch Clash(clash) {
    fail lost_output(clash.message)
  })
}

fn check_texts(options: Options, words: Wording) -> List<Input> {
  if not options.texts().is_empty() and owners.rulebook_names(words).is_empty() {
    fail refusal("an annex or a commentary needs the rulebook's name, as own: in a --wording file")
  }

  options.texts().map(file => {
    check_text(file.path(), words, options.method()) catch problem {
      fail refusal(problem.message(file.path()))
    }
  })
}

fn check_text(path: Path, words: Wording, method: Method) -> Input {
  input = Input(path)
  input.with_source(pipeline.usual_piece_bytes, bytes => {
    Pipeline { source: bytes, wording: words, method }.check_is_text()
  })

  input
}

// Refuses any clash of the outputs first. Returns the inputs, which they mustn't replace.
fn make_folder(options: Options, folder: Path) -> Taken {
  (inputs, out) = (options.inputs(), options.out.path())
  text_outputs = options.texts().map(file => outputs.path_in(folder, file.path()))
  outputs.check(inputs, out, text_outputs)
  io.make_folders(folder)
  outputs.check(inputs, out, text_outputs)  // A link to the folder leads somewhere only now.
  Taken(inputs)
}

fn save_texts(
  options: Options,
  folder: Path,
  texts: [Input],
  book: Book,
  edit taken: Taken,
) -> List<Report> {
  (annex, commentary) = (Reader(:annex, book.wording), Reader(:commentary, book.wording))
  taken.add_output(options.out.path())
  var reports = List<Report>()
  for index, text in texts {
    reader = if index < options.annexes.size { annex } else { commentary }
    output = outputs.path_in(folder, text.path)

    // A disk that ignores case may take it for an output that has just been saved.
    taken.check_is_free(output)
    report = text.with_source(pipeline.usual_piece_bytes, bytes => {
      companion = Companion { source: bytes, reader, method: book.method }
      saving.save(output, sink => companion.write_text(book, sink, Sink.add))
    }) catch SourceError(problem) {
      fail lost_output(problem.message(text.path))
    }

    taken.add_output(output)
    reports.push(report)
  }

  reports
}

fn read_input(file: cli.File, out: cli.File) -> Text {
  check_is_not_output(file, out)
  io.read_text(file.path()) catch e { fail refusal(e.unquoted()) }
}

// Saving over the rulebook would lose its removed articles, and a second run would move the rest
// again.
fn check_is_not_output(file: cli.File, out: cli.File) {
  claim if succeeds { io.is_same_file(file.path(), out.path()) returned false }

  is_output = io.is_same_file(file.path(), out.path()) catch e { fail refusal(e.unquoted()) }
  if is_output {
    fail refusal("{file.path()}: OUT can't be one of the inputs")
  }
}

fn summary(tally: Tally) -> Text {
  found = tally.own.with_noun("reference", "references")
  counts = "{tally.rewritten} rewritten, {tally.flagged} flagged"
  "{found}: {counts}; skipped {tally.others} to other documents"
}
