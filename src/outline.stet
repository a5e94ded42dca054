// Stores where a rulebook's articles are, and joins that from its pieces. An article runs from its
// heading to the next one, or to a title. headings.stet and titles.stet recognize those.
import ./headings { Guess, LineKind, classify }
import ./labels { Label, are_rising }
import ./lexer { Lexer, Written }
import ./packed { Labels, Numbers }
import ./titles { Level }
import ./underlines

// An offset in the rulebook, and the number of its line.
pub data Place { at: Size, line: Int }

pub data Article {
  start: Place,         // of the heading's line
  heading_start: Size,  // of its label
  heading_end: Size,
  end: Place,
}

pub type BadRulebook =
  | no_articles
  | odd_heading(line: Int)
  | unclear_heading(line: Int, label: Label)
  | out_of_order(line: Int, earlier: Int)

BadRulebook is Shown {
  fn text(self) -> Text {
    match self {
      :no_articles => "there's no heading such as \"Article 12\""
      :odd_heading(line) => "line {line}: a heading's number has to be like 12 or 12 bis"
      :unclear_heading(line, label) => {
        "line {line}: if this is a heading, start it with just \"Article {label} :\", or else reword it"
      }
      :out_of_order(line, earlier) => {
        "line {line}: this heading's number isn't above the one on line {earlier}"
      }
    }
  }
}

pub const byte_order_mark = "\u{feff}"

// What a run of whole lines holds. Its lines count from 0, and its offsets are the rulebook's.
pub data Piece {
  landmarks: List<Landmark>,
  line_breaks: Int,
  end: Size,
  has_crlf: Bool,  // Its first line ends with a carriage return.
}

// A line that may not be part of a body.
pub data Landmark { line: Int, start: Size, kind: LineKind, level: Level }

// Reads the lines in `from..to` of a lexer's text, which stands at `offset` in the rulebook.
pub fn read_piece(lexer: Lexer, from: Size, to: Size, offset: Size) -> Piece {
  text = lexer.text[..to]
  var ends = lexer.method.line_ends(text, from)
  line_breaks = ends.size
  ends.push(text.size)
  has_mark = offset + from == 0 and text.starts_with(byte_order_mark)
  first_start = if has_mark { byte_order_mark.size } else { from }

  // Most lines are ruled out by their first bytes, with no branch to mispredict.
  var lines = List.filled(ends.size, 0), count = 1
  for line in 1..ends.size {
    lines[count] = line
    is_above_rule = underlines.may_start(lexer.head_at(min(ends[line] + 1, to)))
    count += Int(may_be_landmark(lexer, ends[line - 1] + 1) | is_above_rule)
  }

  var landmarks = List<Landmark>()
  landmarks.reserve(count)
  for line in lines[..count] {
    start = if line == 0 { first_start } else { ends[line - 1] + 1 }
    level = titles.level_of(lexer, start, ends[line], offset)
    kind: LineKind = match classify(lexer.up_to(ends[line]), start) {
      :body if not level.is_title() => continue
      :heading(at) => :heading(Written { ..at, start: offset + at.start, end: offset + at.end })
      other => other
    }

    landmarks.push(Landmark { line, start: offset + start, kind, level })
  }

  has_crlf = text[from..ends[0]].ends_with("\r")
  Piece { landmarks, line_breaks, end: offset + text.size, has_crlf }
}

const may_indent =
  List.filled_by(256, byte => byte is ' ' | '\t' | '#' | '*' | '_' | 0x0c | 0xc2 | 0xe2 | 0xef)

inline fn may_be_landmark(lexer: Lexer, start: Size) -> Bool {
  head = lexer.head_at(start)
  may_indent[u8.wrap(head)] | lexer.wording.line_openings.may_match(head) | (lexer.method is :plain)
}

// The articles of a rulebook, in a few bytes each.
pub type Outline {
  pub readonly has_crlf: Bool = false,
  pub readonly suspects: List<Suspect> = [],
  pub readonly model: Size = 0,  // the article whose heading new ones are written like
  starts: Numbers = Numbers(),   // and then where the rulebook ends
  lines: Numbers = Numbers(),    // likewise
  headings: List<Extent> = [],
  underlined: List<Size> = [],          // where the underlined headings and titles start
  unusual: Map<Size, Unusual> = Map(),  // the articles whose extents are `see_unusual`
}

// Where a heading's label stands in its line.
data Extent { start: u8, end: u8 }

const see_unusual = Extent { start: 0, end: 0 }

// An article that ends at a title, or whose heading is too long for an Extent.
data Unusual { heading_start: Size, heading_end: Size, title: Place? = none }

pub inline fn Outline.count(self) -> Size { @headings.size }

// Where an article starts. The one after the last starts where the rulebook ends.
pub inline fn Outline.place(self, at: Size) -> Place {
  Place { at: @starts.at(at), line: @lines.at(at) }
}

// Returns the first position that starts at this offset or after it.
pub fn Outline.first_from(self, offset: Size) -> Size {
  var low: Size = 0, high = @count()
  while low < high {
    middle = (low + high) / 2
    if @starts.at(middle) < offset { low = middle + 1 } else { high = middle }
  }

  low
}

// Such a line only stays what it is if it stays first or after a blank one.
pub fn Outline.is_underlined(self, start: Size) -> Bool {
  @underlined.get(@underlined.partition_point(at => at < start)) == start
}

pub inline fn Outline.article(self, at: Size) -> Article {
  (start, next, extent) = (@place(at), @place(at + 1), @headings[at])
  if extent != see_unusual {
    (heading_start, heading_end) = (start.at + extent.start, start.at + extent.end)
    return Article { start, heading_start, heading_end, end: next }
  }

  Unusual { heading_start, heading_end, title } = @unusual.get(at) else panic("it was put there")
  Article { start, heading_start, heading_end, end: title else next }
}

// Joins the pieces of a rulebook, in order.
pub type Joiner {
  outline: Outline = Outline {},
  labels: Labels = Labels(),
  end: Place = Place { at: 0, line: 1 },
  heading_level: Level = Level {},  // of the last heading
  new_level: Level = Level {},      // of a new heading, which is written like the outline's model
  problem: BadRulebook? = none,     // the first, which waits in case a later piece can't be read
  suspect: Suspect? = none,         // the lowest since the last heading that may follow it
}
  claim are_rising(@labels.all)

// A line that's either a heading or a reference. If no heading has its label, and it stands just
// where that heading would, to pass over it might remove an article with its neighbor.
pub data Suspect { start: Place, guess: Guess }

fn Suspect.refusal(self) -> BadRulebook {
  if @guess.is_odd {
    :odd_heading(@start.line)
  } else {
    :unclear_heading(@start.line, @guess.label)
  }
}

pub fn Joiner.new() -> Joiner { Joiner {} }

pub fn Joiner.add(edit self, piece: Piece) {
  if @end.at == 0 { @outline.has_crlf = piece.has_crlf }
  for Landmark { line, start, kind, level } in piece.landmarks {
    if @problem is not none { break }
    place = Place { at: start, line: @end.line + line }
    match kind {
      :heading(heading) => @add_article(place, heading, level)
      // To pass over it would leave that article out of ranges, and remove it with its neighbor.
      :odd_heading => @problem = :odd_heading(place.line)
      :division => _ = @end_article(place)
      :possible_heading(guess) => {
        @add_suspect(Suspect { start: place, guess })
        @add_markdown_title(place, level)
      }
      :body => @add_markdown_title(place, level)
    }

    if level.is_underlined and kind is not :division { @outline.underlined.push(start) }
  }

  @end = Place { at: piece.end, line: @end.line + piece.line_breaks }
}

inline fn Joiner.add_article(edit self, place: Place, heading: Written, level: Level) {
  count = @labels.size()
  if count > 0 and @labels.at(count - 1) >= heading.label {
    @problem = :out_of_order(place.line, @outline.lines.at(count - 1))
    return
  }

  if @suspect.take() is some(suspect) and suspect.guess.label < heading.label {
    @problem = suspect.refusal()
    return
  }

  @heading_level = level
  if count == 0 { @new_level = level.without_underline() }
  @labels.push(heading.label)
  @outline.starts.push(place.at)
  @outline.lines.push(place.line)
  if u8.of(heading.end - place.at) is some(end) {
    @outline.headings.push(Extent { start: u8(heading.start - place.at), end })
  } else {
    @outline.headings.push(see_unusual)
    @outline.unusual[count] = Unusual { heading_start: heading.start, heading_end: heading.end }
  }
}

fn Joiner.add_suspect(edit self, suspect: Suspect) {
  @outline.suspects.push(suspect)
  guess = suspect.guess
  if Size.of(@labels.size() - 1) is some(last) and not guess.may_follow(@labels.at(last)) { return }
  if @suspect is some(lowest) and lowest.guess.label <= guess.label { return }
  @suspect = suspect
}

fn Joiner.add_markdown_title(edit self, place: Place, level: Level) {
  if not level.is_title() or level.is_below(@heading_level) { return }
  ended = @end_article(place) else return

  // Under a new heading, this title mustn't come to be taken for that article's text.
  if level.is_below(@new_level) {
    (@outline.model, @new_level) = (ended, @heading_level.without_underline())
  }
}

// Ends the last article at a title, and returns its position, unless an earlier title has ended it.
fn Joiner.end_article(edit self, title: Place) -> Size? {
  last = try Size.of(@labels.size() - 1)
  extent = replace(edit @outline.headings[last], see_unusual)
  start = @outline.starts.at(last)
  usual = Unusual { heading_start: start + extent.start, heading_end: start + extent.end }
  edit article = @outline.unusual.get_or_insert(last, usual)
  if article.title is not none { return none }
  article.title = title
  last
}

// Returns the outline and its articles' labels. There's at least one, and they rise.
pub fn Joiner.finish(take self) -> (Outline, Labels) {
  claim if succeeds { are_rising(result.1.all) }

  if @problem is some(problem) { fail problem }
  if @suspect is some(suspect) { fail suspect.refusal() }
  if @labels.size() == 0 { fail BadRulebook.no_articles }
  @outline.starts.push(@end.at)
  @outline.lines.push(@end.line)
  (take @outline, take @labels)
}
