// Reads a list of moves. Each line is one of these, and # starts a comment.
//
//   insert 8 bis
//   remove 14             remove 14..16
//   move 13 to 20 bis     move 13..15 to 40
//   renumber 9 to 10      renumber 9..400 to 10
import parallel
import ./labels { Label }
import ./wording

// Every article from one label to another, both included.
pub data Block { first: Label, last: Label } where first <= last

pub type Action =
  | insert(Label)
  | remove(Block)
  | move(Block, to: Label)      // The articles go wherever their new labels put them.
  | renumber(Block, to: Label)  // They stay where they are.

pub data Move { line: Int, action: Action }

pub spec fn Block.has(self, label: Label) -> Bool { @first <= label <= @last }

// The key of the label that an article of the block gets, if the block's first becomes `to`.
pub spec fn Block.key_for(self, label: Label, to: Label) -> Int {
  if label == @first { to.key() } else { label.key() + 32 * (to.number - @first.number) }
}

// Whether a move is about the old article that has this label.
pub spec fn Move.names(self, label: Label) -> Bool {
  match @action {
    :insert(_) => false
    :remove(block) | :move(block, _) | :renumber(block, _) => block.has(label)
  }
}

pub spec fn any_inserts(moves: [Move], label: Label) -> Bool {
  any move in moves { move.action == :insert(label) }
}

pub data BadMove { line: Int, reason: Text }

pub fn parse(text: Str) -> List<Move> {
  lines = text.trim_prefix("\u{feff}").lines()
  parallel
    .filled_by(lines.size.ceil_div(lines_at_once), group => {
      parse_lines(lines.chunk_up_to(group, lines_at_once), 1 + group * lines_at_once)
    })
    .flatten()
}

const lines_at_once = 1000

fn parse_lines(lines: [Str], first_line: Int) -> List<Move> {
  var moves = List<Move>()
  for index, whole_line in lines {
    (content, line) = (wording.with_plain_spaces(whole_line.cut('#').0), first_line + index)
    if not content.is_empty() {
      moves.push(Move { line, action: parse_action(content, line) })
    }
  }

  moves
}

fn parse_action(text: Str, line: Int) -> Action {
  (verb, after) = text.cut(' ')
  rest = after else ""
  match verb {
    "insert" => :insert(parse_label(rest, line))
    "remove" => :remove(parse_block(rest, line))
    "move" | "renumber" => {
      (source, some(target)) = rest.cut_text(" to ")
        else fail BadMove { line, reason: "expected \"{verb} OLD to NEW\"" }
      (block, to) = (parse_block(source, line), parse_label(target, line))
      if block.first != block.last and block.first.rank != to.rank {
        fail BadMove {
          line,
          reason: "a range keeps its suffixes, so {block.first} can't become {to}",
        }
      }

      if verb == "move" { :move(block, to) } else { :renumber(block, to) }
    }
    else => fail BadMove { line, reason: "expected insert, move, renumber or remove" }
  }
}

fn parse_block(text: Str, line: Int) -> Block {
  (first, last) = text.cut_text("..")
  (from, to) = (parse_label(first, line), parse_label(last else first, line))
  if from > to { fail BadMove { line, reason: "the range runs backward" } }
  Block { first: from, last: to }
}

fn parse_label(text: Str, line: Int) -> Label {
  labels.parse(text)
    else fail BadMove { line, reason: "\"{text.trim()}\" isn't a number like 12 or 12 bis" }
}
