// Revises generated rulebooks, and reads each revised text as the next revision would.
import sim
import ./in_memory
import ./lexer { Lexer }
import ./moves
import ./outline { BadRulebook }
import ./plain_outline
import ./plain_revision
import ./samples { any_of, french }
import ./search { Method }

const slots: List<Text> = ["1er", "1er bis", "2", "3", "3 bis", "3 ter", "4", "100"]

fn labels_in(text: Str) -> List<Text> {
  plain_outline.read_articles(Lexer(text, french, :plain)).map(one => "{one.heading.label}")
}

// Gives each article any number, or none, and may insert others. Also returns the new numbers.
fn any_moves(present: [Text]) -> (Text, List<Text>) {
  var text = "", free = copy slots
  for index, label in present {
    if index > 0 and Sim.below(4) == 0 {
      text.add("remove {label}\n")
    } else {
      text.add("move {label} to {free.remove(Sim.below(free.size))}\n")
    }
  }

  while not free.is_empty() and Sim.below(3) == 0 {
    text.add("insert {free.remove(Sim.below(free.size))}\n")
  }

  (text, slots.filter(slot => not free.has(slot)))
}

fn check_round_trip(rulebook: Str, method: Method) {
  present = labels_in(rulebook) catch BadRulebook(_) { return }
  (moves_text, expected) = any_moves(present)
  trace((rulebook, moves_text))
  revised = in_memory.revise(rulebook, moves.parse(moves_text), french, method).text
  trace(revised)
  expect labels_in(revised) == expected
  expect revised == plain_revision.revise(rulebook, moves.parse(moves_text), french).text
}

test "a heading is read back, whatever follows its number" (method: Method) {
  var rulebook = ""
  for slot in slots {
    if Sim.below(2) == 0 { continue }
    rest = any_of([".", ".", ":", "(", "-", " ", " - ", "De ", ""])
      + any_of(["1. Le taux", "100", "Taux", "la loi", "A", " 2", ""])

    heading = "{any_of(["Art. ", "Article\u{a0}", "Art"])}{slot}{rest}\n"
    if (labels_in(heading) catch _ { [] }) == [slot] { rulebook.add(heading) }
  }

  check_round_trip(rulebook, method)
}

// Starts like a heading, and may be ours, another document's or a Markdown title.
fn any_citation() -> Text {
  number = any_of(slots)
  any_of(["", "", "", "## ", "**"])
    + any_of(["Article ", "ART. ", "Articles ", "Article{samples.any_rare_space()}"])
    + any_of([number, number, number, "{number} A", "**{number}**", "{number}ᵗᵉʳ"])
    + any_of([
      " s'applique",
      " 100 jours après",
      " 2 vaut",
      "[1] vaut",
      " du code civil",
      " DU CODE CIVIL",
      " Alinéa 2 du code",
      " modifié\ndu code civil",
      " du Pacte",
      " et 4 valent",
      " à 100(2°)",
    ])
}

test "no line that starts with a citation has the revised text refused" (method: Method) {
  var rulebook = ""
  for slot in slots {
    if Sim.below(6) == 0 {
      rulebook.add(any_of(["", "Chapitre II\n"]) + any_citation() + "\n")
    }

    if Sim.below(3) > 0 { rulebook.add("Article {slot}\n") }
  }

  check_round_trip(rulebook, method)
}

fn any_hashes() -> Text { any_of(["", "# ", "## ", "### ", "#### "]) }

test "removing an inserted article gives back the rulebook, with all its titles" (method: Method) {
  var rulebook = ""
  for number in 1..=4 {
    rulebook.add("{any_hashes()}Article {number}\n")
    while Sim.below(2) == 0 { rulebook.add(any_hashes() + any_of(["Taux\n", "Annexe\n"])) }
  }

  label = "{Sim.below(5)} bis"
  trace((rulebook, label))
  revised = in_memory.revise(rulebook, moves.parse("insert {label}"), french, method).text
  expect in_memory.revise(revised, moves.parse("remove {label}"), french, method).text == rulebook
}
