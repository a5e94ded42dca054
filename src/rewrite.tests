import sim
import ./all_references
import ./lexer { Lexer }
import ./packed { Labels }
import ./moves
import ./samples { french }

// The rulebook has articles 1 to 20, and 8 bis. A flag's note follows the reference.
fn revised(text: Str, moves_text: Str) -> Text {
  old_labels =
    (List.filled_by(20, i => Label { number: i + 1 }) + [Label { number: 8, rank: 1 }]).sorted()
  plan = Plan(Labels(old_labels), moves.parse(moves_text)) catch e { return e.reason }
  found = all_references.find(Lexer(text, french, :masks), 0, text.size)
  [reference] = found.references else return "not one reference"
  var copier = Copier(text), output = Buffer()
  flag = write(edit copier, reference, found.items, plan, edit output)
  copier.copy_to(reference.end, edit output)
  if flag is some(reason) { output.extend(" ! {reason.note()}") }
  output.bytes().utf8_lossy()
}

expect revised("article 12", "move 12 to 8 ter") == "article 8 ter"
expect revised("article\u{a0}12", "move 12 to 8 ter") == "article\u{a0}8\u{a0}ter"
expect revised("art. 2", "move 2 to 1\nmove 1 to 2") == "art. 1er"

expect revised("Articles premier, 8BIS et\n12  à 15", "renumber 9..20 to 10")
  == "Articles premier, 8BIS et\n13  à 16"

test "a range becomes a list when it must" {
  expect revised("articles 12 à 15", "insert 13 bis") == "articles 12, 13, 14 et 15"
  expect revised("articles 12 à 13", "insert 12 bis") == "articles 12 et 13"
  expect revised("articles 7 à 15", "move 10 to 30\ninsert 10") == "articles 7 à 9, 11 à 15 et 30"
  expect revised("articles 12 à 15", "move 3 to 14 bis") == "articles 12 à 14 et 15"
  expect revised("articles 7 à 9", "move 8 bis to 21") == "articles 7 à 9 et 21"
}

test "a range stays a range when it can" {
  expect revised("articles 12 à 15", "insert 15 bis\ninsert 11 bis") == "articles 12 à 15"
  expect revised("articles 12 à 15", "move 12 to 15 bis") == "articles 13 à 15 bis"
  expect revised("articles 12 à 15", "move 12..15 to 40") == "articles 40 à 43"
}

test "the parts of a range fit into the list around it" {
  change = "move 13 to 30"
  expect revised("articles 5 et 12 à 14", change) == "articles 5, 12, 14 et 30"
  expect revised("articles 12 à 14 et 5", change) == "articles 12, 14, 30 et 5"
  expect revised("articles 12 à 14 ou 5", change) == "articles 12, 14 et 30 ou 5"
}

test "a removed article is struck, even if another takes its number" {
  note = " ! it names a removed article"
  change = "remove 14\nrenumber 15..20 to 14"
  expect revised("article 14", change) == "article [14 supprimé]{note}"
  expect revised("articles 14 et 15", change) == "articles [14 supprimé] et 14{note}"
  expect revised("articles 12 à 15", change) == "articles 12 à 14 et [14 supprimé]{note}"
  expect revised("articles 12 à 15", "remove 11..16") == "articles [12 à 15 supprimés]{note}"
}

test "a later revision leaves what was struck or marked" {
  expect revised("articles [14 supprimé] et 14", "move 14 to 30")
    == "articles [14 supprimé] et 30 ! it names an article that was removed earlier"
  expect revised("article [à vérifier] 14", "move 14 to 30")
    == "article [à vérifier] 14 ! {Doubt.marked.reason}"
}

test "a reference that can't be resolved is marked, and keeps all its numbers" {
  change = "move 12 to 99"
  expect revised("articles 12 et 99", change)
    == "articles [à vérifier] 12 et 99 ! there's no article 99"
  expect revised("articles 15 à 12", change)
    == "articles [à vérifier] 15 à 12 ! the range from 15 to 12 doesn't rise"
  expect revised("article 12-1", change) == "article [à vérifier] 12-1 ! {Doubt.odd_number.reason}"
}

test "a new label doesn't run into what comes after it" {
  expect revised("articles 3, 12et13", "move 12 to 8 ter") == "articles 3, 8 ter et13"
  expect revised("articles 12à15", "move 12 to 1\nremove 1..11") == "articles 1er à15"
  expect revised("articles 12à15ou 3", "move 13 to 30 bis") == "articles 12 à 15 et 30 bis ou 3"
  expect revised("articles 12à15", "renumber 12..20 to 13") == "articles 13à16"
  expect revised("articles 8 bis,9 et 3", "move 8 bis to 30") == "articles 30 ,9 et 3"
  expect revised("art. 7à", "move 7 to 7 bis") == "art. 7 bis "
}

test "a new 1er doesn't become the ordinal of an aside" {
  change = "move 12 to 1\nremove 1"
  expect revised("art. 3, 12 alinéa 2", change) == "art. 3, 1er,"
  expect revised("articles 3 et 12 alinéa 2", change) == "articles 3 et 1er,"
  expect revised("art. 3, 12alinéa 2", change) == "art. 3, 1er ,"
  expect revised("art. 12 alinéa 2", change) == "art. 1er"
}

// A list whose parts may have any gap between them, or none.
fn any_reference() -> Text {
  var text: Text = sim.one_of(["articles", "art.", "article"])
  for index in 0..=Sim.below(3) {
    if index > 0 { text.add(samples.any_gap() + sim.one_of([",", "et", "ou"])) }
    text.add(samples.any_gap() + any_old_label())
    if Sim.below(2) == 0 {
      text.add("{samples.any_gap()}à{samples.any_gap()}{any_old_label()}")
    }
  }

  text + samples.any_gap() + sim.one_of([
    ".", "", "est dû", "alinéa 2", "ci-dessus", "(2°)", "et la loi", "du présent code",
  ])
}

fn any_old_label() -> Text {
  sim.one_of(["1er", "1", "2", "3", "4", "4{samples.any_gap()}bis", "5", "6", "7"])
}

// The positions that a reference's live items name.
fn named_by(items: [Item], all_labels: [Label]) -> List<Int> {
  List.filled_by(all_labels.size, at => at).filter(at => {
    items.any(item => not item.is_struck and item.first.label <= all_labels[at] <= item.last.label)
  })
}

test "a rewritten reference reads back as the same articles, however it's spaced" (_seed: u8) {
  text = any_reference()
  moves_text = sim.one_of(["", "move 4 bis to 100\n", "remove 4 bis\n"]) + sim.one_of([
    "move 2 to 8 ter",
    "move 3 to 1\nmove 1 to 3",
    "remove 3\ninsert 5 bis",
    "move 1 to 200",
    "move 5..7 to 300",
    "renumber 7 to 7 bis",
  ])
  trace((text, moves_text))
  old_labels = ["1", "2", "3", "4", "4 bis", "5", "6", "7"].filter_map(one => labels.parse(one))
  plan = Plan(Labels(old_labels), moves.parse(moves_text))
  found = all_references.find(Lexer(text, french, :masks), 0, text.size)
  [reference] = found.references else return
  var copier = Copier(text), output = Buffer()
  if write(edit copier, reference, found.items, plan, edit output) is not none | some(:removed) {
    return
  }

  copier.copy_to(text.size, edit output)
  trace(output.bytes().utf8_lossy())

  again = all_references.find(Lexer(output.bytes(), french, :masks), 0, output.size)
  expect again.references.map(one => one.verdict) == [:own]
  new_count = 8 + moves_text.count("insert") - moves_text.count("remove")
  expected = named_by(found.items, old_labels).flat_map(at => {
    plan.concordance.follow(Span { first: at, last: at }).kept.map(span => Int(span.first))
  })

  expect named_by(again.items, List.filled_by(new_count, at => plan.new_label(at)))
    == expected.sorted()
}
