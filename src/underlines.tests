// Draws rulebooks with underlined lines, each beside a twin in which the titles among those have a
// "#" or "##" too. A revision has to treat the two alike.
import sim
import ./in_memory
import ./moves { BadMove }
import ./plain_revision
import ./samples { any_of, french }
import ./search { Method }

type Twins { line_break: Text, underlined: Text = "", hashed: Text = "", has_blank: Bool = true }

fn Twins.add(edit self, line: Str, depth: Int = 0) {
  @underlined.add(line + @line_break)
  @hashed.add((if depth > 0 { "#".repeat(depth) + "\t" } else { "" }) + line + @line_break)
  @has_blank = line.replace("\u{a0}", "").is_blank()
}

// Any of these may be longer than what a piece sees around it.
fn Twins.add_blank(edit self) {
  @add(any_of(["", "", "", " \t", "\u{a0}".repeat(100), " ".repeat(300)]))
}

// `is_fit` says that it has no final period, tab or double space.
fn Twins.add_underlined(edit self, line: Str, is_fit: Bool, rule: Str, depth: Int) {
  @add(line, if is_fit and @has_blank { depth } else { 0 })
  @add(rule)
}

// A line to go under another, and the depth that it gives.
fn any_rule() -> (Text, Int) {
  if Sim.below(4) == 0 {
    return (any_of(["==", "--", "=-=", "--- ---", "---a", "___", "=".repeat(5000) + "x"]), 0)
  }

  (mark, depth) = sim.one_of([("=", 1), ("-", 2)])
  (mark.repeat(sim.one_of([3, 4, 20, 5000])) + any_of(["", "", " "]), depth)
}

fn Twins.add_any_line(edit self, name: Str) {
  (line, is_fit) = sim.one_of([
    ("Champ {name}", true),
    ("dispositions {name}. Suite", true),
    ("**Étendue {name}** :", true),
    ("Le taux {name} est fixe.", false),
    ("Le taux {name} est fixe. ", false),
    ("Tranche  {name}", false),
    ("Tranche\t{name}", false),
  ])

  if Sim.below(4) > 0 { @add_blank() } else { @add("Texte" + " ".repeat(Sim.below(2) * 300)) }
  (rule, depth) = any_rule()
  @add_underlined(line, is_fit, rule, depth)
  if Sim.below(2) == 0 { @add("Texte {name}.") }
}

// If `heading_rule` is given, it's under each heading, and a blank line is above each.
fn any_twins(heading_rule: (Text, Int)? = none) -> Twins {
  var twins = Twins { line_break: any_of(["\n", "\n", "\r\n"]) }
  for number in 1..=4 {
    is_spaced = heading_rule?.1 is some(1 | 2) or Sim.below(2) == 0
    if number > 1 and is_spaced { twins.add_blank() }
    (rule, depth) = heading_rule else any_rule()
    twins.add_underlined("Article {number}", true, rule, depth)
    for index in 0..Sim.below(3) { twins.add_any_line("{number}{index}") }
  }

  twins
}

fn words_of(text: Str) -> List<Text> {
  text.lines().map(line => Text(line.trim_chars("#").trim())).filter(line => line != "")
}

fn revised(text: Str, moves_text: Str, method: Method) -> Text {
  in_memory.revise(text, moves.parse(moves_text), french, method, sim.one_of([7, 60, 99_999])).text
}

test "an underlined line counts as # or ## just where the rule says" (method: Method) {
  (twins, moves_text) = (any_twins(), samples.any_moves(4))
  start = any_of(["", "", "\u{feff}"])
  trace((start + twins.underlined, moves_text))
  plain = plain_revision.revise(
    start + twins.underlined,
    moves.parse(moves_text),
    french,
  ) catch BadMove(_) {
    return
  }

  text = revised(start + twins.underlined, moves_text, method)
  expect text == plain.text
  expect words_of(text.trim_prefix(start)) == words_of(revised(twins.hashed, moves_text, method))
}

test "an underline still counts in the next revision, whatever comes above it" (method: Method) {
  rulebook = any_twins(sim.one_of([(Text("==="), 1), ("---", 2), ("Texte", 0)])).underlined
  first_moves =
    any_of(["remove 2", "remove 1..3", "move 4 to 1 bis", "move 4 to 0", "insert 2 bis"])
  trace((rulebook, first_moves))
  text = revised(rulebook, first_moves, method)
  headings = text.lines().filter_map(line => line.strip_prefix("Article "))
  titles = revised(text, headings.map(label => "remove {label}\n").join(""), method)
  expect words_of(titles) == words_of(revised(rulebook, "remove 1..4", method))
}
