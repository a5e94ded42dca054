// Decides whose article a reference names, in a text that cites the rulebook from outside it.
import ./context { Judgment, Naming, Tail }
import ./interruptions { reach_bytes }
import ./leads { Lead, Leads, is_annex }
import ./lexer { Lexer, Token }
import ./links
import ./paragraphs { Paragraph, has_code_name, is_a_code, is_code }
import ./phrases { Phrase }
import ./wording { Wording }

// An annex has articles of its own, and a commentary has none.
pub type Kind = annex | commentary

// The words that one kind of text is read with.
pub type Reader { pub readonly kind: Kind, pub readonly wording: Wording, names: List<Phrase> }

// "présent" no longer means the rulebook, so it gets a role of its own. To an annex the rulebook is
// another document, whose name casts the doubts that any other's does.
pub fn Reader.new(kind: Kind, words: Wording) -> Reader {
  var wording = copy words
  names = rulebook_names(words)
  wording.recast(words.own_phrases().filter(starts_with_present), :present)
  if kind is :annex { wording.recast(names, :document) }
  Reader { kind, wording, names }
}

pub fn rulebook_names(words: Wording) -> List<Phrase> {
  words.own_phrases().filter(phrase => not starts_with_present(phrase))
}

pub fn Reader.is_name(self, lexer: Lexer, token: Token) -> Bool {
  token.role is :own | :document and lexer.is_among(token, @names)
}

const present_words: List<Text> = ["présent", "présente", "présents", "présentes"]

fn starts_with_present(phrase: Phrase) -> Bool {
  first_word = phrase.spelling.cut(' ').0
  present_words.any(word => word.bytes == first_word)
}

pub fn is_present(lexer: Lexer, token: Token) -> Bool {
  present_words.any(word => lexer.phrase_end(token.start, word) == token.end)
}

// What the words on one side of a reference say.
pub type Owner =
  | unnamed
  | rulebook
  | near_rulebook  // Its name follows, but not after a link that surely goes with the list.
  | elsewhere      // the text itself, or another document
  | maybe_rulebook
  | maybe_elsewhere
  | unknown(may_be_rulebook: Bool)  // Nothing says what "du même code" recalls.

// The keyword is at `start`, and what stands before `from` is no part of its sentence.
pub fn Reader.judge(
  self,
  lexer: Lexer,
  from: Size,
  start: Size,
  tail: Tail,
  edit leads: Leads,
  edit paragraph: Paragraph,
) -> Judgment {
  after = match tail.naming {
    some(naming) => @owner_after(lexer, start, naming, edit paragraph)
    none => Owner.unnamed
  }

  lead = if after is :elsewhere { Lead {} } else { leads.before(self, lexer, start) }
  var owner = settle(@kind, after, lead.owner, lead.cites_annex)
  if @kind is :annex
      and owner is :unnamed | :maybe_elsewhere
      and @may_follow_rulebook(lexer, start, lead, edit paragraph) {
    owner = :maybe_rulebook
  }

  verdict: context.Verdict = match owner {
    :unnamed | :rulebook => tail.verdict_on_list()
    :elsewhere => :other
    else => :doubtful(:unclear_owner)
  }

  // Once the rulebook is named, no other document casts doubt, before the reference or after it.
  is_named = owner is :rulebook
  Judgment {
    verdict,
    next_keyword: if is_named and verdict is :own { none } else { tail.next_keyword },
    names_from: if is_named { start } else { from },
    is_owner_unknown: owner is :unknown(_),
    is_surely_other: owner is :elsewhere and lead.owner is :elsewhere,
    is_tied: owner is :rulebook | :maybe_rulebook | :unknown(true),
  }
}

// A link outranks what stands before the keyword.
table settle(kind: Kind, after: Owner, before: Owner, cites_annex: Bool) -> Owner {
  _           | :rulebook      | _         | true => :maybe_rulebook
  :commentary | :near_rulebook | _         | _    => before
  :annex      | :near_rulebook | :rulebook | _    => :rulebook
  :annex      | :near_rulebook | _         | _    => :maybe_rulebook
  _           | :unnamed       | _         | _    => before
  _           | _              | _         | _    => after
}

// As in "le code des taxes fixe le taux (art. 12)", "même code, art. 12" and "son article 12".
fn Reader.may_follow_rulebook(
  self,
  lexer: Lexer,
  start: Size,
  lead: Lead,
  edit paragraph: Paragraph,
) -> Bool {
  if lead.has_name { return true }
  is_possessive = context.doubt_before(lexer, start, start) == :unclear_owner
  if not (lead.has_recalled_code or is_possessive) { return false }
  paragraph.read_up_to(self, lexer, start)
  paragraph.ends_with_rulebook()
    or (lead.has_recalled_code and not paragraph.ends_with_other_code())
}

fn Reader.owner_after(
  self,
  lexer: Lexer,
  start: Size,
  naming: Naming,
  edit paragraph: Paragraph,
) -> Owner {
  first = lexer.token_at(naming.start)
  name = if first.role is :link | :back_link { lexer.after(first) } else { first }
  if links.name_in_marks(lexer, name) is not none { return :maybe_rulebook }
  noun = lexer.text[name.start..name.end]
  is_name = @is_name(lexer, name)
  if first.role is :back_link and (is_code(noun) or not (is_name or name.role is :present)) {
    // No name stands between a keyword and a firm link.
    paragraph.read_up_to(self, lexer, start)
    return match @recalled_owner(lexer, name, paragraph) {
      :elsewhere if not naming.is_firm => :maybe_elsewhere
      :rulebook | :unknown(true) if not naming.is_firm => :maybe_rulebook
      :unknown(false) if not naming.is_firm => :maybe_elsewhere
      owner => owner
    }
  }

  if is_name {
    if first.role is :link | :back_link and is_before_annex(lexer, name) { return :maybe_rulebook }
    return if naming.is_firm { :rulebook } else { :near_rulebook }
  }

  match name.role {
    :present if is_present_code(lexer, name) => :maybe_rulebook
    :present | :document => if naming.is_firm { :elsewhere } else { :maybe_elsewhere }
    else => if @leads_to_name(lexer, name) { :maybe_rulebook } else { :maybe_elsewhere }
  }
}

// As in "art. 12 du CDT, ann. II", but not before a title on the next line.
fn is_before_annex(lexer: Lexer, name: Token) -> Bool {
  next = lexer.after(name)
  word = if next.role is :comma { lexer.after(next) } else { next }
  is_annex(lexer, word) and not lexer.text[name.end..next.start].has('\n')
}

// Whether unlisted words after a link go on to the rulebook's name, as in "du titre II du code des
// taxes" and "de l'ancien code des taxes".
fn Reader.leads_to_name(self, lexer: Lexer, first: Token) -> Bool {
  var previous = first
  while previous.start - first.start < reach_bytes {
    if previous.role is :stop | :also | :otherwise or previous.role.is_keyword() { return false }
    if links.leads_to_rulebook(lexer, previous) { return true }
    token = lexer.after(previous)
    if token.role.is_name() {
      is_rulebook = @is_name(lexer, token) or is_present_code(lexer, token)
      return is_rulebook and previous.role is not :determiner
    }

    previous = token
  }

  false
}

fn Reader.recalled_owner(self, lexer: Lexer, name: Token, paragraph: Paragraph) -> Owner {
  noun = lexer.text[name.start..name.end]
  if not is_code(noun) {
    if name.role is not :document {
      return if paragraph.ends_with_rulebook() { :maybe_rulebook } else { :maybe_elsewhere }
    }

    if paragraph.recalls_other(noun) { return :elsewhere }
    return :unknown(@names.any(one => one.spelling.starts_with(noun.lower_ascii())))
  }

  if paragraph.ends_with_other_code() { return :elsewhere }
  is_rulebook = paragraph.ends_with_rulebook()
    and @names.any(one => is_a_code(one.spelling))
    and not has_code_name(lexer, name)
  if is_rulebook { :rulebook } else { :unknown(true) }
}

// A text may be quoting the rulebook, or be a part of the same code.
pub fn is_present_code(lexer: Lexer, present: Token) -> Bool {
  lexer.phrase_end(present.start, "présent code") is not none
}
