// Decides whose article a reference names, in a text that cites the rulebook from outside it.
import ./context { Judgment, Naming, Tail }
import ./lexer { Lexer, Token }
import ./markup
import ./paragraphs { Paragraph, has_code_name, is_a_code, is_code }
import ./phrases { Phrase }
import ./sentences { citation_bytes, gap_start }
import ./wording { Role, Wording }

// The words that such a text is read with.
pub type Reader { pub readonly wording: Wording, names: List<Phrase> }

// "présent" no longer means the rulebook, so it gets a role of its own.
pub fn Reader.new(words: Wording) -> Reader {
  var wording = copy words
  wording.recast(words.own_phrases().filter(starts_with_present), :present)
  Reader { wording, names: rulebook_names(words) }
}

pub fn rulebook_names(words: Wording) -> List<Phrase> {
  words.own_phrases().filter(phrase => not starts_with_present(phrase))
}

pub fn Reader.is_name(self, lexer: Lexer, token: Token) -> Bool {
  head = lexer.head_at(token.start)
  @names.any(name => {
    name.may_match(head) and lexer.phrase_end(token.start, name.spelling) == token.end
  })
}

fn starts_with_present(phrase: Phrase) -> Bool {
  first_word = phrase.spelling.cut(' ').0
  ["présent", "présente", "présents", "présentes"].any(word => word.bytes == first_word)
}

// What the words on one side of a reference say.
type Owner =
  | unnamed
  | rulebook
  | elsewhere  // the text itself, or another document
  | maybe_rulebook
  | maybe_elsewhere
  | unknown(may_be_rulebook: Bool)  // Nothing says what "du même code" recalls.

// The keyword is at `start`, and what stands before `from` is no part of its sentence.
pub fn Reader.judge(
  self,
  lexer: Lexer,
  from: Size,
  start: Size,
  tail: Tail,
  edit paragraph: Paragraph,
) -> Judgment {
  after = match tail.naming {
    some(naming) => @owner_after(lexer, start, naming, edit paragraph)
    none => Owner.unnamed
  }

  lead = if after is :elsewhere { Lead {} } else { lead_of(lexer, from, start) }
  owner = settle(after, lead.owner, lead.cites_annex)
  verdict: context.Verdict = match owner {
    :unnamed | :rulebook => tail.verdict_on_list()
    :elsewhere => :other
    :maybe_rulebook | :maybe_elsewhere | :unknown(_) => :doubtful(:unclear_owner)
  }

  // Once the rulebook is named, no other document casts doubt, before the reference or after it.
  is_named = owner is :rulebook
  Judgment {
    verdict,
    next_keyword: if is_named and verdict is :own { none } else { tail.next_keyword },
    names_from: if is_named { start } else { from },
    is_owner_unknown: owner is :unknown(_),
  }
}

// A link outranks what stands before the keyword.
table settle(after: Owner, before: Owner, cites_annex: Bool) -> Owner {
  :rulebook | _ | true => :maybe_rulebook
  :unnamed  | _ | _    => before
  _         | _ | _    => after
}

fn Reader.owner_after(
  self,
  lexer: Lexer,
  start: Size,
  naming: Naming,
  edit paragraph: Paragraph,
) -> Owner {
  first = lexer.token_at(naming.start)
  name = if first.role is :link | :back_link { lexer.after(first) } else { first }
  noun = lexer.text[name.start..name.end]
  if first.role is :back_link and (name.role is :document or is_code(noun)) {
    // No name stands between a keyword and a firm link.
    paragraph.read_up_to(self, lexer, start)
    return match @recalled_owner(lexer, name, paragraph) {
      :elsewhere if not naming.is_firm => :maybe_elsewhere
      :rulebook | :unknown(true) if not naming.is_firm => :maybe_rulebook
      :unknown(false) if not naming.is_firm => :maybe_elsewhere
      owner => owner
    }
  }

  match name.role {
    :present if is_present_code(lexer, name) => :maybe_rulebook
    :own => if naming.is_firm { :rulebook } else { :unnamed }
    :present | :document if naming.is_firm => :elsewhere
    else => :maybe_elsewhere
  }
}

fn Reader.recalled_owner(self, lexer: Lexer, name: Token, paragraph: Paragraph) -> Owner {
  noun = lexer.text[name.start..name.end]
  if not is_code(noun) {
    if paragraph.recalls_other(noun) { return :elsewhere }
    return :unknown(@names.any(one => one.spelling.starts_with(noun.lower_ascii())))
  }

  if paragraph.ends_with_other_code() { return :elsewhere }
  is_rulebook = paragraph.ends_with_rulebook()
    and @names.any(one => is_a_code(one.spelling))
    and not has_code_name(lexer, name)
  if is_rulebook { :rulebook } else { :unknown(true) }
}

// A text may be quoting the rulebook, or be a part of the same code.
pub fn is_present_code(lexer: Lexer, present: Token) -> Bool {
  lexer.phrase_end(present.start, "présent code") is not none
}

// What stands before a keyword.
data Lead {
  owner: Owner = :unnamed,    // that's named straight before it
  cites_annex: Bool = false,  // as in "ann. II, art. 12" and "annexe II au CDT, art. 12"
}

fn lead_of(lexer: Lexer, from: Size, start: Size) -> Lead {
  end = gap_start(lexer.text, start)
  if not context.is_bare(lexer, end) {
    word = context.word_start(lexer, end) else return Lead {}
    return if lexer.token_at(word).role is :present { Lead { owner: :elsewhere } } else { Lead {} }
  }

  var lead = Lead {}, previous = Role.stop
  var token = lexer.token_after(max(end - citation_bytes, from))
  while token.start < end {
    lead.pass(lexer, previous, token)
    previous = token.role
    token = lexer.after(token)
  }

  // A name above "Articles 1 à 5" may be the end of a title.
  is_wrapped =
    previous is :comma | :open_round | :open_square or markup.is_small_letter(lexer.text[start..])
  if not is_wrapped and lexer.text[end..start].has('\n') { Lead {} } else { lead }
}

fn Lead.pass(edit self, lexer: Lexer, previous: Role, token: Token) {
  if token.role is :comma { return }
  if token.role is :open_round | :open_square {
    @cites_annex &= @owner is not :unnamed  // "Annexe I (art. 12 du CDT)" is a title.
    return
  }

  is_name = token.role is :own and not lexer.is_letter_before(token.start)
  @cites_annex = match token.role {
    _ if is_name => @cites_annex and previous is :link | :determiner
    :initials | :number | :figure | :first | :suffix | :link | :determiner => @cites_annex
    else => token.role is :document and is_annex(lexer.text[token.start..token.end])
  }

  @owner = if token.role is :present and is_present_code(lexer, token) {
    :maybe_rulebook
  } else if token.role is :present and previous is :determiner | :link | :stop {
    :elsewhere  // After any other word it's a verb, or "à présent".
  } else if previous is :present and @owner is not :unnamed and lexer.is_letter_at(token.start) {
    @owner
  } else if is_name {
    if @cites_annex or previous is :vague { :maybe_rulebook } else { :rulebook }
  } else {
    :unnamed
  }
}

fn is_annex(name: [u8]) -> Bool {
  name.equals_no_case_ascii("annexe") or name.equals_no_case_ascii("ann.")
}
