// Reads what stands before a keyword in an annex or a commentary.
import ./context
import ./lexer { Lexer, Token, is_small_letter }
import ./owners { Owner, Reader, is_present_code }
import ./paragraphs { is_recalled_code }
import ./sentences { citation_bytes, ends_sentence, gap_start, next_name, token_start_before }

pub data Lead {
  owner: Owner = :unnamed,          // that's named straight before it
  cites_annex: Bool = false,        // as in "ann. II, art. 12" and "annexe II au CDT, art. 12"
  has_name: Bool = false,           // Its sentence has named the rulebook, or "le présent code".
  has_recalled_code: Bool = false,  // It has "ce code" or "même code".
}

// Goes on from one keyword to the next if they're near, so that no token is read twice.
pub type Leads {
  previous: Token,
  owner: Owner = :unnamed,
  cites_annex: Bool = false,
  name_start: Size? = none,  // of the last in this sentence
  recalled_code_start: Size? = none,
}

// No name before `from` counts.
pub fn Leads.new(from: Size) -> Leads {
  Leads { previous: Token { role: :stop, start: from, end: from } }
}

// Each call has to be for a later keyword than the last. Only a bare one goes by the names before
// it.
pub simd fn Leads.before(edit self, reader: Reader, lexer: Lexer, start: Size) -> Lead {
  end = gap_start(lexer.text, start)
  if not context.is_bare(lexer, end) {
    word = context.word_start(lexer, end) else return Lead {}
    return if lexer.token_at(word).role is :present { Lead { owner: :elsewhere } } else { Lead {} }
  }

  first = max(end - citation_bytes, 0)
  if @previous.end < first {
    name = next_name(lexer, first, end)
    self = Leads(name.map(at => token_start_before(lexer, first, at)) else end)
  }

  var token = lexer.after(@previous)
  while token.start < end {
    @pass(reader, lexer, token)
    token = lexer.after(token)
  }

  if token.start < start { @pass(reader, lexer, token) }  // a blank line

  // A name above "Articles 1 à 5" may be the end of a title.
  is_straight = @previous.role is :comma | :open_round | :open_square
    or is_small_letter(lexer.text[start..])
    or not lexer.text[end..start].has('\n')
  Lead {
    owner: if is_straight { @owner } else { :unnamed },
    cites_annex: is_straight and @cites_annex,
    has_name: @name_start is some(at) and at >= first,
    has_recalled_code: @recalled_code_start is some(at) and at >= first,
  }
}

inline fn Leads.pass(edit self, reader: Reader, lexer: Lexer, token: Token) {
  previous = replace(edit @previous, token)
  if token.role is :comma { return }
  if token.role is :open_round | :open_square {
    @cites_annex &= @owner is not :unnamed  // "Annexe I (art. 12 du CDT)" is a title.
    return
  }

  is_name = reader.is_name(lexer, token) and not lexer.is_letter_before(token.start)
  @cites_annex = match token.role {
    _ if is_name => @cites_annex and previous.role is :link | :determiner
    :initials | :number | :figure | :first | :suffix | :link | :determiner => @cites_annex
    else => is_annex(lexer, token)
  }

  @owner = if token.role is :present and is_present_code(lexer, token) {
    :maybe_rulebook
  } else if token.role is :present and previous.role is :determiner | :link | :stop {
    :elsewhere  // After any other word it's a verb, or "à présent".
  } else if previous.role is :present
      and @owner is not :unnamed
      and lexer.is_letter_at(token.start) {
    @owner
  } else if is_name {
    if @cites_annex or previous.role is :vague { :maybe_rulebook } else { :rulebook }
  } else {
    :unnamed
  }

  if @owner is :rulebook | :maybe_rulebook {
    @name_start = token.start
  } else if token.role is :document and is_recalled_code(lexer, previous, token) {
    @recalled_code_start = token.start
  } else if token.role is :stop and ends_sentence(lexer, token) {
    (@name_start, @recalled_code_start) = (none, none)
  }
}

pub fn is_annex(lexer: Lexer, token: Token) -> Bool {
  name = lexer.text[token.start..token.end]
  token.role is :document
    and (name.equals_no_case_ascii("annexe") or name.equals_no_case_ascii("ann."))
}
