// Reads what stands before a keyword in an annex or a commentary.
import ./context
import ./lexer { Lexer, Token }
import ./markup
import ./owners { Owner, Reader, is_present_code }
import ./paragraphs { is_recalled_code }
import ./sentences { citation_bytes, ends_sentence, gap_start }

pub data Lead {
  owner: Owner = :unnamed,          // that's named straight before it
  cites_annex: Bool = false,        // as in "ann. II, art. 12" and "annexe II au CDT, art. 12"
  has_name: Bool = false,           // Its sentence has named the rulebook, or "le présent code".
  has_recalled_code: Bool = false,  // It has "ce code" or "même code".
  is_possessive: Bool = false,      // as in "son article"
}

// Only a bare keyword goes by the names before it, and none before `from` counts.
pub simd fn lead_of(reader: Reader, lexer: Lexer, from: Size, start: Size) -> Lead {
  end = gap_start(lexer.text, start)
  if not context.is_bare(lexer, end) {
    word = context.word_start(lexer, end) else return Lead {}
    return if lexer.token_at(word).role is :present { Lead { owner: :elsewhere } } else { Lead {} }
  }

  first = max(end - citation_bytes, from)
  var lead = Lead { is_possessive: context.doubt_before(lexer, start, start) == :unclear_owner }
  var previous = Token { role: :stop, start: first, end: first }, token = lexer.token_after(first)
  while token.start < end {
    lead.pass(reader, lexer, previous, token)
    previous = token
    token = lexer.after(token)
  }

  if token.start < start { lead.pass(reader, lexer, previous, token) }  // a blank line

  // A name above "Articles 1 à 5" may be the end of a title.
  is_wrapped = previous.role is :comma | :open_round | :open_square
    or markup.is_small_letter(lexer.text[start..])
  if not is_wrapped and lexer.text[end..start].has('\n') {
    (lead.owner, lead.cites_annex) = (:unnamed, false)
  }

  lead
}

inline fn Lead.pass(edit self, reader: Reader, lexer: Lexer, previous: Token, token: Token) {
  if token.role is :comma { return }
  if token.role is :open_round | :open_square {
    @cites_annex &= @owner is not :unnamed  // "Annexe I (art. 12 du CDT)" is a title.
    return
  }

  is_name = reader.is_name(lexer, token) and not lexer.is_letter_before(token.start)
  @cites_annex = match token.role {
    _ if is_name => @cites_annex and previous.role is :link | :determiner
    :initials | :number | :figure | :first | :suffix | :link | :determiner => @cites_annex
    else => token.role is :document and is_annex(lexer.text[token.start..token.end])
  }

  @owner = if token.role is :present and is_present_code(lexer, token) {
    :maybe_rulebook
  } else if token.role is :present and previous.role is :determiner | :link | :stop {
    :elsewhere  // After any other word it's a verb, or "à présent".
  } else if previous.role is :present
      and @owner is not :unnamed
      and lexer.is_letter_at(token.start) {
    @owner
  } else if is_name {
    if @cites_annex or previous.role is :vague { :maybe_rulebook } else { :rulebook }
  } else {
    :unnamed
  }

  if @owner is :rulebook | :maybe_rulebook {
    @has_name = true
  } else if token.role is :document and is_recalled_code(lexer, previous, token) {
    @has_recalled_code = true
  } else if token.role is :stop and ends_sentence(lexer, token) {
    (@has_name, @has_recalled_code) = (false, false)
  }
}

fn is_annex(name: [u8]) -> Bool {
  name.equals_no_case_ascii("annexe") or name.equals_no_case_ascii("ann.")
}
