// Casts doubt on a keyword that would be left alone, but goes on to a list of ours, as in "articles
// 15 du code civil et 13 du présent code". later_lists.stet finds that list.
import ./context { Doubt }
import ./headings
import ./later_lists
import ./lexer { Lexer }
import ./references { Reference, may_start_keyword }
import ./sentences { is_art_itself }

// The search stops at the next reference, so that it reads nothing that a revision could change.
pub inline fn doubt_skipped(lexer: Lexer, edit found: [Reference]) {
  // A skipped reference can only come to be in doubt, so it keeps its numbers. No other is touched.
  claim every at, was in old found {
    found[at] == was or (was.verdict is :other and found[at].verdict is :doubtful(_))
  }

  for i in 0..found.size {
    if found[i].verdict is not :other { continue }
    rest = lexer.up_to(found.get(i + 1)?.start else lexer.text.size)
    if later_lists.find_ours(rest, found[i].end) is not none {
      found[i].verdict = :doubtful(doubt_for(found[i].is_marked))
    }
  }
}

fn doubt_for(is_marked: Bool) -> Doubt {
  if is_marked { :marked } else { :unclear_list }
}

// Tries the candidates that lie between the references that were found, and returns the new ones.
pub fn find_lettered(
  lexer: Lexer,
  from: Size,
  candidates: [Size],
  found: [Reference],
) -> List<Reference> {
  var lettered = List<Reference>(), next: Size = 0, done = from
  for start in candidates {
    next_start = found.get(next)?.start else lexer.text.size
    if start == next_start {
      done = found[next].end
      next += 1
    } else if start >= done and lettered_at(lexer.up_to(next_start), start) is some(reference) {
      done = reference.end
      lettered.push(reference)
    }
  }

  lettered
}

// "articles L. 169" is never ours, so it only counts as a reference if a list of ours follows.
fn lettered_at(lexer: Lexer, start: Size) -> Reference? {
  claim if result is some(reference) { reference.verdict is :doubtful(_) }

  if not may_start_keyword(lexer, start) { return none }
  keyword = lexer.token_at(start)
  if not keyword.role.is_keyword() or is_art_itself(lexer, keyword) { return none }
  follower = lexer.after(keyword)
  is_marked = follower.role is :marker
  label_end =
    try later_lists.label_end(lexer, if is_marked { lexer.after(follower) } else { follower })
  ours = try later_lists.find_ours(lexer, label_end)

  // With a marker, the title "Article XIII" would become a part of the article above it.
  if headings.starts_title(lexer, start) { return none }
  end = later_lists.list_end(lexer.up_to(ours), label_end)
  Reference.in_doubt(start, keyword.end, end, doubt_for(is_marked), is_marked)
}
