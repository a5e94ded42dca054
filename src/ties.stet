// An annex has articles of its own, so a reference in it is left alone unless something ties it to
// the rulebook.
import ./references { Reference }

// A tie comes from a reference's own words, from another reference in its phrase, or from an
// earlier revision's marker. `has_own_tie` has each reference's `Judgment.is_tied`.
pub fn leave_untied(edit found: [Reference], has_own_tie: [Bool]) {
  require has_own_tie.size == found.size

  // One is only revised if its own words tie it to the rulebook.
  claim every at, was in old found {
    if found[at].verdict is :own { has_own_tie[at] and found[at] == was }
  }

  // In "l'article 12 et l'article 15 du code des taxes", the name may go for both.
  var is_tied = copy has_own_tie
  for i in reverse 1..found.size {
    is_tied[i - 1] |= is_tied[i] and found[i - 1].next_keyword == found[i].start
  }

  var range_end: Size? = none
  for i, edit reference in found {
    is_in_doubt = is_tied[i] or reference.is_marked or range_end == reference.start
    starts_range = is_tied[i] and reference.verdict is :doubtful(:spelled_range)
    range_end = if starts_range { reference.next_keyword } else { none }
    if not is_in_doubt {
      reference.verdict = :other
    } else if reference.verdict is :own and not has_own_tie[i] {
      reference.verdict = :doubtful(:unclear_owner)
    }
  }
}
