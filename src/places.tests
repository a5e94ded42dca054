// Revises some prose in each of the places where it may stand.
import ./in_memory
import ./moves
import ./owners { Kind, Reader }
import ./pipeline
import ./plain_revision { Revision }
import ./samples
import ./search { Method }
import ./wording { Wording }

pub type Place = rulebook | annex | commentary

// How each place is read under one wording. It's slow to make, so keep it in a constant.
pub data Readers { words: Wording, annex: Reader, commentary: Reader }

// The lines add to the French wording.
pub fn Readers.new(lines: Str) -> Readers {
  words = samples.with_lines(samples.french, lines)
  Readers { annex: Reader(:annex, words), commentary: Reader(:commentary, words), words }
}

pub const with_short_name = Readers("own: CDT")
pub const with_both_names = Readers("own: code des taxes, CDT")

pub fn Readers.of(self, kind: Kind) -> read Reader {
  if kind is :annex { @annex } else { @commentary }
}

const few_articles = "Article 10\nArticle 11\nArticle 12\nArticle 12 bis\nArticle 15\n"

// In the rulebook, the prose stands between `above` and the `articles`, and the result has all
// three. Elsewhere it's the whole text, and the `articles` are the rulebook that it cites.
pub fn Readers.revise(
  self,
  place: Place,
  prose: Str,
  moves_text: Str,
  method: Method,
  articles: Str = few_articles,
  above: Str = "",
  piece_bytes: Size = pipeline.usual_piece_bytes,
) -> Revision {
  all_moves = moves.parse(moves_text)
  if place is :rulebook {
    return in_memory.revise("{above}{prose}{articles}", all_moves, @words, method, piece_bytes)
  }

  reader = @of(if place is :annex { :annex } else { :commentary })
  in_memory.revise_companion(articles, all_moves, reader, prose, method, piece_bytes)
}
