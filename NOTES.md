# Notes

## Open questions about the spec
There are none.

## Rules that must always hold
These hold within the limits that README.md gives, in the rulebook, an annex and a commentary alike.

1. A rewritten reference names exactly the rulebook's articles that it named before: none is lost, and none
   slips in.
2. A reference to a removed article is flagged, and never comes to name another article, in this
   revision or a later one.
3. A reference to another document is never changed, whatever the moves, even if our own article of that number
   is removed. An annex's or a commentary's references to itself keep their numbers too.
4. A reference that's in doubt is flagged, not guessed at, and keeps its numbers. So a number that can't be read
   whole is never rewritten in part.
5. The rulebook's article never keeps its old number without a flag, in this revision or a later one, if it's
   listed after another document's, or if an annex links it to the rulebook's name in marks. Neither of those
   flags falls on a sentence that names only other documents.
6. An aside or a point that names part of an article never passes to another article without a flag.
7. An article is only removed or moved if a move names it. It takes no other article with it, and no
   title that README.md describes.
8. No two articles end up with the same number. A revised text that has articles is accepted by the next
   revision, with the same articles.
9. The rest of the wording is kept byte for byte.
10. The input files are never overwritten, and a refused run saves nothing.
11. The fast scan finds the same references as a plain one.
12. `--ranges` changes nothing but the lists that it shortens, in the text and in their rows' `after`. The same
    references are flagged, and only one whose row says `rewritten` is shortened.

## Other rules that a user would notice
Neither SPEC.md nor README.md gives these.

### Runs and files
- The spec's "reference wording" is both a rulebook, and an optional file of words that adds to the
  usual French ones.
- The articles that exist are those with a heading in the rulebook. A text with no headings is refused.
- Markers are added even if there are no moves, so an empty list of moves checks a rulebook.
- The references inside a removed article go with it, and have no rows in the table.
- The table is printed only after the revised text is saved.
- A rulebook of over 512 KB is read twice. If its file changes meanwhile, the run starts again from one
  whole copy.
- A rulebook from a pipe is held in memory, and so is a text that's saved through a link or to a device.
  So is any one line or article, however long.

### Headings and titles
- A heading or a division starts its line with a capital. `Art. XIII` and `Article xiii` are text.
- `Partie`, `Livre`, `Titre` and `Section` need a numeral, such as `II` or `1re`, if more words follow.
- In a title or a possible heading, `&nbsp;`, `&#160;` and the like count as spaces, as en and em spaces do.
- A line that starts like `Article 8 A` or `Article 8 (bis)` isn't refused if it goes on as a citation, as with
  `du code civil`. One that could be either, such as `ARTICLE 8 A DU CODE CIVIL` or `Art. 8 A CGI`, is refused
  only where article 8 A would stand.
- A line that starts `Art. 12, CGI` or `Art. 12.I du CGI` is a citation, and `Art. 12.I - Du règlement` is a heading.
  `Article 12, Règlement des litiges` and `Art. 12.I des revenus` are refused where article 12 is missing.
- A line such as `Articles 9 à 11` is refused by its first number alone. So is `Art. 9 et 10 - Du règlement`.
- A line such as `ARTICLE 12 DU CODE CIVIL` may be a heading or a citation. If the moves leave it just where
  article 12 is missing, it's flagged as in doubt, so that the next revision accepts it. It's then skipped.
  The same goes for `Article&nbsp;12`, which is otherwise not seen as a reference.
- Spaces may follow an underline, and a blank line may hold some. A line that has its own `#` goes by those.
- An underlined heading or title gets a blank line above it if its neighbor changes, so that it stays underlined
  for the next revision. A listed division needs none.
- A new heading is written like the first one. If that has fewer `#` than a Markdown title that ends another
  article, it's written like that article's, so that the title stays one.
- A moved or inserted article never opens a chapter, unless it's now the first in the rulebook.

### Reading numbers and lists
- A reference is resolved in the old rulebook, so one to an article that's only now inserted is flagged.
- A range names every article between its ends, so `8 à 9` includes 8 bis, and `7 à 8` doesn't. It may span a gap
  in the numbers.
- `article` in the singular takes one number. `article 12 et 13` and `de l'article 12 à l'article 15`
  are flagged, and so is such a range with `art.` or an aside, unless a comma comes before its `à`.
- A number before a unit or a month, as in `30 jours`, ends a list.
- A reference may wrap onto the next line, but not past a blank one. It's flagged if that line may be
  the next item of an enumeration: `du présent article` above `2. Le taux`, or `- de l'article 12` above
  `- du code civil`.
- `1 er` is read as `1er`, in a heading too.
- Suffixes go up to `tricies`. One with any accent, such as `quinquiès`, `sexiés` or `décies`, is never revised,
  and no move can name it.
- A suffix counts behind any brackets, quotes, tags or Markdown's marks. A lone letter counts if it's
  raised, in emphasis or in a tag, so `8 (a)` and `12 (V)` are revised, as are `12¹` and `12<sup>1</sup>`.
- `l'article 8 bisA`, `l'article 8 bis.1`, `l'article 8 bis,1` and `**l'article** 12` are flagged.
- A number in marks is skipped straight before another document: `l'article **12** du code civil`. Later in
  a list, as in `articles 3, 8 et « 12 »`, it has the list flagged as one that wasn't read in full.
- `ex-article 12` is flagged with any hyphen or a space. `l'article 12 anc.` is revised, though `l'article 12
  ancien` is flagged.
- A part such as `, alinéa 2` is seen after a range behind punctuation, lone unlisted words and `en son`, within
  200 bytes. `(V)` counts, and so do `, en second lieu` and a `2°` or a `b)` that may start an enumeration's next
  item. The note on a missing article comes first.

### Whose article it is
- `son article 12` and the first reference of `l'article 12 et l'article 13 du code civil` are flagged. So are
  both of `code civil, l'article 12 et art. 13`, and the 12 of `l'article 12 et l'article L. 13`.
- The search for the document ends at brackets, quotes or a clause of over 200 bytes, at a clause that cites
  something itself, and at a tag such as `<p>`, `<td>` or `<br>`, unlike `<i>` or `<a>`. The reference is then ours.
- The period of `préc.` ends that search too, before `Le` or `La`. Before `Du`, a document casts doubt.
- `l'article 12 d'un décret` is flagged, and `l'article 12 d'un montant de 5 €` is ours.
- A keyword after `ledit`, `un` or `présent` isn't bare. One after `par` or `même` is.
- A bare keyword after another document's name is flagged even before `du présent code`, and skipped
  before `du code pénal`.
- `ann.` names another document, as `annexe` does, and its period ends no sentence.
- `sous a`, `lettre a)`, `point 5)`, `(ii)` and `deuxième tiret` are read like `sous a)`. After any of
  them, `du Pacte` or another unknown document is flagged, as it is after `alinéa 2`.
- A `b)` that may not be a point of the article is flagged before a document: the next item of `a) de
  l'article 12, b) du code`, or the end of the brackets in `le taux (voir l'article 12, point b) du code`.
  So is the `12.a)` of `l'article 12.a) de la directive`.
- In the rulebook, `du même code` is skipped only if the last code that the article named is another one.
  Otherwise it's flagged.
- `article L. 12` is never taken for one of the rulebook's own. It's only counted if a later list of ours has it
  flagged. So are `R*. 196-1` and `XIII`, but a title is never flagged so. The row then shows the lettered list
  whole, as in `articles L. 169 et L. 170`, up to the first number that's ours.
- A later list of ours may start with `13-1` or `**13**`, but not with a quantity. A comma or brackets may come
  before its link, and `du présent CDT` counts in the rulebook. The `art` of `objets d'art` is no keyword there.

### Writing references
- A range names a set, and promises no order, even with "respectivement". It becomes a list only if it would
  otherwise name the wrong articles, so not if two articles inside it trade places. Its parts then go in their
  new order, with removed ones last, and two neighbors are listed.
- The items of a list keep their order, and are only merged with each other by `--ranges`.
- A number that doesn't change keeps its spelling. A new 1 is written `1er`, and a new suffix follows a
  nonbreaking space if the reference or heading began with one.
- A space follows a new number that would run into what's next: `12à15` becomes `8 ter à15`, and
  `8 bis,9` becomes `7 ,9`. So it does in a heading: `Art. 3 bis.1.` becomes `Art. 4 .1.`.
- A comma follows a list's new `1er` before an aside: `3 et 1er, alinéa 2`.

### With `--ranges`
- What a range would take in goes by the revised rulebook, in an annex or a commentary too.
- A run may span a 20 bis that the list names anyway: `20, 21, 22 et 20 bis` becomes `20 à 22 et 20 bis`.
- A range's ends keep their spelling: `premier, 2 et 3` becomes `premier à 3`.
- A range that has a line break inside it joins no run, and one that joins none keeps its own `à` and spaces.
- A comma that becomes `et` keeps the spaces and any line break around it, and gets a space where it had none.
- An aside or a point follows a list across commas, dashes, brackets and Markdown's marks, but not across words.
  `premier`, `onzième`, `2e`, `2°`, `II` and a lone letter count too, even if they may start an enumeration's next item.

### In annexes and commentaries
- A name that starts with `présent` isn't one of the rulebook's, even if it's listed as `own:`.
- A link to the rulebook's name settles it, even after another document's name: `code civil (article 12 du
  code des taxes)`. So does the name straight before the keyword, unless another document follows.
- `l'annexe II au code des taxes, art. 12` most likely names the annex's article, so it's flagged. So are
  `ann. II, art. 12 du CDT` and `art. 12 du CDT, ann. II`.
- The name may end the line above its keyword. With no comma or bracket, a keyword with a capital then isn't
  straight after it. A square bracket counts as a round one does.
- `Le présent code (art. 12)` and `l'ancien code des taxes, art. 12` are in doubt. `La présente annexe (art. 12)`
  is the text's own.
- In a commentary, `présent` casts doubt wherever another document's name after a reference does: `l'article 12
  susmentionné de la présente instruction`.
- For `du même code`, another code is one whose name starts with `code`, so it's in doubt after `CGI`. `Ce code`
  and `le même code` name no new document, and `la présente annexe` does. `dudit code civil` is never rewritten,
  and nor is `l'article 12 susmentionné du même code`.
- `de la même loi` is skipped in a commentary only if a law was named since the last blank line.
- An annex's reference is also flagged if the words around it may lead to the rulebook: `le code des taxes,
  notamment son article 12`, or `l'article 12 du titre II du code des taxes`.
- Marks after a link put an annex's reference in doubt even if the link is loose, or the name also comes first:
  `CDT, art. 12 susmentionné du *CDT*`. `du *présent code*` counts too, and so does the `>` of a quoted line.
- An annex's reference that has the marker stays flagged, unless it clearly names the annex or another document.
- A line that could head an article of the rulebook, such as `Article 12 abrogé`, is a heading in an annex.
  `Articles 12 et 13` isn't. References after a heading's number are revised. An annex needn't have any heading.
- An annex's line that starts `ARTICLE 12 DU CODE DES TAXES` may be a heading or a reference, so it keeps its
  number and gets the marker.
- The summary counts a text's references to itself among those to other documents.
- A tab or a line break in a file's name is a space in the table.
- A text's output can't be a link. The run is refused, since it might lead to any other file.
- A run is refused if OUT's path goes through the missing folder and back, as `new/../out.txt` does.
- The rulebook is saved first, and then the texts in the table's order. The first failure ends the run. So does
  a text that can no longer be read by then, with exit code 3.
- A text of over 512 KB is read in pieces, which see 4 KB around them, or more if a list goes on. A stretch is
  held in memory if none of its lines starts or ends with an unlisted word or a document's name, or ends a sentence.
