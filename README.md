# renumber

`renumber` is for the drafters of a French rulebook. When articles are inserted, moved or removed, references such as
`articles 12 à 15` come to name the wrong ones. You give it the rulebook and a list of moves. It puts the articles in
their new order, and rewrites each reference to name the same articles as before. It flags a reference that it can't
safely rewrite, and leaves those to other documents alone.

It's proved that each number or range that it takes for the rulebook's is rewritten to name the same articles, or
else flagged. Finding the headings and the references in French text is only tested, and can go wrong. So read the
table of changes after each run, and look through the [limits](#limits) before your first.
[A later section](#what-is-proved-and-what-is-only-tested) says just what is proved.

## An example
This is the rulebook [example/rulebook.txt](example/rulebook.txt):

```text
Code des taxes de Bordurie

Chapitre Ier : Champ

Article 8
Les biens visés aux articles 12 à 15 sont taxés.

Article 8 bis
L'article 8 s'applique sans préjudice de l'article 12 du code civil.

Chapitre II : Biens

Article 12
Les chapeaux.

Article 13
Les parapluies, sauf dans le cas de l'article 14.

Article 14
Les jours de pluie.

Article 15
Les cannes, comme les biens de l'article 13.
```

These are the moves, in [example/moves.txt](example/moves.txt):

```text
insert 12 bis
move 13 to 8 ter
remove 14
renumber 15 to 14
```

From the top of this project, build the program, and give it the rulebook, the moves and a name for the result:

    stet build -o tmp/renumber
    tmp/renumber example/rulebook.txt example/moves.txt tmp/revised.txt

It saves this in `tmp/revised.txt`. The range has become a list, and the civil code's article 12 is untouched.

```text
Code des taxes de Bordurie

Chapitre Ier : Champ

Article 8
Les biens visés aux articles 8 ter, 12, 14 et [14 supprimé] sont taxés.

Article 8 bis
L'article 8 s'applique sans préjudice de l'article 12 du code civil.

Article 8 ter
Les parapluies, sauf dans le cas de l'article [14 supprimé].

Chapitre II : Biens

Article 12
Les chapeaux.

Article 12 bis

Article 14
Les cannes, comme les biens de l'article 8 ter.
```

It also prints this table of changes, with tabs between the columns:

| old line | new line | change | before | after | note |
|-|-|-|-|-|-|
| 6 | 6 | flagged | articles 12 à 15 | articles 8 ter, 12, 14 et [14 supprimé] | it names a removed article |
| 16 | 11 | moved | article 13 | article 8 ter | |
| 17 | 12 | flagged | article 14 | article [14 supprimé] | it names a removed article |
| | 19 | inserted | | article 12 bis | |
| 19 | | removed | article 14 | | |
| 22 | 21 | renumbered | article 15 | article 14 | |
| 23 | 22 | rewritten | article 13 | article 8 ter | |

A summary follows on standard error:

    4 references: 1 rewritten, 2 flagged; skipped 1 to other documents

The exit code is 0 if all went well, 1 if the text was saved but a reference is flagged, as here,
2 if the input was refused, and 3 if output couldn't be written.

## Revising your own rulebook
**1. Save the rulebook as UTF-8 text.** Each article starts with a heading such as `Article 8 bis`, `Art. 12. – Le
taux…` or `## Article 1er : Champ`, and the numbers have to rise. An article ends at the next heading, or at a title
such as `Chapitre II`, which stays where it is with its text.

**2. Write the moves,** one on each line.

| Line | What it does |
|-|-|
| `insert 8 bis` | Adds a heading, for you to write under. |
| `remove 14`, `remove 14..16` | Drops the articles. |
| `move 13 to 20 bis`, `move 13..15 to 40` | Puts each article after the one that now precedes it. |
| `renumber 9 to 10`, `renumber 9..400 to 10` | Changes the numbers, and leaves the articles in their chapters. |

All the moves happen at once, so name existing articles by their old numbers. Nothing shifts unless
you say so: to make room at 9, write both `insert 9` and `renumber 9..400 to 10`. A range keeps its
suffixes, so 9 bis then becomes 10 bis. `#` starts a comment.

**3. Put the rulebook's own name in a wording file,** in a line such as `own: code des taxes, CDT`. The name is read
from nowhere else. Without it, `l'article 12 du code des taxes` is skipped as another code's, and keeps its old
number with no row in the table.

**4. Run the program.** It never overwrites an input.

    tmp/renumber book.txt moves.txt out.txt --wording words.txt

**5. Reword what's flagged.** Two things are flagged, both in the table and in the text, and they stay flagged in
later revisions until you reword them:
- **A removed article** becomes `[14 supprimé]`. The rest of its list is revised as usual.
- **A reference in doubt** keeps all its old numbers, behind a marker: `articles [à vérifier] 12 et
  suivants`. So does one to an article that doesn't exist, a number such as `12-1` or `8 A`, a
  former number as in `l'ancien article 12` or `l'ex-article 12`, or a document that isn't known.

The revised text can be the input of the next revision.

## More that it can do
### Annexes and commentaries
The texts that cite the rulebook can be revised in the same run:

    tmp/renumber book.txt moves.txt out.txt --wording words.txt \
      --annex tarif.txt --commentary notice.txt --into revised

An `--annex` has articles of its own, and a `--commentary` has none. Give as many as you like. Each is
saved under its own file name in the `--into` folder, which is made if it's missing. Only its references
to the rulebook change, with the same lists, markers and notes. An annex's headings never change, and needn't
rise. In a commentary, `Article 12 : Taux` is a reference.

The table gains a first column, `file`, and has the rulebook's rows, then the annexes', then the commentaries'.
The exit code and the summary cover them all. The run is refused, and saves nothing, if there's no `own:` name,
if a text isn't readable UTF-8, or if an output would be an input or another output. If saving fails, each
file is either whole or as it was.

With `own: code des taxes, CDT`, this is whose article a reference names:

| Reference | In an annex | In a commentary |
|-|-|-|
| `l'article 12, alinéa 2, du code des taxes`, `CDT, art. 12` | the rulebook's | the rulebook's |
| `l'article 12` | its own | the rulebook's |
| `l'article 12 de la présente annexe`, or any `présent` but the next | its own | its own |
| `l'article 12 du présent code`, `CDT, ann. II, art. 12` | in doubt | in doubt |
| `l'article 12 du *code des taxes*`, `l'article 12 du « CDT »` | in doubt | in doubt |
| `l'article 12 susmentionné du CDT`, `le CDT fixe le taux (art. 12)` | in doubt | the rulebook's |
| `CGI, art. 12`, `l'article 12 du Pacte`, `l'article 12 du *code civil*` | left | in doubt |

`du même code`, `de ce code` and `dudit code` go by the last document named since a blank line. If that's the
rulebook, and one of its names starts with `code`, the reference is the rulebook's. If it's another code, it's
skipped. Otherwise it's in doubt. A text's references to itself are left, with no row.

### Consecutive numbers as ranges
`--ranges` shortens the list of each reference whose row says `rewritten`, in the saved text and in the row's
`after`. It does so in annexes and commentaries too. Three or more numbers in a row that each go up by one become
one range, as long as possible. Flagged references, and those that the revision doesn't change, are as without it.

| Without it | With it | |
|-|-|-|
| `20, 21 et 22` | `20 à 22` | The new `à` has an ordinary space on each side. |
| `1er, 2, 3 et 30` | `1er à 3 et 30` | `1er` counts as 1. |
| `10 à 12 et 13` | `10 à 13` | A range joins in, if its ends have no suffix. |
| `3, 20, 21 et 22` | `3 et 20 à 22` | The range ends the list and takes in its last `et`, so the comma becomes one. |
| `22, 20 et 21` | the same | The items aren't sorted. |
| `9 bis, 10 et 11` | the same | A number with a suffix is never part of a run. |

- **A run stops at an article that the list doesn't name.** If the revised rulebook has a 20 bis, `20 à 22` would
  name it, so `20, 21 et 22` stays, and `20, 21, 22 et 23` becomes `20 et 21 à 23`.
- A run doesn't cross a line break.
- A list isn't shortened if anything but commas and `et` joins its items, such as `ou`.
- Nor is it if an aside or a point follows it: `, alinéa 2`, `, sous a)`, `(2°)`, or any other aside that the
  wording knows, even `ci-dessus`.

### Your own words
`--wording FILE` adds to the words in [src/french.wording](src/french.wording), which explains each role. Write
them in the same form:

    own: code des taxes de Bordurie
    document: pacte, tarif douanier
    singular: règle
    plural: règles

### A plain scan
`--plain` looks for references a byte at a time, with no SIMD masks or shortcuts, and gives the same
output.

## How the text is read
### Headings and titles
A line such as `Article 13 abrogé` or `Article **13**` isn't a heading. Nor is `Articles 13 et 14`, or `Article 13`
with `&nbsp;` or an en or em space. If such a line stands where article 13 is missing, the rulebook is refused, unless
it goes on as a citation, as in `Articles 13 et 14 du code civil`. A heading whose number can't be revised is refused
too, such as `8 A`, `8-1`, `8 quinquiès`, `8 *bis*` or `8ᵇⁱˢ`.

These are the titles that end an article:
- A division that [src/french.wording](src/french.wording) lists, such as `Chapitre II` or `Annexe : Tarif`. Its
  numeral may have any parts, as in `II bis A`, `I-A`, `0I bis` or `I<sup>er</sup>`. It may be typed without its
  accents, with a nonbreaking hyphen, or with `nº` or `no` for `n°`, and so may the divisions that you add.
- `Paragraphe`, `Sous-paragraphe` or `Sous-chapitre`, with a numeral and then a colon. `Paragraphe 1. Le
  taux…` is text.
- `Article` with a Roman numeral, as in `Article XIII`. `Article XIII du GATT` is text.
- Any other Markdown title, such as `## Dispositions finales`, unless it has more `#` than the Markdown
  heading of the article that it's in. `#### Champ` under `### Article 2` is that article's text.

An underlined line counts as having `#` if it's above a line of only three or more `=`, and `##` above `-`,
even if it's an article's heading. It has to come first or after a blank line, and have no final period, no tab
and no double space. So a sentence above a rule isn't a title, and nor is a table's header that's laid out with tabs
or double spaces.

Any other title is part of the article above, and is removed or moved with it. Add yours to the wording file as
`division: dispositions finales`.

### References
`article 8 bis`, `art. premier` and `articles 3, 12 à 15 et 20` are revised, whether their spaces are
ordinary or nonbreaking. `article 12, alinéa 2, du code civil` is skipped, and so is one with lettered
points, such as `article 12, sous a) et b), de la directive` or `article 12, point c), ii), du règlement`.
Before `du présent code`, or with no document after them, those are *ours*, that is, the rulebook's. A point
straight after a period is read as after a comma, so `article 12.I du CGI` is skipped too.

**A part of an article stays with it.** `articles 10 à 15, alinéa 2` is in doubt if its list would end with another
article than the old 15, as `10 à 15 et 30` or `10 à 15 et [12 supprimé]` does. So is one before `, sous a)`, `(2°)`
or any `aside:` of your own, even behind `inclus` or `du présent code`. Words such as `inclus`, `précités` and
`ci-dessus` name no part. A list before `exclu`, `non compris` or `non inclus` is in doubt whatever the moves.

A number with marks around it is in doubt too: `8ᵇⁱˢ`, `8 (bis)`, `8 <sup>bis</sup>`, `8 *bis*`, `**12**`,
`« 12 »` or `[12](#a12)`. Marks around the whole reference do no harm, as in `**l'article 12**`.

Words that aren't listed may hide the document. So a reference is also in doubt if a known document
comes straight after it, as in `art. 12, CGI`, or after one of these:
- a word: `l'article 12 susmentionné du code civil`. A few verbs don't count, as in `issu de la loi`.
- brackets, quotes or Markdown's marks: `l'article 12 (Taux réduit) du code civil`, `` `article 12` du code civil``.
- HTML inside a sentence: `<i>article 12</i> du code civil`, `12<sup>1</sup> du code civil`, `12&nbsp;du code civil`.
- a clause between commas: `l'article 12, dans sa rédaction initiale, du code civil`.

So is a list that goes on after one of those, as in `articles 1 à 5 et, le cas échéant, 13`. The document's name
may be in marks too, as in `susmentionné du *code civil*`. The asides `préc.`, `mod.`, `modif.`, `nouv.`, `anc.` and
`al 2` hide nothing, so the reference is skipped. Add other abbreviations as `aside: susv.`.

### A document that's named first
A keyword is *bare* unless it comes straight after a word such as `l'`, `les`, `aux`, `des` or `cet`.
A bare keyword that follows the name of another document in the same sentence is in doubt, whatever
stands between them: `CGI art. 12`, `ann. II, art. 12`, `le code civil (article 12)`, `LOI n°2020-1721 - art. 12`.
Documents from `--wording` count too. The name has to be near, as the [limits](#something-else-is-renumbered) say.
If the article is ours, write `l'article 12`.

A sentence ends at `?` or `!`, at a period before a capital or a line break, at a blank line unless
a comma or a colon comes before it, and where an article starts or ends. A semicolon or one line
break doesn't end it, nor does a listed abbreviation such as `chap.`. Add others as `ordinary: vol.`.

### One keyword for two documents
`les articles 15 du code civil et 13 du présent code` becomes `les articles [à vérifier] 15 du code civil et 13
du présent code`, whatever the moves. It keeps all its numbers, and stays flagged until you give each document
its own keyword: `l'article 15 du code civil et l'article 13 du présent code`.

A reference that would be skipped or left, even one such as `articles L. 169`, is flagged if a later number:
- comes straight after a comma, `et` or `ou`;
- is in the same sentence, before any other keyword, and starts within 200 bytes of the end of the first list;
- and leads, across the rest of its own list and asides such as `, alinéa 2,`, to `du présent code` or to a link
  to one of the rulebook's `own:` names. Quotes or Markdown's marks may come before the name.

That holds in annexes and commentaries too.

## Limits
In these cases the program goes wrong with no warning, unless it says otherwise here, so look for them yourself.
The limits on references hold in annexes and commentaries too.

### Text that's lost or misplaced
The table doesn't say how many lines went with an article.
- **Some text is removed or moved with the article above it.** That's so of a heading such as `Article L. 9`, `Article
  neuf`, `Article additionnel`, `Article 9 du taux réduit` or `<b>Article 9</b>`, and of one after a page break with no
  line break before it. It's so of the titles `Annexe I relative aux taux`, `Annexe technique` and
  `Chapitre II, Taux`, and of footnotes or a signature under the last article.
- **An article is cut in two** by a line of its own that looks like a title: a wrapped `Annexe II. Il est
  révisé…`, an item `Partie A : identité ;`, or `# calcul` in a block of code. What follows stays behind.
- **A table's header can be a title.** `Produit | Taux` counts as underlined if it's after a blank line and above a
  line of only dashes. So the rest of its article stays behind in a move or a removal.
- **A Markdown title can become text.** If your headings have different numbers of `#`, a revision may leave a title
  under a heading with fewer, where the next revision takes it for that article's text. List it as a `division:`.
- **A quoted heading becomes an article** if it fits a gap in the numbers, as `Art. 6. – On ne peut` does between
  articles 1 and 10. So does one inside `<!-- -->`.
- **An article can land in the chapter above.** If 2 opens a chapter, `remove 2` with `insert 2` puts the new
  one before that chapter's title.
- **An inserted heading isn't underlined,** even if the others are. Until you add its underline, any Markdown title
  that you write under it ends the article.
- **A revised line can look like a heading.** Under `renumber 3 to 3 bis`, a line `Art. 3ET 6` becomes
  `Art. 3 bis ET 6`, which the next revision refuses.

### Our article keeps its old number
- **A number in words or in other marks isn't seen,** as in `article douze`, `l'article suivant`, `article "12"` and
  `article <b>12</b>`.
- **Some keywords and spaces aren't seen,** as in `les arts 12 et 13`, `les articles n°s 12 et 13`, `l'article&nbsp;12`
  and `l'article 12` with an en, em or hair space.
- **Some lists aren't read to their end.** `articles Ier à 15`, `articles Ier et 12`, `art. 10..15` and `art. 10 − 15`
  with a minus sign are missed. So is the 12 of `articles n° 3, 4 et n° 12` and of `articles 3 à 5 et 12 e)`.
- **A stray number after a list is left,** as is the 14 of `articles 12 et 13, en particulier 14`, `à l'exception du 14`
  or `13 & 14`. If 14 moves, `3 à 15, à l'exception du 14` may come to take in the very article that it left out.
- **A reference that wraps inside a Markdown quotation stops at the `>`.** So `> l'article` above `> 12` isn't seen.
  `> l'article 12` above `> du code civil` or `> bis` is revised, and an annex leaves it above `> du code des taxes`.
- **Our list after another document's isn't always flagged.** After `les articles 3 du code civil`, it's missed in
  `et 15 ci-dessus`, `et 15 de la présente loi`, `et 15 susmentionné du présent code` and `ainsi que 15 du présent code`.
  So is the 13 of `les articles 1 et 2 du présent code, 3 du code civil et 13 du présent code`, whose first list is
  revised, and of `l'article unique de la loi et 13 du présent code`.
- **The rulebook's name has to be spelled as it's listed.** `du CODE DES IMPOTS` is skipped though `code des impôts`
  is your own name, and so is `loi n°2020-17` for `loi n° 2020-17`.
- **An everyday noun can be taken for a document.** `dispensé par l'article 12 du règlement de la taxe` is skipped,
  and so is `l'article 12 du même code` after `le code postal`.
- **`du même code` is skipped after the rulebook's short name** if another code came first, as in `Vu le code civil.
  Voir l'article 4 du CDT et l'article 12 du même code`.

### Something else is renumbered
- **A document that's named first isn't always seen.** `Dans le code civil, l'article 12 prévoit` is taken for ours. So
  is a bare keyword if the name starts over 120 bytes before it, leaving out the spaces just before the keyword. An
  accented letter takes two bytes.
- **A document later in the sentence isn't seen.** `l'article 12, du titre II du code civil` and `l'article 12 dans le
  code civil` are taken for ours.
- **Other words can hide a document.** Before `du code civil`, `l'article 12` is taken for ours if it's followed by
  `ci-avant`, `sus-visé`, `lui-même`, `déjà cité`, `susv.`, `susmentionné,`, `abrogé,`, `intitulé « Taux »` or `– Taux –`,
  or by over 200 bytes in brackets. So is the 12 of `soit à l'article 12, soit à l'article 13`, of `tant à l'article 12
  qu'à l'article 13` and of `l'article 12 ou, le cas échéant, l'article 13`.
- **Some links to a document aren't read,** as in `l'article 12 de notre code civil`, `de chaque convention`, `d'une
  autre loi` and `12&nbsp;de&nbsp;la&nbsp;loi`.
- **A name is only known as it's listed.** `art. 12, TFUE`, `art. 12 Const.`, `C.civ., art. 12`, `C. trav., art. 12`,
  `D. n° 2020-1721, art. 12` and `Ord. n° 2020-17, art. 12` are revised until you list those names. So is `décret,
  art. 12` with a combining accent.
- **A name that starts like the rulebook's is taken for it.** Under `own: loi n° 2020-17`, `l'article 12 de la loi
  n° 2020-1721` is revised. A comma cuts a name in the wording file in two, so `own: loi relative aux droits, taxes et
  redevances` takes in `la loi relative aux droits des malades`.
- **The heading of a quoted law is revised** if it follows another quoted article, as `« Art. 12. – Chacun est libre` may.
- **A quantity can be taken for an article.** The 3 of `articles 1 à 2, 3 exemplaires` is revised.
- **Addresses and file names are taken for references.** `spip.php?article12`, `img/art12.png`, `art12@exemple.fr` and
  `ART12` are revised or marked, while the link `[l'article 12](#article-12)` keeps its old target.

### A reference changes its meaning
- **A range in other words is revised as two articles,** as in `entre les articles 12 et 15` and `de l'article 12,
  alinéa 2, à l'article 15`.
- **An open range or a former number in other words is revised,** as in `l'article 12 et les articles suivants`,
  `art. 12 et suiv`, `anciennement article 12`, `anc. art. 12` and `l'ancien « article 12 »`. So are the feminines
  `et suivantes`, `l'ancienne` and `exclue`, which a wording file can't add.
- **A part of an article isn't seen behind several words.** `10 à 15, à l'exception du dernier alinéa` may become
  `10 à 15 et 30, à l'exception du dernier alinéa`.
- **A range that breaks can drop the `et` before it.** `3 à 7 sauf 4, et 10 à 15` may become `3 à 7 sauf 4, 10 à 15
  et 30`, which reads as leaving those out. The same happens after `3 ou 4, et`.
- **`--ranges` shortens a list before an aside that it doesn't see.** It misses one behind other words, as in `20, 21
  et 22, en son alinéa 2` or `, deux derniers alinéas`, and one that isn't listed, such as `, sous-paragraphe 2` or
  `, avant-dernière phrase`.

### In annexes and commentaries
- **An annex misses the rulebook if it's named in other ways.** `Dans le code des taxes, l'article 12`, `l'article 12
  dans le CDT`, a name over 120 bytes back and a name that isn't listed all leave the annex's own article. So do
  `du *nouveau CDT*`, `du *code* des taxes`, and words that hide a document, as in `l'article 12 ci-avant du CDT`.
- **A citation can be taken for an annex's heading.** A line that starts `Art. 12.`, `Art. 12 CDT` or `Article 12
  (2°) du CDT` is left, and so is `Article 12` with `du CDT` on the next line.
- **A commentary may cite something without naming it.** `l'article 12 ci-dessus`, or `l'article 12` in a
  quoted law, is revised as the rulebook's. `Le présent article 12` and `du présent CDT` are left.
- **A longer title that holds the rulebook's name is taken for it,** as `du code des taxes locales` and `loi
  modifiant le CDT, art. 12` are. List such a title as `document:`.
- **A code that isn't named is skipped as another one,** as in `du code précité` or just `du code`. A name that isn't
  listed isn't seen, so `du même code` goes by the document before it.

### Needless flags and leftovers
- **Some flags are needless.** `l'article 3 du code civil et les chapitres 1 et 2 du présent code` gets one.
- **The next revision may flag what this one wrote,** near a stray `"` or where digits run together. For instance,
  `8 bis 100 jours` may become `9 100 jours`.
- **A run that's stopped by a signal** leaves the output as it was, but may leave a hidden, part-written file beside it.

## What is proved and what is only tested
The proofs are about runs that finish, and don't rule out a panic. They start from the headings and the
references that were recognized. Recognizing those, and judging whose article a reference names, are only tested.
The [limits](#limits) are cases where that goes wrong with no warning, and some of them lose text.

**Proved of the numbers**
- If the moves are accepted, each article is removed or numbered as they ask, the rest keep their numbers,
  and only the inserted ones are new. Reading the file of moves, and accepting valid ones, are only tested.
- The headings' numbers rise, and looking up a number finds the heading that has it, if there is one.
- Each number or range in a reference is rewritten to name exactly the articles that it named before: the
  surviving ones by their new numbers, and the removed ones as `[14 supprimé]`. That holds even if a range has to
  become a list. [src/meaning.stet](src/meaning.stet) says what's written. That a later revision reads it back the
  same way is only tested.
- If a part such as `, alinéa 2` was seen after a list's last range, the list is only rewritten if that range's last
  article is removed, or else if none of its articles is removed or comes after that one. Seeing the part is only
  tested, and so is writing a range's articles in their order.
- Each run of numbers that `--ranges` picks makes a range that holds all the run's articles, and none that the
  list didn't name. Reading the list, finding every run and writing the shorter list are only tested.
- An article's heading gets the same new number as the references to it.
- A reference is counted as flagged if it's in doubt, names a missing or removed article, has a range that
  doesn't rise, or would hand such a part to another article, and otherwise it isn't. Unless a removed article is
  the only reason, it has the marker and keeps all its numbers. The table and the exit code are only tested.
- A reference that's judged to be another document's isn't touched.
- The rule on [one keyword for two documents](#one-keyword-for-two-documents) can only put a reference in doubt,
  so it changes no number.

An annex's or a commentary's references are written by the same code as the rulebook's.

**Proved of saving**
- A run is never refused once it has finished saving a file. That a save which stops partway leaves the file
  whole or as it was is only tested.

**Proved of the fast scan**

These compare it with `--plain`, one step at a time. That the two agree as a whole is only tested.
- In any text, both find the same possible starts of keywords, line ends, runs of digits and spaces. The quick
  check of UTF-8 agrees with the library's.
- Under any wording, yours included, and in any text that isn't cut inside a character:
  - Both read the same word, number or mark at each place, and the same keyword and list.
    [src/reading.stet](src/reading.stet) and [src/list_reading.stet](src/list_reading.stet) say what those are.
    Both pass over the marks before a number, and tell an accented suffix, with the same code, which is only tested.
  - The shortcuts for the usual words after a list, for lettered points and for `l'`, `les`, `aux` or `des`
    before a keyword give what the full rules give.

**Checked on every run**
- No two articles get the same number. It's proved that moves are only accepted if the new numbers
  rise.
- The output isn't the rulebook, the moves or the wording. It's proved that this is asked of each before saving.
- With `--into`, no output is an input or an earlier output. It's proved that each is checked against a list of
  files before it's saved. That the list has them all is only tested.
- Each phrase of the wording has single plain spaces and a role that fits it. The proofs of the fast
  scan rest on that. The usual French ones are checked when the program is built.

**Only tested**

Tests check each of these, and no proof does:
- That the proved steps are rightly joined, by finding the headings, cutting the text into pieces, handing each
  reference its items, putting the articles in their new order, and keeping the other wording.
  Independent readers check the whole on generated rulebooks, over several revisions, and on one of
  50,000 articles.
- That no heading, and no title that's described above, is taken for a part of the article above it.
  Generated ones check this. Underlined ones are compared with the same ones under `#`, and over two revisions.
- That a list before a part of an article is flagged just if it would end with another one. A slow reader checks
  this on generated lists.
- That a number with marks around it, or after `ex-`, is flagged and not rewritten, and that the next
  revision accepts a revised text and finds the same articles. Generated texts check both.
- That another document's article keeps its number behind lettered points, abbreviations, marks or unlisted words,
  or after that document's name, and that a half-read list or range is flagged. Generated sentences with a known
  meaning check this, under each kind of move.
- That a keyword for several documents is flagged, and stays so, just if a later list is ours, and that an
  annex flags the rulebook's name in marks and no other. Generated sentences check both, over several revisions.
- That it tells whose article an annex or a commentary names. Generated texts with a known meaning check, over several
  revisions, that references to the rulebook name the same articles and that the others keep their numbers.
- That `--ranges` shortens lists as a plain version does, and changes no flag and no other text. Generated
  lists check this. What counts as an aside after a list is tested on examples.
- That the fast scan finds the same references as `--plain`. Four shortcuts have no proof: the search
  for a document's name before a keyword, the filters on later lists and on lines that may be headings,
  and the rule that a usual keyword starts no title. Generated texts compare the two scans, under
  generated wordings too, and check that the filter on keywords, which both use, drops none.
- That working in pieces, on all cores, gives the same text and table as a plain version that holds
  everything. An annex or a commentary in pieces is compared with the same one in a single piece.
- That each text is saved whole or not at all, under simulated faults of the disk.
- That French is read rightly. The program goes by listed words, so it can be fooled, as in the [limits](#limits).

## Speed
A rulebook of 300 MB, with 400,000 articles and half of them renumbered, takes about 0.4 s and 55 MB
on four cores. `bench/make_load.py` writes it. The file is read in pieces, so the memory goes to
the outline and to the table, which waits in a packed form until the text is saved. `--ranges` adds about a tenth
to the time.

An annex or a commentary is read in pieces too, and takes about the memory of a rulebook of its size. It
takes 1.2 to 1.6 times as long, or a little over twice as long if it has no blank lines.

Two unlikely inputs are slow:
- A reference that's followed by millions of `*` takes seconds, about 3 s for four million.
- So does reversing the order of many articles that each cite a huge range, and the time grows with the square of their
  number. With 20,000 articles it takes about 2 s, and a run with 200,000 was stopped after 25 s.

## Working on the program
[NOTES.md](NOTES.md) has the rules that must always hold, and the finer ones that this page leaves out. A change has to
pass `stet prove --thorough` and `stet test --thorough --scripts`. The code in `src/` is divided like this:

| Job | Modules |
|-|-|
| Run the command, and read and save files | `main`, `pipeline`, `companions`, `source`, `outputs`, `saving` |
| Read words, numbers and marks | `wording`, `lexer`, `lists`, `marks`, `odd_numbers`, `corrections` |
| Find the articles | `headings`, `titles`, `numerals`, `outline` |
| Find the references | `search`, `references`, `shared_keywords`, `heading_lines` |
| Judge whose they are, and what follows them | `context`, `interruptions`, `owners`, `ties`, `asides` |
| Work out the new numbers | `moves`, `plan`, `concordance` |
| Write the text and the table | `layout`, `revision`, `rewrite`, `ranges`, `changes` |

The tests of the whole command are in `src/main.tests` and `src/commands/`. `src/plain_*.tests` and `src/model.tests`
are slow models, which have to stay apart from the code that they check.

Builds are guided by the counts in `src/main.counts`. After a large change, take them again as
`bench/train.sh` says.
