# renumber

Applies a list of moves to a French rulebook, and keeps each reference pointing at the same articles.
It saves the revised text, and prints a table of changes with tabs between its columns. It can revise
the [annexes and commentaries](#annexes-and-commentaries) that cite the rulebook in the same run.

    stet build -o tmp/renumber
    tmp/renumber example/rulebook.txt example/moves.txt tmp/revised.txt

| old line | new line | change | before | after | note |
|-|-|-|-|-|-|
| 6 | 6 | flagged | articles 12 à 15 | articles 8 ter, 12, 14 et [14 supprimé] | it names a removed article |
| 16 | 11 | moved | article 13 | article 8 ter | |
| 17 | 12 | flagged | article 14 | article [14 supprimé] | it names a removed article |
| | 19 | inserted | | article 12 bis | |
| 19 | | removed | article 14 | | |
| 22 | 21 | renumbered | article 15 | article 14 | |
| 23 | 22 | rewritten | article 13 | article 8 ter | |

The exit code is 0 if all went well, 1 if the text was saved but a reference is flagged, as here,
2 if the input was refused, and 3 if output couldn't be written.

## The rulebook
It's UTF-8 text. Each article starts with a heading such as `Article 8 bis`, `Art. 12. – Le taux…`
or `## Article 1er : Champ`, and the numbers have to rise. A line such as `Article 13 abrogé` or
`Article **13**` isn't a heading. Nor is `Articles 13 et 14`, or `Article 13` with `&nbsp;` or an en or em space.
If such a line stands where article 13 is missing, the rulebook is refused, unless it goes on as a citation,
as in `Articles 13 et 14 du code civil`. A heading whose number can't be revised is refused too, such as
`8 A`, `8-1`, `8 quinquiès`, `8 *bis*` or `8ᵇⁱˢ`.

An article ends at the next heading, or at a title, which stays where it is with its text. These are titles:
- A division that [src/french.wording](src/french.wording) lists, such as `Chapitre II` or `Annexe : Tarif`. Its
  numeral may have any parts, as in `II bis A`, `I-A`, `0I bis` or `I<sup>er</sup>`. It may be typed without its
  accents, with a nonbreaking hyphen, or with `nº` or `no` for `n°`, and so may the divisions that you add.
- `Paragraphe`, `Sous-paragraphe` or `Sous-chapitre`, with a numeral and then a colon. `Paragraphe 1. Le
  taux…` is text.
- `Article` with a Roman numeral, as in `Article XIII`. `Article XIII du GATT` is text.
- Any other Markdown title, such as `## Dispositions finales`, unless it has more `#` than the Markdown
  heading of the article that it's in. `#### Champ` under `### Article 2` is that article's text.

An underlined line counts as having `#` if it's above a line of only three or more `=`, and `##` above `-`,
even if it's an article's heading. It has to come first or after a blank line, and have no final period, no tab
and no double space. So neither a sentence above a rule nor a table's header is a title.

Any other title is part of the article above, and is removed or moved with it. Add yours as
`division: dispositions finales`. Do that too if your headings have different numbers of `#`, since a
revision may leave a Markdown title under a heading with fewer, where the next one takes it for text.

### Limits of headings and titles
These give no warning, and the table doesn't say how many lines went with an article:
- **Text that goes with the article above.** So does a heading such as `Article L. 9`, `Article neuf`, `Article
  additionnel`, `Article 9 du taux réduit` or `<b>Article 9</b>`, or one after a page break with no line break
  before it. So do the titles `Annexe I relative aux taux`, `Annexe technique` and `Chapitre II, Taux`, and
  footnotes or a signature under the last article.
- **An article that's cut in two** by a line of its own that looks like a title: a wrapped `Annexe II. Il est
  révisé…`, an item `Partie A : identité ;`, or `# calcul` in a block of code. What follows stays behind.
- **A quoted heading that fits a gap in the numbers,** such as `Art. 6. – On ne peut` between articles 1 and 10,
  becomes an article. So does one inside `<!-- -->`.
- **An article that lands in the chapter above.** If 2 opens a chapter, `remove 2` with `insert 2` puts the new
  one before that chapter's title.
- **An inserted heading isn't underlined,** even if the others are. Until you add its underline, any Markdown title
  that you write under it ends the article.
- **A revised line that looks like a heading.** Under `renumber 3 to 3 bis`, a line `Art. 3ET 6` becomes `Art. 3
  bis ET 6`, which the next revision refuses.

## The moves
| Line | What it does |
|-|-|
| `insert 8 bis` | Adds a heading, for you to write under. |
| `remove 14`, `remove 14..16` | Drops the articles. |
| `move 13 to 20 bis`, `move 13..15 to 40` | Puts each article after the one that now precedes it. |
| `renumber 9 to 10`, `renumber 9..400 to 10` | Changes the numbers, and leaves the articles in their chapters. |

All the moves happen at once, so name existing articles by their old numbers. Nothing shifts unless
you say so: to make room at 9, write both `insert 9` and `renumber 9..400 to 10`. A range keeps its
suffixes, so 9 bis then becomes 10 bis. `#` starts a comment.

## References
`article 8 bis`, `art. premier` and `articles 3, 12 à 15 et 20` are revised, whether their spaces are
ordinary or nonbreaking. `article 12, alinéa 2, du code civil` is skipped, and so is one with lettered
points, such as `article 12, sous a) et b), de la directive` or `article 12, point c), ii), du règlement`.
Before `du présent code`, or with no document after them, those are ours. A point straight after a period is
read as after a comma, so `article 12.I du CGI` is skipped too. Two things are flagged,
both in the table and in the text, and stay flagged in later revisions until you reword them:
- **A removed article** becomes `[14 supprimé]`. The rest of its list is revised as usual.
- **A reference in doubt** keeps all its old numbers, behind a marker: `articles [à vérifier] 12 et
  suivants`. So does one to an article that doesn't exist, a number such as `12-1` or `8 A`, a
  former number as in `l'ancien article 12` or `l'ex-article 12`, or a document that isn't known.

**A part of an article stays with it.** `articles 10 à 15, alinéa 2` is in doubt if its list would end with another
article than the old 15, as `10 à 15 et 30` or `10 à 15 et [12 supprimé]` does. So is one before `, sous a)`, `(2°)`
or any `aside:` of your own, even behind `inclus` or `du présent code`. Words such as `inclus`, `précités` and
`ci-dessus` name no part. A list before `exclu`, `non compris` or `non inclus` is in doubt whatever the moves.

A number with marks around it is in doubt too: `8ᵇⁱˢ`, `8 (bis)`, `8 <sup>bis</sup>`, `8 *bis*`, `**12**`,
`« 12 »` or `[12](#a12)`. Marks around the whole reference do no harm, as in `**l'article 12**`.

Words that aren't listed may hide the document. So a reference is also in doubt if a known document
comes straight after it, as in `art. 12, CGI`, or after one of these:
- a word: `l'article 12 susmentionné du code civil`. A few verbs don't count, as in `issu de la loi`.
- brackets, quotes or Markdown's marks: `l'article 12 (Taux réduit) du code civil`, `` `article 12` du code civil``.
- HTML inside a sentence: `<i>article 12</i> du code civil`, `12<sup>1</sup> du code civil`, `12&nbsp;du code civil`.
- a clause between commas: `l'article 12, dans sa rédaction initiale, du code civil`.

So is a list that goes on after one of those, as in `articles 1 à 5 et, le cas échéant, 13`. The document's name
may be in marks too, as in `susmentionné du *code civil*`. The asides `préc.`, `mod.`, `modif.`, `nouv.`, `anc.` and
`al 2` hide nothing, so the reference is skipped. Add other abbreviations as `aside: susv.`.

### A document that's named first
A keyword is *bare* unless it comes straight after a word such as `l'`, `les`, `aux`, `des` or `cet`.
A bare keyword that follows the name of another document in the same sentence is in doubt, whatever
stands between them: `CGI art. 12`, `ann. II, art. 12`, `le code civil (article 12)`, `LOI n°2020-1721 - art. 12`.
Documents from `--wording` count too. If the article is ours, write `l'article 12`. The rule has limits:
- The name has to start within the 120 bytes before the keyword, leaving out the spaces just before
  it. An accented letter takes two. A name that's further back isn't seen, and the number is revised.
- `Dans le code civil, l'article 12 prévoit` is taken for ours, and is revised without a flag.
- A sentence ends at `?` or `!`, at a period before a capital or a line break, at a blank line unless
  a comma or a colon comes before it, and where an article starts or ends. A semicolon or one line
  break doesn't end it, nor does a listed abbreviation such as `chap.`. Add others as `ordinary: vol.`.

### One keyword for two documents
`les articles 15 du code civil et 13 du présent code` becomes `les articles [à vérifier] 15 du code civil et 13
du présent code`, whatever the moves. It keeps all its numbers, and stays flagged until you give each document
its own keyword: `l'article 15 du code civil et l'article 13 du présent code`.

A reference that would be skipped or left, even one such as `articles L. 169`, is flagged if a later number:
- comes straight after a comma, `et` or `ou`;
- is in the same sentence, before any other keyword, and starts within 200 bytes of the end of the first list;
- and leads, across the rest of its own list and asides such as `, alinéa 2,`, to `du présent code` or to a link
  to one of the rulebook's `own:` names. Quotes or Markdown's marks may come before the name.

That holds in annexes and commentaries too. The rule has limits:
- After `les articles 3 du code civil`, none of these gets a flag, and each keeps its old number: `et 15
  ci-dessus`, `et 15 de la présente loi`, `et 15 susmentionné du présent code`, `ainsi que 15 du présent code`.
- Nor does the 13 of `les articles 1 et 2 du présent code, 3 du code civil et 13 du présent code`, whose first
  list is revised, or of `l'article unique de la loi et 13 du présent code`.
- `l'article 3 du code civil et les chapitres 1 et 2 du présent code` gets a needless one.

### Limits
These get no flag, so look for them yourself:
- **A stray number after a list.** The 14 of `articles 12 et 13, en particulier 14`, `à l'exception du 14` or
  `13 & 14` is left as it is. The 3 of `articles 1 à 2, 3 exemplaires` is revised.
- **A document later in the sentence.** `l'article 12, du titre II du code civil` and `l'article 12 dans le code
  civil` are taken for ours, and so is `art. 12, TFUE` until that name is listed.
- **A range in other words.** `entre les articles 12 et 15` and `de l'article 12, alinéa 2, à l'article 15` are
  revised as two articles.
- **A number in words or in other marks.** `article douze`, `l'article suivant`, `article "12"` and
  `article <b>12</b>` aren't seen.
- **A quantity after a suffix.** `8 bis 100 jours` may become `9 100 jours`, which the next revision flags.
- **A part of an article behind several words.** `10 à 15, à l'exception du dernier alinéa` may become `10 à 15
  et 30, à l'exception du dernier alinéa`.
- **A range after an exception.** `3 à 7 sauf 4, et 10 à 15` may become `3 à 7 sauf 4, 10 à 15 et 30`, which reads
  as leaving those out.
- **A keyword or a number that isn't seen.** `les arts 12 et 13`, `les articles n°s 12 et 13`, `l'article&nbsp;12`
  and `l'article 12` with an en, em or hair space keep their numbers.
- **A list that isn't read to its end.** So do `articles Ier à 15`, `art. 10..15`, and the 12 of `articles n° 3, 4
  et n° 12` and of `articles 3 à 5 et 12 e)`.
- **A reference that wraps inside a Markdown quotation** stops at the `>`. So `> l'article` above `> 12` isn't seen,
  and `> l'article 12` above `> du code civil` or `> bis` is revised.
- **Other words before a document.** These are taken for ours before `du code civil`: `l'article 12 ci-avant`,
  `l'article 12 susv.`, `l'article 12 susmentionné,` and the 12 of `soit à l'article 12, soit à l'article 13`. So are
  `l'article 12 de notre code civil`, `12&nbsp;de&nbsp;la&nbsp;loi`, and a name behind over 200 bytes in brackets.
- **A name that isn't spelled as it's listed.** `C.civ., art. 12`, `C. trav., art. 12` and `D. n° 2020-1721, art. 12`
  are revised, as is `décret, art. 12` with a combining accent. `du CODE DES IMPOTS` is skipped though `code des
  impôts` is your own name, and a comma cuts a name in the wording file in two.
- **A number that starts like the rulebook's.** Under `own: loi n° 2020-17`, `l'article 12 de la loi n° 2020-1721`
  is revised.
- **An everyday noun that's taken for a document.** `dispensé par l'article 12 du règlement de la taxe` is skipped,
  and so is `l'article 12 du même code` after `le code postal`.
- **`du même code` after the rulebook's short name** is skipped if another code came first, as in `Vu le code civil.
  Voir l'article 4 du CDT et l'article 12 du même code`.
- **The heading of a quoted law.** If `« Art. 12. – Chacun est libre` follows another quoted article, it's revised.
- **An open range or a former number in other words.** `l'article 12 et les articles suivants`, `anciennement
  article 12` and `anc. art. 12` are revised, and so are the feminines `et suivantes`, `l'ancienne` and `exclue`.
- **Addresses, file names and links.** `spip.php?article12` and `img/art12.png` are revised, while `[l'article
  12](#article-12)` keeps its old target.

### Your own words
`--wording FILE` adds to the words in [src/french.wording](src/french.wording), in the same form:

    own: code des taxes de Bordurie
    document: pacte, tarif douanier
    singular: règle
    plural: règles

**List your rulebook's own name as `own:`.** It's read from nowhere else. Without it, `l'article 12 du code des
taxes` is skipped as another code's, and keeps its old number with no row in the table.

`--plain` looks for references a byte at a time, with no SIMD masks or shortcuts, and gives the same
output.

## Consecutive numbers as ranges
`--ranges` shortens the list of each reference whose row says `rewritten`, in the saved text and in the row's
`after`. It does so in annexes and commentaries too. Three or more numbers in a row that each go up by one become
one range, as long as possible. Flagged references, and those that the revision doesn't change, are as without it.

| Without it | With it | |
|-|-|-|
| `20, 21 et 22` | `20 à 22` | The new `à` has an ordinary space on each side. |
| `1er, 2, 3 et 30` | `1er à 3 et 30` | `1er` counts as 1. |
| `10 à 12 et 13` | `10 à 13` | A range joins in, if its ends have no suffix. |
| `3, 20, 21 et 22` | `3 et 20 à 22` | The range ends the list and takes in its last `et`, so the comma becomes one. |
| `22, 20 et 21` | the same | The items aren't sorted. |
| `9 bis, 10 et 11` | the same | A number with a suffix is never part of a run. |

- **A run stops at an article that the list doesn't name.** If the revised rulebook has a 20 bis, `20 à 22` would
  name it, so `20, 21 et 22` stays, and `20, 21, 22 et 23` becomes `20 et 21 à 23`.
- A run doesn't cross a line break.
- A list isn't shortened if anything but commas and `et` joins its items, such as `ou`.
- Nor is it if an aside or a point follows it: `, alinéa 2`, `, sous a)`, `(2°)`, or any other `aside:` of the
  wording, even `ci-dessus`. One behind other words isn't seen, as in `20, 21 et 22, en son alinéa 2` or `, deux
  derniers alinéas`, and nor is one that isn't listed, such as `, sous-paragraphe 2`.

## Annexes and commentaries
    tmp/renumber book.txt moves.txt out.txt --wording words.txt \
      --annex tarif.txt --commentary notice.txt --into revised

An `--annex` has articles of its own, and a `--commentary` has none. Give as many as you like. Each is
saved under its own file name in the `--into` folder, which is made if it's missing. Only its references
to the rulebook change, with the same lists, markers and notes. An annex's headings never change, and needn't
rise. In a commentary, `Article 12 : Taux` is a reference.

The table gains a first column, `file`, and has the rulebook's rows, then the annexes', then the commentaries'.
The exit code and the summary cover them all. The run is refused, and saves nothing, if there's no `own:` name,
if a text isn't readable UTF-8, or if an output would be an input or another output. If saving fails, each
file is either whole or as it was.

With `own: code des taxes, CDT`, this is whose article a reference names:

| Reference | In an annex | In a commentary |
|-|-|-|
| `l'article 12, alinéa 2, du code des taxes`, `CDT, art. 12` | the rulebook's | the rulebook's |
| `l'article 12` | its own | the rulebook's |
| `l'article 12 de la présente annexe`, or any `présent` but the next | its own | its own |
| `l'article 12 du présent code`, `CDT, ann. II, art. 12` | in doubt | in doubt |
| `l'article 12 du *code des taxes*`, `l'article 12 du « CDT »` | in doubt | in doubt |
| `l'article 12 susmentionné du CDT`, `le CDT fixe le taux (art. 12)` | in doubt | the rulebook's |
| `CGI, art. 12`, `l'article 12 du Pacte`, `l'article 12 du *code civil*` | left | in doubt |

`du même code`, `de ce code` and `dudit code` go by the last document named since a blank line. If that's the
rulebook, and one of its names starts with `code`, the reference is the rulebook's. If it's another code, it's
skipped. Otherwise it's in doubt. A text's references to itself are left, with no row.

The [limits](#limits) above hold here too. These also get no flag:
- **An annex that names the rulebook in other ways.** `Dans le code des taxes, l'article 12`, `l'article 12 dans
  le CDT`, a name over 120 bytes back and a name that isn't listed all leave the annex's own article. So do
  `du *nouveau CDT*`, `du *code* des taxes` and `l'article 12 ci-avant du CDT`.
- **A citation that looks like an annex's heading.** A line that starts `Art. 12.`, `Art. 12 CDT` or `Article 12
  (2°) du CDT` is left, and so is `Article 12` with `du CDT` on the next line.
- **A commentary that cites something without naming it.** `l'article 12 ci-dessus`, or `l'article 12` in a
  quoted law, is revised as the rulebook's. `Le présent article 12` and `du présent CDT` are left.
- **A longer title that holds the rulebook's name.** `du code des taxes locales` and `loi
  modifiant le CDT, art. 12` are taken for the rulebook. List such a title as `document:`.
- **A code that isn't named.** `du code précité` is skipped as another code. A name that isn't listed isn't
  seen, so `du même code` goes by the document before it.

## How sure it is
The proofs are about runs that finish, and don't rule out a panic. They start from the headings and the
references that were recognized. Recognizing those, and judging whose article a reference names, are only tested.
The limits above are cases where that goes wrong with no warning, and some of them lose text.

**Proved of the numbers**
- If the moves are accepted, each article is removed or numbered as they ask, the rest keep their numbers,
  and only the inserted ones are new. Reading the file of moves, and accepting valid ones, are only tested.
- The headings' numbers rise, and looking up a number finds the heading that has it, if there is one.
- Each number or range in a reference is rewritten to name exactly the articles that it named before: the
  surviving ones by their new numbers, and the removed ones as `[14 supprimé]`. That holds even if a range has to
  become a list. [src/meaning.stet](src/meaning.stet) says what's written. That a later revision reads it back the
  same way is only tested.
- If a part such as `, alinéa 2` was seen after a list's last range, the list is only rewritten if that range's last
  article is removed, or else if none of its articles is removed or comes after that one. Seeing the part is only
  tested, and so is writing a range's articles in their order.
- Each run of numbers that `--ranges` picks makes a range that holds all the run's articles, and none that the
  list didn't name. Reading the list, finding every run and writing the shorter list are only tested.
- An article's heading gets the same new number as the references to it.
- A reference is counted as flagged if it's in doubt, names a missing or removed article, has a range that
  doesn't rise, or would hand such a part to another article, and otherwise it isn't. Unless a removed article is
  the only reason, it has the marker and keeps all its numbers. The table and the exit code are only tested.
- A reference that's judged to be another document's isn't touched.
- The rule on [one keyword for two documents](#one-keyword-for-two-documents) can only put a reference in doubt,
  so it changes no number.

An annex's or a commentary's references are written by the same code as the rulebook's.

**Proved of saving**
- A run is never refused once it has finished saving a file. That a save which stops partway leaves the file
  whole or as it was is only tested.

**Proved of the fast scan**

These compare it with `--plain`, one step at a time. That the two agree as a whole is only tested.
- In any text, both find the same possible starts of keywords, line ends, runs of digits and spaces. The quick
  check of UTF-8 agrees with the library's.
- Under any wording, yours included, and in any text that isn't cut inside a character:
  - Both read the same word, number or mark at each place, and the same keyword and list.
    [src/reading.stet](src/reading.stet) and [src/list_reading.stet](src/list_reading.stet) say what those are.
    Both pass over the marks before a number, and tell an accented suffix, with the same code, which is only tested.
  - The shortcuts for the usual words after a list, for lettered points and for `l'`, `les`, `aux` or `des`
    before a keyword give what the full rules give.

**Checked on every run**
- No two articles get the same number. It's proved that moves are only accepted if the new numbers
  rise.
- OUT isn't the rulebook, the moves or the wording. It's proved that this is asked of each before saving.
- With `--into`, no output is an input or an earlier output. It's proved that each is checked against a list of
  files before it's saved. That the list has them all is only tested.
- Each phrase of the wording has single plain spaces and a role that fits it. The proofs of the fast
  scan rest on that. The usual French ones are checked when the program is built.

**Only tested**
- What joins the proved steps: finding the headings, cutting the text into pieces, handing each
  reference its items, putting the articles in their new order, and keeping the other wording.
  Independent readers check the whole on generated rulebooks, over several revisions, and on one of
  50,000 articles.
- That no heading, and no title that's described above, is taken for a part of the article above it.
  Generated ones check this. Underlined ones are compared with the same ones under `#`, and over two revisions.
- That a list before a part of an article is flagged just if it would end with another one. A slow reader checks
  this on generated lists.
- That a number with marks around it, or after `ex-`, is flagged and not rewritten, and that the next
  revision accepts a revised text and finds the same articles. Generated texts check both.
- That another document's article keeps its number behind lettered points, abbreviations, marks or unlisted words,
  or after that document's name, and that a half-read list or range is flagged. Generated sentences with a known
  meaning check this, under each kind of move.
- That a keyword for several documents is flagged, and stays so, just if a later list is ours, and that an
  annex flags the rulebook's name in marks and no other. Generated sentences check both, over several revisions.
- Whose article an annex or a commentary names. Generated texts with a known meaning check, over several
  revisions, that references to the rulebook name the same articles and that the others keep their numbers.
- That `--ranges` shortens lists as a plain version does, and changes no flag and no other text. Generated
  lists check this. What counts as an aside after a list is tested on examples.
- That the fast scan finds the same references as `--plain`. Four shortcuts have no proof: the search
  for a document's name before a keyword, the filters on later lists and on lines that may be headings,
  and the rule that a usual keyword starts no title. Generated texts compare the two scans, under
  generated wordings too, and check that the filter on keywords, which both use, drops none.
- That working in pieces, on all cores, gives the same text and table as a plain version that holds
  everything. An annex or a commentary in pieces is compared with the same one in a single piece.
- That each text is saved whole or not at all, under simulated faults of the disk.
- Reading French. It goes by listed words, so it can be fooled, as in the [limits](#limits) above. Read
  the table.

## Speed
A rulebook of 300 MB, with 400,000 articles and half of them renumbered, takes about 0.45 s and 52 MB
on four cores. `bench/make_load.py` writes it. The file is read in pieces, so the memory goes to
the outline and to the table, which waits in a packed form until the text is saved. `--ranges` adds about a tenth
to the time.

An annex or a commentary is read in pieces too, and takes about the memory of a rulebook of its size. It
takes 1.2 to 1.6 times as long, or a little over twice as long if it has no blank lines.

Builds are guided by the counts in `src/main.counts`. After a large change, take them again as
`bench/train.sh` says.
