# Reviews
Bugs 1, 2, 3 and 11 below have been fixed since, and so has 5 but for its combining accent. So has the gap on
`susmentionné du *code civil*`. README.md gives the rest as limits.

## 2027-01-07, of ed5f325
**Tried on the built program**
- About 450 sentences, headings and titles, written by hand, some of them in annexes and commentaries too.
- 1,500 random revisions of 60 lists each, with and without `--ranges`, against a separate reader. Each rewritten
  list named the same articles, and the next revision left it alone.
- 6,000 texts of random words and marks. None panicked, and `--plain` always agreed. In 43, a second run with no
  moves changed the text. The 20 that I read only gained a marker, by a stray `"` or digits that ran together.
- Outputs that reach an input through links, a piped rulebook, a full device, and a rulebook that's cut short or
  replaced during the run. No input was overwritten, and no mixed text was saved.
- A rulebook, an annex and a commentary of 295 MB each, and 200,000 moves. Only an unlikely load was slow:
  reversing 200,000 articles that each cite a huge range was stopped after 25 s. With 20,000, it takes 2 s.

### Bugs, worst first
All exit with 0 and flag nothing, unless it says otherwise. "Rule" means one of NOTES.md's. A sentence on its own
was put in a rulebook with articles 1 to 20 and 8 bis, under `own: code des taxes, CDT` and `move 12 to 30`.

**1. An article is deleted with its neighbor.** Under `remove 8`, only article 12 is left of this, and the table
has one row, for article 8:

    Article 8
    Huit.

    Article 8 quinquiès
    Texte.

    Article 12
    Douze.

The second article should be kept, or the rulebook refused, as README.md says of a number that can't be revised
(rule 7). The accent is a common spelling. The same happens to `Article 8 sexiès : Taux`, `Art. 8 septiès. – Le
taux`, `Articles 9 et 10`, `Articles 9 à 11 (abrogés)`, `Article&nbsp;9`, and `Article 9` with an en or em space.
And under `move 8 to 30`, `l'article 8 quinquiès` becomes `l'article 30 quinquiès`, against rule 8.

**2. A chapter's title and its text are deleted with the article above.** Put `Chapitre II bis A : Taux` in place
of that second heading. `remove 8` deletes it and its text, and `move 8 to 13` carries them below article 12. It's a
listed division with a numeral and a colon, so it should stay (rule 7), as `Chapitre II bis : Taux` and `Chapitre II
A : Taux` do. `Chapitre I<sup>er</sup> : Taux`, `Section I-A : Taux` and `Chapitre 0I bis : Taux` are lost too.

**3. A range that breaks hands the words after it to another article.**

| Input | Output | What's wrong |
|-|-|-|
| `les articles 10 à 15, alinéa 2` | `les articles 10 à 15 et 30, alinéa 2` | It now names all of 15, and only a paragraph of the old 12. So with `, sous a)`. |
| `les articles 10 à 15 non compris` | `les articles 10 à 15 et 30 non compris` | It now leaves out the old 12. So with `non inclus`. |

Those words should stay with 15, or the reference be flagged (rule 1), as it is before `exclu`. The ticket on
`--ranges` keeps a list long before an aside, which guards against the same harm.

**4. A reference that wraps inside a Markdown quotation is misread.** Below, `⏎` is a line break.

| Input | Output | Right answer, short of a flag |
|-|-|-|
| `> Voir l'article⏎> 12.` or `> Voir les articles 3, 4 et⏎> 12.` | unchanged, even under `remove 12` | 30, or `[12 supprimé]` (rule 2) |
| `> Voir l'article 12⏎> du code civil.` | `30⏎> du code civil` | unchanged (rule 3) |
| `> Voir l'article 8⏎> bis.`, under `move 8 to 30` | `30⏎> bis` | unchanged (rule 8) |
| `> Voir l'article 12⏎> du code des taxes.`, in an annex | unchanged | 30 |

NOTES.md says that a reference may wrap, and README.md gives no limit on quotations.

**5. Another document's article is renumbered.** Each of these gets 30 for 12. Each should be skipped or flagged
(rule 3), and README.md promises that behind a point, a word or Markdown's marks.
- A point after a period: `l'article 12.I du CGI`, `l'article 12.a) de la directive`.
- An abbreviation: `l'article 12 préc. du code civil`, and so with `mod.`, `nouv.` and `anc.`. Without its period,
  `préc` is flagged.
- An aside: `l'article 12, deux derniers alinéas du code civil`, `l'article 12, al 2 du code civil`.
- Marks: ``l'`article 12` du code civil``, `l'<i>article 12</i> du code civil`, `l'article 12<sup>1</sup> du code
  civil`, `l'article 12&nbsp;du code civil`.
- `le décret, art. 12`, if the `é` is an `e` and a combining accent.

An annex goes wrong the other way: `l'article 12.I du CDT` keeps its 12.

**6. An article is cut in two at a line of its own text.** Under `move 1 to 3`, only the first two lines move. The
third stays at the top of the rulebook, so article 3 ends in mid-sentence. The whole article should move.

    Article 1
    Le tarif figure en
    Annexe II. Il est révisé chaque année.

    Article 2
    B.

It's the same with `La déclaration comprend :` above `Partie A : identité ;` and `Partie B : revenus.`, and with
a `# calcul` in a fenced block of code.

**7. The lettered point `e)` hides the end of a list.** `les articles 3 à 5 et 12 e)` keeps its 12. `les articles 3
et 10 à 15 e)` is unchanged too, even under `remove 12` (rule 2). Both should be flagged, as they are with `d)`.

**8. `du même code` goes stale after the rulebook's short name.** In an article, `Vu le code civil. Voir l'article
4 du CDT et l'article 12 du même code.` is skipped. NOTES.md says that it's flagged unless the last code named is
another one. It is flagged with `code des taxes` for `CDT`, and an annex revises both.

**9. Some references aren't seen.** `les articles n°s 12 et 13`, `les arts 12 et 13`, `l'article&nbsp;12`, and
`l'article 12` with an en, em or hair space all keep their 12. They should be revised or flagged, since no limit
in README.md covers them.

**10. A revised text is refused by the next revision** (rule 9). Under `renumber 3 to 3 bis`, a line `Art. 3ET 6`
inside article 3 becomes `Art. 3 bis ET 6`, and the next run exits with 2. The author had noticed this one.

### Known gaps that could hurt, for the owner to decide
README.md or NOTES.md names these, and earlier tickets settled several. I saw each, and none gives a warning.
- **Text is deleted with the article above:** a heading `Article L. 9` or `Article neuf`, a title `Annexe I relative
  aux taux`, and footnotes or a signature under the last article. The table doesn't say how many lines went.
- **An article lands in the chapter above.** If 2 opens a chapter, `remove 2` with `insert 2` puts the new one
  before that chapter's title.
- **Our own article keeps its old number:**
  - `l'article 12 du code des taxes`, if `own:` is forgotten.
  - `les articles 3 à 15, à l'exception du 12`. It becomes `3 à 15 et 30, à l'exception du 12`, and so takes in the
    very article that it left out.
  - `les articles 3 du code civil et 12 ci-dessus`, `… ainsi que 12 du présent code`, and `les articles 1 et 2 du
    présent code, 3 du code civil et 12 du présent code`.
  - `l'article douze`, `l'article "12"` and `l'article <b>12</b>`.
- **A range in other words loses a moved article:** `entre les articles 10 et 15`, and `de l'article 10, alinéa 2,
  à l'article 15`.
- **Another document's article is renumbered:** `Dans le code civil, l'article 12`, `l'article 12 dans le code
  civil`, `l'article 12, du titre II du code civil`, `art. 12, TFUE`, `l'article 12 susmentionné du *code civil*`,
  and a name that's over 120 bytes back or behind 200 bytes in brackets.
- **A quantity is renumbered:** `les articles 1 à 2, 12 exemplaires`.
- **An annex keeps the old number** in `Dans le code des taxes, l'article 12`, `l'article 12 du *nouveau CDT*` and a
  line `Article 12 (2°) du CDT`. So does a commentary too before `du code précité` or `du présent CDT`. Both
  renumber `l'article 12 du code des taxes locales`.
- **`--ranges` shortens a list before an aside that isn't listed,** as in `30 à 32, avant-dernière phrase`,
  `, sous-paragraphe 2` and `, deux derniers alinéas`.

## 2027-01-07, a second review of the same code
The ten bugs above are still open, and aren't repeated here.

**Tried on the built program**
- About 450 more sentences, titles and layouts: wordings of the user's own, quoted laws, addresses and odd moves.
- 800 random rulebooks, each revised three times, against a separate model. They had chapters, CRLF, byte-order
  marks, wrapped lists and up to 3,000 articles. The order, the lists and the table's line numbers all held.
- 700 random texts, as an annex and as a commentary, with the cut at 512 KB inside them. The cut changed nothing.
- 27 repeated patterns of 2 MB, in each kind of text. The slowest took 1.2 s. Nothing panicked, even on 2^63 - 1.
- Odd outputs, and runs stopped by a signal. OUT was left as it was, with a hidden part-written file beside it.

### Bugs, worst first
As above, all exit with 0 and flag nothing unless it says otherwise, and a sentence on its own was put in a rulebook
with articles 1 to 20 and 8 bis, under `own: code des taxes, CDT` and `move 12 to 30`.

**11. A Markdown title that's underlined is deleted with the article above.** Under `remove 1`, only article 2 is
left of this. It's the same with `---` for `===`.

    Article 1
    A.

    Dispositions finales
    ====================
    Texte commun.

    Article 2
    B.

The title and its text should stay, since README.md says that any Markdown title ends such an article (rule 7).
These listed divisions are lost in the same way, though they stay if they're spelled as in the brackets:
`DEUXIEME PARTIE` (`È`), `Annexe nº 2` (`°` for `º`) and `Sous‑section 2 : Taux` (a plain hyphen).

**12. A range that breaks drops the `et` that kept it out of an exception.** `les articles 3 à 7 sauf 4, et 10 à 15`
becomes `les articles 3 à 7 sauf 4, 10 à 15 et 30`. It used to take in 10 to 15, and now reads as leaving them out
(rule 1). It should keep its `, et`, or be flagged. So with `3 ou 4, et 10 à 15`, which becomes `3 ou 4, 10 à 15 et 30`.

**13. A law whose number starts like the rulebook's is taken for it.** Under `own: loi n° 2020-17`, `l'article 12 de
la loi n° 2020-1721` gets 30, in the rulebook, an annex and a commentary. Under `remove 12` it gets `[12 supprimé]`.
That's another law, so it should be skipped, as `2020-18` is (rules 3 and 11). So with `own: règlement n° 5` and
`du règlement n° 57`.

**14. Addresses and file names are rewritten.** They aren't references, so they should be kept (rule 5). It happens
in a commentary too.

| Input | Output |
|-|-|
| `https://exemple.fr/spip.php?article12` | `…?article30`, which is another page |
| `![](img/art12.png)`, `art12@exemple.fr`, `le formulaire ART12` | 30 for 12 |
| `![](img/art12.png)`, under `remove 12` | `img/art[12 supprimé].png`, with exit code 1 |
| `https://exemple.fr/spip.php?article1234`, with no moves | `…?article [à vérifier]1234`, with exit code 1 |

**15. The heading of a quoted law is renumbered.** In this usual form of an amendment, the last line gets `Art. 30`.
Only the 11 is flagged. The 12 is the civil code's too, so it should be skipped or flagged (rule 3).

    Les articles 11 et 12 du code civil sont ainsi rédigés :
    « Art. 11. – Nul ne peut.
    « Art. 12. – Chacun est libre. »

**16. More of other documents' articles are renumbered.** Each gets 30 for 12, and should be skipped or flagged
(rule 3). The last column is a near form that is.

| Before `du code civil`, or whole | Handled |
|-|-|
| `l'article 12 ci-avant`, `sus-visé`, `lui-même`, `déjà cité` | `susmentionné` |
| `l'article 12 susmentionné,` and `l'article 12 abrogé,` | `susvisé,` |
| `l'article 12 intitulé « Taux »`, `l'article 12 – Taux –` | `(Taux)` |
| `soit à l'article 12, soit à l'article 13`, `tant à l'article 12 qu'à l'article 13` | `l'article 12 ou l'article 13` |
| `l'article 12 ou, le cas échéant, l'article 13` | the same |
| `l'article 12 de chaque convention`, `de notre code civil`, `d'une autre loi` | `de cette dernière loi` |
| `C.civ., art. 12` | `C. civ., art. 12` |

An annex goes wrong the other way, and keeps the 12 of `l'article 12 ci-avant du CDT`, `l'article 12 susmentionné,
du CDT` and `soit à l'article 12, soit à l'article 13 du CDT`.

**17. An open range or a former number is rewritten.** `l'article 12 et les articles suivants` and `art. 12 et suiv`
get 30, and so name other articles than before (rule 1). `anciennement article 12`, `anc. art. 12` and `l'ancien
« article 12 »` get 30 too. All should be flagged, as `et suivants` and `l'ancien article 12` are.

README.md's own example, `singular: règle` and `plural: règles`, loses those flags altogether, and no role of a
wording file brings them back: `la règle 12 et suivantes` and `l'ancienne règle 12` get 30, and `les règles 10 à 15
exclue` becomes `10 à 15 et 30 exclue`.

**18. `du même code` goes stale after an everyday `code`.** `Le présent code fixe le code APE. L'article 12 du même
code…` is skipped, with no row. An annex and a commentary skip it too, after `Le code des taxes s'applique. Le code
postal est lu.`, and so with `code-barres`. No other document was named, so it should be revised or flagged.

**19. Some lists and ranges are missed.** Each keeps its numbers, and should be revised or flagged.
- `les articles Ier et 12` and `les articles Ier à 15`, even under `remove 12` (rule 2).
- `les articles n° 3, 4 et n° 12`, and `l'article n° 3 et n° 12`.
- `art. 10..15`, and `art. 10 − 15` with a minus sign, under `remove 12`. `art. 10-15` is flagged.

### More gaps that could hurt, for the owner to decide
These follow from rules that README.md or NOTES.md gives. I saw each, and none gives a warning.
- **A quoted heading that fits a gap in the numbers becomes an article.** Say article 1 quotes an indented `Art. 6. –
  On ne peut déroger.` of the civil code, and the next article is 10. `renumber 1..10 to 2` makes it `Art. 7`, and
  `move 1 to 11` leaves the quotation and the rest of article 1 behind. A heading inside `<!-- -->` counts too.
- **More is deleted with the article above:** `Article 2 du taux réduit`, `Article additionnel`, `Annexe technique`,
  `Chapitre II, Taux`, and a heading after a page break with no line break before it.
- **A link keeps its old target.** `[l'article 12](#article-12)` becomes `[l'article 13](#article-12)` under
  `renumber 9..20 to 10`, and so leads to the old article 11.
- **The rulebook's name has to be spelled just as it's listed,** or its article is skipped as another document's:
  `loi n°2020-17` for `loi n° 2020-17`, or `CODE DES IMPOTS` for `code des impôts`. A comma cuts a name in two, so
  `own: loi relative aux droits, taxes et redevances` renumbers `la loi relative aux droits des malades`.
- **An everyday noun hides our article:** `dispensé par l'article 12 du règlement de la taxe` is skipped. So is
  `l'article 12 du code` in a commentary.
- **Usual citations aren't in the French wording,** and are renumbered: `D. n° 2020-1721, art. 12`, `Ord. n° 2020-17,
  art. 12`, `C. trav., art. 12` and `art. 12 Const.`.
