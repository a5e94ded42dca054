# The usual French wording. Each line has a role, a colon, and phrases with commas between them.
# A phrase matches in any case, with any spaces and with either apostrophe. The longest one wins.

# Keywords that start a reference: to one article, to several, or to either.
singular: article, article n°, article nº, article no, article numéro
plural: articles, articles n°, articles nº, articles nos, articles numéros
abbreviation: art., arts., art, art. n°, art. nº

# What leads from a reference to the document that it's in.
link: du, de la, de l', des, de son, de sa, de ses, de leur, de leurs

# Links to a document that was named earlier, which may be the rulebook itself.
back_link: de ce, de cet, de cette, de ces, dudit, de ladite, desdits, desdites
back_link: du même, de la même, des mêmes, de ce même, de cette même

# After a link, these name the rulebook itself,
own: présent, présente, présents, présentes

# and these name another document.
document: code, loi, décret, arrêté, ordonnance, directive, règlement, convention, traité
document: constitution, annexe, ann., charte, protocole, accord, statuts, circulaire, instruction
document: livre des procédures fiscales, CGI, LPF, C. civ., C. com.

# What may stand between a reference and its link, as in "article 12, alinéa 2, du code civil".
# Each names a part of an article. Those about whole articles, such as "précité" and "ci-dessus",
# are the qualifiers in wording.stet.
aside: alinéa, alinéas, al., paragraphe, paragraphes, par., para., §, §§, point, points
aside: phrase, tiret, tirets, in fine
aside: première, second, seconde, deuxième, troisième, quatrième, cinquième, sixième, septième
aside: huitième, neuvième, dixième, dernier, dernière, avant-dernier
aside: premiers alinéas, derniers alinéas, premiers paragraphes, derniers paragraphes
aside: premiers tirets, derniers tirets, premières phrases, dernières phrases

# A number before one of these is a quantity, a date or an ordinal, and not an article.
unit: %, €, euro, euros, pour cent, million, millions, milliard, milliards, fois
unit: heure, heures, jour, jours, semaine, semaines, mois, an, ans, année, années
unit: janvier, février, mars, avril, mai, juin, juillet, août, septembre, octobre, novembre, décembre
unit: °, º, e, è, ème, eme, re, ère, nd, nde

# Abbreviations whose period doesn't end a sentence, even before a capital or a line break.
ordinary: cf., liv., tit., chap., sect., civ., com., pén.
ordinary: janv., févr., avr., juill., sept., oct., nov., déc.

# A line that starts with one of these is a title and ends an article, if the line ends there or
# goes on with a numeral or a mark such as ":".
division: partie, livre, titre, sous-titre, chapitre, section, sous-section, annexe, annexes
division: première partie, deuxième partie, seconde partie, troisième partie, quatrième partie
division: cinquième partie, sixième partie, septième partie, huitième partie, neuvième partie
division: dixième partie, partie législative, partie réglementaire, article liminaire, article unique
