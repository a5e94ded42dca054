#!/usr/bin/env python3
"""Writes book.txt and moves.txt, a whole tax code and its revision, to time the program on.

The argument, if any, is the number of articles. The usual 400,000 make about 300 MB.
"""
import random, sys

COUNT = int(sys.argv[1]) if len(sys.argv) > 1 else 400_000
SUFFIXES = ["", " bis", " ter", " quater"]
SUBJECTS = ["Le contribuable", "L'administration", "La société mère", "L’établissement payeur",
            "Toute personne assujettie", "Le redevable", "Chaque associé", "À défaut, le cédant"]
VERBS = ["déclare", "acquitte", "peut déduire", "conserve", "arrête", "répartit", "doit justifier"]
OBJECTS = ["les bénéfices réalisés à l'étranger", "la taxe afférente aux opérations exonérées",
           "le prix de cession des œuvres d'art", "une majoration de 10 %", "les arrérages échus",
           "la part des intérêts qui excède 1 500 €", "les sommes versées aux artisans"]
ENDINGS = ["dans les 30 jours", "au titre de l'année précédente", "à compter du 1er janvier",
           "selon des modalités fixées par décret", "sous réserve d'un agrément préalable", "sans délai"]
LEADS = ["dans les conditions prévues", "selon les règles fixées", "dans les cas mentionnés"]
SEQUELS = ["", "", "", ", le cas échéant", " pour la même période", " lorsque l'option est exercée",
           " et sur demande", " du présent code"]
PARTS = [", alinéa 2,", ", sous a),", ", paragraphe 1, sous b),", ", deuxième alinéa,"]
DOCUMENTS = ["du code civil", "du code de commerce", "de la loi n° 2019-1479 du 28 décembre 2019",
             "du livre des procédures fiscales", "de la directive 2006/112/CE", "du décret précité"]
HISTORY = ["Modifié par LOI n°2020-1721 du 29 décembre 2020", "Création Décret n°2014-549 du 26 mai 2014",
           "Modifié par Ordonnance n°2010-420 du 27 avril 2010"]
random.seed(1)
pick = random.choice


def spell(label):
    return ("1er" if label[0] == 1 else str(label[0])) + SUFFIXES[label[1]]


def any_labels(at):
    """Returns a single number, a list or a range, and whether it names several articles."""
    first = random.randrange(COUNT) if random.random() < 0.5 else at + random.randrange(-50, 50)
    first = min(max(first, 0), COUNT - 40)
    a, b, c = (spell(old[first + step]) for step in (0, random.randrange(1, 12), random.randrange(12, 40)))
    text = pick([a] * 6 + [f"{a} et {b}", f"{a}, {b} et {c}", f"{a} à {b}", f"{a} à {b} et {c}"])
    return text, text != a


def any_reference(at):
    is_foreign = random.random() < 0.25
    labels, is_plural = any_labels(random.randrange(2000) if is_foreign else at)
    space = pick([" ", " ", "\u00a0"])
    labels = space + labels.replace(" ", space).replace("," + space, ", ")
    if not is_foreign and random.random() < 0.1:
        return f"(art.{labels})"
    keyword = "aux articles" if is_plural else pick(["à l'article", "à l’article"])
    part = pick(PARTS) if random.random() < 0.15 else ""
    sequel = " " + pick(DOCUMENTS) if is_foreign else pick(SEQUELS)
    return f"{pick(LEADS)} {keyword}{labels}{part if sequel[:1] == ' ' else part[:-1]}{sequel}"


def any_article(at):
    count = pick([3, 3, 4, 4, 5, 5, 6, 7, 9]) if random.random() < 0.96 else random.randrange(12, 36)
    text = f"Article {spell(old[at])}\n"
    for index in range(count):
        ending = any_reference(at) if random.random() < 0.68 else pick(ENDINGS)
        text += f"{pick(SUBJECTS)} {pick(VERBS)} {pick(OBJECTS)} {ending}."
        text += "\n" if index == count - 1 or random.random() < 0.4 else " "
    if random.random() < 1 / 3:
        text += f"{pick(HISTORY)} - art. {random.randrange(1, 200)}{pick(['', ' (V)'])}\n"
    return text + "\n"


old = [(1, 0)]
while len(old) < COUNT:
    number, rank = old[-1]
    old.append((number, rank + 1) if rank < 2 and random.random() < 0.1 else (number + 1, 0))

with open("book.txt", "w", encoding="utf-8") as book:
    for at in range(COUNT):
        if at % 80 == 0:
            book.write(f"Chapitre {at // 80 + 1} : Dispositions générales\n\n")
        book.write(any_article(at))

# One article in a hundred is removed, one is moved and one inserted, and the second half shifts.
SHIFT = 10
middle = next(at for at in range(COUNT // 2, COUNT) if old[at][1] == 0)
touched = random.sample(range(COUNT), COUNT // 50)
free = iter(random.sample(range(1, old[-1][0]), len(touched)))
moves = [f"remove {spell(old[at])}" for at in touched[::2]]
moves += [f"move {spell(old[at])} to {next(free)} quater" for at in touched[1::2]]
moves += [f"insert {next(free)} quater" for _ in touched[::2]]
first = middle
for end in sorted(at for at in touched if at >= middle) + [COUNT]:
    if first < end:
        number, rank = old[first]
        moves.append(f"renumber {spell(old[first])}..{spell(old[end - 1])} to {spell((number + SHIFT, rank))}")
    first = end + 1
random.shuffle(moves)
with open("moves.txt", "w", encoding="utf-8") as file:
    file.write("\n".join(moves) + "\n")
