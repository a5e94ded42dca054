#!/usr/bin/env python3
"""Revises a large rulebook with the built program, by both scans, and checks every reference.
The same text is then revised as a commentary and as an annex.

The argument, if any, is the number of articles.
"""
import bisect, filecmp, os, random, re, subprocess, sys, time

COUNT = int(sys.argv[1]) if len(sys.argv) > 1 else 50_000
SUFFIXES = ["", " bis", " ter"]
PROSE = ("Le contribuable qui, à partir de la date arrêtée par l'administration, cède une partie de "
         "ses biens en déclare le prix dans les 30 jours, sous peine d'une majoration de 10 %. ")
FOREIGN = "Sont réservés les articles 12 à 15 du code civil."
random.seed(1)


def spell(label):
    return ("1er" if label[0] == 1 else str(label[0])) + SUFFIXES[label[1]]


def parse(text):
    number, _, suffix = text.replace("1er", "1").partition(" ")
    return int(number), SUFFIXES.index(" " + suffix if suffix else "")


def any_reference():
    first = random.randrange(COUNT - 200)
    one, near, far = (spell(old[first + step]) for step in (0, random.randrange(1, 9), 199))
    return random.choice([f"l'article {one}", f"l’article\u00a0{one}", f"les articles {one} à {near}",
                          f"les articles {one} à {near} et {far}", f"les art.\u202f{one} à {far}"])


def meanings(text):
    """Gives each article's name the names that its references mean, by a regular expression."""
    blocks = re.split(r"^Article (.*)\n", text, flags=re.M)
    labels, bodies = [parse(label) for label in blocks[1::2]], blocks[2::2]
    assert all(a < b for a, b in zip(labels, labels[1:])), "the headings are out of order"
    names = [body.partition("\n")[0] for body in bodies]
    place = {label: at for at, label in enumerate(labels)}
    for name, body in zip(names, bodies):
        if not name:
            continue
        assert body.count(PROSE) == 3 and FOREIGN in body, f"{name} lost some wording"
        found = []
        for items in re.findall(r"Voir [^\d\[]*(.*) ;", body.replace("\u00a0", " ").replace("\u202f", " ")):
            meant = []
            for item in re.split(", | et ", items):
                if not item.startswith("["):
                    ends = item.split(" à ")
                    meant += names[place[parse(ends[0])]:place[parse(ends[-1])] + 1]
            found.append((sorted(meant), "[" in items))
        yield name, found


old = sorted([(n, 0) for n in range(1, COUNT - COUNT // 10 + 1)]
             + [(n, 1) for n in random.sample(range(1, COUNT - COUNT // 10), COUNT // 10)])
book = "".join(
    f"Article {spell(label)}\nNom {at}\n"
    + "".join(f"{PROSE}Voir {any_reference()} ;\n" for _ in range(3)) + FOREIGN + "\n\n"
    for at, label in enumerate(old))

# The first half has scattered changes. In the second, every article gets a new number.
middle = bisect.bisect_left(old, (old[COUNT // 2][0], 0))
moves = [f"renumber {spell(old[middle])}..{spell(old[-1])} to {old[middle][0] + 7}"]
touched = random.sample(range(middle), COUNT // 50)
free = iter(random.sample(range(1, old[middle][0]), len(touched) * 2))
removed = {f"Nom {at}" for at in touched[::2]}
moves += [f"remove {spell(old[at])}" for at in touched[::2]]
moves += [f"move {spell(old[at])} to {next(free)} ter" for at in touched[1::2]]
moves += [f"insert {next(free)} ter" for _ in touched]

for name, text in [("book.txt", book), ("moves.txt", "\n".join(moves))]:
    with open(name, "w", encoding="utf-8") as file:
        file.write(text)

for scan, flags in [("masks", []), ("plain", ["--plain"])]:
    start = time.monotonic()
    with open(f"{scan}.tsv", "w") as table:
        command = [os.environ["PROGRAM"], "book.txt", "moves.txt", f"{scan}.txt", *flags]
        assert subprocess.run(command, stdout=table).returncode == 1
    print(f"{scan}: {os.path.getsize('book.txt') / 1e6:.0f} MB in {time.monotonic() - start:.2f} s")

assert filecmp.cmp("masks.txt", "plain.txt", shallow=False)
assert filecmp.cmp("masks.tsv", "plain.tsv", shallow=False)

with open("masks.txt", encoding="utf-8") as file:
    after = dict(meanings(file.read()))
assert len(after) == COUNT - len(removed)
flags = 0
for name, references in meanings(book):
    if name not in removed:
        expected = [([one for one in meant if one not in removed], not removed.isdisjoint(meant))
                    for meant, _ in references]
        assert len(expected) == 3 and after[name] == expected, f"{name} has changed its meaning"
        flags += sum(is_struck for _, is_struck in expected)

with open("masks.tsv", encoding="utf-8") as file:
    assert file.read().count("\tflagged\t") == flags > 0

# Each line that cites the rulebook has to come out as it did there. With no blank lines, every
# "du même code" goes back to the name in the first line, however many pieces lie between.
def cited(text):
    return dict(re.findall(r"^(Nom \d+)\n((?:.* ;\n)+)", text, flags=re.M))


def citing(lines_by_name):
    """Returns a commentary, and an annex whose headings have the rulebook's old numbers."""
    kept = [(label, lines_by_name[f"Nom {at}"]) for at, label in enumerate(old) if f"Nom {at}" in after]
    commentary = "".join(lines.replace(" ;", " du même code ;") for _, lines in kept)
    annex = "".join(f"Article {spell(label)}\nVoir l'article {spell(label)}.\n"
                    + lines.replace(" ;", " du code des taxes ;") + FOREIGN + "\n"
                    for label, lines in reversed(kept))
    return {"commentary.txt": "Sur le code des taxes.\n" + commentary, "annex.txt": annex}


for name, text in {**citing(cited(book)), "words.txt": "own: code des taxes\n"}.items():
    with open(name, "w", encoding="utf-8") as file:
        file.write(text)

with open("masks.txt", encoding="utf-8") as file:
    expected_texts = citing(cited(file.read()))

for scan, options in [("masks", []), ("plain", ["--plain"])]:
    start = time.monotonic()
    with open(f"{scan}.tsv", "w") as table:
        command = [os.environ["PROGRAM"], "book.txt", "moves.txt", "out.txt", "--wording", "words.txt",
                   "--annex", "annex.txt", "--commentary", "commentary.txt", "--into", scan, *options]
        assert subprocess.run(command, stdout=table).returncode == 1
    print(f"{scan}, with two texts: {time.monotonic() - start:.2f} s")
    for name, text in expected_texts.items():
        with open(f"{scan}/{name}", encoding="utf-8") as file:
            assert file.read() == text, f"{scan}/{name} isn't as expected"

assert filecmp.cmp("masks.tsv", "plain.tsv", shallow=False)
with open("masks.tsv", encoding="utf-8") as file:
    assert file.read().count("\tflagged\t") == 3 * flags

# With only lettered articles, no reference of ours cuts short the search for a later list.
lettered = "Article 1\n" + "Voir l'article L. 169 du LPF.\n" * 400_000 + "Voir l'art.{} L. 1 et 2 du présent code.\n"
with open("lettered.txt", "w", encoding="utf-8") as file:
    file.write(lettered.format(""))
command = [os.environ["PROGRAM"], "lettered.txt", os.devnull, "out.txt"]
assert subprocess.run(command, stdout=subprocess.DEVNULL, timeout=30).returncode == 1
with open("out.txt", encoding="utf-8") as file:
    assert file.read() == lettered.format(" [à vérifier]")

# With --ranges, one list of every article is cut at each "bis", unless it names those too.
numbers = [number for number, rank in old if rank == 0]
with_bis = [number for number, rank in old if rank == 1]
parts = []
for first, last in zip([1] + [number + 1 for number in with_bis], with_bis + numbers[-1:]):
    parts += [f"{first + 1} à {last + 1}"] if last - first >= 2 else map(str, range(first + 1, last + 2))


def listing(plain_list, whole_list, shift):
    suffixed = ", ".join(f"{number + shift} bis" for number in with_bis)
    return (f"Voir les articles {plain_list}.\nVoir les articles {whole_list}, {suffixed}.\n"
            + "".join(f"Article {spell((number + shift, rank))}\n" for number, rank in old))


every = ", ".join(map(str, numbers))
for name, text in [("lists.txt", listing(every, every, 0)), ("shift.txt", f"renumber 1..{numbers[-1]} to 2")]:
    with open(name, "w", encoding="utf-8") as file:
        file.write(text)
command = [os.environ["PROGRAM"], "lists.txt", "shift.txt", "out.txt", "--ranges"]
assert subprocess.run(command, stdout=subprocess.DEVNULL, timeout=30).returncode == 0
with open("out.txt", encoding="utf-8") as file:
    assert file.read() == listing(", ".join(parts), f"2 à {numbers[-1] + 1}", 1)

# Wherever the pieces are cut, each underlined title stays, and each deeper one goes with its article.
def title(number):
    return f"Titre commun {number}\n{'=' * (3 + number % 300)}\nTexte.\n\n"


with open("underlined.txt", "w", encoding="utf-8") as file:
    file.writelines(f"Article {n}\n===\n{PROSE}\n\nChamp\n-----\nTexte.\n\n{title(n)}" for n in range(1, COUNT + 1))
with open("all.txt", "w", encoding="utf-8") as file:
    file.write(f"remove 1..{COUNT}")
command = [os.environ["PROGRAM"], "underlined.txt", "all.txt", "out.txt"]
assert subprocess.run(command, stdout=subprocess.DEVNULL, timeout=30).returncode == 0
with open("out.txt", encoding="utf-8") as file:
    assert file.read() == "".join(map(title, range(1, COUNT + 1)))
