#!/usr/bin/env python3
"""Runs the built program on large inputs. There are five checks, each in a function of its own:

1. check_rulebook: every reference of a large rulebook keeps its meaning, by both scans.
2. check_texts: the same references come out alike in a commentary and in an annex.
3. check_lettered: a long run of citations such as "article L. 169" is read in good time.
4. check_ranges: --ranges shortens a list of every article.
5. check_underlines: underlined titles are told apart, wherever the pieces are cut.

The argument, if any, is the number of articles.
"""
import bisect, filecmp, os, random, re, subprocess, sys, time

COUNT = int(sys.argv[1]) if len(sys.argv) > 1 else 50_000
SUFFIXES = ["", " bis", " ter"]
PROSE = ("Le contribuable qui, à partir de la date arrêtée par l'administration, cède une partie de "
         "ses biens en déclare le prix dans les 30 jours, sous peine d'une majoration de 10 %. ")
FOREIGN = "Sont réservés les articles 12 à 15 du code civil."
SCANS = {"masks": [], "plain": ["--plain"]}
random.seed(1)


def read(path):
    with open(path, encoding="utf-8") as file:
        return file.read()


def write(path, text):
    with open(path, "w", encoding="utf-8") as file:
        file.write(text)


def run(*arguments, exit_code, table=os.devnull, timeout=None):
    """Runs the program, saves what it prints as `table`, and returns how many seconds it took."""
    start = time.monotonic()
    with open(table, "w") as file:
        result = subprocess.run([os.environ["PROGRAM"], *arguments], stdout=file, timeout=timeout)
    assert result.returncode == exit_code, f"{arguments} exited with {result.returncode}"
    return time.monotonic() - start


def spell(label):
    return ("1er" if label[0] == 1 else str(label[0])) + SUFFIXES[label[1]]


def parse(text):
    number, _, suffix = text.replace("1er", "1").partition(" ")
    return int(number), SUFFIXES.index(" " + suffix if suffix else "")


def any_labels():
    return sorted([(n, 0) for n in range(1, COUNT - COUNT // 10 + 1)]
                  + [(n, 1) for n in random.sample(range(1, COUNT - COUNT // 10), COUNT // 10)])


def any_reference(old):
    first = random.randrange(COUNT - 200)
    one, near, far = (spell(old[first + step]) for step in (0, random.randrange(1, 9), 199))
    return random.choice([f"l'article {one}", f"l’article\u00a0{one}", f"les articles {one} à {near}",
                          f"les articles {one} à {near} et {far}", f"les art.\u202f{one} à {far}"])


def any_rulebook(old):
    return "".join(
        f"Article {spell(label)}\nNom {at}\n"
        + "".join(f"{PROSE}Voir {any_reference(old)} ;\n" for _ in range(3)) + FOREIGN + "\n\n"
        for at, label in enumerate(old))


def any_moves(old):
    """Returns the moves, and the names of the articles that they remove.

    The first half has scattered changes. In the second, every article gets a new number.
    """
    middle = bisect.bisect_left(old, (old[COUNT // 2][0], 0))
    moves = [f"renumber {spell(old[middle])}..{spell(old[-1])} to {old[middle][0] + 7}"]
    touched = random.sample(range(middle), COUNT // 50)
    free = iter(random.sample(range(1, old[middle][0]), len(touched) * 2))
    removed = {f"Nom {at}" for at in touched[::2]}
    moves += [f"remove {spell(old[at])}" for at in touched[::2]]
    moves += [f"move {spell(old[at])} to {next(free)} ter" for at in touched[1::2]]
    moves += [f"insert {next(free)} ter" for _ in touched]
    return "\n".join(moves), removed


def meanings(text):
    """Gives each article's name the names that its references mean, by a regular expression."""
    blocks = re.split(r"^Article (.*)\n", text, flags=re.M)
    labels, bodies = [parse(label) for label in blocks[1::2]], blocks[2::2]
    assert all(a < b for a, b in zip(labels, labels[1:])), "the headings are out of order"
    names = [body.partition("\n")[0] for body in bodies]
    place = {label: at for at, label in enumerate(labels)}
    for name, body in zip(names, bodies):
        if not name:
            continue
        assert body.count(PROSE) == 3 and FOREIGN in body, f"{name} lost some wording"
        found = []
        for items in re.findall(r"Voir [^\d\[]*(.*) ;", body.replace("\u00a0", " ").replace("\u202f", " ")):
            meant = []
            for item in re.split(", | et ", items):
                if not item.startswith("["):
                    ends = item.split(" à ")
                    meant += names[place[parse(ends[0])]:place[parse(ends[-1])] + 1]
            found.append((sorted(meant), "[" in items))
        yield name, found


def check_rulebook(old):
    """Leaves book.txt and moves.txt. Returns the revised text, and how many references it flags."""
    book = any_rulebook(old)
    moves, removed = any_moves(old)
    write("book.txt", book)
    write("moves.txt", moves)
    for scan, options in SCANS.items():
        seconds = run("book.txt", "moves.txt", f"{scan}.txt", *options, exit_code=1, table=f"{scan}.tsv")
        print(f"{scan}: {os.path.getsize('book.txt') / 1e6:.0f} MB in {seconds:.2f} s")

    assert filecmp.cmp("masks.txt", "plain.txt", shallow=False)
    assert filecmp.cmp("masks.tsv", "plain.tsv", shallow=False)

    revised = read("masks.txt")
    after = dict(meanings(revised))
    assert len(after) == COUNT - len(removed)
    flags = 0
    for name, references in meanings(book):
        if name not in removed:
            expected = [([one for one in meant if one not in removed], not removed.isdisjoint(meant))
                        for meant, _ in references]
            assert len(expected) == 3 and after[name] == expected, f"{name} has changed its meaning"
            flags += sum(is_struck for _, is_struck in expected)

    assert read("masks.tsv").count("\tflagged\t") == flags > 0
    return revised, flags


def cited(text):
    """Gives each article's name the lines in which it cites the rulebook."""
    return dict(re.findall(r"^(Nom \d+)\n((?:.* ;\n)+)", text, flags=re.M))


def citing(lines_by_name, labels_by_name):
    """Returns a commentary, and an annex whose headings have these labels."""
    kept = [(label, lines_by_name[name]) for name, label in labels_by_name.items()]
    commentary = "".join(lines.replace(" ;", " du même code ;") for _, lines in kept)
    annex = "".join(f"Article {spell(label)}\nVoir l'article {spell(label)}.\n"
                    + lines.replace(" ;", " du code des taxes ;") + FOREIGN + "\n"
                    for label, lines in reversed(kept))
    return {"commentary.txt": "Sur le code des taxes.\n" + commentary, "annex.txt": annex}


def check_texts(old, revised, flags):
    """Each line that cites the rulebook has to come out as it did in check_rulebook.

    With no blank lines, every "du même code" goes back to the name in the first line, however many
    pieces lie between.
    """
    new_lines = cited(revised)
    kept = {f"Nom {at}": label for at, label in enumerate(old) if f"Nom {at}" in new_lines}
    assert len(kept) == revised.count("\nNom ")
    for name, text in citing(cited(read("book.txt")), kept).items():
        write(name, text)
    write("words.txt", "own: code des taxes\n")

    expected = citing(new_lines, kept)
    for scan, options in SCANS.items():
        seconds = run("book.txt", "moves.txt", "out.txt", "--wording", "words.txt", "--annex", "annex.txt",
                      "--commentary", "commentary.txt", "--into", scan, *options, exit_code=1, table=f"{scan}.tsv")
        print(f"{scan}, with two texts: {seconds:.2f} s")
        for name, text in expected.items():
            assert read(f"{scan}/{name}") == text, f"{scan}/{name} isn't as expected"

    assert filecmp.cmp("masks.tsv", "plain.tsv", shallow=False)
    assert read("masks.tsv").count("\tflagged\t") == 3 * flags


def check_lettered():
    """With only lettered articles, no reference of ours cuts short the search for a later list."""
    text = "Article 1\n" + "Voir l'article L. 169 du LPF.\n" * 400_000 + "Voir l'art.{} L. 1 et 2 du présent code.\n"
    write("lettered.txt", text.format(""))
    run("lettered.txt", os.devnull, "out.txt", exit_code=1, timeout=30)
    assert read("out.txt") == text.format(" [à vérifier]")


def check_ranges(old):
    """With --ranges, one list of every article is cut at each "bis", unless it names those too."""
    numbers = [number for number, rank in old if rank == 0]
    with_bis = [number for number, rank in old if rank == 1]
    parts = []
    for first, last in zip([1] + [number + 1 for number in with_bis], with_bis + numbers[-1:]):
        parts += [f"{first + 1} à {last + 1}"] if last - first >= 2 else map(str, range(first + 1, last + 2))

    def listing(plain_list, whole_list, shift):
        suffixed = ", ".join(f"{number + shift} bis" for number in with_bis)
        return (f"Voir les articles {plain_list}.\nVoir les articles {whole_list}, {suffixed}.\n"
                + "".join(f"Article {spell((number + shift, rank))}\n" for number, rank in old))

    every = ", ".join(map(str, numbers))
    write("lists.txt", listing(every, every, 0))
    write("shift.txt", f"renumber 1..{numbers[-1]} to 2")
    run("lists.txt", "shift.txt", "out.txt", "--ranges", exit_code=0, timeout=30)
    assert read("out.txt") == listing(", ".join(parts), f"2 à {numbers[-1] + 1}", 1)


def check_underlines():
    """Wherever the pieces are cut, each underlined title stays, and each deeper one goes with its article."""
    titles = {n: f"Titre commun {n}\n{'=' * (3 + n % 300)}\nTexte.\n\n" for n in range(1, COUNT + 1)}
    write("underlined.txt",
          "".join(f"Article {n}\n===\n{PROSE}\n\nChamp\n-----\nTexte.\n\n{title}" for n, title in titles.items()))
    write("all.txt", f"remove 1..{COUNT}")
    run("underlined.txt", "all.txt", "out.txt", exit_code=0, timeout=30)
    assert read("out.txt") == "".join(titles.values())


def main():
    old = any_labels()
    revised, flags = check_rulebook(old)
    check_texts(old, revised, flags)
    check_lettered()
    check_ranges(old)
    check_underlines()


main()
