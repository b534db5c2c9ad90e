#!/usr/bin/env python3
"""Plays seasons against the built program, and referees them from what it prints.

The laws are written here from the rules screen, and share no code with the game. Each printed
tree has to obey them and satisfy every line, without the faces that are offstage, and have no
faces to spare. Each clash has to be made of lines that were said, which no tree at all fits when
brute_force.py tries them all.
"""
import copy
import os
import random
import re
import subprocess
import threading
from itertools import combinations, takewhile

from brute_force import FACES, WOMEN, is_possible, parse

WORDINGS = [
    "{a} is {b}'s parent", "{a} is not {b}'s parent", "{a} is {b}'s grandparent",
    "{a} is {b}'s sibling", "{a} is {b}'s twin", "{a} is not related to {b}",
    "{a} is married to {b}", "{a} is {b}'s parent-in-law", "{a} is {b}'s stepparent",
    "{a} is older than {b}", "{a} is really {b}", "{a} was seen with {b}", "{a} is {age}",
    "{a} is back from the dead", "{a} is not {b}'s grandparent", "{a} is not {b}'s sibling",
    "{a} is not married to {b}", "{a} is single", "{a} is an only child", "{a} is {b}'s cousin",
    "{a} is {b}'s {aunt}", "{a} is {b}'s half-sibling", "{a} is {b}'s sibling-in-law",
    "{a} is related to {b}",
]
CREDIT = re.compile(r" *(\d+)\. (\w+): +(.*)\.")
CLOSING = re.compile(r"^(.* slams? the script down\..*|You storm out.*)\n", re.M)
PROMPTS = ["Your opening line?\n", "Your line, or challenge?\n"]
BRANCH = re.compile(r"    ([│├└─ ]*)(\w[\w =]*) \((\d+|see above)\)(?:, married to (.*))?")


class Tree:
    """A person is the text of their faces, such as "Rex = Victor"."""

    def __init__(self, rows):
        self.age, self.spouse, self.parents = {}, {}, {}
        path = []
        for row in rows:
            twig, person, age, spouse = BRANCH.fullmatch(row).groups()
            path = path[: len(twig) // 3]
            self.parents.setdefault(person, set()).update(path[-1:])
            path.append(person)
            if age != "see above":
                self.age[person], self.spouse[person] = int(age), spouse
        self.who = {face: person for person in self.age for face in person.split(" = ")}

    def ancestors(self, person):
        return self.parents[person].union(*map(self.ancestors, self.parents[person]))

    def related(self, a, b):
        return bool((self.ancestors(a) | {a}) & (self.ancestors(b) | {b}))

    def siblings(self, person):
        """The person may be None, as a missing spouse is."""
        own = self.parents.get(person, set())
        return {other for other, parents in self.parents.items() if other != person and parents & own}

    def check_cast(self, below, lines):
        """The offstage line lists just the missing faces, and no line names one of those."""
        missing = [face for face in FACES if face not in self.who]
        drawn = [face for person in self.age for face in person.split(" = ")]
        assert sorted(drawn + missing) == FACES
        listed = " and ".join(", ".join(missing).rsplit(", ", 1))
        assert below == ([f"Offstage this episode: {listed}."] if missing else [])

        named = {face for face in FACES if any(face in line for line in lines)}
        assert named <= set(drawn)

    def without(self, faces):
        """Those who remain keep their ages, and their ties to each other."""
        left = {person: " = ".join(x for x in person.split(" = ") if x not in faces) for person in self.age}
        left = {old: new for old, new in left.items() if new}
        tree = copy.copy(self)
        tree.age = {new: self.age[old] for old, new in left.items()}
        tree.spouse = {new: left.get(self.spouse[old]) for old, new in left.items()}
        tree.parents = {new: {left[x] for x in self.parents[old] if x in left} for old, new in left.items()}
        tree.who = {face: left[person] for face, person in self.who.items() if face not in faces}
        return tree

    def check_nobody_is_spare(self, lines):
        """The tree needs every group of its unnamed faces. So each has a tie to someone, too."""
        unnamed = [face for face in self.who if not any(face in line for line in lines)]
        for size in range(1, len(unnamed) + 1):
            for group in combinations(unnamed, size):
                assert not all(map(self.without(group).satisfies, lines)), f"spare faces: {group}"

    def check_laws(self):
        for person, parents in self.parents.items():
            assert len({face in WOMEN for face in person.split(" = ")}) == 1
            assert 18 <= self.age[person] <= 99
            assert person not in self.ancestors(person)
            assert all(self.age[parent] >= self.age[person] + 18 for parent in parents)
            assert len({parent.split()[0] in WOMEN for parent in parents}) == len(parents)
            assert len(parents) < 2 or not self.related(*parents)
            if spouse := self.spouse[person]:
                assert self.spouse[spouse] == person and not self.related(person, spouse)

    def satisfies(self, line):
        wording, first, last = parse(line)
        a, b = self.who[first], self.who[last]
        parents, spouse, age = self.parents, self.spouse, self.age
        siblings = a in self.siblings(b)
        return {
            "_ is _'s parent": a in parents[b],
            "_ is not _'s parent": a not in parents[b],
            "_ is _'s grandparent": any(a in parents[link] for link in parents[b]),
            "_ is _'s sibling": siblings,
            "_ is _'s twin": siblings and parents[a] == parents[b] and age[a] == age[b],
            "_ is related to _": self.related(a, b),
            "_ is not related to _": not self.related(a, b),
            "_ is married to _": spouse[a] == b,
            "_ is _'s parent-in-law": a in parents.get(spouse[b], ()),
            "_ is _'s stepparent": spouse[a] in parents[b] and a not in parents[b],
            "_ is older than _": age[a] > age[b],
            "_ is really _": a == b,
            "_ was seen with _": a != b,
            f"_ is {age[a]}": True,
            "_ is back from the dead": " = " in a,
            "_ is not _'s grandparent": all(a not in parents[link] for link in parents[b]),
            "_ is not _'s sibling": not siblings,
            "_ is not married to _": spouse[a] != b,
            "_ is single": spouse[a] is None,
            "_ is an only child": not self.siblings(a),
            "_ is _'s aunt": bool(self.siblings(a) & parents[b]),
            "_ is _'s cousin": any(self.siblings(link) & parents[b] for link in parents[a]),
            "_ is _'s half-sibling": siblings and parents[a] != parents[b],
            "_ is _'s sibling-in-law": a in self.siblings(spouse[b]) or b in self.siblings(spouse[a]),
        }.get(wording, False)


def sentences(rows):
    return [CREDIT.fullmatch(row)[3] for row in rows]


def check_clash(clash, lines):
    assert clash and clash == [line for line in lines if line in clash]
    assert not is_possible(sentences(clash)), "some tree fits the clash"
    for spare in clash:
        assert is_possible(sentences(row for row in clash if row != spare)), f"spare: {spare}"
    assert is_possible(sentences(lines[: lines.index(clash[-1])])), "the plot broke earlier"


def referee(episode):
    """Checks one finished episode. Returns who ended it, whether it had a tree, and its length."""
    said, closing, ending = CLOSING.split(episode)
    lines = [row for row in said.splitlines() if CREDIT.fullmatch(row)]
    numbers, authors, _ = zip(*(CREDIT.fullmatch(line).groups() for line in lines))
    assert list(map(int, numbers)) == list(range(1, len(lines) + 1))
    assert all(first != second for first, second in zip(authors, authors[1:]))
    you_ended = closing.startswith("You")
    assert you_ended == (authors[-1] != "You")

    heading, *rows = ending.splitlines()
    has_tree = heading.startswith("It all makes sense!")
    if has_tree:
        drawn = list(takewhile(lambda row: row.startswith("    "), rows))
        below = takewhile(lambda row: row and " the episode. " not in row, rows[len(drawn) :])
        tree = Tree(drawn)
        tree.check_cast(list(below), sentences(lines))
        tree.check_laws()
        for line in sentences(lines):
            assert tree.satisfies(line), line
        tree.check_nobody_is_spare(sentences(lines))
        assert is_possible(sentences(lines)), "brute_force.py missed this tree"
    else:
        assert "Offstage" not in ending
        check_clash(rows[: rows.index("Here's why:")], lines)

    if "storm out" in closing:
        assert "the episode." not in ending
        return "quit", has_tree, len(lines)
    assert ("You take the episode" in ending) == (you_ended != has_tree)
    return "you" if you_ended else "rival", has_tree, len(lines)


def check_score(output):
    yours = theirs = 0
    for taker, shown in re.findall(r"^(You|The \w+) takes? the episode\. (.*)", output, re.M):
        assert max(yours, theirs) < 3
        yours, theirs = yours + (taker == "You"), theirs + (taker != "You")
        assert re.fullmatch(rf"You {yours}, \w+ {theirs}\.", shown)
    assert ("The show is yours." in output) == (yours == 3)
    assert ("you're written out" in output) == (theirs == 3)
    assert ("You storm out" in output) == (max(yours, theirs) < 3)


def random_line(rng):
    a, b = rng.sample(FACES, 2)
    aunt = "aunt" if a in WOMEN else "uncle"
    return rng.choice(WORDINGS).format(a=a, b=b, aunt=aunt, age=rng.randint(18, 99))


def careless(rng, plot):
    return "!" if rng.random() < 0.2 else random_line(rng)


def honest(rng, plot):
    """Keeps the plot possible, so an episode lasts until the rival plants a line or has a hunch."""
    if is_possible(plot):
        for line in (random_line(rng) for _ in range(100)):
            if is_possible(plot + [line]):
                return line
    return "!"


def bluffer(rng, plot):
    """Builds an honest plot, and then breaks it with a line that clashes with no single other."""
    if len(plot) >= 5 and is_possible(plot):
        for line in (random_line(rng) for _ in range(20)):
            if not is_possible(plot + [line]) and all(is_possible([old, line]) for old in plot):
                return line
    return honest(rng, plot)


def quitter(rng, plot):
    move = honest(rng, plot)
    return "quit" if move == "!" or len(plot) >= 7 else move


def play(player, seed):
    """Returns all that a season prints. The player sees each line before it answers."""
    rng, output, plot = random.Random(seed), "", []
    rival = ["intern", "veteran", "showrunner"][seed % 3]
    with subprocess.Popen(
        [os.environ["PROGRAM"], "--rival", rival, "--seed", str(seed)],
        stdin=subprocess.PIPE, stdout=subprocess.PIPE, encoding="utf-8",
    ) as game:
        watchdog = threading.Timer(60, game.kill)
        watchdog.daemon = True
        watchdog.start()
        for row in game.stdout:
            output += row
            if row.startswith("=== Episode"):
                plot = []
            elif (credit := CREDIT.match(row)) and int(credit[1]) > len(plot):  # A clash repeats lines.
                assert credit[2] != "You" or parse(credit[3]) == parse(move), (move, row)
                plot.append(credit[3])
            elif row in PROMPTS:
                move = player(rng, plot)
                print(move, file=game.stdin, flush=True)
    watchdog.cancel()
    assert game.returncode == 0, output
    return output


endings, lengths = set(), []
for player, seasons in [(careless, 150), (honest, 40), (bluffer, 40), (quitter, 30)]:
    for seed in range(seasons):
        output = play(player, seed)
        try:
            check_score(output)
            for episode in output.split("=== Episode")[1:]:
                ender, has_tree, length = referee(episode)
                endings.add((ender, has_tree))
                lengths.append(length)
        except AssertionError:
            print(f"{player.__name__}, seed {seed}:\n{output[output.index('=== Episode'):]}")
            raise

# Each writer has both won and lost a challenge, and a quit has led to both a tree and a clash.
assert len(endings) == 6, endings
assert sum(length >= 10 for length in lengths) >= 20, "too few episodes were long"
