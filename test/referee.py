#!/usr/bin/env python3
"""Plays seasons against the built program, and referees them from what it prints.

The laws are written here from the rules screen, and share no code with the game. Each printed
tree has to obey them and satisfy every line. Each clash has to be made of lines that were said,
which no tree at all fits when brute_force.py tries them all.
"""
import os
import random
import re
import subprocess

from brute_force import FACES, WOMEN, is_possible, parse

WORDINGS = [
    "{a} is {b}'s parent", "{a} is not {b}'s parent", "{a} is {b}'s grandparent",
    "{a} is {b}'s sibling", "{a} is {b}'s twin", "{a} is not related to {b}",
    "{a} is married to {b}", "{a} is {b}'s parent-in-law", "{a} is {b}'s stepparent",
    "{a} is older than {b}", "{a} is really {b}", "{a} was seen with {b}", "{a} is {age}",
    "{a} is back from the dead",
]
CREDIT = re.compile(r" *(\d+)\. (\w+): +(.*)\.")
BRANCH = re.compile(r"    ([│├└─ ]*)(\w[\w =]*) \((\d+|see above)\)(?:, married to (.*))?")


class Tree:
    """A person is the text of their faces, such as "Rex = Victor"."""

    def __init__(self, rows):
        self.age, self.spouse, self.parents = {}, {}, {}
        path = []
        for row in rows:
            twig, person, age, spouse = BRANCH.fullmatch(row).groups()
            path = path[: len(twig) // 3]
            self.parents.setdefault(person, set()).update(path[-1:])
            path.append(person)
            if age != "see above":
                self.age[person], self.spouse[person] = int(age), spouse
        self.who = {face: person for person in self.age for face in person.split(" = ")}

    def ancestors(self, person):
        return self.parents[person].union(*map(self.ancestors, self.parents[person]))

    def related(self, a, b):
        return bool((self.ancestors(a) | {a}) & (self.ancestors(b) | {b}))

    def check_laws(self):
        assert sorted(face for person in self.age for face in person.split(" = ")) == FACES
        for person, parents in self.parents.items():
            assert len({face in WOMEN for face in person.split(" = ")}) == 1
            assert 18 <= self.age[person] <= 99
            assert person not in self.ancestors(person)
            assert all(self.age[parent] >= self.age[person] + 18 for parent in parents)
            assert len({parent.split()[0] in WOMEN for parent in parents}) == len(parents)
            assert len(parents) < 2 or not self.related(*parents)
            if spouse := self.spouse[person]:
                assert self.spouse[spouse] == person and not self.related(person, spouse)

    def satisfies(self, line):
        wording, first, last = parse(line)
        a, b = self.who[first], self.who[last]
        parents, spouse, age = self.parents, self.spouse, self.age
        siblings = a != b and bool(parents[a] & parents[b])
        return {
            "_ is _'s parent": a in parents[b],
            "_ is not _'s parent": a not in parents[b],
            "_ is _'s grandparent": any(a in parents[link] for link in parents[b]),
            "_ is _'s sibling": siblings,
            "_ is _'s twin": siblings and parents[a] == parents[b] and age[a] == age[b],
            "_ is not related to _": not self.related(a, b),
            "_ is married to _": spouse[a] == b,
            "_ is _'s parent-in-law": a in parents.get(spouse[b], ()),
            "_ is _'s stepparent": spouse[a] in parents[b] and a not in parents[b],
            "_ is older than _": age[a] > age[b],
            "_ is really _": a == b,
            "_ was seen with _": a != b,
            f"_ is {age[a]}": True,
            "_ is back from the dead": " = " in a,
        }.get(wording, False)


def sentences(rows):
    return [CREDIT.fullmatch(row)[3] for row in rows]


def check_clash(clash, lines):
    assert clash and clash == [line for line in lines if line in clash]
    assert not is_possible(sentences(clash)), "some tree fits the clash"
    for spare in clash:
        assert is_possible(sentences(row for row in clash if row != spare)), f"spare: {spare}"
    assert is_possible(sentences(lines[: lines.index(clash[-1])])), "the plot broke earlier"


def referee(episode):
    """Checks one finished episode, and returns how it ended."""
    said, ending = episode.split('"Show me how that makes sense!"\n')
    lines = [row for row in said.splitlines() if CREDIT.fullmatch(row)]
    you_challenged = said.endswith("You slam the script down. ")
    assert you_challenged == (CREDIT.fullmatch(lines[-1])[2] != "You")

    heading, *rows = ending.splitlines()
    has_tree = heading.startswith("It all makes sense!")
    if has_tree:
        tree = Tree(row for row in rows if row.startswith("    "))
        tree.check_laws()
        for line in sentences(lines):
            assert tree.satisfies(line), line
        assert is_possible(sentences(lines)), "brute_force.py missed this tree"
    else:
        check_clash(rows[: rows.index("Here's why:")], lines)

    assert ("You take the episode" in ending) == (you_challenged != has_tree)
    return you_challenged, has_tree


def random_move(rng):
    a, b = rng.sample(FACES, 2)
    return "!" if rng.random() < 0.2 else rng.choice(WORDINGS).format(a=a, b=b, age=rng.randint(18, 99))


endings = set()
for seed in range(150):
    rng = random.Random(seed)
    rival = ["intern", "veteran", "showrunner"][seed % 3]
    output = subprocess.run(
        [os.environ["PROGRAM"], "--rival", rival, "--seed", str(seed)],
        input="".join(random_move(rng) + "\n" for _ in range(300)),
        stdout=subprocess.PIPE, encoding="utf-8", check=True, timeout=60,
    ).stdout
    for episode in output.split("=== Episode")[1:]:
        try:
            endings.add(referee(episode))
        except AssertionError:
            print(f"seed {seed}, episode{episode}")
            raise

# Each writer has both won and lost a challenge.
assert len(endings) == 4, endings
