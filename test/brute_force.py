"""Decides whether a plot is possible by trying every family tree that the rules screen allows.

This shares neither code nor method with the game, which reasons from the lines. A "shape" says which
faces are one person, and who everyone's parents are. A set of shapes is an integer with a bit for
each, so that one & or | tries them all at once.
"""
import re
from collections import defaultdict
from functools import cache, reduce
from itertools import product
from operator import and_, or_

WOMEN, MEN = ["Blair", "Celeste", "Delphine"], ["Rex", "Thorne", "Victor"]
FACES = WOMEN + MEN
PAIRS = list(product(FACES, FACES))


def parse(line):
    """Returns a printed line's wording, and its first and last faces."""
    names = "|".join(FACES)
    faces = re.findall(names, line)
    wording = re.sub(names, "_", line)
    wording = re.sub("sister|brother", "sibling", re.sub("mother|father", "parent", wording))
    return wording.replace("uncle", "aunt"), faces[0], faces[-1]


def bloodline(person, parents):
    return set() if person == "-" else {person}.union(*(bloodline(x, parents) for x in parents[person]))


def births(family, women, men):
    """Yields the family with one more member, whose parents are in it already or else unknown."""
    parents = dict(family)
    mothers, fathers = ({"-"} | set(sex) & set(parents) for sex in (women, men))
    for mother, father in product(mothers, fathers):
        if not bloodline(mother, parents) & bloodline(father, parents):
            for baby in set(women + men) - set(parents):
                yield family | {(baby, mother + father)}


def shapes():
    """Yields the initials of the person behind each face, then their mothers', then their fathers'."""
    for women in ["BCD", "BBD", "BCB", "BCC", "BBB"]:
        for men in ["RTV", "RRV", "RTR", "RTT", "RRR"]:
            families = {frozenset()}
            for _ in set(women + men):
                families = {larger for family in families for larger in births(family, women, men)}
            for parents in map(dict, families):
                couples = "".join(parents[person] for person in women + men)
                yield women + men + couples[0::2] + couples[1::2]


def weddings(faces):
    """Yields every way to pair off some of the faces."""
    if not faces:
        yield ()
        return
    first, *rest = faces
    yield from weddings(rest)
    for spouse in rest:
        for others in weddings([face for face in rest if face != spouse]):
            yield ((first, spouse), (spouse, first), *others)


def where(tests):
    return int("".join(["1" if passed else "0" for passed in tests]), 2)


def for_some_face(test):
    return reduce(or_, map(test, FACES))


SHAPES = list(shapes())
EVERY = (1 << len(SHAPES)) - 1
same, parent = {}, {}
for (i, a), (j, b) in product(enumerate(FACES), repeat=2):
    same[a, b] = where(shape[i] == shape[j] for shape in SHAPES)
    parent[a, b] = where(shape[i] in (shape[6 + j], shape[12 + j]) for shape in SHAPES)

# Whether a is b, or an ancestor of b.
elder = {pair: same[pair] | parent[pair] for pair in PAIRS}
for middle, (a, b) in product(FACES, PAIRS):
    elder[a, b] |= elder[a, middle] & elder[middle, b]
related = {(a, b): for_some_face(lambda x: elder[x, a] & elder[x, b]) for a, b in PAIRS}
sibling = {(a, b): ~same[a, b] & for_some_face(lambda x: parent[x, a] & parent[x, b]) for a, b in PAIRS}
grandparent = {(a, b): for_some_face(lambda x: parent[a, x] & parent[x, b]) for a, b in PAIRS}


@cache
def allowing(wedding):
    """The shapes in which these couples aren't blood relatives, and nobody marries twice."""
    allowed = EVERY
    for (a, spouse), (b, _) in product(wedding, wedding):
        allowed &= ~(related[a, spouse] if a == b else same[a, b])
    return allowed


@cache
def satisfying(wording, a, b):
    """The shapes that fit what a line says of blood and identity."""
    return {
        "_ is _'s parent": parent[a, b],
        "_ is not _'s parent": ~parent[a, b],
        "_ is _'s stepparent": ~parent[a, b],
        "_ is _'s grandparent": grandparent[a, b],
        "_ is not _'s grandparent": ~grandparent[a, b],
        "_ is _'s sibling": sibling[a, b],
        "_ is not _'s sibling": ~sibling[a, b],
        "_ is an only child": ~for_some_face(lambda x: sibling[a, x]),
        "_ is _'s twin": sibling[a, b] & ~for_some_face(lambda x: parent[x, a] ^ parent[x, b]),
        "_ is _'s half-sibling": sibling[a, b] & for_some_face(lambda x: parent[x, a] ^ parent[x, b]),
        "_ is _'s aunt": for_some_face(lambda x: sibling[a, x] & parent[x, b]),
        "_ is _'s cousin": reduce(or_, (parent[x, a] & parent[y, b] & sibling[x, y] for x, y in PAIRS)),
        "_ is related to _": related[a, b],
        "_ is not related to _": ~related[a, b],
        "_ is really _": same[a, b],
        "_ was seen with _": ~same[a, b],
        "_ is back from the dead": for_some_face(lambda x: same[a, x] if x != a else 0),
    }.get(wording, EVERY)


@cache
def marrying(wedding, wording, a, b):
    """The shapes in which these couples fit what a line says of marriage."""
    if wording == "_ is married to _":
        return reduce(or_, (same[a, x] & same[y, b] for x, y in wedding), 0)
    if wording == "_ is not married to _":
        return ~marrying(wedding, "_ is married to _", a, b)
    if wording == "_ is single":
        return ~reduce(or_, (same[a, x] for x, _ in wedding), 0)
    if wording == "_ is _'s parent-in-law":
        return reduce(or_, (parent[a, x] & same[y, b] for x, y in wedding), 0)
    if wording == "_ is _'s sibling-in-law":
        return reduce(or_, (same[a, x] & sibling[y, b] | same[b, x] & sibling[y, a] for x, y in wedding), 0)
    if wording == "_ is _'s stepparent":
        return reduce(or_, (same[a, x] & parent[y, b] for x, y in wedding), 0)
    return EVERY


def with_ages(candidates, lines):
    """Keeps the shapes in which nobody is forced to be older than they can be."""
    oldest = dict.fromkeys(FACES, 99)
    forced = defaultdict(int, {(face, 18): candidates for face in FACES})
    no_younger, older = dict(same), defaultdict(int)
    for wording, a, b in lines:
        if stated := re.fullmatch(r"_ is (\d+)", wording):
            forced[a, int(stated[1])] = candidates
            oldest[a] = min(oldest[a], int(stated[1]))
        elif wording == "_ is _'s twin":
            no_younger[a, b] = no_younger[b, a] = EVERY
        elif wording == "_ is older than _":
            older[a, b] = EVERY
    for middle, (a, b) in product(FACES, PAIRS):
        no_younger[a, b] |= no_younger[a, middle] & no_younger[middle, b]

    for age in range(18, 100 + 18):
        for face in FACES:
            reached = for_some_face(lambda x: no_younger[face, x] & forced[x, age]) & candidates
            if reached and age > oldest[face]:
                candidates ^= reached
            elif reached:
                for other in FACES:
                    forced[other, age + 1] |= reached & older[other, face]
                    forced[other, age + 18] |= reached & parent[other, face]
    return candidates


def is_possible(plot):
    lines = [parse(line) for line in plot]
    left = with_ages(reduce(and_, (satisfying(*line) for line in lines), EVERY), lines)
    return left != 0 and any(
        reduce(and_, (marrying(wedding, *line) for line in lines), left & allowing(wedding))
        for wedding in weddings(FACES)
    )
