# Notes

## Open questions
SPEC.md is a short brief. These readings of it shape the game, and the owner may want others.

- **May a family tree have people from outside the cast?** We say no. A parent that two siblings
  share, or the link between a grandparent and a grandchild, has to be one of the six faces. A
  person's mother or father may still be left out of the tree.
- **Who loses if the plot broke before the last line?** Whoever wrote the last line. A challenge is
  about the whole plot, so a writer who adds to a broken plot takes it over.
- **What makes a family tree possible?** The brief gives two laws. We add one mother, one father and
  one spouse at most, ages from 18 to 99, parents at least 18 years older than their children, no
  marriage or child between blood relatives, and that a new face is of the same sex as the old one.

## Rules that must always hold
1. My challenge fails only when a printed family tree satisfies every revelation.
2. A challenge succeeds only when no family tree satisfies the lines that are printed as clashing,
   and all of those lines were really said.
3. Nobody is ever their own ancestor.
4. Two faces seen together are never one person.
5. The computer never challenges a plot that it has found consistent.
6. Every episode ends with a tree or the clashing lines.
7. The game never takes my line to mean something else, and a line that it refuses doesn't cost me my
   turn.
