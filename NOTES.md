# Notes

## Open questions
SPEC.md is a short brief. These readings of it shape the game, and the owner may want others.

- **May a family tree have people from outside the cast?** We say no. A parent that two siblings
  share, or the link between a grandparent and a grandchild, has to be one of the six faces. A
  person's mother or father may still be left out of the tree.
- **Who loses if the plot broke before the last line?** Whoever wrote the last line. A challenge is
  about the whole plot, so a writer who adds to a broken plot takes it over.
- **What makes a family tree possible?** The brief gives two laws. We add one mother, one father and
  one spouse at most, ages from 18 to 99, parents at least 18 years older than their children, no
  marriage or child between blood relatives, and that a new face is of the same sex as the old one.
- **Must a revelation add anything?** We say no. So a writer can stall at no risk with lines such as
  "Rex was seen with Blair", which is true of any man and woman, and wait for the other to bluff.
- **Does Ctrl-C count as quitting, for rule 6?** We say no. It ends the game at once, with no verdict.

## Rules that must always hold
1. My challenge fails only when a printed family tree satisfies every revelation.
2. A challenge succeeds only when no family tree satisfies the lines that are printed as clashing,
   and all of those lines were really said.
3. Nobody is ever their own ancestor.
4. Two faces seen together are never one person.
5. The computer never challenges a plot that it has found consistent.
6. Every episode that has a line ends with a tree or the clashing lines, even if I quit.
7. The game never takes my line to mean something else, and a line that it refuses doesn't cost me my
   turn.

## Other rules
- The computer opens the first episode, and then the writers take turns to open.
- A line can't be said twice in an episode, even turned round. One that's impossible by itself is
  allowed.
- A line is refused if it names one face twice, gives an age outside 18 to 99, or calls a man a mother
  or the like.
- A line may end with . or !, but is refused if it starts with one, as in "!v father b".
- "Rex is not Victor" is taken as "Rex was seen with Victor", which means the same. Parenthood and
  being related are the only other things that can be denied.
- Any two faces may marry, whatever their sex. There's no divorce, and every line is true at once.
- Until the computer has no honest line left, it never plants a clash whose argument needs cases
  within cases.
- When its check runs out of effort, the computer may challenge on a hunch, more often in a long plot.
- If the computer finds out that it was fooled after it let a line pass, it writes on as if nothing
  were wrong, and challenges at its next turn.
- The clash that's printed ends with the line where the plot first broke. Its explanation sums up
  cases within cases in one sentence.
- Where the plot leaves an age open, the tree stays near to a fixed age for that face.
- Quitting, or the end of input, ends the season with no winner and exit code 0.
- Input that can't be read ends it in the same way, but with a message and exit code 1.
