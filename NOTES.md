# Notes

## Rules that must always hold
1. A challenge fails only when a printed family tree satisfies every revelation.
2. A challenge succeeds only when clashing lines are printed. No family tree satisfies them, all of them
   were really said, and none could be left out.
3. Every challenge is settled, and every episode that has a line ends with a tree or the clashing
   lines, even if the player quits. Ctrl-C isn't quitting: it ends the game at once, with no verdict.
4. Nobody is ever their own ancestor.
5. Two faces seen together are never one person.
6. In any family tree, exactly one of a line and its denial is true, so a plot that has both is
   always impossible.
7. The computer never challenges a plot that it has found consistent.
8. The game never takes the player's line to mean something else, and a line that it refuses doesn't
   cost a turn.
9. Each of the six faces is either in a printed tree or in its offstage line, and never in both. The
   tree has every face that a line of the episode names, and no unnamed face, or group of them, that
   it would fit without.
10. Every line of a printed clash is used by a step of its explanation, or is cited there by number.

## Other rules
- There are no outsiders. Any third party that a line needs is one of the six faces. A person's mother
  or father may still be left out of the tree.
- A challenge is about the whole plot, so whoever adds to a broken plot takes the blame.
- Beside the brief's two laws, everyone has one mother, one father and one spouse at most, is 18 to 99,
  and is at least 18 years older than their children. Blood relatives never marry or have a child
  together, and a new face is of the same sex as the old one.
- A line needn't add anything, so a writer may stall with "Rex was seen with Blair".
- The computer opens the first episode, and then the writers take turns to open.
- A line can't be said twice in an episode, even turned round. One that's impossible by itself is
  allowed. Parent, grandparent, their denials, stepparent, parent-in-law, aunt and older say something
  else when they're turned round, so that's no rerun.
- A line is refused if it names one face twice, gives an age outside 18 to 99, or calls a man a mother
  or the like.
- A line may end with . or !, but is refused if it starts with one, as in "!v father b".
- "Rex is not Victor" is taken as "Rex was seen with Victor", which means the same. So is "Rex and
  Victor are not the same person", or "one person". Being a parent, a grandparent, a sibling, married
  or related are the only other things that can be denied. Denying any other kinship, or "single" or
  "only child", is refused with a list of these.
- An aunt or uncle is a sibling of a parent, and never one by marriage. A niece or nephew is shown
  turned round, as a son is. Half-siblings count as siblings, also for aunts, cousins and in-laws.
- Siblings are half-siblings if either has a parent in the tree who isn't the other's.
- One person's two faces are related, and aren't siblings. An only child needn't have a parent.
- The computer writes every kind of line, both honestly and as a plant, but parenthood and identity
  most of all.
- No reply or verdict takes over a second.
- Any two faces may marry, whatever their sex. There's no divorce, and every line is true at once.
- Until the computer has no honest line left, it never plants a clash whose argument needs cases
  within cases.
- When its check runs out of effort, the computer may challenge on a hunch, more often in a long plot.
  The Intern seldom does.
- If the computer finds out that it was fooled after it let a line pass, it writes on as if nothing
  were wrong, and challenges at its next turn.
- The clash that's printed ends with the line where the plot first broke.
- No case of an explanation gives a step twice. A limit that a kinship puts on an age comes with
  its reason.
- A sentence that sums up cases also cites the lines behind the earlier steps that it builds on. It
  doesn't cite a line just for having led to the supposition above it.
- From the tree that was found, as many unnamed faces are left out as can go together with every line
  still true. In a tie, the offstage line that comes first alphabetically wins. Those who remain keep
  their ages and their ties to each other, and no other family is sought.
- A denial names its faces, and a refused line names nobody.
- The offstage line comes directly under the tree, unindented and in alphabetical order. There's none
  if nobody was left out, or after a plot hole.
- Where the plot leaves an age open, the tree stays near to a fixed age for that face.
- Quitting, or the end of input, ends the season with no winner and exit code 0.
- Input that can't be read ends it in the same way, but with a message and exit code 1.
