# Notes

## Rules that must always hold
1. A challenge fails only when a printed family tree satisfies every revelation.
2. A challenge succeeds only when clashing lines are printed. No family tree satisfies them, all of them
   were really said, and none could be left out.
3. Every challenge is settled, and every episode that has a line ends with a tree or the clashing
   lines, even if the player quits. Ctrl-C isn't quitting: it ends the game at once, with no verdict.
4. Nobody is ever their own ancestor.
5. Two faces seen together are never one person.
6. In any family tree, exactly one of a line and its denial is true, so a plot that has both is
   always impossible.
7. The computer never challenges a plot that it has found consistent.
8. The game never takes the player's line to mean something else, and a line that it refuses doesn't
   cost a turn.
9. Each of the six faces is either in a printed tree or in its offstage line, and never in both. The
   tree has every face that a line of the episode names, and no unnamed face, or group of them, that
   it would fit without.
10. Every line of a printed clash is used by a step of its explanation, or is cited there by number.

## Other rules
These are the ones that neither SPEC.md nor README.md gives.

### A season
- The computer opens the first episode, and then the writers take turns to open.
- Quitting, or the end of input, ends the season with no winner and exit code 0. Input that can't be read
  ends it in the same way, but with a message and exit code 1.

### Which lines are taken
- A line needn't add anything, so a writer may stall with "Rex was seen with Blair". One that's impossible
  by itself is allowed too.
- A line turned round is a rerun, unless it then says something else, as parent, grandparent, their
  denials, stepparent, parent-in-law, aunt and older do.
- A line is refused if it names one face twice, gives an age outside 18 to 99, or calls a man a mother
  or the like.
- A line may end with . or !, but is refused if it starts with one, as in "!v father b".
- Denying "single", "only child" or a kinship that has no denial is refused with a list of what can be
  denied.

### What lines mean
- "Rex is not Victor" is taken as "Rex was seen with Victor", which means the same. So is "Rex and
  Victor are not the same person", or "one person".
- An aunt or uncle is a sibling of a parent, and never one by marriage. A niece or nephew is shown
  turned round, as a son is.
- Siblings are half-siblings if either has a parent in the tree who isn't the other's. Half-siblings
  count as siblings, also for aunts, cousins and in-laws.
- One person's two faces are related, and aren't siblings. An only child needn't have a parent.

### The computer
- It writes about parenthood and identity most of all.
- Until it has no honest line left, it never plants a clash whose argument needs cases within cases. So
  the Showrunner may see through every such plant.
- When its check runs out of effort, it may challenge on a hunch, more often in a long plot. The Intern
  seldom does.
- If it finds out that it was fooled after it let a line pass, it writes on as if nothing were wrong, and
  challenges at its next turn.

### A printed tree
- Where the plot leaves an age open, the tree stays near to a fixed age for that face.
- Faces go offstage from the tree that was found, and no other family is sought. A denial names its
  faces, so they stay, and a refused line names nobody. If two groups of the same size could go, the one
  whose offstage line comes first alphabetically does. That line comes directly under the tree, unindented
  and in alphabetical order, and there's none after a plot hole.

### A plot hole
- No case of an explanation gives a step twice. A limit that a kinship puts on an age comes with its
  reason.
- A sentence that sums up cases also cites the lines behind the earlier steps that it builds on. It
  doesn't cite a line just for having led to the supposition above it.
- A step that ends "so they can't be one person" counts as using the line that says they are.
