# Back From the Dead Again

This is a bluffing game for the terminal. You and the computer are rival writers on a soap opera, and
you take turns adding revelations about who is whose parent, spouse or secret double. The plot gets more
tangled with each line, until one of you dares the other to show that it still makes sense. The game then
prints a family tree that fits every line, or the lines that clash.

## How to play

Build the game with `stet build`, and start it in one of these ways:

    tmp/main                     # You write against the Veteran.
    tmp/main --rival intern      # The Intern is the easiest to fool.
    tmp/main --rival showrunner  # The Showrunner is the hardest.
    tmp/main --seed 1            # The same lines always get the same replies.

On your turn, you either add a line to the plot or challenge it. If no family tree fits all that's been
said, the challenger wins the episode. If one does, the challenger loses. You may bluff with a line that
breaks the plot, because a writer who adds to a broken plot takes the blame for it. The first to win three
episodes gets the show.

The computer bluffs too, with contradictions that take three lines or more. It always notices if your line
clashes with a single earlier one. Beyond that its effort is limited, so a well-buried bluff can get past
it.

### The laws

The cast has six faces. Blair, Celeste and Delphine are women, and Rex, Thorne and Victor are men. Every
family tree has to obey these laws:

- Several faces of the same sex may be one person. Two faces that were seen together never are.
- There are no outsiders. If a line needs a third party, such as the parent that two siblings share, it's
  one of the six.
- Everyone has at most one mother, one father and one spouse in the tree, and needn't have any.
- Everyone is from 18 to 99 years old, and at least 18 years older than their children. So nobody is their
  own ancestor.
- Blood relatives never marry or have a child together. Any other two people may marry, whatever their sex.
- There's no divorce, and every line has to be true at once.

### An example

This is the first episode of `tmp/main --seed 1`, where `>` marks what you type:

       1. Veteran: Blair is really Celeste.
    Your line, or challenge?
    > Rex is Blair's father
       2. You:     Rex is Blair's father.
       3. Veteran: Thorne is Blair's stepfather.
    Your line, or challenge?
    > v father b
       4. You:     Victor is Blair's father.
       5. Veteran: Thorne is Delphine's father.
    Your line, or challenge?
    > challenge

    You slam the script down. "Show me how that makes sense!"
    It all makes sense! This family tree fits every line:
        Thorne (70), married to Rex = Victor
        └─ Delphine (52)
        Rex = Victor (61), married to Thorne
        └─ Blair = Celeste (34)
    The Veteran takes the episode. You 0, Veteran 1.

You gave Blair two fathers, and the laws allow her only one. But nobody has seen Rex and Victor together,
so they can be one man, whom the tree shows as `Rex = Victor`. Thorne is her stepfather by marrying him.
Every line is true, and so your challenge loses.

### What you can type

You can type a line as a sentence, or cut it down to initials. In the game, `help` says just what each
line means.

| It's about | As a sentence | For short | Other words that work the same way |
|-|-|-|-|
| Parents | `Victor is Blair's father` | `v father b` | mother, son, grandmother, stepfather, father-in-law |
| Siblings | `Blair is Rex's sister` | `b sister r` | brother, twin, half-sister, sister-in-law |
| Other kin | `Celeste is Blair's aunt` | `c aunt b` | uncle, niece, nephew, cousin |
| Blood | `Rex is related to Blair` | `r related b` | |
| Marriage | `Thorne is married to Blair` | `t married b` | |
| Having no spouse | `Rex is single` | `r single` | |
| Having no sibling | `Rex is an only child` | `r only child` | |
| An age | `Delphine is 64` | `d 64` | |
| Two ages | `Victor is older than Rex` | `v older r` | younger |
| One person | `Rex is really Thorne` | `r is t` | |
| Two people | `Rex was seen with Victor` | `r seen v` | |
| Having another face | `Victor is back from the dead` | `v back` | |

Add "not" to deny a parent, a grandparent, a sibling, a marriage, a blood tie or an identity, as in
`Rex is not Blair's father` or `r not married b`. No line can be said twice in an episode. If the game
refuses a line, it says why, and it's still your turn.

The commands are `challenge` (or just `!`), `recap`, `rules`, `help` and `quit`. If you quit, you still see
the verdict on the plot so far. Ctrl-C ends the game at once, with no verdict.

### How an episode ends

If the plot makes sense, you get a tree, with each child hanging below their parents. The faces that it
doesn't need go offstage:

        Thorne (41)
        └─ Rex (23)
    Offstage this episode: Blair, Celeste, Delphine and Victor.

A face stays in the tree if a line names it, or needs it as a third party. If all six stay, there's no
offstage line.

If the plot has a hole, you get the lines that clash, which end with the one where the plot first broke.
"Here's why" then argues from them, case by case if it has to. Cases within cases aren't spelled out. One
sentence sums them up, and gives the numbers of the lines that it and they use, as in "ends in a clash
(lines 1 and 2)."

## What's proved

The compiler proves these for every plot. A tree "fits" a plot if it obeys the laws and makes every line
true, as src/tree.stet defines those. A "clash" is a set of lines that no tree fits.

**The laws hold.**
- In a tree that fits a plot, nobody is their own ancestor, and two faces seen together are never one
  person.
- In any tree, exactly one of a line and its denial is true, so no tree fits a plot that has both.

**Challenges are fair.**
- An episode is only won through a challenge, which is always settled, on just the lines that were shown.
- A challenge fails only when a tree that fits the plot is printed.
- A challenge succeeds only when a clash is printed. Its lines were all said, none of them came after the
  plot first broke, and none could be left out.
- The solver, which looks for the tree, always finishes, and its answer is right. Only the computer's
  limited checks can give up without one.

**The printed tree shows everyone who matters.**
- Everyone who isn't offstage has a row, with their age and any spouse. Each child hangs below each of
  their parents, and below nobody else.
- Each face is either in the tree or offstage, and never both. A face is offstage just when no line names
  it, and it has no parent, child, spouse or other face in the tree. If any face is, the offstage line
  follows the tree.
- The tree has no unnamed face, or group of them, that it would fit without. As many are cut from the
  solver's tree as can go together, and the rest keep their ages and their ties to each other.

**The computer acts on what it knows.**
- After each of its own lines, it remembers a tree that fits the plot, or else a clash. It never
  challenges if that tree still fits, or if its limited check finds one that does.
- It always challenges if it remembers a clash, if its check finds one, or if your line clashes with a
  single earlier line.
- Its own line never clashes with a single earlier one, unless every line that's left would.

**An episode is played to its end.**
- A line that the game refuses never goes into the plot. One that it understands always does, unless it
  counts as a rerun of an earlier line.
- An episode that has a line ends with a tree or a clash, even if you quit, or the input ends or can't be
  read.
- An episode never crashes, unless it runs out of stack or memory. Reading a line about just one face,
  such as an age, is left out of that proof, and is only tested.

## What's only tested

**The laws and the score.**
- Tests check that src/tree.stet has the laws and the meanings that the rules and the help give.
  test/referee.py plays 260 seasons as a careless, an honest, a bluffing and a quitting player. It checks
  each printed tree by its own copy of the laws, and each printed clash by trying every family tree that
  they allow (test/brute_force.py).
- It also checks that the turns alternate, the right winner is announced, and the score adds up.
- The verdicts on 2,000 plots are compared with a record, to catch a change to a law or a meaning.

**What you type.**
- Tests check which lines the game understands, that each is taken to mean what you meant, and which count
  as reruns. They also cover the commands, and that you're asked again after a refusal.

**What you see.**
- The exact text is only tested. That covers the names in a row, the branches that lead to it, the "see
  above" rows, the headings, the offstage line's names and their order, and each line's wording, number and
  author. Tests read the text of random trees back.
- Tests check which faces go offstage when two groups of the same size could.
- Tests check the words that explain a clash, and that they use or cite each of its lines. The argument
  behind them is proved, and so is finding the numbers of just the lines that a summed-up case rests on.

**How well the computer plays.**
- Tests check that it writes every kind of line both honestly and as a bluff, and that a higher rank is
  harder to fool.
- Of random bluffs from line 4 on that clash with no single other line, the Intern lets at least 85% pass,
  and the Showrunner from 25% to 50%. That's measured on 1,200 bluffs each. The Veteran is in between, and
  its answers to 200 bluffs are compared with a record.

**Speed.**
- test/speed.sh checks that no reply or verdict takes over a second, on the hardest plots that we know of.
  It also counts their work, which doesn't vary from run to run, and fails well before that doubles.

## The code

To check a change, run `stet prove --thorough` and then `stet test --thorough --scripts`. NOTES.md has the
rules that a change has to keep.

| In src/ | Job |
|-|-|
| cast, revelation, tree | The faces, what can be said about them, and what it means |
| fact, premises, refutation | Proved rules of deduction, and the check of an argument |
| notebook, solver, verdict | The search, and the gate that its answers pass through |
| index, suspicion | What makes the search fast: looking up a fact, and which third party to try next |
| ages, assembly | Making a tree from the facts that the search has found |
| knowledge, completeness | The proof that this tree always fits |
| group, stage | Sets of faces, and which one goes offstage |
| trimming, likeness | Cutting faces out of a tree, and the proof that cutting strangers changes nothing |
| writing, rival, rank | The computer's lines, when it challenges, and how the three rivals differ |
| reading, layout, drawing, explanation, prose, guide | Words in and out |
| script, finale, episode, season, main | The game at the terminal |

A module's tests are at its end, or beside it in a .tests file. src/plots.tests has the helpers that they
share.
