# Back From the Dead Again

A bluffing duel between soap opera writers, for the terminal. You and the computer take turns adding
revelations about a cast of six faces, some of whom may be one person. Instead of adding one, you may
challenge, and a solver then prints a family tree that fits every line, or the lines that clash. The
computer plants contradictions of three lines or more, and checks yours with limited effort, so a
well-buried bluff can get past it. The first to win three episodes gets the show.

## Playing

    stet build
    tmp/main                     # against the Veteran
    tmp/main --rival intern      # the easiest to fool. The hardest is showrunner
    tmp/main --seed 1            # the same replies to the same lines

Of random bluffs from line 4 on that clash with no single other line, the Intern lets at least 85%
pass, and the Showrunner from 25% to 50%. The Veteran is in between.

The game starts by printing its rules and the wordings that it knows. Type a sentence such as
`Victor is Blair's father`, or just `v father b`. The other commands are `challenge` (or `!`),
`recap`, `rules`, `help` and `quit`. With `--seed 1`, where `>` marks what you type:

       1. Veteran: Blair is really Celeste.
    Your line, or challenge?
    > Rex is Blair's father
       2. You:     Rex is Blair's father.
       3. Veteran: Thorne is Blair's stepfather.
    Your line, or challenge?
    > v father b
       4. You:     Victor is Blair's father.
       5. Veteran: Thorne is Delphine's father.
    Your line, or challenge?
    > challenge

    You slam the script down. "Show me how that makes sense!"
    It all makes sense! This family tree fits every line:
        Thorne (70), married to Rex = Victor
        └─ Delphine (52)
        Rex = Victor (61), married to Thorne
        └─ Blair = Celeste (34)
    The Veteran takes the episode. You 0, Veteran 1.

The tree leaves out the faces that no line of the episode names, and a line under it lists them:

        Thorne (41)
        └─ Rex (23)
    Offstage this episode: Blair, Celeste, Delphine and Victor.

Offstage faces have no part in the answer: the tree fits every line without them. A face that nobody
named still appears if a line needs it as a third party, such as the parent that two siblings share.
As many unnamed faces go as can go together. If nobody was left out, there's no offstage line.

After a plot hole, "Here's why" argues from the lines that clash, case by case if it has to. Cases
within cases aren't spelled out. One sentence sums them up, and gives the numbers of the lines that
it and they use, as in "ends in a clash (lines 1 and 2)."

Both writers can bring on the extended family: `c aunt b`, `b niece v`, `r cousin b`,
`r half-brother b`, `r brother-in-law b` and `r related b`. They can say `r single` or `r only child`,
and deny a parent, a grandparent, a sibling, a marriage, a blood tie or an identity, as in
`r not married b`. `help` says what each line means.

## What you can rely on

A tree "fits" a plot if it's made of the six faces, obeys the laws and makes every line true, as
src/tree.stet defines those. A "clash" is a set of lines that no tree fits.

**Proved.**
- A challenge fails only when a tree that fits the plot is printed. Everyone who isn't offstage has a
  row, with their age and any spouse. Each child hangs below each of their parents, and nobody else.
- Each face is either in the tree or offstage, and never both. A face is offstage just when no line
  names it, and it has no parent, child, spouse or other face in the tree. If any face is, the offstage
  line follows the tree.
- A printed tree has no unnamed face, or group of them, that it would fit without. As many are cut from
  the solver's tree as can go together, and the rest keep their ages and their ties to each other.
- A challenge succeeds only when a clash is printed. Its lines were all said, none of them came after
  the plot first broke, and none could be left out.
- In a tree that fits a plot, nobody is their own ancestor, and two faces seen together are never one
  person.
- In any tree, exactly one of a line and its denial is true, so no tree fits a plot that has both.
- The solver always finishes, and its answer is right. Only the computer's limited checks can give up
  without one.
- An episode is only won through a challenge, which is always settled, on just the lines that were
  shown. The challenger loses if some tree fits those lines, and otherwise wins.
- An episode that has a line ends with a tree or a clash, even if you quit, or the input ends or can't
  be read.
- After each of its own lines, the computer remembers a tree that fits the plot, or else a clash. It
  never challenges if that tree still fits, or if its limited check finds one that does.
- The computer always challenges if it remembers a clash, if its check finds one, or if your line
  clashes with a single earlier line. Its own line never clashes with a single earlier one, unless
  every line that's left would.
- A line that the game refuses never goes into the plot. One that it understands always does, unless
  it counts as a rerun. Which lines it understands, and which count as reruns, is only tested.
- An episode never crashes, unless it runs out of stack or memory. One step in reading an age is left
  out of that proof, and is only tested.

**Only tested.**
- That src/tree.stet has the laws and the meanings that the rules and the help give. test/referee.py
  plays 260 seasons as a careless, an honest, a bluffing and a quitting player. It checks each printed
  tree by its own copy of the laws, and each printed clash by trying every family tree that they allow
  (test/brute_force.py).
- That your sentence or command is taken to mean what you meant, and that you're asked again after a
  refusal.
- That the turns alternate, the right winner is announced, and the score adds up.
- The exact text on the screen: the names in a row, the branches that lead to it, the "see above" rows,
  the headings, the offstage line's names and their order, and each line's wording, number and author.
  Tests read the text of random trees back.
- Which faces go offstage when two groups of the same size could.
- The words that explain a clash, and that they use or cite each of its lines. The argument behind them
  is proved, and so is finding the numbers of just the lines that a summed-up case rests on.
- The rest of how the computer chooses its lines: that it writes every kind both honestly and as a
  plant, and that a higher rank is harder to fool. The Intern's and the Showrunner's shares are measured
  on 1,200 bluffs each, and the Veteran's answers to 200 are pinned.
- That the extended family changed nothing for plots without it: 2,000 of them are still possible just
  when they were.
- That no reply or verdict takes over a second. test/speed.sh times the hardest plots that we know of.
  It also counts their work, which doesn't vary from run to run, and fails well before that doubles.

Ctrl-C ends the game at once, with no verdict.

## The code

| In src/ | Job |
|-|-|
| cast, revelation, tree | The faces, what can be said about them, and what it means |
| fact, premises, refutation | Proved rules of deduction, and the check of an argument |
| notebook, solver, verdict | The search, and the gate that its answers pass through |
| index, suspicion | What makes the search fast: looking up a fact, and which third party to try next |
| ages, assembly | Making a tree from the facts that the search has found |
| knowledge, completeness | The proof that this tree always fits |
| stage, trimming | Which faces the printed tree leaves out |
| writing, rival | The computer's lines, and when it challenges |
| reading, layout, drawing, explanation, prose, guide | Words in and out |
| script, finale, episode, season, main | The game at the terminal |
