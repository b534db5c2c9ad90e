# Back From the Dead Again

A bluffing duel between soap opera writers, for the terminal. You and the computer take turns adding
revelations about a cast of six faces, some of whom may be one person. Instead of adding one, you may
challenge, and a solver then prints a family tree that fits every line, or the lines that clash. The
computer plants contradictions of three lines or more, and checks yours with limited effort, so a
well-buried bluff can get past it. The first to win three episodes gets the show.

## Playing

    stet build
    tmp/main                     # against the Veteran
    tmp/main --rival intern      # the easiest to fool. The hardest is showrunner
    tmp/main --seed 1            # the same replies to the same lines

The game starts by printing its rules and the wordings that it knows. Type a sentence such as
`Victor is Blair's father`, or just `v father b`. The other commands are `challenge` (or `!`),
`recap`, `rules`, `help` and `quit`. With `--seed 1`, where `>` marks what you type:

       1. Veteran: Blair is really Celeste.
    Your line, or challenge?
    > Rex is Blair's father
       2. You:     Rex is Blair's father.
       3. Veteran: Thorne is Blair's stepfather.
    Your line, or challenge?
    > v father b
       4. You:     Victor is Blair's father.
       5. Veteran: Thorne is Delphine's father.
    Your line, or challenge?
    > challenge

    You slam the script down. "Show me how that makes sense!"
    It all makes sense! This family tree fits every line:
        Thorne (70), married to Rex = Victor
        └─ Delphine (52)
        Rex = Victor (61), married to Thorne
        └─ Blair = Celeste (34)
    The Veteran takes the episode. You 0, Veteran 1.

The tree leaves out the faces that no line of the episode names, and a line under it lists them:

        Thorne (41)
        └─ Rex (23)
    Offstage this episode: Blair, Celeste, Delphine and Victor.

Offstage faces have no part in the answer: the tree fits every line without them. A face that nobody
named still appears if a line needs it as a third party, such as the parent that two siblings share.
Now and then one that isn't needed stays too, as in `Rex = Victor`, since leaving it out would reword
or move another row. If nobody was left out, there's no offstage line.

Both writers can bring on the extended family: `c aunt b`, `b niece v`, `r cousin b`,
`r half-brother b`, `r brother-in-law b` and `r related b`. They can say `r single` or `r only child`,
and deny a parent, a grandparent, a sibling, a marriage, a blood tie or an identity, as in
`r not married b`. `help` says what each line means.

## What you can rely on

"Possible" means what src/tree.stet says: a tree of the six faces that obeys the laws.

**Proved.**
- A challenge fails only when a tree that obeys the laws and satisfies every revelation is printed.
  The drawing has a row for every person who isn't offstage, with their age and any spouse. Each child
  hangs below each of their parents, and below nobody else. All of those rows are printed, in order,
  and then the offstage line if anyone is offstage.
- Each face is either in the tree or offstage, and never both. The offstage faces are just those that
  no line names, and that have no parent, child, spouse or other face in the tree. So a face that a
  line names is always in the tree, and so is any third party that a line rests on.
- A challenge succeeds only when the lines of a clash are printed, all of them and no others. They
  were all said, and no tree at all satisfies them. None comes from after the plot first broke, and
  none could be left out.
- In a tree that fits a plot, nobody is their own ancestor, and two faces seen together are never one
  person.
- In any tree, exactly one of a line and its denial is true, so a plot that has both is impossible.
- The solver comes to an end on every plot, and unless its effort is limited, with a right answer.
  Each answer is still checked as the game runs, and it's proved that the check never fails.
- An episode is only ever won by settling a challenge, for the writer who made it, and on just the
  lines that were shown. One that has a line ends with a tree or a clash for those lines, even if you
  quit, or the input ends or can't be read.
- The computer never challenges a plot if the tree that it has in mind fits, or if its limited check
  finds one. It keeps the tree, or the clash, for its own last line until its next turn.
- The computer always challenges if it has a clash in mind, if its check finds one, or if your line
  clashes with a single earlier one. It never writes such a line itself while it has any other left.
- A line that's refused never goes into the plot, and a new line that has been read always does. A
  challenge that has been made is always settled.
- An episode never panics, with two exceptions that are only tested: running out of stack, and one
  index in the code that reads an age.

**Only tested.**
- That src/tree.stet has the laws and the meanings that the rules and the help give. test/referee.py
  plays 260 seasons as a careless, an honest, a bluffing and a quitting player. It checks each printed
  tree by its own copy of the laws, and each printed clash by trying every family tree that they allow
  (test/brute_force.py).
- That the extended family changed nothing for plots without it: 2,000 of them are still possible just
  when they were.
- The last step to the screen: the names in a row, the branches that lead to it, the "see above" rows,
  the headings, the offstage line's names and their order, and each line's wording, number and author.
  Tests read the text of random trees back.
- That a relative whom no line names or needs is cut off and goes offstage. Each cut is checked as the
  game runs: it's only made if the tree still fits, and the other rows are unchanged.
- The words that explain a clash. The argument behind them is proved.
- That your sentence or command is taken to mean what you meant, that you're asked again after a
  refusal, that the turns alternate, and the score.
- The rest of how the computer chooses its lines: that it writes every kind both honestly and as a
  plant, and that a higher rank is harder to fool.
- That no reply or verdict takes over a second. test/speed.sh times the hardest plots that we know of.

Ctrl-C ends the game at once, with no verdict.

## The code

| In src/ | Job |
|-|-|
| cast, revelation, tree | The faces, what can be said about them, and what it means |
| fact, premises, refutation | Proved rules of deduction, and the check of an argument |
| notebook, solver, verdict | The search, and the gate that its answers pass through |
| index, suspicion | What makes the search fast: looking up a fact, and which third party to try next |
| ages, assembly | Making a tree from the facts that the search has found |
| knowledge, completeness | The proof that this tree always fits |
| stage, trimming | Which faces the printed tree leaves out |
| writing, rival | The computer's lines, and when it challenges |
| reading, layout, drawing, explanation, guide | Words in and out |
| script, finale, episode, season, main | The game at the terminal |
