# Back From the Dead Again

A bluffing duel between soap opera writers, for the terminal. You and the computer take turns adding
revelations about a cast of six faces, some of whom may be one person. Instead of adding one, you may
challenge, and a solver then prints a family tree that fits every line, or the lines that clash. The
computer plants contradictions of three lines or more, and checks yours with limited effort, so a
well-buried bluff can get past it. The first to win three episodes gets the show.

## Playing

    stet build
    tmp/main                     # against the Veteran
    tmp/main --rival intern      # the easiest to fool. The hardest is showrunner
    tmp/main --seed 1            # the same replies to the same lines

The game starts by printing its rules and the wordings that it knows. Type a sentence such as
`Victor is Blair's father`, or just `v father b`. The other commands are `challenge` (or `!`),
`recap`, `rules`, `help` and `quit`. With `--seed 1`, where `>` marks what you type:

       1. Veteran: Delphine was seen with Blair.
    Your line, or challenge?
    > Rex is Blair's father
       2. You:     Rex is Blair's father.
       3. Veteran: Delphine was seen with Celeste.
    Your line, or challenge?
    > v father b
       4. You:     Victor is Blair's father.
       5. Veteran: Celeste is Blair's grandmother.
    Your line, or challenge?
    > challenge

    You slam the script down. "Show me how that makes sense!"
    It all makes sense! This family tree fits every line:
        Celeste (70)
        └─ Delphine (52)
           └─ Blair (34)
        Rex = Victor (61)
        └─ Blair (see above)
        Thorne (38)
    The Veteran takes the episode. You 0, Veteran 1.

## What you can rely on

**Checked on every call.** The solver itself isn't proved. Each of its answers goes through a check,
and the game would stop with a panic rather than use one that fails. It's proved that no verdict
skips its check, and so:
- A challenge fails only when a tree that obeys the laws and satisfies every revelation is printed.
- A challenge succeeds only when clashing lines are printed, all of which were said, and no tree at
  all satisfies them. The check of the solver's argument is proved for every possible tree.

**Proved.**
- In a tree that fits a plot, nobody is their own ancestor, and two faces seen together are never one
  person.
- The computer never challenges a plot if the tree that it has in mind fits, or if its limited check
  finds one.
- An episode is only ever won by settling a challenge.

**Only tested.**
- That the solver always reaches an answer that passes its check, and that a clash has no spare line.
- That the text on the screen is true to the tree or the clash, and that src/tree.stet gives each
  revelation the meaning that the help does. test/referee.py plays 150 seasons, and checks each
  printed tree with its own copy of the laws.
- Reading your sentences, taking turns, keeping score, and the verdict that's printed when you quit.
- How the computer chooses its lines, and that it keeps the tree for its own last line in mind.

## The code

| In src/ | Job |
|-|-|
| cast, revelation, tree | The faces, what can be said about them, and what it means |
| fact, premises, refutation | Proved rules of deduction, and the check of an argument |
| notebook, solver, verdict | The search, and the gate that its answers pass through |
| writing, rival | The computer's lines, and when it challenges |
| reading, drawing, explanation, guide | Words in and out |
| script, finale, episode, season, main | The game at the terminal |
