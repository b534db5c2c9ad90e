# Reviews

## 2027-01-08, of commit 9ef94aa
**No bug found.**

What I tried, on the built game unless it says otherwise:
- 2,816 new seasons (10,516 episodes) against all three rivals, with honest lines, bluffs, runs of one
  kinship and ages at the limits. The referee in test/ agreed with every tree, clash and score. Each
  clash that the computer planted had three lines or more, and no cases within cases.
- 1,938 of those seasons again on 1457714, from before the offstage line. The moves and winners were the
  same, and the remaining rows kept their order and wording.
- The 460 forms of sentence in those seasons' explanations, read by eye. None was a false step.
- Speed: about 770 drawn-out episodes of up to 39 lines. No reply or verdict there or above took over
  0.12 s. A search for slow plots of 4 to 17 lines, through a caller of the solver, got to 0.24 s.
- About 50 odd lines: denials, reversed kinships, curly quotes, tabs, CRLF, a byte order mark, bad
  UTF-8, NUL and huge ages. Each was read as meant, or refused.
- Extreme seeds, bad options, closed input, a last line with no newline, and the game piped into itself.
  Ctrl-C gives no verdict, as README.md says. A 200 MB line is refused, after 44 s and 780 MB.

Known gaps, for the owner to decide:
1. **A face that no line names or needs can stay in the tree** (NOTES.md, question 2). With
   `--seed 1351`, type `v stepfather t` and `!`. The tree has `Blair = Celeste = Delphine (56)`, and only
   Rex is offstage. Nobody named Celeste, and `Blair = Delphine` would fit too. The ticket asks for her
   to be left out, but also for the rows to keep their wording. About 1% of my 2,981 trees had such a face.
2. **A face that no line names stays if a line needs it** (question 1). With `--seed 10`, type
   `r brother b` and `!`. Victor and Celeste are drawn, as parents. The ticket says to leave them out,
   but then the tree wouldn't satisfy the lines, as SPEC.md requires. I'd keep this as it is.
3. **Some explanations are too brief for a player to check,** since cases within cases are only
   summed up. With `--seed 3725 --rival showrunner`, type `d mother r`, `r back` and `!`. Both cases
   end in "every choice for the parent who married Rex ends in a clash", with no word on line 1 or
   line 2 of the clash. The verdict is right. About a third of my plot holes were summed up like this,
   though my players favored the distant kinships.

One small thing: `Rex and Victor are not the same person` is refused as an unknown wording, though it's
accepted without the "not", and another refusal says that "same person" can be denied.
`Rex is not Victor` works, and the refusal doesn't cost the turn.

## 2027-01-08, of commit 02bf3f6
**One bug found.** It's rare, and changes no verdict.

### Bug: two bystanders stay in the tree, though leaving them out would change no other row
With `--seed 3121`, type `v uncle b` and `!`. The plot is "Thorne is Blair's father", "Victor is Blair's
uncle" and "Thorne is Victor's brother". The game prints this, with no offstage line:

        Celeste (79)
        ├─ Victor (61)
        └─ Thorne (52)
           └─ Blair (34)
        Rex (79)
        ├─ Victor (see above)
        └─ Delphine (52)
           └─ Blair (see above)

The right answer is the first four rows, and then "Offstage this episode: Delphine and Rex." No line
names those two, and the first four rows fit all three lines by themselves, in the same order and wording.
So neither open question in NOTES.md excuses them, and the ticket, README.md and NOTES.md all have them
offstage. It also happens with `--seed 1750` and `v related t`, `v uncle d`, `!` (Blair and Rex stay), and
with `--seed 4957` and `d related v`, `d aunt r`, `!` (Blair and Celeste stay). I found it in 2 of 676,766
trees from a caller, and then searched for seeds. None of 7,769 trees from random games had it.

### What I tried
- Through a caller of the verdict: plots of one or two lines of every kind and pairing, up to renaming and
  with nine ages, and random plots of up to 14 lines. In each of the 676,766 trees I checked the laws and
  the lines, and tried leaving out every set of unnamed people.
- The 455,023 explanations from those plots, by a script: that each step follows from what it cites, that
  this was said, supposed or shown before, and that each case ends in a clash. None had a false step. The
  script took the cases that are only summed up on trust.
- Speed, of the computer's replies this time, on plots of up to 70 lines: 0.27 s at worst, and 0.5 s for a
  verdict. Covering up a last line that's impossible by itself took 7.8 s through the caller, but the game
  always challenges such a line instead. In 5,854 episodes of the built game, drawn out by taking moves
  back, no reply took over 0.04 s.
- The ticket's cases 1 to 6 and 8, and 35 sentences that nearly match a wording, such as "Rex is Blair's
  only child". Each was read as meant, or refused.
- A real terminal, with Ctrl-D in mid-line, erasing, arrow keys, a doubled `!`, and stopping and resuming.
  Output that's full or closed ends the game with a message.

### For the owner to decide
1. **The last review's gap 1 also keeps whole rows,** and not only a face after `=`. With `--seed 3507`,
   type `d not related c`, `b sister v` and `!`. Rex, whom no line names or needs, is drawn as Celeste's son
   and the father of Victor and Blair. Leaving him out would move other rows (NOTES.md, question 2).
2. **The ranks hardly differ in how easily they're fooled.** I bluffed about 2,800 times against each, with
   a random line that clashed with no single other. The Intern let 80% pass, the Veteran 79% and the
   Showrunner 77%. That's the order that README.md gives, but a player wouldn't notice it.

One small thing: an explanation can give a step twice, as in "Delphine is Rex's aunt, so Delphine is at most
81", and then the same with its reason.
