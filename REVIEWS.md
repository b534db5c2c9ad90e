# Reviews

## 2027-01-08, of commit 9ef94aa
**No bug found.**

What I tried, on the built game unless it says otherwise:
- 2,816 new seasons (10,516 episodes) against all three rivals, with honest lines, bluffs, runs of one
  kinship and ages at the limits. The referee in test/ agreed with every tree, clash and score. Each
  clash that the computer planted had three lines or more, and no cases within cases.
- 1,938 of those seasons again on 1457714, from before the offstage line. The moves and winners were the
  same, and the remaining rows kept their order and wording.
- The 460 forms of sentence in those seasons' explanations, read by eye. None was a false step.
- Speed: about 770 drawn-out episodes of up to 39 lines. No reply or verdict there or above took over
  0.12 s. A search for slow plots of 4 to 17 lines, through a caller of the solver, got to 0.24 s.
- About 50 odd lines: denials, reversed kinships, curly quotes, tabs, CRLF, a byte order mark, bad
  UTF-8, NUL and huge ages. Each was read as meant, or refused.
- Extreme seeds, bad options, closed input, a last line with no newline, and the game piped into itself.
  Ctrl-C gives no verdict, as README.md says. A 200 MB line is refused, after 44 s and 780 MB.

Known gaps, for the owner to decide:
1. **A face that no line names or needs can stay in the tree** (NOTES.md, question 2). With
   `--seed 1351`, type `v stepfather t` and `!`. The tree has `Blair = Celeste = Delphine (56)`, and only
   Rex is offstage. Nobody named Celeste, and `Blair = Delphine` would fit too. The ticket asks for her
   to be left out, but also for the rows to keep their wording. About 1% of my 2,981 trees had such a face.
2. **A face that no line names stays if a line needs it** (question 1). With `--seed 10`, type
   `r brother b` and `!`. Victor and Celeste are drawn, as parents. The ticket says to leave them out,
   but then the tree wouldn't satisfy the lines, as SPEC.md requires. I'd keep this as it is.
3. **Some explanations are too brief for a player to check,** since cases within cases are only
   summed up. With `--seed 3725 --rival showrunner`, type `d mother r`, `r back` and `!`. Both cases
   end in "every choice for the parent who married Rex ends in a clash", with no word on line 1 or
   line 2 of the clash. The verdict is right. About a third of my plot holes were summed up like this,
   though my players favored the distant kinships.

One small thing: `Rex and Victor are not the same person` is refused as an unknown wording, though it's
accepted without the "not", and another refusal says that "same person" can be denied.
`Rex is not Victor` works, and the refusal doesn't cost the turn.
