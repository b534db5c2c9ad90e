// The solver's answers, once they've passed their checks. The rest of the game only sees these.
import ./refutation { Refutation }
import ./revelation { Revelation }
import ./solver { Effort }
import ./tree { Tree, lawful }

// Lines that can't all be true, in the order in which they were said, and why not.
pub data Clash { lines: List<Revelation>, argument: Refutation }

pub type Verdict = possible(Tree) | impossible(Clash)

pub spec fn is_right(verdict: Verdict, plot: [Revelation]) -> Bool {
  match verdict {
    :possible(tree) => tree.fits(plot)
    :impossible(clash) => (every line in clash.lines { plot.has(line) })
      and clash.argument.follows(clash.lines, [])
      and every tree: Tree { not tree.fits(clash.lines) }
  }
}

// Finds a tree, or a clash that may have lines to spare. Returns none if the effort runs out first.
pub fn decide_within(plot: [Revelation], effort: Effort) -> Verdict? {
  claim if result is some(verdict) { is_right(verdict, plot) }

  // The solver always stops, and its answer always passes its check.
  claim terminates
  claim never panics except ["deep recursion"]
  claim if effort is :unlimited { result is not none }

  match try solver.solve(plot, effort) {
    :found(tree) => {
      if not tree.fits(plot) { panic("the solver's tree doesn't fit the plot") }
      :possible(tree)
    }
    :refuted(argument) => {
      lines = plot.filter(line => argument.cites(line))
      if not argument.refutes(lines) { panic("the solver's argument has a flaw") }
      :impossible(Clash { lines, argument })
    }
  }
}

// Decides the plot, however long that takes.
pub fn decide(plot: [Revelation]) -> Verdict {
  claim is_right(result, plot)
  claim every tree: Tree {
    if tree.fits(plot) { result is :possible(_) }
  }

  decide_within(plot, :unlimited) else panic("unlimited effort ran out")
}

pub fn is_possible(plot: [Revelation]) -> Bool { decide(plot) is :possible(_) }

// Whether some tree fits all of the other lines.
spec fn is_needed(lines: [Revelation], needed: Revelation) -> Bool {
  any tree: Tree {
    lawful(tree) and every line in lines { line == needed or tree.satisfies(line) }
  }
}

// Whether the clash has no line that it could do without.
pub spec fn Clash.is_minimal(self) -> Bool {
  every line in @lines { is_needed(@lines, line) }
}

// Decides the plot, and then pares a clash down to the lines that it needs. On a hard plot, the
// paring is most of the work.
pub fn decide_and_pare(plot: [Revelation]) -> Verdict {
  claim is_right(result, plot)
  claim terminates
  claim never panics except ["deep recursion"]

  // A plot that some tree fits is never called impossible.
  claim every tree: Tree {
    if tree.fits(plot) { result is :possible(_) }
  }

  claim if result is :impossible(clash) { clash.is_minimal() }

  var verdict = decide(plot)
  for index, spare in plot {
    invariant if verdict is :impossible(clash) {
      every done in plot[..index] {
        if clash.lines.has(done) { is_needed(clash.lines, done) }
      }
    }

    if verdict is :impossible(clash) and clash.lines.has(spare) {
      without = decide(clash.lines.filter(line => line != spare))
      if without is :impossible(_) { verdict = without }
    }
  }

  verdict
}
