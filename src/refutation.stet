// An argument that a plot is impossible, and a check of such arguments that's proved never to
// accept one against a plot that some tree fits.
import ./fact { Fact, all_hold, combine, holds, implied_by }
import ./premises
import ./revelation { Revelation }
import ./tree { Tree }

// A fact, with the reason to believe it.
pub data Deduction { fact: Fact, ground: Ground }

pub type Ground =
  | stated(Revelation)
  | supposed  // It's part of a casting that's being tried.
  | implied(Frozen<Deduction>)
  | combined(Frozen<Deduction>, Frozen<Deduction>)

pub type Refutation =
  | absurd(Frozen<Deduction>)
  // One refutation for each of the line's castings, in their order.
  | whoever_links(Revelation, List<Refutation>)

fn Deduction.is_sound(self, plot: [Revelation], supposed: [Fact]) -> Bool {
  claim every tree: Tree {
    if result and tree.fits(plot) and all_hold(tree, supposed) { holds(tree, @fact) }
  }

  match @ground {
    :stated(line) => plot.has(line) and premises.outright(line).has(@fact)
    :supposed => supposed.has(@fact)
    :implied(from) => from.is_sound(plot, supposed) and implied_by(from.fact).has(@fact)
    :combined(first, second) => first.is_sound(plot, supposed)
      and second.is_sound(plot, supposed)
      and combine(first.fact, second.fact) == @fact
  }
}

fn Refutation.rules_out(self, plot: [Revelation], supposed: [Fact]) -> Bool {
  claim every tree: Tree {
    if result { not (tree.fits(plot) and all_hold(tree, supposed)) }
  }

  match self {
    :absurd(deduction) => deduction.fact is :absurd and deduction.is_sound(plot, supposed)
    :whoever_links(line, cases) => {
      castings = premises.castings(line)
      if not plot.has(line) or castings.is_empty() or cases.size != castings.size { return false }
      for index, casting in castings {
        invariant every tree: Tree {
          if tree.fits(plot) and all_hold(tree, supposed) {
            every done in castings[..index] { not all_hold(tree, done.facts) }
          }
        }

        if not cases[index].rules_out(plot, supposed + casting.facts) { return false }
      }

      true
    }
  }
}

// Checks every step of the argument.
pub fn Refutation.refutes(self, plot: [Revelation]) -> Bool {
  claim if result {
    every tree: Tree { not tree.fits(plot) }
  }

  @rules_out(plot, [])
}

// Whether the argument uses this line.
pub fn Refutation.cites(self, line: Revelation) -> Bool {
  match self {
    :absurd(deduction) =>
      deduction.rests_on(leaf => leaf.ground is :stated(cited) and cited == line)
    :whoever_links(split, cases) => split == line or cases.any(case => case.cites(line))
  }
}

// Whether the argument rests on any of these facts being supposed.
pub fn Refutation.supposes_any(self, facts: [Fact]) -> Bool {
  match self {
    :absurd(deduction) =>
      deduction.rests_on(leaf => leaf.ground is :supposed and facts.has(leaf.fact))
    :whoever_links(_, cases) => cases.any(case => case.supposes_any(facts))
  }
}

// Whether any stated or supposed fact behind this one passes the test.
fn Deduction.rests_on(self, is_wanted: fn(Deduction) -> Bool) -> Bool {
  match @ground {
    :stated(_) | :supposed => is_wanted(self)
    :implied(from) => from.rests_on(is_wanted)
    :combined(first, second) => first.rests_on(is_wanted) or second.rests_on(is_wanted)
  }
}
