// An argument that a plot is impossible, and a check of such arguments that's proved never to
// accept one against a plot that some tree fits.
import ./fact { Fact, all_hold, combine, holds, implied_by }
import ./premises
import ./revelation { Revelation }
import ./tree { Tree }

// A fact, with the reason to believe it.
pub data Deduction { fact: Fact, ground: Ground }

pub type Ground =
  | stated(Revelation)
  | supposed  // It's part of a casting that's being tried.
  | implied(Frozen<Deduction>)
  | combined(Frozen<Deduction>, Frozen<Deduction>)

pub type Refutation =
  | absurd(Frozen<Deduction>)
  // One refutation for each of the fact's castings, in their order.
  | whoever_links(Frozen<Deduction>, List<Refutation>)

// Whether each step is one that the rules allow.
pub spec fn Deduction.keeps_rules(self) -> Bool {
  match @ground {
    :stated(line) => premises.outright(line).has(@fact)
    :supposed => true
    :implied(from) => from.keeps_rules() and implied_by(from.fact).has(@fact)
    :combined(first, second) =>
      first.keeps_rules() and second.keeps_rules() and combine(first.fact, second.fact) == @fact
  }
}

pub spec fn Refutation.keeps_rules(self) -> Bool {
  match self {
    :absurd(deduction) => deduction.fact is :absurd and deduction.keeps_rules()
    :whoever_links(open, cases) => open.keeps_rules()
      and 0 < cases.size == premises.castings(open.fact).size
      and every case in cases { case.keeps_rules() }
  }
}

// Something that an argument takes for granted.
pub type Given = line(Revelation) | supposition(Fact)

pub spec fn Deduction.needs(self, given: Given) -> Bool {
  match @ground {
    :stated(line) => given == :line(line)
    :supposed => given == :supposition(@fact)
    :implied(from) => from.needs(given)
    :combined(first, second) => first.needs(given) or second.needs(given)
  }
}

// An argument by cases doesn't need the facts that each case's casting provides.
pub spec fn Refutation.needs(self, given: Given) -> Bool {
  match self {
    :absurd(deduction) => deduction.needs(given)
    :whoever_links(open, cases) => open.needs(given)
      or any index, case in cases { case.needs(given) and not is_cast(given, open.fact, index) }
  }
}

pub spec fn is_cast(given: Given, fact: Fact, index: Int) -> Bool {
  premises.castings(fact).get(index) is some(casting) and given.is_among([], casting.facts)
}

pub spec fn Given.is_among(self, plot: [Revelation], supposed: [Fact]) -> Bool {
  match self {
    :line(line) => plot.has(line)
    :supposition(fact) => supposed.has(fact)
  }
}

pub spec fn Deduction.follows(self, plot: [Revelation], supposed: [Fact]) -> Bool {
  @keeps_rules() and every given: Given {
    if @needs(given) { given.is_among(plot, supposed) }
  }
}

pub spec fn Refutation.follows(self, plot: [Revelation], supposed: [Fact]) -> Bool {
  @keeps_rules() and every given: Given {
    if @needs(given) { given.is_among(plot, supposed) }
  }
}

fn Deduction.is_sound(self, plot: [Revelation], supposed: [Fact]) -> Bool {
  claim if @follows(plot, supposed) { result }
  claim every tree: Tree {
    if result and tree.fits(plot) and all_hold(tree, supposed) { holds(tree, @fact) }
  }

  prove if @ground is :stated(line) { @needs(:line(line)) }
  prove if @ground is :supposed { @needs(:supposition(@fact)) }
  match @ground {
    :stated(line) => plot.has(line) and premises.outright(line).has(@fact)
    :supposed => supposed.has(@fact)
    :implied(from) => from.is_sound(plot, supposed) and implied_by(from.fact).has(@fact)
    :combined(first, second) => first.is_sound(plot, supposed)
      and second.is_sound(plot, supposed)
      and combine(first.fact, second.fact) == @fact
  }
}

fn Refutation.rules_out(self, plot: [Revelation], supposed: [Fact]) -> Bool {
  claim if @follows(plot, supposed) { result }
  claim every tree: Tree {
    if result { not (tree.fits(plot) and all_hold(tree, supposed)) }
  }

  match self {
    :absurd(deduction) => deduction.fact is :absurd and deduction.is_sound(plot, supposed)
    :whoever_links(open, cases) => {
      if not open.is_sound(plot, supposed) { return false }
      castings = premises.castings(open.fact)
      if castings.is_empty() or cases.size != castings.size { return false }
      for index, casting in castings {
        invariant every tree: Tree {
          if tree.fits(plot) and all_hold(tree, supposed) {
            every done in castings[..index] { not all_hold(tree, done.facts) }
          }
        }

        if not cases[index].rules_out(plot, supposed + casting.facts) { return false }
      }

      true
    }
  }
}

// Checks every step of the argument.
pub fn Refutation.refutes(self, plot: [Revelation]) -> Bool {
  claim if result {
    every tree: Tree { not tree.fits(plot) }
  }

  // It never turns down a good argument.
  claim if @follows(plot, []) { result }

  @rules_out(plot, [])
}

pub fn Refutation.has_cases_within_cases(self) -> Bool {
  self is :whoever_links(_, cases) and cases.any(case => case is not :absurd(_))
}

// Whether the argument uses this line.
pub fn Refutation.cites(self, line: Revelation) -> Bool { @rests_on(:line(line)) }

// Whether the argument rests on any of these facts being supposed.
pub fn Refutation.supposes_any(self, facts: [Fact]) -> Bool {
  facts.any(fact => @rests_on(:supposition(fact)))
}

fn Refutation.rests_on(self, given: Given) -> Bool {
  claim if @needs(given) { result }
  claim if result and given is :line(_) { @needs(given) }

  match self {
    :absurd(deduction) => deduction.rests_on(given)
    :whoever_links(open, cases) => open.rests_on(given) or cases.any(case => case.rests_on(given))
  }
}

fn Deduction.rests_on(self, given: Given) -> Bool {
  claim result == @needs(given)

  match @ground {
    :stated(line) => given == :line(line)
    :supposed => given == :supposition(@fact)
    :implied(from) => from.rests_on(given)
    :combined(first, second) => first.rests_on(given) or second.rests_on(given)
  }
}
