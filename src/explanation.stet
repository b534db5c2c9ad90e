// Puts the argument against a plot into words.
import ./cast { Face, oldest }
import ./fact { Fact, Tie }
import ./premises
import ./refutation { Deduction, Refutation }
import ./revelation { Revelation }

// Returns the argument as sentences, with each case of it indented. Cases within cases can run to
// hundreds of lines, so those are only summed up.
pub fn explain(argument: Refutation) -> List<Text> {
  proved require argument.keeps_rules()
  claim never panics except ["deep recursion"]

  :whoever_links(open, cases) = argument else return explain_case(argument)
  var sentences = List<Text>()
  narrate(open, edit sentences)
  sentences.push("{reason(open)}, so someone is {open_role(open.fact)}.")
  for index, casting in premises.castings(open.fact) {
    sentences.push("Suppose it's {casting.link.title}.")
    for sentence in explain_case(cases[index]) { sentences.push("  {sentence}") }
  }

  sentences
}

fn explain_case(argument: Refutation) -> List<Text> {
  var sentences = List<Text>()
  match argument {
    :absurd(contradiction) => narrate(contradiction, edit sentences)
    :whoever_links(open, _) => {
      narrate(open, edit sentences)
      sentences.push("{reason(open)}, but every choice for {open_role(open.fact)} ends in a clash.")
    }
  }

  sentences
}

// Says what a fact's link has to be. The fact must be one that needs a link.
fn open_role(fact: Fact) -> Text {
  :line(line) = fact else panic("this fact has no link")
  match line {
    :bond(_, :grandparent, _) => "the parent in between"
    :bond(_, :sibling | :twin, _) => "a parent of both"
    :bond(_, :parent_in_law, b) => "the child who married {b.title}"
    :bond(a, :step_parent, _) => "the parent who married {a.title}"
    :back_from_the_dead(face) => "{face.title}'s other face"
    else => panic("this line has no link")
  }
}

// Adds the steps that lead to a deduction, each just once.
fn narrate(deduction: Deduction, edit sentences: List<Text>) {
  match deduction.ground {
    :stated(_) | :supposed => {}
    :implied(from) => {
      narrate(from, edit sentences)
      if deduction.fact is :absurd {
        sentences.push(law_against(source(from).fact))
      } else if not goes_without_saying(deduction) {
        sentences.push_unique("{reason(from)}, so {wording(deduction.fact)}.")
      }
    }
    :combined(first, second) => {
      narrate(first, edit sentences)
      narrate(second, edit sentences)
      sentences.push_unique(
        if deduction.fact is :absurd {
          "{reason(first)}, but {reason(second)}."
        } else {
          "{reason(first)} and {reason(second)}, so {wording(deduction.fact)}."
        }
      )
    }
  }
}

// Nobody needs to be told that a mother is an ancestor, or that marriage goes both ways.
fn goes_without_saying(deduction: Deduction) -> Bool {
  deduction.ground is :implied(_) and deduction.fact is not :at_least(_, _)
}

// Returns the deduction that a reader would give for this one.
fn source(deduction: Deduction) -> Deduction {
  if deduction.ground is :implied(from) and goes_without_saying(deduction) {
    source(from)
  } else {
    deduction
  }
}

fn reason(deduction: Deduction) -> Text {
  given = source(deduction)
  if given.ground is :stated(line) { line.sentence() } else { wording(given.fact) }
}

// Names the law that a single fact breaks.
fn law_against(fact: Fact) -> Text {
  match fact {
    :at_least(_, _) => "But nobody lives past {oldest}."
    :tie(a, :same, b) =>
      "{a.title} is a {a.sex.name} and {b.title} is a {b.sex.name}, so they can't be one person."
    :tie(_, :parent | :ancestor, _) => "But nobody is their own ancestor."
    else => "But that takes two people."
  }
}

fn wording(fact: Fact) -> Text {
  match fact {
    :tie(a, tie, b) => tie_wording(a, tie, b)
    :gap(a, b, 0) => "{a.title} is no younger than {b.title}"
    :gap(a, b, 1) => "{a.title} is older than {b.title}"
    :gap(a, b, years) => "{a.title} is at least {years} years older than {b.title}"
    :at_least(face, age) => "{face.title} is at least {age}"
    :at_most(face, age) => "{face.title} is at most {age}"
    :line(line) => line.sentence()
    :absurd => "the plot is impossible"
  }
}

fn tie_wording(a: Face, tie: Tie, b: Face) -> Text {
  match tie {
    :same => Revelation.bond(a, :same, b).sentence()
    :apart => "{a.title} is not {b.title}"
    :parent => Revelation.bond(a, :parent, b).sentence()
    :not_parent => Revelation.bond(a, :not_parent, b).sentence()
    :ancestor => "{a.title} is {b.title}'s ancestor"
    :related => "{a.title} is related to {b.title}"
    :unrelated => "{a.title} can't be related to {b.title}"
    :married => Revelation.bond(a, :married, b).sentence()
    :twin => Revelation.bond(a, :twin, b).sentence()
    :shares_parent => "{a.title} shares a parent with {b.title}"
  }
}
