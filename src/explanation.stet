// Puts the argument against a plot into words.
import ./cast { Age, Face, oldest }
import ./fact { Fact, Tie }
import ./premises { Casting }
import ./prose
import ./refutation { Deduction, Refutation }
import ./revelation { Revelation }
import ./verdict { Clash }

// Returns the argument as sentences, with each case of it indented. Cases within cases can run to
// hundreds of lines, so those are only summed up, after a word on what the distant kinships take.
// `plot` is the whole episode, which gives the lines their numbers.
pub fn explain(clash: Clash, plot: [Revelation]) -> List<Text> {
  proved require clash.argument.keeps_rules()
  claim never panics except ["deep recursion"]

  var demands = List<Text>()
  if clash.argument.has_cases_within_cases() {
    for line in clash.lines {
      if demand(line) is some(sentence) { demands.push_unique(sentence) }
    }
  }

  demands + argue(clash.argument, plot)
}

// Says what a line takes, if that's more than one third party.
fn demand(line: Revelation) -> Text? {
  :bond(a, bond, _) = line else return none
  match bond {
    :aunt => "An {a.sex.aunt} takes four people: the pair, a parent and a grandparent."
    :cousin => "Cousins take five people: the pair, a parent each, and a shared grandparent."
    :half_sibling => "Half-siblings take four people: the pair, a shared parent and one that isn't."
    :sibling_in_law => "Siblings-in-law take four people: a couple, a sibling and a shared parent."
    :related => "Relatives are one person, or are joined by an unbroken line of parents."
    else => none
  }
}

fn argue(argument: Refutation, plot: [Revelation]) -> List<Text> {
  proved require argument.keeps_rules()

  :whoever_links(open, cases) = argument else return explain_case(argument, plot)
  var sentences = List<Text>()
  reason = narrate(open, edit sentences)
  sentences.push("{reason}, so someone is {open_role(open.fact)}.")
  for index, casting in premises.castings(open.fact) {
    sentences.push("Suppose {supposition(open.fact, casting)}.")
    for sentence in explain_case(cases[index], plot) { sentences.push("  {sentence}") }
  }

  sentences
}

fn explain_case(argument: Refutation, plot: [Revelation]) -> List<Text> {
  var sentences = List<Text>()
  match argument {
    :absurd(contradiction) => _ = narrate(contradiction, edit sentences)
    :whoever_links(open, _) => {
      reason = narrate(open, edit sentences)
      summary = "{reason}, but every choice for {open_role(open.fact)} ends in a clash"
      sentences.push("{summary}{citation(line_numbers(argument, plot))}.")
    }
  }

  sentences
}

// Returns the numbers of just the lines that the argument rests on, in rising order.
fn line_numbers(argument: Refutation, plot: [Revelation]) -> List<Int> {
  claim every number in result {
    1 <= number <= plot.size and argument.needs(:line(plot[number - 1]))
  }

  claim every position, line in plot {
    if argument.needs(:line(line)) { result.has(position + 1) }
  }

  claim every index in 1..result.size { result[index - 1] < result[index] }

  var numbers = List<Int>()
  for position, line in plot {
    if argument.cites(line) { numbers.push(position + 1) }
  }

  numbers
}

fn citation(numbers: [Int]) -> Text {
  match numbers {
    [] => ""
    [only] => " (line {only})"
    else => " (lines {prose.list(numbers.map(number => "{number}"))})"
  }
}

// A name is enough, unless one face could be the link in several ways.
fn supposition(open: Fact, casting: Casting) -> Text {
  link = casting.link
  if open is :line(:bond(a, :related, b)) and link != a and link != b {
    "both descend from {link.title}, and neither from the other"
  } else if open is :line(:bond(_, :half_sibling | :sibling_in_law | :related, _)) {
    casting.facts.map(fact => wording(fact)).join(" and ")
  } else {
    "it's {link.title}"
  }
}

// Says what a fact's link has to be. The fact must be one that needs a link.
fn open_role(fact: Fact) -> Text {
  if fact is :tie(a, :ancestor, b) { return "{b.title}'s parent on {a.title}'s side" }
  :line(line) = fact else panic("this fact has no link")
  match line {
    :bond(_, :grandparent, _) => "the parent in between"
    :bond(_, :sibling | :twin, _) => "a parent of both"
    :bond(_, :parent_in_law, b) => "the child who married {b.title}"
    :bond(a, :step_parent, _) => "the parent who married {a.title}"
    :bond(a, :aunt, b) => "the parent of {b.title} who is {a.title}'s sibling"
    :bond(a, :cousin, b) => "the parent of {a.title} who is {b.title}'s aunt or uncle"
    :bond(_, :half_sibling, _) => "a parent of just one of them"
    :bond(_, :sibling_in_law, _) => "the spouse of one who is the other's sibling"
    :bond(_, :related, _) => "the head of their bloodline"
    :back_from_the_dead(face) => "{face.title}'s other face"
    else => panic("this line has no link")
  }
}

// Adds the sentences that lead to a deduction, each just once, and returns the words by which a
// later sentence gives it as a reason. An arm that returns gives it no sentence of its own.
fn narrate(deduction: Deduction, edit sentences: List<Text>) -> Text {
  fact = deduction.fact
  sentence = match deduction.ground {
    :supposed => return wording(fact)
    :stated(line) => match fact {
      :at_most(face, age) if line is :bond(_, _, _) => age_limit(:line(line), face, age)
      else => return line.sentence()
    }
    :implied(from) => {
      reason = narrate(from, edit sentences)
      match fact {
        :absurd => law_against(from.fact)
        :at_least(_, _) => "{reason}, so {wording(fact)}."
        :at_most(face, age) => age_limit(from.fact, face, age)
        // Nobody needs to be told that a mother is an ancestor, or that marriage goes both ways.
        else => return reason
      }
    }
    :combined(first, second) => {
      one = narrate(first, edit sentences)
      other = narrate(second, edit sentences)
      match fact {
        :absurd => "{one}, but {other}."
        else => "{one} and {other}, so {wording(fact)}."
      }
    }
  }

  sentences.push_unique(sentence)
  wording(fact)
}

// Says why a kinship limits a face's age. An aunt needs a parent in the tree, and a niece or a
// cousin needs a grandparent.
fn age_limit(kinship: Fact, face: Face, age: Age) -> Text {
  is_aunt = kinship is :line(:bond(aunt, :aunt, _)) and aunt == face
  elder = if is_aunt { "parent" } else { "grandparent" }
  "{wording(kinship)}, so {face.title} has a {elder} of {oldest} at most, and is at most {age}."
}

// Names the law that a single fact breaks.
fn law_against(fact: Fact) -> Text {
  match fact {
    :at_least(_, _) => "But nobody lives past {oldest}."
    :tie(a, :same, b) =>
      "{a.title} is a {a.sex.name} and {b.title} is a {b.sex.name}, so they can't be one person."
    :tie(_, :parent | :ancestor, _) => "But nobody is their own ancestor."
    else => "But that takes two people."
  }
}

fn wording(fact: Fact) -> Text {
  match fact {
    :tie(a, tie, b) => tie_wording(a, tie, b)
    :gap(a, b, 0) => "{a.title} is no younger than {b.title}"
    :gap(a, b, 1) => "{a.title} is older than {b.title}"
    :gap(a, b, years) => "{a.title} is at least {years} years older than {b.title}"
    :at_least(face, age) => "{face.title} is at least {age}"
    :at_most(face, age) => "{face.title} is at most {age}"
    :line(line) => line.sentence()
    :absurd => "the plot is impossible"
  }
}

fn tie_wording(a: Face, tie: Tie, b: Face) -> Text {
  match tie {
    :same => Revelation.bond(a, :same, b).sentence()
    :apart => "{a.title} is not {b.title}"
    :parent => Revelation.bond(a, :parent, b).sentence()
    :not_parent => Revelation.bond(a, :not_parent, b).sentence()
    :ancestor => "{a.title} is {b.title}'s ancestor"
    :related => "{a.title} is related to {b.title}"
    :unrelated => "{a.title} can't be related to {b.title}"
    :married => Revelation.bond(a, :married, b).sentence()
    :twin => Revelation.bond(a, :twin, b).sentence()
    :shares_parent => "{a.title} shares a parent with {b.title}"
    :collateral => "neither of {a.title} and {b.title} descends from the other"
  }
}
