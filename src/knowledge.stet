// What a list of facts tells us, once the rules have nothing to add to it.
import ./cast { Face }
import ./fact { Fact, Tie, combine, implied_by }

pub spec fn knows(facts: [Fact], fact: Fact) -> Bool {
  fact.is_trivial() or any noted in facts { noted.covers(fact) }
}

pub fn is_known(facts: [Fact], fact: Fact) -> Bool {
  claim result == knows(facts, fact)

  fact.is_trivial() or facts.any(noted => noted.covers(fact))
}

pub spec fn tied(facts: [Fact], a: Face, tie: Tie, b: Face) -> Bool {
  knows(facts, :tie(a, tie, b))
}

pub spec fn knows_all(facts: [Fact], wanted: [Fact]) -> Bool {
  every fact in wanted { knows(facts, fact) }
}

pub spec fn has_combined(facts: [Fact], first: Fact, second: Fact) -> Bool {
  if combine(first, second) is some(fact) { knows(facts, fact) }
}

// Whether all that follows from the first `count` facts is known.
pub spec fn is_studied(facts: [Fact], count: Int) -> Bool {
  count <= facts.size and every later in 0..count {
    knows_all(facts, implied_by(facts[later])) and every earlier in 0..later {
      has_combined(facts, facts[later], facts[earlier])
        and has_combined(facts, facts[earlier], facts[later])
    }
  }
}

// Whether the rules lead to nothing new, and haven't led to a contradiction.
pub spec fn is_settled(facts: [Fact]) -> Bool {
  opaque

  not facts.has(:absurd)
    and (every fact in facts { knows_all(facts, implied_by(fact)) })
    and every first in facts {
      every second in facts { first == second or has_combined(facts, first, second) }
    }
}

// What the rules make of one settled fact is known.
pub proof fn from_one(facts: [Fact], fact: Fact) {
  require is_settled(facts)
  claim not knows(facts, :absurd)
  claim if facts.has(fact) { knows_all(facts, implied_by(fact)) }
}

// What the rules make of two settled facts is known.
pub proof fn from_two(facts: [Fact], first: Fact, second: Fact) {
  require is_settled(facts)
  claim not knows(facts, :absurd)
  claim if facts.has(first) and facts.has(second) and first != second {
    has_combined(facts, first, second)
  }
}

// Adding facts loses nothing.
pub proof fn still_knows(facts: [Fact], more: [Fact], count: Int) {
  require facts.is_prefix_of(more), is_studied(facts, count)
  claim every fact: Fact {
    if knows(facts, fact) { knows(more, fact) }
  }

  claim is_studied(more, count)
}

pub spec fn has_no_repeat(facts: [Fact]) -> Bool {
  every later in 0..facts.size {
    every earlier in 0..later { facts[earlier] != facts[later] }
  }
}

pub const most_facts = 20_000

// Gives each fact a number of its own, below `most_facts`.
spec fn serial(fact: Fact) -> Int {
  match fact {
    :absurd => 0
    :tie(a, tie, b) => 1 + Int(a) + 6 * Int(b) + 36 * Int(tie)
    :at_most(face, age) => 1000 + Int(face) + 6 * age
    :at_least(face, age) => 2000 + Int(face) + 6 * age
    :gap(a, b, years) => 5000 + Int(a) + 6 * Int(b) + 36 * years
    :line(:back_from_the_dead(face)) => 13_000 + Int(face)
    :line(:single(face)) => 13_100 + Int(face)
    :line(:only_child(face)) => 13_200 + Int(face)
    :line(:aged(face, age)) => 14_000 + Int(face) + 6 * age
    :line(:bond(a, bond, b)) => 15_000 + Int(a) + 6 * Int(b) + 36 * Int(bond)
  }
}

pub proof fn facts_run_out(facts: [Fact]) {
  require has_no_repeat(facts)
  claim facts.size <= most_facts

  pigeonhole_in_range(facts, fact => serial(fact), 0, most_facts)
}
