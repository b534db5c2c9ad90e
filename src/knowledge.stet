// What a list of facts tells us, once the rules have nothing to add to it.
import ./cast { Face, age_count, cast_size, pair_count, youngest }
import ./fact { Fact, Tie, combine, highest_floor, implied_by, widest_gap }
import ./revelation { Bond }

pub spec fn knows(facts: [Fact], fact: Fact) -> Bool {
  fact.is_trivial() or any noted in facts { noted.covers(fact) }
}

pub fn is_known(facts: [Fact], fact: Fact) -> Bool {
  claim result == knows(facts, fact)

  fact.is_trivial() or facts.any(noted => noted.covers(fact))
}

pub spec fn tied(facts: [Fact], a: Face, tie: Tie, b: Face) -> Bool {
  knows(facts, :tie(a, tie, b))
}

pub spec fn knows_all(facts: [Fact], wanted: [Fact]) -> Bool {
  every fact in wanted { knows(facts, fact) }
}

pub spec fn has_combined(facts: [Fact], first: Fact, second: Fact) -> Bool {
  if combine(first, second) is some(fact) { knows(facts, fact) }
}

// Whether all that follows from the first `count` facts is known.
pub spec fn is_studied(facts: [Fact], count: Int) -> Bool {
  count <= facts.size and every later in 0..count {
    knows_all(facts, implied_by(facts[later])) and every earlier in 0..later {
      has_combined(facts, facts[later], facts[earlier])
        and has_combined(facts, facts[earlier], facts[later])
    }
  }
}

// Whether the rules lead to nothing new, and haven't led to a contradiction.
pub spec fn is_settled(facts: [Fact]) -> Bool {
  opaque

  not facts.has(:absurd)
    and (every fact in facts { knows_all(facts, implied_by(fact)) })
    and every first in facts {
      every second in facts { first == second or has_combined(facts, first, second) }
    }
}

// What the rules make of one settled fact is known.
pub proof fn from_one(facts: [Fact], fact: Fact) {
  require is_settled(facts)
  claim not knows(facts, :absurd)
  claim if facts.has(fact) { knows_all(facts, implied_by(fact)) }
}

// What the rules make of two settled facts is known.
pub proof fn from_two(facts: [Fact], first: Fact, second: Fact) {
  require is_settled(facts)
  claim not knows(facts, :absurd)
  claim if facts.has(first) and facts.has(second) and first != second {
    has_combined(facts, first, second)
  }
}

// Adding facts loses nothing.
pub proof fn still_knows(facts: [Fact], more: [Fact], count: Int) {
  require facts.is_prefix_of(more), is_studied(facts, count)
  claim every fact: Fact {
    if knows(facts, fact) { knows(more, fact) }
  }

  claim is_studied(more, count)
}

pub spec fn has_no_repeat(facts: [Fact]) -> Bool {
  every later in 0..facts.size {
    every earlier in 0..later { facts[earlier] != facts[later] }
  }
}

// Each kind of fact has a range of serial numbers, which starts where the one before it ends.
const absurd_serial = 0
const tie_start = absurd_serial + 1
const at_most_start = tie_start + Tie.all.size * pair_count
const at_least_start = at_most_start + age_count * cast_size
const gap_start = at_least_start + (highest_floor + 1) * cast_size
const back_start = gap_start + (widest_gap + 1) * pair_count
const single_start = back_start + cast_size
const only_child_start = single_start + cast_size
const aged_start = only_child_start + cast_size
const bond_start = aged_start + age_count * cast_size
pub const most_facts = bond_start + Bond.all.size * pair_count

// Gives each fact a number of its own, below `most_facts`, which only serves to count them. A slot
// in the index wouldn't do, since the gaps between two faces share one, as a face's floors do.
spec fn serial(fact: Fact) -> Int {
  match fact {
    :absurd => absurd_serial
    :tie(a, tie, b) => tie_start + Int(a) + cast_size * Int(b) + pair_count * Int(tie)
    :at_most(face, age) => at_most_start + Int(face) + cast_size * (age - youngest)
    :at_least(face, age) => at_least_start + Int(face) + cast_size * age
    :gap(a, b, years) => gap_start + Int(a) + cast_size * Int(b) + pair_count * years
    :line(:back_from_the_dead(face)) => back_start + Int(face)
    :line(:single(face)) => single_start + Int(face)
    :line(:only_child(face)) => only_child_start + Int(face)
    :line(:aged(face, age)) => aged_start + Int(face) + cast_size * (age - youngest)
    :line(:bond(a, bond, b)) => bond_start + Int(a) + cast_size * Int(b) + pair_count * Int(bond)
  }
}

// There are only so many facts, which is why the solver stops.
pub proof fn facts_run_out(facts: [Fact]) {
  require has_no_repeat(facts)
  claim facts.size <= most_facts

  pigeonhole_in_range(facts, fact => serial(fact), 0, most_facts)
}
