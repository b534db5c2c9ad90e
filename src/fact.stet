// The simple facts that revelations break down into, and the rules that lead from facts to more.
// Each rule is proved to hold in every lawful tree, so no chain of them can reach a false verdict.
import ./cast { Age, Face, cast_size, generation, oldest, youngest }
import ./premises
import ./revelation { Bond, Revelation }
import ./tree { Tree, descends, descent_is_transitive, lawful, related }

pub table Tie   | is_mutual: Bool {
  same          | true
  apart         | true
  parent        | false
  not_parent    | false
  ancestor      | false
  related       | true
  unrelated     | true
  married       | true
  twin          | true
  shares_parent | true
  collateral    | true
}

// The rules only add to a number that's within a lifetime, since a larger one has already doomed
// the plot. So there are only so many facts, and a search for them comes to an end.
pub const widest_gap = 2 * oldest  // It's the sum of two gaps.
pub const highest_floor = oldest + widest_gap

pub type Gap = Int where 0 <= it <= widest_gap
pub type Floor = Int where 0 <= it <= highest_floor

pub type Fact =
  | tie(Face, Tie, Face)
  | gap(Face, Face, Gap)  // The first face is at least this many years older than the second.
  | at_least(Face, Floor)
  | at_most(Face, Age)
  | line(Revelation)  // The whole line is true, including whatever the simpler facts leave out.
  | absurd

pub spec fn holds(tree: Tree, fact: Fact) -> Bool {
  match fact {
    :tie(a, :same, b) => tree.is_same(a, b)
    :tie(a, :apart, b) => not tree.is_same(a, b)
    :tie(a, :parent, b) => tree.is_parent(a, b)
    :tie(a, :not_parent, b) => not tree.is_parent(a, b)
    :tie(a, :ancestor, b) => descends(tree, b, a) and tree.age(a) >= tree.age(b) + generation
    :tie(a, :related, b) => related(tree, a, b)
    :tie(a, :unrelated, b) => not related(tree, a, b)
    :tie(a, :married, b) => tree.is_married(a, b)
    :tie(a, :twin, b) => tree.is_twin(a, b)
    :tie(a, :shares_parent, b) => any parent: Face {
      tree.is_parent(parent, a) and tree.is_parent(parent, b)
    }
    :tie(a, :collateral, b) => not descends(tree, a, b) and not descends(tree, b, a)
    :gap(a, b, years) => tree.age(a) >= tree.age(b) + years
    :at_least(face, age) => tree.age(face) >= age
    :at_most(face, age) => tree.age(face) <= age
    :line(line) => tree.satisfies(line)
    :absurd => false
  }
}

pub spec fn all_hold(tree: Tree, facts: [Fact]) -> Bool {
  every fact in facts { holds(tree, fact) }
}

// Returns what follows from one fact alone.
pub fn implied_by(fact: Fact) -> List<Fact> {
  claim never panics
  claim every tree: Tree {
    if lawful(tree) and holds(tree, fact) { all_hold(tree, result) }
  }

  match fact {
    :tie(a, :same, b) if a.sex != b.sex => [:absurd]
    :tie(a, :apart | :ancestor | :unrelated, b) if a == b => [:absurd]
    :tie(a, :same, b) => [:tie(b, :same, a), :gap(a, b, 0)]
    :tie(a, :parent, b) => [:tie(a, :ancestor, b)]
    :tie(a, :ancestor, b) => [:gap(a, b, generation), :tie(a, :related, b)]
    :tie(a, :married, b) => [:tie(b, :married, a), :tie(a, :unrelated, b)]
    :tie(a, :twin, b) => [:tie(b, :twin, a), :gap(a, b, 0)]
    :tie(a, tie, b) => if tie.is_mutual { [:tie(b, tie, a)] } else { [] }
    :gap(a, _, years) => [:at_least(a, youngest + years)]
    :at_least(_, age) if age > oldest => [:absurd]
    :line(line) => premises.outright(line)
    :at_least(_, _) | :at_most(_, _) | :absurd => []
  }
}

// Returns what follows from two facts together. The order matters, so callers try both.
pub fn combine(first: Fact, second: Fact) -> Fact? {
  claim never panics
  claim every tree: Tree {
    if lawful(tree) and holds(tree, first) and holds(tree, second) and result is some(fact) {
      holds(tree, fact)
    }
  }

  match (first, second) {
    (:tie(a, one, b), :tie(c, other, d)) => combine_ties(a, one, b, c, other, d)
    (:gap(a, b, m), :gap(c, d, n)) if b == c and a != d => if max(m, n) <= oldest {
      :gap(a, d, m + n)
    } else {
      none
    }
    (:gap(_, b, m), :gap(c, _, n)) if b == c and m + n > 0 => :absurd
    (:gap(a, b, years), :at_least(c, age)) if b == c and age <= oldest => :at_least(a, age + years)
    (:at_least(a, low), :at_most(b, high)) if a == b and low > high => :absurd
    (:line(line), :tie(a, tie, b)) => combine_line_and_tie(line, a, tie, b)
    (:line(line), :line(:bond(a, bond, b))) if forbids(line, a, bond, b) => :absurd
    else => none
  }
}

fn combine_ties(a: Face, one: Tie, b: Face, c: Face, other: Tie, d: Face) -> Fact? {
  claim every tree: Tree {
    if lawful(tree)
        and holds(tree, :tie(a, one, b))
        and holds(tree, :tie(c, other, d))
        and result is some(fact) {
      holds(tree, fact)
    }
  }

  prove every tree: Tree, x: Face, y: Face, z: Face {
    if descends(tree, x, y) and descends(tree, y, z) { descends(tree, x, z) }
  } by {
    descent_is_transitive(tree, x, y, z)
  }

  match (one, other) {
    (:parent, :not_parent) | (:related, :unrelated) | (:same | :ancestor, :collateral)
      if a == c and b == d => :absurd
    (:same, :apart | :unrelated | :married | :twin) if (a, b) == (c, d) or (a, b) == (d, c) =>
      :absurd
    (:same, _) if a == c => :tie(b, other, d)
    (:same, _) if a == d => :tie(c, other, b)
    // A child has one mother and one father, who aren't blood relatives.
    (:parent, :parent) if b == d => :tie(a, if a.sex == c.sex { :same } else { :unrelated }, c)
    (:parent, :parent) if a == c => :tie(b, :shares_parent, d)
    (:married, :married) if a == c => :tie(b, :same, d)
    (:parent, :twin) if b == c => :tie(a, :parent, d)
    (:ancestor, :ancestor) if b == c => :tie(a, :ancestor, d)
    (:ancestor, :ancestor) if a == c => :tie(b, :related, d)
    else => none
  }
}

// Returns what follows from a tie, given a line that rules something out.
fn combine_line_and_tie(line: Revelation, a: Face, tie: Tie, b: Face) -> Fact? {
  claim every tree: Tree {
    if lawful(tree)
        and tree.satisfies(line)
        and holds(tree, :tie(a, tie, b))
        and result is some(fact) {
      holds(tree, fact)
    }
  }

  match (line, tie) {
    (:bond(c, :not_married, d), :married) if a == c and b == d => :absurd
    (:bond(c, :half_sibling, d), :twin) if a == c and b == d => :absurd
    (:single(c), :married) if a == c => :absurd
    (:bond(c, :not_grandparent, d), :parent) if a == c => :tie(b, :not_parent, d)
    (:bond(c, :not_sibling, d), :shares_parent) if a == c and b == d => one_child(a, b)
    (:only_child(c), :shares_parent) if a == c => one_child(a, b)
    else => none
  }
}

// Two faces that share a parent, and aren't siblings, have to be one person.
fn one_child(a: Face, b: Face) -> Fact {
  if a.sex == b.sex { :tie(a, :same, b) } else { :absurd }
}

// Whether the line flatly rules the bond out. Casting the bond's link would show that too, but in
// many more words.
fn forbids(line: Revelation, a: Face, bond: Bond, b: Face) -> Bool {
  claim every tree: Tree {
    if result {
      not (tree.satisfies(line) and tree.satisfies(:bond(a, bond, b)))
    }
  }

  match (line, bond) {
    (:bond(c, :not_grandparent, d), :grandparent) => a == c and b == d
    (:bond(c, :not_sibling, d), :sibling | :twin) => (a, b) == (c, d) or (a, b) == (d, c)
    (:only_child(c), :sibling | :twin) => a == c or b == c
    else => false
  }
}

type Topic = identity | ages | descent | blood | household

// Two facts only combine if they meet at one face, on one topic. These have a bit for each place
// where a fact can meet another, as the first of the two and as the second.
pub data Hooks { first: u32, second: u32 }

fn hook(topic: Topic, face: Face) -> u32 { u32(1) << (cast_size * Int(topic) + Int(face)) }

pub fn Fact.hooks(self) -> Hooks { Hooks { first: @first_hooks(), second: @second_hooks() } }

fn Fact.first_hooks(self) -> u32 {
  match self {
    :tie(a, :same, _) => hook(:identity, a)
    :gap(_, a, _) | :at_least(a, _) => hook(:ages, a)
    :tie(a, :ancestor, b) => hook(:descent, a) | hook(:descent, b)
    :tie(a, :related, _) => hook(:blood, a)
    :tie(a, :parent, b) => hook(:household, a) | hook(:household, b)
    :tie(a, :married, _) | :line(:single(a) | :only_child(a)) => hook(:household, a)
    :line(:bond(a, :not_married | :half_sibling | :not_grandparent | :not_sibling, _)) =>
      hook(:household, a)
    else => 0
  }
}

fn Fact.second_hooks(self) -> u32 {
  match self {
    :tie(a, tie, b) => hook(:identity, a) | hook(:identity, b) | match tie {
      :ancestor | :collateral => hook(:descent, a)
      :unrelated => hook(:blood, a)
      :parent => hook(:household, a) | hook(:household, b)
      :not_parent | :married | :twin | :shares_parent => hook(:household, a)
      :same | :apart | :related => 0
    }
    :gap(a, _, _) | :at_least(a, _) | :at_most(a, _) => hook(:ages, a)
    :line(:bond(a, :grandparent | :sibling | :twin, b)) => hook(:household, a) | hook(:household, b)
    else => 0
  }
}

pub fn Hooks.catch_on(self, other: Hooks) -> Bool {
  claim every first: Fact, second: Fact {
    if not result and first.hooks() == self and second.hooks() == other {
      combine(first, second) is none
    }
  }

  prove every first: Fact, second: Fact {
    if combine(first, second) is not none { (first.first_hooks() & second.second_hooks()) != 0 }
  } by {
    facts_meet(first, second)
  }

  (@first & other.second) != 0
}

spec fn has_hook(hooks: u32, topic: Topic, face: Face) -> Bool { (hooks & hook(topic, face)) != 0 }

spec fn meet(first: Fact, second: Fact, topic: Topic, face: Face) -> Bool {
  has_hook(first.first_hooks(), topic, face) and has_hook(second.second_hooks(), topic, face)
}

proof fn facts_meet(first: Fact, second: Fact) {
  require combine(first, second) is not none
  claim (first.first_hooks() & second.second_hooks()) != 0

  match first {
    :tie(a, :same, _) => prove meet(first, second, :identity, a)
    :gap(_, a, _) | :at_least(a, _) => prove meet(first, second, :ages, a)
    :tie(a, :ancestor, b) => prove meet(first, second, :descent, a) or meet(first, second, :descent, b)
    :tie(a, :related, _) => prove meet(first, second, :blood, a)
    :tie(a, _, b) => prove meet(first, second, :household, a) or meet(first, second, :household, b)
    :line(:single(a) | :only_child(a) | :bond(a, _, _)) => prove meet(first, second, :household, a)
    else => {}
  }
}

// Whether the other fact adds nothing to this one.
pub fn Fact.covers(self, other: Fact) -> Bool {
  match (self, other) {
    (:gap(a, b, m), :gap(c, d, n)) => a == c and b == d and m >= n
    (:at_least(a, m), :at_least(b, n)) => a == b and m >= n
    else => self == other
  }
}

// Whether the fact is one that holds in every tree, and leads nowhere.
pub fn Fact.is_trivial(self) -> Bool {
  match self {
    :tie(a, :same | :related | :not_parent, b) => a == b
    :gap(a, b, years) => a == b and years <= 0
    :at_least(_, age) => age <= youngest
    else => false
  }
}

test "two mothers of one child are one woman" {
  expect combine(:tie(:blair, :parent, :rex), :tie(:celeste, :parent, :rex))
    == :tie(:blair, :same, :celeste)
}

test "gaps in age add up, and can't go round in a circle" {
  expect combine(:gap(:rex, :blair, 18), :gap(:blair, :victor, 1)) == :gap(:rex, :victor, 19)
  expect combine(:gap(:rex, :blair, 1), :gap(:blair, :rex, 0)) == :absurd
  expect combine(:gap(:rex, :blair, 0), :gap(:blair, :rex, 0)) is none
}

test "the oldest age is possible, and the next is not" {
  expect implied_by(:at_least(:rex, 99)).is_empty()
  expect implied_by(:at_least(:rex, 100)).has(:absurd)
}
