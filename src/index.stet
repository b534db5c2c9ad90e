// Says in one step whether some noted fact covers another.
import ./cast { Face }
import ./fact { Fact }

pub const slots = 2400

// Each slot has the strength of the strongest fact that's been added there, or else 0.
pub type Index { strongest: [u16; slots] }

pub fn Index.new() -> Index {
  claim every fact: Fact { not result.covers(fact) }

  Index { strongest: [0; slots] }
}

pub fn Index.covers(self, fact: Fact) -> Bool { @strongest[slot(fact)] >= strength(fact) }

pub fn Index.add(edit self, new: Fact) {
  claim every fact: Fact {
    @covers(fact) == ((old self).covers(fact) or new.covers(fact))
  }

  if not @covers(new) { @strongest[slot(new)] = strength(new) }
}

// Two facts share a slot only if one covers the other.
pub fn slot(fact: Fact) -> Int {
  match fact {
    :absurd => 0
    :at_least(face, _) => 6 + Int(face)
    :line(:back_from_the_dead(face)) => 12 + Int(face)
    :line(:single(face)) => 18 + Int(face)
    :line(:only_child(face)) => 24 + Int(face)
    :gap(a, b, _) => 36 + pair(a, b)
    :tie(a, tie, b) => 72 + pair(a, b) + 36 * Int(tie)
    :line(:bond(a, bond, b)) => 500 + pair(a, b) + 36 * Int(bond)
    :at_most(face, age) => 1200 + Int(face) + 6 * age
    :line(:aged(face, age)) => 1800 + Int(face) + 6 * age
  }
}

fn pair(a: Face, b: Face) -> Int { Int(a) + 6 * Int(b) }

fn strength(fact: Fact) -> u16 {
  match fact {
    :gap(_, _, years) => u16(years + 1)
    :at_least(_, age) => u16(age + 1)
    else => 1
  }
}
