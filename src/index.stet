// Says in one step whether some noted fact covers another.
import ./cast { Age, Face, age_count, cast_size, pair_count, youngest }
import ./fact { Fact, Tie }
import ./revelation { Bond }

// Each kind of fact has a range of slots, which starts where the one before it ends.
const absurd_slot = 0
const at_least_start = absurd_slot + 1
const back_start = at_least_start + cast_size
const single_start = back_start + cast_size
const only_child_start = single_start + cast_size
const gap_start = only_child_start + cast_size
const tie_start = gap_start + pair_count
const bond_start = tie_start + Tie.all.size * pair_count
const at_most_start = bond_start + Bond.all.size * pair_count
const aged_start = at_most_start + age_count * cast_size
pub const slots = aged_start + age_count * cast_size

// Each slot has the strength of the strongest fact that's been added there, or else 0.
pub type Index { strongest: [u16; slots] }

pub fn Index.new() -> Index {
  claim every fact: Fact { not result.covers(fact) }

  Index { strongest: [0; slots] }
}

pub fn Index.covers(self, fact: Fact) -> Bool { @strongest[slot(fact)] >= strength(fact) }

pub fn Index.add(edit self, new: Fact) {
  claim every fact: Fact {
    @covers(fact) == ((old self).covers(fact) or new.covers(fact))
  }

  if not @covers(new) { @strongest[slot(new)] = strength(new) }
}

// Two facts share a slot only if one covers the other, or else the claim on `add` would be false.
pub fn slot(fact: Fact) -> Int {
  match fact {
    :absurd => absurd_slot
    :at_least(face, _) => at_least_start + Int(face)
    :line(:back_from_the_dead(face)) => back_start + Int(face)
    :line(:single(face)) => single_start + Int(face)
    :line(:only_child(face)) => only_child_start + Int(face)
    :gap(a, b, _) => gap_start + pair(a, b)
    :tie(a, tie, b) => tie_start + pair(a, b) + pair_count * Int(tie)
    :line(:bond(a, bond, b)) => bond_start + pair(a, b) + pair_count * Int(bond)
    :at_most(face, age) => at_most_start + face_and_age(face, age)
    :line(:aged(face, age)) => aged_start + face_and_age(face, age)
  }
}

fn pair(a: Face, b: Face) -> Int { Int(a) + cast_size * Int(b) }
fn face_and_age(face: Face, age: Age) -> Int { Int(face) + cast_size * (age - youngest) }

// Of two facts in one slot, the stronger covers the other. It starts at 1, as 0 is an empty slot.
fn strength(fact: Fact) -> u16 {
  match fact {
    :gap(_, _, years) => u16(years + 1)
    :at_least(_, age) => u16(age + 1)
    else => 1
  }
}
