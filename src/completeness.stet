// The proof that the rules in fact.stet miss nothing: once they've run their course without a
// contradiction, the tree that has just the known ties is lawful, and bears the facts out.
import ./cast { Face, oldest }
import ./fact { Fact, Tie, holds }
import ./knowledge { from_one, from_two, is_settled, tied }
import ./tree { Tree }

// Whether the tree has just the known identities, parents and marriages, and ages that fit.
pub spec fn mirrors(tree: Tree, facts: [Fact]) -> Bool {
  is_settled(facts)
    and (every a: Face, b: Face { tree.is_same(a, b) == tied(facts, a, :same, b) })
    and (every a: Face, b: Face { tree.is_parent(a, b) == tied(facts, a, :parent, b) })
    and (every a: Face, b: Face { tree.is_married(a, b) == tied(facts, a, :married, b) })
    and (every face: Face { tree.has_lawful_parents(face) })
    and every fact in facts { fact is :tie(_, _, _) | :absurd or holds(tree, fact) }
}

pub proof fn identity_is_an_equivalence(facts: [Fact], a: Face, b: Face, c: Face) {
  require is_settled(facts)
  claim if tied(facts, a, :same, b) {
    a.sex == b.sex
      and tied(facts, b, :same, a)
      and tied(facts, a, :same, c) == tied(facts, b, :same, c)
  }

  from_one(facts, :tie(a, :same, b))
  from_two(facts, :tie(a, :same, b), :tie(a, :same, c))
  from_two(facts, :tie(b, :same, a), :tie(b, :same, c))
}

// A tie between two faces is also known of their other faces.
pub proof fn ties_follow_the_person(
  facts: [Fact],
  a: Face,
  new_a: Face,
  tie: Tie,
  b: Face,
  new_b: Face,
) {
  require is_settled(facts), tie is not :same | :related | :not_parent
  claim if tied(facts, a, :same, new_a) and tied(facts, b, :same, new_b) {
    tied(facts, a, tie, b) == tied(facts, new_a, tie, new_b)
  }

  identity_is_an_equivalence(facts, a, new_a, a)
  identity_is_an_equivalence(facts, b, new_b, b)
  new_face(facts, a, new_a, tie, b)
  new_face(facts, b, new_b, tie, new_a)
  new_face(facts, new_a, a, tie, new_b)
  new_face(facts, new_b, b, tie, a)
}

proof fn new_face(facts: [Fact], face: Face, new: Face, tie: Tie, other: Face) {
  require is_settled(facts), tie is not :same | :related | :not_parent
  claim if tied(facts, face, :same, new) and tied(facts, face, tie, other) {
    tied(facts, new, tie, other)
  }

  claim if tied(facts, face, :same, new) and tied(facts, other, tie, face) {
    tied(facts, other, tie, new)
  }

  identity_is_an_equivalence(facts, face, new, face)
  from_two(facts, :tie(face, :same, new), :tie(face, tie, other))
  from_two(facts, :tie(face, :same, new), :tie(other, tie, face))
  if other == face {
    from_two(facts, :tie(face, :same, new), :tie(new, tie, face))
    from_two(facts, :tie(new, :same, face), :tie(new, tie, new))
  }
}

// Everyone has one mother, one father and one spouse at most, under however many faces.
pub proof fn relatives_are_unique(facts: [Fact], face: Face, relative: Face, other: Face) {
  require is_settled(facts)
  claim if tied(facts, relative, :parent, face) {
    tied(facts, relative, :same, other)
      == (other.sex == relative.sex and tied(facts, other, :parent, face))
  }

  claim if tied(facts, face, :married, relative) {
    tied(facts, relative, :same, other) == tied(facts, face, :married, other)
  }

  identity_is_an_equivalence(facts, relative, other, other)
  new_face(facts, relative, other, :parent, face)
  new_face(facts, relative, other, :married, face)
  from_two(facts, :tie(relative, :parent, face), :tie(other, :parent, face))
  from_two(facts, :tie(face, :married, relative), :tie(face, :married, other))
}
