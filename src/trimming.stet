// Cuts a group of faces out of a family tree.
import ./cast { Face, cast_size }
import ./group { Group, union }
import ./likeness { blood_is_kept, have_same_ties, line_is_kept }
import ./revelation { Revelation }
import ./tree { Person, Tree, lawful, lawful_pair, related }

// Whether the face has no other face, parent, child or spouse.
pub spec fn stands_alone(tree: Tree, face: Face) -> Bool {
  every other: Face {
    (other == face or not tree.is_same(face, other))
      and not tree.is_parent(other, face)
      and not tree.is_parent(face, other)
      and not tree.is_married(other, face)
      and not tree.is_married(face, other)
  }
}

// Makes each face of the group a stranger to everyone.
pub fn without(tree: Tree, group: Group) -> Tree {
  // Those who remain keep their ages and their ties to each other, and there are no other ties.
  claim every face: Face { group.has(face) or result.age(face) == tree.age(face) }
  claim every a: Face, b: Face {
    both_remain = not group.has(a) and not group.has(b)
    result.is_same(a, b) == (a == b or (both_remain and tree.is_same(a, b)))
      and result.is_parent(a, b) == (both_remain and tree.is_parent(a, b))
      and result.is_married(a, b) == (both_remain and tree.is_married(a, b))
  }

  // two_cuts_make_one needs to know just how the result is stored.
  claim every face: Face {
    result.leads[Int(face)] == lead_without(tree, group, face)
      and result.people[Int(face)] == person_without(tree, group, face)
  }

  var rest = tree
  for index, face in Face.all {
    invariant every done: Face {
      if Int(done) < index {
        rest.leads[Int(done)] == lead_without(tree, group, done)
          and rest.people[Int(done)] == person_without(tree, group, done)
      }
    }

    rest.leads[index] = lead_without(tree, group, face)
    rest.people[index] = person_without(tree, group, face)
  }

  prove every a: Face, b: Face {
    rest.is_same(a, b) == (a == b or (not group.has(a) and not group.has(b) and tree.is_same(a, b)))
  }

  prove every relative: Face?, face: Face {
    (remaining_face(tree, group, relative) is some(left) and rest.is_same(left, face))
      == (relative is some(named) and tree.is_same(named, face) and not group.has(face))
  }

  rest
}

fn lead_without(tree: Tree, group: Group, face: Face) -> Face {
  if group.has(face) { face } else { remaining_face(tree, group, face) else face }
}

fn person_without(tree: Tree, group: Group, face: Face) -> Person {
  if group.has(face) { return Person { age: face.looks } }
  person = tree.person(face)
  Person {
    age: person.age,
    mother: remaining_face(tree, group, person.mother),
    father: remaining_face(tree, group, person.father),
    spouse: remaining_face(tree, group, person.spouse),
  }
}

// Returns the first of a person's faces that isn't in the group, if there is one.
fn remaining_face(tree: Tree, group: Group, person: Face?) -> Face? {
  known_as = try person
  Face.all.first_where(face => tree.is_same(face, known_as) and not group.has(face))
}

pub proof fn two_cuts_make_one(tree: Tree, first: Group, second: Group) {
  claim without(without(tree, first), second) == without(tree, union(first, second))

  rest = without(tree, first)
  both = union(first, second)
  prove every face: Face { rest.person(face) == person_without(tree, first, face) }
  prove every person: Face? {
    remaining_face(rest, second, remaining_face(tree, first, person))
      == remaining_face(tree, both, person)
  }

  prove every face: Face {
    person_without(rest, second, face) == person_without(tree, both, face)
      and lead_without(rest, second, face) == lead_without(tree, both, face)
  }

  prove every index in 0..cast_size {
    without(rest, second).people[index] == without(tree, both).people[index]
      and without(rest, second).leads[index] == without(tree, both).leads[index]
  } by {
    prove Int(Face.all[index]) == index
  }
}

// A tree still fits after a cut of faces that have no ties, and that no line names.
pub proof fn strangers_can_be_cut(tree: Tree, group: Group, plot: [Revelation]) {
  require tree.fits(plot)
  require every face: Face {
    if group.has(face) {
      stands_alone(tree, face) and every line in plot { not line.names(face) }
    }
  }

  claim without(tree, group).fits(plot)

  rest = without(tree, group)
  prove have_same_ties(tree, rest)
  prove every a: Face, b: Face { related(rest, a, b) == related(tree, a, b) } by {
    blood_is_kept(tree, rest, a, b)
  }

  prove every face: Face { rest.has_lawful_parents(face) } by {
    prove rest.person(face) == person_without(tree, group, face)
    prove tree.has_lawful_parents(face)
  }

  prove every a: Face, b: Face { lawful_pair(rest, a, b) } by { prove lawful_pair(tree, a, b) }
  prove every line in plot { rest.satisfies(line) } by { line_is_kept(tree, rest, line) }
}
