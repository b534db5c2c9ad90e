// The solver may cast a third party for one line, and then find that another would have done. This
// cuts such spare faces out of the family, so that they go offstage with the bystanders.
import ./cast { Face, cast_size }
import ./revelation { Revelation }
import ./stage { is_named, offstage_line, stands_alone }
import ./tree { Person, Tree }

// Some of the cast, with a bit for each face.
type Group = u8 where it <= everyone
const everyone: u8 = (1 << cast_size) - 1

fn is_in(face: Face, group: Group) -> Bool { ((group >> Int(face)) & 1) == 1 }
fn members(group: Group) -> List<Face> { Face.all.filter(face => is_in(face, group)) }

// Whether no line names any of the group, and the tree would fit without them all.
spec fn is_spare(group: Group, tree: Tree, plot: [Revelation]) -> Bool {
  without(tree, group).fits(plot)
    and every face: Face { not (is_in(face, group) and is_named(face, plot)) }
}

// Whether any unnamed faces that the tree could do without have no part in it already.
pub spec fn has_nobody_to_spare(tree: Tree, plot: [Revelation]) -> Bool {
  every group: Group, face: Face {
    if is_spare(group, tree, plot) and is_in(face, group) { stands_alone(tree, face) }
  }
}

// Whether the tree is the one that was found, but for this group of spare faces.
spec fn is_trimmed(tree: Tree, gone: Group, found: Tree, plot: [Revelation]) -> Bool {
  if gone == 0 {
    tree == found
  } else {
    tree == without(found, gone) and is_spare(gone, found, plot)
  }
}

// Cuts off as many unnamed faces as can go together. Every group is tried, since some faces can
// only go if others do, and some only if others stay.
pub fn trim(found: Tree, plot: [Revelation]) -> Tree {
  claim if found.fits(plot) { result.fits(plot) }
  claim has_nobody_to_spare(result, plot)
  claim any cut: Group {
    is_trimmed(result, cut, found, plot) and every other: Group {
      if is_spare(other, found, plot) { other.count_ones() <= cut.count_ones() }
    }
  }

  var tree = found, gone: Group = 0
  for group in 1..everyone + 1 {
    invariant is_trimmed(tree, gone, found, plot)
    invariant every tried: Group {
      if tried < group and is_spare(tried, found, plot) { tried.count_ones() <= gone.count_ones() }
    }

    if can_go(group, found, plot) and is_better(group, gone) {
      gone = group
      tree = without(found, group)
    }
  }

  // If more faces could go, they'd have made a larger group together with those that did.
  prove every more: Group, face: Face {
    if is_spare(more, tree, plot) and is_in(face, more) { is_in(face, gone) }
  } by {
    both = union(gone, more)
    two_cuts_make_one(found, gone, more)
    prove is_spare(both, found, plot)
  }

  tree
}

fn can_go(group: Group, tree: Tree, plot: [Revelation]) -> Bool {
  claim result == is_spare(group, tree, plot)

  not members(group).any(face => plot.any(line => line.names(face)))
    and without(tree, group).fits(plot)
}

// The larger group is better, or in a tie the one whose line comes first alphabetically.
fn is_better(group: Group, other: Group) -> Bool {
  if group.count_ones() != other.count_ones() { return group.count_ones() > other.count_ones() }
  offstage_line(members(group)) < offstage_line(members(other))
}

// Makes each face of the group a stranger to everyone.
fn without(tree: Tree, gone: Group) -> Tree {
  // Those who remain keep their ages and their ties to each other, and there are no other ties.
  claim every face: Face { is_in(face, gone) or result.age(face) == tree.age(face) }
  claim every a: Face, b: Face {
    both_remain = not is_in(a, gone) and not is_in(b, gone)
    result.is_same(a, b) == (a == b or (both_remain and tree.is_same(a, b)))
      and result.is_parent(a, b) == (both_remain and tree.is_parent(a, b))
      and result.is_married(a, b) == (both_remain and tree.is_married(a, b))
  }

  // two_cuts_make_one needs to know just how the result is stored.
  claim every face: Face {
    result.leads[Int(face)] == lead_without(tree, gone, face)
      and result.people[Int(face)] == person_without(tree, gone, face)
  }

  var rest = tree
  for index, face in Face.all {
    invariant every done: Face {
      if Int(done) < index {
        rest.leads[Int(done)] == lead_without(tree, gone, done)
          and rest.people[Int(done)] == person_without(tree, gone, done)
      }
    }

    rest.leads[index] = lead_without(tree, gone, face)
    rest.people[index] = person_without(tree, gone, face)
  }

  prove every a: Face, b: Face {
    rest.is_same(a, b)
      == (a == b or (not is_in(a, gone) and not is_in(b, gone) and tree.is_same(a, b)))
  }

  prove every relative: Face?, face: Face {
    (remaining_face(tree, gone, relative) is some(left) and rest.is_same(left, face))
      == (relative is some(named) and tree.is_same(named, face) and not is_in(face, gone))
  }

  rest
}

fn lead_without(tree: Tree, gone: Group, face: Face) -> Face {
  if is_in(face, gone) { face } else { remaining_face(tree, gone, face) else face }
}

fn person_without(tree: Tree, gone: Group, face: Face) -> Person {
  if is_in(face, gone) { return Person { age: face.looks } }
  person = tree.person(face)
  Person {
    age: person.age,
    mother: remaining_face(tree, gone, person.mother),
    father: remaining_face(tree, gone, person.father),
    spouse: remaining_face(tree, gone, person.spouse),
  }
}

// Returns the first of a person's faces that isn't gone, if there is one.
fn remaining_face(tree: Tree, gone: Group, person: Face?) -> Face? {
  known_as = try person
  Face.all.first_where(face => tree.is_same(face, known_as) and not is_in(face, gone))
}

spec fn union(a: Group, b: Group) -> Group {
  claim every face: Face { is_in(face, result) == (is_in(face, a) or is_in(face, b)) }
  claim result == a or result.count_ones() > a.count_ones()

  a | b
}

proof fn two_cuts_make_one(tree: Tree, first: Group, second: Group) {
  claim without(without(tree, first), second) == without(tree, union(first, second))

  rest = without(tree, first)
  both = union(first, second)
  prove every face: Face { rest.person(face) == person_without(tree, first, face) }
  prove every person: Face? {
    remaining_face(rest, second, remaining_face(tree, first, person))
      == remaining_face(tree, both, person)
  }

  prove every face: Face {
    person_without(rest, second, face) == person_without(tree, both, face)
      and lead_without(rest, second, face) == lead_without(tree, both, face)
  }

  prove every index in 0..cast_size {
    without(rest, second).people[index] == without(tree, both).people[index]
      and without(rest, second).leads[index] == without(tree, both).leads[index]
  } by {
    prove Int(Face.all[index]) == index
  }
}
