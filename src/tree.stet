// Family trees, the laws that they obey, and what it takes for one to satisfy a revelation.
// This module defines what "possible" means. Every verdict is checked against it.
import ./cast { Age, Face, cast_size, generation, oldest, youngest }
import ./revelation { Bond, Revelation }

// A relative is named by any one of their faces, or is none if the tree doesn't show one.
pub data Person { age: Age, mother: Face? = none, father: Face? = none, spouse: Face? = none }

// Faces that have the same lead are one person, who is stored at the lead's position in `people`.
pub data Tree { leads: [Face; cast_size], people: [Person; cast_size] }

// Returns the tree in which every face is a stranger to every other.
pub fn Tree.of_strangers() -> Tree {
  var people = [Person { age: youngest }; cast_size]
  for face in Face.all { people[Int(face)].age = face.looks }
  Tree { leads: Face.all, people }
}

pub fn Tree.person(self, face: Face) -> Person { @people[Int(@leads[Int(face)])] }
pub fn Tree.age(self, face: Face) -> Age { @person(face).age }
pub fn Tree.is_same(self, a: Face, b: Face) -> Bool { @leads[Int(a)] == @leads[Int(b)] }

fn Tree.names(self, relative: Face?, face: Face) -> Bool {
  relative is some(named) and @is_same(named, face)
}

pub fn Tree.is_parent(self, parent: Face, child: Face) -> Bool {
  @names(@person(child).mother, parent) or @names(@person(child).father, parent)
}

fn Tree.is_grandparent(self, a: Face, b: Face) -> Bool {
  Face.all.any(link => @is_parent(a, link) and @is_parent(link, b))
}

pub fn Tree.is_married(self, a: Face, b: Face) -> Bool { @names(@person(a).spouse, b) }

pub fn Tree.is_sibling(self, a: Face, b: Face) -> Bool {
  not @is_same(a, b) and Face.all.any(parent => @is_parent(parent, a) and @is_parent(parent, b))
}

pub fn Tree.is_twin(self, a: Face, b: Face) -> Bool {
  @is_sibling(a, b)
    and @age(a) == @age(b)
    and Face.all.all(parent => @is_parent(parent, a) == @is_parent(parent, b))
}

fn Tree.is_half_sibling(self, a: Face, b: Face) -> Bool {
  @is_sibling(a, b) and Face.all.any(parent => @is_parent(parent, a) != @is_parent(parent, b))
}

// An uncle counts as an aunt.
fn Tree.is_aunt(self, a: Face, b: Face) -> Bool {
  Face.all.any(link => @is_sibling(a, link) and @is_parent(link, b))
}

fn Tree.is_married_to_sibling(self, a: Face, b: Face) -> Bool {
  Face.all.any(link => @is_married(a, link) and @is_sibling(link, b))
}

// Whether `face` is `elder` or one of their descendants. Parents are always older in a lawful tree,
// so the test of ages only serves to end the recursion in an unlawful one.
pub spec fn descends(tree: Tree, face: Face, elder: Face) -> Bool {
  decreases oldest - tree.age(face)

  tree.is_same(face, elder) or any parent: Face {
    tree.is_parent(parent, face)
      and tree.age(parent) > tree.age(face)
      and descends(tree, parent, elder)
  }
}

pub fn Tree.descends_from(self, face: Face, elder: Face) -> Bool {
  claim result == descends(self, face, elder)
  decreases oldest - @age(face)

  if @is_same(face, elder) { return true }
  for parent in Face.all {
    if @is_parent(parent, face) and @age(parent) > @age(face) and @descends_from(parent, elder) {
      return true
    }
  }

  false
}

// Whether they're one person, or one descends from the other, or both from a third.
pub spec fn related(tree: Tree, a: Face, b: Face) -> Bool {
  opaque

  any elder: Face { descends(tree, a, elder) and descends(tree, b, elder) }
}

fn Tree.is_related(self, a: Face, b: Face) -> Bool {
  claim result == related(self, a, b)

  Face.all.any(elder => @descends_from(a, elder) and @descends_from(b, elder))
}

// The laws of the show.
pub spec fn lawful(tree: Tree) -> Bool {
  every a: Face, b: Face { tree.has_lawful_parents(a) and lawful_pair(tree, a, b) }
}

pub spec fn lawful_pair(tree: Tree, a: Face, b: Face) -> Bool {
  (if tree.is_same(a, b) { a.sex == b.sex })
    and (if tree.is_parent(a, b) { tree.age(a) >= tree.age(b) + generation })
    and (if tree.is_married(a, b) { tree.is_married(b, a) and not related(tree, a, b) })
    and every child: Face {
      if tree.is_parent(a, child) and tree.is_parent(b, child) and a.sex != b.sex {
        not related(tree, a, b)
      }
    }
}

fn Tree.is_lawful(self) -> Bool {
  claim result == lawful(self)

  for index, a in Face.all {
    invariant every done: Face, b: Face {
      if Int(done) < index { @has_lawful_parents(done) and lawful_pair(self, done, b) }
    }

    if not @has_lawful_parents(a) { return false }
    for position, b in Face.all {
      invariant every done: Face {
        if Int(done) < position { lawful_pair(self, a, done) }
      }

      if not @is_lawful_pair(a, b) { return false }
    }
  }

  true
}

pub fn Tree.has_lawful_parents(self, child: Face) -> Bool {
  if @person(child).mother is some(mother) and mother.sex != :woman { return false }
  if @person(child).father is some(father) and father.sex != :man { return false }
  true
}

fn Tree.is_lawful_pair(self, a: Face, b: Face) -> Bool {
  claim result == lawful_pair(self, a, b)

  if @is_same(a, b) and a.sex != b.sex { return false }
  if @is_parent(a, b) and @age(a) < @age(b) + generation { return false }
  if @is_married(a, b) and not @is_married(b, a) { return false }
  not ((@is_married(a, b) or @have_child(a, b)) and @is_related(a, b))
}

fn Tree.have_child(self, a: Face, b: Face) -> Bool {
  a.sex != b.sex and Face.all.any(child => @is_parent(a, child) and @is_parent(b, child))
}

fn Tree.has_bond(self, a: Face, bond: Bond, b: Face) -> Bool {
  match bond {
    :parent => @is_parent(a, b)
    :not_parent => not @is_parent(a, b)
    :grandparent => @is_grandparent(a, b)
    :sibling => @is_sibling(a, b)
    :twin => @is_twin(a, b)
    :unrelated => not @is_related(a, b)
    :married => @is_married(a, b)
    :parent_in_law => Face.all.any(link => @is_parent(a, link) and @is_married(link, b))
    :step_parent =>
      not @is_parent(a, b) and Face.all.any(link => @is_married(a, link) and @is_parent(link, b))
    :older => @age(a) > @age(b)
    :same => @is_same(a, b)
    :seen_together => not @is_same(a, b)
    :not_grandparent => not @is_grandparent(a, b)
    :not_sibling => not @is_sibling(a, b)
    :not_married => not @is_married(a, b)
    :aunt => @is_aunt(a, b)
    :cousin => Face.all.any(link => @is_parent(link, a) and @is_aunt(link, b))
    :half_sibling => @is_half_sibling(a, b)
    :sibling_in_law => @is_married_to_sibling(a, b) or @is_married_to_sibling(b, a)
    :related => @is_related(a, b)
  }
}

pub fn Tree.satisfies(self, line: Revelation) -> Bool {
  match line {
    :bond(a, bond, b) => @has_bond(a, bond, b)
    :aged(face, age) => @age(face) == age
    :back_from_the_dead(face) => Face.all.any(other => other != face and @is_same(face, other))
    :single(face) => not Face.all.any(other => @is_married(face, other))
    :only_child(face) => not Face.all.any(other => @is_sibling(face, other))
  }
}

// Whether this tree shows that the plot makes sense.
pub fn Tree.fits(self, plot: [Revelation]) -> Bool {
  @is_lawful() and plot.all(line => @satisfies(line))
}

pub spec fn is_impossible(plot: [Revelation]) -> Bool {
  every tree: Tree { not tree.fits(plot) }
}

// An ancestor's ancestor is an ancestor.
pub proof fn descent_is_transitive(tree: Tree, face: Face, middle: Face, elder: Face) {
  require descends(tree, face, middle), descends(tree, middle, elder)
  claim descends(tree, face, elder)
  decreases oldest - tree.age(face)

  prove every parent: Face {
    if tree.is_parent(parent, face)
        and tree.age(parent) > tree.age(face)
        and descends(tree, parent, middle) {
      descends(tree, parent, elder)
    }
  } by {
    descent_is_transitive(tree, parent, middle, elder)
  }
}

// Nobody is a blood relative of their child's spouse.
pub proof fn in_laws_are_unrelated(tree: Tree, parent: Face, child: Face, spouse: Face) {
  require lawful(tree), tree.is_parent(parent, child), tree.is_married(child, spouse)
  claim not related(tree, parent, spouse)

  prove lawful_pair(tree, child, spouse) and lawful_pair(tree, parent, child)
  prove every elder: Face {
    if descends(tree, parent, elder) { descends(tree, child, elder) }
  }
}

// Nobody is their own sibling-in-law, since siblings never marry.
pub proof fn siblings_in_law(tree: Tree, a: Face, b: Face) {
  require lawful(tree), tree.satisfies(:bond(a, :sibling_in_law, b))
  claim not tree.is_same(a, b)

  prove every face: Face, spouse: Face, parent: Face {
    if tree.is_parent(parent, face) and tree.is_parent(parent, spouse) {
      not tree.is_married(face, spouse)
    }
  } by {
    child_descends(tree, face, parent, parent)
    child_descends(tree, spouse, parent, parent)
  }
}

// An aunt is a blood relative of her niece. She's never the niece herself, whose two parents would
// then be parent and child.
pub proof fn aunt_and_niece(tree: Tree, aunt: Face, niece: Face) {
  require lawful(tree), tree.satisfies(:bond(aunt, :aunt, niece))
  claim not tree.is_same(aunt, niece)
    and not tree.is_parent(aunt, niece)
    and related(tree, aunt, niece)
  claim tree.age(aunt) <= oldest - generation and tree.age(niece) <= oldest - 2 * generation

  prove every parent: Face, elder: Face {
    if tree.is_parent(elder, aunt)
        and tree.is_parent(elder, parent)
        and tree.is_parent(parent, niece)
        and not tree.is_same(aunt, parent) {
      not tree.is_same(aunt, niece)
        and not tree.is_parent(aunt, niece)
        and related(tree, aunt, niece)
    }
  } by {
    child_descends(tree, aunt, elder, elder)
    child_descends(tree, parent, elder, elder)
    child_descends(tree, niece, parent, elder)
    related_parents_are_one(tree, elder, parent, niece)
    related_parents_are_one(tree, aunt, parent, niece)
  }
}

// Cousins are two blood relatives, and each has a grandparent.
pub proof fn cousins(tree: Tree, a: Face, b: Face) {
  require lawful(tree), tree.satisfies(:bond(a, :cousin, b))
  claim not tree.is_same(a, b) and related(tree, a, b)
  claim max(tree.age(a), tree.age(b)) <= oldest - 2 * generation

  prove every parent: Face {
    if tree.is_parent(parent, a) and tree.is_aunt(parent, b) {
      not tree.is_same(a, b)
        and related(tree, a, b)
        and max(tree.age(a), tree.age(b)) <= oldest - 2 * generation
    }
  } by {
    aunt_and_niece(tree, parent, b)
    prove lawful_pair(tree, parent, a)
    prove every elder: Face {
      if descends(tree, parent, elder) { descends(tree, a, elder) }
    }
  }
}

// A parent's ancestors are their child's too.
pub proof fn child_descends(tree: Tree, child: Face, parent: Face, elder: Face) {
  require lawful(tree)
  claim if tree.is_parent(parent, child) and descends(tree, parent, elder) {
    descends(tree, child, elder) and tree.age(parent) >= tree.age(child) + generation
  }

  prove lawful_pair(tree, parent, child)
}

// A child's mother and father are never blood relatives.
pub proof fn related_parents_are_one(tree: Tree, a: Face, b: Face, child: Face) {
  require lawful(tree)
  claim if tree.is_parent(a, child) and tree.is_parent(b, child) and related(tree, a, b) {
    tree.is_same(a, b)
  }

  prove tree.has_lawful_parents(child) and lawful_pair(tree, a, b)
}

// Nobody is their own ancestor: no chain of parents and children comes back to the same person.
pub proof fn nobody_is_their_own_ancestor(tree: Tree, plot: [Revelation], chain: [Face]) {
  require tree.fits(plot), chain.size >= 2
  require every i in 1..chain.size { tree.is_parent(chain[i - 1], chain[i]) }
  claim not tree.is_same(chain[0], chain[chain.size - 1])

  ages_fall_along(tree, chain)
}

proof fn ages_fall_along(tree: Tree, chain: [Face]) {
  require lawful(tree), chain.size >= 2
  require every i in 1..chain.size { tree.is_parent(chain[i - 1], chain[i]) }
  claim tree.age(chain[0]) > tree.age(chain[chain.size - 1])

  if chain.size > 2 { ages_fall_along(tree, chain[..chain.size - 1]) }
}

// Two faces seen together are never one person.
pub proof fn seen_together_are_two_people(tree: Tree, plot: [Revelation], a: Face, b: Face) {
  require tree.fits(plot), plot.has(:bond(a, :seen_together, b))
  claim tree.leads[Int(a)] != tree.leads[Int(b)]
}

// In any tree, exactly one of a line and its denial is true, so no plot can have both.
pub proof fn a_denial_is_the_exact_opposite(a: Face, bond: Bond, denial: Bond, b: Face) {
  require bond.denial() == denial
  claim every tree: Tree {
    tree.satisfies(:bond(a, bond, b)) != tree.satisfies(:bond(a, denial, b))
  }

  claim every plot: List<Revelation> {
    if plot.has(:bond(a, bond, b)) and plot.has(:bond(a, denial, b)) { is_impossible(plot) }
  }
}
