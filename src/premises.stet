// Breaks a revelation down into facts. Some hold outright. The rest depend on which face is the
// line's link: the unnamed third party, such as the parent that two siblings share. One of those
// facts may need a link of its own, as an aunt needs a sibling, and the two of them a parent.
import ./cast { Face, generation, oldest }
import ./fact { Fact, all_hold, holds }
import ./revelation { Bond, Revelation }
import ./tree {
  Tree, aunt_and_niece, child_descends, cousins, descends, descent_is_transitive,
  in_laws_are_unrelated, lawful, lawful_pair, related, related_parents_are_one, siblings_in_law,
}

// Nobody older than these has a parent, or a grandparent, in the tree.
const oldest_child = oldest - generation
const oldest_grandchild = oldest - 2 * generation

// Returns the facts that hold whoever the link is.
pub fn outright(line: Revelation) -> List<Fact> {
  claim every tree: Tree {
    if lawful(tree) and tree.satisfies(line) { all_hold(tree, result) }
  }

  match line {
    :bond(a, bond, b) => bond_facts(a, bond, b)
    :aged(face, age) => [:at_least(face, age), :at_most(face, age)]
    :back_from_the_dead(_) | :single(_) | :only_child(_) => [:line(line)]
  }
}

fn bond_facts(a: Face, bond: Bond, b: Face) -> List<Fact> {
  claim every tree: Tree {
    if lawful(tree) and tree.satisfies(:bond(a, bond, b)) { all_hold(tree, result) }
  }

  prove every tree: Tree, link: Face {
    if lawful(tree) and tree.is_parent(a, link) and tree.is_married(link, b) {
      not related(tree, a, b)
    }
  } by {
    in_laws_are_unrelated(tree, a, link, b)
  }

  prove every tree: Tree {
    if lawful(tree) and tree.satisfies(:bond(a, bond, b)) and bond is :aunt | :cousin {
      not tree.is_same(a, b)
        and related(tree, a, b)
        and tree.age(b) <= oldest_grandchild
        and tree.age(a) <= if bond is :aunt { oldest_child } else { oldest_grandchild }
    }
  } by {
    if bond is :aunt { aunt_and_niece(tree, a, b) } else { cousins(tree, a, b) }
  }

  prove every tree: Tree {
    if lawful(tree) and tree.satisfies(:bond(a, :sibling_in_law, b)) { not tree.is_same(a, b) }
  } by {
    siblings_in_law(tree, a, b)
  }

  whole = Fact.line(:bond(a, bond, b))
  match bond {
    :parent => [:tie(a, :parent, b)]
    :not_parent => [:tie(a, :not_parent, b)]
    :grandparent => [:gap(a, b, 2 * generation), whole, :tie(a, :ancestor, b)]
    :sibling => [:tie(a, :apart, b), :tie(a, :related, b), whole]
    :twin => [:tie(a, :twin, b), :tie(a, :apart, b), :tie(a, :related, b), whole]
    :unrelated => [:tie(a, :unrelated, b)]
    :married => [:tie(a, :married, b)]
    :parent_in_law => [:tie(a, :unrelated, b), whole]
    :step_parent => [:tie(a, :not_parent, b), :tie(a, :apart, b), whole]
    :older => [:gap(a, b, 1)]
    :same => [:tie(a, :same, b)]
    :seen_together => [:tie(a, :apart, b)]
    :not_grandparent | :not_sibling | :not_married => [whole]
    :aunt => [
      :tie(a, :apart, b),
      :tie(a, :related, b),
      :at_most(a, oldest_child),
      :at_most(b, oldest_grandchild),
      whole,
    ]
    :cousin => [
      :tie(a, :apart, b),
      :tie(a, :related, b),
      :at_most(a, oldest_grandchild),
      :at_most(b, oldest_grandchild),
      whole,
    ]
    :half_sibling => [:line(:bond(a, :sibling, b)), whole]
    :sibling_in_law => [:tie(a, :apart, b), whole]
    :related => [:tie(a, :related, b), whole]
  }
}

// One choice of a line's link, with the facts that then hold.
pub data Casting { link: Face, facts: List<Fact> }

// Returns every way to cast the fact's link. It's empty if the fact needs none.
pub fn castings(fact: Fact) -> List<Casting> {
  claim every tree: Tree {
    if lawful(tree) and holds(tree, fact) and not result.is_empty() {
      any casting in result { all_hold(tree, casting.facts) }
    }
  }

  claim result.is_empty() == not needs_link(fact)
  claim every casting in result { ways_through(fact, casting.link).has(casting.facts) }
  claim every link: Face {
    every facts in ways_through(fact, link) {
      any casting in result { casting.facts == facts }
    }
  }

  var found = List<Casting>()
  for index, link in Face.all {
    invariant every done in Face.all[..index] {
      every facts in ways_through(fact, done) {
        any casting in found { casting.facts == facts }
      }
    }

    invariant found.is_empty() or needs_link(fact)

    for facts in ways_through(fact, link) { found.push(Casting { link, facts }) }
  }

  prove every tree: Tree {
    if lawful(tree) and holds(tree, fact) and needs_link(fact) {
      any link in Face.all { is_link(tree, fact, link) }
    }
  } by {
    some_face_is_the_link(tree, fact)
  }

  found
}

pub fn needs_link(fact: Fact) -> Bool {
  :line(line) = fact else return fact is :tie(_, :ancestor, _)
  line is :back_from_the_dead(_)
    | :bond(_, :grandparent | :sibling | :twin | :parent_in_law | :step_parent, _)
    | :bond(_, :aunt | :cousin | :half_sibling | :sibling_in_law | :related, _)
}

spec fn is_link(tree: Tree, fact: Fact, link: Face) -> Bool {
  any facts in ways_through(fact, link) { all_hold(tree, facts) }
}

proof fn some_face_is_the_link(tree: Tree, fact: Fact) {
  require lawful(tree), holds(tree, fact), needs_link(fact)
  claim any link in Face.all { is_link(tree, fact, link) }

  prove every face: Face {
    not tree.is_parent(face, face) and not tree.is_married(face, face)
  } by {
    prove lawful_pair(tree, face, face) and descends(tree, face, face)
  }

  if fact is :tie(a, :ancestor, b) {
    prove every link: Face {
      if tree.is_parent(link, b) and descends(tree, link, a) {
        is_link(tree, fact, link) or is_link(tree, fact, a)
      }
    } by {
      forebear(tree, a, link)
    }
  }

  :line(line) = fact else return
  match line {
    :bond(a, :grandparent, b) => prove every link: Face {
      if tree.is_parent(a, link) and tree.is_parent(link, b) { is_link(tree, fact, link) }
    }
    :bond(a, :sibling | :twin, b) => prove every link: Face {
      if tree.is_parent(link, a) and tree.is_parent(link, b) { is_link(tree, fact, link) }
    }
    :bond(a, :parent_in_law, b) => prove every link: Face {
      if tree.is_parent(a, link) and tree.is_married(link, b) { is_link(tree, fact, link) }
    }
    :bond(a, :step_parent, b) => prove every link: Face {
      if tree.is_married(a, link) and tree.is_parent(link, b) { is_link(tree, fact, link) }
    }
    :bond(a, :aunt, b) => prove every link: Face {
      if tree.is_sibling(a, link) and tree.is_parent(link, b) { is_link(tree, fact, link) }
    }
    :bond(a, :cousin, b) => prove every link: Face {
      if tree.is_parent(link, a) and tree.satisfies(:bond(link, :aunt, b)) {
        is_link(tree, fact, link)
      }
    } by {
      aunt_and_niece(tree, link, b)
    }
    :bond(a, :half_sibling, b) => prove every parent: Face, link: Face {
      if tree.is_parent(parent, a)
          and tree.is_parent(parent, b)
          and tree.is_parent(link, a) != tree.is_parent(link, b) {
        is_link(tree, fact, link)
      }
    } by {
      child_descends(tree, link, parent, parent)
      related_parents_are_one(tree, parent, link, a)
      related_parents_are_one(tree, parent, link, b)
    }
    :bond(a, :sibling_in_law, b) => prove every link: Face {
      if (tree.is_married(a, link) and tree.is_sibling(link, b))
          or (tree.is_married(b, link) and tree.is_sibling(link, a)) {
        is_link(tree, fact, link)
      }
    }
    :bond(a, :related, b) => relatives_have_a_link(tree, a, b)
    :back_from_the_dead(face) => prove every link: Face {
      if link != face and tree.is_same(face, link) { is_link(tree, fact, link) }
    }
    else => {}
  }
}

proof fn relatives_have_a_link(tree: Tree, a: Face, b: Face) {
  require lawful(tree), related(tree, a, b)
  claim any link in Face.all { is_link(tree, :line(:bond(a, :related, b)), link) }

  fact = Fact.line(:bond(a, :related, b))
  if tree.is_same(a, b) {
    prove all_hold(tree, ways_through(fact, a)[1])
  } else if descends(tree, b, a) {
    forebear(tree, a, b)
    prove all_hold(tree, ways_through(fact, a)[0])
  } else if descends(tree, a, b) {
    forebear(tree, b, a)  // This is the last case turned round.
    prove all_hold(tree, ways_through(fact, b)[0])
  } else {
    prove every link: Face {
      if descends(tree, a, link) and descends(tree, b, link) { is_link(tree, fact, link) }
    } by {
      // Neither descends from the other, so the ancestor that they share is a third person.
      if tree.is_same(link, a) { descent_is_transitive(tree, b, link, a) }
      if tree.is_same(link, b) { descent_is_transitive(tree, a, link, b) }
      prove all_hold(tree, ways_through(fact, link)[0])
    }
  }
}

// Whoever a face descends from is that same person, or else a generation older at least.
proof fn forebear(tree: Tree, elder: Face, face: Face) {
  require lawful(tree)
  claim if descends(tree, face, elder) {
    tree.is_same(face, elder) or holds(tree, :tie(elder, :ancestor, face))
  }

  decreases oldest - tree.age(face)

  prove every parent: Face {
    if tree.is_parent(parent, face)
        and tree.age(parent) > tree.age(face)
        and descends(tree, parent, elder) {
      tree.age(elder) >= tree.age(face) + generation
    }
  } by {
    prove lawful_pair(tree, parent, face)
    forebear(tree, elder, parent)
  }
}

// Returns the facts for each way in which this face could be the link. There's no way if the fact
// needs no link, or this face plainly can't be it.
pub fn ways_through(fact: Fact, link: Face) -> List<List<Fact>> {
  match fact {
    // The link is the parent who leads up to the ancestor.
    :tie(a, :ancestor, b) if link == a => [[:tie(a, :parent, b)]]
    :tie(a, :ancestor, b) if link != b => [[:tie(link, :parent, b), :tie(a, :ancestor, link)]]
    :line(line) => line_through(line, link)
    else => []
  }
}

fn line_through(line: Revelation, link: Face) -> List<List<Fact>> {
  match line {
    // The link is the one from whom both descend, who may be either of them, or both.
    :bond(a, :related, b) if link == a => [[:tie(a, :ancestor, b)], [:tie(a, :same, b)]]
    :bond(a, :related, b) if link == b => [[:tie(b, :ancestor, a)]]
    :bond(a, :related, b) => [
      [:tie(link, :ancestor, a), :tie(link, :ancestor, b), :tie(a, :collateral, b)],
    ]
    :bond(a, _, b) if link == a or link == b => []
    :bond(a, :grandparent, b) => [[:tie(a, :parent, link), :tie(link, :parent, b)]]
    :bond(a, :sibling | :twin, b) => [[:tie(link, :parent, a), :tie(link, :parent, b)]]
    :bond(a, :parent_in_law, b) => [[:tie(a, :parent, link), :tie(link, :married, b)]]
    :bond(a, :step_parent, b) => [[:tie(a, :married, link), :tie(link, :parent, b)]]
    :bond(a, :aunt, b) => [[:tie(link, :parent, b), :line(:bond(a, :sibling, link))]]
    :bond(a, :cousin, b) => [[:tie(link, :parent, a), :line(:bond(link, :aunt, b))]]
    :bond(a, :half_sibling, b) => [
      [:tie(link, :parent, a), :tie(link, :not_parent, b)],
      [:tie(link, :parent, b), :tie(link, :not_parent, a)],
    ]
    :bond(a, :sibling_in_law, b) => [
      [:tie(a, :married, link), :line(:bond(link, :sibling, b))],
      [:tie(b, :married, link), :line(:bond(link, :sibling, a))],
    ]
    :back_from_the_dead(face) if link != face and link.sex == face.sex => [
      [:tie(face, :same, link)],
    ]
    else => []
  }
}

test "a link is any face that the line doesn't name" {
  links = castings(:line(:bond(:victor, :grandparent, :rex))).map(casting => casting.link)
  expect links == [:blair, :celeste, :delphine, :thorne]
}

test "a woman comes back from the dead as another woman" {
  links = castings(:line(:back_from_the_dead(:blair))).map(casting => casting.link)
  expect links == [:celeste, :delphine]
}

expect castings(:line(:bond(:rex, :married, :blair))).is_empty()
