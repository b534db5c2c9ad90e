// The proof that the rules in fact.stet miss nothing: once they've run their course without a
// contradiction, the tree that has just the known ties is lawful, and bears the facts out.
import ./cast { Face, oldest }
import ./fact { Fact, Tie, holds }
import ./knowledge { from_one, from_two, is_settled, knows, knows_all, tied }
import ./premises { castings, needs_link, outright, ways_through }
import ./revelation { Revelation }
import ./tree { Tree, descends, lawful, lawful_pair, related }

// Whether the tree has just the known identities, parents and marriages, and ages that fit.
pub spec fn mirrors(tree: Tree, facts: [Fact]) -> Bool {
  is_settled(facts)
    and (every a: Face, b: Face { tree.is_same(a, b) == tied(facts, a, :same, b) })
    and (every a: Face, b: Face { tree.is_parent(a, b) == tied(facts, a, :parent, b) })
    and (every a: Face, b: Face { tree.is_married(a, b) == tied(facts, a, :married, b) })
    and (every face: Face { tree.has_lawful_parents(face) })
    and every fact in facts {
      fact is :tie(_, _, _) | :line(_) | :absurd or holds(tree, fact)
    }
}

// Whether the fact needs no link, or the facts have one for it.
pub spec fn has_link(facts: [Fact], fact: Fact) -> Bool {
  not needs_link(fact) or any casting in castings(fact) { knows_all(facts, casting.facts) }
}

// The tree fits the plot, once the facts include what each line says, and every link.
pub proof fn mirror_fits(tree: Tree, facts: [Fact], plot: [Revelation]) {
  require mirrors(tree, facts)
  require every line in plot { knows_all(facts, outright(line)) }
  require every fact in facts { has_link(facts, fact) }
  claim tree.fits(plot)

  prove every a: Face, b: Face { lawful_pair(tree, a, b) } by { pair_is_lawful(tree, facts, a, b) }
  prove every line in plot { tree.satisfies(line) } by { line_holds(tree, facts, line) }
}

proof fn pair_is_lawful(tree: Tree, facts: [Fact], a: Face, b: Face) {
  require mirrors(tree, facts)
  claim lawful_pair(tree, a, b)

  identity_is_an_equivalence(facts, a, b, b)
  from_one(facts, :tie(a, :parent, b))
  from_one(facts, :tie(a, :ancestor, b))
  from_one(facts, :tie(a, :married, b))
  strangers_stay_unrelated(tree, facts, a, b)
  prove every child: Face {
    if tree.is_parent(a, child) and tree.is_parent(b, child) and a.sex != b.sex {
      tied(facts, a, :unrelated, b)
    }
  } by {
    from_two(facts, :tie(a, :parent, child), :tie(b, :parent, child))
  }
}

// Whether the tree mirrors the facts, and every link among them has been cast.
spec fn is_complete(tree: Tree, facts: [Fact]) -> Bool {
  opaque

  mirrors(tree, facts) and every fact in facts { has_link(facts, fact) }
}

proof fn line_holds(tree: Tree, facts: [Fact], line: Revelation) {
  require is_complete(tree, facts), knows_all(facts, outright(line))
  claim tree.satisfies(line)
  decreases depth(line)

  prove every fact: Fact {
    if knows(facts, fact) { bears_out(tree, fact, depth(line)) }
  } by {
    if fact is :line(simpler) {
      from_one(facts, fact)
      if depth(simpler) < depth(line) { line_holds(tree, facts, simpler) }
    } else {
      fact_is_borne_out(tree, facts, fact)
    }
  }

  if is_prohibition(line) {
    prohibition_holds(tree, facts, line)
  } else {
    prove if needs_link(:line(line)) { outright(line).has(:line(line)) }
    link_is_known(tree, facts, :line(line))
    facts_make_the_line(tree, line)
  }
}

// A line only breaks down into lines of a smaller depth.
spec fn depth(line: Revelation) -> Int {
  match line {
    :bond(_, :cousin, _) => 2
    :bond(_, :aunt | :half_sibling | :sibling_in_law, _) => 1
    else => 0
  }
}

// These lines only forbid something, and no tie says as much. They have no link and don't break
// down, so `combine_line_and_tie` in fact.stet applies them whole.
spec fn is_prohibition(line: Revelation) -> Bool {
  line is :single(_) | :only_child(_) | :bond(_, :not_grandparent | :not_sibling | :not_married, _)
}

proof fn link_is_known(tree: Tree, facts: [Fact], open: Fact) {
  require is_complete(tree, facts)
  claim if knows(facts, open) and needs_link(open) {
    any link: Face {
      any way in ways_through(open, link) { knows_all(facts, way) }
    }
  }
}

proof fn prohibition_holds(tree: Tree, facts: [Fact], line: Revelation) {
  require mirrors(tree, facts), is_prohibition(line), knows(facts, :line(line))
  claim tree.satisfies(line)

  match line {
    :single(a) | :bond(a, :not_married, _) => prove every b: Face {
      if line == :single(a) or line == :bond(a, :not_married, b) { not tree.is_married(a, b) }
    } by {
      from_two(facts, :line(line), :tie(a, :married, b))
    }
    :only_child(a) | :bond(a, :not_sibling, _) => prove every b: Face, parent: Face {
      if (line == :only_child(a) or line == :bond(a, :not_sibling, b))
          and tree.is_parent(parent, a)
          and tree.is_parent(parent, b) {
        tree.is_same(a, b)
      }
    } by {
      from_two(facts, :tie(parent, :parent, a), :tie(parent, :parent, b))
      from_two(facts, :line(line), :tie(a, :shares_parent, b))
    }
    :bond(a, :not_grandparent, b) => prove every link: Face {
      not (tree.is_parent(a, link) and tree.is_parent(link, b))
    } by {
      from_two(facts, :line(line), :tie(a, :parent, link))
      apart_and_not_parent_hold(tree, facts, link, b)
    }
    else => {}
  }
}

// Each ancestor's link is a step nearer to them, so the line of descent is all there.
proof fn ancestry_holds(tree: Tree, facts: [Fact], elder: Face, face: Face) {
  require is_complete(tree, facts), tied(facts, elder, :ancestor, face)
  claim descends(tree, face, elder)
  decreases oldest - tree.age(face)

  prove mirrors(tree, facts)

  link_is_known(tree, facts, :tie(elder, :ancestor, face))
  prove any link: Face {
    tree.is_parent(link, face) and (link == elder or tied(facts, elder, :ancestor, link))
  }

  prove every link: Face {
    if tree.is_parent(link, face) and (link == elder or tied(facts, elder, :ancestor, link)) {
      descends(tree, face, elder)
    }
  } by {
    pair_is_lawful(tree, facts, link, face)
    if link != elder { ancestry_holds(tree, facts, elder, link) }
    prove descends(tree, link, elder)
  }
}

// As much of a fact's meaning as a line depends on. A line's link supplies the rest.
spec fn bears_out(tree: Tree, fact: Fact, line_depth: Int) -> Bool {
  match fact {
    :tie(_, :related | :shares_parent | :collateral, _) => true
    :tie(a, :ancestor, b) => descends(tree, b, a)
    :line(line) => depth(line) >= line_depth or tree.satisfies(line)
    :tie(a, :twin, b) => are_alike(tree, a, b)
    else => holds(tree, fact)
  }
}

spec fn are_alike(tree: Tree, a: Face, b: Face) -> Bool {
  tree.age(a) == tree.age(b)
    and every parent: Face { tree.is_parent(parent, a) == tree.is_parent(parent, b) }
}

proof fn fact_is_borne_out(tree: Tree, facts: [Fact], fact: Fact) {
  require is_complete(tree, facts), knows(facts, fact)
  claim bears_out(tree, fact, 0)

  prove mirrors(tree, facts)

  if fact is :tie(a, :ancestor, b) { ancestry_holds(tree, facts, a, b) }
  if fact is :tie(a, _, b) {
    apart_and_not_parent_hold(tree, facts, a, b)
    strangers_stay_unrelated(tree, facts, a, b)
    twins_are_alike(tree, facts, a, b)
  }
}

// Breaking a line down into facts loses none of its meaning.
proof fn facts_make_the_line(tree: Tree, line: Revelation) {
  require not is_prohibition(line)
  require every fact in outright(line) { bears_out(tree, fact, depth(line)) }
  require not needs_link(:line(line)) or any link: Face { is_link(tree, line, link) }
  claim tree.satisfies(line)

  prove if outright(line).get(0) is some(fact) { bears_out(tree, fact, depth(line)) }
  prove if outright(line).get(1) is some(fact) { bears_out(tree, fact, depth(line)) }
}

spec fn is_link(tree: Tree, line: Revelation, link: Face) -> Bool {
  any facts in ways_through(:line(line), link) {
    every fact in facts { bears_out(tree, fact, depth(line)) }
  }
}

proof fn apart_and_not_parent_hold(tree: Tree, facts: [Fact], a: Face, b: Face) {
  require mirrors(tree, facts)
  claim if tied(facts, a, :apart, b) { not tree.is_same(a, b) }
  claim if tied(facts, a, :not_parent, b) { not tree.is_parent(a, b) }

  pair_is_lawful(tree, facts, a, b)
  from_one(facts, :tie(a, :apart, b))
  from_two(facts, :tie(a, :same, b), :tie(a, :apart, b))
  from_two(facts, :tie(a, :parent, b), :tie(a, :not_parent, b))
}

proof fn twins_are_alike(tree: Tree, facts: [Fact], a: Face, b: Face) {
  require mirrors(tree, facts)
  claim if tied(facts, a, :twin, b) { are_alike(tree, a, b) }

  if not tied(facts, a, :twin, b) { return }
  from_one(facts, :tie(a, :twin, b))
  from_one(facts, :tie(b, :twin, a))
  prove every parent: Face { tree.is_parent(parent, a) == tree.is_parent(parent, b) } by {
    from_two(facts, :tie(parent, :parent, a), :tie(a, :twin, b))
    from_two(facts, :tie(parent, :parent, b), :tie(b, :twin, a))
  }
}

proof fn strangers_stay_unrelated(tree: Tree, facts: [Fact], a: Face, b: Face) {
  require mirrors(tree, facts)
  claim if tied(facts, a, :unrelated, b) { not related(tree, a, b) }

  from_one(facts, :tie(a, :unrelated, b))
  from_two(facts, :tie(a, :same, b), :tie(a, :unrelated, b))
  from_two(facts, :tie(a, :related, b), :tie(a, :unrelated, b))
  prove every elder: Face {
    if descends(tree, a, elder) and descends(tree, b, elder) {
      tied(facts, a, :same, b) or tied(facts, a, :related, b)
    }
  } by {
    descent_is_known(tree, facts, a, elder)
    descent_is_known(tree, facts, b, elder)  // Both lines of descent are needed.
    kinship_is_known(facts, elder, a, b)
  }
}

spec fn is_forebear(facts: [Fact], elder: Face, face: Face) -> Bool {
  tied(facts, elder, :same, face) or tied(facts, elder, :ancestor, face)
}

proof fn kinship_is_known(facts: [Fact], elder: Face, a: Face, b: Face) {
  require is_settled(facts), is_forebear(facts, elder, a), is_forebear(facts, elder, b)
  claim tied(facts, a, :same, b) or tied(facts, a, :related, b)

  new_face(facts, elder, a, :ancestor, b)
  new_face(facts, elder, b, :ancestor, a)
  from_one(facts, :tie(a, :ancestor, b))
  from_one(facts, :tie(b, :ancestor, a))
  from_one(facts, :tie(b, :related, a))

  // If the elder is neither of them, they have an ancestor in common.
  from_two(facts, :tie(elder, :ancestor, a), :tie(elder, :ancestor, b))
}

proof fn descent_is_known(tree: Tree, facts: [Fact], face: Face, elder: Face) {
  require mirrors(tree, facts), descends(tree, face, elder)
  claim is_forebear(facts, elder, face)
  decreases oldest - tree.age(face)

  prove every parent: Face {
    if tree.is_parent(parent, face)
        and tree.age(parent) > tree.age(face)
        and descends(tree, parent, elder) {
      tied(facts, elder, :ancestor, face)
    }
  } by {
    descent_is_known(tree, facts, parent, elder)
    from_one(facts, :tie(parent, :parent, face))
    ties_follow_the_person(facts, elder, parent, :ancestor, face, face)
    from_two(facts, :tie(elder, :ancestor, parent), :tie(parent, :ancestor, face))
  }
}

pub proof fn identity_is_an_equivalence(facts: [Fact], a: Face, b: Face, c: Face) {
  require is_settled(facts)
  claim if tied(facts, a, :same, b) {
    a.sex == b.sex
      and tied(facts, b, :same, a)
      and tied(facts, a, :same, c) == tied(facts, b, :same, c)
  }
}

// A tie between two faces is also known of their other faces.
pub proof fn ties_follow_the_person(
  facts: [Fact],
  a: Face,
  new_a: Face,
  tie: Tie,
  b: Face,
  new_b: Face,
) {
  require is_settled(facts), tie is not :same | :related | :not_parent
  claim if tied(facts, a, :same, new_a) and tied(facts, b, :same, new_b) {
    tied(facts, a, tie, b) == tied(facts, new_a, tie, new_b)
  }

  new_face(facts, a, new_a, tie, b)
  new_face(facts, b, new_b, tie, new_a)
  new_face(facts, new_a, a, tie, new_b)
  new_face(facts, new_b, b, tie, a)
}

proof fn new_face(facts: [Fact], face: Face, new: Face, tie: Tie, other: Face) {
  require is_settled(facts), tie is not :same | :related | :not_parent
  claim if tied(facts, face, :same, new) and tied(facts, face, tie, other) {
    tied(facts, new, tie, other)
  }

  claim if tied(facts, face, :same, new) and tied(facts, other, tie, face) {
    tied(facts, other, tie, new)
  }

  identity_is_an_equivalence(facts, face, new, face)

  // The new face can stand on either side of the tie.
  from_two(facts, :tie(face, :same, new), :tie(face, tie, other))
  from_two(facts, :tie(face, :same, new), :tie(other, tie, face))
  if other == face {
    from_two(facts, :tie(face, :same, new), :tie(new, tie, face))
    from_two(facts, :tie(new, :same, face), :tie(new, tie, new))
  }
}

// Everyone has one mother, one father and one spouse at most, under however many faces.
pub proof fn relatives_are_unique(facts: [Fact], face: Face, relative: Face, other: Face) {
  require is_settled(facts)
  claim if tied(facts, relative, :parent, face) {
    tied(facts, relative, :same, other)
      == (other.sex == relative.sex and tied(facts, other, :parent, face))
  }

  claim if tied(facts, face, :married, relative) {
    tied(facts, relative, :same, other) == tied(facts, face, :married, other)
  }

  new_face(facts, relative, other, :married, face)

  // Two parents of the same sex are one person.
  from_two(facts, :tie(relative, :parent, face), :tie(other, :parent, face))

  // So are two spouses.
  from_two(facts, :tie(face, :married, relative), :tie(face, :married, other))
}
