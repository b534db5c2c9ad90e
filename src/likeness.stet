// The proof that a line's truth depends only on a tree's ties and ages, and not on how it's stored.
import ./cast { Face, oldest }
import ./revelation { Bond, Revelation }
import ./tree { Tree, descends, related }

// Descent is defined with the ages of parents and children, so those have to be the same too.
pub spec fn have_same_ties(tree: Tree, other: Tree) -> Bool {
  opaque

  (every a: Face, b: Face { other.is_same(a, b) == tree.is_same(a, b) })
    and (every a: Face, b: Face { other.is_parent(a, b) == tree.is_parent(a, b) })
    and (every a: Face, b: Face { other.is_married(a, b) == tree.is_married(a, b) })
    and every a: Face, b: Face {
      if tree.is_parent(a, b) { other.age(a) == tree.age(a) and other.age(b) == tree.age(b) }
    }
}

pub proof fn line_is_kept(tree: Tree, other: Tree, line: Revelation) {
  require have_same_ties(tree, other), tree.satisfies(line)
  require every face: Face {
    if line.names(face) { other.age(face) == tree.age(face) }
  }

  claim other.satisfies(line)

  match line {
    :bond(a, :related | :unrelated, b) => blood_is_kept(tree, other, a, b)
    :bond(a, :not_grandparent, b) => kinship_is_kept(other, tree, a, :grandparent, b)
    :bond(a, bond, b) => {
      pair_is_kept(tree, other, a, b)
      kinship_is_kept(tree, other, a, bond, b)
    }
    :only_child(a) => prove every b: Face { not other.is_sibling(a, b) } by {
      pair_is_kept(tree, other, a, b)
    }
    else => {}
  }
}

proof fn pair_is_kept(tree: Tree, other: Tree, a: Face, b: Face) {
  require have_same_ties(tree, other)
  claim other.is_same(a, b) == tree.is_same(a, b)
  claim other.is_parent(a, b) == tree.is_parent(a, b)
  claim other.is_married(a, b) == tree.is_married(a, b)
  claim other.is_sibling(a, b) == tree.is_sibling(a, b)
}

// Whoever joins two faces in one tree joins them in the other.
proof fn kinship_is_kept(tree: Tree, other: Tree, a: Face, bond: Bond, b: Face) {
  require have_same_ties(tree, other)
  claim if bond is :grandparent | :parent_in_law | :step_parent | :aunt | :cousin | :sibling_in_law
      and tree.satisfies(:bond(a, bond, b)) {
    other.satisfies(:bond(a, bond, b))
  }

  decreases if bond is :cousin { 1 } else { 0 }

  pair_is_kept(tree, other, a, b)
  prove every link: Face {
    if joins(tree, link, a, bond, b) { other.satisfies(:bond(a, bond, b)) }
  } by {
    pair_is_kept(tree, other, a, link)
    pair_is_kept(tree, other, link, a)
    pair_is_kept(tree, other, b, link)
    pair_is_kept(tree, other, link, b)
    if bond is :cousin { kinship_is_kept(tree, other, link, :aunt, b) }
    prove joins(other, link, a, bond, b)
  }
}

spec fn joins(tree: Tree, link: Face, a: Face, bond: Bond, b: Face) -> Bool {
  match bond {
    :grandparent => tree.is_parent(a, link) and tree.is_parent(link, b)
    :parent_in_law => tree.is_parent(a, link) and tree.is_married(link, b)
    :step_parent =>
      tree.is_married(a, link) and tree.is_parent(link, b) and not tree.is_parent(a, b)
    :aunt => tree.is_sibling(a, link) and tree.is_parent(link, b)
    :cousin => tree.is_parent(link, a) and tree.satisfies(:bond(link, :aunt, b))
    :sibling_in_law => (tree.is_married(a, link) and tree.is_sibling(link, b))
      or (tree.is_married(b, link) and tree.is_sibling(link, a))
    else => false
  }
}

pub proof fn blood_is_kept(tree: Tree, other: Tree, a: Face, b: Face) {
  require have_same_ties(tree, other)
  claim related(other, a, b) == related(tree, a, b)

  prove every face: Face, elder: Face {
    descends(other, face, elder) == descends(tree, face, elder)
  } by {
    descent_is_kept(tree, other, face, elder)  // The lemma goes one way, so it's used twice.
    descent_is_kept(other, tree, face, elder)
  }
}

proof fn descent_is_kept(tree: Tree, other: Tree, face: Face, elder: Face) {
  require have_same_ties(tree, other)
  claim if descends(tree, face, elder) { descends(other, face, elder) }
  decreases oldest - tree.age(face)

  prove every parent: Face {
    if tree.is_parent(parent, face)
        and tree.age(parent) > tree.age(face)
        and descends(tree, parent, elder) {
      descends(other, face, elder)
    }
  } by {
    descent_is_kept(tree, other, parent, elder)
  }
}
