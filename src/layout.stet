// Lays a family tree out in rows, with each child hanging below each of their parents.
import ./cast { Face, oldest }
import ./group { Group }
import ./tree { Tree, lawful }
import ./trimming { stands_alone }

// A child's place among their siblings. `tip` leads to the child, and `rail` runs on beside the
// child's descendants.
pub table Fork | tip: Str | rail: Str {
  middle       | "├─ "    | "│  "
  last         | "└─ "    | "   "
}

// A row has a fork for each generation above it. A repeat only points to the person's full row.
pub data Row { face: Face, forks: List<Fork>, is_repeat: Bool }

// Whether a reader would take the lower row for a child of the upper: it's indented once more, and
// no row between them goes back out as far as the upper.
pub spec fn hangs(rows: [Row], upper: Int, lower: Int) -> Bool {
  0 <= upper < lower < rows.size
    and rows[lower].forks.size == rows[upper].forks.size + 1
    and every between in upper + 1..lower { rows[between].forks.size > rows[upper].forks.size }
}

// Whether a reader of the rows would find all of the tree's people but those who are offstage, and
// exactly its parents.
pub spec fn shows(rows: [Row], tree: Tree, offstage: Group) -> Bool {
  (every face: Face { is_drawn(rows, tree, face) != offstage.has(face) })
    and has_no_false_child(rows, tree)
    and every upper in 0..rows.size { has_every_child(rows, tree, upper) }
}

pub spec fn is_drawn(rows: [Row], tree: Tree, face: Face) -> Bool {
  any row in rows { not row.is_repeat and tree.is_same(row.face, face) }
}

spec fn has_no_false_child(rows: [Row], tree: Tree) -> Bool {
  every lower in 0..rows.size {
    every upper in 0..lower {
      if hangs(rows, upper, lower) { tree.is_parent(rows[upper].face, rows[lower].face) }
    }
  }
}

spec fn has_every_child(rows: [Row], tree: Tree, upper: Int) -> Bool {
  0 <= upper < rows.size and every child: Face {
    if not rows[upper].is_repeat and tree.is_parent(rows[upper].face, child) {
      has_child(rows, tree, upper, child)
    }
  }
}

spec fn has_child(rows: [Row], tree: Tree, upper: Int, child: Face) -> Bool {
  any lower in 0..rows.size {
    hangs(rows, upper, lower) and tree.is_same(rows[lower].face, child)
  }
}

pub fn lay_out(tree: Tree, offstage: Group) -> List<Row> {
  spec can_be_shown = lawful(tree) and every face: Face {
    if offstage.has(face) { stands_alone(tree, face) }
  }

  claim if can_be_shown { shows(result, tree, offstage) }

  var rows = List<Row>()
  founders = people(tree).filter(
    face => not offstage.has(face) and not Face.all.any(parent => tree.is_parent(parent, face))
  )
  for index, founder in founders {
    invariant every done in founders[..index] { is_drawn(rows, tree, done) }
    invariant every row in rows { not offstage.has(row.face) or has_parent(tree, row.face) }

    spec earlier = rows
    add_branch(tree, founder, [], edit rows)
    proof more_rows_lose_nothing(earlier, rows, tree)
  }

  prove every face: Face {
    if can_be_shown and not offstage.has(face) and not has_parent(tree, face) {
      is_drawn(rows, tree, face)
    }
  }

  prove every face: Face {
    if can_be_shown and not offstage.has(face) { is_drawn(rows, tree, face) }
  } by {
    descendants_are_drawn(rows, tree, offstage, face)
  }

  rows
}

// Returns one face for each person, oldest first.
fn people(tree: Tree) -> List<Face> {
  claim every face: Face {
    any listed in result { tree.is_same(listed, face) }
  }

  firsts = Face.all.filter(face => first_face(tree, face) == face)
  prove every face: Face {
    first_face(tree, first_face(tree, face)) == first_face(tree, face)
  }

  prove every face: Face {
    firsts.has(first_face(tree, face)) and tree.is_same(first_face(tree, face), face)
  }

  firsts.sorted_by(face => -tree.age(face))
}

fn first_face(tree: Tree, face: Face) -> Face {
  Face.all.first_where(other => tree.is_same(face, other)) else face
}

fn add_branch(tree: Tree, face: Face, forks: [Fork], edit rows: List<Row>) {
  proved require has_no_false_child(rows, tree)
  proved require every upper in 0..rows.size {
    if is_open(rows, upper) and rows[upper].forks.size + 1 == forks.size {
      tree.is_parent(rows[upper].face, face)
    }
  }

  proved require every row in rows { is_drawn(rows, tree, row.face) }

  spec top = old rows.size
  claim (old rows).is_prefix_of(rows) and rows.size > top
  claim rows[top].face == face and rows[top].forks.size == forks.size and is_open(rows, top)
  claim has_no_false_child(rows, tree)
  claim every upper in top..rows.size { has_every_child(rows, tree, upper) }
  claim every row in rows { is_drawn(rows, tree, row.face) }
  claim every lower in top + 1..rows.size { has_parent(tree, rows[lower].face) }

  is_repeat = rows.any(row => row.face == face)
  rows.push(Row { face, forks, is_repeat })
  proof more_rows_lose_nothing(old rows, rows, tree)
  if is_repeat { return }

  children = people(tree).filter(child => tree.is_parent(face, child))
  for index, child in children {
    invariant (old rows).is_prefix_of(rows) and rows.size > top
    invariant rows[top].face == face and rows[top].forks.size == forks.size and is_open(rows, top)
    invariant has_no_false_child(rows, tree)
    invariant every upper in top + 1..rows.size { has_every_child(rows, tree, upper) }
    invariant every row in rows { is_drawn(rows, tree, row.face) }
    invariant every lower in top + 1..rows.size { has_parent(tree, rows[lower].face) }
    invariant every done in children[..index] { has_child(rows, tree, top, done) }

    spec earlier = rows
    fork = if index == children.size - 1 { Fork.last } else { Fork.middle }
    add_branch(tree, child, forks + [fork], edit rows)
    proof more_rows_lose_nothing(earlier, rows, tree)
    prove hangs(rows, top, earlier.size)
  }

  prove every child: Face {
    if tree.is_parent(face, child) {
      any listed in children { tree.is_same(listed, child) }
    }
  }

  prove has_every_child(rows, tree, top)
}

spec fn has_parent(tree: Tree, face: Face) -> Bool {
  any parent: Face { tree.is_parent(parent, face) }
}

// Whether the next row could still hang below this one.
spec fn is_open(rows: [Row], upper: Int) -> Bool {
  0 <= upper < rows.size
    and every lower in upper + 1..rows.size { rows[lower].forks.size > rows[upper].forks.size }
}

proof fn more_rows_lose_nothing(earlier: [Row], later: [Row], tree: Tree) {
  require earlier.is_prefix_of(later)
  claim every face: Face {
    if is_drawn(earlier, tree, face) { is_drawn(later, tree, face) }
  }

  claim every upper in 0..earlier.size {
    every child: Face {
      if has_child(earlier, tree, upper, child) { has_child(later, tree, upper, child) }
    }
  }

  claim every upper in 0..earlier.size {
    if has_every_child(earlier, tree, upper) { has_every_child(later, tree, upper) }
  }
}

proof fn descendants_are_drawn(rows: [Row], tree: Tree, offstage: Group, face: Face) {
  require lawful(tree), not offstage.has(face)
  require every other: Face {
    if offstage.has(other) { stands_alone(tree, other) }
  }

  require every upper in 0..rows.size { has_every_child(rows, tree, upper) }
  require every row in rows { is_drawn(rows, tree, row.face) }
  require every founder: Face {
    if not offstage.has(founder) and not has_parent(tree, founder) { is_drawn(rows, tree, founder) }
  }

  claim is_drawn(rows, tree, face)
  decreases oldest - tree.age(face)

  prove every parent: Face {
    if tree.is_parent(parent, face) { is_drawn(rows, tree, parent) }
  } by {
    descendants_are_drawn(rows, tree, offstage, parent)
  }

  prove every upper in 0..rows.size {
    if not rows[upper].is_repeat and tree.is_parent(rows[upper].face, face) {
      has_child(rows, tree, upper, face)
    }
  }

  prove every parent: Face {
    if tree.is_parent(parent, face) { is_drawn(rows, tree, face) }
  }
}
