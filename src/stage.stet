// Decides who goes offstage, which is to be left out of the printed tree and listed below it.
//
// A group of faces is spare if no line names any of them, and the tree still fits without them all.
// That can include a relative, since the solver may cast a third party for one line, and then find
// that another would have done. The largest spare group goes offstage.
import ./cast { Face, list_titles }
import ./group { Group, group_count, just, nobody, union }
import ./layout { is_drawn, lay_out }
import ./revelation { Revelation }
import ./tree { Tree, lawful }
import ./trimming { stands_alone, strangers_can_be_cut, two_cuts_make_one, without }

// A tree as it's printed. The offstage faces are still in `tree`, as strangers to everyone.
pub data Staging { tree: Tree, offstage: Group }

// Whether some line has this face as its subject or its object.
pub spec fn is_named(face: Face, plot: [Revelation]) -> Bool {
  any line in plot {
    match line {
      :bond(a, _, b) => face == a or face == b
      :aged(a, _) | :back_from_the_dead(a) | :single(a) | :only_child(a) => face == a
    }
  }
}

spec fn is_spare(group: Group, tree: Tree, plot: [Revelation]) -> Bool {
  without(tree, group).fits(plot)
    and every face: Face { not (group.has(face) and is_named(face, plot)) }
}

// Whether those offstage are just the faces that have no part in the plot or in anyone's family.
pub spec fn Staging.has_right_offstage(self, plot: [Revelation]) -> Bool {
  every face: Face {
    @offstage.has(face) == (not is_named(face, plot) and stands_alone(@tree, face))
  }
}

// Whether every spare face is offstage already.
pub spec fn Staging.has_nobody_to_spare(self, plot: [Revelation]) -> Bool {
  every group: Group, face: Face {
    if is_spare(group, @tree, plot) and group.has(face) { @offstage.has(face) }
  }
}

// Sends the largest spare group of the solver's tree offstage.
pub fn arrange(found: Tree, plot: [Revelation]) -> Staging {
  proved require found.fits(plot)
  claim result.tree == without(found, result.offstage) and result.tree.fits(plot)
  claim result.has_right_offstage(plot) and result.has_nobody_to_spare(plot)
  claim every other: Group {
    if is_spare(other, found, plot) { other.size() <= result.offstage.size() }
  }

  offstage = largest_spare_group(found, plot)
  tree = without(found, offstage)

  // If more faces could go, they'd have made a larger group together with those that did.
  prove every more: Group, face: Face {
    if is_spare(more, tree, plot) and more.has(face) { offstage.has(face) }
  } by {
    both = union(offstage, more)
    two_cuts_make_one(found, offstage, more)
    prove is_spare(both, found, plot)
  }

  // An unnamed face with no ties is a spare group by itself, so none is left on stage.
  prove every face: Face {
    if not is_named(face, plot) and stands_alone(tree, face) { offstage.has(face) }
  } by {
    strangers_can_be_cut(tree, just(face), plot)
  }

  Staging { tree, offstage }
}

// Every group is tried, since some faces can only go if others do, and some only if others stay.
fn largest_spare_group(tree: Tree, plot: [Revelation]) -> Group {
  proved require tree.fits(plot)
  claim is_spare(result, tree, plot)
  claim every other: Group {
    if is_spare(other, tree, plot) { other.size() <= result.size() }
  }

  proof strangers_can_be_cut(tree, nobody, plot)
  var best = nobody
  for bits in 1..group_count {
    invariant every tried: Group {
      if tried.bits < bits and is_spare(tried, tree, plot) { tried.size() <= best.size() }
    }

    group = Group { bits }
    if can_spare(group, tree, plot) and is_better(group, best) { best = group }
  }

  best
}

fn can_spare(group: Group, tree: Tree, plot: [Revelation]) -> Bool {
  claim result == is_spare(group, tree, plot)

  not group.members().any(face => plot.any(line => line.names(face)))
    and without(tree, group).fits(plot)
}

// The larger group is better, or in a tie the one whose line comes first alphabetically.
fn is_better(group: Group, other: Group) -> Bool {
  if group.size() != other.size() { return group.size() > other.size() }
  offstage_line(group) < offstage_line(other)
}

pub fn offstage_line(offstage: Group) -> Text {
  "Offstage this episode: {list_titles(offstage.members())}."
}

// Leaving faces out loses nobody, and nothing that a reader needs to check the lines.
pub proof fn nothing_is_lost_offstage(staging: Staging, plot: [Revelation]) {
  require lawful(staging.tree), staging.has_right_offstage(plot)

  spec tree = staging.tree
  spec rows = lay_out(tree, staging.offstage)

  // Each face is either in the tree or offstage, and never both.
  claim every face: Face { is_drawn(rows, tree, face) != staging.offstage.has(face) }

  // A face that a line names is always in the tree.
  claim every face: Face {
    if is_named(face, plot) { is_drawn(rows, tree, face) }
  }

  // So is any third party that a line could rest on.
  claim every a: Face, b: Face {
    if tree.is_parent(a, b) or tree.is_married(a, b) or (a != b and tree.is_same(a, b)) {
      is_drawn(rows, tree, a) and is_drawn(rows, tree, b)
    }
  }
}
