// Decides which faces a printed family tree leaves out.
import ./cast { Face, list_titles }
import ./revelation { Revelation }
import ./tree { Tree }

// Whether some line has this face as its subject or its object.
pub spec fn is_named(face: Face, plot: [Revelation]) -> Bool {
  any line in plot {
    match line {
      :bond(a, _, b) => face == a or face == b
      :aged(a, _) | :back_from_the_dead(a) | :single(a) | :only_child(a) => face == a
    }
  }
}

// Whether the face has no other face, parent, child or spouse.
pub spec fn stands_alone(tree: Tree, face: Face) -> Bool {
  every other: Face {
    (other == face or not tree.is_same(face, other))
      and not tree.is_parent(other, face)
      and not tree.is_parent(face, other)
      and not tree.is_married(other, face)
      and not tree.is_married(face, other)
  }
}

// Whether these are just the faces that have no part in the plot or in anyone's family.
pub spec fn are_bystanders(faces: [Face], tree: Tree, plot: [Revelation]) -> Bool {
  every face: Face {
    faces.has(face) == (not is_named(face, plot) and stands_alone(tree, face))
  }
}

// Returns the faces to leave out, in alphabetical order. A line may need a face that it doesn't
// name, such as the parent that two siblings share, so one who has a tie to anyone stays.
pub fn bystanders(tree: Tree, plot: [Revelation]) -> List<Face> {
  claim are_bystanders(result, tree, plot)

  Face.all.filter(face => not plot.any(line => line.names(face)) and not has_tie(tree, face))
}

fn has_tie(tree: Tree, face: Face) -> Bool {
  claim result == not stands_alone(tree, face)

  Face.all.any(other => {
    (other != face and tree.is_same(face, other))
      or tree.is_parent(other, face)
      or tree.is_parent(face, other)
      or tree.is_married(other, face)
      or tree.is_married(face, other)
  })
}

pub fn offstage_line(faces: [Face]) -> Text { "Offstage this episode: {list_titles(faces)}." }

expect Face.all.map(face => face.title).is_sorted()
