// The solver may cast a third party for one line, and then find that another would have done. This
// cuts such a spare relative out of the family, so that they go offstage with the bystanders.
import ./cast { Face }
import ./drawing { draw }
import ./revelation { Revelation }
import ./stage { bystanders }
import ./tree { Person, Tree }

// Cuts off each person whom no line names or needs, unless that would move or reword another row.
pub fn trim(found: Tree, plot: [Revelation]) -> Tree {
  claim if found.fits(plot) { result.fits(plot) }

  var tree = found

  // The youngest go first, since a spare child may be all that keeps their parent's row in place.
  for face in Face.all.sorted_by(face => found.age(face)) {
    faces = Face.all.filter(other => tree.is_same(face, other))
    if plot.any(line => faces.any(other => line.names(other))) { continue }
    cut = cut_off(tree, faces)
    if cut.fits(plot) and keeps_rows(cut, tree, plot) { tree = cut }
  }

  tree
}

// Makes the faces of one person strangers to everyone, and to each other.
fn cut_off(take tree: Tree, faces: [Face]) -> Tree {
  for edit person in tree.people {
    if person.mother is some(mother) and faces.has(mother) { person.mother = none }
    if person.father is some(father) and faces.has(father) { person.father = none }
    if person.spouse is some(spouse) and faces.has(spouse) { person.spouse = none }
  }

  for face in faces {
    tree.leads[Int(face)] = face
    tree.people[Int(face)] = Person { age: face.looks }
  }

  tree
}

// Whether the cut tree's rows are all rows of the whole one, in the same order.
fn keeps_rows(cut: Tree, whole: Tree, plot: [Revelation]) -> Bool {
  remaining = draw(cut, bystanders(cut, plot))
  draw(whole, []).filter(row => remaining.has(row)) == remaining
}
