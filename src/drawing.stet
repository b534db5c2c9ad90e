// Draws a family tree in lines of text.
import ./cast { Face }
import ./tree { Tree }

// Each child hangs below each of their parents, and is drawn in full only the first time.
pub fn draw(tree: Tree) -> List<Text> {
  var lines = List<Text>(), drawn = Set<Face>()
  for face in people(tree) {
    if not Face.all.any(parent => tree.is_parent(parent, face)) {
      draw_branch(tree, face, "", "", edit drawn, edit lines)
    }
  }

  lines
}

// Returns one face for each person, oldest first.
fn people(tree: Tree) -> List<Face> {
  Face.all.filter(face => faces_of(tree, face)[0] == face).sorted_by(face => -tree.age(face))
}

fn faces_of(tree: Tree, face: Face) -> List<Face> {
  Face.all.filter(other => tree.is_same(face, other))
}

fn full_name(tree: Tree, face: Face) -> Text {
  faces_of(tree, face).map(other => other.title).join(" = ")
}

// `twig` starts this person's line, and `margin` starts the lines of their descendants.
fn draw_branch(
  tree: Tree,
  face: Face,
  twig: Str,
  margin: Str,
  edit drawn: Set<Face>,
  edit lines: List<Text>,
) {
  if drawn.has(face) {
    return lines.push("{twig}{full_name(tree, face)} (see above)")
  }

  drawn.add(face)

  var line = "{twig}{full_name(tree, face)} ({tree.age(face)})"
  if tree.person(face).spouse is some(spouse) { line += ", married to {full_name(tree, spouse)}" }
  lines.push(line)

  children = people(tree).filter(child => tree.is_parent(face, child))
  for index, child in children {
    (fork, rail) = if index == children.size - 1 { ("└─ ", "   ") } else { ("├─ ", "│  ") }
    draw_branch(tree, child, margin + fork, margin + rail, edit drawn, edit lines)
  }
}
