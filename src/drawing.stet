// Draws a family tree in lines of text.
import ./cast { Face }
import ./group { Group }
import ./layout { Fork, Row, lay_out }
import ./tree { Tree }

pub fn draw(tree: Tree, offstage: Group) -> List<Text> {
  // There's a line for each row of the layout, in order.
  claim result == lay_out(tree, offstage).map(row => row_text(tree, row))

  lay_out(tree, offstage).map(row => row_text(tree, row))
}

fn row_text(tree: Tree, row: Row) -> Text {
  // A full row gives the person's age, and their spouse if and only if they have one.
  spec start = "{twig(row.forks)}{full_name(tree, row.face)} ({tree.age(row.face)})"
  claim every spouse: Face {
    if not row.is_repeat and tree.is_married(row.face, spouse) {
      result == start + ", married to " + full_name(tree, spouse)
    }
  }

  claim row.is_repeat or result == start or any spouse: Face { tree.is_married(row.face, spouse) }

  named = twig(row.forks) + full_name(tree, row.face)
  if row.is_repeat { return "{named} (see above)" }

  aged = "{named} ({tree.age(row.face)})"
  spouse = tree.person(row.face).spouse else return aged
  "{aged}, married to {full_name(tree, spouse)}"
}

// Each generation is indented by three columns.
fn twig(forks: [Fork]) -> Text {
  claim result.char_count() == 3 * forks.size

  var text = ""
  for index, fork in forks {
    invariant text.char_count() == 3 * index

    text += if index == forks.size - 1 { fork.tip } else { fork.rail }
  }

  text
}

fn full_name(tree: Tree, face: Face) -> Text {
  Face.all.filter(other => tree.is_same(face, other)).map(other => other.title).join(" = ")
}
