import ./drawing { draw }
import ./plots { plot_of }
import ./tree { Person }
import ./verdict { decide_and_pare }

// Draws all of the solver's tree for these lines, and then just those who stay on stage.
fn before_and_after(sentences: [Str]) -> (Text, Text) {
  plot = plot_of(sentences)
  :possible(found) = decide_and_pare(plot) else panic("the plot is impossible")
  staging = arrange(found, plot)
  (draw(found, nobody).join("\n"), draw(staging.tree, staging.offstage).join("\n"))
}

test "a spare parent is cut off, and those whom the lines need are not" {
  (found, trimmed) = before_and_after(["d sister-in-law b", "d half-sister b"])
  expect found == """
    Celeste (70)
    ├─ Delphine (52), married to Thorne
    └─ Blair (34)
    Rex (70)
    └─ Delphine (see above)
    Victor (61)
    ├─ Thorne (38), married to Delphine
    └─ Blair (see above)
    """
  expect trimmed == """
    Celeste (70)
    ├─ Delphine (52), married to Thorne
    └─ Blair (34)
    Victor (61)
    ├─ Thorne (38), married to Delphine
    └─ Blair (see above)
    """
}

test "the parent who isn't shared stays, since half-siblings need him" {
  (found, trimmed) = before_and_after(["d half-sister b"])
  expect found.contains("(see above)") and found == "{trimmed}\nVictor (61)\nThorne (38)"
}

test "a spare face is cut off from a person whose other face is named" {
  (found, trimmed) = before_and_after(["Victor is Blair's stepfather", "d mother b"])
  expect found.contains("Celeste = Delphine (52)")
  expect found.replace("Celeste = ", "") == "{trimmed}\nThorne (38)\nRex (23)"
}

test "a spare parent is cut off, though the rows below her have to move" {
  var tree = Tree.of_strangers()
  tree.people[Int(Face.blair)].mother = :delphine
  expect arrange(tree, [:aged(:blair, 34)]).tree == Tree.of_strangers()
}

test "if either parent would do, the first by name goes offstage" {
  var tree = Tree.of_strangers()
  for child in [Face.blair, Face.rex] {
    tree.people[Int(child)] = Person { age: 30, mother: :delphine, father: :victor }
  }

  plot: List<Revelation> = [:bond(:rex, :sibling, :blair)]
  expect arrange(tree, plot).offstage.members() == [:celeste, :delphine, :thorne]
}

test "two faces go offstage in preference to one, even if she comes first by name" {
  var tree = Tree.of_strangers()
  tree.people[Int(Face.celeste)].age = 60
  tree.people[Int(Face.thorne)].age = 80
  tree.people[Int(Face.victor)].father = :thorne
  tree.people[Int(Face.blair)] = Person { age: 30, mother: :celeste, father: :thorne }
  tree.people[Int(Face.rex)] = Person { age: 30, mother: :celeste, father: :victor }
  plot: List<Revelation> = [:bond(:rex, :related, :blair)]
  expect arrange(tree, plot).offstage.members() == [:delphine, :thorne, :victor]
}

test "a whole branch of spare relatives is cut off, with all of their faces" {
  var tree = Tree.of_strangers()
  tree.leads[Int(Face.thorne)] = :victor
  tree.people[Int(Face.blair)].father = :thorne
  expect arrange(tree, [:aged(:rex, 23)]).tree == Tree.of_strangers()
}
