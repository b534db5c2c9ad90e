import ./reading
import ./verdict { judge }

// Returns the solver's tree for these lines, and then the trimmed one.
fn before_and_after(lines: [Str]) -> (Text, Text) {
  plot = lines.map(line => reading.read(line))
  :possible(found) = judge(plot) else panic("the plot is impossible")
  tree = trim(found, plot)
  (draw(found, bystanders(found, plot)).join("\n"), draw(tree, bystanders(tree, plot)).join("\n"))
}

test "a spare parent is cut off, and those whom the lines need are not" {
  (found, trimmed) = before_and_after(["d sister-in-law b", "d half-sister b"])
  expect found == """
    Celeste (70)
    ├─ Delphine (52), married to Thorne
    └─ Blair (34)
    Rex (70)
    └─ Delphine (see above)
    Victor (61)
    ├─ Thorne (38), married to Delphine
    └─ Blair (see above)
    """
  expect trimmed == """
    Celeste (70)
    ├─ Delphine (52), married to Thorne
    └─ Blair (34)
    Victor (61)
    ├─ Thorne (38), married to Delphine
    └─ Blair (see above)
    """
}

test "the parent who isn't shared stays, since half-siblings need him" {
  (found, trimmed) = before_and_after(["d half-sister b"])
  expect found.contains("(see above)") and trimmed == found
}

test "a spare face stays if it shares a row with one that's named" {
  (found, trimmed) = before_and_after(["Victor is Blair's stepfather", "d mother b"])
  expect found.contains("Celeste = Delphine (52)") and trimmed == found
}

test "a spare parent stays if the rows below her would have to move" {
  var tree = Tree.of_strangers()
  tree.people[Int(Face.blair)].mother = :delphine
  expect trim(tree, [:aged(:blair, 34)]) == tree
}

test "a whole branch of spare relatives is cut off, with all of their faces" {
  var tree = Tree.of_strangers()
  tree.leads[Int(Face.thorne)] = :victor
  tree.people[Int(Face.blair)].father = :thorne
  expect trim(tree, [:aged(:rex, 23)]) == Tree.of_strangers()
}
