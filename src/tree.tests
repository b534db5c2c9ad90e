fn Tree.set(edit self, face: Face, person: Person) { @people[Int(face)] = person }

// Victor is the father of the twins Blair and Rex, and is married to Delphine. Celeste is Blair's
// daughter, and Thorne is Blair's husband.
fn dynasty() -> Tree {
  var tree = Tree.of_strangers()
  tree.set(:victor, Person { age: 70, spouse: :delphine })
  tree.set(:delphine, Person { age: 30, spouse: :victor })
  tree.set(:blair, Person { age: 45, father: :victor, spouse: :thorne })
  tree.set(:rex, Person { age: 45, father: :victor })
  tree.set(:thorne, Person { age: 50, spouse: :blair })
  tree.set(:celeste, Person { age: 27, mother: :blair })
  tree
}

// Lists the pairs that have this bond, by their initials.
fn pairs(tree: Tree, bond: Bond) -> Text {
  var found = List<Text>()
  for a in Face.all {
    for b in Face.all {
      if tree.satisfies(:bond(a, bond, b)) { found.push("{a.title[..1]}{b.title[..1]}") }
    }
  }

  found.join(" ")
}

test "each bond holds between just the right faces" {
  tree = dynasty()
  expect tree.is_lawful()
  expect pairs(tree, :parent) == "BC VB VR"
  expect pairs(tree, :grandparent) == "VC"
  expect pairs(tree, :sibling) == "BR RB"
  expect pairs(tree, :twin) == "BR RB"
  expect pairs(tree, :married) == "BT DV TB VD"
  expect pairs(tree, :parent_in_law) == "VT"
  expect pairs(tree, :step_parent) == "DB DR TC"
  expect pairs(tree, :aunt) == "RC"
  expect pairs(tree, :sibling_in_law) == "RT TR"
  expect pairs(tree, :half_sibling) == "" and pairs(tree, :cousin) == ""
  expect pairs(tree, :older) == "BC BD DC RC RD TB TC TD TR VB VC VD VR VT"
  expect pairs(tree, :unrelated) == "BD BT CD CT DB DC DR DT DV RD RT TB TC TD TR TV VD VT"
  expect pairs(tree, :same) == "BB CC DD RR TT VV"
  expect tree.satisfies(:bond(:blair, :not_parent, :victor))
  expect not tree.satisfies(:bond(:victor, :not_parent, :blair))
  expect tree.satisfies(:aged(:rex, 45)) and not tree.satisfies(:aged(:rex, 46))
  expect Face.all.filter(face => tree.satisfies(:single(face))) == [:celeste, :rex]
  expect Face.all.filter(face => not tree.satisfies(:only_child(face))) == [:blair, :rex]
}

test "twins have the same age and the same parents" {
  var tree = dynasty()
  tree.set(:delphine, Person { age: 65, spouse: :victor })
  tree.set(
    :rex,
    each(
      Person { age: 44, father: :victor },
      Person { age: 45, father: :victor, mother: :delphine },
    ),
  )
  expect tree.fits([:bond(:rex, :sibling, :blair)])
  expect pairs(tree, :twin) == ""
  expect pairs(tree, :half_sibling) == if tree.is_parent(:delphine, :rex) { "BR RB" } else { "" }
}

test "one father's children by two sisters are half-siblings and cousins" {
  var tree = Tree.of_strangers()
  tree.set(:victor, Person { age: 80 })
  tree.set(:celeste, Person { age: 50, father: :victor })
  tree.set(:delphine, Person { age: 52, father: :victor })
  tree.set(:rex, Person { age: 20, father: :thorne, mother: :celeste })
  tree.set(:blair, Person { age: 19, father: :thorne, mother: :delphine })
  expect tree.is_lawful()
  expect pairs(tree, :half_sibling) == "BR RB"
  expect pairs(tree, :cousin) == "BR RB"
  expect pairs(tree, :aunt) == "CB DR"
}

test "a parent is not also a stepparent" {
  var tree = dynasty()
  tree.set(:celeste, Person { age: 27, mother: :blair, father: :thorne })
  expect pairs(tree, :step_parent) == "DB DR"
}

test "all that's true of one face is true of the person's other faces" {
  var tree = Tree.of_strangers()
  tree.set(:blair, Person { age: 20, father: :thorne })
  expect not tree.satisfies(:back_from_the_dead(:thorne))

  tree.leads[Int(Face.thorne)] = :victor
  expect tree.fits([:back_from_the_dead(:thorne), :back_from_the_dead(:victor), :aged(:thorne, 61)])
  expect pairs(tree, :parent) == "TB VB"
  expect not tree.satisfies(:bond(:thorne, :seen_together, :victor))
  expect tree.satisfies(:bond(:rex, :seen_together, :victor))
}

test "a tree that breaks a law fits no plot" {
  var tree = dynasty()
  match each(0..7) {
    0 => tree.set(:celeste, Person { age: 28, mother: :blair })  // Blair would have been 17.
    1 => tree.set(:celeste, Person { age: 27, mother: :thorne })
    2 => tree.set(:celeste, Person { age: 27, father: :blair })
    3 => tree.set(:celeste, Person { age: 27, mother: :blair, father: :rex })  // They're twins.
    4 => tree.set(:victor, Person { age: 70, spouse: :delphine, mother: :celeste })
    5 => tree.set(:rex, Person { age: 45, spouse: :delphine })  // She's married to Victor.
    else => {
      tree.set(:rex, Person { age: 45, father: :victor, spouse: :celeste })  // She's his niece.
      tree.set(:celeste, Person { age: 27, mother: :blair, spouse: :rex })
    }
  }

  expect not tree.fits([])
}

test "a woman doesn't come back as a man" {
  var tree = Tree.of_strangers()
  expect tree.fits([])
  tree.leads[Int(Face.rex)] = :blair
  expect not tree.fits([])
}
