import ./tree { Person }

test "a tree shows every person, age, marriage and parent" {
  var tree = Tree.of_strangers()
  tree.leads[Int(Face.thorne)] = :victor
  tree.people[Int(Face.victor)] = Person { age: 70, spouse: :delphine }
  tree.people[Int(Face.delphine)] = Person { age: 65, spouse: :thorne }
  tree.people[Int(Face.blair)] = Person { age: 45, father: :victor, mother: :delphine }
  tree.people[Int(Face.rex)] = Person { age: 30, father: :thorne }
  tree.people[Int(Face.celeste)] = Person { age: 27, mother: :blair }
  expect draw(tree).join("\n") == """
    Thorne = Victor (70), married to Delphine
    ├─ Blair (45)
    │  └─ Celeste (27)
    └─ Rex (30)
    Delphine (65), married to Thorne = Victor
    └─ Blair (see above)
    """
}

test "strangers stand alone, oldest first" {
  expect draw(Tree.of_strangers()).join(", ")
    == "Victor (61), Delphine (52), Thorne (38), Blair (34), Celeste (27), Rex (23)"
}
