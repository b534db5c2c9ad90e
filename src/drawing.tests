import random
import ./cast { Age }
import ./group { nobody }
import ./revelation
import ./stage
import ./tree { Person }

test "a tree shows every person, age, marriage and parent" {
  var tree = Tree.of_strangers()
  tree.leads[Int(Face.thorne)] = :victor
  tree.people[Int(Face.victor)] = Person { age: 70, spouse: :delphine }
  tree.people[Int(Face.delphine)] = Person { age: 65, spouse: :thorne }
  tree.people[Int(Face.blair)] = Person { age: 45, father: :victor, mother: :delphine }
  tree.people[Int(Face.rex)] = Person { age: 30, father: :thorne }
  tree.people[Int(Face.celeste)] = Person { age: 27, mother: :blair }
  expect draw(tree, nobody).join("\n") == """
    Thorne = Victor (70), married to Delphine
    ├─ Blair (45)
    │  └─ Celeste (27)
    └─ Rex (30)
    Delphine (65), married to Thorne = Victor
    └─ Blair (see above)
    """
}

test "strangers stand alone, oldest first" {
  expect draw(Tree.of_strangers(), nobody).join(", ")
    == "Victor (61), Delphine (52), Thorne (38), Blair (34), Celeste (27), Rex (23)"
}

// Makes random changes, and keeps those that leave the tree lawful.
fn random_tree(seed: Int) -> Tree {
  var rng = random.new(seed), tree = Tree.of_strangers()
  for edit person in tree.people { person.age = Age(18 + 9 * rng.below(10)) }
  for _ in 0..60 {
    var changed = tree
    index = rng.below(6)
    other = Face.all[rng.below(6)]
    match rng.below(20) {
      0 => changed.leads[index] = other
      1 => {
        changed.people[index].spouse = other
        changed.people[Int(other)].spouse = Face.all[index]
      }
      2..=10 => changed.people[index].mother = other
      else => changed.people[index].father = other
    }

    if changed.fits([]) { tree = changed }
  }

  tree
}

fn faces_in(text: Str) -> List<Face> { Face.all.filter(face => text.contains(face.title)) }

// Reads a drawing as a player would, from its text alone.
fn read_back(lines: [Text]) -> Tree {
  var tree = Tree.of_strangers(), above = List<Face>()
  for line in lines {
    (name, some(details)) = line.cut('(') else panic("a row has no age")
    lead = faces_in(name)[0]
    for face in faces_in(name) { tree.leads[Int(face)] = lead }

    edit person = tree.people[Int(lead)]
    if details.cut(')').0.to_int() is some(age) {
      person.age = Age(age)
      person.spouse = faces_in(details).first()
    }

    above.truncate(name.cut_text(lead.title).0.char_count() / 3)
    if above.last() is some(parent) {
      if parent.sex is :woman { person.mother = parent } else { person.father = parent }
    }

    above.push(lead)
  }

  tree
}

test "a drawing reads back as a tree that satisfies just the same lines" (seed: u32) {
  tree = random_tree(seed)
  seen = read_back(draw(tree, nobody))
  for line in revelation.all() { expect seen.satisfies(line) == tree.satisfies(line) }
}

test "a drawing without its offstage faces has all of the other rows, unchanged" (seed: u32) {
  tree = random_tree(seed)
  named = each(Face.all)

  // The plot states every tie, so that only faces with no ties can go.
  ties = revelation.all()
    .filter(line => line is :bond(_, :same | :parent | :married, _) and tree.satisfies(line))
  offstage = stage.arrange(tree, ties + [:aged(named, tree.age(named))]).offstage
  rows = draw(tree, offstage)
  expect rows == draw(tree, nobody).filter(row => not offstage.has(faces_in(row)[0]))
  expect faces_in(rows.join("\n")) == Face.all.filter(face => not offstage.has(face))
}
