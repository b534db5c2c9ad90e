// Puts a family tree together from the facts that the solver has worked out.
import ./ages
import ./cast { Age, Face, Sex }
import ./fact { Fact }
import ./completeness {
  identity_is_an_equivalence, mirrors, relatives_are_unique, ties_follow_the_person,
}
import ./knowledge { is_known, is_settled, tied }
import ./tree { Person, Tree }

// Returns the tree that has just the ties that are known.
pub fn tree_of(facts: [Fact]) -> Tree {
  proved require is_settled(facts)
  claim mirrors(result, facts)

  years = ages.choose(facts)
  var tree = Tree.of_strangers()
  for index, face in Face.all {
    invariant every done: Face {
      if Int(done) < index {
        tree.leads[Int(done)] == lead_of(facts, done)
          and tree.people[Int(done)] == person_of(facts, done, Age(years[Int(done)]))
      }
    }

    tree.leads[index] = lead_of(facts, face)
    tree.people[index] = person_of(facts, face, Age(years[index]))
  }

  prove every face: Face {
    tree.person(face)
      == person_of(facts, lead_of(facts, face), Age(years[Int(lead_of(facts, face))]))
  }

  prove every a: Face, b: Face { tree.is_same(a, b) == tied(facts, a, :same, b) } by {
    one_lead_each(facts, a, b)
  }

  prove every a: Face, b: Face { tree.is_parent(a, b) == tied(facts, a, :parent, b) } by {
    lead = lead_of(facts, b)
    ties_follow_the_person(facts, a, a, :parent, lead, b)
    if tree.person(b).mother is some(mother) { relatives_are_unique(facts, lead, mother, a) }
    if tree.person(b).father is some(father) { relatives_are_unique(facts, lead, father, a) }
  }

  prove every a: Face, b: Face { tree.is_married(a, b) == tied(facts, a, :married, b) } by {
    lead = lead_of(facts, a)
    ties_follow_the_person(facts, lead, a, :married, b, b)
    if tree.person(a).spouse is some(spouse) { relatives_are_unique(facts, lead, spouse, b) }
  }

  prove every face: Face { tree.age(face) == years[Int(face)] } by {
    one_age_each(facts, years, lead_of(facts, face), face)
  }

  tree
}

fn lead_of(facts: [Fact], face: Face) -> Face {
  claim tied(facts, result, :same, face)
  claim every other: Face {
    if tied(facts, other, :same, face) { Int(result) <= Int(other) }
  }

  Face.all.first_where(other => is_known(facts, :tie(other, :same, face))) else face
}

fn person_of(facts: [Fact], face: Face, age: Age) -> Person {
  Person {
    age,
    mother: parent_of(facts, face, :woman),
    father: parent_of(facts, face, :man),
    spouse: spouse_of(facts, face),
  }
}

fn parent_of(facts: [Fact], child: Face, sex: Sex) -> Face? {
  claim if result is some(parent) {
    parent.sex == sex and tied(facts, parent, :parent, child)
  } else {
    every other: Face { other.sex != sex or not tied(facts, other, :parent, child) }
  }

  Face.all.first_where(
    parent => parent.sex == sex and is_known(facts, :tie(parent, :parent, child))
  )
}

fn spouse_of(facts: [Fact], face: Face) -> Face? {
  claim if result is some(spouse) {
    tied(facts, face, :married, spouse)
  } else {
    every other: Face { not tied(facts, face, :married, other) }
  }

  Face.all.first_where(other => is_known(facts, :tie(face, :married, other)))
}

proof fn one_lead_each(facts: [Fact], a: Face, b: Face) {
  require is_settled(facts)
  claim (lead_of(facts, a) == lead_of(facts, b)) == tied(facts, a, :same, b)

  identity_is_an_equivalence(facts, lead_of(facts, a), a, b)
  identity_is_an_equivalence(facts, lead_of(facts, b), b, a)
}

proof fn one_age_each(facts: [Fact], years: ages.Years, a: Face, b: Face) {
  require is_settled(facts), tied(facts, a, :same, b)
  require every fact in facts { ages.agrees(years, fact) }
  claim years[Int(a)] == years[Int(b)]
}
