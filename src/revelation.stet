// What a writer can reveal, and how it's worded. tree.stet says what each revelation means.
import ./cast { Age, Face, oldest, youngest }

// What the first face is to the second. A mutual bond says the same with the faces swapped.
//
// The order of the rows fixes each seed's moves, since `all` lists the lines in this order and the
// computer draws a random number for each in turn. Moving or adding a row changes those moves, and
// with them the tests that have a seed and the example in README.md.
pub table Bond    | is_mutual: Bool {
  parent          | false
  not_parent      | false
  grandparent     | false
  sibling         | true
  twin            | true
  unrelated       | true
  married         | true
  parent_in_law   | false
  step_parent     | false
  older           | false
  same            | true
  seen_together   | true
  not_grandparent | false
  not_sibling     | true
  not_married     | true
  aunt            | false
  cousin          | true
  half_sibling    | true
  sibling_in_law  | true
  related         | true
}

// A bond's denial is what a player says by adding "not", and is its exact opposite. Returns none if
// this bond can't be denied.
pub fn Bond.denial(self) -> Bond? {
  match self {
    :parent => :not_parent
    :grandparent => :not_grandparent
    :sibling => :not_sibling
    :married => :not_married
    :related => :unrelated
    :same => :seen_together
    else => none
  }
}

pub type Revelation =
  | bond(Face, Bond, Face)
  | aged(Face, Age)
  | back_from_the_dead(Face)  // This face is one person with some other face.
  | single(Face)
  | only_child(Face)

pub fn Revelation.sentence(self) -> Text {
  match self {
    :bond(a, bond, b) => bond_sentence(a, bond, b)
    :aged(face, age) => "{face.title} is {age}"
    :back_from_the_dead(face) => "{face.title} is back from the dead"
    :single(face) => "{face.title} is single"
    :only_child(face) => "{face.title} is an only child"
  }
}

fn bond_sentence(first: Face, bond: Bond, second: Face) -> Text {
  a = first.title
  b = second.title
  match bond {
    :parent => "{a} is {b}'s {first.sex.parent}"
    :not_parent => "{a} is not {b}'s {first.sex.parent}"
    :grandparent => "{a} is {b}'s grand{first.sex.parent}"
    :sibling => "{a} is {b}'s {first.sex.sibling}"
    :twin => "{a} is {b}'s twin"
    :unrelated => "{a} is not related to {b}"
    :married => "{a} is married to {b}"
    :parent_in_law => "{a} is {b}'s {first.sex.parent}-in-law"
    :step_parent => "{a} is {b}'s step{first.sex.parent}"
    :older => "{a} is older than {b}"
    :same => "{a} is really {b}"
    :seen_together => "{a} was seen with {b}"
    :not_grandparent => "{a} is not {b}'s grand{first.sex.parent}"
    :not_sibling => "{a} is not {b}'s {first.sex.sibling}"
    :not_married => "{a} is not married to {b}"
    :aunt => "{a} is {b}'s {first.sex.aunt}"
    :cousin => "{a} is {b}'s cousin"
    :half_sibling => "{a} is {b}'s half-{first.sex.sibling}"
    :sibling_in_law => "{a} is {b}'s {first.sex.sibling}-in-law"
    :related => "{a} is related to {b}"
  }
}

pub fn Revelation.names(self, face: Face) -> Bool {
  match self {
    :bond(a, _, b) => face == a or face == b
    :aged(a, _) | :back_from_the_dead(a) | :single(a) | :only_child(a) => face == a
  }
}

// Returns the position of the line that already says this, either way round.
pub fn Revelation.find_in(self, plot: [Revelation]) -> Size? {
  plot.find_where(line => line == self or line == @turned_round())
}

fn Revelation.turned_round(self) -> Revelation {
  if self is :bond(a, bond, b) and bond.is_mutual { :bond(b, bond, a) } else { self }
}

// Returns every revelation that a writer may make. None of them names a face twice. Each seed's
// moves depend on their order.
pub fn all() -> List<Revelation> {
  claim every face: Face, age: Age { result.has(:aged(face, age)) }

  Face.all.flat_map(face => all_about(face))
}

fn all_about(a: Face) -> List<Revelation> {
  claim every age: Age { result.has(:aged(a, age)) }

  var lines: List<Revelation> = [:back_from_the_dead(a), :single(a), :only_child(a)]
  for age in youngest..=oldest { lines.push(:aged(a, age)) }

  for b in Face.all.filter(b => b != a) {
    lines.append(Bond.all.map(bond => Revelation.bond(a, bond, b)))
  }

  lines
}

test "a sentence fits the sex of its subject" {
  expect Revelation.bond(:blair, :step_parent, :rex).sentence() == "Blair is Rex's stepmother"
  expect Revelation.bond(:rex, :sibling, :blair).sentence() == "Rex is Blair's brother"
}

test "no two revelations are worded alike" {
  expect Set.of(all().map(line => line.sentence())).size == all().size
}

test "a line names just the faces in its sentence" {
  for line in all() {
    for face in Face.all {
      expect line.names(face) == line.sentence().contains(face.title)
    }
  }
}

test "only a mutual bond is repeated by turning it round" {
  plot: List<Revelation> = [:bond(:rex, :older, :blair), :bond(:rex, :married, :blair)]
  expect Revelation.bond(:rex, :older, :blair).find_in(plot) == 0
  expect Revelation.bond(:blair, :older, :rex).find_in(plot) is none
  expect Revelation.bond(:blair, :married, :rex).find_in(plot) == 1

  one_way = Bond.all.filter(
    bond => Revelation.bond(:rex, bond, :blair).find_in([:bond(:blair, bond, :rex)]) is none
  )
  expect one_way == [
    :parent,
    :not_parent,
    :grandparent,
    :parent_in_law,
    :step_parent,
    :older,
    :not_grandparent,
    :aunt,
  ]
}
