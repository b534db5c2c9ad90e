// Reads a revelation from what the player typed. The whole line has to match a known wording, so
// that no word, such as a "not", is ever overlooked.
import ./cast { Age, Face, oldest, youngest }
import ./revelation { Bond, Revelation }

pub type Unreadable =
  | unknown_wording
  | same_face_twice
  | wrong_sex(Face, Text)
  | age_out_of_range
  | cannot_be_denied

pub fn Unreadable.message(self) -> Text {
  match self {
    :unknown_wording => "That's not a line we can shoot. Type help for the wordings and the names."
    :same_face_twice => "That line needs two different faces."
    :wrong_sex(face, noun) => "{face.title} is a {face.sex.name}, and can't be anyone's {noun}."
    :age_out_of_range => "Everyone on this show is from {youngest} to {oldest} years old."
    :cannot_be_denied =>
      "You can only deny: parent, grandparent, sibling, married, related, same person."
  }
}

// These add drama, and no meaning.
const flourishes: List<Text> = [
  "a", "an", "the", "really", "actually", "secretly", "secret", "evil", "long-lost",
]

// Each family of nouns has a word for a woman, for a man and for either. With `is_reversed`, the
// one whom the noun describes is the bond's second face.
table Family      | woman: Str        | man: Str         | either: Str       | bond: Bond      | is_reversed: Bool {
  parents         | "mother"          | "father"         | "parent"          | :parent         | false
  children        | "daughter"        | "son"            | "child"           | :parent         | true
  grandparents    | "grandmother"     | "grandfather"    | "grandparent"     | :grandparent    | false
  grandchildren   | "granddaughter"   | "grandson"       | "grandchild"      | :grandparent    | true
  stepparents     | "stepmother"      | "stepfather"     | "stepparent"      | :step_parent    | false
  stepchildren    | "stepdaughter"    | "stepson"        | "stepchild"       | :step_parent    | true
  parents_in_law  | "mother-in-law"   | "father-in-law"  | "parent-in-law"   | :parent_in_law  | false
  children_in_law | "daughter-in-law" | "son-in-law"     | "child-in-law"    | :parent_in_law  | true
  siblings        | "sister"          | "brother"        | "sibling"         | :sibling        | false
  twins           | "twin sister"     | "twin brother"   | "twin"            | :twin           | false
  spouses         | "wife"            | "husband"        | "spouse"          | :married        | false
  aunts           | "aunt"            | "uncle"          | "aunt or uncle"   | :aunt           | false
  nieces          | "niece"           | "nephew"         | "niece or nephew" | :aunt           | true
  cousins         | "cousin"          | "cousin"         | "cousin"          | :cousin         | false
  half_siblings   | "half-sister"     | "half-brother"   | "half-sibling"    | :half_sibling   | false
  siblings_in_law | "sister-in-law"   | "brother-in-law" | "sibling-in-law"  | :sibling_in_law | false
}

// The nouns that can describe both faces at once.
const plurals: List<(Str, Bond)> = [
  ("siblings", :sibling),
  ("twins", :twin),
  ("cousins", :cousin),
  ("half-siblings", :half_sibling),
  ("siblings-in-law", :sibling_in_law),
]

// A line's words, with _ in place of each face and # in place of each number.
data Outline { wording: Text, faces: List<Face>, numbers: List<Text> }

fn outline(line: Str) -> Outline {
  var words = List<Text>(), faces = List<Face>(), numbers = List<Text>()
  plain =
    line.lower_ascii().replace("’", "'").replace("isn't", "is not").replace("aren't", "are not")
  for word in plain.trim_end().trim_end_chars(ascii_set(".!")).words() {
    name = word.trim_suffix("'s")
    if Face.all.first_where(face => name == face.name or name == face.name[..1]) is some(face) {
      faces.push(face)
      words.push(if name == word { "_" } else { "_'s" })
    } else if word.bytes.all(byte => byte.is_digit()) {
      numbers.push(word)
      words.push("#")
    } else if not flourishes.has(word) {
      words.push(word)
    }
  }

  Outline { wording: words.join(" ").replace(" half ", " half-"), faces, numbers }
}

pub fn read(line: Str) -> Revelation {
  // The outline uses these as placeholders, so a typed one would be mistaken for a face or a
  // number.
  if line.has('_') or line.has('#') { fail Unreadable.unknown_wording }

  Outline { wording, faces, numbers } = outline(line)
  match faces {
    [face] => about_one(wording, face, numbers)
    [a, b] if a == b => fail Unreadable.same_face_twice
    [a, b] => about_two(wording, a, b)
    else => fail Unreadable.unknown_wording
  }
}

fn about_one(wording: Str, face: Face, numbers: [Text]) -> Revelation {
  match wording {
    "_ is back from dead" | "_ is back" | "_ back" => :back_from_the_dead(face)
    "_ is single" | "_ single" => :single(face)
    "_ is only child" | "_ only child" => :only_child(face)
    "_ is not single" | "_ not single" | "_ is not only child" | "_ not only child" =>
      fail Unreadable.cannot_be_denied
    "_ is #" | "_ is # years old" | "_ #" => {
      years = numbers[0].to_int() else fail Unreadable.age_out_of_range
      :aged(face, Age.of(years) else fail Unreadable.age_out_of_range)
    }
    else => fail Unreadable.unknown_wording
  }
}

fn about_two(wording: Str, a: Face, b: Face) -> Revelation {
  match wording {
    "_ is _" | "_ and _ are same person" | "_ and _ are one person" => :bond(a, :same, b)
    "_ was seen with _" | "_ and _ were seen together" | "_ seen with _" | "_ seen _" | "_ is not _"
      | "_ and _ are not same person" | "_ and _ are not one person" => :bond(a, :seen_together, b)
    "_ is married to _" | "_ and _ are married" | "_ married _" => :bond(a, :married, b)
    "_ is not married to _" | "_ and _ are not married" | "_ not married _" =>
      :bond(a, :not_married, b)
    "_ is older than _" | "_ older _" => :bond(a, :older, b)
    "_ is younger than _" | "_ younger _" => :bond(b, :older, a)
    "_ is related to _" | "_ and _ are related" | "_ related _" => :bond(a, :related, b)
    "_ is not related to _" | "_ and _ are not related" | "_ not related _" | "_ unrelated _" =>
      :bond(a, :unrelated, b)
    else => by_noun(wording, a, b)
  }
}

fn by_noun(wording: Str, a: Face, b: Face) -> Revelation {
  for (plural, bond) in plurals {
    if wording == "_ and _ are {plural}" { return :bond(a, bond, b) }
    if wording == "_ and _ are not {plural}" { return :bond(a, deny(bond), b) }
  }

  for family in Family.all {
    for noun in [family.woman, family.man, family.either] {
      (place, is_denied) = find_subject(wording, noun) else continue
      (subject, other) = if place is :first { (a, b) } else { (b, a) }
      own_noun = match subject.sex {
        :woman => family.woman
        :man => family.man
      }

      if noun != own_noun and noun != family.either { fail Unreadable.wrong_sex(subject, noun) }

      bond = if is_denied { deny(family.bond) } else { family.bond }
      return if family.is_reversed {
        :bond(other, bond, subject)
      } else {
        :bond(subject, bond, other)
      }
    }
  }

  fail Unreadable.unknown_wording
}

fn deny(bond: Bond) -> Bond { bond.denial() else fail Unreadable.cannot_be_denied }

type Place = first | second

// Returns which face the noun describes, and whether the wording denies it.
fn find_subject(wording: Str, noun: Str) -> (Place, Bool)? {
  for (denial, is_denied) in [("", false), ("not ", true)] {
    if wording == "_ is {denial}_'s {noun}"
        or wording == "_ is {denial}{noun} of _"
        or wording == "_ {denial}{noun} _" {
      return (:first, is_denied)
    }

    if wording == "_'s {noun} is {denial}_" { return (:second, is_denied) }
  }

  none
}
