// Reads a revelation from what the player typed. The whole line has to match a known wording, so
// that no word, such as a "not", is ever overlooked.
//
// The known wordings are written as forms, with _ for a face and # for a number. A "not" may only
// go where a form has [not]. It turns the line into its denial, as `Bond.denial` gives it, and a
// line that has no denial is refused with a list of those that do.
import ./cast { Age, Face, oldest, youngest }
import ./revelation { Bond, Revelation }

pub type Unreadable =
  | unknown_wording
  | same_face_twice
  | wrong_sex(Face, Text)
  | age_out_of_range
  | cannot_be_denied

pub fn Unreadable.message(self) -> Text {
  match self {
    :unknown_wording => "That's not a line we can shoot. Type help for the wordings and the names."
    :same_face_twice => "That line needs two different faces."
    :wrong_sex(face, noun) => "{face.title} is a {face.sex.name}, and can't be anyone's {noun}."
    :age_out_of_range => "Everyone on this show is from {youngest} to {oldest} years old."
    :cannot_be_denied =>
      "You can only deny: parent, grandparent, sibling, married, related, same person."
  }
}

// These add drama, and no meaning.
const flourishes: List<Text> = [
  "a", "an", "the", "really", "actually", "secretly", "secret", "evil", "long-lost",
]

// Each family of nouns has a word for a woman, for a man and for either. With `is_reversed`, the
// one whom the noun describes is the bond's second face.
table Family      | woman: Str        | man: Str         | either: Str       | bond: Bond      | is_reversed: Bool {
  parents         | "mother"          | "father"         | "parent"          | :parent         | false
  children        | "daughter"        | "son"            | "child"           | :parent         | true
  grandparents    | "grandmother"     | "grandfather"    | "grandparent"     | :grandparent    | false
  grandchildren   | "granddaughter"   | "grandson"       | "grandchild"      | :grandparent    | true
  stepparents     | "stepmother"      | "stepfather"     | "stepparent"      | :step_parent    | false
  stepchildren    | "stepdaughter"    | "stepson"        | "stepchild"       | :step_parent    | true
  parents_in_law  | "mother-in-law"   | "father-in-law"  | "parent-in-law"   | :parent_in_law  | false
  children_in_law | "daughter-in-law" | "son-in-law"     | "child-in-law"    | :parent_in_law  | true
  siblings        | "sister"          | "brother"        | "sibling"         | :sibling        | false
  twins           | "twin sister"     | "twin brother"   | "twin"            | :twin           | false
  spouses         | "wife"            | "husband"        | "spouse"          | :married        | false
  aunts           | "aunt"            | "uncle"          | "aunt or uncle"   | :aunt           | false
  nieces          | "niece"           | "nephew"         | "niece or nephew" | :aunt           | true
  cousins         | "cousin"          | "cousin"         | "cousin"          | :cousin         | false
  half_siblings   | "half-sister"     | "half-brother"   | "half-sibling"    | :half_sibling   | false
  siblings_in_law | "sister-in-law"   | "brother-in-law" | "sibling-in-law"  | :sibling_in_law | false
}

// A way to word a bond, other than with a family's noun. With `is_reversed`, the face that's typed
// first is the bond's second.
data Phrase { form: Str, bond: Bond, is_reversed: Bool = false }

const phrases: List<Phrase> = [
  Phrase { form: "_ is [not] _", bond: :same },
  Phrase { form: "_ and _ are [not] same person", bond: :same },
  Phrase { form: "_ and _ are [not] one person", bond: :same },
  Phrase { form: "_ was seen with _", bond: :seen_together },
  Phrase { form: "_ and _ were seen together", bond: :seen_together },
  Phrase { form: "_ seen with _", bond: :seen_together },
  Phrase { form: "_ seen _", bond: :seen_together },
  Phrase { form: "_ is [not] married to _", bond: :married },
  Phrase { form: "_ and _ are [not] married", bond: :married },
  Phrase { form: "_ [not] married _", bond: :married },
  Phrase { form: "_ is older than _", bond: :older },
  Phrase { form: "_ older _", bond: :older },
  Phrase { form: "_ is younger than _", bond: :older, is_reversed: true },
  Phrase { form: "_ younger _", bond: :older, is_reversed: true },
  Phrase { form: "_ is [not] related to _", bond: :related },
  Phrase { form: "_ and _ are [not] related", bond: :related },
  Phrase { form: "_ [not] related _", bond: :related },
  Phrase { form: "_ unrelated _", bond: :unrelated },
  Phrase { form: "_ and _ are [not] siblings", bond: :sibling },
  Phrase { form: "_ and _ are [not] twins", bond: :twin },
  Phrase { form: "_ and _ are [not] cousins", bond: :cousin },
  Phrase { form: "_ and _ are [not] half-siblings", bond: :half_sibling },
  Phrase { form: "_ and _ are [not] siblings-in-law", bond: :sibling_in_law },
]

// A line's words, with _ in place of each face and # in place of each number.
data Outline { wording: Text, faces: List<Face>, numbers: List<Text> }

fn outline(line: Str) -> Outline {
  var words = List<Text>(), faces = List<Face>(), numbers = List<Text>()
  plain =
    line.lower_ascii().replace("’", "'").replace("isn't", "is not").replace("aren't", "are not")
  for word in plain.trim_end().trim_end_chars(ascii_set(".!")).words() {
    name = word.trim_suffix("'s")
    if Face.all.first_where(face => name == face.name or name == face.name[..1]) is some(face) {
      faces.push(face)
      words.push(if name == word { "_" } else { "_'s" })
    } else if word.bytes.all(byte => byte.is_digit()) {
      numbers.push(word)
      words.push("#")
    } else if not flourishes.has(word) {
      words.push(word)
    }
  }

  Outline { wording: words.join(" ").replace(" half ", " half-"), faces, numbers }
}

pub fn read(line: Str) -> Revelation {
  // The outline uses these as placeholders, so a typed one would be mistaken for a face or a
  // number.
  if line.has('_') or line.has('#') { fail Unreadable.unknown_wording }

  Outline { wording, faces, numbers } = outline(line)
  match faces {
    [face] => about_one(wording, face, numbers)
    [a, b] if a == b => fail Unreadable.same_face_twice
    [a, b] => about_two(wording, a, b)
    else => fail Unreadable.unknown_wording
  }
}

fn about_one(wording: Str, face: Face, numbers: [Text]) -> Revelation {
  for (form, line) in [
    ("_ is [not] single", Revelation.single(face)),
    ("_ [not] single", Revelation.single(face)),
    ("_ is [not] only child", Revelation.only_child(face)),
    ("_ [not] only child", Revelation.only_child(face)),
  ] {
    if match_form(wording, form) is some(stance) { return stance.apply(line) }
  }

  match wording {
    "_ is back from dead" | "_ is back" | "_ back" => :back_from_the_dead(face)
    "_ is #" | "_ is # years old" | "_ #" => {
      years = numbers[0].to_int() else fail Unreadable.age_out_of_range
      :aged(face, Age.of(years) else fail Unreadable.age_out_of_range)
    }
    else => fail Unreadable.unknown_wording
  }
}

fn about_two(wording: Str, a: Face, b: Face) -> Revelation {
  for phrase in phrases {
    stance = match_form(wording, phrase.form) else continue
    return stance.apply(bond_line(a, phrase.bond, b, phrase.is_reversed))
  }

  by_noun(wording, a, b)
}

fn by_noun(wording: Str, a: Face, b: Face) -> Revelation {
  for family in Family.all {
    for noun in [family.woman, family.man, family.either] {
      (place, stance) = find_subject(wording, noun) else continue
      (subject, other) = if place is :first { (a, b) } else { (b, a) }
      own_noun = match subject.sex {
        :woman => family.woman
        :man => family.man
      }

      if noun != own_noun and noun != family.either { fail Unreadable.wrong_sex(subject, noun) }

      return stance.apply(bond_line(subject, family.bond, other, family.is_reversed))
    }
  }

  fail Unreadable.unknown_wording
}

fn bond_line(a: Face, bond: Bond, b: Face, is_reversed: Bool) -> Revelation {
  if is_reversed { :bond(b, bond, a) } else { :bond(a, bond, b) }
}

type Place = first | second

// Returns which face the noun describes, and whether the wording denies it.
fn find_subject(wording: Str, noun: Str) -> (Place, Stance)? {
  if not wording.contains(noun) { return none }  // This saves building its forms.
  for form in ["_ is [not] _'s {noun}", "_ is [not] {noun} of _", "_ [not] {noun} _"] {
    if match_form(wording, form) is some(stance) { return (:first, stance) }
  }

  (:second, try match_form(wording, "_'s {noun} is [not] _"))
}

type Stance = affirms | denies

// Returns none if the wording isn't this form, with or without its "not".
fn match_form(wording: Str, form: Str) -> Stance? {
  (before, some(after)) = form.cut_text("[not] ") else {
    return if wording == form { :affirms } else { none }
  }

  rest = try wording.strip_prefix(before)
  match try rest.strip_suffix(after) {
    "" => :affirms
    "not " => :denies
    else => none
  }
}

fn Stance.apply(self, line: Revelation) -> Revelation {
  if self is :affirms { return line }
  if line is :bond(a, bond, b) and bond.denial() is some(denial) { return :bond(a, denial, b) }
  fail Unreadable.cannot_be_denied
}
