import ./revelation

fn heard(line: Str) -> Text { read(line).sentence() }

test "every revelation reads back from its own sentence" {
  for line in revelation.all() { expect read(line.sentence()) == line }
}

test "a line can be worded in several ways" {
  expect heard(
    each(
      "victor is the father of blair",
      "Blair's father is Victor!",
      "  Blair is Victor’s long-lost daughter.  ",
      "Victor's child is Blair",
      "V parent B",
      "b daughter v",
    )
  ) == "Victor is Blair's father"
}

test "a reversed wording keeps the faces the right way round" {
  expect heard("Rex is younger than Celeste") == "Celeste is older than Rex"
  expect heard("Rex is Celeste's grandson") == "Celeste is Rex's grandmother"
  expect heard("Rex is Celeste's stepson") == "Celeste is Rex's stepmother"
  expect heard("Rex's daughter-in-law is Celeste") == "Rex is Celeste's father-in-law"
}

// What "Blair is Victor's …" says, with the noun for a woman, for a man and for either.
const nouns: List<(Str, Str, Str, Str)> = [
  ("mother", "father", "parent", "Blair is Victor's mother"),
  ("daughter", "son", "child", "Victor is Blair's father"),
  ("grandmother", "grandfather", "grandparent", "Blair is Victor's grandmother"),
  ("granddaughter", "grandson", "grandchild", "Victor is Blair's grandfather"),
  ("stepmother", "stepfather", "stepparent", "Blair is Victor's stepmother"),
  ("stepdaughter", "stepson", "stepchild", "Victor is Blair's stepfather"),
  ("mother-in-law", "father-in-law", "parent-in-law", "Blair is Victor's mother-in-law"),
  ("daughter-in-law", "son-in-law", "child-in-law", "Victor is Blair's father-in-law"),
  ("sister", "brother", "sibling", "Blair is Victor's sister"),
  ("twin sister", "twin brother", "twin", "Blair is Victor's twin"),
  ("wife", "husband", "spouse", "Blair is married to Victor"),
  ("aunt", "uncle", "aunt or uncle", "Blair is Victor's aunt"),
  ("niece", "nephew", "niece or nephew", "Victor is Blair's uncle"),
  ("half-sister", "half-brother", "half-sibling", "Blair is Victor's half-sister"),
  ("half sister", "half brother", "half sibling", "Blair is Victor's half-sister"),
  ("sister-in-law", "brother-in-law", "sibling-in-law", "Blair is Victor's sister-in-law"),
]

test "every noun keeps its meaning in every word order, and fits only its own sex" {
  for (woman, man, either, meaning) in nouns {
    for form in ["X is Victor's N", "X is the N of Victor", "Victor's N is X", "X N v"] {
      about_her = form.replace("X", "Blair")
      about_him = form.replace("X", "Rex")
      expect heard(about_her.replace("N", woman)) == meaning
      expect heard(about_her.replace("N", either)) == meaning
      expect read(about_him.replace("N", man)) == read(about_him.replace("N", either))
      expect read(about_her.replace("N", man)) fails :wrong_sex(:blair, _)
      expect read(about_him.replace("N", woman)) fails :wrong_sex(:rex, _)
    }
  }
}

test "a word that changes a line's meaning is never overlooked, wherever it's put" {
  for line in revelation.all().filter(line => line.sentence().starts_with("Rex")) {
    words = line.sentence().words().map(word => "{word} ")
    for extra in ["not", "never", "no", "half", "great", "almost", "Celeste", "20"] {
      for at in 0..=words.size {
        changed = words[..at].join("") + "{extra} " + words[at..].join("")
        taken = read(changed) catch _ { continue }
        expect taken != line
      }
    }
  }
}

// Any other mark might be meant to deny the line, to doubt it or to challenge.
fn expect_only_a_closing_mark_is_ignored(mark: Char) {
  if mark.is_space() or mark is 'a'..='z' | 'A'..='Z' | '0'..='9' { return }
  for line in ["Rex is Blair's father", "r married b", "Rex is 30", "r back"] {
    for at in 0..=line.size {
      marked = "{line[..at]}{mark}{line[at..]}"
      if at == line.size and mark is '.' | '!' {
        expect read(marked) == read(line)
      } else {
        expect read(marked) fails _
        expect read("{line[..at]} {mark} {line[at..]}") fails _
      }
    }
  }
}

test "no ASCII mark is overlooked, apart from a closing . or !" {
  for byte in 0..128 { expect_only_a_closing_mark_is_ignored(Char(u8(byte))) }
}

test "no other mark is overlooked either" (mark: Char) {
  expect_only_a_closing_mark_is_ignored(mark)
}

test "a flourish such as evil or secretly doesn't change a line" {
  expect heard("Rex is Victor's evil twin brother") == "Rex is Victor's twin"
  expect heard("Blair and Rex are secretly married") == "Blair is married to Rex"
  expect heard("Rex is Blair's secret half brother") == "Rex is Blair's half-brother"
}

test "a mutual bond can have both faces as its subject" {
  expect heard("Blair and Rex were seen together") == "Blair was seen with Rex"
  expect heard("Rex and Victor are the same person") == "Rex is really Victor"
  expect heard("Rex and Blair are half siblings") == "Rex is Blair's half-brother"
  expect heard("Rex and Blair are cousins") == "Rex is Blair's cousin"
  expect heard("Rex and Blair are related") == "Rex is related to Blair"
}

test "a mutual bond starts with the face that its noun describes" {
  expect heard("Blair is Rex's wife") == "Blair is married to Rex"
  expect heard("Rex's cousin is Blair") == "Blair is Rex's cousin"
}

test "a line can be cut down to initials and a word or two" {
  expect heard("b niece v") == "Victor is Blair's uncle"
  expect heard("r related b") == "Rex is related to Blair"
  expect heard("r not related b") == "Rex is not related to Blair"
  expect heard("r single") == "Rex is single"
  expect heard("r only child") == "Rex is an only child"
  expect heard("d 77") == "Delphine is 77"
  expect heard("t back") == "Thorne is back from the dead"
}

test "a denial is understood or refused, and never dropped" {
  expect heard("Rex isn't Blair's son") == "Blair is not Rex's mother"
  expect heard("Rex's mother is not Blair") == "Blair is not Rex's mother"
  expect heard("Rex is not Victor") == "Rex was seen with Victor"
  expect read(
    each("Rex is not older than Blair", "Rex is not 40", "Rex is never Blair's father")
  ) fails :unknown_wording
}

test "a denial can be worded in every form" {
  for (noun, meaning) in [
    ("brother", "Rex is not Blair's brother"),
    ("husband", "Rex is not married to Blair"),
    ("grandfather", "Rex is not Blair's grandfather"),
    ("grandson", "Blair is not Rex's grandmother"),
  ] {
    for form in [
      "Rex isn't Blair's N",
      "Rex is not the N of Blair",
      "Blair's N is not Rex",
      "r not N b",
    ] {
      expect heard(form.replace("N", noun)) == meaning
    }
  }

  expect heard("Blair is not Victor's granddaughter") == "Victor is not Blair's grandfather"
  expect heard("Rex and Blair are not siblings") == "Rex is not Blair's brother"
  expect heard(each("Rex and Blair aren't married", "r not married b"))
    == "Rex is not married to Blair"
}

test "however a line that can be denied is worded, a not in it makes its denial" {
  offered = Unreadable.cannot_be_denied.message().cut(':').1 else panic("nothing is offered")
  terms = offered.trim_suffix(".").split(',').map(term => "{term}")
    + ["", "one person"]
    + phrases
      .filter_map(phrase => phrase.form.strip_prefix("_ and _ are [not] "))
      .map(term => "{term}")
    + Family.all.map(family => "{family.man}")
    + Family.all.map(family => "{family.either}")
  var denied = Set<Bond>()
  for form in [
    "Rex is ? X Victor",
    "Rex is ? X to Victor",
    "Rex is ? the X of Victor",
    "Rex is ? the X as Victor",
    "Rex is ? Victor's X",
    "Victor's X is ? Rex",
    "Rex and Victor are ? X",
    "r ? X v",
  ] {
    for term in terms {
      wording = form.replace("X", term)
      line = read(wording.replace("?", "")) catch _ { continue }
      if line is :bond(a, bond, b) and bond.denial() is some(denial) {
        expect read(wording.replace("?", "not")) == :bond(a, denial, b)
        denied.add(bond)
      }
    }
  }

  expect denied.size == offered.split(',').count()
}

test "every phrase for a bond that can be denied has a place for the not" {
  for phrase in phrases {
    expect phrase.bond.denial() is none or phrase.form.contains("[not] ")
  }
}

test "denying any other kinship is refused with the list of what can be denied" {
  expect read(
    each(
      "Rex is not Blair's twin",
      "Rex and Blair are not twins",
      "Rex is not Blair's cousin",
      "Rex and Blair aren't cousins",
      "Rex is not Blair's half brother",
      "r not brother-in-law b",
      "r not uncle b",
      "r not stepson b",
      "Blair's father-in-law is not Rex",
      "Rex is not single",
      "Rex is not an only child",
    )
  ) fails :cannot_be_denied
}

test "a line that can't be used is refused with its reason" {
  expect read(
    each("", "Rex", "Rex and Blair", "Rex is #", "_ is Rex", "Rex is Zed's son", "Rex is -3")
  ) fails :unknown_wording
  expect read("Rex is Rex's father") fails :same_face_twice
  expect read("Rex is Blair's mother") fails :wrong_sex(:rex, "mother")
  expect read("r aunt b") fails :wrong_sex(:rex, "aunt")
  expect read(
    each("Rex is 17", "Rex is 100", "Rex is 99999999999999999999")
  ) fails :age_out_of_range
}

test "no text makes the reader panic" (text: Text) {
  _ = read(each(text, "Rex {text}", "Rex is {text} Blair")) catch _ { return }
}
