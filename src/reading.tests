import ./revelation

fn heard(line: Str) -> Text { read(line).sentence() }

test "every revelation reads back from its own sentence" {
  for line in revelation.all() { expect read(line.sentence()) == line }
}

test "a line can be worded in several ways" {
  expect heard(
    each(
      "victor is the father of blair",
      "Blair's father is Victor!",
      "  Blair is Victor’s long-lost daughter.  ",
      "Victor's child is Blair",
      "V parent B",
      "b daughter v",
    )
  ) == "Victor is Blair's father"
}

test "a reversed wording keeps the faces the right way round" {
  expect heard("Rex is younger than Celeste") == "Celeste is older than Rex"
  expect heard("Rex is Celeste's grandson") == "Celeste is Rex's grandmother"
  expect heard("Rex is Celeste's stepson") == "Celeste is Rex's stepmother"
  expect heard("Rex's daughter-in-law is Celeste") == "Rex is Celeste's father-in-law"
}

test "the other wordings" {
  expect heard("Rex is Victor's evil twin brother") == "Rex is Victor's twin"
  expect heard("Blair and Rex are secretly married") == "Blair is married to Rex"
  expect heard("Blair is Rex's wife") == "Blair is married to Rex"
  expect heard("Blair and Rex were seen together") == "Blair was seen with Rex"
  expect heard("Rex and Victor are the same person") == "Rex is really Victor"
  expect heard("d 77") == "Delphine is 77"
  expect heard("t back") == "Thorne is back from the dead"
}

test "a denial is understood or refused, and never dropped" {
  expect heard("Rex isn't Blair's son") == "Blair is not Rex's mother"
  expect heard("Rex's mother is not Blair") == "Blair is not Rex's mother"
  expect heard("Rex is not Victor") == "Rex was seen with Victor"
  expect read(
    each(
      "Rex is not Blair's brother",
      "Rex is not married to Blair",
      "Rex is not older than Blair",
      "Rex is not 40",
      "Rex is never Blair's father",
    )
  ) fails :unknown_wording
}

test "a line that can't be used is refused with its reason" {
  expect read(
    each("", "Rex", "Rex and Blair", "Rex is #", "_ is Rex", "Rex is Zed's son", "Rex is -3")
  ) fails :unknown_wording
  expect read("Rex is Rex's father") fails :same_face_twice
  expect read("Rex is Blair's mother") fails :wrong_sex(:rex, "mother")
  expect read(
    each("Rex is 17", "Rex is 100", "Rex is 99999999999999999999")
  ) fails :age_out_of_range
}

test "no text makes the reader panic" (text: Text) {
  _ = read(each(text, "Rex {text}", "Rex is {text} Blair")) catch _ { return }
}
