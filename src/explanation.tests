import random
import ./plots { line_pool, plot_of }
import ./verdict

// Returns the explanation of the clash among these lines.
fn why(sentences: [Str]) -> Text {
  plot = plot_of(sentences)
  :impossible(clash) = verdict.decide_and_pare(plot) else return "no clash"
  explain(clash, plot).join("\n")
}

test "a chain of deductions is told in order" {
  expect why(["Rex is Blair's father", "Victor is Blair's father", "Rex is older than Victor"])
    == """
      Victor is Blair's father and Rex is Blair's father, so Victor is really Rex.
      Victor is really Rex, but Rex is older than Victor.
      """
}

test "a broken law is named" {
  expect why(["Rex is 82", "Blair is Rex's mother"]) == """
    Blair is Rex's mother and Rex is 82, so Blair is at least 100.
    But nobody lives past 99.
    """
  expect why(["Blair is Rex"]) == "Blair is a woman and Rex is a man, so they can't be one person."
}

test "each casting gets a case of its own" {
  expect why(["Rex is back from the dead", "Rex was seen with Thorne", "Rex is Victor's twin"])
    == """
      Rex is back from the dead, so someone is Rex's other face.
      Suppose it's Thorne.
        Rex is really Thorne, but Rex was seen with Thorne.
      Suppose it's Victor.
        Rex is really Victor, but Rex is Victor's twin.
      """
}

test "a denial is set against what it denies" {
  expect why(["Rex is Thorne's brother", "Thorne is not Rex's brother"])
    == "Thorne is not Rex's brother, but Rex is Thorne's brother."
  expect why(["v father r", "v father t", "r only child", "r seen t"]) == """
    Victor is Rex's father and Victor is Thorne's father, so Rex shares a parent with Thorne.
    Rex is an only child and Rex shares a parent with Thorne, so Rex is really Thorne.
    Rex is really Thorne, but Rex was seen with Thorne.
    """
}

test "a limit that a kinship puts on an age is spelled out" {
  expect why(["Celeste is Blair's aunt", "Blair is 64"]) == """
    Celeste is Blair's aunt, so Blair has a grandparent of 99 at most, and is at most 63.
    Blair is 64, but Blair is at most 63.
    """
  expect why(["Celeste is Blair's aunt", "Celeste is 82"]) == """
    Celeste is Blair's aunt, so Celeste has a parent of 99 at most, and is at most 81.
    Celeste is 82, but Celeste is at most 81.
    """
}

test "a case says which way round its link goes" {
  expect why(["r brother-in-law b", "r single", "b single"]).starts_with("""
    Rex is Blair's brother-in-law, so someone is the spouse of one who is the other's sibling.
    Suppose Rex is married to Celeste and Celeste is Blair's sister.
      Rex is single, but Rex is married to Celeste.
    Suppose Blair is married to Celeste and Celeste is Rex's sister.
      Blair is single, but Blair is married to Celeste.
    """)
}

test "a kinship is still explained if the cases about it are only summed up" {
  expect why(["r cousin b", "c back", "v back"]) == """
    Cousins take five people: the pair, a parent each, and a shared grandparent.
    Victor is back from the dead, so someone is Victor's other face.
    Suppose it's Rex.
      Celeste is back from the dead, but every choice for Celeste's other face ends in a clash (lines 1 and 2).
    Suppose it's Thorne.
      Celeste is back from the dead, but every choice for Celeste's other face ends in a clash (lines 1 and 2).
    """
}

test "a summed-up case cites only its own lines, and not the line that led to its supposition" {
  summaries = why(["d married v", "t cousin v", "r 40", "c mother r", "b 86"])
    .lines()
    .filter(sentence => sentence.contains("ends in a clash"))
  expect summaries.map(sentence => sentence.trim()).join("\n") == """
    Celeste is Victor's aunt, but every choice for the parent of Victor who is Celeste's sibling ends in a clash (lines 1, 4 and 5).
    Rex is Victor's uncle, but every choice for the parent of Victor who is Rex's sibling ends in a clash (lines 1, 4 and 5).
    """
}

test citation {
  [2]       => " (line 2)"
  [1, 2]    => " (lines 1 and 2)"
  [1, 2, 6] => " (lines 1, 2 and 6)"
}

test "each way of being related gets a case" {
  expect why(["r related b", "r 90", "b 90"]).starts_with("""
    Rex is related to Blair, so someone is the head of their bloodline.
    Suppose Blair is Rex's ancestor.
      Blair is Rex's ancestor and Rex is 90, so Blair is at least 108.
      But nobody lives past 99.
    Suppose both descend from Celeste, and neither from the other.
      Celeste is Rex's ancestor and Rex is 90, so Celeste is at least 108.
    """)
}

test "any clash is explained, and ends in its contradiction" (seed: u32) {
  var rng = random.new(seed)
  plot = rng.sample(line_pool(), 8)
  :impossible(clash) = verdict.decide_and_pare(plot) else return
  last = explain(clash, plot).last() else panic("no explanation")
  expect last.contains(", but ")
    or last.contains("But nobody")
    or last.ends_with("can't be one person.")
}
