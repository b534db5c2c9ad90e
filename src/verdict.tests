import random
import ./cast { Face }
import ./plots { line_pool, plot_of }
import ./revelation { Bond }

fn clashing(plot: [Revelation]) -> List<Revelation> {
  match decide_and_pare(plot) {
    :possible(_) => []
    :impossible(clash) => clash.lines
  }
}

test "a child's two fathers are one man, until they're seen together" {
  fathers: List<Revelation> = [:bond(:rex, :parent, :blair), :bond(:victor, :parent, :blair)]
  expect decide_and_pare(fathers) is :possible(tree) and tree.is_same(:rex, :victor)

  seen = Revelation.bond(:victor, :seen_together, :rex)
  expect clashing(fathers + [:aged(:celeste, 40), seen]) == fathers + [seen]
}

test "a new face doesn't let you be your own ancestor" {
  plot: List<Revelation> = [
    :bond(:rex, :parent, :blair),
    :bond(:blair, :parent, :victor),
    :bond(:victor, :same, :rex),
  ]

  expect clashing(plot) == plot
}

test "siblings need a parent from the cast" {
  plot: List<Revelation> = [:bond(:rex, :sibling, :blair), :aged(:rex, 82)]
  expect clashing(plot) == plot
  expect clashing([plot[0], :aged(:rex, 81)]).is_empty()
}

expect decide_and_pare([]) is :possible(_)

test "a clash has no line to spare" (seed: u32) {
  var rng = random.new(seed)
  plot = rng.sample(line_pool(), 8)
  lines = clashing(plot)
  for spare in lines {
    expect decide_and_pare(lines.filter(line => line != spare)) is :possible(_)
  }
}

fn makes_sense(story: [Str]) -> Bool { decide_and_pare(plot_of(story)) is :possible(_) }
fn all_clash(story: [Str]) -> Bool { clashing(plot_of(story)) == plot_of(story) }

test "two sons who aren't brothers are one man" {
  story = [
    "Victor is Rex's father",
    "Victor is Thorne's father",
    each("Rex is an only child", "Rex is not Thorne's brother"),
  ]
  expect decide_and_pare(plot_of(story)) is :possible(tree) and tree.is_same(:rex, :thorne)
  expect all_clash(story + ["Rex was seen with Thorne"])
}

test "a denial covers a person's other faces, and what only follows from other lines" {
  expect all_clash([
    "Rex is not married to Blair",
    "Thorne is married to Blair",
    "Rex is really Thorne",
  ])
  expect all_clash(["Rex is single", "Blair is married to Thorne", "Rex is really Thorne"])
  expect all_clash([
    "Victor is not Blair's grandfather",
    "Victor is Rex's father",
    "Rex is Blair's father",
  ])
}

test "an aunt takes three generations, but needn't be the elder" {
  expect makes_sense(["Celeste is Blair's aunt", "Blair is 63"])
  expect all_clash(["Celeste is Blair's aunt", "Blair is 64"])
  expect makes_sense(["Celeste is Blair's aunt", "Blair is older than Celeste"])
}

test "cousins take five people" {
  story = ["Rex is Blair's cousin", "Celeste is back from the dead"]
  expect makes_sense(story)
  expect all_clash(story + ["Victor is back from the dead"])
}

test "a half-brother is a brother and no twin, but may be a cousin" {
  expect all_clash(["Rex is Blair's half-brother", "Rex is Blair's twin"])
  expect all_clash(["Rex is Blair's half-brother", "Rex is not Blair's brother"])
  expect makes_sense(["Rex is Blair's half-brother", "Rex is Blair's cousin"])
}

test "either of two siblings-in-law may be the married one" {
  story = ["Rex is Blair's brother-in-law", "Rex is single"]
  expect decide_and_pare(plot_of(story)) is :possible(tree)
    and tree.person(:blair).spouse is some(spouse)
    and tree.is_sibling(spouse, :rex)
  expect all_clash(story + ["Blair is single"])
}

test "relatives can't marry, but may be one person" {
  expect all_clash(["Rex is related to Blair", "Rex is married to Blair"])
  expect makes_sense(["Rex is related to Thorne", "Rex is really Thorne"])
}

test "a line clashes with its denial" {
  words = each("father", "grandson", "brother", "married", "related")
  expect all_clash(["r {words} t", "r not {words} t"])
}

// The recorded plots are drawn from just these bonds, in this order.
const recorded_bonds: List<Bond> = [
  :parent,
  :not_parent,
  :grandparent,
  :sibling,
  :twin,
  :unrelated,
  :married,
  :parent_in_law,
  :step_parent,
  :older,
  :same,
  :seen_together,
]

// If this fails, a law or the meaning of a line has changed.
test "2,000 plots about close family, identity and age get their recorded verdicts" {
  var lines = List<Revelation>()
  for a in Face.all {
    lines.append([:back_from_the_dead(a), :aged(a, 36), :aged(a, 64), :aged(a, 82)])
    for b in Face.all.filter(b => b != a) {
      for bond in recorded_bonds { lines.push(:bond(a, bond, b)) }
    }
  }

  var rng = random.new(1), possible = 0, digest = 0
  for _ in 0..100 {
    var plot = List<Revelation>()
    for line in rng.sample(lines, 20) {
      digest = digest * 2 % 1_000_000_007
      if decide_and_pare(plot + [line]) is :possible(_) {
        plot.push(line)
        possible += 1
        digest += 1
      }
    }
  }

  expect (possible, digest) == (1088, 827_139_575)
}
