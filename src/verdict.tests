import random
import ./revelation

fn clashing(plot: [Revelation]) -> List<Revelation> {
  match judge(plot) {
    :possible(_) => []
    :impossible(clash) => clash.lines
  }
}

test "a child's two fathers are one man, until they're seen together" {
  fathers: List<Revelation> = [:bond(:rex, :parent, :blair), :bond(:victor, :parent, :blair)]
  expect judge(fathers) is :possible(tree) and tree.is_same(:rex, :victor)

  seen = Revelation.bond(:victor, :seen_together, :rex)
  expect clashing(fathers + [:aged(:celeste, 40), seen]) == fathers + [seen]
}

test "a new face doesn't let you be your own ancestor" {
  plot: List<Revelation> = [
    :bond(:rex, :parent, :blair),
    :bond(:blair, :parent, :victor),
    :bond(:victor, :same, :rex),
  ]

  expect clashing(plot) == plot
}

test "siblings need a parent from the cast" {
  plot: List<Revelation> = [:bond(:rex, :sibling, :blair), :aged(:rex, 82)]
  expect clashing(plot) == plot
  expect clashing([plot[0], :aged(:rex, 81)]).is_empty()
}

expect judge([]) is :possible(_)

test "a clash has no line to spare" (seed: u32) {
  var rng = random.new(seed)
  plot = rng.sample(revelation.all().filter(line => line is not :aged(_, age) or age % 9 == 0), 8)
  lines = clashing(plot)
  for spare in lines {
    expect judge(lines.filter(line => line != spare)) is :possible(_)
  }
}
