import random
import ./plots { line_pool }
import ./revelation

// Returns whether the plot is possible, having checked the solver's evidence either way.
fn is_possible(plot: [Revelation]) -> Bool {
  match solve(plot, :unlimited) else panic("unlimited effort ran out") {
    :found(tree) => {
      expect tree.fits(plot)
      true
    }
    :refuted(argument) => {
      expect argument.refutes(plot)
      false
    }
  }
}

test "any two lines get an answer that passes its check" {
  set_time_limit(120s)
  lines = revelation.all().filter(line => line is not :aged(_, 19..=34 | 37..=80 | 83..=98))

  // The women are interchangeable, and so are the men, so these cover every kind of first line.
  firsts = lines.filter(line => {
    line is :bond(:blair, _, :celeste | :rex)
      | :aged(:blair, _)
      | :back_from_the_dead(:blair)
      | :single(:blair)
      | :only_child(:blair)
  })

  for first in firsts {
    for second in lines { _ = is_possible([first, second]) }
  }
}

// Keeping only the lines that fit leads to tight plots, where the next line is hard to decide.
test "every line of a long plot gets an answer that passes its check" (seed: u32) {
  var rng = random.new(seed), plot = List<Revelation>()
  for line in rng.sample(line_pool(), 30) {
    plot.push(line)
    if not is_possible(plot) { _ = plot.pop() }
  }
}

test "five generations fit in a lifetime, and six don't" {
  plot: List<Revelation> = [:bond(:victor, :grandparent, :rex), :bond(:rex, :grandparent, :blair)]
  expect is_possible(plot)
  expect not is_possible(plot + [:bond(:blair, :parent, :celeste)])
}

test "the solver gives up when its effort runs out" {
  plot: List<Revelation> = [:bond(:victor, :grandparent, :rex), :bond(:rex, :twin, :blair)]
  expect solve(plot, :steps(5)) is none
  expect solve(plot, :steps(5000)) is some(:found(_))
}
