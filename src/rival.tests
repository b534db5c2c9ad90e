// The rival's rules. rank.tests has the long measurements of how it plays.
import ./plots { plot_of }
import ./verdict { decide_and_pare, is_possible }

test "a blunt contradiction is always challenged" {
  var rival = Rival.new(each(Rank.all), each(0..5))
  plot = plot_of(
    each(
      ["Rex is 30", "Rex is 31"],
      ["Rex is Blair's father", "Blair is Rex's mother"],
      ["Rex is Victor", "Victor was seen with Rex"],
      ["Rex is Blair's grandfather", "Rex is married to Blair"],
    )
  )

  expect rival.respond(plot) == :challenge
}

test "a clash of two lines is challenged even when it's too deep for the rival's effort" {
  plot = plot_of([
    "Rex is 85",
    "Celeste is Thorne's twin",
    "Victor is back from the dead",
    "Rex is Blair's brother",
  ])
  expect decide_within(plot, Rank.intern.effort(plot)) is none
  var rival = Rival.new(:intern, each(0..5))
  expect rival.respond(plot) == :challenge
}

test "a possible plot of two lines is never challenged on a hunch" {
  var rival = Rival.new(:intern, 0)
  expect rival.opinion(plot_of(["Rex is Blair's grandfather", "Celeste is Thorne's twin"]))
    == :consistent
}

// Rex and Victor have to be one man, who is Celeste's grandfather and so too old to be 50.
const buried: List<Str> = [
  "Rex is Blair's father",
  "Thorne is married to Delphine",
  "Blair is Celeste's mother",
  "Victor is 50",
  "Victor is Blair's father",
]

test "a buried contradiction gets past the intern, but not the showrunner" {
  expect decide_and_pare(plot_of(buried)) is :impossible(_)
  expect Rival.new(:intern, 0).opinion(plot_of(buried)) == :unsure
  expect Rival.new(:showrunner, 0).opinion(plot_of(buried)) == :broken
}

test "a rival that was fooled challenges if the player adds another line" {
  var rival = Rival.new(:intern, 0), plot = plot_of(buried)
  plot.push(rival.write(plot))
  plot.push(:aged(:thorne, 99))
  expect rival.respond(plot) == :challenge
}

test "a line that fits the tree in mind is never challenged, however long the plot" {
  var rival = Rival.new(:intern, each(0..20)), plot = List<Revelation>()
  while rival.belief is :possible(tree) {
    line = revelation.all().first_where(line => tree.satisfies(line) and line.find_in(plot) is none)
      else break
    plot.push(line)
    :reveal(reply) = rival.respond(plot) else panic("it challenged a plot that its own tree fits")
    expect reply.find_in(plot) is none
    plot.push(reply)
  }

  // Sooner or later it plants a contradiction, and knows it.
  expect decide_and_pare(plot) is :impossible(_)
}

test "the rival opens with a possible line" {
  var rival = Rival.new(each(Rank.all), each(0..20))
  expect rival.respond([]) is :reveal(line) and decide_and_pare([line]) is :possible(_)
}

// Returns a possible plot that any further line would break.
fn exhausted_plot(seed: Int) -> List<Revelation> {
  var rng = random.new(seed), plot = List<Revelation>()
  for line in writing.pitch([], edit rng) {
    if line.find_in(plot) is none and is_possible(plot + [line]) { plot.push(line) }
  }

  plot
}

test "the rival still answers when every possible line has been said" {
  plot = exhausted_plot(each(0..3))
  expect plot.size > 50
  var rival = Rival.new(:showrunner, 0)
  rival.belief = decide_and_pare(plot)
  expect rival.respond(plot) is :reveal(line) and line.find_in(plot) is none
  expect rival.belief is :impossible(_)
}

test "a rival that was fooled doesn't flatly contradict the line that fooled it" {
  plot = plot_of(buried)
  for seed in 0..100 {
    var rival = Rival.new(:intern, seed)
    line = rival.write(plot)
    expect not writing.is_blunt(plot, line)
  }
}

test "a rival with no honest line left doesn't flatly contradict the plot, fooled or not" {
  var plot = exhausted_plot(0)
  if each(true, false) {
    bluff = revelation.all()
      .first_where(line => line.find_in(plot) is none and not writing.is_blunt(plot, line))
    plot.push(bluff else panic("no bluff is left"))
  }

  var rival = Rival.new(:intern, each(0..3))
  expect not writing.is_blunt(plot, rival.write(plot))
}
