import ./plots { honest_plot, plot_of }
import ./verdict { judge }

test "a blunt contradiction is always challenged" {
  var rival = Rival.new(each(Rank.all), each(0..5))
  plot = plot_of(
    each(
      ["Rex is 30", "Rex is 31"],
      ["Rex is Blair's father", "Blair is Rex's mother"],
      ["Rex is Victor", "Victor was seen with Rex"],
      ["Rex is Blair's grandfather", "Rex is married to Blair"],
    )
  )

  expect rival.respond(plot) == :challenge
}

test "a clash of two lines is challenged even when it's too deep for the rival's effort" {
  plot = plot_of([
    "Rex is 85",
    "Celeste is Thorne's twin",
    "Victor is back from the dead",
    "Rex is Blair's brother",
  ])
  expect judge_within(plot, Rank.intern.effort(plot)) is none
  var rival = Rival.new(:intern, each(0..5))
  expect rival.respond(plot) == :challenge
}

test "a possible plot of two lines is never challenged on a hunch" {
  var rival = Rival.new(:intern, 0)
  expect rival.opinion(plot_of(["Rex is Blair's grandfather", "Celeste is Thorne's twin"]))
    == :consistent
}

// Rex and Victor have to be one man, who is Celeste's grandfather and so too old to be 50.
const buried: List<Str> = [
  "Rex is Blair's father",
  "Thorne is married to Delphine",
  "Blair is Celeste's mother",
  "Victor is 50",
  "Victor is Blair's father",
]

test "a buried contradiction gets past the intern, but not the showrunner" {
  expect judge(plot_of(buried)) is :impossible(_)
  expect Rival.new(:intern, 0).opinion(plot_of(buried)) == :unsure
  expect Rival.new(:showrunner, 0).opinion(plot_of(buried)) == :broken
}

test "a rival that was fooled challenges if the player adds another line" {
  var rival = Rival.new(:intern, 0), plot = plot_of(buried)
  plot.push(rival.write(plot))
  plot.push(:aged(:thorne, 99))
  expect rival.respond(plot) == :challenge
}

test "a line that fits the tree in mind is never challenged, however long the plot" {
  var rival = Rival.new(:intern, each(0..20)), plot = List<Revelation>()
  while rival.belief is :possible(tree) {
    line = revelation.all().first_where(line => tree.satisfies(line) and line.find_in(plot) is none)
      else break
    plot.push(line)
    :reveal(reply) = rival.respond(plot) else panic("it challenged a plot that its own tree fits")
    expect reply.find_in(plot) is none
    plot.push(reply)
  }

  // Sooner or later it plants a contradiction, and knows it.
  expect judge(plot) is :impossible(_)
}

test "the rival opens with a possible line" {
  var rival = Rival.new(each(Rank.all), each(0..20))
  expect rival.respond([]) is :reveal(line) and judge([line]) is :possible(_)
}

// Returns a possible plot that any further line would break.
fn exhausted_plot(seed: Int) -> List<Revelation> {
  var rng = random.new(seed), plot = List<Revelation>()
  for line in writing.pitch([], edit rng) {
    if line.find_in(plot) is none
        and judge_within(plot + [line], :unlimited) is some(:possible(_)) {
      plot.push(line)
    }
  }

  plot
}

test "the rival still answers when every possible line has been said" {
  plot = exhausted_plot(each(0..3))
  expect plot.size > 50
  var rival = Rival.new(:showrunner, 0)
  rival.belief = judge(plot)
  expect rival.respond(plot) is :reveal(line) and line.find_in(plot) is none
  expect rival.belief is :impossible(_)
}

test "a rival that was fooled doesn't flatly contradict the line that fooled it" {
  plot = plot_of(buried)
  for seed in 0..100 {
    var rival = Rival.new(:intern, seed)
    line = rival.write(plot)
    expect not writing.is_blunt(plot, line)
  }
}

test "a rival with no honest line left doesn't flatly contradict the plot, fooled or not" {
  var plot = exhausted_plot(0)
  if each(true, false) {
    bluff = revelation.all()
      .first_where(line => line.find_in(plot) is none and not writing.is_blunt(plot, line))
    plot.push(bluff else panic("no bluff is left"))
  }

  var rival = Rival.new(:intern, each(0..3))
  expect not writing.is_blunt(plot, rival.write(plot))
}

// Stands for every line of the same kind.
fn kind_of(line: Revelation) -> Revelation {
  match line {
    :bond(_, bond, _) => :bond(:rex, bond, :victor)
    :aged(_, _) => :aged(:rex, 30)
    :back_from_the_dead(_) => :back_from_the_dead(:rex)
    :single(_) => :single(:rex)
    :only_child(_) => :only_child(:rex)
  }
}

test "every kind of line is written both honestly and as a plant, parenthood and identity most" {
  set_time_limit(120s)
  rank = each(Rank.veteran, Rank.showrunner)  // The Intern writes as the Veteran does.
  var honest = List<Revelation>(), planted = List<Revelation>()
  for seed in 0..300 {
    var rival = Rival.new(rank, seed), plot = List<Revelation>()
    while rival.belief is :possible(_) {
      line = rival.write(plot)
      plot.push(line)
      if rival.belief is :possible(_) {
        honest.push(kind_of(line))
      } else {
        planted.push(kind_of(line))
      }
    }
  }

  for kind in Set.of(revelation.all().map(line => kind_of(line))) {
    expect 0 < planted.count(line => line == kind) < honest.count(line => line == kind)
  }

  heart = honest.count(
    line => line is :bond(_, :parent | :same | :seen_together, _) | :back_from_the_dead(_)
  )
  expect 4 * heart > honest.size
}

test "the higher the rank, the more plants it sees through" {
  var rng = random.new(1), broken = List<List<Revelation>>()
  for round in 0..100 {
    var plot = honest_plot(3 + round % 8, edit rng)
    plot.push(writing.plant(plot, writing.pitch(plot, edit rng, :plant), 3) else continue)
    broken.push(plot)
  }

  caught = Rank.all.map(rank => broken.count(plot => Rival.new(rank, 0).opinion(plot) is :broken))
  expect 0 < caught[0] < caught[1] < caught[2]
}

// A player may pick among all lines, nearly half of which are ages, or pick a kind of line first.
type Picking = by_line | by_kind

fn random_line(picking: Picking, lines: [Revelation], edit rng: Rng) -> Revelation {
  loop {
    line = lines[rng.below(lines.size)]
    lines_per_face = match line {
      :aged(_, _) => 82
      :bond(_, _, _) => 5
      else => 1
    }

    if picking is :by_line or rng.below(lines_per_face) == 0 { return line }
  }
}

data Bluff { line_number: Int, answer: Move }

// Plays honest episodes. At each turn from line 4 on, it tries a copy of the rival on a random line
// that breaks the plot, but clashes with no single other.
fn bluff_against(rank: Rank, picking: Picking, count: Size) -> List<Bluff> {
  var rng = random.new(1), bluffs = List<Bluff>()
  lines = revelation.all()
  while bluffs.size < count {
    var rival = Rival.new(rank, rng.below(1_000_000)), plot = List<Revelation>()
    if rng.chance(0.5) { plot.push(rival.write(plot)) }
    while rival.belief is :possible(_) {
      ideas = List
        .filled_by(40, _ => random_line(picking, lines, edit rng))
        .filter(line => line.find_in(plot) is none)
      if plot.size >= 3 and ideas.first_where(line => is_bluff(plot, line)) is some(bluff) {
        var double = copy rival
        bluffs.push(Bluff { line_number: plot.size + 1, answer: double.respond(plot + [bluff]) })
      }

      plot.push(writing.honest(plot, ideas) else break)
      :reveal(reply) = rival.respond(plot) else break
      plot.push(reply)
    }
  }

  bluffs
}

fn is_bluff(plot: [Revelation], line: Revelation) -> Bool {
  judge_fully(plot + [line]) is :impossible(_) and not writing.is_blunt(plot, line)
}

// Returns the percentages of the early bluffs, and of the later ones, that go unchallenged.
fn pass_rates(rank: Rank, picking: Picking) -> List<F64> {
  bluffs = bluff_against(rank, picking, 600)
  [true, false].map(is_early => {
    tried = bluffs.filter(bluff => (bluff.line_number <= 6) == is_early)
    100.0 * F64(tried.count(bluff => bluff.answer is :reveal(_))) / F64(tried.size)
  })
}

test "the Intern lets at least 85% of random bluffs pass" {
  set_time_limit(120s)
  for rate in pass_rates(:intern, each(Picking.all)) { expect rate >= 85.0 }
}

test "the Showrunner lets 25% to 50% of random bluffs pass" {
  set_time_limit(120s)
  for rate in pass_rates(:showrunner, each(Picking.all)) { expect 25.0 <= rate <= 50.0 }
}

// Each plot is built on the Veteran's replies, so the digest covers those too.
test "the Veteran's answers to random bluffs never change" {
  var digest = 0
  for bluff in bluff_against(:veteran, :by_kind, 200) {
    answer = if bluff.answer is :reveal(line) { line.sentence() } else { "challenge" }
    for byte in answer.bytes { digest = (digest * 31 + byte) % 1_000_000_007 }
  }

  expect digest == 199_852_449
}
