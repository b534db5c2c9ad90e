// Measures how each rank plays, over hundreds of episodes. These are the slow tests.
import ./cast { age_count, cast_size }
import ./plots { honest_plot }

// Stands for every line of the same kind.
fn kind_of(line: Revelation) -> Revelation {
  match line {
    :bond(_, bond, _) => :bond(:rex, bond, :victor)
    :aged(_, _) => :aged(:rex, 30)
    :back_from_the_dead(_) => :back_from_the_dead(:rex)
    :single(_) => :single(:rex)
    :only_child(_) => :only_child(:rex)
  }
}

test "every kind of line is written both honestly and as a plant, parenthood and identity most" {
  set_time_limit(120s)
  rank = each(Rank.veteran, Rank.showrunner)  // The Intern writes as the Veteran does.
  var honest = List<Revelation>(), planted = List<Revelation>()
  for seed in 0..300 {
    var rival = Rival.new(rank, seed), plot = List<Revelation>()
    while rival.belief is :possible(_) {
      line = rival.write(plot)
      plot.push(line)
      if rival.belief is :possible(_) {
        honest.push(kind_of(line))
      } else {
        planted.push(kind_of(line))
      }
    }
  }

  for kind in Set.of(revelation.all().map(line => kind_of(line))) {
    expect 0 < planted.count(line => line == kind) < honest.count(line => line == kind)
  }

  heart = honest.count(
    line => line is :bond(_, :parent | :same | :seen_together, _) | :back_from_the_dead(_)
  )
  expect 4 * heart > honest.size
}

test "the higher the rank, the more plants it sees through" {
  var rng = random.new(1), broken = List<List<Revelation>>()
  for round in 0..100 {
    var plot = honest_plot(3 + round % 8, edit rng)
    plot.push(writing.plant(plot, writing.pitch(plot, edit rng, :plant), 3) else continue)
    broken.push(plot)
  }

  caught = Rank.all.map(rank => broken.count(plot => Rival.new(rank, 0).opinion(plot) is :broken))
  expect 0 < caught[0] < caught[1] < caught[2]
}

// A player may pick among all lines, nearly half of which are ages, or pick a kind of line first.
type Picking = by_line | by_kind

fn random_line(picking: Picking, lines: [Revelation], edit rng: Rng) -> Revelation {
  loop {
    line = lines[rng.below(lines.size)]
    lines_per_face = match line {
      :aged(_, _) => age_count
      :bond(_, _, _) => cast_size - 1
      else => 1
    }

    if picking is :by_line or rng.below(lines_per_face) == 0 { return line }
  }
}

data Bluff { line_number: Int, answer: Move }

// Plays honest episodes. At each turn from line 4 on, it tries a copy of the rival on a random line
// that breaks the plot, but clashes with no single other.
fn bluff_against(rank: Rank, picking: Picking, count: Size) -> List<Bluff> {
  var rng = random.new(1), bluffs = List<Bluff>()
  lines = revelation.all()
  while bluffs.size < count {
    var rival = Rival.new(rank, rng.below(1_000_000)), plot = List<Revelation>()
    if rng.chance(0.5) { plot.push(rival.write(plot)) }
    while rival.belief is :possible(_) {
      ideas = List
        .filled_by(40, _ => random_line(picking, lines, edit rng))
        .filter(line => line.find_in(plot) is none)
      if plot.size >= 3 and ideas.first_where(line => is_bluff(plot, line)) is some(bluff) {
        var double = copy rival
        bluffs.push(Bluff { line_number: plot.size + 1, answer: double.respond(plot + [bluff]) })
      }

      plot.push(writing.honest(plot, ideas) else break)
      :reveal(reply) = rival.respond(plot) else break
      plot.push(reply)
    }
  }

  bluffs
}

fn is_bluff(plot: [Revelation], line: Revelation) -> Bool {
  decide(plot + [line]) is :impossible(_) and not writing.is_blunt(plot, line)
}

// Returns the percentages of the early bluffs, and of the later ones, that go unchallenged.
fn pass_rates(rank: Rank, picking: Picking) -> List<F64> {
  bluffs = bluff_against(rank, picking, 600)
  [true, false].map(is_early => {
    tried = bluffs.filter(bluff => (bluff.line_number <= 6) == is_early)
    100.0 * F64(tried.count(bluff => bluff.answer is :reveal(_))) / F64(tried.size)
  })
}

test "the Intern lets at least 85% of random bluffs pass" {
  set_time_limit(120s)
  for rate in pass_rates(:intern, each(Picking.all)) { expect rate >= 85.0 }
}

test "the Showrunner lets 25% to 50% of random bluffs pass" {
  set_time_limit(120s)
  for rate in pass_rates(:showrunner, each(Picking.all)) { expect 25.0 <= rate <= 50.0 }
}

// Each plot is built on the Veteran's replies, so the digest covers those too.
test "the Veteran makes its recorded moves in answer to 200 random bluffs" {
  var digest = 0
  for bluff in bluff_against(:veteran, :by_kind, 200) {
    answer = if bluff.answer is :reveal(line) { line.sentence() } else { "challenge" }
    for byte in answer.bytes { digest = (digest * 31 + byte) % 1_000_000_007 }
  }

  expect digest == 199_852_449
}
