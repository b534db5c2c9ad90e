// No reply or verdict takes over a second, even on the hardest kinds of plot that we know of.
import random { Rng }
import /src/finale
import /src/revelation { Revelation }
import /src/script { Script }
import /src/verdict { judge_fully }
import /src/writing

type Theme = anything | cousins | in_laws | only_children | no_grandparents

fn Theme.has(self, line: Revelation) -> Bool {
  line is :bond(_, :related | :seen_together, _) or match self {
    :anything => true
    :cousins => line is :bond(_, :cousin | :aunt | :half_sibling, _)
    :in_laws => line is :bond(_, :sibling_in_law | :parent_in_law | :not_married, _)
    :only_children => line is :only_child(_)
    :no_grandparents =>
      line is :bond(_, :not_grandparent, _) | :bond(:rex | :blair, :not_sibling, _)
  }
}

// The work is the same each time, so a slow try is repeated in case the machine was busy.
fn within_a_second(job: Str, plot: [Revelation], work: fn()) {
  for _ in 0..3 {
    start = Clock.monotonic()
    work()
    if Clock.monotonic() - start <= 1s { return }
  }

  panic("{job} took over a second after: {plot.map(line => line.sentence()).join(". ")}")
}

fn time_verdict(plot: [Revelation]) {
  script = Script { rank: :showrunner, opener: :player, plot }
  within_a_second("a verdict", plot, () => { _ = finale.print_verdict(script) })
}

// The slowest replies are those that look for a plant or a cover-up, and settle for less.
fn time_reply(plot: [Revelation], edit rng: Rng) {
  pitches = writing.pitch(plot, edit rng)
  within_a_second("a reply", plot, () => {
    wanted = match judge_fully(plot) {
      :possible(tree) => writing.plant(plot, writing.pitch_plants(plot, tree, edit rng), 4)
      :impossible(_) => writing.cover_up(plot, pitches)
    }

    line = wanted else writing.safest(plot, pitches) else panic("no line is left")
    Console.print("{line.sentence()}: {judge_fully(plot + [line]) is :possible(_)}")
  })
}

// Says all of a theme's lines that fit together, and then one that doesn't.
fn play_out(theme: Theme, edit rng: Rng) {
  var lines = revelation.all().filter(line => theme.has(line)), plot = List<Revelation>()
  var bluff: Revelation? = none
  rng.shuffle(edit lines)
  for line in lines {
    if line.find_in(plot) is not none { continue }
    plot.push(line)
    if judge_fully(plot) is :possible(_) {
      if plot.size % 10 == 0 { time_reply(plot, edit rng) }
    } else {
      bluff = plot.pop()
    }
  }

  time_reply(plot, edit rng)
  time_verdict(plot)
  plot.push(bluff else panic("every line fits"))
  time_reply(plot, edit rng)
  time_verdict(plot)
}

fn main() {
  var rng = random.new(1)
  for theme in Theme.all {
    for _ in 0..2 { play_out(theme, edit rng) }
  }
}
