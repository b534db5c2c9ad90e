// Replies and verdicts on the hardest kinds of plot that we know of. main checks that none takes
// over a second, and work.py counts their work.
import random { Rng }
import /src/finale
import /src/revelation { Revelation }
import /src/script { Script }
import /src/verdict { decide }
import /src/writing

type Theme = anything | cousins | in_laws | only_children | no_grandparents

fn Theme.has(self, line: Revelation) -> Bool {
  line is :bond(_, :related | :seen_together, _) or match self {
    :anything => true
    :cousins => line is :bond(_, :cousin | :aunt | :half_sibling, _)
    :in_laws => line is :bond(_, :sibling_in_law | :parent_in_law | :not_married, _)
    :only_children => line is :only_child(_)
    :no_grandparents =>
      line is :bond(_, :not_grandparent, _) | :bond(:rex | :blair, :not_sibling, _)
  }
}

type Task = verdict | reply(pitches: List<Revelation>, plants: List<Revelation>)
data Job { theme: Theme, plot: List<Revelation>, task: Task }

fn Job.title(self) -> Text {
  "{if @task is :verdict { "verdict" } else { "reply" }} on {@theme.name}"
}

fn Job.run(self) {
  match @task {
    :verdict => {
      _ = finale.print_verdict(Script { rank: :showrunner, opener: :player, plot: @plot })
    }
    :reply(pitches, plants) => reply(@plot, pitches, plants)
  }
}

// The slowest replies are those that look for a plant or a cover-up, and settle for less.
fn reply(plot: [Revelation], pitches: [Revelation], plants: [Revelation]) {
  wanted = match decide(plot) {
    :possible(_) => writing.plant(plot, plants, 4)
    :impossible(_) => writing.cover_up(plot, pitches)
  }

  line = wanted else writing.safest(plot, pitches) else panic("no line is left")
  Console.print("{line.sentence()}: {decide(plot + [line]) is :possible(_)}")
}

fn reply_job(theme: Theme, plot: [Revelation], edit rng: Rng) -> Job {
  pitches = writing.pitch(plot, edit rng)
  plants = match decide(plot) {
    :possible(tree) => writing.pitch_plants(plot, tree, edit rng)
    :impossible(_) => []
  }

  Job { theme, plot, task: :reply(pitches, plants) }
}

// Says all of a theme's lines that fit together, and then one that doesn't.
fn play_out(theme: Theme, edit rng: Rng, edit jobs: List<Job>) {
  var lines = revelation.all().filter(line => theme.has(line)), plot = List<Revelation>()
  var bluff: Revelation? = none
  rng.shuffle(edit lines)
  for line in lines {
    if line.find_in(plot) is not none { continue }
    plot.push(line)
    if decide(plot) is :possible(_) {
      if plot.size % 10 == 0 { jobs.push(reply_job(theme, plot, edit rng)) }
    } else {
      bluff = plot.pop()
    }
  }

  broken = plot + [bluff else panic("every line fits")]
  for ending in [plot, broken] {
    jobs.push(reply_job(theme, ending, edit rng))
    jobs.push(Job { theme, plot: ending, task: :verdict })
  }
}

fn hardest_jobs() -> List<Job> {
  var rng = random.new(1), jobs = List<Job>()
  for theme in Theme.all {
    for _ in 0..2 { play_out(theme, edit rng, edit jobs) }
  }

  jobs
}

// The work is the same each time, so a slow try is repeated in case the machine was busy.
fn check_time(job: Job) {
  for _ in 0..3 {
    start = Clock.monotonic()
    job.run()
    if Clock.monotonic() - start <= 1s { return }
  }

  said = job.plot.map(line => line.sentence()).join(". ")
  panic("a {job.title()} took over a second after: {said}")
}

fn main() {
  for job in hardest_jobs() { check_time(job) }
}
