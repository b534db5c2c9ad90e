// How the computer comes up with its own lines, honest or not.
import random { Rng }
import ./cast { Age }
import ./revelation { Revelation }
import ./solver { Effort }
import ./tree { Tree, is_impossible }
import ./verdict { Clash, decide, decide_and_pare, decide_within, is_possible }

// How many ideas to try for a line of some special kind, before settling for a plain one.
const patience = 80

// A clash among cousins can take long to find, and longer to pare down. So a line is only
// considered for a plant if this much effort finds a fair argument against it.
const plant_effort: Effort = :steps(2000)

// Whether a writer could still say this line.
pub spec fn is_left(plot: [Revelation], line: Revelation) -> Bool {
  opaque

  revelation.all().has(line) and line.find_in(plot) is none
}

pub spec fn clashes_with_one(plot: [Revelation], line: Revelation) -> Bool {
  any earlier in plot { is_impossible([earlier, line]) }
}

pub type Aim = honest | plant

// Returns every line that hasn't been said, in a random order that favors the dramatic ones. Honest
// lines and plants both come from here, so that the kind of a line gives little away.
pub fn pitch(plot: [Revelation], edit rng: Rng, aim: Aim = :honest) -> List<Revelation> {
  claim every line in result { line.find_in(plot) is none }
  claim every line: Revelation {
    if is_left(plot, line) { result.has(line) }
  }

  // With `some_age_is_unsaid`, this shows that the rival never runs out of lines.
  claim if result.is_empty() {
    every age: Age { plot.has(:aged(:rex, age)) }
  }

  var ranked = List<(F64, Revelation)>()
  lines = revelation.all()
  for index, line in lines {
    invariant every done in lines[..index] {
      done.find_in(plot) is not none or any entry in ranked { entry.1 == done }
    }

    if line.find_in(plot) is none {
      weight = if aim is :plant { appeal(line) * handicap(line) } else { appeal(line) }
      ranked.push((finishing_time(weight, edit rng), line))
    }
  }

  ranked.sorted_by(entry => entry.0).map(entry => entry.1)
}

// The lines run a race, in which each one's time is drawn from an exponential distribution with its
// weight as the rate. Sorting by those times is then the same as drawing the lines one by one, each
// with a chance in proportion to its weight. The random number can be 0, which has no logarithm, so
// it's taken from 1.
fn finishing_time(weight: F64, edit rng: Rng) -> F64 { -(1.0 - rng.float()).ln() / weight }

// There are many ages and few ways to come back from the dead, which these weights make up for.
fn appeal(line: Revelation) -> F64 {
  match line {
    :back_from_the_dead(_) => 6.0
    :bond(_, :same | :parent, _) => 3.0
    :bond(_, :married | :seen_together | :older, _) => 2.0
    :bond(_, :grandparent | :sibling | :unrelated, _) => 0.8
    :bond(_, :twin | :parent_in_law | :step_parent | :not_parent, _) => 0.6
    :bond(_, :not_grandparent | :not_sibling | :not_married, _) => 0.4
    :bond(_, :aunt | :cousin | :half_sibling | :sibling_in_law | :related, _) => 0.4
    :single(_) | :only_child(_) => 2.0
    :aged(_, age) => if age <= 80 { 0.1 } else { 0.02 }
  }
}

// Some kinds of line can seldom break a plot. They're favored when they can, or a player would
// learn to trust them.
fn handicap(line: Revelation) -> F64 {
  match line {
    :bond(_, :not_grandparent | :not_sibling | :not_married, _) => 25.0
    :bond(_, :not_parent | :seen_together | :sibling_in_law | :related, _) => 7.0
    :bond(_, :cousin, _) | :single(_) | :only_child(_) => 5.0
    :bond(_, :aunt | :half_sibling, _) => 2.0
    else => 1.0
  }
}

// Returns the lines to try as a plant. One that the tree satisfies can't break the plot.
pub fn pitch_plants(plot: [Revelation], tree: Tree, edit rng: Rng) -> List<Revelation> {
  claim every line in result { line.find_in(plot) is none }

  pitch(plot, edit rng, :plant).filter(line => not tree.satisfies(line))
}

// Returns the first pitch that keeps the plot possible.
pub fn honest(plot: [Revelation], pitches: [Revelation]) -> Revelation? {
  claim if result is some(line) { not clashes_with_one(plot, line) }

  pitches.first_where(line => is_possible(plot + [line]))
}

// Returns an honest line, or else one that clashes with no single other, or else any.
pub fn safest(plot: [Revelation], pitches: [Revelation]) -> Revelation? {
  claim if result is some(line) { pitches.has(line) } else { pitches.is_empty() }
  claim if result is some(line) and clashes_with_one(plot, line) {
    every other in pitches { clashes_with_one(plot, other) }
  }

  honest(plot, pitches)
    else pitches.first_where(line => not is_blunt(plot, line))
    else pitches.first()
}

// Returns an honest line that overturns the tree, and so is likely to look like a lie.
pub fn twist(plot: [Revelation], tree: Tree, pitches: [Revelation]) -> Revelation? {
  claim if result is some(line) { not clashes_with_one(plot, line) }

  honest(plot, pitches.first_items(patience).filter(line => not tree.satisfies(line)))
}

// Returns a line that breaks the plot, in a clash of at least `subtlety` lines. It never clashes
// with any one line, and the argument against it is simple enough for a person to find.
pub fn plant(plot: [Revelation], pitches: [Revelation], subtlety: Size) -> Revelation? {
  claim if result is some(line) {
    is_impossible(plot + [line]) and not clashes_with_one(plot, line)
  }

  pitches.first_items(patience).first_where(line => {
    decide_within(plot + [line], plant_effort) is some(:impossible(rough))
      and is_fair(rough)
      and decide_and_pare(plot + [line]) is :impossible(clash)
      and clash.lines.size >= subtlety
      and is_fair(clash)
      and not is_blunt(plot, line)
  })
}

// Returns a line to follow the one that broke the plot. It fits all that came before that one, and
// doesn't give the game away by clashing with it outright.
pub fn cover_up(plot: [Revelation], pitches: [Revelation]) -> Revelation? {
  require not plot.is_empty()
  claim if result is some(line) { not clashes_with_one(plot, line) }

  pitches.first_where(
    line => is_possible(plot[..plot.size - 1] + [line]) and not is_blunt(plot, line)
  )
}

// Whether the line clashes with some single line of the plot.
pub fn is_blunt(plot: [Revelation], line: Revelation) -> Bool {
  claim result == clashes_with_one(plot, line)

  // A tree that was found for one pair usually does for many others.
  var trees = List<Tree>()
  for earlier in plot {
    invariant every tree in trees { tree.fits([line]) }

    if trees.any(tree => tree.satisfies(earlier)) { continue }
    :possible(tree) = decide([earlier, line]) else return true
    trees.push(tree)
  }

  false
}

// An argument with cases inside its cases is too much to ask of a player.
fn is_fair(clash: Clash) -> Bool { not clash.argument.has_cases_within_cases() }

// There's always a line left, if the plot was possible before its last one. Up to there it gave Rex
// one age at most, and the last line can add only one more. Any face and any three ages would do.
pub proof fn some_age_is_unsaid(plot: [Revelation]) {
  require not is_impossible(plot[..max(plot.size - 1, 0)])
  claim not (plot.has(:aged(:rex, 20)) and plot.has(:aged(:rex, 21)) and plot.has(:aged(:rex, 22)))
}
