// The computer's side of an episode. It has limited effort for deciding whether to challenge. Once
// it has let a line pass, it works the whole plot out in order to write its own, and so may find
// out too late that it was fooled.
part rank

import random { Rng }
import ./revelation { Revelation }
import ./solver { Effort }
import ./tree { Tree, is_impossible }
import ./verdict { Verdict, is_right, decide, decide_within }
import ./writing { clashes_with_one, is_left, some_age_is_unsaid }

// `belief` is the verdict on the plot as it stood after the rival's own last line.
pub type Rival { pub readonly rank: Rank, belief: Verdict, rng: Rng }

// Whether the rival has a tree in mind for this plot, or else a clash among its lines.
pub spec fn has_in_mind(rival: Rival, plot: [Revelation]) -> Bool { is_right(rival.belief, plot) }

pub fn Rival.new(rank: Rank, seed: Int) -> Rival {
  claim result.rank == rank and has_in_mind(result, [])

  Rival { rank, belief: :possible(Tree.of_strangers()), rng: random.new(seed) }
}

pub type Move = reveal(Revelation) | challenge
type Opinion = consistent | broken | unsure

// Whether the rival has a tree for this plot, either still in mind or from a check within its
// effort.
pub spec fn finds_consistent(rival: Rival, plot: [Revelation]) -> Bool {
  (rival.belief is :possible(tree) and tree.fits(plot))
    or decide_within(plot, rival.rank.effort(plot)) is some(:possible(_))
}

// Whether the rival has a clash for this plot, in either of the same two ways.
spec fn finds_broken(rival: Rival, plot: [Revelation]) -> Bool {
  (rival.belief is :impossible(_) and has_in_mind(rival, plot))
    or decide_within(plot, rival.rank.effort(plot)) is some(:impossible(_))
}

// Whether the line clashes with no single earlier one, or else every line that's left does.
spec fn keeps_straight_face(plot: [Revelation], line: Revelation) -> Bool {
  not clashes_with_one(plot, line) or every other: Revelation {
    if is_left(plot, other) { clashes_with_one(plot, other) }
  }
}

fn Rival.opinion(self, plot: [Revelation]) -> Opinion {
  checked = decide_within(plot, @rank.effort(plot))
  match (checked, @belief) {
    (some(:possible(_)), _) => :consistent
    (_, :possible(tree)) if tree.fits(plot) => :consistent
    (some(:impossible(_)), _) | (_, :impossible(_)) => :broken
    (none, :possible(_)) => if ends_bluntly(plot) { :broken } else { :unsure }
  }
}

fn ends_bluntly(plot: [Revelation]) -> Bool {
  plot.last() is some(last) and writing.is_blunt(plot[..plot.size - 1], last)
}

// Answers the player's last line, or opens the episode if there is none.
pub fn Rival.respond(edit self, plot: [Revelation]) -> Move {
  // It has to be the rival that wrote the line before the player's.
  proved require has_in_mind(self, plot[..max(plot.size - 1, 0)])

  // The computer never challenges a plot that it has found consistent.
  claim if result is :challenge { not finds_consistent(old self, plot) }

  // It always challenges one that it has found broken.
  claim if finds_broken(old self, plot) { result is :challenge }

  // It always challenges a line that clashes with a single earlier one.
  claim every position in 0..plot.size - 1 {
    if is_impossible([plot[position], plot[plot.size - 1]]) { result is :challenge }
  }

  // It keeps the tree for its own line in mind, or the clash if it knows that the plot is broken.
  claim if result is :reveal(line) { has_in_mind(self, plot + [line]) }

  // It never repeats a line.
  claim if result is :reveal(line) { line.find_in(plot) is none }

  // It never flatly contradicts the plot while it has anything else to say.
  claim if result is :reveal(line) { keeps_straight_face(plot, line) }

  is_challenging = match @opinion(plot) {
    :consistent => false
    :broken => true
    :unsure => @rng.chance(@rank.hunch_chance(plot))
  }

  if is_challenging { :challenge } else { :reveal(@write(plot)) }
}

// Plants grow likelier as the plot grows, which brings a long episode to a head.
fn plant_chance(plot: [Revelation]) -> F64 { min(0.15 + 0.03 * F64(plot.size), 0.8) }

const twist_chance = 0.6

fn Rival.write(edit self, plot: [Revelation]) -> Revelation {
  proved require not is_impossible(plot[..max(plot.size - 1, 0)])
  claim never panics except ["deep recursion"]
  claim result.find_in(plot) is none and has_in_mind(self, plot + [result])
  claim keeps_straight_face(plot, result)

  pitches = writing.pitch(plot, edit @rng)
  wanted = match decide(plot) {
    :possible(tree) if @rng.chance(plant_chance(plot)) =>
      writing.plant(plot, writing.pitch_plants(plot, tree, edit @rng), @rank.subtlety)
    :possible(tree) if @rng.chance(twist_chance) => writing.twist(plot, tree, pitches)
    :possible(_) => none
    // It was fooled, so it keeps a straight face and carries on from the plot that it knew.
    :impossible(_) => writing.cover_up(plot, pitches)
  }

  prove not pitches.is_empty() by { some_age_is_unsaid(plot) }
  line = wanted else writing.safest(plot, pitches) else panic("no line is left")
  @belief = decide(plot + [line])
  line
}
