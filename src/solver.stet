// Searches for a family tree, or else for an argument that there is none. It's proved to stop with
// an answer that passes its check in verdict.stet.
import ./completeness { mirror_fits }
import ./knowledge { knows, knows_all }
import ./notebook { Notebook }
import ./premises
import ./refutation { Refutation }
import ./revelation { Revelation }
import ./suspicion { Suspicion }
import ./tree { Tree }

pub type Answer = found(Tree) | refuted(Refutation)

// A step is the study of one fact.
pub type Effort = unlimited | steps(Size)

// Returns false if there was no effort left.
fn Effort.spend(edit self) -> Bool {
  :steps(left) = self else return true
  if left == 0 { return false }
  self = :steps(left - 1)
  true
}

// Returns none if the effort runs out first.
pub fn solve(plot: [Revelation], allowed: Effort) -> Answer? {
  claim if result is some(:found(tree)) { tree.fits(plot) }
  claim if result is some(:refuted(argument)) { argument.follows(plot, []) }
  claim if allowed is :unlimited { result is not none }

  newest_first = plot.reversed()  // The last line is the likeliest to be at fault.
  var effort = allowed, suspicion = Suspicion.new()
  search(newest_first, Notebook.new(newest_first), edit effort, edit suspicion)
}

fn search(
  plot: [Revelation],
  take notes: Notebook,
  edit effort: Effort,
  edit suspicion: Suspicion,
) -> Answer? {
  proved require notes.plot == plot and not knows(notes.facts(), :absurd)
  proved require every line in plot { knows_all(notes.facts(), premises.outright(line)) }
  claim if result is some(:found(tree)) { tree.fits(plot) }
  claim if result is some(:refuted(argument)) { argument.follows(plot, notes.supposed) }
  claim if (old effort) is :unlimited { effort is :unlimited and result is not none }
  decreases notes.room_left()

  while not notes.is_finished() {
    decreases notes.steps_left()

    if not effort.spend() { return none }
    if notes.study_next() is some(contradiction) { return :refuted(:absurd(contradiction)) }
  }

  open = notes.loose_end(suspicion) else {
    tree = notes.tree()
    proof mirror_fits(tree, notes.facts(), plot)
    return :found(tree)
  }

  var cases = List<Refutation>()
  castings = premises.castings(open.fact)
  for index, casting in castings {
    invariant cases.size == index
    invariant every done in 0..index {
      cases[done].follows(plot, notes.supposed + castings[done].facts)
    }

    var trial = notes
    trial.suppose(casting.facts)
    answer = try search(plot, trial, edit effort, edit suspicion)

    // If the argument didn't need this casting, the trouble is elsewhere, and no other will help.
    :refuted(argument) = answer else return answer
    if not argument.supposes_any(casting.facts) { return answer }
    cases.push(argument)
  }

  suspicion.blame(open.fact)
  :refuted(:whoever_links(open, cases))
}
