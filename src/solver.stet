// Searches for a family tree, or else for an argument that there is none. Nothing here is proved:
// verdict.stet checks each answer.
import ./notebook { Notebook }
import ./premises
import ./refutation { Refutation }
import ./revelation { Revelation }
import ./tree { Tree }

pub type Answer = found(Tree) | refuted(Refutation)

// A step is the study of one fact.
pub type Effort = unlimited | steps(Size)

// Returns false if there was no effort left.
fn Effort.spend(edit self) -> Bool {
  :steps(left) = self else return true
  if left == 0 { return false }
  self = :steps(left - 1)
  true
}

// Returns none if the effort runs out first.
pub fn solve(plot: [Revelation], allowed: Effort) -> Answer? {
  newest_first = plot.reversed()  // The last line is the likeliest to be at fault.
  var notes = Notebook.new(), effort = allowed
  for line in newest_first {
    for fact in premises.outright(line) { notes.note(fact, :stated(line)) }
  }

  search(newest_first, notes, edit effort)
}

fn search(plot: [Revelation], take notes: Notebook, edit effort: Effort) -> Answer? {
  while not notes.is_finished() {
    if not effort.spend() { return none }
    if notes.study_next() is some(contradiction) { return :refuted(:absurd(contradiction)) }
  }

  line = plot.first_where(line => lacks_link(line, notes)) else return :found(notes.tree())
  var cases = List<Refutation>()
  for casting in premises.castings(line) {
    var trial = notes
    for fact in casting.facts { trial.note(fact, :supposed) }
    answer = try search(plot, trial, edit effort)

    // If the argument didn't need this casting, the trouble is elsewhere, and no other will help.
    :refuted(argument) = answer else return answer
    if not argument.supposes_any(casting.facts) { return answer }
    cases.push(argument)
  }

  :refuted(:whoever_links(line, cases))
}

fn lacks_link(line: Revelation, notes: Notebook) -> Bool {
  castings = premises.castings(line)
  not castings.is_empty()
    and not castings.any(casting => casting.facts.all(fact => notes.knows(fact)))
}
