// Decides which link the solver casts next. Any order gives a right answer, but a bad one can take
// minutes to reach it.
import ./fact { Fact }
import ./index { slot, slots }
import ./refutation { Deduction }

// How often each fact has run out of castings in this search.
pub type Suspicion { dead_ends: [F64; slots] }

pub fn Suspicion.new() -> Suspicion { Suspicion { dead_ends: [0.0; slots] } }

pub fn Suspicion.blame(edit self, fact: Fact) { @dead_ends[slot(fact)] += 1.0 }

// A line of descent that's been supposed is followed to its end before anything else. Otherwise a
// fact that has often failed is likely to fail again, and the sooner it does, the less is wasted.
pub fn Suspicion.urgency(self, open: Deduction) -> F64 {
  if open.ground is :supposed and open.fact is :tie(_, :ancestor, _) { return F64.infinity() }
  (@dead_ends[slot(open.fact)] + 1.0) * tightness(open.fact)
}

// This is higher for a fact that can come true in fewer ways.
fn tightness(fact: Fact) -> F64 {
  match fact {
    :line(:bond(_, :related, _)) => 1.0
    :line(:bond(_, :half_sibling | :sibling_in_law, _)) => 3.0
    :line(:bond(_, :cousin, _)) => 4.0
    :line(:bond(_, :aunt, _)) => 5.0
    :line(_) => 6.0
    else => 0.0  // It gets its link when the facts that led to it get theirs.
  }
}
