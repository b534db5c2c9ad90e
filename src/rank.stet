// What sets the three rivals apart.
part of rival

// `nerve` is what each line adds to the chance of a challenge on a hunch. `subtlety` is the fewest
// lines in the clash of a planted contradiction.
pub table Rank | title: Str   | nerve: F64 | subtlety: Size {
  intern       | "Intern"     | 0.005      | 3
  veteran      | "Veteran"    | 0.025      | 3
  showrunner   | "Showrunner" | 0.025      | 4
}

// Returns how much the solver may do when the rival checks this plot.
pub fn Rank.effort(self, plot: [Revelation]) -> Effort {
  // The rival always sees through any two lines, so a plot that short is checked in full.
  if plot.size <= 2 { return :unlimited }
  match self {
    :intern => :steps(4 + 2 * plot.size)
    :veteran => :steps(12 + 5 * plot.size)
    // A short plot leaves more open, so a clash in it takes longer to find. Only the Showrunner
    // allows for that.
    :showrunner => :steps(max(12 + 9 * plot.size, 1800 / plot.size))
  }
}

// The longer a plot, the likelier it is that something in it is wrong.
fn Rank.hunch_chance(self, plot: [Revelation]) -> F64 { min(@nerve * F64(plot.size - 1), 0.5) }
