// What sets the three rivals apart.
part of rival

// A check of a plot gets `base_steps` of the solver, and `diligence` more for each line. A short
// plot leaves more open, so a clash in it takes longer to find, and it gets at least `zeal` divided
// by its lines. `nerve` is what each line adds to the chance of a challenge on a hunch. `subtlety`
// is the fewest lines in the clash of a planted contradiction.
pub table Rank | title: Str | base_steps: Size | diligence: Size | zeal: Size | nerve: F64
    | subtlety: Size {
  intern     | "Intern"     | 4  | 2 | 0    | 0.005 | 3
  veteran    | "Veteran"    | 12 | 5 | 0    | 0.025 | 3
  showrunner | "Showrunner" | 12 | 9 | 1800 | 0.025 | 4
}

// The rival always sees through any two lines, so a plot that short is checked in full.
pub fn Rank.effort(self, plot: [Revelation]) -> Effort {
  if plot.size <= 2 { return :unlimited }
  :steps(max(@base_steps + @diligence * plot.size, @zeal / plot.size))
}

// The longer a plot, the likelier it is that something in it is wrong.
fn Rank.hunch_chance(self, plot: [Revelation]) -> F64 { min(@nerve * F64(plot.size - 1), 0.5) }
