// Ways to make a plot, which the other tests share.
import random { Rng }
import ./reading
import ./revelation { Revelation }
import ./writing

// Reads each sentence as if the player had typed it.
pub fn plot_of(sentences: [Str]) -> List<Revelation> {
  sentences.map(sentence => reading.read(sentence))
}

// Returns the lines to draw a random plot from. Nearly half of all lines are ages, which would
// crowd out the kinships, so only every ninth age is kept. Those include both limits, 18 and 99,
// and pairs that are exactly a generation apart.
pub fn line_pool() -> List<Revelation> {
  revelation.all().filter(line => line is not :aged(_, age) or age % 9 == 0)
}

// Returns a possible plot, as the computer would write it.
pub fn honest_plot(size: Size, edit rng: Rng) -> List<Revelation> {
  var plot = List<Revelation>()
  for _ in 0..size {
    plot.push(writing.honest(plot, writing.pitch(plot, edit rng)) else panic("out of lines"))
  }

  plot
}
