// The end of an episode: a family tree, or the lines that clash.
import ./drawing
import ./explanation
import ./revelation { Revelation }
import ./script { Script, Writer }
import ./tree { Tree }
import ./verdict { Clash, Verdict, is_right, judge }

// Settles a challenge by the writer whose turn it is, and returns the winner.
pub fn settle(script: Script) -> Writer {
  // A challenge fails only when a printed family tree satisfies every revelation.
  claim if result != script.whose_turn() {
    any print_tree(tree) returned _ { tree.fits(script.plot) }
  }

  // It succeeds only when the clashing lines are printed, and no tree at all would have done.
  claim if result == script.whose_turn() {
    any print_clash(_, clash) returned _ { is_right(:impossible(clash), script.plot) }
  }

  claim if result == script.whose_turn() {
    every tree: Tree { not tree.fits(script.plot) }
  }

  match print_verdict(script) {
    :possible(_) => script.whose_turn().opponent()
    :impossible(_) => script.whose_turn()
  }
}

pub fn print_verdict(script: Script) -> Verdict {
  verdict = judge_in_order(script.plot)
  match verdict {
    :possible(tree) => print_tree(tree)
    :impossible(clash) => print_clash(script, clash)
  }

  verdict
}

// If the plot is impossible, this returns a clash that ends with the line where it first broke.
fn judge_in_order(plot: [Revelation]) -> Verdict {
  claim is_right(result, plot)

  for size in 1..plot.size {
    verdict = judge(plot[..size])
    if verdict is :impossible(_) { return verdict }
  }

  judge(plot)
}

fn print_tree(tree: Tree) {
  Console.print("It all makes sense! This family tree fits every line:")
  for line in drawing.draw(tree) { Console.print("    {line}") }
}

fn print_clash(script: Script, clash: Clash) {
  Console.print("Plot hole! No family tree fits this:")
  for position, line in script.plot {
    if clash.lines.has(line) { Console.print(script.credit(position)) }
  }

  Console.print("Here's why:")
  for sentence in explanation.explain(clash.argument) { Console.print("    {sentence}") }
}
