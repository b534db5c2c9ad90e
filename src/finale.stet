// The end of an episode: a family tree, or the lines that clash.
import ./drawing
import ./explanation
import ./group { Group, nobody }
import ./layout { lay_out, shows }
import ./revelation { Revelation }
import ./script { Script, Writer }
import ./stage { Staging, offstage_line }
import ./tree { Tree, is_impossible, lawful }
import ./verdict { Clash, Verdict, is_right, decide_and_pare }

const why_heading = "Here's why:"

// The rows that a function has printed so far.
spec fn screen() -> [Text] { Console.print.calls.map(call => call.args.t) }

// Whether the rows are a heading, a faithful drawing of all who are on stage, the offstage line if
// anyone is offstage, and nothing else.
spec fn shows_tree(rows: [Text], staging: Staging, plot: [Revelation]) -> Bool {
  Staging { tree, offstage } = staging
  drawn = drawing.draw(tree, offstage).map(line => "    {line}")
  rows.size > 0
    and rows[1..] == (if offstage == nobody { drawn } else { drawn + [offstage_line(offstage)] })
    and shows(lay_out(tree, offstage), tree, offstage)
    and staging.has_right_offstage(plot)
}

// Whether the rows between the two headings are just the lines of the clash, as they were first
// shown.
spec fn shows_clash(rows: [Text], script: Script, clash: Clash) -> Bool {
  listed = credits(script, clash.lines, script.plot.size)
  rows.size > 0 and (listed + [why_heading]).is_prefix_of(rows[1..])
}

// The credits of these lines, among the first `count` of the plot.
spec fn credits(script: Script, lines: [Revelation], count: Int) -> [Text] {
  require count <= script.plot.size

  range_list(0, count)
    .filter(position => lines.has(script.plot[position]))
    .map(position => script.credit(position))
}

// Whether the clash has no line to spare, and none from after the plot first broke.
spec fn pinpoints(clash: Clash, plot: [Revelation]) -> Bool {
  clash.is_minimal() and every size in 1..=plot.size {
    if is_impossible(plot[..size]) {
      every line in clash.lines { plot[..size].has(line) }
    }
  }
}

spec fn shows_verdict(rows: [Text], script: Script, verdict: Verdict) -> Bool {
  match verdict {
    :possible(tree) => any offstage: Group {
      shows_tree(rows, Staging { tree, offstage }, script.plot)
    }
    :impossible(clash) => shows_clash(rows, script, clash)
  }
}

// Settles a challenge by the writer whose turn it is, and returns the winner.
pub fn settle(script: Script) -> Writer {
  // A challenge fails only when a printed family tree satisfies every revelation.
  claim if result != script.whose_turn() {
    any print_tree(staging, _) returned _ {
      staging.tree.fits(script.plot) and shows_tree(screen(), staging, script.plot)
    }
  }

  // It succeeds only when the clashing lines are printed, and no tree at all would have done.
  claim if result == script.whose_turn() {
    any print_clash(_, clash) returned _ {
      is_right(:impossible(clash), script.plot) and shows_clash(screen(), script, clash)
    }
  }

  claim if result == script.whose_turn() {
    every tree: Tree { not tree.fits(script.plot) }
  }

  match print_verdict(script) {
    :possible(_) => script.whose_turn().opponent()
    :impossible(_) => script.whose_turn()
  }
}

pub fn print_verdict(script: Script) -> Verdict {
  claim is_right(result, script.plot) and shows_verdict(screen(), script, result)

  match decide_in_order(script.plot) {
    :possible(found) => {
      staging = stage.arrange(found, script.plot)
      print_tree(staging, script.plot)
      :possible(staging.tree)
    }
    :impossible(clash) => {
      print_clash(script, clash)
      :impossible(clash)
    }
  }
}

// If the plot is impossible, this returns a clash that ends with the line where it first broke.
fn decide_in_order(plot: [Revelation]) -> Verdict {
  claim is_right(result, plot)
  claim if result is :impossible(clash) { pinpoints(clash, plot) }

  var latest = Tree.of_strangers()
  for size in 1..plot.size {
    invariant every shorter in 1..size { not is_impossible(plot[..shorter]) }

    if latest.fits(plot[..size]) { continue }
    match decide_and_pare(plot[..size]) {
      :possible(tree) => latest = tree
      :impossible(clash) => return :impossible(clash)
    }
  }

  decide_and_pare(plot)
}

fn print_tree(staging: Staging, plot: [Revelation]) {
  proved require staging.has_right_offstage(plot) and staging.has_nobody_to_spare(plot)
  claim if lawful(staging.tree) { shows_tree(screen(), staging, plot) }

  Staging { tree, offstage } = staging
  Console.print("It all makes sense! This family tree fits every line:")
  for line in drawing.draw(tree, offstage) { Console.print("    {line}") }
  spec drawn = screen()
  prove drawn.size > 0 and drawn[1..] == drawing.draw(tree, offstage).map(line => "    {line}")
  if offstage != nobody { Console.print(offstage_line(offstage)) }
}

fn print_clash(script: Script, clash: Clash) {
  proved require clash.argument.keeps_rules() and pinpoints(clash, script.plot)
  claim shows_clash(screen(), script, clash)

  Console.print("Plot hole! No family tree fits this:")
  for position, line in script.plot {
    invariant screen().size > 0 and screen()[1..] == credits(script, clash.lines, position)

    if clash.lines.has(line) { Console.print(script.credit(position)) }
  }

  Console.print(why_heading)
  for sentence in explanation.explain(clash, script.plot) { Console.print("    {sentence}") }
}
