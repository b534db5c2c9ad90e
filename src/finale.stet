// The end of an episode: a family tree, or the lines that clash.
import ./drawing
import ./explanation
import ./layout { is_drawn, lay_out, shows }
import ./revelation { Revelation }
import ./script { Script, Writer }
import ./stage { are_bystanders, bystanders, is_named, offstage_line }
import ./tree { Tree, is_impossible, lawful }
import ./trimming { has_nobody_to_spare, trim }
import ./verdict { Clash, Verdict, is_right, judge }
import ./cast { Face }

const why_heading = "Here's why:"

// The rows that a function has printed so far.
spec fn screen() -> [Text] { Console.print.calls.map(call => call.args.t) }

// Whether the rows are a heading, a faithful drawing of the tree without its bystanders, a line
// that lists those if there are any, and nothing else.
spec fn shows_tree(rows: [Text], tree: Tree, plot: [Revelation]) -> Bool {
  offstage = bystanders(tree, plot)
  drawn = drawing.draw(tree, offstage).map(line => "    {line}")
  rows.size > 0
    and rows[1..] == (if offstage.is_empty() { drawn } else { drawn + [offstage_line(offstage)] })
    and shows(lay_out(tree, offstage), tree, offstage)
    and are_bystanders(offstage, tree, plot)
}

// Whether the rows between the two headings are just the lines of the clash, as they were first
// shown.
spec fn shows_clash(rows: [Text], script: Script, clash: Clash) -> Bool {
  listed = credits(script, clash.lines, script.plot.size)
  rows.size > 0 and (listed + [why_heading]).is_prefix_of(rows[1..])
}

// The credits of these lines, among the first `count` of the plot.
spec fn credits(script: Script, lines: [Revelation], count: Int) -> [Text] {
  require count <= script.plot.size

  range_list(0, count)
    .filter(position => lines.has(script.plot[position]))
    .map(position => script.credit(position))
}

// Whether the clash has no line to spare, and none from after the plot first broke.
spec fn pinpoints(clash: Clash, plot: [Revelation]) -> Bool {
  clash.is_minimal() and every size in 1..=plot.size {
    if is_impossible(plot[..size]) {
      every line in clash.lines { plot[..size].has(line) }
    }
  }
}

spec fn shows_verdict(rows: [Text], script: Script, verdict: Verdict) -> Bool {
  match verdict {
    :possible(tree) => shows_tree(rows, tree, script.plot)
    :impossible(clash) => shows_clash(rows, script, clash)
  }
}

// Settles a challenge by the writer whose turn it is, and returns the winner.
pub fn settle(script: Script) -> Writer {
  // A challenge fails only when a printed family tree satisfies every revelation.
  claim if result != script.whose_turn() {
    any print_tree(tree, _) returned _ {
      tree.fits(script.plot) and shows_tree(screen(), tree, script.plot)
    }
  }

  // It succeeds only when the clashing lines are printed, and no tree at all would have done.
  claim if result == script.whose_turn() {
    any print_clash(_, clash) returned _ {
      is_right(:impossible(clash), script.plot) and shows_clash(screen(), script, clash)
    }
  }

  claim if result == script.whose_turn() {
    every tree: Tree { not tree.fits(script.plot) }
  }

  match print_verdict(script) {
    :possible(_) => script.whose_turn().opponent()
    :impossible(_) => script.whose_turn()
  }
}

pub fn print_verdict(script: Script) -> Verdict {
  claim is_right(result, script.plot) and shows_verdict(screen(), script, result)

  var verdict = judge_in_order(script.plot)
  if verdict is :possible(found) { verdict = :possible(trim(found, script.plot)) }
  match verdict {
    :possible(tree) => print_tree(tree, script.plot)
    :impossible(clash) => print_clash(script, clash)
  }

  verdict
}

// If the plot is impossible, this returns a clash that ends with the line where it first broke.
fn judge_in_order(plot: [Revelation]) -> Verdict {
  claim is_right(result, plot)
  claim if result is :impossible(clash) { pinpoints(clash, plot) }

  var latest = Tree.of_strangers()
  for size in 1..plot.size {
    invariant every shorter in 1..size { not is_impossible(plot[..shorter]) }

    if latest.fits(plot[..size]) { continue }
    match judge(plot[..size]) {
      :possible(tree) => latest = tree
      :impossible(clash) => return :impossible(clash)
    }
  }

  judge(plot)
}

fn print_tree(tree: Tree, plot: [Revelation]) {
  proved require has_nobody_to_spare(tree, plot)
  claim if lawful(tree) { shows_tree(screen(), tree, plot) }

  offstage = bystanders(tree, plot)
  Console.print("It all makes sense! This family tree fits every line:")
  for line in drawing.draw(tree, offstage) { Console.print("    {line}") }
  spec drawn = screen()
  prove drawn.size > 0 and drawn[1..] == drawing.draw(tree, offstage).map(line => "    {line}")
  if not offstage.is_empty() { Console.print(offstage_line(offstage)) }
  prove offstage.is_empty() or screen() == drawn + [offstage_line(offstage)]
}

// Leaving faces out loses nobody, and nothing that a reader needs to check the lines.
pub proof fn nothing_is_lost_offstage(tree: Tree, plot: [Revelation]) {
  require lawful(tree)

  spec offstage = bystanders(tree, plot)
  spec rows = lay_out(tree, offstage)

  // Each face is either in the tree or offstage, and never both.
  claim every face: Face { is_drawn(rows, tree, face) != offstage.has(face) }

  // A face that a line names is always in the tree.
  claim every face: Face {
    if is_named(face, plot) { is_drawn(rows, tree, face) }
  }

  // So is any third party that a line could rest on.
  claim every a: Face, b: Face {
    if tree.is_parent(a, b) or tree.is_married(a, b) or (a != b and tree.is_same(a, b)) {
      is_drawn(rows, tree, a) and is_drawn(rows, tree, b)
    }
  }
}

fn print_clash(script: Script, clash: Clash) {
  proved require clash.argument.keeps_rules() and pinpoints(clash, script.plot)
  claim shows_clash(screen(), script, clash)

  Console.print("Plot hole! No family tree fits this:")
  for position, line in script.plot {
    invariant screen().size > 0 and screen()[1..] == credits(script, clash.lines, position)

    if clash.lines.has(line) { Console.print(script.credit(position)) }
  }

  Console.print(why_heading)
  for sentence in explanation.explain(clash, script.plot) { Console.print("    {sentence}") }
}
