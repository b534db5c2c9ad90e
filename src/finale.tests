import random
import ./cast { Face }
import ./plots { line_pool, plot_of }
import ./revelation { Bond }

fn script_of(sentences: [Str]) -> Script {
  Script { rank: :intern, opener: :computer, plot: plot_of(sentences) }
}

fn printed() -> Text { Console.print.calls.map(call => call.args.t).join("\n") }

test "a challenge to a possible plot loses, and the tree is printed" {
  expect settle(script_of(["Rex is Blair's father", "Victor is Blair's father", "Rex is 40"]))
    == :computer
  expect printed() == """
    It all makes sense! This family tree fits every line:
        Rex = Victor (40)
        └─ Blair (22)
    Offstage this episode: Celeste, Delphine and Thorne.
    """
}

// Returns what's printed below the heading.
fn ending(sentences: [Str]) -> Text {
  _ = print_verdict(script_of(sentences))
  printed().lines()[1..].join("\n")
}

test "a parent whom no line names stays in the tree, if a line needs her" {
  expect ending(["Rex is Blair's brother"]) == """
        Celeste (52)
        ├─ Blair (34)
        └─ Rex (23)
    Offstage this episode: Delphine, Thorne and Victor.
    """
}

test "a spouse whom no line names stays in the tree, if a line needs her" {
  expect ending(["Victor is Rex's father-in-law"]) == """
        Victor (61)
        └─ Blair (34), married to Rex
        Rex (23), married to Blair
    Offstage this episode: Celeste, Delphine and Thorne.
    """
}

test "the unnamed other face of someone who's back from the dead stays in the tree" {
  expect ending(["Blair is back from the dead"]) == """
        Blair = Celeste (34)
    Offstage this episode: Delphine, Rex, Thorne and Victor.
    """
}

test "there's no offstage line if the faces that aren't named are all needed" {
  expect ending(["Rex is Blair's cousin", "Victor is single"]) == """
        Thorne (70)
        ├─ Delphine (52)
        │  └─ Blair (34)
        └─ Celeste (41)
           └─ Rex (23)
        Victor (61)
    """
}

test "a relative whom no line names or needs is offstage" {
  expect ending(["d sister-in-law b", "d half-sister b"]).ends_with("\nOffstage this episode: Rex.")
}

test "a writer who adds to a broken plot loses, and the first clash is printed" {
  expect settle(script_of(["Rex is 30", "Blair is 40", "Rex is older than Blair", "Rex is 31"]))
    == :computer
  expect printed() == """
    Plot hole! No family tree fits this:
       1. Intern: Rex is 30.
       2. You:    Blair is 40.
       3. Intern: Rex is older than Blair.
    Here's why:
        Rex is older than Blair and Blair is 40, so Rex is at least 41.
        Rex is at least 41, but Rex is 30.
    """
}

test "the player wins by challenging a broken plot" {
  expect settle(script_of(["Rex is Victor", "Rex is 30", "Victor is 31"])) == :player
}

data PlotHole { plot: List<Revelation>, clash: Clash, why: List<Text> }

fn plot_hole(plot: [Revelation]) -> PlotHole? {
  :impossible(clash) =
    print_verdict(Script { rank: :intern, opener: :player, plot }) else return none
  rows = Console.print.calls.map(call => call.args.t)
  heading = rows.find_last_where(row => row == why_heading) else panic("no explanation")
  PlotHole { plot, clash, why: rows[heading + 1..] }
}

// Prints the verdicts on many random plots, and returns those that were impossible.
fn plot_holes(seed: Int) -> List<PlotHole> {
  var rng = random.new(seed)
  lines = line_pool()
  var plots = List.filled_by(10, _ => rng.sample(lines, 10))

  // An elder can't be most kinds of third party, so these are argued over ages, case by case.
  for bond in Bond.all {
    elders = rng.sample([Face.blair, :celeste, :delphine, :rex], 1 + rng.below(4))
    var plot = elders.map(face => Revelation.aged(face, 86)) + [:bond(:thorne, bond, :victor)]
    for line in rng.sample(lines, 6) { plot.push_unique(line) }
    plots.push(plot)
  }

  plots.filter_map(plot => plot_hole(plot))
}

fn is_used_by(line: Revelation, step: Str) -> Bool {
  if line is :bond(a, :same, b) and step.ends_with("so they can't be one person.") {
    return step.contains(a.title) and step.contains(b.title)
  }

  not step.contains("Suppose")
    and [",", ".", " and"].any(end => step.contains(line.sentence() + end))
}

fn numbers_cited(step: Str) -> List<Int> {
  citation = step.cut('(').1 else return []
  citation.split_in(ascii_set(" ,)")).filter_map(word => word.to_int())
}

test "each line of a clash is used by a step or cited, and no other is cited" (seed: u32) {
  for hole in plot_holes(seed) {
    cited = hole.why.flat_map(step => numbers_cited(step)).map(number => hole.plot[number - 1])
    expect cited.all(line => hole.clash.lines.has(line))
    for line in hole.clash.lines {
      expect cited.has(line) or hole.why.any(step => is_used_by(line, step))
    }
  }
}

// Returns what a step shows, without any reason that it gives on the way.
fn conclusion(step: Str) -> Text? {
  shown = try step.cut_text(", so ").1
  (cause, some(effect)) = shown.cut_text(", and ") else return shown
  "{cause.cut(' ').0} {effect}"
}

test "no case shows a thing twice, or again after it was shown for all cases" (seed: u32) {
  for hole in plot_holes(seed) {
    cases = hole.why.split_where(step => step.contains("Suppose")).list()
    for index, case in cases {
      steps = if index == 0 { copy case } else { cases[0] + case }
      shown = steps.filter_map(step => conclusion(step))
      expect Set.of(shown).keys() == shown
    }
  }
}
