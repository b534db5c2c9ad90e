import ./reading

fn script_of(lines: [Str]) -> Script {
  Script { rank: :intern, opener: :computer, plot: lines.map(line => reading.read(line)) }
}

fn printed() -> Text { Console.print.calls.map(call => call.args.t).join("\n") }

test "a challenge to a possible plot loses, and the tree is printed" {
  expect settle(script_of(["Rex is Blair's father", "Victor is Blair's father", "Rex is 40"]))
    == :computer
  expect printed() == """
    It all makes sense! This family tree fits every line:
        Rex = Victor (40)
        └─ Blair (22)
    Offstage this episode: Celeste, Delphine and Thorne.
    """
}

// Returns what's printed below the heading.
fn ending(lines: [Str]) -> Text {
  _ = print_verdict(script_of(lines))
  printed().lines()[1..].join("\n")
}

test "a parent whom no line names stays in the tree, if a line needs her" {
  expect ending(["Rex is Blair's brother"]) == """
        Celeste (52)
        ├─ Blair (34)
        └─ Rex (23)
    Offstage this episode: Delphine, Thorne and Victor.
    """
}

test "so does a spouse" {
  expect ending(["Victor is Rex's father-in-law"]) == """
        Victor (61)
        └─ Blair (34), married to Rex
        Rex (23), married to Blair
    Offstage this episode: Celeste, Delphine and Thorne.
    """
}

test "so does the other face of someone who's back from the dead" {
  expect ending(["Blair is back from the dead"]) == """
        Blair = Celeste (34)
    Offstage this episode: Delphine, Rex, Thorne and Victor.
    """
}

test "there's no offstage line if the faces that aren't named are all needed" {
  expect ending(["Rex is Blair's cousin", "Victor is single"]) == """
        Thorne (70)
        ├─ Delphine (52)
        │  └─ Blair (34)
        └─ Celeste (41)
           └─ Rex (23)
        Victor (61)
    """
}

test "a relative whom no line names or needs is offstage" {
  expect ending(["d sister-in-law b", "d half-sister b"]).ends_with("\nOffstage this episode: Rex.")
}

test "a writer who adds to a broken plot loses, and the first clash is printed" {
  expect settle(script_of(["Rex is 30", "Blair is 40", "Rex is older than Blair", "Rex is 31"]))
    == :computer
  expect printed() == """
    Plot hole! No family tree fits this:
       1. Intern: Rex is 30.
       2. You:    Blair is 40.
       3. Intern: Rex is older than Blair.
    Here's why:
        Rex is older than Blair and Blair is 40, so Rex is at least 41.
        Rex is at least 41, but Rex is 30.
    """
}

test "the player wins by challenging a broken plot" {
  expect settle(script_of(["Rex is Victor", "Rex is 30", "Victor is 31"])) == :player
}
