import ./reading

fn script_of(lines: [Str]) -> Script {
  Script { rank: :intern, opener: :computer, plot: lines.map(line => reading.read(line)) }
}

fn printed() -> Text { Console.print.calls.map(call => call.args.t).join("\n") }

test "a challenge to a possible plot loses, and the tree is printed" {
  expect settle(script_of(["Rex is Blair's father", "Victor is Blair's father", "Rex is 40"]))
    == :computer
  expect printed() == """
    It all makes sense! This family tree fits every line:
        Delphine (52)
        Rex = Victor (40)
        └─ Blair (22)
        Thorne (38)
        Celeste (27)
    """
}

test "a writer who adds to a broken plot loses, and the first clash is printed" {
  expect settle(script_of(["Rex is 30", "Blair is 40", "Rex is older than Blair", "Rex is 31"]))
    == :computer
  expect printed() == """
    Plot hole! No family tree fits this:
       1. Intern: Rex is 30.
       2. You:    Blair is 40.
       3. Intern: Rex is older than Blair.
    Here's why:
        Rex is older than Blair and Blair is 40, so Rex is at least 41.
        Rex is at least 41, but Rex is 30.
    """
}

test "the player wins by challenging a broken plot" {
  expect settle(script_of(["Rex is Victor", "Rex is 30", "Victor is 31"])) == :player
}
