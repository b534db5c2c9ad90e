import server/scenarios { run_command }

// The Veteran's replies depend on its seed, so these tests have the player open.
fn play_opening() -> u8 {
  _ = play(:veteran, :player, 1) catch _ { return 1 }
  0
}

// Returns what's printed when the player opens an episode and types these lines.
fn transcript(typed: [u8]) -> Text {
  var output = ""
  scenarios.run(play_opening, autostart: false, () => {
    result = run_command("", input: typed)
    expect result.exit_code == 0 and result.stderr == ""
    output = result.stdout
  })

  output
}

test "a refused line doesn't cost a turn" with scenarios {
  expect transcript("!\nRex is 7\n\nRex is Blair's mother\nwhat\nrecap\nquit\n") == """
    Your opening line?
    There's nothing to challenge yet.
    Your opening line?
    Everyone on this show is from 18 to 99 years old.
    Your opening line?
    Your opening line?
    Rex is a man, and can't be anyone's mother.
    Your opening line?
    That's not a line we can shoot. Type help for the wordings and the names.
    Your opening line?
    Nothing has happened yet.
    Your opening line?

    You storm out of the writers' room.

    """
}

test "a line that isn't UTF-8 is refused" with scenarios {
  expect transcript([255, 254, 10]).contains("not a line we can shoot")
}

test "a ! before a line, for a challenge or a denial, doesn't put it in the plot" with scenarios {
  output = transcript(each("! v father b\n", "!v father b\n"))
  expect not output.contains("Victor is Blair's father")
  expect output.contains("not a line we can shoot")
}

test "a line can't be said twice" with scenarios {
  output = transcript("r married b\nBlair is Rex's wife\nrecap\n")
  expect output.contains("That's a rerun of line 1.")
  expect output.contains(
    "The story so far:\n   1. You:     Rex is married to Blair.\n   2. Veteran: "
  )
  expect not output.contains("   3. ")
}

test "a cousin turned round is a rerun, and no refusal of a kinship costs the turn" with scenarios {
  typed = "r cousin b\nb cousin r\nr aunt b\nRex is not Blair's cousin\nRex is not Blair's twin\n"
  output = transcript(typed + "r single\n")
  expect output.contains("That's a rerun of line 1.")
  expect output.contains("Rex is a man, and can't be anyone's aunt.")
  expect output.count("You can only deny: parent, grandparent, sibling, married, related") == 2
  expect output.contains("   3. You:     Rex is single.")
}

test "an aunt turned round is a new line" with scenarios {
  expect transcript("c aunt b\nb aunt c\n").contains("   3. You:     Blair is Celeste's aunt.")
}

test "the rival challenges a line that's plainly impossible" with scenarios {
  output = transcript("Rex is Blair\n")
  expect output.contains("The Veteran slams the script down.")
  expect output.contains(
    "Plot hole! No family tree fits this:\n   1. You:     Rex is really Blair.\n"
  )
}

test "a challenge, a quit and the end of input each end with a tree" with scenarios {
  output = transcript("Rex is 30\n" + each("CHALLENGE\n", "quit\n", ""))
  expect output.contains("This family tree fits every line:") and output.contains("Rex (30)")
}

test "every example in the help can be read" {
  examples = guide.help.lines().filter(line => line.starts_with("  "))
  expect examples.size == 25
  for example in examples { _ = reading.read(example.first_bytes(36)) }
}

test "the help and the rules fit within 80 columns" {
  for line in "{guide.help}\n{guide.rules()}".lines() { expect line.char_count() <= 80 }
}
