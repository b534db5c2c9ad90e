// These tests run the real main on a simulated machine.
import server/scenarios { CommandResult, run_command }

fn with_game(scene: fn()) { scenarios.run(main, autostart: false, scene) }

// Returns all that a season against the Veteran prints.
fn season_with(seed: Int, typed: Str) -> Text {
  var output = ""
  with_game(() => { output = run_command("--seed {seed}", input: typed).stdout })
  output
}

// Returns what's printed below each tree's heading, as far as the next blank line.
fn trees(seed: Int, typed: Str) -> List<Text> {
  season_with(seed, typed)
    .split_text("It all makes sense! This family tree fits every line:\n")
    .list()[1..]
    .map(rest => "{rest.cut_text("\n\n").0.trim_end()}")
}

// Options and seasons

test "a bad option is refused" with scenarios {
  with_game(() => {
    result = run_command(each("--rival boss", "--seed x"))
    expect result.exit_code == 2 and result.stdout == ""
  })
}

test "a seed repeats a season" with scenarios {
  with_game(() => {
    typed = "Rex is 30\nb married t\n!\n"
    first = run_command("--seed 7", input: typed)
    expect run_command("--seed 7", input: typed) == first
    expect run_command("--seed 8", input: typed) != first
  })
}

test "three lost episodes end the season, and the writers take turns to open" with scenarios {
  with_game(() => {
    result = run_command("--rival showrunner --seed 1", input: "!\nRex is Blair\n!\nRex is 30\n")
    expect result.exit_code == 0
    expect result.stdout.contains("Episode 1: The Empty Coffin ===\n   1. Showrunner: ")
    expect result.stdout.contains("Episode 2: A Stranger at the Wedding ===\nYour opening line?")
    expect result.stdout.contains("The Showrunner takes the episode. You 0, Showrunner 3.")
    expect result.stdout.ends_with("But they never found the body...\n")
  })
}

test "three won episodes win the show" with scenarios {
  with_game(() => {
    result = run_command("--rival intern --seed 14", input: "r cousin t\nr back\n!\n".repeat(3))
    expect result.exit_code == 0
    expect result.stdout.count("You take the episode.") == 3
    expect result.stdout.ends_with("""
      You take the episode. You 3, Intern 0.

      The show is yours. The Intern falls down an elevator shaft.

      """)
  })
}

test "quitting ends the season with no winner" with scenarios {
  with_game(() => {
    result = run_command("", input: "quit\n!\n")
    expect result.exit_code == 0
    expect result.stdout.contains("You storm out")
      and not result.stdout.contains("the episode. You ")
  })
}

test "quitting a broken plot shows its clash, and nobody takes the episode" with scenarios {
  with_game(() => {
    result = run_command("--seed 11398", input: "t is r\nquit\n")
    expect result.exit_code == 0
    expect result.stdout.contains("""
      You storm out of the writers' room.
      Plot hole! No family tree fits this:
         1. Veteran: Rex is 63.
         2. You:     Thorne is really Rex.
         3. Veteran: Thorne is 32.
      Here's why:
      """)
    expect not result.stdout.contains("the episode. You ")
  })
}

// What the player types

test "being the same person can be denied in so many words" with scenarios {
  denial = each("are not the same person", "aren't the same person", "are not one person")
  output = season_with(1, "Rex and Victor {denial}\n")
  expect output.contains(
    "   2. You:     Rex was seen with Victor.\n   3. Veteran: Thorne is Blair's stepfather.\n"
  )
}

test "a not in a line that can't be denied is refused, and doesn't cost the turn" with scenarios {
  typed = """
    r not v
    Rex was not seen with Victor
    Rex is not back from the dead
    Rex and Victor are not siblings-in-law
    recap
    """
  expect season_with(1, typed).contains("""
       1. Veteran: Blair is really Celeste.
    Your line, or challenge?
    That's not a line we can shoot. Type help for the wordings and the names.
    Your line, or challenge?
    That's not a line we can shoot. Type help for the wordings and the names.
    Your line, or challenge?
    That's not a line we can shoot. Type help for the wordings and the names.
    Your line, or challenge?
    You can only deny: parent, grandparent, sibling, married, related, same person.
    Your line, or challenge?
    The story so far:
       1. Veteran: Blair is really Celeste.
    Your line, or challenge?
    """)
}

test "a line is shown in its standard wording, and is a rerun in any other" with scenarios {
  typed = "r unrelated v\nVictor and Rex are not related\nDelphine is 40 years old\n"
  expect season_with(1, typed).contains("""
       2. You:     Rex is not related to Victor.
       3. Veteran: Thorne is Blair's stepfather.
    Your line, or challenge?
    That's a rerun of line 2. The viewers want something new.
    Your line, or challenge?
       4. You:     Delphine is 40.
    """)
}

test "cast, ? and challenge! do just what rules, help and challenge do" with scenarios {
  output = season_with(1, "rules\nhelp\nchallenge\n")
  expect output.count(guide.rules()) == 2 and output.count(guide.help) == 2
  expect output.contains("You slam the script down.")
  expect season_with(1, "cast\n?\nchallenge!\n") == output
}

// The rival

test "the Showrunner sees through a bluff of two short cases" with scenarios {
  with_game(() => {
    output = run_command("--rival showrunner --seed 74", input: "d older b\nc is b\n").stdout
    expect output.contains("   3. Showrunner: Rex is Victor's grandfather.")
    expect output.contains("""
      The Showrunner slams the script down. "Show me how that makes sense!"
      Plot hole! No family tree fits this:
         1. Showrunner: Delphine is back from the dead.
         2. You:        Delphine is older than Blair.
         4. You:        Celeste is really Blair.
      Here's why:
      """)
    expect output.contains("The Showrunner takes the episode. You 0, Showrunner 1.")
  })
}

// Who goes offstage

test "the faces that no line names are listed below the tree" with scenarios {
  expect trees(2, "challenge\n")[0] == """
        Thorne (41)
        └─ Rex (23)
    Offstage this episode: Blair, Celeste, Delphine and Victor.
    The Veteran takes the episode. You 0, Veteran 1.
    """
}

test "each episode starts afresh, and a denial names its faces" with scenarios {
  typed = "challenge\nd 64\nquit\n"
  expect season_with(2, typed).contains("2. Veteran: Victor is not Thorne's father.")
  expect trees(2, typed)[1] == """
        Delphine (64)
        Victor (61)
        Thorne (38)
    Offstage this episode: Blair, Celeste and Rex.
    """
}

test "a refused line names nobody" with scenarios {
  expect trees(10, "r mother b\n")[0] == """
        Rex (33)
    Offstage this episode: Blair, Celeste, Delphine, Thorne and Victor.
    """
}

test "both faces of one person are on stage" with scenarios {
  expect trees(1, "challenge\n")[0] == """
        Blair = Celeste (34)
    Offstage this episode: Delphine, Rex, Thorne and Victor.
    The Veteran takes the episode. You 0, Veteran 1.
    """
}

test "the parents that the lines need stay, though no line names them" with scenarios {
  expect trees(10, "r brother b\n!\n")[0] == """
        Victor (61)
        └─ Blair (34)
        Celeste (56)
        ├─ Thorne (38)
        ├─ Blair (see above)
        └─ Rex (33)
    Offstage this episode: Delphine.
    The Veteran takes the episode. You 0, Veteran 1.
    """
}

test "a second family that no line needs is offstage" with scenarios {
  expect trees(3121, "v uncle b\n!\n")[0] == """
        Celeste (79)
        ├─ Victor (61)
        └─ Thorne (52)
           └─ Blair (34)
    Offstage this episode: Delphine and Rex.
    The Veteran takes the episode. You 0, Veteran 1.
    """
}

test "a person's spare face goes offstage, and their rows are reworded" with scenarios {
  expect trees(1351, "v stepfather t\n!\n")[0] == """
        Victor (61), married to Blair = Delphine
        Blair = Delphine (56), married to Victor
        └─ Thorne (38)
    Offstage this episode: Celeste and Rex.
    The Veteran takes the episode. You 0, Veteran 1.
    """
}

test "a spare parent goes offstage, and the children's rows are moved" with scenarios {
  expect trees(3507, "d not related c\nb sister v\n!\n")[0] == """
        Celeste (97)
        Delphine (79)
        ├─ Victor (61)
        └─ Blair (34)
    Offstage this episode: Rex and Thorne.
    The Veteran takes the episode. You 0, Veteran 1.
    """
}

test "sending faces offstage changes neither the winner nor the rival's next line" with scenarios {
  expect season_with(2, "challenge\nd 64\n").contains("""
    Offstage this episode: Blair, Celeste, Delphine and Victor.
    The Veteran takes the episode. You 0, Veteran 1.

    === Episode 2: A Stranger at the Wedding ===
    Your opening line?
       1. You:     Delphine is 64.
       2. Veteran: Victor is not Thorne's father.
    """)
}

// The offstage line

test "one face offstage is listed by itself" with scenarios {
  expect trees(7, "t older r\nchallenge\n")[0] == """
        Blair (70)
        └─ Delphine (52)
        Victor (61), married to Thorne
        Thorne (38), married to Victor
        Rex (23)
    Offstage this episode: Celeste.
    The Veteran takes the episode. You 0, Veteran 1.
    """
}

test "two faces offstage are joined by an and" with scenarios {
  expect trees(2, "b married v\nchallenge\n")[0] == """
        Victor (61), married to Blair
        Thorne (41)
        └─ Rex (23)
        Blair (34), married to Victor
    Offstage this episode: Celeste and Delphine.
    The Veteran takes the episode. You 0, Veteran 1.
    """
}

test "there's no offstage line if all six faces are named" with scenarios {
  expect trees(1, "Rex is Blair's father\nv father b\nchallenge\n")[0] == """
        Thorne (70), married to Rex = Victor
        └─ Delphine (52)
        Rex = Victor (61), married to Thorne
        └─ Blair = Celeste (34)
    The Veteran takes the episode. You 0, Veteran 1.
    """
}

test "a plot hole has no offstage line" with scenarios {
  expect season_with(2, "r father t\n").contains("""
    The Veteran slams the script down. "Show me how that makes sense!"
    Plot hole! No family tree fits this:
       1. Veteran: Thorne is Rex's father.
       2. You:     Rex is Thorne's father.
    Here's why:
        Thorne is Rex's father, but Rex is Thorne's father.
    The Veteran takes the episode. You 0, Veteran 1.
    """)
}

// How a plot hole is explained

test "a case that's summed up cites the lines that it uses" with scenarios {
  expect season_with(442, "r cousin t\nr back\n!\n").contains("""
    Plot hole! No family tree fits this:
       1. Veteran: Blair is married to Victor.
       2. You:     Rex is Thorne's cousin.
       4. You:     Rex is back from the dead.
    Here's why:
        Cousins take five people: the pair, a parent each, and a shared grandparent.
        Rex is back from the dead, so someone is Rex's other face.
        Suppose it's Thorne.
          Rex is really Thorne, but Rex is Thorne's cousin.
        Suppose it's Victor.
          Rex is Thorne's cousin, but every choice for the parent of Rex who is Thorne's aunt or uncle ends in a clash (lines 1 and 2).
    You take the episode. You 1, Veteran 0.
    """)
}

test "a summed-up case that uses one line cites just that line" with scenarios {
  output = season_with(11680, "d back\n")
  expect output.contains("""
    The Veteran slams the script down. "Show me how that makes sense!"
    Plot hole! No family tree fits this:
       1. Veteran: Delphine is Blair's half-sister.
       2. You:     Delphine is back from the dead.
    Here's why:
    """)
  expect output.contains("""
          Delphine is Blair's half-sister, but every choice for a parent of both ends in a clash (line 1).
    The Veteran takes the episode. You 0, Veteran 1.
    """)
}

test "a limit on an age is given once, with its reason" with scenarios {
  expect season_with(2704, "t cousin v\nb 86\n!\n").contains("""
    Suppose it's Blair.
          Blair is Victor's aunt, so Blair has a parent of 99 at most, and is at most 81.
          Blair is 86, but Blair is at most 81.
        Suppose it's Celeste.
    """)
}

test "a limit on an age comes just before the step that uses it" with scenarios {
  expect season_with(7152, "t not related c\nc back\n!\n").contains("""
    Plot hole! No family tree fits this:
       3. Veteran: Blair is 65.
       4. You:     Celeste is back from the dead.
       5. Veteran: Delphine is Celeste's cousin.
    Here's why:
        Celeste is back from the dead, so someone is Celeste's other face.
        Suppose it's Blair.
          Celeste is really Blair and Blair is 65, so Celeste is at least 65.
          Delphine is Celeste's cousin, so Celeste has a grandparent of 99 at most, and is at most 63.
          Celeste is at least 65, but Celeste is at most 63.
        Suppose it's Delphine.
          Celeste is really Delphine, but Delphine is Celeste's cousin.
    You take the episode. You 1, Veteran 0.
    """)
}
