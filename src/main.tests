// These tests run the real main on a simulated machine.
import server/scenarios { CommandResult, run_command }

fn with_game(scene: fn()) { scenarios.run(main, autostart: false, scene) }

test "three lost episodes end the season, and the writers take turns to open" with scenarios {
  with_game(() => {
    result = run_command("--rival showrunner --seed 1", input: "!\nRex is Blair\n!\nRex is 30\n")
    expect result.exit_code == 0
    expect result.stdout.contains("Episode 1: The Empty Coffin ===\n   1. Showrunner: ")
    expect result.stdout.contains("Episode 2: A Stranger at the Wedding ===\nYour opening line?")
    expect result.stdout.contains("The Showrunner takes the episode. You 0, Showrunner 3.")
    expect result.stdout.ends_with("But they never found the body...\n")
  })
}

test "a seed repeats a season" with scenarios {
  with_game(() => {
    typed = "Rex is 30\nb married t\n!\n"
    first = run_command("--seed 7", input: typed)
    expect run_command("--seed 7", input: typed) == first
    expect run_command("--seed 8", input: typed) != first
  })
}

test "quitting ends the season with no winner" with scenarios {
  with_game(() => {
    result = run_command("", input: "quit\n!\n")
    expect result.exit_code == 0
    expect result.stdout.contains("You storm out")
      and not result.stdout.contains("the episode. You ")
  })
}

test "a bad option is refused" with scenarios {
  with_game(() => {
    result = run_command(each("--rival boss", "--seed x"))
    expect result.exit_code == 2 and result.stdout == ""
  })
}
