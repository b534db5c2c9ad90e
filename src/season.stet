// A run of episodes, which ends when one writer has won enough of them.
import random
import ./episode
import ./rival { Rank }
import ./script { Writer }

const wins_needed = 3

const titles: [Str; 2 * wins_needed - 1] = [
  "The Empty Coffin",
  "A Stranger at the Wedding",
  "The Bandages Come Off",
  "Blood Will Tell",
  "The Reading of the Will",
]

pub fn play(rank: Rank, seed: Int) {
  var rng = random.new(seed), yours = 0, theirs = 0
  Console.print("The first to win {wins_needed} episodes gets the show.")
  while yours < wins_needed and theirs < wins_needed {
    played = yours + theirs
    Console.print("\n=== Episode {played + 1}: {titles[played]} ===")

    // The computer opens the season, so that a new player sees a line before writing one.
    opener = if played % 2 == 0 { Writer.computer } else { Writer.player }
    winner = episode.play(rank, opener, rng.below(Int.max_value())) else return
    match winner {
      :player => yours += 1
      :computer => theirs += 1
    }

    taker = match winner {
      :player => "You take"
      :computer => "The {rank.title} takes"
    }

    Console.print("{taker} the episode. You {yours}, {rank.title} {theirs}.")
  }

  Console.print(
    if yours > theirs {
      "\nThe show is yours. The {rank.title} falls down an elevator shaft."
    } else {
      "\nThe {rank.title} gets the show, and you're written out. But they never found the body..."
    }
  )
}
