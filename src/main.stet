// Back From the Dead Again: a bluffing duel between soap opera writers.
import cli
import ./episode
import ./guide
import ./rival { Rank }

// A bluffing duel between soap opera writers.
data Options {
  rival: Rank = :veteran,  // whom you write against
  seed: Int?,              // replay the same season
}

Options is cli.Cli { rival as "--rival", seed as "--seed N" }

fn main() -> u8 {
  options = cli.read<Options>("back-from-the-dead") catch e { return cli.report(e) }
  seed = options.seed else Random.below(1_000_000)
  Console.print("BACK FROM THE DEAD AGAIN\n\n{guide.rules()}\n\n{guide.help}\n")
  match episode.play(options.rival, :computer, seed) {
    some(:player) => Console.print("You take the episode.")
    some(:computer) => Console.print("The {options.rival.title} takes the episode.")
    none => {}
  }

  0
}
