// Back From the Dead Again: a bluffing duel between soap opera writers.
import cli
import io
import ./guide
import ./rival { Rank }
import ./season

// A bluffing duel between soap opera writers.
data Options {
  rival: Rank = :veteran,  // whom you write against
  seed: Int?,              // makes the rival answer the same lines in the same way
}

Options is cli.Cli { rival as "--rival", seed as "--seed N" }

fn main() -> u8 {
  options = cli.read<Options>("back-from-the-dead") catch e { return cli.report(e) }
  Console.print("BACK FROM THE DEAD AGAIN\n\n{guide.rules()}\n\n{guide.help}\n")
  season.play(options.rival, options.seed else Random.below(Int.max_value())) catch e {
    return io.report(1, "back-from-the-dead: {e}")
  }

  0
}
