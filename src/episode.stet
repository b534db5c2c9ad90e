// Plays one episode at the terminal.
import io
import system
import ./finale
import ./guide
import ./reading
import ./revelation { Revelation }
import ./rival { Move, Rank, Rival }
import ./script { Script, Writer }

// Returns the winner, or none if the player walks out.
pub fn play(rank: Rank, opener: Writer, seed: Int) -> Writer? {
  // An episode is only ever won by a challenge, which prints a tree or the clashing lines.
  claim if succeeds and result is some(winner) { finale.settle(_) returned winner }

  var script = Script { rank, opener }, rival = Rival.new(rank, seed)
  loop {
    move = match script.whose_turn() {
      :computer => rival.respond(script.plot)
      :player => ask(script) else {
        walk_out(script)
        return none
      }
    }

    match move {
      :reveal(line) => {
        script.plot.push(line)
        Console.print(script.credit(script.plot.size - 1))
      }
      :challenge => {
        Console.print(match script.whose_turn() {
          :player => "\nYou slam the script down. \"Show me how that makes sense!\""
          :computer => "\nThe {rank.title} slams the script down. \"Show me how that makes sense!\""
        })

        return finale.settle(script)
      }
    }
  }
}

fn walk_out(script: Script) {
  Console.print("\nYou storm out of the writers' room.")
  if not script.plot.is_empty() { _ = finale.print_verdict(script) }
}

// Asks until the player makes a move. Returns none if they quit, or the input ends.
fn ask(script: Script) -> Move? {
  loop {
    Console.print(
      if script.plot.is_empty() { "Your opening line?" } else { "Your line, or challenge?" }
    )
    typed = (try io.read_stdin_line(system.no_limit)).utf8_lossy()
    match typed.trim().lower_ascii() {
      "quit" => return none
      "challenge" | "challenge!" | "!" => {
        if not script.plot.is_empty() { return :challenge }
        Console.print("There's nothing to challenge yet.")
      }
      "recap" => recap(script)
      "rules" | "cast" => Console.print(guide.rules())
      "help" | "?" => Console.print(guide.help)
      "" => {}
      else => if new_line(typed, script) is some(line) { return :reveal(line) }
    }
  }
}

// Returns the revelation that was typed, or else says why it's refused.
fn new_line(typed: Str, script: Script) -> Revelation? {
  line = reading.read(typed) catch problem {
    Console.print(problem.message())
    return none
  }

  position = line.find_in(script.plot) else return line
  Console.print("That's a rerun of line {position + 1}. The viewers want something new.")
  none
}

fn recap(script: Script) {
  Console.print(
    if script.plot.is_empty() { "Nothing has happened yet." } else { "The story so far:" }
  )
  for position in 0..script.plot.size { Console.print(script.credit(position)) }
}
