// Plays one episode at the terminal.
import io
import system
import ./finale
import ./guide
import ./reading
import ./revelation { Revelation }
import ./rival { Move, Rank, Rival, has_in_mind }
import ./script { Script, Writer }

// Whether the script has just the lines that have been aired so far, in order and with their
// authors.
spec fn was_aired(script: Script) -> Bool {
  air.calls.size == script.plot.size and every air(aired, _) returned _ {
    aired.plot.is_prefix_of(script.plot)
      and aired.opener == script.opener
      and aired.rank == script.rank
  }
}

// Whether this is the move that the writer last made.
spec fn has_moved(writer: Writer, move: Move) -> Bool {
  if writer is :player {
    last ask returned some(made) and made == move
  } else {
    last Rival.respond returned made and made == move
  }
}

// Whether a line has been aired, or a challenge settled.
spec fn was_played(move: Move) -> Bool {
  match move {
    :reveal(line) => air(_, line) called
    :challenge => finale.settle called
  }
}

// Returns the winner, or none if the player walks out.
pub fn play(rank: Rank, opener: Writer, seed: Int) -> Writer? {
  // Nothing stops the game halfway. That the reader has a number for each # is only tested.
  claim never panics except ["deep recursion", reading.about_one]

  // An episode is only ever won by a challenge, which prints a tree or the clashing lines.
  claim if succeeds and result is some(winner) { finale.settle(_) returned winner }

  // No move is passed over, and no win is lost.
  claim after ask returned some(move) { was_played(move) }
  claim after Rival.respond returned move { was_played(move) }
  claim every finale.settle(_) returned winner { succeeds and result == winner }

  // A challenge is settled on the lines that were shown, and for the writer who made it.
  claim before finale.settle(script) {
    was_aired(script) and script.opener == opener and has_moved(script.whose_turn(), :challenge)
  }

  // An episode that has a line ends with a verdict on all of its lines, even after a quit or a
  // failure to read.
  claim air never called or any finale.print_verdict(script) returned _ { was_aired(script) }

  // Each line is aired under the name of the writer who gave it, after all of the earlier ones.
  claim before air(script, line) {
    was_aired(script) and has_moved(script.whose_turn(), :reveal(line))
  }

  // The rival answers the plot that was shown, and still knows the verdict on its own last line.
  claim before Rival.respond(rival, plot) {
    was_aired(Script { rank, opener, plot }) and has_in_mind(rival, plot[..max(plot.size - 1, 0)])
  }

  var script = Script { rank, opener }, rival = Rival.new(rank, seed)
  loop {
    invariant was_aired(script) and script.opener == opener and script.rank == rank
    invariant has_in_mind(
      rival,
      if script.whose_turn() is :player {
        script.plot
      } else {
        script.plot[..max(script.plot.size - 1, 0)]
      },
    )

    move = match script.whose_turn() {
      :computer => rival.respond(script.plot)
      :player => try ask_or_walk_out(script)
    }

    match move {
      :reveal(line) => air(edit script, line)
      :challenge => {
        Console.print(match script.whose_turn() {
          :player => "\nYou slam the script down. \"Show me how that makes sense!\""
          :computer => "\nThe {rank.title} slams the script down. \"Show me how that makes sense!\""
        })

        return finale.settle(script)
      }
    }
  }
}

// Adds a line to the plot, and shows it.
fn air(edit script: Script, line: Revelation) {
  claim script.plot == old script.plot + [line]
  claim Console.print.calls.map(call => call.args.t) == [script.credit(old script.plot.size)]

  script.plot.push(line)
  Console.print(script.credit(script.plot.size - 1))
}

// However the player leaves, they see the verdict first.
fn ask_or_walk_out(script: Script) -> Move? {
  move = ask(script) catch e {
    walk_out(script)
    fail e
  }

  if move is none { walk_out(script) }
  move
}

fn walk_out(script: Script) {
  Console.print("\nYou storm out of the writers' room.")
  if not script.plot.is_empty() { _ = finale.print_verdict(script) }
}

// Asks until the player makes a move. Returns none if they quit, or the input ends.
fn ask(script: Script) -> Move? {
  // A turn is only spent on a line that was read, and is new, or on a challenge to a plot.
  claim if succeeds and result is some(:reveal(line)) {
    last reading.read returned heard and heard == line and line.find_in(script.plot) is none
  }

  claim if succeeds and result is some(:challenge) { not script.plot.is_empty() }

  // No new line that can be read is passed over.
  claim every reading.read(_) returned line {
    line.find_in(script.plot) is not none or (succeeds and result == :reveal(line))
  }

  loop {
    Console.print(
      if script.plot.is_empty() { "Your opening line?" } else { "Your line, or challenge?" }
    )
    typed = (try io.read_stdin_line(system.no_limit)).utf8_lossy()
    match typed.trim().lower_ascii() {
      "quit" => return none
      "challenge" | "challenge!" | "!" => {
        if not script.plot.is_empty() { return :challenge }
        Console.print("There's nothing to challenge yet.")
      }
      "recap" => recap(script)
      "rules" | "cast" => Console.print(guide.rules())
      "help" | "?" => Console.print(guide.help)
      "" => {}
      else => if new_line(typed, script) is some(line) { return :reveal(line) }
    }
  }
}

// Returns the revelation that was typed, or else says why it's refused.
fn new_line(typed: Str, script: Script) -> Revelation? {
  line = reading.read(typed) catch problem {
    Console.print(problem.message())
    return none
  }

  position = line.find_in(script.plot) else return line
  Console.print("That's a rerun of line {position + 1}. The viewers want something new.")
  none
}

fn recap(script: Script) {
  Console.print(
    if script.plot.is_empty() { "Nothing has happened yet." } else { "The story so far:" }
  )
  for position in 0..script.plot.size { Console.print(script.credit(position)) }
}
