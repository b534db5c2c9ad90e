// An episode's revelations, and who wrote each.
import ./revelation { Revelation }
import ./rival { Rank }

pub type Writer = player | computer

pub fn Writer.opponent(self) -> Writer {
  match self {
    :player => :computer
    :computer => :player
  }
}

// The writers take turns, starting with the opener.
pub data Script { rank: Rank, opener: Writer, plot: List<Revelation> = [] }

pub fn Script.author(self, position: Size) -> Writer {
  if position % 2 == 0 { @opener } else { @opener.opponent() }
}

pub fn Script.whose_turn(self) -> Writer { @author(@plot.size) }

// Returns the line with its number and its author.
pub fn Script.credit(self, position: Size) -> Text {
  claim if position < @plot.size { result.ends_with(" {@plot[position].sentence()}.") }

  name = match @author(position) {
    :player => "You"
    :computer => @rank.title
  }

  number = "{position + 1}.".pad_start(5)
  label = "{name}:".pad_end(@rank.title.size + 1)
  "{number} {label} {@plot[position].sentence()}."
}

test "the writers take turns, and their lines are aligned" {
  script = Script {
    rank: :intern,
    opener: :computer,
    plot: [:aged(:rex, 30), :back_from_the_dead(:rex)],
  }

  expect script.credit(0) == "   1. Intern: Rex is 30."
  expect script.credit(1) == "   2. You:    Rex is back from the dead."
  expect script.whose_turn() == :computer
}
