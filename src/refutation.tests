import ./cast { Face }

fn deduce(fact: Fact, ground: Ground) -> Frozen<Deduction> { Frozen.of(Deduction { fact, ground }) }

const rex_is_victor: Revelation = :bond(:rex, :same, :victor)
const rex_with_victor: Revelation = :bond(:rex, :seen_together, :victor)
const rex_with_thorne: Revelation = :bond(:rex, :seen_together, :thorne)

// Argues that Rex can't be both the same as this face and apart from it.
fn two_at_once(other: Face, same: Ground) -> Refutation {
  apart = deduce(:tie(:rex, :apart, other), :stated(:bond(:rex, :seen_together, other)))
  :absurd(deduce(:absurd, :combined(deduce(:tie(:rex, :same, other), same), apart)))
}

test "an argument is accepted only against a plot that has its lines" {
  argument = two_at_once(:victor, :stated(rex_is_victor))
  expect argument.refutes([rex_is_victor, rex_with_victor])
  expect not argument.refutes([rex_is_victor, rex_with_thorne])
}

test "an argument can't rest on a made-up fact, or stop short" {
  plot = [rex_is_victor, rex_with_victor]
  expect not two_at_once(:victor, :supposed).refutes(plot)
  expect not two_at_once(:victor, :stated(rex_with_victor)).refutes(plot)
  expect not Refutation.absurd(deduce(:tie(:rex, :same, :victor), :stated(rex_is_victor)))
    .refutes(plot)
}

test "an argument by cases has to cover every casting" {
  returned = Revelation.back_from_the_dead(:rex)
  plot = [returned, rex_with_victor, rex_with_thorne]
  open = deduce(:line(returned), :stated(returned))
  apart = deduce(:tie(:rex, :apart, :victor), :stated(rex_with_victor))
  not_thorne = two_at_once(:thorne, :supposed)
  not_victor = two_at_once(:victor, :supposed)
  expect Refutation.whoever_links(open, [not_thorne, not_victor]).refutes(plot)
  expect not Refutation.whoever_links(open, [not_thorne]).refutes(plot)
  expect not Refutation.whoever_links(open, [not_thorne, not_thorne]).refutes(plot)
  expect not Refutation.whoever_links(open, [not_thorne, not_victor]).refutes(plot[1..])
  expect not Refutation.whoever_links(apart, []).refutes(plot)
}
