// The solver's working: the facts so far, and all that the rules make of them.
import ./cast { Age, Face, Sex, oldest, youngest }
import ./fact { Fact, Tie, combine, implied_by }
import ./premises
import ./refutation { Deduction, Ground }
import ./revelation { Revelation }
import ./tree { Person, Tree }

// The entries are a queue, so short arguments are found before long ones. Those before `studied`
// have been combined with each other.
pub type Notebook {
  entries: List<Frozen<Deduction>> = [],
  studied: Size = 0,
  pub readonly plot: ProofOnly<List<Revelation>>,
  pub readonly supposed: ProofOnly<List<Fact>> = proof_only([]),
}
  // Every entry has a good argument.
  claim every entry in @entries { entry.follows(@plot, @supposed) }

// Starts with what the lines say outright.
pub fn Notebook.new(plot: [Revelation]) -> Notebook {
  claim result.plot == plot and result.supposed.is_empty()

  var notes = Notebook { plot: proof_only(plot) }
  for line in plot {
    for fact in premises.outright(line) { notes.note(fact, :stated(line)) }
  }

  notes
}

pub fn Notebook.suppose(edit self, facts: [Fact]) {
  claim @plot == old @plot and @supposed == old @supposed + facts

  @supposed = proof_only(@supposed + facts)
  for fact in facts { @note(fact, :supposed) }
}

pub fn Notebook.knows(self, fact: Fact) -> Bool {
  fact.is_trivial() or @entries.any(entry => entry.fact.covers(fact))
}

fn Notebook.note(edit self, fact: Fact, take ground: Ground) {
  proved require Deduction { fact, ground }.follows(@plot, @supposed)

  if not @knows(fact) { @entries.push(Frozen.of(Deduction { fact, ground })) }
}

pub fn Notebook.is_finished(self) -> Bool { @studied == @entries.size }

// Notes what follows from the next entry. Returns the contradiction, if that leads to one.
pub fn Notebook.study_next(edit self) -> Frozen<Deduction>? {
  require not @is_finished()
  claim @plot == old @plot and @supposed == old @supposed
  claim if result is some(found) { found.fact is :absurd and found.follows(@plot, @supposed) }

  entry = @entries[@studied]
  first_new = @entries.size
  for fact in implied_by(entry.fact) { @note(fact, :implied(entry)) }
  for index in 0..@studied {
    if combine(entry.fact, @entries[index].fact) is some(fact) {
      @note(fact, :combined(entry, @entries[index]))
    }

    if combine(@entries[index].fact, entry.fact) is some(fact) {
      @note(fact, :combined(@entries[index], entry))
    }
  }

  @studied += 1
  @entries[first_new..].first_where(new => new.fact is :absurd)
}

// Returns the tree that has just the ties that are known. That obeys the laws if the notebook is
// finished and has no contradiction.
pub fn Notebook.tree(self) -> Tree {
  ages = @ages()
  var tree = Tree.of_strangers()
  for index, face in Face.all {
    if Face.all[..index].first_where(other => @knows(:tie(other, :same, face))) is some(lead) {
      tree.leads[index] = lead
    }

    tree.people[index] = Person {
      age: Age(ages[index]),
      mother: @parent_of(face, :woman),
      father: @parent_of(face, :man),
      spouse: Face.all.first_where(other => @knows(:tie(face, :married, other))),
    }
  }

  tree
}

fn Notebook.parent_of(self, child: Face, sex: Sex) -> Face? {
  Face.all.first_where(parent => parent.sex == sex and @knows(:tie(parent, :parent, child)))
}

// Starts each face as near to its looks as it can be, and then ages those who have to be older.
// One pass does for each bound, since the notebook has already added up every chain of gaps.
fn Notebook.ages(self) -> List<Int> {
  var floors = List.filled(Face.all.size, youngest), caps = List.filled(Face.all.size, oldest)
  var gaps = List<(Int, Int, Int)>()
  for entry in @entries {
    match entry.fact {
      :at_least(face, age) => floors[Int(face)] = max(floors[Int(face)], age)
      :at_most(face, age) => caps[Int(face)] = min(caps[Int(face)], age)
      :gap(elder, junior, years) => gaps.push((Int(elder), Int(junior), years))
      :tie(_, _, _) | :absurd => {}
    }
  }

  for (elder, junior, years) in gaps { caps[junior] = min(caps[junior], caps[elder] - years) }
  var ages = Face.all.map(face => Int(face.looks).clamp(floors[Int(face)], caps[Int(face)]))
  for (elder, junior, years) in gaps { ages[elder] = max(ages[elder], ages[junior] + years) }
  ages
}
