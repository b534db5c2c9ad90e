// The solver's working: the facts so far, and all that the rules make of them.
import ./assembly
import ./cast { Face }
import ./completeness { has_link, mirrors }
import ./fact { Fact, Hooks, combine, implied_by }
import ./index { Index }
import ./knowledge {
  facts_run_out, has_combined, has_no_repeat, is_studied, knows, knows_all, most_facts, still_knows,
}
import ./premises
import ./refutation { Deduction, Ground }
import ./revelation { Revelation }
import ./suspicion { Suspicion }
import ./tree { Tree }

// The entries are a queue, so short arguments are found before long ones. Those before `studied`
// have been combined with each other.
pub type Notebook {
  entries: List<Frozen<Deduction>> = [],
  hooks: List<Hooks> = [],
  index: Index = Index.new(),
  studied: Size = 0,
  pub readonly plot: ProofOnly<List<Revelation>>,
  pub readonly supposed: ProofOnly<List<Fact>> = proof_only([]),
}
  // Every entry has a good argument.
  claim every entry in @entries { entry.follows(@plot, @supposed) }
  // No rule has been left untried on the entries that have been studied.
  claim @studied <= @entries.size and is_studied(@entries.map(entry => entry.fact), @studied)
  // The hooks and the index are only there for speed, and are never stale.
  claim @hooks == @entries.map(entry => entry.fact.hooks())
  claim every fact: Fact {
    @index.covers(fact) == any entry in @entries { entry.fact.covers(fact) }
  }
  // No fact is noted twice, which is why the study ends.
  claim has_no_repeat(@entries.map(entry => entry.fact))

pub spec fn Notebook.facts(self) -> [Fact] { @entries.map(entry => entry.fact) }

pub spec fn Notebook.remembers(self, earlier: Notebook) -> Bool {
  every fact: Fact {
    if knows(earlier.facts(), fact) { knows(@facts(), fact) }
  }
}

pub spec fn Notebook.steps_left(self) -> Int { most_facts - @studied }
pub spec fn Notebook.room_left(self) -> Int { most_facts - @entries.size }

// Starts with what the lines say outright.
pub fn Notebook.new(plot: [Revelation]) -> Notebook {
  claim result.plot == plot and result.supposed.is_empty()
  claim every line in plot { knows_all(result.facts(), premises.outright(line)) }
  claim not knows(result.facts(), :absurd)

  var notes = Notebook { plot: proof_only(plot) }
  for line in plot {
    for fact in premises.outright(line) { notes.note(fact, :stated(line)) }
  }

  notes
}

pub fn Notebook.suppose(edit self, facts: [Fact]) {
  claim @plot == old @plot and @supposed == old @supposed + facts
  claim knows_all(@facts(), facts) and @remembers(old self)
  claim if knows(@facts(), :absurd) { knows((old self).facts(), :absurd) or facts.has(:absurd) }
  claim if not knows_all((old self).facts(), facts) { 0 <= @room_left() < (old self).room_left() }

  @supposed = proof_only(@supposed + facts)
  for fact in facts { @note(fact, :supposed) }
  proof facts_run_out(@facts())
}

// This is asked of every fact that the rules make, and a call would cost 1% of the search.
pub inline fn Notebook.knows(self, fact: Fact) -> Bool {
  claim result == knows(@facts(), fact)

  fact.is_trivial() or @index.covers(fact)
}

fn Notebook.note(edit self, fact: Fact, take ground: Ground) {
  proved require Deduction { fact, ground }.follows(@plot, @supposed)
  claim @plot == old @plot and @supposed == old @supposed and @studied == old @studied
  claim (old @entries).is_prefix_of(@entries)
  claim @facts()
    == if knows((old self).facts(), fact) {
      (old self).facts()
    } else {
      (old self).facts() + [fact]
    }

  claim knows(@facts(), fact) and @remembers(old self)

  if not @knows(fact) {
    @entries.push(Frozen.of(Deduction { fact, ground }))
    @hooks.push(fact.hooks())
    @index.add(fact)
  }

  proof still_knows((old self).facts(), @entries.map(entry => entry.fact), @studied)
}

pub fn Notebook.is_finished(self) -> Bool { @studied == @entries.size }

// Notes what follows from the next entry. Returns the contradiction, if that leads to one.
pub fn Notebook.study_next(edit self) -> Frozen<Deduction>? {
  require not @is_finished()
  claim @plot == old @plot and @supposed == old @supposed
  claim if result is some(found) { found.fact is :absurd and found.follows(@plot, @supposed) }
  claim if result is none and knows(@facts(), :absurd) { knows((old self).facts(), :absurd) }
  claim @remembers(old self)
  claim 0 <= @steps_left() < (old self).steps_left() and @room_left() <= (old self).room_left()

  proof facts_run_out(@facts())
  entry = @entries[@studied]
  hooks = @hooks[@studied]
  first_new = @entries.size
  for index, fact in implied_by(entry.fact) {
    invariant knows_all(@facts(), implied_by(entry.fact)[..index])

    @note(fact, :implied(entry))
  }

  for index in 0..@studied {
    invariant knows_all(@facts(), implied_by(entry.fact))
    invariant every done in (old self).facts()[..index] {
      has_combined(@facts(), entry.fact, done) and has_combined(@facts(), done, entry.fact)
    }

    if hooks.catch_on(@hooks[index])
        and combine(entry.fact, @entries[index].fact) is some(fact)
        and not @knows(fact) {
      @note(fact, :combined(entry, @entries[index]))
    }

    if @hooks[index].catch_on(hooks)
        and combine(@entries[index].fact, entry.fact) is some(fact)
        and not @knows(fact) {
      @note(fact, :combined(@entries[index], entry))
    }
  }

  @studied += 1
  @entries[first_new..].first_where(new => new.fact is :absurd)
}

// Returns the most urgent entry whose link is still to be cast.
pub fn Notebook.loose_end(self, suspicion: Suspicion) -> Frozen<Deduction>? {
  claim if result is some(open) {
    open.follows(@plot, @supposed) and not has_link(@facts(), open.fact)
  } else {
    every fact in @facts() { has_link(@facts(), fact) }
  }

  var chosen: Frozen<Deduction>? = none, highest = 0.0
  for entry in @entries {
    if not premises.needs_link(entry.fact) { continue }
    urgency = suspicion.urgency(entry)
    if (chosen is none or urgency > highest) and @lacks_link(entry.fact) {
      chosen = entry
      highest = urgency
    }
  }

  chosen
}

fn Notebook.lacks_link(self, open: Fact) -> Bool {
  claim result == not has_link(@facts(), open)

  premises.needs_link(open)
    and not Face.all.any(
      link => premises.ways_through(open, link).any(facts => facts.all(fact => @knows(fact)))
    )
}

// Returns the tree that has just the ties that are known.
pub fn Notebook.tree(self) -> Tree {
  proved require @is_finished() and not knows(@facts(), :absurd)
  claim mirrors(result, @facts())

  assembly.tree_of(@entries.map(entry => entry.fact))
}
