// Chooses everyone's age, from the facts that the solver has worked out.
import ./cast { Age, Face, cast_size, oldest, youngest }
import ./fact { Fact, Floor, Gap }
import ./knowledge { from_two, is_settled }

// A number of years for each face.
pub type Years = [Int; cast_size]

pub spec fn agrees(ages: Years, fact: Fact) -> Bool {
  match fact {
    :gap(elder, junior, years) => ages[Int(elder)] >= ages[Int(junior)] + years
    :at_least(face, age) => ages[Int(face)] >= age
    :at_most(face, age) => ages[Int(face)] <= age
    :tie(_, _, _) | :line(_) | :absurd => true
  }
}

// Starts each face as near to its looks as it can be, and then ages those who have to be older.
// One pass does for each bound, since the rules have already added up every chain of gaps.
pub fn choose(facts: [Fact]) -> Years {
  proved require is_settled(facts)
  claim every face: Face { youngest <= result[Int(face)] <= oldest }
  claim every fact in facts { agrees(result, fact) }

  floors = stated_floors(facts)
  caps = stated_caps(facts)
  ceilings = lowered(caps, facts)
  prove every face: Face { floors[Int(face)] <= caps[Int(face)] } by {
    floor_is_under_cap(facts, face, floors[Int(face)], caps[Int(face)])
  }

  prove every elder: Face, junior: Face, years: Gap {
    if facts.has(:gap(elder, junior, years)) { floors[Int(elder)] >= floors[Int(junior)] + years }
  } by {
    gap_lifts_floor(facts, elder, junior, years, floors[Int(junior)])
  }

  prove every face: Face { floors[Int(face)] <= ceilings[Int(face)] }

  var wanted = copy floors
  for face in Face.all {
    invariant every each: Face {
      floors[Int(each)] <= wanted[Int(each)] <= ceilings[Int(each)]
    }

    wanted[Int(face)] = Int(face.looks).clamp(floors[Int(face)], ceilings[Int(face)])
  }

  ages = raised(wanted, facts)
  prove every face: Face { ages[Int(face)] <= caps[Int(face)] }
  prove every a: Face, b: Face, c: Face, m: Gap, n: Gap {
    if facts.has(:gap(a, b, m)) and facts.has(:gap(b, c, n)) {
      ages[Int(a)] >= wanted[Int(c)] + m + n
    }
  } by {
    prove m <= oldest and n <= oldest and (a != b or m == 0)
    from_two(facts, :gap(a, b, m), :gap(b, c, n))
  }

  prove every fact in facts { agrees(ages, fact) } by {
    if fact is :gap(elder, junior, years) {
      prove facts.has(:gap(elder, junior, years))
      cases ages[Int(junior)] == wanted[Int(junior)]
    }
  }

  ages
}

spec fn is_floor(facts: [Fact], face: Face, age: Int) -> Bool {
  age == youngest or any floor: Floor {
    floor == age and age > youngest and facts.has(:at_least(face, floor))
  }
}

spec fn is_cap(facts: [Fact], face: Face, age: Int) -> Bool {
  age == oldest or any cap: Age { cap == age and facts.has(:at_most(face, cap)) }
}

fn stated_floors(facts: [Fact]) -> Years {
  claim every face: Face { is_floor(facts, face, result[Int(face)]) }
  claim every fact in facts {
    if fact is :at_least(face, age) { result[Int(face)] >= age }
  }

  var floors = [youngest; cast_size]
  for fact in facts {
    if fact is :at_least(face, age) { floors[Int(face)] = max(floors[Int(face)], age) }
  }

  floors
}

fn stated_caps(facts: [Fact]) -> Years {
  claim every face: Face { is_cap(facts, face, result[Int(face)]) }
  claim every fact in facts {
    if fact is :at_most(face, age) { result[Int(face)] <= age }
  }

  var caps = [oldest; cast_size]
  for fact in facts {
    if fact is :at_most(face, age) { caps[Int(face)] = min(caps[Int(face)], age) }
  }

  caps
}

// Lowers each cap just far enough to leave room for the face's elders.
fn lowered(caps: Years, facts: [Fact]) -> Years {
  claim every face: Face { result[Int(face)] <= caps[Int(face)] }
  claim every fact in facts {
    if fact is :gap(elder, junior, years) { result[Int(junior)] <= caps[Int(elder)] - years }
  }

  claim every face: Face {
    result[Int(face)] == caps[Int(face)] or any elder: Face, years: Gap {
      facts.has(:gap(elder, face, years)) and result[Int(face)] == caps[Int(elder)] - years
    }
  }

  var ceilings = caps
  for fact in facts {
    :gap(elder, junior, years) = fact else continue
    ceilings[Int(junior)] = min(ceilings[Int(junior)], caps[Int(elder)] - years)
  }

  ceilings
}

// Raises each age just far enough to clear the face's juniors.
fn raised(wanted: Years, facts: [Fact]) -> Years {
  claim every face: Face { result[Int(face)] >= wanted[Int(face)] }
  claim every fact in facts {
    if fact is :gap(elder, junior, years) { result[Int(elder)] >= wanted[Int(junior)] + years }
  }

  claim every face: Face {
    result[Int(face)] == wanted[Int(face)] or any junior: Face, years: Gap {
      facts.has(:gap(face, junior, years)) and result[Int(face)] == wanted[Int(junior)] + years
    }
  }

  var ages = wanted
  for fact in facts {
    :gap(elder, junior, years) = fact else continue
    ages[Int(elder)] = max(ages[Int(elder)], wanted[Int(junior)] + years)
  }

  ages
}

proof fn floor_is_under_cap(facts: [Fact], face: Face, floor: Int, cap: Int) {
  require is_settled(facts), is_floor(facts, face, floor), is_cap(facts, face, cap)
  claim floor <= cap
}

proof fn gap_lifts_floor(facts: [Fact], elder: Face, junior: Face, years: Gap, floor: Int) {
  require is_settled(facts), facts.has(:gap(elder, junior, years))
  require is_floor(facts, junior, floor), floor <= oldest
  claim floor + years <= youngest or any fact in facts {
    fact is :at_least(face, age) and face == elder and age >= floor + years
  }
}
