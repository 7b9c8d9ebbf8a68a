// The steps from the positions that misfits.stet works with to the rule in nearness.stet.
part of misfits

spec fn is_compared(people: [Surveyed], at: Int, register: Register, forebears: Forebears) -> Bool {
  entry = register.entries.value_at(at)
  people[at].parent
      == (if entry.person.parent_id is some(id) { register.entries.position(id) } else { none })
    and people[at].agrees.size == forebears.size
    and every i in 0..forebears.size {
      people[at].agrees[i] == agreement.agrees(entry, forebears[i], register.surnames)
    }
}

spec fn describes(people: [Surveyed], register: Register, forebears: Forebears) -> Bool {
  people.size == register.entries.size and every at in 0..people.size {
    is_compared(people, at, register, forebears)
      and people[at].has_agreeing_child.size == forebears.size
      and every i in 0..forebears.size {
        people[at].has_agreeing_child[i]
          == nearness.has_agreeing_child(register, register.entries.key_at(at), forebears[i])
      }
  }
}

spec fn is_line(line: [Int], people: [Surveyed]) -> Bool {
  1 <= line.size <= most_forebears
    and (every steps in 1..line.size { people.get(line[steps - 1])?.parent == line[steps] })
    and (line.size == most_forebears or people.get(line[line.size - 1])?.parent is none)
}

spec fn Explanation.holds(self, line: [Int], people: [Surveyed], answer_count: Int) -> Bool {
  opaque

  not (self is :not_entered(missing)
      and people.get(line.get(0) else -1)?.has_agreeing_child.get(missing - 1) == true)
    and every at in 0..answer_count {
      if @place_of(at) is some(steps) {
        line.get(steps) is some(position)
          and people.get(position)?.agrees.get(at)
            == not (self is :another_name(back) and back == at + 1)
      }
    }
}

proof fn follows_register(
  line: [Int],
  people: [Surveyed],
  register: Register,
  forebears: Forebears,
  steps: Int,
) {
  require describes(people, register, forebears)
    and is_line(line, people)
    and 0 <= line[0] < people.size
  require 0 <= steps < most_forebears

  spec id = register.entries.key_at(line[0])
  claim if steps < line.size {
    0 <= line[steps] < people.size
      and register.forebear(id, steps + 1) == register.entries.value_at(line[steps])
  } else {
    register.forebear(id, steps + 1) is none
  }

  if steps > 0 {
    follows_register(line, people, register, forebears, steps - 1)
  }
}

// The rule once more, with each answer at its own place in the line.
spec fn Explanation.lines_up(self, register: Register, forebears: Forebears, id: Text) -> Bool {
  opaque

  not (self is :not_entered(missing)
      and nearness.has_agreeing_child(register, id, forebears.get(missing - 1) else none))
    and every at in 0..forebears.size {
      if @place_of(at) is some(steps) {
        register.forebear(id, steps + 1) is not none
          and nearness.agrees_at(register, id, steps + 1, forebears[at])
            == (self != :another_name(at + 1))
      }
    }
}

proof fn Explanation.lines_up_if_it_explains(
  self,
  register: Register,
  forebears: Forebears,
  id: Text,
) {
  require nearness.is_possible(self, forebears)

  claim @lines_up(register, forebears, id) == nearness.explains(register, forebears, id, self)

  spec rest = nearness.amended(forebears, self)
  prove every at in 0..forebears.size {
    if @place_of(at) is some(steps) {
      0 <= steps < rest.size
        and rest[steps] == if self == :another_name(at + 1) { none } else { forebears[at] }
    }
  }

  match self {
    :spelling => {}
    :not_entered(missing) => {
      prove every steps in 0..rest.size {
        @place_of(steps + missing) == steps and rest[steps] == forebears[steps + missing]
      }
    }
    :miscounted(:left_out(back)) => {
      if register.forebear(id, back) is none { register.stays_ended(id, back, back + 1) }
      prove every steps in back..rest.size {
        @place_of(steps - 1) == steps and rest[steps] == forebears[steps - 1]
      }
    }
    :miscounted(:one_too_many(back)) => {
      prove every steps in back - 1..rest.size {
        @place_of(steps + 1) == steps and rest[steps] == forebears[steps + 1]
      }
    }
    :another_name(_) => {}
  }
}

proof fn Explanation.holds_if_it_explains(
  self,
  line: [Int],
  people: [Surveyed],
  register: Register,
  forebears: Forebears,
) {
  require describes(people, register, forebears)
    and is_line(line, people)
    and 0 <= line[0] < people.size
  require nearness.is_possible(self, forebears)

  spec id = register.entries.key_at(line[0])
  claim @holds(line, people, forebears.size) == nearness.explains(register, forebears, id, self)

  prove every steps in 0..most_forebears {
    if steps < line.size {
      0 <= line[steps] < people.size
        and register.forebear(id, steps + 1) == register.entries.value_at(line[steps])
    } else {
      register.forebear(id, steps + 1) is none
    }
  } by {
    follows_register(line, people, register, forebears, steps)
  }

  prove every steps in 0..min(line.size, most_forebears) {
    every at in 0..forebears.size {
      people.get(line[steps])?.agrees.get(at)
        == nearness.agrees_at(register, id, steps + 1, forebears[at])
    }
  }

  prove every at in 0..forebears.size {
    if @place_of(at) is some(steps) { 0 <= steps < most_forebears }
  }

  prove @holds(line, people, forebears.size) == @lines_up(register, forebears, id)
  @lines_up_if_it_explains(register, forebears, id)
}

spec fn is_best(register: Register, forebears: Forebears, near: Misfit) -> Bool {
  opaque

  nearness.is_near(register, forebears, near.parent_id, near.why) and every other: Explanation {
    if nearness.is_near(register, forebears, near.parent_id, other) {
      nearness.preference(forebears, near.why) <= nearness.preference(forebears, other)
    }
  }
}

spec fn is_first_of(
  candidates: [Explanation],
  register: Register,
  forebears: Forebears,
  misfit: Misfit,
) -> Bool {
  opaque

  register.entries.has(misfit.parent_id) and any at in 0..candidates.size {
    candidates[at] == misfit.why
      and nearness.explains(register, forebears, misfit.parent_id, misfit.why)
      and every earlier in 0..at {
        not nearness.explains(register, forebears, misfit.parent_id, candidates[earlier])
      }
  }
}

spec fn is_unexplained(
  candidates: [Explanation],
  register: Register,
  forebears: Forebears,
  id: Text,
) -> Bool {
  opaque

  every why in candidates { not nearness.explains(register, forebears, id, why) }
}
