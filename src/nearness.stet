// What it is for a line to be near or a lookalike, as NOTES.md lists the explanations. Only the
// proofs use this, and src/misfits.stet is proved to follow it.
import ./agreement
import ./inquiry { Forebears }
import ./lineage { Register }
import ./misfits { Explanation }
import ./person { GivenName }

// The line of `id` has someone this far back, who agrees with the answer.
pub spec fn agrees_at(register: Register, id: Text, back: Int, answer: GivenName?) -> Bool {
  register.forebear(id, back) is some(entry) and agreement.agrees(entry, answer, register.surnames)
}

pub spec fn all_agree(register: Register, answers: Forebears, id: Text) -> Bool {
  opaque

  register.entries.has(id)
    and every steps in 0..answers.size { agrees_at(register, id, steps + 1, answers[steps]) }
}

// So a rule about the lines that agree covers those that fit.
pub proof fn fitting_lines_agree(register: Register, answers: Forebears, id: Text) {
  require register.entries.has(id) and register.is_remembered(id, answers)

  claim all_agree(register, answers, id)

  prove every entry: lineage.Entry {
    every answer: Text? {
      if lineage.may_be(entry, answer, register.surnames) {
        agreement.agrees(entry, answer, register.surnames)
      }
    }
  }
}

pub spec fn has_agreeing_child(register: Register, id: Text, answer: GivenName?) -> Bool {
  opaque

  any _, child in register.entries {
    child.person.parent_id == id and agreement.agrees(child, answer, register.surnames)
  }
}

pub spec fn is_possible(why: Explanation, answers: Forebears) -> Bool {
  match why {
    :spelling => true
    :not_entered(missing) => missing <= answers.size
    :miscounted(:left_out(back)) => 1 < back <= answers.size < 12 and answers[back - 1] is not none
    :miscounted(:one_too_many(back)) => 1 < back < answers.size
    :another_name(back) => back <= answers.size
  }
}

// The answers that have to agree with a line, once its explanation is allowed for.
pub spec fn amended(answers: Forebears, why: Explanation) -> [GivenName?] {
  if not is_possible(why, answers) { return [] }
  match why {
    :spelling => answers
    :not_entered(missing) => answers[missing..]
    :miscounted(:left_out(back)) => answers[..back - 1] + [none] + answers[back - 1..]
    :miscounted(:one_too_many(back)) => answers[..back - 1] + answers[back..]
    :another_name(back) => answers[..back - 1] + [none] + answers[back..]
  }
}

pub spec fn names_left(answers: Forebears, why: Explanation) -> Int {
  opaque

  amended(answers, why).count(answer => answer is not none)
}

pub spec fn explains(register: Register, answers: Forebears, id: Text, why: Explanation) -> Bool {
  opaque

  rest = amended(answers, why)
  is_possible(why, answers)
    and (every steps in 0..rest.size { agrees_at(register, id, steps + 1, rest[steps]) })
    and match why {
      :not_entered(missing) => not has_agreeing_child(register, id, answers[missing - 1])
      :another_name(back) => not agrees_at(register, id, back, answers[back - 1])
      else => true
    }
}

pub spec fn is_near(register: Register, answers: Forebears, id: Text, why: Explanation) -> Bool {
  register.entries.has(id)
    and names_left(answers, why) >= 2
    and explains(register, answers, id, why)
}

pub spec fn is_lookalike(register: Register, answers: Forebears, id: Text) -> Bool {
  not register.remembered_lines(answers).is_empty()
    and not register.is_remembered(id, answers)
    and all_agree(register, answers, id)
}

// More agreeing names come first, then the order of the explanations, then the nearer generation.
// The lowest is preferred.
pub spec fn preference(answers: Forebears, why: Explanation) -> Int {
  opaque

  -1000 * names_left(answers, why) + match why {
    :spelling => 100
    :not_entered(missing) => 200 + missing
    :miscounted(:left_out(back)) => 300 + back
    :miscounted(:one_too_many(back)) => 400 + back
    :another_name(back) => 500 + back
  }
}
