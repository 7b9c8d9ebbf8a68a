// Copies a line out of the register, for the family that's placed in it.
import ../share/stage { Ancestor, Placement }
import ./lineage { Clue, Entry, Register, most_generations }

spec fn tells_of(told: Ancestor?, entry: Entry?) -> Bool {
  (some(ancestor), some(Entry { person: someone, .. })) =
    (told, entry) else return told is none and entry is none
  ancestor.name == someone.details.name
    and ancestor.hanja == someone.details.hanja
    and ancestor.born == someone.details.born
    and ancestor.generation == someone.generation
}

// The branch that begins with the person who is this far back, if one does.
spec fn branch_at(register: Register, parent_id: Text, back: Int) -> Text? {
  branch = (try register.forebear(parent_id, back)).person.details.branch
  if branch.is_blank() { none } else { branch }
}

// The parent has to be in the register. Registrars' notes and other names are left out.
pub fn under(register: Register, parent_id: Text) -> Placement {
  claim result.parent_id == parent_id
  claim register.entries.get(parent_id) is some(Entry { person: parent, .. })
    and result.generation == parent.generation + 1
    and result.source == parent.details.source

  // The family is given all of their ancestors, in order, and nobody else.
  claim result.line.size <= most_generations
  claim every back in 1..=most_generations {
    tells_of(result.line.get(back - 1), register.forebear(parent_id, back))
  }

  // Their branch is the nearest that begins with one of those.
  claim every back in 1..=most_generations {
    if branch_at(register, parent_id, back) is some(branch) {
      result.branch == branch
        or any nearer in 1..back { branch_at(register, parent_id, nearer) is not none }
    }
  }

  claim result.branch == ""
    or any back in 1..=most_generations { branch_at(register, parent_id, back) == result.branch }

  line = register.line(parent_id)
  parent = line[0].person
  Placement {
    parent_id,
    generation: parent.generation + 1,
    branch: lineage.branch_of(line),
    source: parent.details.source,
    line: line.map(entry => Ancestor {
      name: entry.person.details.name,
      hanja: entry.person.details.hanja,
      born: entry.person.details.born,
      generation: entry.person.generation,
    }),
  }
}

// Whether all that the family was told is still what the register says. Ancestors who have been
// entered above their line since then make no difference.
pub fn is_current(register: Register, told: Placement, clues: [Clue]) -> Bool {
  if not register.fits(told.parent_id, clues) { return false }
  var now = under(register, told.parent_id)
  now.line.truncate(told.line.size)
  now == told
}
