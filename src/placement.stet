// Copies a line out of the register, for the family that's placed in it.
import ../share/stage { Ancestor, Placement }
import ./lineage { Clue, Register }

// The parent has to be in the register. Registrars' notes and other names are left out.
pub fn under(register: Register, parent_id: Text) -> Placement {
  claim result.parent_id == parent_id

  line = register.line(parent_id)
  parent = line[0].person
  Placement {
    parent_id,
    generation: parent.generation + 1,
    branch: lineage.branch_of(line),
    source: parent.details.source,
    line: line.map(entry => Ancestor {
      name: entry.person.details.name,
      hanja: entry.person.details.hanja,
      born: entry.person.details.born,
      generation: entry.person.generation,
    }),
  }
}

// Whether all that the family was told is still what the register says. Ancestors who have been
// entered above their line since then make no difference.
pub fn is_current(register: Register, told: Placement, clues: [Clue]) -> Bool {
  if not register.fits(told.parent_id, clues) { return false }
  var now = under(register, told.parent_id)
  now.line.truncate(told.line.size)
  now == told
}
