// Entering lines from the family books.
import calls
import server/backend { Staff, Tx }
import ./access { Registrar }
import ./names { Written }
import ./person { Details, Generation, GivenName, Person, ShortText, Source, Year }
import ./state { State }

pub data NewPerson { name: GivenName, hanja: ShortText = "", born: Year? = none }

pub type NewPeople = List<NewPerson> where 1 <= it.size <= 40, "Enter from 1 to 40 people."

// People from one page of a book, oldest first, each the parent of the next. `branch` begins with
// the first of them.
pub data NewLine { people: NewPeople, source: Source, branch: ShortText = "" }

// Enters a line whose earlier ancestors aren't in the register. Like the next two, it returns the
// id of the youngest person that it has entered.
export mutation start_line(
  _: Staff,
  edit db: State,
  edit tx: Tx,
  generation: Generation,
  line: NewLine,
) -> Text {
  save_line(edit db, edit tx, line, none, generation)
}

export mutation add_descendants(
  staff: Staff,
  edit db: State,
  edit tx: Tx,
  parent_id: Text,
  line: NewLine,
) -> Text {
  registrar = access.registrar(staff)
  parent = registrar.person(db, parent_id)
  check_is_new_child(db, registrar, parent_id, details_at(line, 0))
  save_line(edit db, edit tx, line, parent_id, parent.generation + 1)
}

export mutation add_ancestors(
  staff: Staff,
  edit db: State,
  edit tx: Tx,
  child_id: Text,
  line: NewLine,
) -> Text {
  child = access.registrar(staff).person(db, child_id)
  if child.parent_id is not none {
    fail calls.invalid("{child.details.name} already has a parent in the register.")
  }

  parent_id = save_line(edit db, edit tx, line, none, child.generation - line.people.size)
  db.save_person(child_id, Person { ..child, parent_id })
  parent_id
}

// Someone who was entered twice would make two lines that no name could tell apart.
pub fn check_is_new_child(
  db: State,
  registrar: Registrar,
  parent_id: Str,
  child: Details,
  own_id: Text? = none,
) {
  written = Written.of(child)
  for sibling_id in db.children_of(parent_id) {
    if sibling_id == own_id { continue }
    sibling = registrar.person(db, sibling_id).details
    if written.is_same_as(Written.of(sibling)) {
      parent = registrar.person(db, parent_id).details
      fail calls.invalid("{parent.name} already has a child called {sibling.name} in the register.")
    }
  }
}

fn details_at(line: NewLine, position: Int) -> Details {
  NewPerson { name, hanja, born } = line.people[position]
  Details {
    name,
    hanja,
    born,
    branch: if position == 0 { line.branch } else { "" },
    source: line.source,
  }
}

fn save_line(edit db: State, edit tx: Tx, line: NewLine, under: Text?, generation: Int) -> Text {
  var parent_id = under
  for i in 0..line.people.size {
    details = details_at(line, i)
    id = tx.new_id()
    db.save_person(id, Person { details, generation: counted(generation + i), parent_id })
    parent_id = id
  }

  parent_id else panic("a line has at least one person")
}

pub fn counted(generation: Int) -> Generation {
  Generation.of(generation) else fail calls.invalid(
    "That would put someone in generation {generation}, but generations run from 1 to 150."
  )
}
