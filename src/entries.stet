// Entering lines from the family books.
import calls
import server/backend { Staff, Tx }
import ./person { Details, Generation, GivenName, Person, ShortText, Source, Year }
import ./state { State }

pub data NewPerson { name: GivenName, hanja: ShortText = "", born: Year? = none }

pub type NewPeople = List<NewPerson> where 1 <= it.size <= 40, "Enter from 1 to 40 people."

// People from one page of a book, oldest first, each the parent of the next. `branch` begins with
// the first of them.
pub data NewLine { people: NewPeople, source: Source, branch: ShortText = "" }

// Enters a line whose earlier ancestors aren't in the register. It returns the youngest one's id.
export mutation start_line(
  staff: Staff,
  edit db: State,
  edit tx: Tx,
  generation: Generation,
  line: NewLine,
) -> Text {
  save_line(edit db, edit tx, line, none, generation)
}

fn save_line(edit db: State, edit tx: Tx, line: NewLine, under: Text?, generation: Int) -> Text {
  var parent_id = under
  for i, entered in line.people {
    details = Details {
      name: entered.name,
      hanja: entered.hanja,
      born: entered.born,
      branch: if i == 0 { line.branch } else { "" },
      source: line.source,
    }

    id = tx.new_id()
    db.save_person(id, Person { details, generation: counted(generation + i), parent_id })
    parent_id = id
  }

  parent_id else panic("a line has at least one person")
}

fn counted(generation: Int) -> Generation {
  Generation.of(generation) else fail calls.invalid(
    "That would put someone in generation {generation}, but generations run from 1 to 150."
  )
}
