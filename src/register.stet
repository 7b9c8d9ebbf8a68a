// Looking through the register.
import extra/viewers/trees
import server/backend { Staff }
import ../share/hangul
import ./access { Registrar }
import ./agreement { Echo }
import ./lineage { Clue, Entry, Register }
import ./names
import ./person { Details, Person, ShortText }
import ./state { State }

pub data Overview { size: Int, surnames: ShortText }

export query overview(_: Staff, db: State) -> Overview {
  Overview { size: db.register.size(), surnames: db.surnames }
}

// Gives the top of each line, and the children of those who are open or are above `selected`.
export query tree(
  staff: Staff,
  db: State,
  open_ids: List<Text>,
  selected: Text?,
) -> List<trees.Item> {
  registrar = access.registrar(staff)
  trees.open_items(
    open_ids,
    selected,
    parent_id => db.children_of(parent_id).map(id => tree_item(db, registrar, id)),
    id => if db.register.has(id) { registrar.person(db, id).parent_id } else { none },
  )
}

fn tree_item(db: State, registrar: Registrar, id: Str) -> trees.Item {
  saved = registrar.person(db, id)
  trees.Item {
    id,
    label: "{hangul.romanize(saved.details.name)} {saved.details.hanja}".trim(),
    detail: "{saved.generation}",
    needs_children: not db.children_of(id).is_empty(),
  }
}

// Enough about someone to tell them from a namesake.
pub data Relative {
  key id: Text,
  name: Text,
  hanja: Text,
  born: Int?,
  generation: Int,
  parent: Text?,
}

fn Relative.new(register: Register, entry: Entry) -> Relative {
  Person { details, generation, parent_id } = entry.person
  parent = register.entries.get(parent_id else "")?.person.details.name
  Relative {
    id: entry.id,
    name: details.name,
    hanja: details.hanja,
    born: details.born,
    generation,
    parent,
  }
}

pub data Found { people: List<Relative>, total: Int }

const most_found = 50

// Gives the closest first, and then the oldest.
export query search(staff: Staff, db: State, typed: ShortText) -> Found {
  register = access.registrar(staff).register(db)
  sought = Sought(typed, register.surnames)
  var found = List<(Closeness, Relative)>()
  for _, entry in register.entries {
    if sought.closeness(entry) is some(how) { found.push((how, Relative(register, entry))) }
  }

  found.sort_by(((how, relative)) => (Int(how), relative.generation))
  Found { people: found[..min(most_found, found.size)].map(it => copy it.1), total: found.size }
}

type Closeness = whole_name | part_of_name | alike

// What a registrar has typed. A search is looser than an answer, since it takes part of a name, and
// the sound of one in any script. But a name with its hanja is also compared as an answer would be.
data Sought { readings: List<Text>, sounds: List<Text>, as_answer: (Clue, Echo)? }

fn Sought.new(typed: Text, surnames: [Text]) -> Sought {
  readings = names.readings(typed, surnames)
  has_both_forms = names.parts(typed).size == 2
  Sought {
    sounds: readings.map(reading => names.sound(reading)),
    readings,
    as_answer: if has_both_forms {
      (Clue.of(typed, surnames), Echo(typed, surnames))
    } else {
      none
    },
  }
}

fn Sought.closeness(self, entry: Entry) -> Closeness? {
  if @as_answer is some((clue, echo)) {
    if clue.fits(entry) { return :whole_name }
    if echo.agrees_with(entry, entry.sound()) { return :alike }
  }

  if entry.spellings.any(name => @readings.has(name)) { return :whole_name }
  if entry.spellings.any(name => @readings.any(it => name.contains(it))) { return :part_of_name }
  if @sounds.has(entry.sound()) { :alike } else { none }
}

// Where someone stands in the register, as a registrar saw it when they chose to move or remove
// them.
pub data Position { id: Text, name: Text, generation: Int, parent_id: Text?, child_ids: List<Text> }

pub fn Position.new(db: State, id: Str, saved: Person) -> Position {
  Person { details, generation, parent_id } = saved
  Position { id, name: details.name, generation, parent_id, child_ids: db.children_of(id) }
}

pub data PlacedFamily { key inquiry_id: Text, applicant: Text }

// `ancestors` begins with the oldest.
pub data Profile {
  position: Position,
  details: Details,
  branch: Text,
  ancestors: List<Relative>,
  children: List<Relative>,
  placed: List<PlacedFamily>,  // the applicants who have been confirmed as this person's children
}

export query profile(staff: Staff, db: State, id: Text) -> Profile {
  registrar = access.registrar(staff)
  (saved, register) = (registrar.person(db, id), registrar.register(db))
  line = register.line(id)
  children = db.children_of(id).filter_map(child_id => register.entries.get(child_id))
  Profile {
    position: Position(db, id, saved),
    details: saved.details,
    branch: lineage.branch_of(line),
    ancestors: line[1..].reversed().map(entry => Relative(register, entry)),
    children: children.map(entry => Relative(register, entry)),
    placed: registrar.cases(db)
      .filter(case => case.inquiry.stage is :placed(told) and told.parent_id == id)
      .map(case => PlacedFamily { inquiry_id: case.id, applicant: case.inquiry.answers.applicant }),
  }
}
