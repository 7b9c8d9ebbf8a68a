// Putting right what was entered in the register.
import calls { Edit, Seen }
import server/backend { Staff }
import ./access { Registrar }
import ./cards { SpellingBasis }
import ./entries
import ./names { Written }
import ./person { Details, Generation, Person, ShortText }
import ./readers
import ./register { Position }
import ./state { State }

export mutation set_surnames(_: Staff, edit db: State, typed: Edit<ShortText>) -> ShortText {
  db.surnames = typed.over(db.surnames)
  db.surnames
}

export mutation correct(staff: Staff, edit db: State, id: Text, typed: Edit<Details>) -> Details {
  registrar = access.registrar(staff)
  saved = registrar.person(db, id)
  details = typed.over(saved.details)
  if saved.parent_id is some(parent_id) and Written.of(details) != Written.of(saved.details) {
    entries.check_is_new_child(db, registrar, parent_id, details, own_id: id)
  }

  db.save_person(id, Person { ..saved, details })
  details
}

// Gives those in a near line or a lookalike the names that a family knows them by, where those
// agree but don't match.
export mutation add_spellings(staff: Staff, edit db: State, seen: Seen<SpellingBasis>) {
  // Like any correction, this leaves no mark on the inquiry or in its history.
  claim identical(db, State { ..old db, register: db.register })

  // Nobody is added, removed, moved or renamed.
  claim if succeeds {
    every id: Text {
      apart_from_other_names(db, id) == apart_from_other_names(old db, id)
    }
  }

  registrar = access.registrar(staff)
  case = registrar.case(db, seen.value.inquiry_id)
  line = cards.find(registrar.register(db), case.inquiry, seen.value.parent_id)
  spellings = line?.spellings else []
  seen.check_unchanged(
    SpellingBasis { ..seen.value, answers: case.inquiry.answers, spellings },
    message: "These answers or that line have changed since you saw them. Look again before you add the spellings.",
  )
  if spellings.is_empty() { fail calls.invalid("That line has no spellings to add.") }

  for spelling in spellings {
    invariant every id: Text {
      apart_from_other_names(db, id) == apart_from_other_names(old db, id)
    }

    add_other_name(edit db, registrar, spelling.entry.id, spelling.name)
  }
}

spec fn apart_from_other_names(db: State, id: Text) -> Person? {
  opaque

  saved = try readers.opened(db.register.row(id))
  Person { ..saved, details: Details { ..saved.details, other_names: "" } }
}

fn add_other_name(edit db: State, registrar: Registrar, id: Str, name: Str) {
  claim identical(db, State { ..old db, register: db.register })
  claim if succeeds {
    every other: Text {
      apart_from_other_names(db, other) == apart_from_other_names(old db, other)
    }
  }

  saved = registrar.person(db, id)
  details = saved.details
  all_names = if details.other_names.is_blank() { name } else { "{details.other_names}, {name}" }
  other_names = ShortText.of(Text(all_names)) else fail calls.invalid(
    "There's no room for “{name}” among the other names of {details.name}. Shorten those first."
  )
  db.save_person(id, Person { ..saved, details: Details { ..details, other_names } })
}

// Puts someone under a different parent. Their descendants go with them.
export mutation attach(staff: Staff, edit db: State, seen: Seen<Position>, parent_id: Text) {
  (registrar, id) = (access.registrar(staff), seen.value.id)
  saved = person_as_seen(db, registrar, seen)
  if saved.parent_id == parent_id { return }
  parent = registrar.person(db, parent_id)
  if with_descendants(db, id).has(parent_id) {
    fail calls.invalid("Nobody can be put under themselves, or under their own descendant.")
  }

  entries.check_is_new_child(db, registrar, parent_id, saved.details)
  db.save_person(id, Person { ..saved, parent_id })
  renumber(edit db, registrar, id, shift: parent.generation + 1 - saved.generation)
}

// Makes someone the first of a line of their own, in this generation.
export mutation detach(staff: Staff, edit db: State, seen: Seen<Position>, generation: Generation) {
  (registrar, id) = (access.registrar(staff), seen.value.id)
  saved = person_as_seen(db, registrar, seen)
  db.save_person(id, Person { ..saved, parent_id: none })
  renumber(edit db, registrar, id, shift: generation - saved.generation)
}

export mutation remove(staff: Staff, edit db: State, seen: Seen<Position>) {
  (registrar, id) = (access.registrar(staff), seen.value.id)
  saved = person_as_seen(db, registrar, seen)
  if not db.children_of(id).is_empty() {
    fail calls.invalid(
      "{saved.details.name} has children in the register. Move or remove them first."
    )
  }

  db.register.remove(id)
}

fn person_as_seen(db: State, registrar: Registrar, seen: Seen<Position>) -> Person {
  saved = registrar.person(db, seen.value.id)
  seen.check_unchanged(Position(db, seen.value.id, saved))
  saved
}

fn with_descendants(db: State, id: Str) -> List<Text> {
  var found: List<Text> = [id], done = 0
  while done < found.size {
    found.append(db.children_of(found[done]))
    done += 1
  }

  found
}

fn renumber(edit db: State, registrar: Registrar, id: Str, shift: Int) {
  if shift == 0 { return }
  for moved_id in with_descendants(db, id) {
    moved = registrar.person(db, moved_id)
    db.save_person(moved_id, Person {
      ..moved,
      generation: entries.counted(moved.generation + shift),
    })
  }
}
