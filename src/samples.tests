// Plain values for any test: answers, lines, registers and saved states. None of these needs a
// server.
import ./entries { NewLine, NewPerson }
import ./inquiry { Answers, Inquiry }
import ./lineage { Entry, Register }
import ./person { Details, Generation, GivenName, Person, Year }
import ./state { State }

// ## What a family remembers

// Reads names such as "영수 _ 상호", from the parent back. "_" is a blank, and "+" is a space.
pub fn forebears_in(remembered: Str) -> List<GivenName?> {
  var forebears = List<GivenName?>()
  for name in remembered.words() {
    forebears.push(if name == "_" { none } else { name.replace("+", " ") })
  }

  forebears
}

pub fn remembering(remembered: Str) -> Answers {
  Answers { applicant: "Grace Han", forebears: forebears_in(remembered) }
}

pub fn asking(remembered: Str) -> Inquiry {
  Inquiry { answers: remembering(remembered), sent_at: Moment.epoch(), changed_at: Moment.epoch() }
}

// ## Lines and registers

// Reads names such as "상호/相鎬/1868 동수", oldest first. Each may have hanja, and then a year.
pub fn line_of(written: Str, branch: Str = "") -> NewLine {
  var people = List<NewPerson>()
  for word in written.words() {
    parts = word.split('/').list()
    born = Year.of(parts.get(2)?.to_int() else 0)
    people.push(NewPerson { name: parts[0], hanja: parts.get(1) else "", born })
  }

  NewLine { people, source: "1987 edition, vol. 3, p. 112", branch }
}

// Builds a register from rows such as ("c", "영수/永洙", "b"), which are an id, a name with any
// hanja, and the parent's id or "".
pub fn register_of(rows: [(Str, Str, Str)]) -> Register {
  var entries = Map<Text, Entry>()
  for (id, written, parent) in rows {
    (name, hanja) = written.cut('/')
    details = Details { name, hanja: hanja else "", source: "Vol. 1" }
    parent_id: Text? = if parent.is_empty() { none } else { parent }
    generation = (entries.get(parent)?.person.generation else 0) + 1
    entries[id] = Entry(id, Person { details, generation, parent_id }, [])
  }

  Register { entries }
}

pub fn begin_branch(edit register: Register, id: Str, branch: Str) {
  var founder = copy register.entries[id].person
  founder.details.branch = branch
  register.entries[id] = Entry(id, founder, register.surnames)
}

pub type Given = dong_su | dong_il | yeong_su

// Each row is a name and a number that picks a parent from the rows before it.
pub fn drawn_register(rows: [(Given, u8)]) -> Register {
  ids = List.filled_by(rows.size, i => "{i}")
  var picked = List<(Str, Str, Str)>()
  for i, (given, pick) in rows {
    parent = Int(pick) % (i + 1)
    picked.push((ids[i], given.name, if parent == i { "" } else { ids[parent] }))
  }

  register_of(picked)
}

// ## One name in each of its scripts

pub table Name  | hangul: Str | latin: Str | hanja: Str {
  dong_su       | "동수"      | "Dong-su"  | "東洙"
  other_dong_su | "동수"      | "Dong-su"  | "東秀"
  dong_il       | "동일"      | "Dong-il"  | "東一"
  han_su        | "한수"      | "Han-su"   | "漢洙"
  su            | "수"        | "Su"       | "洙"
}

// The ways of entering a name. After a slash comes what's put in the field for hanja.
pub table Form | has_spoken: Bool | has_hanja: Bool {
  hangul       | true             | false
  latin        | true             | false
  hanja        | false            | true
  hanja_twice  | false            | true
  both         | true             | true
  latin_both   | true             | true
  bracketed    | true             | true
}

pub data Entered { name: Name, form: Form }

pub fn Entered.written(self) -> Text {
  match @form {
    :hangul => @name.hangul
    :latin => @name.latin
    :hanja => @name.hanja
    :hanja_twice => "{@name.hanja}/{@name.hanja}"
    :both => "{@name.hangul}/{@name.hanja}"
    :latin_both => "{@name.latin}/{@name.hanja}"
    :bracketed => "{@name.hangul}({@name.hanja})"
  }
}

// ## Saved states

pub fn someone(name: Str, generation: Generation, parent_id: Text?) -> Person {
  Person { details: Details { name, source: "Vol. 1" }, generation, parent_id }
}

// Sang-ho has two sons.
pub fn with_register() -> State {
  var db = State {}
  db.save_person("sang-ho", someone("상호", 20, none))
  db.save_person("dong-su", someone("동수", 21, "sang-ho"))
  db.save_person("dong-il", someone("동일", 21, "sang-ho"))
  db
}

// Ann remembers that her grandfather was Sang-ho, which fits both of his sons.
pub fn with_inquiry() -> State {
  var db = with_register()
  db.save_inquiry("q", "ann", asking("_ 상호"))
  db
}
