// Finding the lines of descent that fit what a family remembers. Generations are counted `back`
// from the applicant, so 1 is their parent, and a line is known by the id of that parent.
import ./names
import ./person { GivenName, Person }

// No line is longer than this, since each parent is one `Generation` above their child.
pub const most_generations = 150

// A person, with the keys of their names worked out once, for the register's surnames.
pub type Entry {
  pub readonly id: Text,
  pub readonly person: Person,
  pub readonly spellings: List<Text>,
  pub readonly written: names.Written,
}
  claim @written == names.Written.of(@person.details)

pub fn Entry.new(id: Str, take saved: Person, surnames: [Text]) -> Entry {
  claim result.id == id and result.person == old saved
  claim result.spellings == names.spellings(result.person.details, surnames)

  (spellings, written) = (names.spellings(saved.details, surnames), names.Written.of(saved.details))
  Entry { id, person: saved, spellings, written }
}

pub spec fn Entry.has_key(self, key: Text) -> Bool { @spellings.has(key) or @written.latin == key }

// What the register's search and the near lines compare a name's sound with.
pub fn Entry.sound(self) -> Text { names.sound(@written.latin) }

// One of a name's `names.readings`, and its romanization.
data Reading { key: Text, latin: Text }

fn Reading.fits(self, entry: Entry) -> Bool {
  entry.spellings.has(@key) or entry.written.is_only(@latin)
}

// One of an answer's `names.parts`: the name as it's spoken, or its hanja.
pub type Part { readings: List<Reading> }

pub fn Part.new(written: Str, surnames: [Text]) -> Part {
  claim every entry: Entry { result.matches(entry) == goes_by(entry, written, surnames) }

  keys = names.readings(written, surnames)
  Part { readings: keys.map(key => Reading { key, latin: names.in_latin(key) }) }
}

// Everything that asks whether an answer matches someone comes down to this.
pub fn Part.matches(self, entry: Entry) -> Bool { @readings.any(reading => reading.fits(entry)) }

// What a family remembers of one generation.
pub type Clue = blank | name(List<Part>)

pub spec fn Clue.admits(self, entry: Entry) -> Bool {
  opaque

  :name(parts) = self else return true
  every part in parts {
    any reading in part.readings { reading.fits(entry) }
  }
}

pub fn Clue.of(forebear: Text?, surnames: [Text]) -> Clue {
  claim (result is :blank) == (forebear is none)

  // A clue picks out just those who go by the name that was supplied.
  claim every entry: Entry { result.admits(entry) == may_be(entry, forebear, surnames) }

  name = forebear else return :blank
  :name(names.parts(name).map(part => Part(part, surnames)))
}

pub fn Clue.fits(self, entry: Entry) -> Bool {
  claim result == @admits(entry)

  match self {
    :blank => true
    :name(parts) => parts.all(part => part.matches(entry))
  }
}

// Every way of reading this name, in Latin letters.
pub fn Clue.romanized(self) -> List<Text> {
  :name(parts) = self else return []
  parts.flat_map(part => part.readings.map(it => copy it.latin))
}

// Whoever fits a name has one of these among their own keys, so an index can look them up. It's
// none if anyone may fit.
pub fn Clue.keys(self) -> List<Text>? {
  claim every entry: Entry {
    if result is some(keys) and @admits(entry) {
      any key: Text { keys.has(key) and entry.has_key(key) }
    }
  }

  :name(parts) = self else return none
  var keys = List<Text>()
  readings = (try parts.first()).readings
  for done, reading in readings {
    invariant every earlier in readings[..done] {
      keys.has(earlier.key) and keys.has(earlier.latin)
    }

    keys.push(reading.key)
    keys.push(reading.latin)
  }

  prove every entry: Entry {
    if @admits(entry) {
      any reading in readings { reading.fits(entry) }
    }
  }

  prove every entry: Entry {
    every reading in readings {
      if reading.fits(entry) { entry.has_key(reading.key) or entry.has_key(reading.latin) }
    }
  }

  keys
}

// The whole register, by id, and the ways of writing the surname that its people share.
pub data Register { entries: Map<Text, Entry>, surnames: List<Text> = [] }

pub fn Register.clues(self, forebears: [GivenName?]) -> List<Clue> {
  claim result.size == forebears.size
  claim every i in 0..forebears.size { (result[i] is :blank) == (forebears[i] is none) }

  // Each clue picks out just those who go by the name that was supplied for its generation.
  claim every i in 0..forebears.size {
    every _, entry in @entries {
      result[i].admits(entry) == may_be(entry, forebears[i], @surnames)
    }
  }

  claim every id: Text { @is_match(id, result) == @is_remembered(id, forebears) }

  forebears.map(forebear => Clue.of(forebear, @surnames))
}

// The id of the person who is `steps` generations above `id`, if the register goes that far.
pub spec fn Register.above(self, id: Text, steps: Int) -> Text? {
  if steps <= 0 { return id }
  child_id = try @above(id, steps - 1)
  (try @entries.get(child_id)).person.parent_id
}

// The person who is `back` generations above a child of `id`.
pub spec fn Register.forebear(self, id: Text, back: Int) -> Entry? {
  @entries.get(try @above(id, back - 1))
}

pub proof fn Register.stays_ended(self, id: Text, last: Int, back: Int) {
  require 1 <= last <= back and @forebear(id, last) is none

  claim @forebear(id, back) is none

  if back > last { @stays_ended(id, last, back - 1) }
}

pub spec fn goes_by(someone: Entry, name: Str, surnames: [Text]) -> Bool {
  opaque

  any reading in names.readings(name, surnames) {
    someone.spellings.has(reading) or someone.written.is_only(names.in_latin(reading))
  }
}

// Anyone may stand in a blank. If a name is given with its hanja, they have to have both.
pub spec fn may_be(someone: Entry, forebear: Text?, surnames: [Text]) -> Bool {
  opaque

  name = forebear else return true
  every part in names.parts(name) { goes_by(someone, part, surnames) }
}

// The brief's rule: there's exactly one person for each name or blank, at that many generations
// back, and each has the name that was supplied for them.
pub spec fn Register.is_remembered(self, id: Text, forebears: [GivenName?]) -> Bool {
  every steps in 0..forebears.size {
    @forebear(id, steps + 1) is some(forebear) and may_be(forebear, forebears[steps], @surnames)
  }
}

pub spec fn Register.remembered_lines(self, forebears: [GivenName?]) -> [Text] {
  @entries.keys().filter(id => @is_remembered(id, forebears))
}

// The same rule, once the names have been made into clues.
pub spec fn Register.is_match(self, id: Text, clues: [Clue]) -> Bool {
  every steps in 0..clues.size {
    @above(id, steps) is some(forebear_id)
      and @entries.get(forebear_id) is some(forebear)
      and clues[steps].admits(forebear)
  }
}

pub fn Register.fits(self, id: Text, clues: [Clue]) -> Bool {
  claim result == @is_match(id, clues)

  var next: Text? = id
  for steps, clue in clues {
    invariant next == @above(id, steps) and @is_match(id, clues[..steps])

    forebear = @entries.get(next else return false) else return false
    if not clue.fits(forebear) { return false }
    next = forebear.person.parent_id
  }

  true
}

pub fn Register.fitting_lines(self, clues: [Clue]) -> List<Text> {
  claim result == @entries.keys().filter(id => @is_match(id, clues))

  // No line is suggested that doesn't fit, and the family's true line is never left out.
  claim every id: Text {
    result.has(id) == (@entries.has(id) and @is_match(id, clues))
  }

  // One line is never taken for several.
  claim every i in 0..result.size {
    every j in 0..i { result[i] != result[j] }
  }

  @entries.keys().filter(id => @fits(id, clues))
}

pub fn Register.lines_for(self, forebears: [GivenName?]) -> List<Text> {
  claim result == @remembered_lines(forebears)

  clues = @clues(forebears)
  proof @same_lines(@entries.keys(), clues, forebears)
  @fitting_lines(clues)
}

proof fn Register.same_lines(self, ids: [Text], clues: [Clue], forebears: [GivenName?]) {
  require every id: Text { @is_match(id, clues) == @is_remembered(id, forebears) }

  claim ids.filter(id => @is_match(id, clues)) == ids.filter(id => @is_remembered(id, forebears))

  if ids.size > 0 { @same_lines(ids[..ids.size - 1], clues, forebears) }
}

// Returns the person with this id and up to `most - 1` of their ancestors, youngest first.
pub fn Register.line(self, id: Text, most: Size = most_generations) -> List<Entry> {
  claim every back in 1..=most { result.get(back - 1) == @forebear(id, back) }
  claim result.size <= most
  claim result.size == most
    or not (@above(id, result.size) is some(next_id) and @entries.has(next_id))
  claim every steps in 0..result.size {
    @above(id, steps) is some(forebear_id) and @entries.get(forebear_id) == result[steps]
  }

  var line = List<Entry>(), next: Text? = id
  while line.size < most {
    invariant next == @above(id, line.size) and line.size <= most
    invariant every steps in 0..line.size {
      @above(id, steps) is some(forebear_id) and @entries.get(forebear_id) == line[steps]
    }

    forebear = @entries.get(next else break) else break
    line.push(forebear)
    next = forebear.person.parent_id
  }

  prove every back in line.size + 1..=most { @forebear(id, back) is none } by {
    @stays_ended(id, line.size + 1, back)
  }

  line
}

// A line belongs to the branch that began most recently in it. It's "" if none has been entered.
pub fn branch_of(line: [Entry]) -> Text {
  line.first_where(it => not it.person.details.branch.is_blank())?.person.details.branch else ""
}
