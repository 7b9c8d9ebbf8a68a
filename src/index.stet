// Tells whether one line fits, or several, or a new one, without trying everyone in the register.
// The desk's list asks that of every open or unproven inquiry, and anyone who joins can add to
// those.
import ./lineage { Clue, Entry, Register }
import ./person { GivenName }

type Positions = Map<Text, List<Int>>

spec fn lists(positions: Positions, key: Text, at: Int) -> Bool {
  positions.get(key) is some(found) and found.has(at)
}

spec fn is_indexed(at: Int, entry: Entry, bearers: Positions, children: Positions) -> Bool {
  (every key: Text {
    if entry.has_key(key) { lists(bearers, key, at) }
  }) and if entry.person.parent_id is some(parent_id) { lists(children, parent_id, at) }
}

// People are known here by their positions in `ids`. Each line that fits an unproven inquiry has to
// be followed, and looking up an id at every generation would take most of the time.
pub type Index {
  pub readonly register: Register,
  ids: List<Text>,
  bearers: Positions,
  parents: List<Int?>,
  children: List<List<Int>>,
}
  claim @parents.size == @ids.size and @children.size == @ids.size
  claim every at in 0..@ids.size {
    if @register.entries.get(@ids[at])?.person.parent_id is some(id) and @register.entries.has(id) {
      @parents[at] is some(parent) and @ids.get(parent) == id
    }
  }
  claim every id, _ in @register.entries { @ids.has(id) }
  claim every at in 0..@ids.size {
    every key: Text {
      if @register.entries.get(@ids[at]) is some(entry) and entry.has_key(key) {
        lists(@bearers, key, at)
      }
    }
  }
  claim every at in 0..@ids.size {
    every child in 0..@ids.size {
      if @register.entries.get(@ids[child])?.person.parent_id == @ids[at] {
        @children[at].has(child)
      }
    }
  }

pub fn Index.new(take register: Register) -> Index {
  claim identical(result.register, old register)

  ids = register.entries.keys()
  var bearers = Positions(), by_parent = Positions()
  for at, id in ids {
    invariant every done in 0..at {
      register.entries.get(ids[done]) is some(other) and is_indexed(done, other, bearers, by_parent)
    }

    entry = register.entries[id]
    add(edit bearers, entry.spellings + [entry.written.latin], at)
    if entry.person.parent_id is some(parent_id) { add(edit by_parent, [parent_id], at) }
  }

  children: List<List<Int>> = ids.map(id => copy (by_parent.get(id) else []))
  parents = ids.map(id => parent_position(register, id))
  Index { register, ids, bearers, parents, children }
}

fn parent_position(register: Register, id: Text) -> Int? {
  register.entries.position(try register.entries.get(id)?.person.parent_id)
}

fn add(edit positions: Positions, keys: [Text], at: Int) {
  claim every key in keys { lists(positions, key, at) }
  claim every key: Text {
    every other: Int {
      if lists(old positions, key, other) { lists(positions, key, other) }
    }
  }

  for done, key in keys {
    invariant every earlier in keys[..done] { lists(positions, earlier, at) }
    invariant every earlier: Text {
      every other: Int {
        if lists(old positions, earlier, other) { lists(positions, earlier, other) }
      }
    }

    positions.get_or_insert(key, []).push(at)
  }
}

pub type Count = no_line | one_line | several_lines

pub fn Index.count_lines(self, forebears: [GivenName?]) -> Count {
  require forebears.last() is some(some(_))

  claim (result is :no_line) == every id: Text { not @register.is_remembered(id, forebears) }
  claim (result is :several_lines) == any one: Text {
    any other: Text {
      one != other
        and @register.is_remembered(one, forebears)
        and @register.is_remembered(other, forebears)
    }
  }

  clues = @register.clues(forebears)
  first = @find_line(clues, except: Set()) else return :no_line
  if @find_line(clues, except: Set.of([first])) is none { :one_line } else { :several_lines }
}

pub fn Index.has_line_besides(self, seen: Set<Text>, forebears: [GivenName?]) -> Bool {
  require forebears.last() is some(some(_))

  claim result == any id: Text { @register.is_remembered(id, forebears) and not seen.has(id) }

  @find_line(@register.clues(forebears), except: seen) is not none
}

// Starts from those who have the rarest of the names and the right ancestors, and follows their
// descendants.
fn Index.find_line(self, clues: [Clue], except: Set<Text>) -> Text? {
  require clues.size > 0

  claim match result {
    some(line) => not except.has(line) and @register.is_match(line, clues)
    none => every line: Text { except.has(line) or not @register.is_match(line, clues) }
  }

  (steps, sieves) = (@rarest(clues), @sieves(clues))
  var people = List<Int>()
  for at in 0..@ids.size {
    invariant every earlier in 0..at {
      if @is_in_line(earlier, steps, clues) { people.has(earlier) }
    }

    if passes(sieves[steps], at) and @passes_upward(at, steps, clues, sieves) { people.push(at) }
  }

  prove every line: Text {
    if @register.is_match(line, clues) { @is_among(@register.above(line, steps), people) }
  }

  @line_under(people, steps, clues, sieves, except)
}

fn Index.bearers_of(self, keys: [Text]) -> List<Int> {
  claim every key in keys {
    every at: Int {
      if lists(@bearers, key, at) { result.has(at) }
    }
  }

  var people = List<Int>()
  for done, key in keys {
    invariant every earlier in keys[..done] {
      every at: Int {
        if lists(@bearers, earlier, at) { people.has(at) }
      }
    }

    if @bearers.get(key) is some(found) { people.extend(found) }
  }

  people
}

// Says by position who may fit one clue. It can let too many through, and is none for a blank.
type Sieve = List<Bool>?

fn passes(sieve: Sieve, at: Int) -> Bool {
  if sieve is some(marks) { marks.get(at) == true } else { true }
}

fn Index.sieve(self, clue: Clue) -> Sieve {
  claim every at in 0..@ids.size {
    if @register.entries.get(@ids[at]) is some(entry) and clue.admits(entry) { passes(result, at) }
  }

  people = @bearers_of(try clue.keys())
  var marks = List.filled(@ids.size, false)
  for done, at in people {
    invariant marks.size == @ids.size
      and every earlier in people[..done] { marks.get(earlier) == true }

    marks[at] = true
  }

  marks
}

// The person at this position is this many `steps` above the youngest of a line that fits.
spec fn Index.is_in_line(self, at: Int, steps: Int, clues: [Clue]) -> Bool {
  0 <= at < @ids.size and any line: Text {
    @register.is_match(line, clues) and @register.above(line, steps) == @ids[at]
  }
}

spec fn Index.lose_no_line(self, sieves: [Sieve], clues: [Clue]) -> Bool {
  sieves.size == clues.size and every steps in 0..clues.size {
    every at: Int {
      if @is_in_line(at, steps, clues) { passes(sieves[steps], at) }
    }
  }
}

fn Index.sieves(self, clues: [Clue]) -> List<Sieve> {
  claim @lose_no_line(result, clues)

  clues.map(clue => @sieve(clue))
}

// Whether their ancestors pass the sieves above `steps`.
fn Index.passes_upward(self, at: Int, steps: Int, clues: [Clue], sieves: [Sieve]) -> Bool {
  require 0 <= steps < clues.size
  proved require @lose_no_line(sieves, clues)

  decreases clues.size - steps
  claim if @is_in_line(at, steps, clues) { result }

  if steps + 1 == clues.size { return true }
  prove every line: Text {
    if 0 <= at < @ids.size
        and @register.is_match(line, clues)
        and @register.above(line, steps) == @ids[at] {
      @register.above(line, steps + 1) is some(id)
        and @register.entries.has(id)
        and @register.entries.get(@ids[at])?.person.parent_id == id
    }
  }

  prove if @is_in_line(at, steps, clues) {
    @parents[at] is some(above) and @is_in_line(above, steps + 1, clues)
  }

  parent = @parents[at] else return false

  // allow(deep-input): there's a call for each clue, and an inquiry has at most 12.
  passes(sieves[steps + 1], parent) and @passes_upward(parent, steps + 1, clues, sieves)
}

fn Index.rarest(self, clues: [Clue]) -> Int {
  var best = 0, fewest = Int.max_value()
  for steps, clue in clues {
    keys = clue.keys() else continue
    count = keys.sum(key => @bearers.get(key)?.size else 0)
    if count < fewest { (best, fewest) = (steps, count) }
  }

  best
}

spec fn Index.is_among(self, id: Text?, people: [Int]) -> Bool {
  any at in 0..@ids.size { @ids[at] == id and people.has(at) }
}

spec fn Index.has_no_line(
  self,
  people: [Int],
  steps: Int,
  clues: [Clue],
  except: Set<Text>,
) -> Bool {
  every line: Text {
    if @register.is_match(line, clues) and @is_among(@register.above(line, steps), people) {
      except.has(line)
    }
  }
}

// Looks among the lines that have one of these people this many `steps` above their youngest.
fn Index.line_under(
  self,
  people: [Int],
  steps: Int,
  clues: [Clue],
  sieves: [Sieve],
  except: Set<Text>,
) -> Text? {
  require 0 <= steps < clues.size
  proved require @lose_no_line(sieves, clues)

  decreases steps
  claim match result {
    some(line) => not except.has(line) and @register.is_match(line, clues)
    none => @has_no_line(people, steps, clues, except)
  }

  prove every line: Text {
    every at in 0..@ids.size {
      if steps > 0
          and @register.is_match(line, clues)
          and @register.above(line, steps) == @ids[at] {
        @is_among(@register.above(line, steps - 1), @children[at])
      }
    }
  }

  for done, at in people {
    invariant @has_no_line(people[..done], steps, clues, except)

    id = @ids[at]
    if not passes(sieves[steps], at) { continue }
    if steps == 0 {
      if not except.has(id) and @register.fits(id, clues) { return id }
    } else {
      // allow(deep-input): there's a call for each clue, and an inquiry has at most 12.
      if @line_under(@children[at], steps - 1, clues, sieves, except) is some(line) { return line }
    }
  }

  none
}
