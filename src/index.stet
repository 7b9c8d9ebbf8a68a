// Tells whether one line fits, or several, or a new one, without trying everyone in the register.
// The desk's list asks that of every open or unproven inquiry, and anyone who joins can add to
// those.
import ./lineage { Clue, Entry, Register }
import ./person { GivenName }

type Ids = Map<Text, List<Text>>

spec fn lists(ids: Ids, key: Text, id: Text) -> Bool {
  ids.get(key) is some(found) and found.has(id)
}

spec fn is_indexed(id: Text, entry: Entry, bearers: Ids, children: Ids) -> Bool {
  (every key: Text {
    if entry.has_key(key) { lists(bearers, key, id) }
  }) and if entry.person.parent_id is some(parent_id) { lists(children, parent_id, id) }
}

pub type Index { pub readonly register: Register, bearers: Ids, children: Ids }
  claim every id, entry in @register.entries { is_indexed(id, entry, @bearers, @children) }

pub fn Index.new(take register: Register) -> Index {
  claim identical(result.register, old register)

  var bearers = Ids(), children = Ids()
  for id, entry in register.entries {
    invariant every done, other in register.entries {
      _rest.has(done) or is_indexed(done, other, bearers, children)
    }

    add(edit bearers, entry.spellings + [entry.written.latin], id)
    if entry.person.parent_id is some(parent_id) { add(edit children, [parent_id], id) }
  }

  Index { register, bearers, children }
}

fn add(edit ids: Ids, keys: [Text], id: Text) {
  claim every key in keys { lists(ids, key, id) }
  claim every key: Text {
    every other: Text {
      if lists(old ids, key, other) { lists(ids, key, other) }
    }
  }

  for done, key in keys {
    invariant every earlier in keys[..done] { lists(ids, earlier, id) }
    invariant every earlier: Text {
      every other: Text {
        if lists(old ids, earlier, other) { lists(ids, earlier, other) }
      }
    }

    ids.get_or_insert(key, []).push(id)
  }
}

pub type Count = no_line | one_line | several_lines

pub fn Index.count_lines(self, forebears: [GivenName?]) -> Count {
  require forebears.last() is some(some(_))

  claim (result is :no_line) == every id: Text { not @register.is_remembered(id, forebears) }
  claim (result is :several_lines) == any one: Text {
    any other: Text {
      one != other
        and @register.is_remembered(one, forebears)
        and @register.is_remembered(other, forebears)
    }
  }

  clues = @register.clues(forebears)
  first = @find_line(clues, except: Set()) else return :no_line
  if @find_line(clues, except: Set.of([first])) is none { :one_line } else { :several_lines }
}

pub fn Index.has_line_besides(self, seen: Set<Text>, forebears: [GivenName?]) -> Bool {
  require forebears.last() is some(some(_))

  claim result == any id: Text { @register.is_remembered(id, forebears) and not seen.has(id) }

  @find_line(@register.clues(forebears), except: seen) is not none
}

// Starts from those who have the rarest of the names, and follows their descendants.
fn Index.find_line(self, clues: [Clue], except: Set<Text>) -> Text? {
  claim match result {
    some(line) => not except.has(line) and @register.is_match(line, clues)
    none => every line: Text { except.has(line) or not @register.is_match(line, clues) }
  }

  steps = @rarest(clues)
  keys = clues[steps].keys() else panic("at least one name was given")
  prove every line: Text {
    if @register.is_match(line, clues) {
      @register.above(line, steps) is some(id) and any key in keys { lists(@bearers, key, id) }
    }
  }

  for done, key in keys {
    invariant every earlier in keys[..done] {
      if @bearers.get(earlier) is some(tried) { @has_no_line(tried, steps, clues, except) }
    }

    ids = @bearers.get(key) else continue
    if @line_under(ids, steps, clues, except) is some(line) { return line }
  }

  none
}

fn Index.rarest(self, clues: [Clue]) -> Int {
  var best = 0, fewest = Int.max_value()
  for steps, clue in clues {
    keys = clue.keys() else continue
    count = keys.sum(key => @bearers.get(key)?.size else 0)
    if count < fewest { (best, fewest) = (steps, count) }
  }

  best
}

spec fn Index.has_no_line(self, ids: [Text], steps: Int, clues: [Clue], except: Set<Text>) -> Bool {
  every line: Text {
    if @register.is_match(line, clues)
        and @register.above(line, steps) is some(id)
        and ids.has(id) {
      except.has(line)
    }
  }
}

// Looks among the lines that have one of `ids` this many `steps` above their youngest.
fn Index.line_under(self, ids: [Text], steps: Int, clues: [Clue], except: Set<Text>) -> Text? {
  require 0 <= steps < clues.size

  decreases steps
  claim match result {
    some(line) => not except.has(line) and @register.is_match(line, clues)
    none => @has_no_line(ids, steps, clues, except)
  }

  prove every line: Text {
    if steps > 0 and @register.is_match(line, clues) and @register.above(line, steps) is some(id) {
      @register.above(line, steps - 1) is some(child_id) and lists(@children, id, child_id)
    }
  }

  for done, id in ids {
    invariant @has_no_line(ids[..done], steps, clues, except)

    entry = @register.entries.get(id) else panic("the index has only the register's people")
    if not clues[steps].fits(entry) { continue }
    if steps == 0 {
      if not except.has(id) and @register.fits(id, clues) { return id }
    } else if @children.get(id) is some(child_ids) {
      // allow(deep-input): there's a call for each clue, and an inquiry has at most 12.
      if @line_under(child_ids, steps - 1, clues, except) is some(line) { return line }
    }
  }

  none
}
