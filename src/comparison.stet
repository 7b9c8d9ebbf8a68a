// Lays the lines that fit an inquiry side by side, and says which name to ask for.
import ../share/kin { Wanted, most_forebears }
import ./differences { Outcome, is_given, turn }
import ./inquiry { Forebears, Inquiry }
import ./lineage { Entry, Register, most_generations }
import ./paging { Page }
import ./person { Details }

pub data Forebear { id: Text, generation: Int, details: Details }

pub fn Forebear.new(entry: Entry) -> Forebear {
  Forebear { id: entry.id, generation: entry.person.generation, details: entry.person.details }
}

// `forebears` begins with the applicant's parent. It's shorter than the others if the line is.
pub data Line { number: Int, parent_id: Text, branch: Text, forebears: List<Forebear> }

// `silent_lines` have nothing entered there, so any answer would rule them out.
pub data Suggestion { wanted: Wanted, outcomes: List<Outcome>, silent_lines: Int }

pub data Comparison {
  line_count: Size,
  page: Size,
  page_count: Size,
  lines: List<Line>,          // those on this page
  depth: Int,                 // how many generations are worth showing
  differences: List<Wanted>,  // the best to ask for first
  forgotten: List<Wanted>,    // those of them that the family doesn't know
  suggestion: Suggestion?,    // the first of the rest
  namesakes: List<Int>,       // how many people in the register fit each of the answers by itself
}

// Two of the lines that fit have people this far back whose names differ.
spec fn lines_differ(register: Register, forebears: Forebears, back: Int, in_hanja: Bool) -> Bool {
  any a in register.remembered_lines(forebears) {
    any b in register.remembered_lines(forebears) {
      register.forebear(a, back) is some(one)
        and register.forebear(b, back) is some(other)
        and differences.are_apart(one.written, other.written, in_hanja)
    }
  }
}

// Hanja only count where the name itself wouldn't help.
spec fn tells_apart(register: Register, forebears: Forebears, wanted: Wanted) -> Bool {
  name_helps = not is_given(forebears, wanted.back)
    and lines_differ(register, forebears, wanted.back, in_hanja: false)
  if not wanted.in_hanja { return name_helps }
  not name_helps and lines_differ(register, forebears, wanted.back, in_hanja: true)
}

// `line` has the register's people, and stops short of `depth` only where the register does.
spec fn shows_line(line: Line, register: Register, depth: Int) -> Bool {
  line.forebears.size <= depth and every back in 1..=depth {
    match (line.forebears.get(back - 1), register.forebear(line.parent_id, back)) {
      (some(shown), some(entry)) => shown.id == entry.id
        and shown.generation == entry.person.generation
        and shown.details == entry.person.details
      (none, none) => true
      else => false
    }
  }
}

pub fn compare(register: Register, inquiry: Inquiry, wanted_page: Int) -> Comparison {
  spec given = inquiry.answers.forebears
  spec fitting = register.remembered_lines(given)
  spec shown = result.lines.map(line => line.parent_id)

  // The pages share out the lines that fit, and have no others.
  claim result.line_count == fitting.size
  claim paging.is_page_of(shown, fitting, wanted_page, result.page, result.page_count)

  // Each is shown as the register has it, far enough back to take in the answers and the
  // suggestion.
  claim every line in result.lines { shows_line(line, register, result.depth) }
  claim result.depth >= given.size
  claim if result.suggestion is some(suggestion) { result.depth >= suggestion.wanted.back }

  claim every wanted: Wanted {
    result.differences.has(wanted) == tells_apart(register, given, wanted)
  }

  // The family is asked for a name that tells the lines apart, and no such name comes before it.
  claim if result.suggestion is some(Suggestion { wanted, .. }) {
    tells_apart(register, given, wanted) and not inquiry.has_forgotten(wanted)
  }

  claim every wanted: Wanted {
    if tells_apart(register, given, wanted) and not inquiry.has_forgotten(wanted) {
      result.suggestion is some(suggestion)
        and turn(given, suggestion.wanted) <= turn(given, wanted)
    }
  }

  forebears = inquiry.answers.forebears
  clues = register.clues(forebears)
  ids = register.lines_for(forebears)
  lines = ids.map(id => register.line(id, most: most_forebears))

  found = differences.worth_asking(lines, forebears)
  proof lines_stand_for_register(register, forebears, lines)
  suggestion = suggest(lines, found, inquiry, register.surnames)

  // One generation more than is at issue shows whether the lines meet there.
  at_issue = max(forebears.size, (suggestion?.wanted.back else found.first()?.back) else 0)
  longest = lines.map(line => line.size).max() else 0
  depth = max(forebears.size, min(at_issue + 1, longest))

  page = Page(ids.size, wanted_page)
  Comparison {
    line_count: ids.size,
    page: page.number,
    page_count: page.page_count,
    lines: lines_on_page(register, ids, page, depth),
    depth,
    differences: found,
    forgotten: found.filter(wanted => inquiry.has_forgotten(wanted)),
    suggestion,
    namesakes: clues.map(clue => register.entries.count((_, entry) => clue.fits(entry))),
  }
}

fn suggest(
  lines: [List<Entry>],
  found: [Wanted],
  inquiry: Inquiry,
  surnames: [Text],
) -> Suggestion? {
  claim result?.wanted == found.first_where(wanted => not inquiry.has_forgotten(wanted))

  wanted = try found.first_where(wanted => not inquiry.has_forgotten(wanted))
  Suggestion {
    wanted,
    outcomes: differences.outcomes(lines, wanted, surnames),
    silent_lines: differences.count_silent(lines, wanted),
  }
}

fn lines_on_page(register: Register, ids: [Text], page: Page, depth: Int) -> List<Line> {
  require 0 <= depth <= most_generations and page.start <= page.end <= ids.size

  claim result.map(line => line.parent_id) == ids[page.start..page.end]
  claim every line in result { shows_line(line, register, depth) }

  page.positions().map(at => shown_line(register, ids[at], at + 1, depth))
}

fn shown_line(register: Register, parent_id: Text, number: Int, depth: Int) -> Line {
  require 0 <= depth <= most_generations

  claim result.parent_id == parent_id and shows_line(result, register, depth)

  line = register.line(parent_id)
  forebears = line[..min(depth, line.size)].map(entry => Forebear(entry))
  Line { number, parent_id, branch: lineage.branch_of(line), forebears }
}

proof fn lines_stand_for_register(register: Register, forebears: Forebears, lines: [List<Entry>]) {
  spec ids = register.remembered_lines(forebears)

  require lines.size == ids.size
  require every i in 0..ids.size {
    every back in 1..=most_forebears { lines[i].get(back - 1) == register.forebear(ids[i], back) }
  }

  claim every wanted: Wanted {
    differences.helps(lines, forebears, wanted) == tells_apart(register, forebears, wanted)
  }
}
