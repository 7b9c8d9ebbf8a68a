// Lays the lines that fit an inquiry side by side, and says which name to ask for.
import ../share/kin { Wanted, most_forebears }
import ./differences { Outcome }
import ./inquiry { Inquiry }
import ./lineage { Clue, Entry, Register }
import ./person { Details }

pub data Forebear { id: Text, generation: Int, details: Details }

// `forebears` begins with the applicant's parent. It's shorter than the others if the line is.
pub data Line { number: Int, parent_id: Text, branch: Text, forebears: List<Forebear> }

// `silent_lines` have nothing entered there, so any answer would rule them out.
pub data Suggestion { wanted: Wanted, outcomes: List<Outcome>, silent_lines: Int }

pub data Comparison {
  line_count: Size,
  page: Size,
  page_count: Size,
  lines: List<Line>,          // those on this page
  depth: Int,                 // how many generations are worth showing
  differences: List<Wanted>,  // the best to ask for first
  forgotten: List<Wanted>,    // those of them that the family doesn't know
  suggestion: Suggestion?,    // the first of the rest
  namesakes: List<Int>,       // how many people in the register fit each of the answers by itself
}

const lines_per_page = 4

pub fn compare(register: Register, inquiry: Inquiry, wanted_page: Int) -> Comparison {
  forebears = inquiry.answers.forebears
  clues = register.clues(forebears)
  ids = register.fitting_lines(clues)
  lines = ids.map(id => register.line(id, most: most_forebears))

  found = differences.further_names(lines, forebears) + differences.further_hanja(lines, forebears)
  suggestion = found
    .first_where(wanted => not inquiry.has_forgotten(wanted))
    .map(wanted => suggest(lines, wanted))

  // One generation more than is at issue shows whether the lines meet there.
  at_issue = max(forebears.size, (suggestion?.wanted.back else found.first()?.back) else 0)
  longest = lines.map(line => line.size).max() else 0
  depth = max(forebears.size, min(at_issue + 1, longest))

  page_count = max(1, ids.size.ceil_div(lines_per_page))
  page = wanted_page.clamp(1, page_count)
  on_page = range_of_page(page, ids.size)
  Comparison {
    line_count: ids.size,
    page,
    page_count,
    lines: on_page.map(position => shown_line(register, ids[position], position + 1, depth)),
    depth,
    differences: found,
    forgotten: found.filter(wanted => inquiry.has_forgotten(wanted)),
    suggestion,
    namesakes: clues.map(clue => register.entries.count((_, entry) => clue.fits(entry))),
  }
}

fn suggest(lines: [List<Entry>], wanted: Wanted) -> Suggestion {
  Suggestion {
    wanted,
    outcomes: differences.outcomes(lines, wanted),
    silent_lines: differences.count_silent(lines, wanted),
  }
}

fn range_of_page(page: Int, line_count: Int) -> List<Int> {
  first = (page - 1) * lines_per_page
  List.filled_by(min(lines_per_page, line_count - first), i => first + i)
}

fn shown_line(register: Register, parent_id: Text, number: Int, depth: Int) -> Line {
  line = register.line(parent_id)
  forebears = line[..min(depth, line.size)].map(entry => Forebear {
    id: entry.id,
    generation: entry.person.generation,
    details: entry.person.details,
  })

  Line { number, parent_id, branch: lineage.branch_of(line), forebears }
}
