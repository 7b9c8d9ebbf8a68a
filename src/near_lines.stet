// Lays each near line beside the family's answers, for the desk. These have types of their own, so
// that nothing can take one for a line that fits.
import ../share/kin { Back }
import ./comparison { Forebear }
import ./inquiry { Forebears, Inquiry }
import ./lineage { Clue, Entry, Register }
import ./near { Explanation, Near }

pub type Mark =
  | matches
  | blank
  | sounds_alike
  | differs
  | not_entered
  | left_out
  | one_too_many
  | older  // than any of the answers

// `back` says which of the answers is in this row, if one is.
pub data Row { back: Back?, forebear: Forebear?, mark: Mark }

pub data NearLine {
  number: Int,
  parent_id: Text,
  branch: Text,
  why: Explanation,
  agreeing_names: Int,
  rows: List<Row>,  // the youngest first
}

pub data NearPage { line_count: Size, page: Size, page_count: Size, lines: List<NearLine> }

const lines_per_page = 4

// Gives none if a line fits, or if the inquiry is placed or withdrawn.
pub fn page_of(register: Register, inquiry: Inquiry, wanted_page: Int) -> NearPage? {
  forebears = inquiry.answers.forebears
  if inquiry.stage is :placed(_) | :withdrawn or not register.lines_for(forebears).is_empty() {
    return none
  }

  found = near.lines(register, forebears)
  page_count = max(1, found.size.ceil_div(lines_per_page))
  page = wanted_page.clamp(1, page_count)
  first = (page - 1) * lines_per_page
  lines = List.filled_by(
    min(lines_per_page, found.size - first),
    i => shown_line(register, inquiry, found[first + i], first + i + 1),
  )
  NearPage { line_count: found.size, page, page_count, lines }
}

fn shown_line(register: Register, inquiry: Inquiry, found: Near, number: Int) -> NearLine {
  (forebears, line) = (inquiry.answers.forebears, register.line(found.parent_id))
  NearLine {
    number,
    parent_id: found.parent_id,
    branch: lineage.branch_of(line),
    why: found.why,
    agreeing_names: found.why.agreeing_names(forebears),
    rows: rows_of(line, register.clues(forebears), found.why),
  }
}

fn rows_of(line: [Entry], clues: [Clue], why: Explanation) -> List<Row> {
  var rows = List<Row>()
  for at, clue in clues {
    back = at + 1
    if why == :miscounted(:left_out(back)) {
      rows.push(Row { back: none, forebear: Forebear(line[at]), mark: :left_out })
    }

    if why.place_of(at) is some(steps) {
      mark = if why == :another_name(back) { :differs } else { agreeing_mark(clue, line[steps]) }
      rows.push(Row { back, forebear: Forebear(line[steps]), mark })
    } else {
      mark: Mark = if why is :not_entered(_) { :not_entered } else { :one_too_many }
      rows.push(Row { back, forebear: none, mark })
    }
  }

  // One generation more tells apart the lines that are alike as far as the answers go.
  if line.get(rows.count(row => row.forebear is not none)) is some(entry) {
    rows.push(Row { back: none, forebear: Forebear(entry), mark: :older })
  }

  rows
}

fn agreeing_mark(clue: Clue, entry: Entry) -> Mark {
  if clue is :blank { :blank } else if clue.fits(entry) { :matches } else { :sounds_alike }
}
