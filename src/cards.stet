// Lays each misfit, whether a near line or a lookalike, on a card beside the family's answers.
// Cards have types of their own, so that nothing can take one for a line that fits.
import ../share/kin { Back, Denial, Topic, Wanted }
import ./agreement { Echo, Likeness }
import ./comparison { Forebear }
import ./inquiry { Answers, Forebears, Inquiry }
import ./lineage { Entry, Register }
import ./misfits { Explanation, Misfit }
import ./names { Scripts }
import ./paging { Page }

pub type Mark =
  | matches
  | blank
  | sounds_alike
  | lacks_hanja(sounds_alike: Bool)
  | lacks_hangul
  | differs
  | not_entered
  | left_out
  | one_too_many
  | older  // than any of the answers

// `back` says which of the answers is in this row, if one is.
pub data Row { back: Back?, forebear: Forebear?, mark: Mark }

// A name that would match, if it were among this person's other names.
pub data Spelling { name: Text, entry: Forebear, parent_id: Text? }

// What adding a line's spellings rests on. It's refused if any of this has changed.
pub data SpellingBasis {
  inquiry_id: Text,
  answers: Answers,
  parent_id: Text,
  spellings: List<Spelling>,
}

pub data Card {
  number: Int,
  parent_id: Text,
  branch: Text,
  why: Explanation,
  agreeing_names: Int,
  rows: List<Row>,  // the youngest first
  spellings: List<Spelling>,
  reply: Denial?,    // what the family has said to the question that this line raises
  question: Topic?,  // that question, if it's worth asking now
}

pub data CardPage { line_count: Size, page: Size, page_count: Size, lines: List<Card> }

fn is_unsettled(inquiry: Inquiry) -> Bool { inquiry.stage is not (:placed(_) | :withdrawn) }

spec fn is_page_of(shown: CardPage, all: [Misfit], wanted_page: Int) -> Bool {
  lines = shown.lines.map(line => Misfit { parent_id: line.parent_id, why: line.why })
  shown.line_count == all.size
    and paging.is_page_of(lines, all, wanted_page, shown.page, shown.page_count)
}

// Gives none if a line fits, or if the inquiry is placed or withdrawn.
pub fn near_page(register: Register, inquiry: Inquiry, wanted_page: Int) -> CardPage? {
  claim (result is not none)
    == (inquiry.stage is :open | :asked(_) | :unproven(_)
      and register.remembered_lines(inquiry.answers.forebears).is_empty())
  claim if result is some(shown) {
    is_page_of(shown, misfits.near_lines(register, inquiry.answers.forebears), wanted_page)
  }

  forebears = inquiry.answers.forebears
  if not is_unsettled(inquiry) or not register.lines_for(forebears).is_empty() { return none }
  paged(register, inquiry, misfits.near_lines(register, forebears), wanted_page)
}

// Gives none if the inquiry is placed or withdrawn.
pub fn lookalike_page(register: Register, inquiry: Inquiry, wanted_page: Int) -> CardPage? {
  claim (result is not none) == (inquiry.stage is :open | :asked(_) | :unproven(_))
  claim if result is some(shown) {
    is_page_of(shown, misfits.lookalikes(register, inquiry.answers.forebears), wanted_page)
  }

  if not is_unsettled(inquiry) { return none }
  paged(register, inquiry, misfits.lookalikes(register, inquiry.answers.forebears), wanted_page)
}

fn paged(register: Register, inquiry: Inquiry, found: [Misfit], wanted_page: Int) -> CardPage {
  claim is_page_of(result, found, wanted_page)

  page = Page(found.size, wanted_page)
  lines = page.positions().map(at => card_for(register, inquiry, found[at], at + 1))
  CardPage { line_count: found.size, page: page.number, page_count: page.page_count, lines }
}

// Gives none unless that line is on one of the pages.
pub fn find(register: Register, inquiry: Inquiry, parent_id: Str) -> Card? {
  if not is_unsettled(inquiry) { return none }
  found = misfits.all(register, inquiry.answers.forebears)
  at = try found.find_where(it => it.parent_id == parent_id)
  card_for(register, inquiry, found[at], at + 1)
}

// Gives the family's names for those whom the register lacks below this person, oldest first. A
// blank's is empty.
pub fn not_entered(register: Register, inquiry: Inquiry, parent_id: Str) -> List<Scripts> {
  some(:not_entered(missing)) = find(register, inquiry, parent_id)?.why else return []
  inquiry.answers.forebears[..missing].reversed().map(forebear => {
    name = Scripts.of(forebear else "")
    Scripts {
      spoken: names.shortened_to_enter(name.spoken, register.surnames),
      hanja: names.shortened_to_enter(name.hanja, register.surnames),
    }
  })
}

fn card_for(register: Register, inquiry: Inquiry, found: Misfit, number: Int) -> Card {
  claim result.parent_id == found.parent_id and result.why == found.why

  (forebears, line) = (inquiry.answers.forebears, register.line(found.parent_id))
  topic = topic_for(found.why)
  reply = topic.map(it => inquiry.reply_to(it)) else none
  is_waiting = inquiry.stage is :asked(question) and question.topic == topic
  Card {
    number,
    parent_id: found.parent_id,
    branch: lineage.branch_of(line),
    why: found.why,
    agreeing_names: found.why.agreeing_names(forebears),
    rows: rows_of(line, forebears, found.why, register.surnames),
    spellings: spellings_in(line, forebears, found.why, register.surnames),
    reply,
    question: if reply is none and not is_waiting and not inquiry.stage.is_closed() {
      topic
    } else {
      none
    },
  }
}

table topic_for(why: Explanation) -> Topic? {
  :spelling or :not_entered(_) => none
  :miscounted(doubt)           => :doubt(doubt)
  :another_name(back)          => :name(Wanted { back })
}

fn spellings_in(
  line: [Entry],
  forebears: Forebears,
  why: Explanation,
  surnames: [Text],
) -> List<Spelling> {
  var spellings = List<Spelling>()
  for at, forebear in forebears {
    (some(answer), some(steps)) = (forebear, why.place_of(at)) else continue
    if why == :another_name(at + 1) { continue }
    entry = line[steps]
    for name in agreement.spellings_for(answer, entry, surnames) {
      spellings.push(Spelling { name, entry: Forebear(entry), parent_id: entry.person.parent_id })
    }
  }

  spellings
}

fn rows_of(line: [Entry], forebears: Forebears, why: Explanation, surnames: [Text]) -> List<Row> {
  var rows = List<Row>()
  for at, answer in forebears {
    back = at + 1
    if why == :miscounted(:left_out(back)) {
      rows.push(Row { back: none, forebear: Forebear(line[at]), mark: :left_out })
    }

    if why.place_of(at) is some(steps) {
      (entry, echo) = (line[steps], Echo(answer, surnames))
      mark = if why == :another_name(back) {
        :differs
      } else {
        agreeing_mark(echo.compare(entry, in_hanja: false), echo.compare(entry, in_hanja: true))
      }

      rows.push(Row { back, forebear: Forebear(entry), mark })
    } else {
      mark: Mark = if why is :not_entered(_) { :not_entered } else { :one_too_many }
      rows.push(Row { back, forebear: none, mark })
    }
  }

  // One generation more tells apart the lines that are alike as far as the answers go.
  if line.get(rows.count(row => row.forebear is not none)) is some(entry) {
    rows.push(Row { back: none, forebear: Forebear(entry), mark: :older })
  }

  rows
}

// The answer agrees, so a form that differs is one that the register lacks.
table agreeing_mark(spoken: Likeness?, hanja: Likeness?) -> Mark {
  none                | none           => :blank
  some(:differs)      | _              => :lacks_hangul
  some(:sounds_alike) | some(:differs) => :lacks_hanja(sounds_alike: true)
  _                   | some(:differs) => :lacks_hanja(sounds_alike: false)
  some(:sounds_alike) | _              => :sounds_alike
  _                   | _              => :matches
}
