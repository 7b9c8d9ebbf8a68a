// An inquiry as it's saved. Its applicant may read all of this, so whatever is only for registrars
// goes in another table.
import ../share/kin { Wanted, most_forebears }
import ./person { GivenName, LongText, ShortText }
import ./state { UserName }

// The parent comes first, and none is a blank.
pub type Forebears = List<GivenName?>
  where it.size <= most_forebears, "Go back at most 12 generations."

pub data Answers {
  applicant: UserName,
  forebears: Forebears,
  hometown: ShortText = "",
  story: LongText = "",
}

pub type Stage = open | withdrawn

// `revision` goes up with each change, so that nobody acts on an inquiry that they haven't seen.
pub data Inquiry {
  answers: Answers,
  stage: Stage = :open,
  sent_at: Moment,
  changed_at: Moment,
  revision: Int = 1,
} where answers.forebears.last() is some(some(_))

pub fn Inquiry.revised(self, now: Moment) -> Inquiry {
  Inquiry { ..self, changed_at: now, revision: @revision + 1 }
}

// A line in an inquiry's history.
pub data Event { at: Moment, author_id: Text, summary: Text, detail: Text = "" }

// Lists the names from the parent back, as in "영수, (blank), 상호".
pub fn recite(forebears: [GivenName?]) -> Text {
  forebears.map(name => Text(name else "(blank)")).join(", ")
}
