// An inquiry as it's saved. Its applicant may read all of this, so whatever is only for registrars
// goes in another table.
import ../share/kin { Back, Denial, Doubt, Topic, Wanted, most_forebears }
import ../share/stage { Stage }
import ./person { GivenName, LongText, ShortText }
import ./state { UserName }

// The parent comes first, and none is a blank.
pub type Forebears = List<GivenName?>
  where it.size <= most_forebears, "Go back at most 12 generations."

pub data Answers {
  applicant: UserName,
  forebears: Forebears,
  hometown: ShortText = "",
  story: LongText = "",
}

pub data Denied { doubt: Doubt, reply: Denial }

// All that a family had said just before a change, which undoing it brings back.
pub data Earlier { answers: Answers, forgotten: List<Wanted>, denied: List<Denied> }
  where answers.forebears.last() is some(some(_))

// `revision` goes up with each change, so that nobody acts on an inquiry that they haven't seen.
pub data Inquiry {
  answers: Answers,
  stage: Stage = :open,
  forgotten: List<Wanted> = [],  // what the family was asked for, and didn't know
  denied: List<Denied> = [],     // the doubts about these names that they've replied to
  sent_at: Moment,
  changed_at: Moment,
  revision: Int = 1,
  before_change: Earlier? = none,  // only while the latest step is a change to the answers
}
  where answers.forebears.last() is some(some(_))
    and (before_change is none or not stage.is_closed())

// History is kept for good, so it mustn't grow for ever at one applicant's word. Being asked for
// every name and its hanja takes about 50.
pub const most_revisions = 200

// Every step goes through this, so each one ends the chance to undo the one before.
pub fn Inquiry.revised(self, now: Moment) -> Inquiry {
  Inquiry { ..self, changed_at: now, revision: @revision + 1, before_change: none }
}

// A question stands until the names change. Any change opens a closed inquiry again.
pub fn Inquiry.with_answers(self, answers: Answers, now: Moment) -> Inquiry {
  require answers.forebears.last() is some(some(_))

  (was, names) = (@answers.forebears, answers.forebears)
  stage = if @stage is :asked(_) and names == was { @stage } else { :open }
  forgotten = @forgotten.filter(it => name_at(names, it.back) == name_at(was, it.back))
  earlier = Earlier { answers: @answers, forgotten: @forgotten, denied: @denied }
  Inquiry {
    ..@revised(now),
    answers,
    stage,
    forgotten,
    denied: if names == was { @denied } else { [] },
    before_change: if answers == @answers { none } else { earlier },
  }
}

// Gives none unless the latest step is a change. The stage stays as that change left it.
pub fn Inquiry.undone(self, now: Moment) -> Inquiry? {
  Earlier { answers, forgotten, denied } = try @before_change
  Inquiry { ..@revised(now), answers, forgotten, denied }
}

// The family says that they did miscount. `name` is for a generation that they left out.
pub fn Inquiry.recounted(self, doubt: Doubt, name: GivenName?, now: Moment) -> Inquiry {
  require doubt.applies_to(@answers.forebears)

  spec before = @answers.forebears
  spec after = result.answers.forebears

  claim result.stage is :open and result.revision == @revision + 1
  claim result.answers == Answers { ..@answers, forebears: after }
  claim result.before_change
    == Earlier { answers: @answers, forgotten: @forgotten, denied: @denied }

  // The older answers move by one generation, and so does what the family didn't know.
  claim if doubt is :left_out(back) {
    after.size == before.size + 1 and after[back - 1] == name and every at in 0..before.size {
      after[if at + 1 < back { at } else { at + 1 }] == before[at]
    }
  }

  claim if doubt is :one_too_many(back) {
    after.size == before.size - 1 and every at in 0..after.size {
      after[at] == before[if at + 1 < back { at } else { at + 1 }]
    }
  }

  claim every wanted: Wanted {
    result.forgotten.has(wanted) == match doubt {
      :left_out(back) if wanted.back == back => name is none and not wanted.in_hanja
      :left_out(back) if wanted.back > back =>
        @forgotten.has(Wanted { ..wanted, back: wanted.back - 1 })
      :one_too_many(back) if wanted.back >= back =>
        wanted.back < most_forebears and @forgotten.has(Wanted { ..wanted, back: wanted.back + 1 })
      else => @forgotten.has(wanted)
    }
  }

  was = @answers.forebears
  forebears = match doubt {
    :left_out(back) => was[..back - 1] + [name] + was[back - 1..]
    :one_too_many(back) => was[..back - 1] + was[back..]
  }

  var forgotten = @forgotten.filter_map(it => Wanted { ..it, back: try moved(it.back, doubt) })
  if doubt is :left_out(back) and name is none { forgotten.push(Wanted { back }) }
  Inquiry { ..@with_answers(Answers { ..@answers, forebears }, now), forgotten }
}

// Where a generation is after a recount. It's none if it's been taken out, or is now too far back.
fn moved(back: Back, doubt: Doubt) -> Back? {
  match doubt {
    :left_out(at) if back >= at => Back.of(back + 1)
    :one_too_many(at) if back == at => none
    :one_too_many(at) if back > at => back - 1
    else => back
  }
}

// The family doesn't know a name that they were asked for.
pub fn Inquiry.forgetting(self, wanted: Wanted, now: Moment) -> Inquiry {
  forgotten = @forgotten.filter(it => it != wanted) + [wanted]
  Inquiry { ..@revised(now), stage: :open, forgotten }
}

// The family says that they didn't miscount, or that they don't know.
pub fn Inquiry.denying(self, doubt: Doubt, reply: Denial, now: Moment) -> Inquiry {
  denied = @denied.filter(it => it.doubt != doubt) + [Denied { doubt, reply }]
  Inquiry { ..@revised(now), stage: :open, denied }
}

pub fn Inquiry.reply_to(self, topic: Topic) -> Denial? {
  match topic {
    :name(wanted) => if @has_forgotten(wanted) { :unknown } else { none }
    :doubt(doubt) => @denied.first_where(it => it.doubt == doubt)?.reply
  }
}

// A family that doesn't know a name doesn't know its hanja either.
pub fn Inquiry.has_forgotten(self, wanted: Wanted) -> Bool {
  claim result == (@forgotten.has(wanted) or @forgotten.has(Wanted { back: wanted.back }))

  @forgotten.any(it => it.back == wanted.back and (wanted.in_hanja or not it.in_hanja))
}

pub fn name_at(forebears: [GivenName?], back: Int) -> GivenName? {
  forebears.get(back - 1) else none
}

// A placement that hasn't been confirmed, which only registrars may know of. `rivals` are the other
// lines that fitted when it was proposed, and `reason` says why this one was chosen over them.
pub data Proposal { parent_id: Text, reason: LongText = "", rivals: Set<Text> = Set() }

pub fn Proposal.has_weighed(self, lines: [Text]) -> Bool {
  lines.all(id => id == @parent_id or @rivals.has(id))
}

// The lines that fitted when a registrar last closed an inquiry as unproven, or left it closed.
pub data SeenLines { ids: Set<Text> }

// A line in an inquiry's history.
pub data Event { at: Moment, author_id: Text, summary: Text, detail: Text = "" }

// Lists the names from the parent back, as in "영수, (blank), 상호".
pub fn recite(forebears: [GivenName?]) -> Text {
  forebears.map(name => Text(name else "(blank)")).join(", ")
}
