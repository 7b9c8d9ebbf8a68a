// Reading the saved rows, whoever owns them. The rules use these, and so do claims that say what's
// saved. The claim in main.stet keeps any export from calling them, so those use access.stet.
import server/private_rows { Private }
import ./inquiry { Inquiry }
import ./lineage { Clue, Entry, Register }
import ./names
import ./person { GivenName }
import ./state { People, State }

pub fn opened<T: Copy>(stored: Private<T>?) -> T? {
  row = try stored
  row.read(private_rows.read_as(row.owner))
}

pub fn whole_register(db: State) -> Register {
  state.read_register(db.register, db.surnames, private_rows.read_as(state.registrars))
}

// ## Open inquiries

pub fn is_open(stored: Private<Inquiry>?) -> Bool {
  opened(stored)?.stage is some(:open | :asked(_))
}

pub spec fn is_inquiring(db: State, user_id: Str) -> Bool {
  any id: Text {
    db.inquiries.row(id)?.owner == user_id and is_open(db.inquiries.row(id))
  }
}

pub fn has_open_inquiry(db: State, user_id: Str) -> Bool {
  claim result == is_inquiring(db, user_id)

  ids = db.inquiries.all_with_key(it => it.applicant, user_id).keys()
  ids.any(id => is_open(db.inquiries.get(id)))
}

// ## Whether a proposed line fits

// This follows the one line through the saved rows, which is far quicker than reading them all.
pub fn fits(people: People, surnames: Str, parent_id: Text, forebears: [GivenName?]) -> Bool {
  spec register = state.read_register(people, surnames, private_rows.read_as(state.registrars))
  claim result == register.is_remembered(parent_id, forebears)

  (reader, listed) = (private_rows.read_as(state.registrars), names.listed(surnames))
  var next: Text? = parent_id
  for steps, forebear in forebears {
    invariant next == register.above(parent_id, steps)
    invariant register.is_remembered(parent_id, forebears[..steps])

    id = next else return false
    row = people.get(id) else return false
    someone = row.read(reader) else return false
    if not Clue.of(forebear, listed).fits(Entry(id, someone, listed)) { return false }
    next = someone.parent_id
  }

  true
}

pub spec fn stands(db: State, id: Text) -> Bool {
  opened(db.proposals.row(id)) is some(proposal)
    and opened(db.inquiries.row(id)) is some(inquiry)
    and fits(db.register, db.surnames, proposal.parent_id, inquiry.answers.forebears)
}

pub fn proposal_fits(db: State, id: Text) -> Bool {
  claim result == stands(db, id)

  proposal = opened(db.proposals.get(id)) else return false
  inquiry = opened(db.inquiries.get(id)) else return false
  fits(db.register, db.surnames, proposal.parent_id, inquiry.answers.forebears)
}

// Gives the ids of the inquiries whose proposed lines don't fit.
pub fn unfitting_proposals(db: State) -> List<Text> {
  claim every id: Text {
    result.has(id) == (db.proposals.row(id) is not none and not stands(db, id))
  }

  db.proposals.all().keys().filter(id => not proposal_fits(db, id))
}
