// The tests behind `State.rules` and `State.invariants`, which give each its name. Each compares
// the State before a change with the State after it. They're grouped as in state.stet.
import server/members { Members }
import server/private_rows { Private }
import ./inquiry { Earlier, Inquiry, Proposal, most_revisions }
import ./misfits
import ./names { Written }
import ./placement
import ./readers { fits, has_open_inquiry, is_open, opened, proposal_fits, stands, whole_register }
import ./roles { Role }
import ./state { People, State }

// ## The register

pub fn leaves_register(before: State, after: State) -> Bool {
  // `add_to_change` and three rules rest on this, so a slip here would switch them all off.
  claim if result and after.register.has_same_origin(before.register) {
    after.surnames == before.surnames
      and every id: Text { after.register.row(id) == before.register.row(id) }
  }

  after.surnames == before.surnames and leaves_people(before.register, after.register)
}

// As this takes just the tables, a proof knows that editing another doesn't change its answer.
fn leaves_people(before: People, after: People) -> Bool {
  after.all_changes(before, (_, _, _) => false)
}

pub fn generations_are_in_order(before: State, after: State) -> Bool {
  after.register.all_changes(before.register, (id, _, _) => {
    follows_parent(after, id) and after.children_of(id).all(child => follows_parent(after, child))
  })
}

fn follows_parent(db: State, id: Str) -> Bool {
  child = opened(db.register.get(id)) else return true
  parent_id = child.parent_id else return true
  opened(db.register.get(parent_id))?.generation == child.generation - 1
}

// Siblings who already share a name may stay, so that they can still be corrected or moved.
pub fn makes_no_twins(before: State, after: State) -> Bool {
  after.register.all_changes(before.register, (id, was, now) => {
    child = opened(now) else return true
    parent_id = child.parent_id else return true
    written = Written.of(child.details)
    if opened(was) is some(earlier) and earlier.parent_id == parent_id {
      if Written.of(earlier.details) == written { return true }
    }

    after.children_of(parent_id).all(other => other == id or not is_called(after, other, written))
  })
}

fn is_called(db: State, id: Str, name: Written) -> Bool {
  opened(db.register.get(id)) is some(someone) and Written.of(someone.details).is_same_as(name)
}

// ## Who may do what to an inquiry

pub fn inquiries_stay_with_applicants(before: State, after: State) -> Bool {
  after.inquiries.all_changes(before.inquiries, (_, was, now) => {
    was is none or now?.owner == was?.owner
  })
}

// An inquiry that was open already may go on, since earlier releases let a registrar have one.
pub fn nothing_opens_for_registrars(before: State, after: State, accounts: Members) -> Bool {
  after.inquiries.all_changes(before.inquiries, (_, was, now) => {
    stored = now else return true
    is_open(was) or not is_open(now) or not roles.is_registrar(accounts, stored.owner)
  })
}

pub fn roles_wait_for_inquiries(after: State, accounts: Members) -> Bool {
  accounts.new_roles().all(given => {
    given.role < Role.registrar.rank() or not has_open_inquiry(after, given.id)
  })
}

pub fn answers_are_own(before: State, after: State, user_id: Str) -> Bool {
  after.inquiries.all_changes(before.inquiries, (_, was, now) => {
    opened(was)?.answers == opened(now)?.answers or now?.owner == user_id
  })
}

// All that an applicant can do is open their inquiry or withdraw it, and only until it's placed.
pub fn decisions_are_registrars(
  before: State,
  after: State,
  user_id: Str,
  is_registrar: Bool,
) -> Bool {
  after.inquiries.all_changes(before.inquiries, (_, was, now) => {
    (earlier, stage) = (opened(was)?.stage, opened(now)?.stage)
    if stage == earlier { return true }
    if now?.owner != user_id { return is_registrar }
    stage is some(:open | :withdrawn) and earlier is not some(:placed(_))
  })
}

// ## Proposals and placements

// An applicant may cancel the proposal for their own inquiry, but never make one.
pub fn proposals_are_sound(before: State, after: State, user_id: Str, is_registrar: Bool) -> Bool {
  after.proposals.all_changes(before.proposals, (id, _, now) => {
    is_applicant = after.inquiries.get(id)?.owner == user_id
    proposal = opened(now) else return is_registrar or is_applicant
    inquiry = opened(after.inquiries.get(id)) else return false
    is_registrar
      and not is_applicant
      and not inquiry.stage.is_closed()
      and fits(after.register, after.surnames, proposal.parent_id, inquiry.answers.forebears)
  })
}

pub fn changes_cancel_proposals(before: State, after: State) -> Bool {
  after.inquiries.all_changes(before.inquiries, (id, was, now) => {
    (some(earlier), some(inquiry)) = (opened(was), opened(now)) else return true
    is_as_proposed = earlier.answers == inquiry.answers and not inquiry.stage.is_closed()
    is_as_proposed or not after.proposals.has(id)
  })
}

// The two rules above cover a change to a proposal or to its answers.
pub fn proposals_still_fit(before: State, after: State) -> Bool {
  claim result
    == (leaves_register(before, after)
      or every id: Text { after.proposals.row(id) is none or stands(after, id) })

  leaves_register(before, after) or after.proposals.all().keys().all(id => proposal_fits(after, id))
}

pub fn placements_are_sound(before: State, after: State) -> Bool {
  after.inquiries.all_changes(before.inquiries, (id, was, now) => {
    inquiry = opened(now) else return true
    :placed(given) = inquiry.stage else return true
    earlier = opened(was) else return false
    if earlier.stage == inquiry.stage { return true }

    chosen = match earlier.stage {
      :placed(told) => some(told.parent_id)
      else => opened(before.proposals.get(id))?.parent_id
    }

    chosen == given.parent_id
      and earlier.answers == inquiry.answers
      and fits(after.register, after.surnames, given.parent_id, inquiry.answers.forebears)
      and given == placement.under(whole_register(after), given.parent_id)
  })
}

pub fn rivals_are_weighed(before: State, after: State) -> Bool {
  after.inquiries.all_changes(before.inquiries, (id, was, now) => {
    inquiry = being_confirmed(was, now) else return true
    proposal = opened(before.proposals.get(id)) else return false
    proposal.has_weighed(whole_register(after).lines_for(inquiry.answers.forebears))
  })
}

// The other line may be entered after the proposal, so this looks again when that's confirmed.
pub fn choices_have_reasons(before: State, after: State) -> Bool {
  when_proposed = after.proposals.all_changes(before.proposals, (id, _, now) => {
    proposal = opened(now) else return true
    opened(after.inquiries.get(id)) is some(inquiry) and is_explained(after, inquiry, proposal)
  })

  when_proposed and after.inquiries.all_changes(before.inquiries, (id, was, now) => {
    inquiry = being_confirmed(was, now) else return true
    opened(before.proposals.get(id)) is some(proposal) and is_explained(after, inquiry, proposal)
  })
}

// Gives the inquiry if this change confirms its placement. Bringing a confirmed placement up to
// date chooses no line, so that doesn't count.
fn being_confirmed(was: Private<Inquiry>?, now: Private<Inquiry>?) -> Inquiry? {
  inquiry = try opened(now)
  was_placed = opened(was)?.stage is some(:placed(_))
  if inquiry.stage is :placed(_) and not was_placed { inquiry } else { none }
}

fn is_explained(db: State, inquiry: Inquiry, proposal: Proposal) -> Bool {
  not proposal.reason.is_blank()
    or not misfits.another_agrees(whole_register(db), inquiry.answers.forebears, proposal.parent_id)
}

pub fn placed_answers_are_fixed(before: State, after: State) -> Bool {
  after.inquiries.all_changes(before.inquiries, (_, was, now) => {
    opened(was)?.stage is not some(:placed(_)) or opened(was)?.answers == opened(now)?.answers
  })
}

// ## What's kept of an inquiry's past

pub fn seen_lines_are_sound(before: State, after: State, user_id: Str, is_registrar: Bool) -> Bool {
  saved_at_closing = after.inquiries.all_changes(before.inquiries, (id, _, now) => {
    opened(now)?.stage is not some(:unproven(_)) or has_seen_what_fits(after, id)
  })

  saved_at_closing and after.seen_lines.all_changes(before.seen_lines, (id, _, _) => {
    is_registrar and after.inquiries.get(id)?.owner != user_id and has_seen_what_fits(after, id)
  })
}

fn has_seen_what_fits(db: State, id: Str) -> Bool {
  (some(inquiry), some(seen)) =
    (opened(db.inquiries.get(id)), db.seen_lines.get(id)) else return false
  seen.owner == state.registrars
    and opened(some(seen))?.ids == Set.of(whole_register(db).lines_for(inquiry.answers.forebears))
}

// Past the limit, an applicant can only deal with a question or withdraw, and it takes a registrar
// to make either possible again.
pub fn applicants_changes_run_out(before: State, after: State, user_id: Str) -> Bool {
  after.inquiries.all_changes(before.inquiries, (_, was, now) => {
    (some(earlier), some(inquiry)) = (opened(was), opened(now)) else return true
    if now?.owner != user_id or earlier == inquiry { return true }
    inquiry.revision > earlier.revision
      and (earlier.revision < most_revisions
        or (earlier.stage, inquiry.stage) is (:asked(_), :open) | (:open | :asked(_), :withdrawn))
  })
}

// A step that alters the answers either keeps what it replaced, or is an undo, which puts back what
// was kept. No other step leaves anything to undo.
pub fn only_the_latest_change_is_undone(before: State, after: State) -> Bool {
  after.inquiries.all_changes(before.inquiries, (_, was, now) => {
    inquiry = opened(now) else return true
    earlier = opened(was) else return inquiry.before_change is none
    if earlier == inquiry { return true }
    if earlier.answers == inquiry.answers { return inquiry.before_change is none }
    kept = inquiry.before_change else return earlier.before_change == said_in(inquiry)
    kept == said_in(earlier)
  })
}

fn said_in(inquiry: Inquiry) -> Earlier {
  Earlier { answers: inquiry.answers, forgotten: inquiry.forgotten, denied: inquiry.denied }
}

// ## What a family can tell

// Without this, a note or a "Proposed the line of …" could be filed as the applicant's by mistake.
pub fn family_events_follow_changes(before: State, after: State) -> Bool {
  after.history.all_changes(before.history, ((id, _), _, event) => {
    inquiry = after.inquiries.get(id)
    event?.owner == state.registrars
      or (event?.owner == inquiry?.owner and inquiry != before.inquiries.get(id))
  })
}

// Even a new revision would tell the family that a line had been found for them.
pub fn desk_work_leaves_inquiries(before: State, after: State) -> Bool {
  proposes_quietly = after.proposals.all_changes(before.proposals, (id, _, now) => {
    now is none or after.inquiries.get(id) == before.inquiries.get(id)
  })

  proposes_quietly
    and (leaves_register(before, after)
      or after.inquiries.all_changes(before.inquiries, (_, _, _) => false))
}
