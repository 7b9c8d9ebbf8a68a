// The top of a registrar's screen for an inquiry, which says where it stands and what can be done.
import calls
import widgets/dialog
import ../../share/hangul
import ../../share/stage { Placement }
import ../../src/decisions
import ../../src/desk { Pending, Review }
import ./advice { Advice }
import ./certificate { Certificate }
import ./decision_forms { Decision }
import ./misfit_cards { LookalikeCount }
import ./parts { Notice }

pub view NextStep(review: Review, on.decide: Decision) {
  match review.stage {
    :open | :asked(_) => <StillOpen review={review} on.decide={on.decide(value)}/>
    :placed(told) => {
      if review.standing is :outdated { <Outdated review={review}/> }
      <Certificate applicant={review.answers.applicant} placement={told}/>
    }
    :unproven(message) => {
      if review.standing is :new_line { <NewLine review={review} on.decide={on.decide(value)}/> }
      <div class="card stack notice" role="status">
        <h2>"Closed as unproven"</h2>
        <p class="prose">{message}</p>
        if review.standing is not :new_line { <LookalikeCount review={review}/> }
      </div>
    }
    :withdrawn => <Notice title="The family withdrew this inquiry">
      "It comes back to the desk if they change their answers."
    </Notice>
  }
}

view StillOpen(review: Review, on.decide: Decision) {
  live comparison = review.comparison
  live near_count = review.near?.line_count else 0
  live should_ask = @comparison.suggestion is not none and review.standing is :several_lines

  if review.stage is :asked(question) {
    <p class="alert" role="status">
      match question.topic {
        :name(
          wanted
        ) => "The family has been asked for the {wanted.words()}, and hasn't replied yet."
        :doubt(
          doubt
        ) => "The family has been asked “{doubt.question(review.answers.forebears)}”, and hasn't replied yet."
      }
    </p>
  }
  if review.basis.pending is some(pending) {
    <Proposed review={review} pending={pending}/>
  } else {
    <Advice answers={review.answers.forebears} comparison={@comparison} near_count={@near_count}>
      <LookalikeCount review={review}/>
      if @should_ask {
        <div>
          <button class="primary" on.click={on.decide(:ask(none))}>"Ask for that name"</button>
        </div>
      } else if @comparison.lines is [only] and @comparison.line_count == 1 {
        <div>
          <button class="primary" on.click={on.decide(:propose(only))}>"Propose this line"</button>
        </div>
      } else if @near_count > 0 {
        <div class="row">
          <button class="primary" on.click={misfit_cards.go_to_misfits()}>
            if @near_count == 1 { "See the near line" } else { "See the near lines" }
          </button>
          <a class="button" href="/register/new">"Enter a line from the books"</a>
        </div>
      } else if @comparison.line_count == 0 {
        <div><a class="button primary" href="/register/new">"Enter a line from the books"</a></div>
      }
    </Advice>
  }
}

view Proposed(review: Review, pending: Pending) {
  live decision = calls.deciding_on(review.basis)

  fn confirm() {
    title = "Place {review.answers.applicant} in this line?"
    detail = "The family will see the whole line, and can no longer change their answers."
    if await dialog.confirm(title, detail: detail, accept: "Place them") {
      await Server.decisions.confirm(@decision.seen)
    }
  }

  <div class="card stack notice proposal">
    <h2>"Proposed: {place(pending.placement)}"</h2>
    <p>{descent(pending.placement)}</p>
    if not pending.reason.is_blank() { <blockquote class="prose">{pending.reason}</blockquote> }
    <p class="muted">
      "Check it against {pending.placement.source}. If the family changes their answers first, this proposal is canceled."
    </p>
    <LookalikeCount review={review}/>
    <div class="row">
      <button class="primary" on.click={await confirm()}>"Confirm the placement"</button>
      <button on.click={await Server.decisions.drop_proposal(@decision.seen)}>
        "Drop the proposal"
      </button>
    </div>
  </div>
}

view Outdated(review: Review) {
  live decision = calls.deciding_on(review.basis)

  <div class="card stack notice asking">
    <h2>"The register has been corrected since this was confirmed."</h2>
    if review.basis.pending is some(pending) {
      <p>"It now puts them in {place(pending.placement)}. {descent(pending.placement)}"</p>
      <div>
        <button class="primary" on.click={await Server.decisions.update_placement(@decision.seen)}>
          "Update the family's copy"
        </button>
      </div>
    } else {
      <p>
        "The line no longer fits the family's answers. Put the register right, or reopen the inquiry."
      </p>
    }
  </div>
}

view NewLine(review: Review, on.decide: Decision) {
  live decision = calls.deciding_on(review.basis)

  <div class="card stack notice asking">
    <h2>
      "{review.new_lines.size.with_noun("line has", "lines have")} come to fit since this was closed."
    </h2>
    <p>
      "The family hears nothing unless you reopen it. If you leave it closed, it comes back when yet another line fits."
    </p>
    <LookalikeCount review={review}/>
    <div class="row">
      <button class="primary" on.click={on.decide(:reopen)}>"Reopen the inquiry"</button>
      <button on.click={await Server.decisions.leave_closed(@decision.seen)}>
        "Leave it closed"
      </button>
    </div>
  </div>
}

fn place(placement: Placement) -> Text {
  if placement.branch.is_empty() { return "generation {placement.generation}" }
  "generation {placement.generation} of the branch {placement.branch}"
}

fn descent(placement: Placement) -> Text {
  nearest = placement.line[..min(4, placement.line.size)]
  "Child of {nearest.map(it => hangul.romanize(it.name)).join(", child of ")}."
}
