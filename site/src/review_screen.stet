// Where a registrar works on one inquiry.
import locale
import extra/data_table/pagination { Pagination }
import ../../share/kin
import ../../src/decisions
import ../../src/desk { Review }
import ./board { Board }
import ./decision_forms { Decision, DecisionDialog }
import ./desk_screen { StandingBadge }
import ./layout { Shell }
import ./misfit_cards { Misfits, NoneNear }
import ./next_step { NextStep }
import ./parts { Background, History, Remembered }

view ReviewScreen(
  id: Text,
  edit page: Int = 1,
  edit lookalike_page: Int = 1,
) at "/desk/{id}" in Shell {
  live review = await Server.desk.review(id, @page, @lookalike_page)
  live answers = @review.answers
  var deciding: Decision? = none

  <title>"Inquiry for {@answers.applicant}"</title>
  <header>
    <hgroup>
      <h1>{@answers.applicant}</h1>
      <p>
        <StandingBadge standing={@review.standing}/>
        " Sent by {@review.sender} on {locale.moment_date(@review.sent_at)}"
      </p>
    </hgroup>
    <div class="row">
      if not @review.stage.is_closed() {
        <button on.click={@deciding = :ask(none)}>"Ask for a name"</button>
        if not kin.doubts_about(@answers.forebears).is_empty() {
          <button on.click={@deciding = :ask_about(none)}>"Ask about a generation"</button>
        }
        <button on.click={@deciding = :close}>"Close as unproven"</button>
      } else if @review.stage is not :withdrawn {
        <button on.click={@deciding = :reopen}>"Reopen"</button>
      }
    </div>
  </header>
  <NextStep review={@review} on.decide={@deciding = value}/>
  <Lines review={@review} on.page={@page = value} on.decide={@deciding = value}/>
  if @review.lookalikes is some(lookalikes) and lookalikes.line_count > 0 {
    <Misfits
      kind={:lookalike}
      review={@review}
      shown={lookalikes}
      on.page={@lookalike_page = value}
    />
  }
  <div class="columns">
    <section>
      <h2>"What else the family says"</h2>
      <Background answers={@answers}/>
      if @answers.hometown.is_blank() and @answers.story.is_blank() {
        <p class="muted">"They gave only the names."</p>
      }
      <NoteForm id={id}/>
    </section>
    <section>
      <h2>"History"</h2>
      <History events={@review.events}/>
    </section>
  </div>
  if @deciding is some(decision) {
    <DecisionDialog decision={decision} review={@review} on.close={@deciding = none}/>
  }
}

view Lines(review: Review, on.page: Int, on.decide: Decision) {
  live comparison = review.comparison

  if @comparison.line_count == 0 {
    <Remembered forebears={review.answers.forebears}/>
    near = review.near else return
    if near.line_count == 0 {
      <NoneNear/>
    } else {
      <Misfits
        kind={:near}
        review={review}
        shown={near}
        on.page={on.page(value)}
        on.decide={on.decide(value)}
      />
    }
    return
  }

  <Board answers={review.answers.forebears} comparison={@comparison}>
    view buttons(line) {
      if review.stage is :placed(told) {
        if told.parent_id == line.parent_id { <span class="badge success">"Confirmed"</span> }
      } else if review.new_lines.has(line.number) {
        <span class="badge warning">"New"</span>
      } else if review.basis.pending?.placement.parent_id == line.parent_id {
        <span class="badge primary">"Proposed"</span>
      } else if @comparison.line_count > 1 and not review.stage.is_closed() {
        <button
          class="small"
          aria-label="Propose line {line.number}"
          on.click={on.decide(:propose(line))}
        >
          "Propose"
        </button>
      }
    }
  </Board>
  if @comparison.page_count > 1 {
    <Pagination
      label="Pages of lines"
      page={@comparison.page}
      page_count={@comparison.page_count}
      on.change={on.page(value)}
    />
  }
}

view NoteForm(id: Text) {
  <form
    on.submit={
      await Server.decisions.add_note(id, form)
      form.reset()
    }
  >
    <div>
      <label>"A note for the other registrars" <textarea name="note" required></textarea></label>
    </div>
    <div><button>"Add the note"</button></div>
  </form>
}
