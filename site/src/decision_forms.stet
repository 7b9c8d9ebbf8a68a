// The dialogs in which a registrar acts on an inquiry. Each decision begins when its dialog opens,
// since a registrar often acts just after watching the family's reply come in. So each dialog says
// what it rests on.
import calls
import widgets/dialog
import ../../share/hangul
import ../../share/kin { Doubt, Wanted, most_forebears }
import ../../src/comparison { Line }
import ../../src/decisions
import ../../src/desk { Review }
import ../../src/inquiry { Forebears }
import ../../src/person { LongText }

// A question begins with the place that a near line points to, if it came from one.
pub type Decision = ask(Wanted?) | ask_about(Doubt?) | propose(Line) | close | reopen

pub view DecisionDialog(decision: Decision, review: Review, on.close) {
  live basis = calls.deciding_on(review.basis)

  <dialog.Dialog aria-label="Decide on this inquiry" on.close={on.close()}>
    match decision {
      :ask(wanted) => <form
        on.submit={
          await Server.decisions.ask(@basis.seen, form)
          await on.close()
        }
      >
        <QuestionFields review={review} wanted={wanted}/>
        <Buttons on.cancel={on.close()}>"Send the question"</Buttons>
      </form>
      :ask_about(doubt) => <DoubtForm
        answers={review.answers.forebears}
        first={doubt}
        on.send={
          await Server.decisions.ask_about(@basis.seen, value.0, value.1)
          await on.close()
        }
        on.cancel={on.close()}
      />
      :propose(line) => <form
        on.submit={
          await Server.decisions.propose(@basis.seen, line.parent_id, form)
          await on.close()
        }
      >
        <ProposalFields
          line={line}
          line_count={review.basis.line_count}
          lookalike_count={review.lookalikes?.line_count else 0}
        />
        <Buttons on.cancel={on.close()}>"Propose it"</Buttons>
      </form>
      :close => <form
        on.submit={
          await Server.decisions.close_unproven(@basis.seen, form)
          await on.close()
        }
      >
        <h2>"Close as unproven"</h2>
        <p class="muted">
          "{review.basis.line_count.with_noun("line fits", "lines fit")} the answers. The family can open the inquiry again by changing them."
        </p>
        <MessageField label="Why it can't be proved" required/>
        <Buttons on.cancel={on.close()}>"Close the inquiry"</Buttons>
      </form>
      :reopen => <form
        on.submit={
          await Server.decisions.reopen(@basis.seen, form)
          await on.close()
        }
      >
        <h2>"Reopen the inquiry"</h2>
        if review.stage is :placed(_) {
          <p class="muted">"This takes back the family's placement."</p>
        }
        <MessageField label="Why it's being reopened" required/>
        <Buttons on.cancel={on.close()}>"Reopen it"</Buttons>
      </form>
    }
  </dialog.Dialog>
}

view DoubtForm(answers: Forebears, first: Doubt?, on.send: (Doubt, LongText), on.cancel) {
  var chosen = first

  fn send(message: LongText) {
    doubt = @chosen else fail calls.invalid("Choose one of the questions.")
    await on.send((doubt, message))
  }

  // allow(unchecked-edit): the choice only starts from a suggestion, and replaces nothing that's saved.
  <form on.submit={await send(form)}>
    <h2>"Ask about a generation"</h2>
    <fieldset>
      <legend>"Which question"</legend>
      for doubt in kin.doubts_about(answers) key doubt {
        <label>
          <input
            type="radio"
            name="question"
            checked={@chosen == doubt}
            on.change={@chosen = doubt}
          />
          {doubt.question(answers)}
        </label>
      }
    </fieldset>
    <MessageField label="A message, if you like"/>
    <Buttons on.cancel={on.cancel()}>"Send the question"</Buttons>
  </form>
}

view QuestionFields(review: Review, wanted: Wanted?) {
  live suggested = wanted else review.comparison.suggestion?.wanted
  live forebears = review.answers.forebears
  live first_unnamed = min((@forebears.find(none) else @forebears.size) + 1, most_forebears)

  <h2>"Ask the family"</h2>
  <label>
    "Whose name"
    <select name="back" value="{@suggested?.back else @first_unnamed}">
      for back in 1..=most_forebears { <option value="{back}">{kin.title(back)}</option> }
    </select>
  </label>
  <label>
    <input type="checkbox" name="in_hanja" checked={@suggested?.in_hanja else false}/>
    "Ask for it in hanja"
  </label>
  <MessageField label="A message, if you like"/>
}

view ProposalFields(line: Line, line_count: Int, lookalike_count: Int) {
  live agreeing_count = line_count + lookalike_count
  live label = if lookalike_count > 0 {
    "Why this line, of the {@agreeing_count} that agree with every answer"
  } else if line_count > 1 {
    "Why this line, of the {line_count} that fit"
  } else {
    "What you checked, if you like"
  }

  <h2>"Propose this line"</h2>
  <p>{line.forebears.map(it => hangul.romanize(it.details.name)).join(", child of ")}</p>
  <div>
    <label>
      {@label}
      <textarea name="reason" aria-label={@label} required={@agreeing_count > 1}></textarea>
      <small>
        "The family sees nothing until the placement is confirmed, and never sees this."
      </small>
    </label>
  </div>
}

view MessageField(label: Str, ...textarea) {
  <div>
    <label>
      {label}
      <textarea name="message" aria-label={label} ...></textarea>
      <small>
        "The family will read this, so don't name a person or a branch from the register. Years, hints and odd spellings aren't checked, so take care with those."
      </small>
    </label>
  </div>
}

view Buttons(children: view(), on.cancel) {
  <footer>
    <button class="primary">children()</button>
    <button type="button" on.click={on.cancel()}>"Cancel"</button>
  </footer>
}
