// The buttons and dialogs with which a registrar acts on an inquiry.
import calls
import widgets/dialog
import ../../share/kin { most_forebears }
import ../../src/decisions
import ../../src/desk { Review }

pub view AskButton(review: Review) {
  live is_next_step = review.comparison.suggestion is not none and review.stage is :open
  var is_open = false

  <button class.primary={@is_next_step} on.click={@is_open = true}>
    if @is_next_step { "Ask for that name" } else { "Ask for a name" }
  </button>
  if @is_open { <AskDialog review={review} on.close={@is_open = false}/> }
}

// The decision begins when the dialog opens, since a registrar often asks again just after watching
// the family's reply come in.
view AskDialog(review: Review, on.close) {
  live decision = calls.deciding_on(review.basis)
  live suggested = review.comparison.suggestion?.wanted

  <dialog.Dialog aria-label="Ask the family" on.close={on.close()}>
    <form
      on.submit={
        await Server.decisions.ask(@decision.seen, form)
        await on.close()
      }
    >
      <h2>"Ask the family"</h2>
      <label>
        "Whose name"
        <select name="back" value="{@suggested?.back else first_unnamed(review)}">
          for back in 1..=most_forebears { <option value="{back}">{kin.title(back)}</option> }
        </select>
      </label>
      <label>
        <input type="checkbox" name="in_hanja" checked={@suggested?.in_hanja else false}/>
        "Ask for it in hanja"
      </label>
      <MessageField label="A message, if you like"/>
      <Buttons on.cancel={on.close()}>"Send the question"</Buttons>
    </form>
  </dialog.Dialog>
}

fn first_unnamed(review: Review) -> Int {
  forebears = review.answers.forebears
  min((forebears.find(none) else forebears.size) + 1, most_forebears)
}

view MessageField(label: Str, ...textarea) {
  <div>
    <label>
      {label}
      <textarea name="message" aria-label={label} ...></textarea>
      <small>"The family will read this, so don't name anyone from the register."</small>
    </label>
  </div>
}

view Buttons(children: view(), on.cancel) {
  <footer>
    <button class="primary">children()</button>
    <button type="button" on.click={on.cancel()}>"Cancel"</button>
  </footer>
}
