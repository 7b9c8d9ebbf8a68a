// Lets a family undo their last change, once they've seen what will come back.
import calls { Seen }
import widgets/dialog
import ../../src/inquiries { OwnInquiry, Version }
import ../../src/inquiry { Answers }
import ./parts { Background, Remembered }

pub view UndoButton(own: OwnInquiry) {
  // This doesn't follow the inquiry, so the server refuses the undo after any later step.
  var shown: (Version, Answers)? = none

  fn undo(version: Version) {
    @shown = none

    // allow(unchecked-edit): this is the version that the dialog showed, which no refresh changes.
    await Server.inquiries.undo(Seen.of(version))
  }

  if own.before_change is some(answers) {
    <button on.click={@shown = (own.version, answers)}>"Undo my last change"</button>
  }
  if @shown is some((version, answers)) {
    <dialog.Dialog aria-label="Undo your last change" on.close={@shown = none}>
      <div class="stack prose">
        // With the focus on a button, a long story would scroll the names out of sight.
        <h2 tabindex="-1" autofocus>"Go back to these answers?"</h2>
        <p><span class="muted">"Applicant: "</span> {answers.applicant}</p>
        <Remembered forebears={answers.forebears}/>
        <Background answers={answers}/>
        if answers.hometown.is_blank() { <p class="muted">"No home town."</p> }
        if answers.story.is_blank() { <p class="muted">"Nothing else that you've been told."</p> }
        <footer class="row">
          <button class="primary" on.click={await undo(version)}>"Undo the change"</button>
          <button on.click={@shown = none}>"Cancel"</button>
        </footer>
      </div>
    </dialog.Dialog>
  }
}
