// The form in which an applicant says what their family remembers, at first and later on.
import editing { Draft }
import icons { Icon }
import router
import ../../share/kin { most_forebears }
import ../../share/stage { registrars_cant_inquire }
import ../../src/account
import ../../src/inquiries
import ../../src/inquiry { Answers }
import ./layout { Field, Shell }
import ./parts { Notice }

view NewInquiry() at "/inquiries/new" in Shell {
  live name = await Server.account.my_name()
  live is_registrar = await Server.account.is_registrar()
  var draft = Draft<Answers>.blank().preset((edit new) => {
    new.set(Answers { applicant: @name, forebears: [none, none, none, none] })
  })

  <title>"A new inquiry"</title>
  if @is_registrar {
    <NotForRegistrars heading="A new inquiry"/>
    return
  }

  <hgroup>
    <h1>"Who does your family remember?"</h1>
    <p>"A few names are often enough. If a registrar needs one more, they'll ask you for it."</p>
  </hgroup>
  <form
    class="wide-form"
    edits={edit @draft}
    key={1}
    on.submit={
      id = await Server.inquiries.send(form)
      router.push("/inquiries/{id}")
    }
  >
    <AnswerFields answers={edit @draft}/>
    <footer><button class="primary">"Send to the registrars"</button></footer>
  </form>
}

view ChangeAnswers(id: Text) at "/inquiries/{id}/answers" in Shell {
  live current = await Server.inquiries.one(id)
  live is_registrar = await Server.account.is_registrar()
  var draft = Draft.of(@current.answers)

  <title>"Change your answers"</title>
  if @is_registrar and @current.stage.is_closed() {
    <NotForRegistrars heading="Change your answers"/>
    return
  }

  <hgroup>
    <h1>"Change your answers"</h1>
    <p>
      "The registrars will start again from your new answers. Any placement that they haven't confirmed yet is canceled."
    </p>
  </hgroup>
  <form
    class="wide-form"
    edits={edit @draft}
    key={id}
    on.submit={
      await Server.inquiries.change(id, form)
      router.push("/inquiries/{id}")
    }
  >
    <AnswerFields answers={edit @draft}/>
    <footer>
      <button class="primary">"Save the answers"</button>
      <button type="button" on.click={router.push("/inquiries/{id}")}>"Cancel"</button>
    </footer>
  </form>
}

view NotForRegistrars(heading: Str) {
  <h1>{heading}</h1>
  <Notice title="Not while you work at the desk">{registrars_cant_inquire}</Notice>
}

view AnswerFields(edit answers: Draft<Answers>) {
  <div class="columns">
    <section class="card stack">
      <h2>"The line of names"</h2>
      <p class="muted">
        "Follow the side of the family that has the surname. Write each name in Hangul, hanja or Latin letters. If you know its hanja too, put them after it in brackets. Where memory fails, leave that generation blank, so that the names above it stay in their places."
      </p>
      <ol class="chain">
        <li><Field label="Applicant" value={edit @answers.applicant} required/></li>
        for i, forebear in @answers.forebears key i {
          <li class.blank={forebear.text().is_blank()}>
            <label>
              <span>{kin.title(i + 1)} " " <i aria-hidden="true">{kin.korean_term(i + 1)}</i></span>
              <input
                aria-label={kin.title(i + 1)}
                placeholder="Not known"
                autocomplete="off"
                value={edit @answers.forebears[i]}
              />
            </label>
          </li>
        }
      </ol>
      if @answers.forebears.size < most_forebears {
        <div>
          <button type="button" on.click={_ = @answers.forebears.add()}>
            <Icon name={icons.plus}/>
            "Add an earlier generation"
          </button>
        </div>
      }
    </section>
    <section class="card stack">
      <h2>"Anything else that may help"</h2>
      <Field label="The family's home town" value={edit @answers.hometown}/>
      <label>
        "What else you've been told"
        <textarea rows="6" value={edit @answers.story}></textarea>
      </label>
      <p class="muted">
        "Years of birth, the names of uncles and aunts, or where the graves are can help a registrar choose between two lines. Only the registrars will read this."
      </p>
    </section>
  </div>
}
