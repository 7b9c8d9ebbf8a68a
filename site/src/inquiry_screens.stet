// An applicant's inquiries, and how each is getting on.
import calls
import icons { Icon }
import locale
import widgets/dialog
import ../../share/kin { Doubt, Wanted }
import ../../share/stage { Stage }
import ../../src/inquiries { OwnInquiry, Version }
import ./certificate { Certificate }
import ./layout { Field, Shell }
import ./parts { Background, History, Notice, Remembered }
import ./undo_button { UndoButton }

view MyInquiries() at "/inquiries" in Shell {
  live mine = await Server.inquiries.mine()

  <title>"My inquiries"</title>
  <header>
    <h1>"My inquiries"</h1>
    if not @mine.is_empty() {
      <a class="button" href="/inquiries/new"><Icon name={icons.plus}/>"Start an inquiry"</a>
    }
  </header>
  if @mine.is_empty() {
    <div class="empty">
      <Icon name={icons.book_open}/>
      <h2>"Find your place in the family book"</h2>
      <p>
        "Tell us the names of a parent, a grandparent and anyone before them. You can leave blanks."
      </p>
      <a class="button primary" href="/inquiries/new">"Start an inquiry"</a>
    </div>
  }
  for own in @mine key own.version.id {
    <a
      class="card stack inquiry-card"
      href="/inquiries/{own.version.id}"
      aria-label={own.answers.applicant}
    >
      <div class="row">
        <h2>{own.answers.applicant}</h2>
        <StageBadge stage={own.stage}/>
        <small class="muted end">"Sent {locale.moment_date(own.sent_at)}"</small>
      </div>
      <Remembered forebears={own.answers.forebears}/>
    </a>
  }
}

view StageBadge(stage: Stage) {
  match stage {
    :open => <span class="badge primary">"With the registrars"</span>
    :asked(_) => <span class="badge warning">"A question for you"</span>
    :placed(_) => <span class="badge success">"Placed"</span>
    :unproven(_) => <span class="badge">"Unproven"</span>
    :withdrawn => <span class="badge">"Withdrawn"</span>
  }
}

view InquiryScreen(id: Text) at "/inquiries/{id}" in Shell {
  live own = await Server.inquiries.one(id)
  live events = await Server.inquiries.events(id)

  <title>"Inquiry for {@own.answers.applicant}"</title>
  <header>
    <h1>"Inquiry for {@own.answers.applicant}"</h1>
    <StageBadge stage={@own.stage}/>
  </header>
  <Progress own={@own}/>
  <div class="columns">
    <OwnAnswers own={@own}/>
    <section>
      <h2>"History"</h2>
      <History events={@events}/>
    </section>
  </div>
}

view Progress(own: OwnInquiry) {
  match own.stage {
    :open => <Notice title="The registrars are looking for your line">
      "They compare your names with the family books. If they need one more name, or have an answer, we'll email you."
    </Notice>
    :asked(question) => match question.topic {
      :name(wanted) => <QuestionForm
        key={wanted.back}
        wanted={wanted}
        message={question.message}
        version={own.version}
      />
      :doubt(doubt) => <DoubtForm doubt={doubt} message={question.message} own={own}/>
    }
    :placed(placement) => <Certificate applicant={own.answers.applicant} placement={placement}/>
    :unproven(message) => <Notice title="The registrars couldn't prove your line">
      "{message}\n\nIf you learn another name, change your answers, and they'll look again."
    </Notice>
    :withdrawn => <Notice title="You withdrew this inquiry">
      "If you change your answers, it goes back to the registrars."
    </Notice>
  }
}

view QuestionForm(wanted: Wanted, message: Str, version: Version) {
  live decision = calls.deciding_on(version)
  live back = wanted.back

  <form
    class="card notice asking wide-form"
    on.submit={await Server.inquiries.reply(@decision.seen, form)}
  >
    <h2>"Can you find out your {wanted.words()}?"</h2>
    <p class="muted">
      "That's {@back.with_noun("generation", "generations")} above you, or your {kin.korean_term(@back)}. A family relations certificate, a gravestone or an older relative may have it. Please don't guess."
    </p>
    if not message.is_blank() { <blockquote class="prose">{message}</blockquote> }
    <div class="short-form">
      <Field label="Their name" name="name" required autocomplete="off"/>
    </div>
    <div class="row">
      <button class="primary">"Send the name"</button>
      <button type="button" on.click={await Server.inquiries.cannot_say(@decision.seen)}>
        "We don't know"
      </button>
    </div>
  </form>
}

// This stays when one doubt replaces another, so that a "Yes" that was meant for the first is
// stopped.
view DoubtForm(doubt: Doubt, message: Str, own: OwnInquiry) {
  live decision = calls.deciding_on(own.version)

  <form
    class="card notice asking wide-form"
    on.submit={await Server.inquiries.say_yes(@decision.seen, form)}
  >
    <h2>{doubt.question(own.answers.forebears)}</h2>
    <p class="muted">
      match doubt {
        :left_out(
          _
        ) => "If you say yes, it's put into your answers, and the older names move back by one generation."
        :one_too_many(
          _
        ) => "If you say yes, it's taken out of your answers, and the older names come one generation nearer."
      }
      " Please don't guess."
    </p>
    if not message.is_blank() { <blockquote class="prose">{message}</blockquote> }
    if doubt is :left_out(_) {
      <div class="short-form" key={doubt}>
        <Field label="Their name, if you know it" name="name" autocomplete="off"/>
      </div>
    }
    <div class="row">
      <button>"Yes"</button>
      <button type="button" on.click={await Server.inquiries.say_no(@decision.seen)}>"No"</button>
      <button type="button" on.click={await Server.inquiries.cannot_say(@decision.seen)}>
        "We don't know"
      </button>
    </div>
  </form>
}

view OwnAnswers(own: OwnInquiry) {
  live decision = calls.deciding_on(own.version)

  fn withdraw() {
    detail = "The registrars will stop looking. You can send it again by changing your answers."
    if await dialog.confirm("Withdraw this inquiry?", detail: detail, accept: "Withdraw it") {
      await Server.inquiries.withdraw(@decision.seen)
    }
  }

  <section>
    <h2>"What you told us"</h2>
    <Remembered forebears={own.answers.forebears}/>
    <Background answers={own.answers}/>
    <div class="row">
      if own.stage is not :placed(_) {
        <a class="button" href="/inquiries/{own.version.id}/answers">"Change the answers"</a>
      }
      <UndoButton own={own}/>
      if not own.stage.is_closed() {
        <button class="ghost" on.click={await withdraw()}>"Withdraw"</button>
      }
    </div>
  </section>
}
