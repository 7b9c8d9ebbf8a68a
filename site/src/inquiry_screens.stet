// An applicant's inquiries, and how each is getting on.
import calls
import icons { Icon }
import locale
import widgets/dialog
import ../../src/inquiries { OwnInquiry }
import ../../src/inquiry { Stage }
import ./layout { Shell }
import ./parts { History, Remembered }

view MyInquiries() at "/inquiries" in Shell {
  live mine = await Server.inquiries.mine()

  <title>"My inquiries"</title>
  <header>
    <h1>"My inquiries"</h1>
    if not @mine.is_empty() {
      <a class="button" href="/inquiries/new"><Icon name={icons.plus}/>"Start an inquiry"</a>
    }
  </header>
  if @mine.is_empty() {
    <div class="empty">
      <Icon name={icons.book_open}/>
      <h2>"Find your place in the family book"</h2>
      <p>
        "Tell us the names of a parent, a grandparent and anyone before them. You can leave blanks."
      </p>
      <a class="button primary" href="/inquiries/new">"Start an inquiry"</a>
    </div>
  }
  for own in @mine key own.version.id {
    <a
      class="card stack inquiry-card"
      href="/inquiries/{own.version.id}"
      aria-label={own.answers.applicant}
    >
      <div class="row">
        <h2>{own.answers.applicant}</h2>
        <StageBadge stage={own.stage}/>
        <small class="muted end">"Sent {locale.moment_date(own.sent_at)}"</small>
      </div>
      <Remembered forebears={own.answers.forebears}/>
    </a>
  }
}

view StageBadge(stage: Stage) {
  match stage {
    :open => <span class="badge primary">"With the registrars"</span>
    :withdrawn => <span class="badge">"Withdrawn"</span>
  }
}

view InquiryScreen(id: Text) at "/inquiries/{id}" in Shell {
  live own = await Server.inquiries.one(id)
  live events = await Server.inquiries.events(id)

  <title>"Inquiry for {@own.answers.applicant}"</title>
  <header>
    <h1>"Inquiry for {@own.answers.applicant}"</h1>
    <StageBadge stage={@own.stage}/>
  </header>
  <Progress own={@own}/>
  <div class="columns">
    <OwnAnswers own={@own}/>
    <section>
      <h2>"History"</h2>
      <History events={@events}/>
    </section>
  </div>
}

view Progress(own: OwnInquiry) {
  match own.stage {
    :open => <Notice title="The registrars are looking for your line">
      "They compare your names with the family books. If they need one more name, the question will appear here."
    </Notice>
    :withdrawn => <Notice title="You withdrew this inquiry">
      "If you change your answers, it goes back to the registrars."
    </Notice>
  }
}

view Notice(title: Str, children: view()) {
  <div class="card stack notice" role="status">
    <h2>{title}</h2>
    <p class="prose">children()</p>
  </div>
}

view OwnAnswers(own: OwnInquiry) {
  live decision = calls.deciding_on(own.version)

  fn withdraw() {
    detail = "The registrars will stop looking. You can send it again by changing your answers."
    if await dialog.confirm("Withdraw this inquiry?", detail: detail, accept: "Withdraw it") {
      await Server.inquiries.withdraw(@decision.seen)
    }
  }

  <section class="wide">
    <h2>"What you told us"</h2>
    <Remembered forebears={own.answers.forebears}/>
    <parts.Background answers={own.answers}/>
    <div class="row">
      <a class="button" href="/inquiries/{own.version.id}/answers">"Change the answers"</a>
      if own.stage is :open {
        <button class="ghost" on.click={await withdraw()}>"Withdraw"</button>
      }
    </div>
  </section>
}
