// Where a registrar works on one inquiry.
import locale
import extra/data_table/pagination { Pagination }
import ../../src/desk
import ./advice { Advice }
import ./board { Board }
import ./decision_forms { AskButton }
import ./desk_screen { StandingBadge }
import ./layout { Shell }
import ./parts { Background, History, Remembered }

view ReviewScreen(id: Text, edit page: Int = 1) at "/desk/{id}" in Shell {
  live review = await Server.desk.review(id, @page)
  live answers = @review.answers
  live comparison = @review.comparison

  <title>"Inquiry for {@answers.applicant}"</title>
  <header>
    <hgroup>
      <h1>{@answers.applicant}</h1>
      <p>"Sent by {@review.sender} on {locale.moment_date(@review.sent_at)}"</p>
    </hgroup>
    <StandingBadge standing={@review.standing}/>
  </header>
  if @review.stage is :asked(question) {
    <p class="alert" role="status">
      "The family has been asked for the {question.wanted.words()}, and hasn't replied yet."
    </p>
  }
  if not @review.stage.is_closed() {
    <Advice answers={@answers.forebears} comparison={@comparison}>
      <div class="row"><AskButton review={@review}/></div>
    </Advice>
  }
  if @comparison.line_count == 0 {
    <Remembered forebears={@answers.forebears}/>
  } else {
    <Board answers={@answers.forebears} comparison={@comparison}/>
  }
  if @comparison.page_count > 1 {
    <Pagination
      label="Pages of lines"
      page={@comparison.page}
      page_count={@comparison.page_count}
      on.change={@page = value}
    />
  }
  <div class="columns">
    <section>
      <h2>"What else the family says"</h2>
      <Background answers={@answers}/>
      if @answers.hometown.is_blank() and @answers.story.is_blank() {
        <p class="muted">"They gave only the names."</p>
      }
    </section>
    <section>
      <h2>"History"</h2>
      <History events={@review.events}/>
    </section>
  </div>
}
