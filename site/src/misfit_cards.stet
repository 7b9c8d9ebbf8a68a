// The misfits, which are the near lines and the lookalikes. Each has a card of its own, unlike the
// lines that fit, which share a board.
import calls
import extra/data_table/pagination { Pagination }
import ../../share/kin
import ../../src/cards { Mark, Card, CardPage, Row, SpellingBasis }
import ../../src/corrections
import ../../src/desk { Review }
import ../../src/inquiry { Forebears }
import ../../src/misfits { Explanation }
import ./board { Cell }
import ./decision_forms { Decision }

pub table Kind | noun: Str   | pages_label: Str {
  near         | "Near line" | "Pages of near lines"
  lookalike    | "Lookalike" | "Pages of lookalikes"
}

fn Kind.counted(self, count: Int) -> Text {
  match self {
    :near => "{count.with_noun("line is", "lines are")} near."
    :lookalike => "{count.with_noun("other line agrees", "other lines agree")} with every answer."
  }
}

table Kind.caution(self) -> Str {
  :near      => "A near line doesn't fit the answers, so it can't be proposed."
  :lookalike => "A lookalike doesn't fit as the register has it, so it can't be proposed. But the family could as well belong to it, so proposing another line takes a reason."
}

// The focus goes too, so that a keyboard or a screen reader carries on from there.
pub fn go_to_misfits() {
  Window.focus("near-lines")
  Window.scroll_to("near-lines")
}

// A screen has at most one of these, and both kinds have a near line's look.
pub view Misfits(kind: Kind, review: Review, shown: CardPage, on.page: Int, on.decide: Decision) {
  <section class="near stack">
    <h2 id="near-lines" tabindex="-1">{kind.counted(shown.line_count)}</h2>
    <p class="muted">{kind.caution()}</p>
    <div class="near-lines">
      for line in shown.lines key line.parent_id {
        <MisfitCard kind={kind} review={review} line={line} on.decide={on.decide(value)}/>
      }
    </div>
    if shown.page_count > 1 {
      <Pagination
        label={kind.pages_label}
        page={shown.page}
        page_count={shown.page_count}
        on.change={on.page(value)}
      />
    }
  </section>
}

pub view NoneNear() {
  <section class="near stack">
    <h2>"No line is near."</h2>
    <p class="muted">
      "None agrees with two or more of the names, and has just one thing to explain the rest."
    </p>
  </section>
}

// For the box at the top of the screen.
pub view LookalikeCount(review: Review) {
  live count = review.lookalikes?.line_count else 0

  if @count == 0 { return }
  <div class="row lookalike-count">
    <b>{Kind.lookalike.counted(@count)}</b>
    " "
    <button class="small" on.click={go_to_misfits()}>
      if @count == 1 { "See the lookalike" } else { "See the lookalikes" }
    </button>
  </div>
}

view MisfitCard(kind: Kind, review: Review, line: Card, on.decide: Decision) {
  live answers = review.answers.forebears

  <article class="near-line stack" aria-label="{kind.noun} {line.number}">
    <div class="row">
      <h3>"{kind.noun} {line.number}: {title(line.why)}"</h3>
      " "
      <span class="badge end">"Doesn't fit"</span>
    </div>
    <p class="why">{in_words(line.why, @answers)}</p>
    <p class="muted">
      "{line.agreeing_names.with_noun("name agrees", "names agree")}. "
      if line.branch.is_empty() { "No branch entered." } else { "Branch: {line.branch}" }
    </p>
    <table>
      <thead>
        <tr><th scope="col">"The family remembers"</th><th scope="col">"The register has"</th></tr>
      </thead>
      <tbody>
        for i, row in line.rows key i { <CardRow row={row} answers={@answers}/> }
      </tbody>
    </table>
    if line.reply is some(reply) {
      <p class="reply">"The family's reply about this is " <b>"“{reply.words}”"</b> "."</p>
    }
    if line.question is some(topic) {
      <div class="row step">
        match topic {
          :name(wanted) => <button on.click={on.decide(:ask(wanted))}>
            "Ask for the {wanted.words()}"
          </button>
          :doubt(doubt) => <button on.click={on.decide(:ask_about(doubt))}>
            match doubt {
              :left_out(_) => "Ask if there was another generation"
              :one_too_many(_) => "Ask if it's one too many"
            }
          </button>
        }
      </div>
    }
    if line.why is :not_entered(_) {
      <div class="row step">
        <a class="button" href="/register/{line.parent_id}/descendants/{review.basis.id}">
          "Enter the missing descendants"
        </a>
      </div>
    }
    if not line.spellings.is_empty() { <AddSpellings review={review} line={line}/> }
  </article>
}

view AddSpellings(review: Review, line: Card) {
  live decision = calls.deciding_on(SpellingBasis {
    inquiry_id: review.basis.id,
    answers: review.answers,
    parent_id: line.parent_id,
    spellings: line.spellings,
  })

  live additions = line.spellings.map(it => "“{it.name}” for {it.entry.details.name}")

  <div class="row step">
    <button on.click={await Server.corrections.add_spellings(@decision.seen)}>
      "Add the family's spellings"
    </button>
    <small class="muted">"This enters other names in the register: {@additions.join(", ")}."</small>
  </div>
}

view CardRow(row: Row, answers: Forebears) {
  live differs = row.mark is :differs | :not_entered | :left_out | :one_too_many

  <tr class.differing={@differs}>
    <th scope="row">
      if row.back is some(back) {
        <small>{kin.title(back)}</small>
        " "
        if answers.get(back - 1) is some(some(name)) { <b>{name}</b> } else { <i>"Blank"</i> }
      } else {
        <i>"Not given"</i>
      }
      for words in labels(row.mark) {
        " "
        <span class="badge {if @differs { "warning" } else { "primary" }}">{words}</span>
      }
    </th>
    <td>
      if row.forebear is some(forebear) { <Cell forebear={forebear}/> } else { <i>"Nobody"</i> }
    </td>
  </tr>
}

table labels(mark: Mark) -> List<Text> {
  :sounds_alike                => ["Only sounds alike"]
  :lacks_hanja(true)           => ["Only sounds alike", "Register lacks the hanja"]
  :lacks_hanja(false)          => ["Register lacks the hanja"]
  :lacks_hangul                => ["Register lacks the Hangul"]
  :differs                     => ["Differs"]
  :not_entered                 => ["Not entered"]
  :left_out                    => ["Left out"]
  :one_too_many                => ["One too many"]
  :matches or :blank or :older => []
}

table title(why: Explanation) -> Str {
  :spelling                     => "Spelling"
  :not_entered(_)               => "Not entered"
  :miscounted(:left_out(_))     => "Left out"
  :miscounted(:one_too_many(_)) => "One too many"
  :another_name(_)              => "Another name"
}

fn in_words(why: Explanation, answers: Forebears) -> Text {
  match why {
    :spelling => "Every answer agrees, but the names that are marked don't match."
    :not_entered(1) => "The parent may not have been entered in the register."
    :not_entered(_) => "The parent and the grandparent may not have been entered in the register."
    :miscounted(:left_out(back)) => "The family may have left out a generation between {kin.mention(answers, back - 1)} and {kin.mention(answers, back)}."
    :miscounted(:one_too_many(back)) =>
      "The family may have counted one generation too many, at {kin.mention(answers, back)}."
    :another_name(back) => "The register has another name for the {kin.relation(back)}."
  }
}
