// Small views that both applicants and registrars see.
import locale
import ../../share/hangul
import ../../share/kin
import ../../src/history { ShownEvent }
import ../../src/inquiry { Answers, Forebears }

// A name in Latin letters, and under that as the book writes it.
pub view Name(name: Str, hanja: Str = "") {
  live latin = hangul.romanize(name)
  live written = [if @latin == name { "" } else { name }, hanja].filter(it => not it.is_blank())

  <span class="name">
    <b>{@latin}</b>
    if not @written.is_empty() { " " <small lang="ko">{@written.join(" ")}</small> }
  </span>
}

// What a family remembers, from the parent back.
pub view Remembered(forebears: Forebears) {
  <ol class="remembered">
    for i, forebear in forebears key i {
      <li class.blank={forebear is none}>
        <small>{kin.title(i + 1)}</small>
        " "
        <span>{forebear else "Not known"}</span>
      </li>
    }
  </ol>
}

pub view Background(answers: Answers) {
  if not answers.hometown.is_blank() {
    <p><span class="muted">"Home town: "</span> {answers.hometown}</p>
  }
  if not answers.story.is_blank() { <blockquote class="prose">{answers.story}</blockquote> }
}

// Lists the newest first.
pub view History(events: [ShownEvent]) {
  <ol class="history">
    for i, event in events.reversed() key i {
      <li>
        <p class="summary">{event.summary}</p>
        if not event.detail.is_blank() { <p class="prose">{event.detail}</p> }
        <small class="muted">
          "{event.author}, {locale.date_time(event.at)}"
          if event.is_private { " " <span class="badge">"Registrars only"</span> }
        </small>
      </li>
    }
  </ol>
}

pub view Notice(title: Str, children: view()) {
  <div class="card stack notice" role="status">
    <h2>{title}</h2>
    <p class="prose">children()</p>
  </div>
}
