// The form for copying a line out of a book: by itself, below someone, or above them.
import calls
import editing { Draft }
import icons { Icon }
import router
import ../../share/hangul
import ../../src/desk
import ../../src/entries { NewLine }
import ../../src/names { Scripts }
import ../../src/person { Generation, GivenName, ShortText, Source }
import ../../src/register
import ./layout { Field }
import ./register_screen { RegisterLayout }

view StartLine() at "/register/new" in RegisterLayout {
  var generation: Generation? = none

  fn save(line: NewLine) {
    first = @generation else fail calls.invalid("Say which generation the first person is in.")
    id = await Server.entries.start_line(first, line)
    router.push("/register/{id}")
  }

  <LineForm title="Enter a new line" start={:first(@generation)} on.save={await save(value)}>
    <div class="generation">
      <Field label="First generation" inputmode="numeric" value={edit @generation} required/>
    </div>
  </LineForm>
}

view AddDescendants(id: Text) at "/register/{id}/descendants" in RegisterLayout {
  live parent = await Server.register.profile(id)

  <LineForm
    title="Enter a line below {hangul.romanize(@parent.details.name)}"
    start={:first(@parent.position.generation + 1)}
    source={@parent.details.source}
    on.save={
      youngest = await Server.entries.add_descendants(id, value)
      router.push("/register/{youngest}")
    }
  />
}

// The names come from a family, and not from the parent's page of the book, so no source is filled
// in.
view AddNotEntered(
  id: Text,
  inquiry_id: Text,
) at "/register/{id}/descendants/{inquiry_id}" in RegisterLayout {
  live parent = await Server.register.profile(id)
  live remembered = await Server.desk.not_entered(inquiry_id, id)

  <LineForm
    title="Enter a line below {hangul.romanize(@parent.details.name)}"
    start={:first(@parent.position.generation + 1)}
    remembered={@remembered}
    back="/desk/{inquiry_id}"
    on.save={
      _ = await Server.entries.add_descendants(id, value)
      router.push("/desk/{inquiry_id}")
    }
  >
    <p>
      "These are the names that the family gave. Fill in any blank, and say where they're recorded."
    </p>
  </LineForm>
}

view AddAncestors(id: Text) at "/register/{id}/ancestors" in RegisterLayout {
  live child = await Server.register.profile(id)

  <LineForm
    title="Enter a line above {hangul.romanize(@child.details.name)}"
    start={:above(@child.position.generation)}
    source={@child.details.source}
    on.save={
      _ = await Server.entries.add_ancestors(id, value)
      router.push("/register/{id}")
    }
  />
}

// The generation of a line's first person, or of the child of its last.
type Start = first(Int?) | above(Int)

fn generation_at(start: Start, position: Int, size: Int) -> Int? {
  match start {
    :first(generation) => generation.map(it => it + position)
    :above(generation) => generation - size + position
  }
}

view LineForm(
  title: Str,
  start: Start,
  source: Str = "",
  remembered: [Scripts] = [],
  back: Href = "/register",
  children: view(),
  on.save: NewLine,
) {
  var draft = Draft<NewLine>.blank().preset((edit new) => {
    if remembered.is_empty() { _ = new.people.add() }
    for given in remembered {
      edit added = new.people.add()

      // As in the older books, a name that's only known in hanja is the name itself.
      (name, hanja) = if given.spoken.is_empty() {
        (given.hanja, "")
      } else {
        (given.spoken, given.hanja)
      }

      if GivenName.of(name) is some(text) { added.name.set(text) }
      if ShortText.of(hanja) is some(text) { added.hanja.set(text) }
    }

    if Source.of(source) is some(book) { new.source.set(book) }
  })

  <form class="card" edits={edit @draft} key={1} on.submit={await on.save(form)}>
    <h2>{title}</h2>
    <p class="muted">
      "List the oldest first, so that each is the parent of the next. Leave out the surname, as the book does."
    </p>
    children()
    <ol class="chain">
      for i, entered in @draft.people key i {
        <li>
          <small class="muted">
            "Generation {generation_at(start, i, @draft.people.size).map(it => "{it}") else "…"}"
            if hangul.has_syllables(entered.name.text()) {
              ": {hangul.romanize(entered.name.text())}"
            }
          </small>
          <div class="person">
            <div>
              <input
                aria-label="Name {i + 1}"
                placeholder="Given name"
                value={edit @draft.people[i].name}
                required
              />
            </div>
            <div>
              <input
                aria-label="Hanja {i + 1}"
                placeholder="Hanja"
                value={edit @draft.people[i].hanja}
              />
            </div>
            <div>
              <input
                aria-label="Year of birth {i + 1}"
                placeholder="Born"
                inputmode="numeric"
                value={edit @draft.people[i].born}
              />
            </div>
          </div>
        </li>
      }
    </ol>
    <div class="row">
      <button type="button" on.click={_ = @draft.people.add()}>
        <Icon name={icons.plus}/>"Add their child"
      </button>
      if @draft.people.size > 1 {
        <button type="button" class="ghost" on.click={_ = @draft.people.pop()}>
          "Remove the last"
        </button>
      }
    </div>
    <Field
      label="Book and page"
      placeholder="Such as 1987 edition, vol. 3, p. 112"
      value={edit @draft.source}
      required
    />
    <Field label="Branch that begins with the first person, if any" value={edit @draft.branch}/>
    <footer>
      <button class="primary">"Save the line"</button>
      <button type="button" on.click={router.return_to(back)}>"Cancel"</button>
    </footer>
  </form>
}
