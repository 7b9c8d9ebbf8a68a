// The register, as a tree or a search, beside whichever entry or form is open.
import calls
import editing { Draft }
import icons { Icon }
import router
import extra/tree_view
import widgets/toasts
import ../../share/hangul
import ../../src/corrections
import ../../src/person { ShortText }
import ../../src/register { Relative }
import ./layout { Shell }
import ./parts { Name }

pub view RegisterLayout(children: view()) in Shell {
  live overview = await Server.register.overview()
  live selected = router.segments().get(1)
  var typed: Text = router.query("find") else ""

  <title>"The register"</title>
  <header>
    <hgroup>
      <h1>"The register"</h1>
      <p>"{@overview.size.with_noun("person", "people")} entered from the family books"</p>
    </hgroup>
    <a class="button" href="/register/new"><Icon name={icons.plus}/>"Enter a new line"</a>
  </header>
  <div class="register">
    if @overview.size > 0 {
      <div class="card stack index">
        <input
          type="search"
          aria-label="Find a name"
          placeholder="Find a name"
          maxlength="60"
          value={edit @typed}
        />
        if @typed.is_blank() {
          <FamilyTree selected={@selected}/>
        } else if ShortText.of(@typed) is some(words) {
          <SearchResults typed={words}/>
        }
      </div>
    }
    <div class="stack entry">children()</div>
  </div>
}

view FamilyTree(selected: Text?) {
  var open_ids = List<Text>()
  live fresh = Server.register.tree(@open_ids, selected)
  live items = calls.keep_previous(@fresh)

  <tree_view.Tree
    items={@items.value else []}
    label="Lines of descent"
    class="tree"
    selected={selected}
    selects_branches={true}
    on.select={router.push("/register/{value}")}
    on.request={@open_ids = value}
  />
}

view SearchResults(typed: ShortText) {
  live fresh = Server.register.search(typed)
  live found = calls.keep_previous(@fresh)

  if @found.value is some(results) {
    <p class="muted" role="status">
      "{results.total.with_noun("person", "people")} found"
      if results.total > results.people.size {
        ", of whom the first {results.people.size} are here"
      }
    </p>
    <ul class="list results">
      for relative in results.people {
        <li>
          <a href="/register/{relative.id}"><Name name={relative.name} hanja={relative.hanja}/></a>
          <small class="end">{whereabouts(relative)}</small>
        </li>
      }
    </ul>
  }
}

pub fn whereabouts(relative: Relative) -> Text {
  var words = "Generation {relative.generation}"
  if relative.born is some(year) { words.add(", born {year}") }
  if relative.parent is some(parent) { words.add(", child of {hangul.romanize(parent)}") }
  words
}

view RegisterHome() at "/register" in RegisterLayout {
  live overview = await Server.register.overview()
  var draft = Draft.of(@overview.surnames)

  <div class="empty">
    <Icon name={icons.book_open}/>
    if @overview.size == 0 {
      <h2>"The register is empty"</h2>
      <p>
        "You needn't copy a whole book. Enter the lines that inquiries lead to, and join them up later."
      </p>
    } else {
      <p>"Choose someone to read their entry, or to enter the people above or below them."</p>
    }
  </div>
  <form
    class="card"
    edits={edit @draft}
    key={1}
    on.submit={
      await Server.corrections.set_surnames(form)
      toasts.show("The surname is saved.", kind: :success)
    }
  >
    <h2>"The lineage's surname"</h2>
    <p class="muted">
      "The register holds given names, as the books do, but families often put the surname in. List it in Hangul, in hanja and in each spelling that they may use, with commas between, and their names will match either way."
    </p>
    <div>
      <input
        aria-label="Ways of writing the surname"
        placeholder="Such as Lee, Yi, Rhee"
        value={edit @draft}
      />
    </div>
    <footer><button>"Save the surname"</button></footer>
  </form>
}
