// Correcting an entry, moving it and removing it.
import calls
import editing { Draft }
import router
import widgets/combobox
import widgets/dialog
import ../../share/hangul
import ../../src/corrections
import ../../src/person { Generation, ShortText }
import ../../src/register { Position, Relative }
import ./layout { Field }
import ./register_screen { RegisterLayout, whereabouts }

view CorrectEntry(id: Text) at "/register/{id}/correct" in RegisterLayout {
  live profile = await Server.register.profile(id)
  var draft = Draft.of(@profile.details)

  <form
    class="card"
    edits={edit @draft}
    key={id}
    on.submit={
      await Server.corrections.correct(id, form)
      router.push("/register/{id}")
    }
  >
    <h2>"Correct the entry for {hangul.romanize(@profile.details.name)}"</h2>
    <Field label="Given name" value={edit @draft.name} required/>
    <Field label="Hanja" value={edit @draft.hanja}/>
    <div>
      <label>
        "Other names"
        <input value={edit @draft.other_names} aria-label="Other names"/>
        <small>
          "A courtesy name, a pen name, a legal name or another spelling, with commas between. Each counts as a match."
        </small>
      </label>
    </div>
    <Field label="Year of birth" inputmode="numeric" value={edit @draft.born}/>
    <Field label="Branch that begins with them, if any" value={edit @draft.branch}/>
    <Field label="Book and page" value={edit @draft.source} required/>
    <label>"Note" <textarea value={edit @draft.note}></textarea></label>
    <footer>
      <button class="primary">"Save the entry"</button>
      <button type="button" on.click={router.push("/register/{id}")}>"Cancel"</button>
    </footer>
  </form>
}

pub view EntryButtons(position: Position) {
  live decision = calls.deciding_on(position)
  live name = hangul.romanize(position.name)
  var is_moving = false

  fn remove() {
    parent_id = copy position.parent_id
    if await dialog.confirm(
      "Remove {@name} from the register?",
      accept: "Remove them",
      is_destructive: true,
    ) {
      await Server.corrections.remove(@decision.seen)
      router.replace(if parent_id is some(id) { "/register/{id}" } else { "/register" })
    }
  }

  <div class="row end">
    <a class="button" href="/register/{position.id}/correct">"Correct"</a>
    <button class="ghost" on.click={@is_moving = true}>"Move"</button>
    if position.child_ids.is_empty() {
      <button class="ghost" on.click={await remove()}>"Remove"</button>
    }
  </div>
  if @is_moving {
    <dialog.Dialog aria-label="Move {@name}" class="stack" on.close={@is_moving = false}>
      <h2>"Move {@name}"</h2>
      <p class="muted">"Their descendants go with them, and the generations are counted again."</p>
      <form
        on.submit={
          await Server.corrections.attach(@decision.seen, form)
          @is_moving = false
        }
      >
        <ParentPicker/>
        <div><button class="primary">"Put under this parent"</button></div>
      </form>
      <hr/>
      <form
        on.submit={
          await Server.corrections.detach(@decision.seen, form)
          @is_moving = false
        }
      >
        <Field
          label="Or start a line with them, in generation"
          name="generation"
          inputmode="numeric"
          value="{position.generation}"
          required
        />
        <div class="row">
          <button>"Start a line"</button>
          <button type="button" class="ghost end" on.click={@is_moving = false}>"Cancel"</button>
        </div>
      </form>
    </dialog.Dialog>
  }
}

view ParentPicker() {
  var typed: ShortText = ""
  live found = Server.register.search(@typed)

  <label>
    "Their parent"
    <combobox.SearchableSelect
      name="parent_id"
      options={@found.map(results => options(results.people))}
      no_options="Nobody has that name."
      placeholder="Type a name"
      style.width="100%"
      required
      on.search={@typed = ShortText.of(value) else ""}
    />
  </label>
}

// The field goes by an option's label, so namesakes whom nothing else tells apart are numbered.
fn options(people: [Relative]) -> List<combobox.Option> {
  var counts = Map<Text, Int>(), found = List<combobox.Option>()
  for relative in people {
    name = "{hangul.romanize(relative.name)} {relative.hanja}"
    label = "{name.trim()} ({whereabouts(relative)})"
    count = (counts.get(label) else 0) + 1
    counts[label] = count
    found.push(combobox.Option {
      value: relative.id,
      label: if count == 1 { label } else { "{label}, no. {count}" },
    })
  }

  found
}
