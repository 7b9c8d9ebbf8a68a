// One person's entry in the register.
import icons { Icon }
import ../../share/hangul
import ../../src/register { Profile, Relative }
import ./correction_forms { EntryButtons }
import ./parts { Name }
import ./register_screen { RegisterLayout }

view PersonScreen(id: Text) at "/register/{id}" in RegisterLayout {
  live profile = await Server.register.profile(id)
  live details = @profile.details

  <title>"{hangul.romanize(@details.name)} in the register"</title>
  <article class="card stack">
    <div class="row">
      <h2 class="person-name"><Name name={@details.name} hanja={@details.hanja}/></h2>
      <EntryButtons position={@profile.position}/>
    </div>
    <dl class="facts">
      <Fact label="Generation" text="{@profile.position.generation}"/>
      <Fact label="Branch" text={@profile.branch}/>
      <Fact label="Born" text={@details.born.map(year => "{year}") else ""}/>
      <Fact label="Also called" text={@details.other_names}/>
      <Fact label="Book and page" text={@details.source}/>
    </dl>
    if not @details.note.is_blank() { <blockquote class="prose">{@details.note}</blockquote> }
  </article>
  <div class="columns relatives">
    <Ancestors profile={@profile}/>
    <Children profile={@profile}/>
  </div>
}

view Fact(label: Str, text: Str) {
  if not text.is_blank() { <div><dt>{label}</dt> " " <dd>{text}</dd></div> }
}

view Ancestors(profile: Profile) {
  <div class="stack ancestors">
    <h3>"Ancestors"</h3>
    if profile.ancestors.is_empty() {
      <p class="muted">"None have been entered."</p>
    } else {
      <Relatives people={profile.ancestors} class="chain"/>
    }
    oldest = profile.ancestors.first()
    if (oldest?.generation else profile.position.generation) > 1 {
      <div>
        <a class="button" href="/register/{oldest?.id else profile.position.id}/ancestors">
          <Icon name={icons.arrow_up}/>
          "Enter earlier ancestors"
        </a>
      </div>
    }
  </div>
}

view Children(profile: Profile) {
  <div class="stack children">
    <h3>"Children"</h3>
    if not profile.children.is_empty() {
      <Relatives people={profile.children} class="list"/>
    } else if profile.placed.is_empty() {
      <p class="muted">"None have been entered."</p>
    }
    for family in profile.placed {
      <a class="relative placed" href="/desk/{family.inquiry_id}">
        <Name name={family.applicant}/>
        " "
        <span class="badge success">"Placed by inquiry"</span>
      </a>
    }
    <div>
      <a class="button" href="/register/{profile.position.id}/descendants">
        <Icon name={icons.arrow_down}/>
        "Enter descendants"
      </a>
    </div>
  </div>
}

view Relatives(people: [Relative], ...ol) {
  <ol ...>
    for relative in people {
      <li>
        <a class="relative" href="/register/{relative.id}">
          <Name name={relative.name} hanja={relative.hanja}/>
          " "
          <small class="muted">"Gen. {relative.generation}"</small>
        </a>
      </li>
    }
  </ol>
}
