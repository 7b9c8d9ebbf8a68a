// A confirmed placement, laid out for the family to keep.
import icons { Icon }
import ../../share/stage { Placement }
import ./parts { Name }

pub view Certificate(applicant: Str, placement: Placement) {
  <article class="certificate">
    <div class="finding">
      <span class="seal" aria-hidden="true"><Icon name={icons.network}/></span>
      <p class="muted">"The registrars have placed"</p>
      <h2>{applicant}</h2>
      <p class="place">
        "in generation {placement.generation}"
        if not placement.branch.is_empty() { " of the branch " <b>{placement.branch}</b> }
      </p>
      <p class="muted">"From the family book: {placement.source}"</p>
    </div>
    <ol aria-label="The line of descent">
      for ancestor in placement.line.reversed() key ancestor.generation {
        <li>
          <span class="generation">"{ancestor.generation}"</span>
          " "
          <Name name={ancestor.name} hanja={ancestor.hanja}/>
          if ancestor.born is some(year) { " " <small class="muted end">"born {year}"</small> }
        </li>
      }
      <li class="applicant">
        <span class="generation">"{placement.generation}"</span>
        " "
        <span class="name"><b>{applicant}</b></span>
      </li>
    </ol>
  </article>
}
