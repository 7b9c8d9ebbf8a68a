// The family's answers beside the lines that fit them. As in the books, each generation has a band.
import ../../share/kin
import ../../src/comparison { Comparison, Forebear, Line }
import ../../src/inquiry { Forebears }
import ./parts { Name }

pub view Board(answers: Forebears, comparison: Comparison, buttons: view(Line)) {
  <div class="board" tabindex="0" role="region" aria-label="The lines that fit">
    <table>
      <thead>
        <tr>
          <th scope="col">"The family remembers"</th>
          for line in comparison.lines key line.parent_id {
            <th scope="col">
              <div class="heading">
                <div>
                  "Line {line.number} "
                  <small>
                    if line.branch.is_empty() { "No branch entered" } else { {line.branch} }
                  </small>
                </div>
                buttons(line)
              </div>
            </th>
          }
        </tr>
      </thead>
      <tbody>
        for back in 1..=comparison.depth {
          <Band back={back} answers={answers} comparison={comparison}/>
        }
      </tbody>
    </table>
  </div>
}

view Band(back: Int, answers: Forebears, comparison: Comparison) {
  live answer = answers.get(back - 1) else none
  live difference = comparison.differences.first_where(it => it.back == back)

  <tr
    class.suggested={comparison.suggestion?.wanted.back == back}
    class.named={@answer is not none}
  >
    <th scope="row">
      <small>{kin.title(back)}</small>
      " "
      <span class="answer">
        {@answer else if back <= answers.size { "Blank" } else { "Not given" }}
      </span>
      if @difference is some(wanted) {
        " "
        <span class="badge warning">
          if wanted.in_hanja { "Hanja differ" } else { "Names differ" }
        </span>
      }
    </th>
    for line in comparison.lines key line.parent_id {
      <td>
        if line.forebears.get(back - 1) is some(forebear) {
          <Cell forebear={forebear}/>
        } else if back == line.forebears.size + 1 and line.forebears.last() is some(oldest) {
          <a class="missing" href="/register/{oldest.id}">"The register stops here"</a>
        }
      </td>
    }
  </tr>
}

pub view Cell(forebear: Forebear) {
  live details = forebear.details

  <a class="forebear" href="/register/{forebear.id}" title={@details.source}>
    <Name name={@details.name} hanja={@details.hanja}/>
    " "
    <small>
      "Gen. {forebear.generation}"
      if @details.born is some(year) { ", born {year}" }
      if not @details.other_names.is_blank() { ", also {@details.other_names}" }
    </small>
  </a>
}
