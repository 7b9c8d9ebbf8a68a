// What the desk makes of an open inquiry, and what it suggests doing next.
import ../../share/hangul
import ../../share/kin
import ../../src/comparison { Comparison, Suggestion }
import ../../src/inquiry { Forebears }

pub view Advice(answers: Forebears, comparison: Comparison, near_count: Int, children: view()) {
  <div class="card stack notice advice">
    if comparison.line_count == 0 {
      <NoLine answers={answers} namesakes={comparison.namesakes} near_count={near_count}/>
    } else if comparison.line_count == 1 {
      <h2>"One line fits."</h2>
      <p>
        "It matches the {answers.count(it => it is not none).with_noun("name", "names")} that the family gave. The books may hold other lines that haven't been entered, so check it there before you place them."
      </p>
    } else if comparison.suggestion is some(suggestion) {
      <h2>"{comparison.line_count} lines fit. Ask for the {suggestion.wanted.words()}."</h2>
      <Outcomes suggestion={suggestion}/>
    } else {
      <h2>"{comparison.line_count} lines fit, and no further name tells them apart."</h2>
      <p>
        "Enter earlier generations from the books, or go by other evidence, such as years of birth."
      </p>
    }
    if not comparison.forgotten.is_empty() {
      <p class="muted">
        "They also differ in the {comparison.forgotten.map(it => it.words()).join(" and the ")}, which the family doesn't know."
      </p>
    }
    children()
  </div>
}

const most_outcomes = 8

view Outcomes(suggestion: Suggestion) {
  live outcomes = suggestion.outcomes

  <p>
    if @outcomes.all(it => it.lines_left == 1) {
      "Any of these answers would settle it."
    } else {
      "Here is what each answer would leave."
    }
  </p>
  <ul class="outcomes">
    for outcome in @outcomes[..min(most_outcomes, @outcomes.size)] key outcome.name {
      <li>
        <b>{hangul.romanize(outcome.name)}</b>
        " leaves {outcome.lines_left.with_noun("line", "lines")}"
      </li>
    }
    if @outcomes.size > most_outcomes { <li>"and {@outcomes.size - most_outcomes} more"</li> }
  </ul>
  if suggestion.silent_lines > 0 {
    <p class="warning">
      "The register lacks that name for {suggestion.silent_lines.with_noun("line", "lines")}, which any answer would rule out. Enter it first, if the books have it."
    </p>
  }
}

// This lists names and not lines. Those that nearly fit are shown apart, in misfit_cards.stet.
view NoLine(answers: Forebears, namesakes: [Int], near_count: Int) {
  <h2>"No line in the register fits."</h2>
  <p>
    if near_count > 0 {
      <b>"{near_count.with_noun("line is", "lines are")} near."</b>
      " See what would explain the difference before you enter a new one."
    } else {
      "Their line may not have been entered yet, or the books may spell a name in another way. Follow a name to search for those that sound like it, and add the family's spelling to the right entry's other names."
    }
  </p>
  <ul class="outcomes">
    for i, answer in answers key i {
      name = answer else continue
      count = namesakes.get(i) else continue
      <li>
        "{kin.title(i + 1)} "
        <a href="/register?find={name}"><b>{name}</b></a>
        if count == 0 {
          ": nobody has this name"
        } else {
          ": {count.with_noun("person has", "people have")} this name"
        }
      </li>
    }
  </ul>
}
