// However the registrars have written their entries, the desk's advice has to be true of the people
// themselves.
import ../share/kin { Wanted }
import ./comparison { Comparison }
import ./inquiry { Answers, Forebears, Inquiry }
import ./lineage { Register }
import ./misfits
import ./samples { Entered, Name, register_of }

fn Entered.has(self, in_hanja: Bool) -> Bool {
  if in_hanja { @form.has_hanja } else { @form.has_spoken }
}

fn Name.answer(self, in_hanja: Bool, in_latin: Bool = false) -> Str {
  if in_hanja { @hanja } else if in_latin { @latin } else { @hangul }
}

type Fathers = List<Entered> where 2 <= it.size <= 4

// Each of these men has a son called Yeong-su, whose id is his father's position.
fn register_with(fathers: Fathers, surnames: [Text] = []) -> Register {
  var register = Register { entries: Map(), surnames }
  for i, father in fathers {
    line = register_of([("father {i}", father.written(), ""), ("{i}", "영수", "father {i}")])
    for id, entry in line.entries { register.entries[id] = entry }
  }

  register
}

fn compared(fathers: Fathers, forebears: Forebears, surnames: [Text] = []) -> Comparison {
  answers = Answers { applicant: "Grace Han", forebears }
  inquiry = Inquiry { answers, sent_at: Moment.epoch(), changed_at: Moment.epoch() }
  comparison.compare(register_with(fathers, surnames), inquiry, 1)
}

test "an answer in any script finds just those who are entered under that name" (
  fathers: Fathers,
  remembered: Name,
  in_hanja: Bool,
  in_latin: Bool,
) {
  answer = remembered.answer(in_hanja, in_latin)
  found = register_with(fathers).lines_for(["영수", answer])
  for i, father in fathers {
    expect found.has("{i}")
      == (father.has(in_hanja) and father.name.answer(in_hanja, in_latin) == answer)
  }
}

test "whatever forms a family gives, a line is shown unless the register has another name or none" (
  fathers: Fathers,
  remembered: Name,
  in_latin: Bool,
) {
  (spoken, register) =
    (remembered.answer(in_hanja: false, in_latin: in_latin), register_with(fathers))
  ways: List<(Text, List<Bool>)> = [
    (spoken, [false]),
    (remembered.hanja, [true]),
    ("{spoken} ({remembered.hanja})", [false, true]),
    ("{remembered.hanja}（{spoken}）", [false, true]),
  ]
  for (answer, forms) in ways {
    forebears: Forebears = ["영수", answer]
    shown =
      register.lines_for(forebears) + misfits.all(register, forebears).map(it => copy it.parent_id)
    for i, father in fathers {
      shared = forms.filter(in_hanja => father.has(in_hanja))
      is_same = shared.all(in_hanja => father.name.answer(in_hanja) == remembered.answer(in_hanja))
      expect shown.has("{i}") == (is_same and not shared.is_empty())
      expect register.lines_for(forebears).has("{i}") == (is_same and shared == forms)
    }
  }
}

fn are_known_apart(fathers: Fathers, in_hanja: Bool) -> Bool {
  Set.of(fathers.filter(it => it.has(in_hanja)).map(it => Text(it.name.answer(in_hanja)))).size > 1
}

test "a name is suggested just when the entries show that it differs" (fathers: Fathers) {
  in_hanja = not are_known_apart(fathers, in_hanja: false)
  expect compared(fathers, ["영수"]).suggestion?.wanted
    == if are_known_apart(fathers, in_hanja) { some(Wanted { back: 2, in_hanja }) } else { none }
}

test "the registrar is warned of each line that a true answer would rule out" (
  fathers: Fathers,
  in_latin: Bool,
) {
  suggestion = compared(fathers, ["영수"]).suggestion else return
  var lost = 0
  for i, father in fathers {
    left =
      compared(fathers, ["영수", father.name.answer(suggestion.wanted.in_hanja, in_latin)]).lines
    if not left.any(line => line.parent_id == "{i}") { lost += 1 }
  }

  expect suggestion.silent_lines == lost
}

test "each answer is listed, and leaves as many lines as was foretold" (fathers: Fathers) {
  surnames: List<Text> = ["한", "Han"]
  suggestion = compared(fathers, ["영수"], surnames).suggestion else return
  var reached = Set<Text>()
  for outcome in suggestion.outcomes {
    left = compared(fathers, ["영수", outcome.name], surnames)
    expect left.line_count == outcome.lines_left
    for line in left.lines { reached.add(line.parent_id) }
  }

  expect reached.size + suggestion.silent_lines == fathers.size
}
