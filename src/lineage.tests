import ./samples { forebears_in, register_of }

// Three men are called Yeong-su. One is Sang-ho's son, and two are his grandsons.
fn cousins() -> Register {
  register_of([
    ("top", "상호", ""),
    ("a", "동수", "top"),
    ("b", "동일", "top"),
    ("uncle", "영수", "top"),
    ("a1", "영수", "a"),
    ("b1", "영수", "b"),
    ("b2", "영철", "b"),
  ])
}

fn found(remembered: Str) -> List<Text> {
  register = cousins()
  register.fitting_lines(register.clues(forebears_in(remembered)))
}

test "every line that fits is found" {
  expect found("영수") == ["uncle", "a1", "b1"]
  expect found("영수 동일") == ["b1"]
  expect found("Yeong-su Dong-il Sang-ho") == ["b1"]
}

test "a blank stands for exactly one person" {
  expect found("영수 상호") == ["uncle"]
  expect found("영수 _ 상호") == ["a1", "b1"]
  expect found("영수 _ _ 상호") == []
  expect found("_ _ 상호") == ["a1", "b1", "b2"]
  expect found("_ 동일") == ["b1", "b2"]
}

test "the right names in the wrong places don't fit" {
  expect found(each("동일 영수", "영수 상호 동일", "영철 동수", "영수 동수 상호 상호")) == []
}

test "a name in Hangul finds someone who was entered in Latin letters" {
  register = register_of([("a", "Min-jun", ""), ("b", "민준", "")])
  expect register.lines_for([each("민준", "Min-jun")]) == ["a", "b"]
}

test "an empty register has no lines" { expect register_of([]).fitting_lines([:blank]) == [] }

test "a line is listed youngest first, and belongs to its nearest branch" {
  var register = cousins()
  register.entries["top"].person.details.branch = "Main"
  register.entries["b"].person.details.branch = "Younger"
  expect register.line("b1").map(it => it.id) == ["b1", "b", "top"]
  expect register.line("b1", most: 2).size == 2
  expect branch_of(register.line("b1")) == "Younger" and branch_of(register.line("a1")) == "Main"
}
