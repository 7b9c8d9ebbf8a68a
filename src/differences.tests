import ./lineage { Register }
import ./samples { Given, drawn_register, register_of }

fn lines_for(register: Register, forebears: [GivenName?]) -> List<List<Entry>> {
  register.fitting_lines(register.clues(forebears)).map(id => register.line(id))
}

// Three men called Yeong-su descend from Sang-ho's two sons. Two of them have a father called
// Dong-su, which the book writes in different hanja.
fn cousins() -> Register {
  register_of([
    ("top", "상호", ""),
    ("a", "병철", "top"),
    ("b", "병국", "top"),
    ("a1", "동수/東洙", "a"),
    ("a2", "동일/東一", "a"),
    ("b1", "동수/東秀", "b"),
    ("x", "영수/永洙", "a1"),
    ("y", "영수", "a2"),
    ("z", "영수/永洙", "b1"),
  ])
}

test "the further names are the unnamed generations that differ, nearest first" {
  lines = lines_for(cousins(), ["영수"])
  expect further_names(lines, ["영수"]) == [Wanted { back: 2 }, Wanted { back: 3 }]
  expect further_hanja(lines, ["영수"]) == []
  expect outcomes(lines, Wanted { back: 2 }, [])
    == [Outcome { name: "동수", lines_left: 2 }, Outcome { name: "동일", lines_left: 1 }]
}

test "a blank comes before the generations beyond the family's memory" {
  forebears: List<GivenName?> = [none, "동수"]
  expect further_names(lines_for(cousins(), forebears), forebears) == [Wanted { back: 3 }]

  register = register_of([
    ("a", "병철", ""), ("b", "병국", ""), ("a1", "동수", "a"), ("b1", "동수", "b"),
    ("x", "영수", "a1"), ("y", "영철", "b1"),
  ])
  expect further_names(lines_for(register, forebears), forebears)
    == [Wanted { back: 1 }, Wanted { back: 3 }]
}

test "a name that's been given may still differ in its hanja" {
  lines = lines_for(cousins(), ["영수", "동수"])
  expect further_hanja(lines, ["영수", "동수"]) == [Wanted { back: 2, in_hanja: true }]
  expect outcomes(lines, Wanted { back: 2, in_hanja: true }, [])
    == [Outcome { name: "東洙", lines_left: 1 }, Outcome { name: "東秀", lines_left: 1 }]
}

test "a blank is wanted in hanja if the names there sound the same" {
  register = register_of([
    ("a", "동수/東洙", ""), ("b", "동수/東秀", ""), ("x", "영수", "a"), ("y", "영수", "b"),
  ])
  expect further_names(lines_for(register, ["영수"]), ["영수"])
    == [Wanted { back: 2, in_hanja: true }]
}

test "a line that stops short doesn't differ, but is counted as silent" {
  register = register_of([("a", "동수", ""), ("x", "영수", "a"), ("y", "Yeong-su", "")])
  lines = lines_for(register, ["Yeong-su"])
  expect lines.size == 2 and further_names(lines, ["Yeong-su"]) == []
  expect count_silent(lines, Wanted { back: 2 }) == 1
}

test "someone who is entered only in hanja doesn't differ from a namesake" {
  register = register_of([
    ("a", "상호", ""), ("b", "규현", ""), ("a1", "泰植", "a"), ("b1", "태식/泰植", "b"),
    ("x", "영수", "a1"), ("y", "영수", "b1"),
  ])
  lines = lines_for(register, ["영수"])
  expect further_names(lines, ["영수"]) == [Wanted { back: 3 }]
  expect count_silent(lines, Wanted { back: 2 }) == 1
}

test "a true answer keeps the family's line, and leaves as many as was foretold" (
  rows: List<(Given, u8)>,
  pick: u8,
) {
  if rows.is_empty() { return }
  register = drawn_register(rows)
  true_line = register.line("{Int(pick) % rows.size}")
  var forebears: List<GivenName?> = [true_line[0].person.details.name]
  loop {
    lines = lines_for(register, forebears)
    wanted = further_names(lines, forebears).first() else break
    name = (true_line.get(wanted.back - 1) else break).person.details.name
    while forebears.size < wanted.back { forebears.push(none) }
    forebears[wanted.back - 1] = name

    left = lines_for(register, forebears)
    expect left.has(true_line) and left.size < lines.size
    expect outcomes(lines, wanted, []).has(Outcome { name, lines_left: left.size })
  }
}
