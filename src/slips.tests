import server/scenarios
import ../share/hangul
import ./account { joined, signed_in }
import ./applicant_steps { inquire }
import ./main { play }
import ./registrar_steps { ask_for, close, enter, reopen }
import ./samples { begin_branch, forebears_in, register_of }
import ./scenes { Scene, enter_family, enter_one_line, scene }

fn slip(message: Str) -> Text? {
  register = register_of([
    ("top", "인수", ""),
    ("a", "동수/東洙", "top"),
    ("b", "태식", "top"),
    ("a1", "영수/永洙", "a"),
  ])
  first_in(message, register, forebears_in("Yeong-su"))
}

test "a name from a line that fits is caught, in any script" {
  expect slip("Was it Dong-su?") == "Dong-su?"
  expect slip("할아버지가 한동수이십니까?") == "한동수이십니까?"
  expect slip("Is it written 永洙 there?") == "永洙"
}

test "a name is caught when it's written as two words" {
  expect slip("Was it Dong su?") == "Dong su?"
  expect slip("It may be Han Dong Su's line.") == "Dong Su's"
  expect slip("東 洙") == "東 洙"
}

test "a short name is caught, and so is a name that's spelled as it is abroad" {
  expect slip("Was he In-su?") == "In-su?" and slip("It's Insu's line.") == "Insu's"
  expect slip("Was it Dong-soo?") == "Dong-soo?" and slip("Or Tong Su?") == "Tong Su?"
}

test "the family's own names, other people's and ordinary words pass" {
  expect slip(
    each(
      "Who was Yeong-su's father?",
      "영수 씨의 부친",
      "Who was Young-soo's father?",
      "Tae-sik",
      "Yeong Su",
      "Ask Mr Dong, surely.",
      "Try the insurance papers.",
      "Insurance papers may have it.",
    )
  ) is none
}

test "a name of one syllable is caught only where it's unlikely to be a word" {
  register =
    register_of([("a", "인", ""), ("b", "열", "a"), ("c", "원/源", "b"), ("d", "영수", "c")])
  forebears = forebears_in("영수")
  expect first_in(each("Was he Won?", "韓源입니까?"), register, forebears) is not none
  expect first_in(
    each("In short, no.", "Your aunt won't know.", "원본이 있습니까?"),
    register,
    forebears,
  ) is none
}

type Syllable = Int where 0 <= it < 6
type Depth = Int where 2 <= it <= 40

// Some syllables that begin and end names, and how each may be spelled abroad.
const firsts: [(Str, Str)] = [
  ("인", "in"), ("수", "soo"), ("지", "jee"), ("기", "ki"), ("병", "byung"), ("재", "jai"),
]

const seconds: [(Str, Str)] = [
  ("수", "soo"), ("호", "ho"), ("우", "woo"), ("철", "chul"), ("성", "sung"), ("기", "kee"),
]

test "a name of two syllables is caught however far back it is, and however it's written" (
  first: Syllable,
  second: Syllable,
  back: Depth,
) {
  ((one, one_abroad), (two, two_abroad)) = (firsts[first], seconds[second])
  (ids, name) = (List.filled_by(back + 1, i => "{i}"), one + two)
  var rows: List<(Str, Str, Str)> = [(ids[back], name, "")]
  for i in reverse 1..back {
    rows.push((ids[i], if i == 1 { "영호" } else { "동일" }, ids[i + 1]))
  }

  (register, latin) = (register_of(rows), hangul.romanize(name))
  abroad = "{hangul.capitalized(one_abroad)}-{two_abroad}"
  for written in [
    name + "입니까",
    latin,
    latin.replace("-", ""),
    latin.replace("-", " - "),
    abroad,
  ] {
    message = "Was it {written}'s line?"
    expect first_in(message, register, forebears_in("영호")) is not none
  }
}

// A branch has just one field, so registrars put its scripts together in many ways.
const entered_branches: [Str] = [
  "문간공파 (文簡公派)",
  "文簡公派(문간공파)",
  "문간공파 文簡公派",
  "문간공 파, 文簡公 派",
  "문간공파 (文簡公派, Mungangong-pa)",
]

const written_branches: [Str] = [
  "문간공파이신가요", "한씨문간공파", "문간공 파이신가요", "文簡公派", "文簡公 派입니까",
  "Mungangong-pa", "mungangongpa", "Mun-gan-gong-pa's", "Mun gan gong pa", "Moonkankong-pa",
]

test "a branch is caught just if it begins in a line that fits, however it's entered and written" (
  back: Depth,
  is_in_line: Bool,
) {
  ids = List.filled_by(back + 1, i => "{i}")
  var rows: List<(Str, Str, Str)> = [(ids[back], "상호", ""), ("uncle", "태식", ids[back])]
  for i in reverse 1..back {
    rows.push((ids[i], if i == 1 { "영호" } else { "동일" }, ids[i + 1]))
  }

  // A nearer branch mustn't hide the one that it's part of.
  var register = register_of(rows)
  begin_branch(edit register, "1", "충정공파")
  founder = if is_in_line { ids[back] } else { "uncle" }
  forebears = forebears_in("영호")
  expect first_in("충정공파?", register, forebears) is not none
  for entered in entered_branches {
    begin_branch(edit register, founder, entered)
    for written in written_branches {
      expect (first_in("Is it {written}?", register, forebears) is not none) == is_in_line
    }

    expect first_in("Which branch (派), or pa? 어느 파인지 아십니까?", register, forebears) is none
  }
}

test "a name of several words is caught, unless the family gave it" {
  var register = register_of([("a", "Mary Ann Lee", ""), ("b", "영수", "a")])
  begin_branch(edit register, "a", "Andong Elder House")
  begin_branch(edit register, "b", each("?", "영수"))
  forebears = forebears_in("영수")
  expect first_in("Is it the Andong Elder House line?", register, forebears) == "Andong Elder House"
  expect first_in("Was she Mary Ann Lee?", register, forebears) == "Mary Ann Lee?"
  expect first_in("Was 영수 the elder of the house?", register, forebears) is none
}

test "a question, a finding or a reopening that names a candidate isn't sent" with scenarios {
  play(() => {
    Scene { rae, id, .. } = scene("영수")
    _ = enter_family(rae)
    expect ask_for(rae, id, 2, message: "Was he Dong-il?") fails e
      and e.message.contains("Dong-il?")
    expect close(rae, id, "It may be 병국's line.") fails e and e.message.contains("names someone")
    close(rae, id)
    expect reopen(rae, id, "We've found Byeong guk.") fails e
      and e.message.contains("names someone")
  })
}

test "a question, a finding or a reopening that names a candidate's branch isn't sent"
    with scenarios {
  play(() => {
    rae = signed_in("admin")
    _ = enter(rae, "상호 동수 영수", branch: "충정공파")
    _ = enter(rae, "병철 동수 영수", branch: "문간공파 (文簡公派)")
    id = inquire(joined("ann"), "영수 동수")
    telling = each("혹시 충정공파이신가요?", "Are you of 文簡公派?", "Is it Chungjeonggong-pa?")
    for harmless in ["Do you know your branch?", "어느 파인지 아십니까?"] {
      expect ask_for(rae, id, 3, message: telling) fails e and e.message.contains("a branch")
      ask_for(rae, id, 3, message: harmless)
      expect close(rae, id, telling) fails e and e.message.contains("a branch")
      close(rae, id, harmless)
      expect reopen(rae, id, telling) fails e and e.message.contains("a branch")
      reopen(rae, id, harmless)
    }
  })
}

test "a name from any near line is caught, but only while no line fits" {
  var rows: List<(Str, Str, Str)> = [
    ("a", "상호", ""), ("b", "동수", "a"), ("c", "영수", "b"), ("uncle", "태식", "a"),
  ]
  for son in ["민수", "민준", "민철", "민기", "민우"] { rows.push((son, son, "c")) }
  forebears = forebears_in("민호 Young-soo 동수")

  // The last of these is on the second page, and the family hasn't given the book's spelling.
  telling = each("상호?", "Was it Min-soo?", "영수?", "Yeong-su?", "민우?")
  expect first_in(telling, register_of(rows), forebears) is not none
  expect first_in("Was Young-soo the son of 동수, or of 태식?", register_of(rows), forebears)
    is none

  rows.extend([("x", "동수", ""), ("y", "Young-soo", "x"), ("z", "민호", "y")])
  expect first_in(telling, register_of(rows), forebears) is none
}

test "a question, a finding or a reopening that gives away a near line isn't sent" with scenarios {
  play(() => {
    Scene { rae, id, .. } = scene("영수 동수 상호")
    _ = enter_one_line(rae)
    telling = each("Was it 병철?", "충정공파이신가요?")
    expect ask_for(rae, id, 3, message: telling) fails e and e.message.contains("mustn't see")
    expect close(rae, id, telling) fails e and e.message.contains("mustn't see")
    close(rae, id, "상호 isn't the father of 동수.")
    expect reopen(rae, id, telling) fails e and e.message.contains("mustn't see")
  })
}

test "a question or a finding isn't sent if only punctuation sets a candidate's name apart"
    with scenarios {
  play(() => {
    Scene { rae, id, .. } = scene("영수 동수")
    _ = enter_one_line(rae)
    for oldest in ["인수", "인호"] { _ = enter(rae, "{oldest} 동수 영수") }
    for telling in [
      "Was it In-su/In-ho?",
      "Was it In-su,In-ho?",
      "His father—In-su—was from Andong.",
    ] {
      expect ask_for(rae, id, 3, message: telling) fails e and e.message.contains("mustn't see")
      expect close(rae, id, telling) fails e and e.message.contains("mustn't see")
    }

    harmless = each("Do you know the year and/or the town?", "Was Yeong-su/Dong-su born in Andong?")
    ask_for(rae, id, 3, message: harmless)
    close(rae, id, harmless)
  })
}

fn slip_among_many(message: Str) -> Text? {
  var register = register_of([
    ("a", "Mary Ann Lee", ""), ("b", "원", "a"), ("c", "병철", "b"), ("d", "인수/仁洙", "c"),
    ("e", "영수", "d"),
  ])
  begin_branch(edit register, "a", "문간공파")
  first_in(message, register, forebears_in("영수"))
}

const written_names: [Str] = [
  "In-su", "Insu", "In su", "In - su", "In'su", "In·su", "In–su", "I.N.S.U", "In-su's", "In-soo",
  "Won", "Byung-chul", "Byung chul", "인수", "인 수", "仁 洙", "Mary Ann Lee", "Mun gan gong pa",
  "Moon·kan·kong·pa",
]

const marks: List<Text> =
  " /,.;:?!()[\"“&|+_~—–…·、，\u{ff0f}「→".char_list().map(c => "{c}") + ["--", "'/'", "-/"]

type Mark = Int where 0 <= it < marks.size

test "a name that's caught between spaces is caught between any marks" (before: Mark, after: Mark) {
  for name in written_names {
    expect slip_among_many("Was it {name} or not?") is not none
    expect slip_among_many("Was it{marks[before]}{name}{marks[after]}or not?") is not none
  }

  for word in ["Young-soo", "Insurance", "won", "Won't", "Won’t", "Ji-Won", "Won‑ho", "Min-su"] {
    expect slip_among_many("Was it{marks[before]}{word}{marks[after]}or not?") is none
  }
}

test "a refusal quotes a name between spaces before one that only a mark sets apart"
    with scenarios {
  play(() => {
    Scene { rae, id, .. } = scene("영수 동수")
    for older in ["병철 인수", "인호"] { _ = enter(rae, "{older} 동수 영수") }
    for (message, quoted) in [
      ("Was it In-ho/In-su?", "“In-ho”"),
      ("Was it In-ho/In-su, or 병철?", "“병철?”"),
      ("Was it In·su?", "“In·su?”"),
    ] {
      expect ask_for(rae, id, 3, message: message) fails e and e.message.starts_with(quoted)
    }
  })
}
