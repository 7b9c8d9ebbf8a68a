import ./lineage { Clue }
import ./person { Details, Person }

fn is_agreed(answer: Text?, name: Str, hanja: Str = "", other_names: Str = "") -> Bool {
  details = Details { name, hanja, other_names, source: "Vol. 1" }
  surnames = names.listed("김, Kim")
  agreeing([Echo(answer, surnames)], Entry("id", Person { details, generation: 1 }, surnames))[0]
}

test "a blank, a name that matches and one in Latin letters that sounds the same all agree" {
  expect is_agreed(none, "영수")
  expect is_agreed(
    each("영수", "김영수", "Yeong-su", "Young-soo", "Yŏng-su", "Kim, Young-soo", "김 Young-soo"),
    each("영수", "Yeong-su"),
  )
  expect not is_agreed(each("Dong-soo", "Park Young-soo", "Young"), "영수")
}

test "a name in Hangul doesn't agree by its sound, even beside a surname in Latin letters" {
  expect not is_agreed(each("용수", "Kim 용수", "Young 수"), "영수")
  expect not is_agreed("영수", "Young-soo")
}

test "hanja have to match where the entry has some" {
  expect is_agreed(each("Young-soo (永洙)", "永洙 (Kim Young-soo)"), "영수", hanja: "永洙")
  expect not is_agreed("Young-soo (永洙)", "영수", hanja: "英秀")
  expect not is_agreed("Young-soo", "永洙")
}

test "a name with its hanja agrees with someone who's entered under just one, if that one does" {
  expect is_agreed(each("영수 (永洙)", "Young-soo (永洙)"), each("영수", "Yeong-su", "永洙"))
  expect is_agreed("영수 (永洙)", "?", hanja: "永洙")
  expect not is_agreed("영수 (永洙)", each("용수", "英秀", "?"))
  expect not is_agreed("영수 (永洙)", "영주", hanja: "永洙")
}

test "the hanja that one family had added don't hide someone from the next" {
  expect is_agreed("영수 (永洙)", "영수", other_names: "英秀")
  expect not is_agreed("영수 (永洙)", "영주", other_names: "永洙")
}

test "as in the search, someone's other names have to match" {
  expect is_agreed("Cheong-gye", "영수", other_names: "청계")
  expect not is_agreed("Chung-kye", "영수", other_names: "청계")
}

fn entered(name: Str, other_names: Str = "") -> Entry {
  details = Details { name, hanja: "永洙", other_names, source: "Vol. 1" }
  Entry("id", Person { details, generation: 1 }, [])
}

test "the spelling to add is as the family wrote it, without the surname, hanja or commas" {
  (name, answer, spelling): (Str, Str, Text?) = each(
    ("영수", "Kim, Young-soo", "Young-soo"),
    ("영수", "Young Soo KIM (永洙)", "Young Soo"),
    ("영수", "永洙 (김Yŏng-su)", "Yŏng-su"),
    ("영수", "Young, Soo", "Young Soo"),
    ("한수", "Han Soo", "Han Soo"),  // Here Han is part of the given name.
    ("영수", "Kim Yeong-su (永洙)", none),
  )
  expect spellings_for(answer, entered(name), ["김", "Kim", "Han"])
    == [spelling].filter_map(it => copy it)
}

type Filler = Int where 0 <= it < 10

const fillers: [Str] = ["", " ", "-", ", ", "，", "、", "(", ")", "´", "\u{200b}"]

test "a name that agrees matches once its spelling has been added" (
  gaps: [Filler; 4],
  is_surname_last: Bool,
  has_hanja: Bool,
) {
  (surnames, [a, b, c, d]) = ([Text("Kim")], gaps.map(it => fillers[it][..])[..]) else never
  name = "{a}Young{b}ｓｏｏ{c}"
  answer = (if is_surname_last { "{name} Kim{d}" } else { "{d}Kim {name}" })
    + if has_hanja { " (永洙)" } else { "" }
  expect agreeing([Echo(answer, surnames)], entered("영수")) == [true]
  [spelling] = spellings_for(answer, entered("영수"), surnames) else never
  expect names.listed(spelling).map(it => names.key(it)) == ["youngsoo"]
  expect Clue.of(answer, surnames).fits(entered("영수", other_names: "청계, {spelling}"))
}

test "the form that the register lacks is added without the surname, and the name then matches" {
  (name, answer, added): (Str, Str, List<Text>) = each(
    ("갑수", "김갑수 (金甲洙)", ["甲洙"]),
    ("甲洙", "金甲洙（김 갑수）", ["갑수"]),
    ("甲洙", "Kim, Gap, su (甲洙)", ["Gap su"]),
    ("갑수", "Kap-soo Kim (甲、洙)", ["Kap-soo", "甲 洙"]),
    ("훈", "김훈 (金勳)", ["勳"]),
    ("금수", "금수 (金洙)", ["金洙"]),
    ("甲洙", "갑수 (甲秀) (甲洙)", ["갑수 甲秀"]),
  )
  (surnames, details) = (names.listed("김, 金, Kim"), Details { name, source: "Vol. 1" })
  before = Entry("id", Person { details, generation: 1 }, surnames)
  expect spellings_for(answer, before, surnames) == added
  with_them = Details { ..details, other_names: added.join(", ") }
  after = Entry("id", Person { details: with_them, generation: 1 }, surnames)
  expect Clue.of(answer, surnames).fits(after)
}
