import ./person { Details, Person }

fn is_agreed(answer: Text?, name: Str, hanja: Str = "", other_names: Str = "") -> Bool {
  details = Details { name, hanja, other_names, source: "Vol. 1" }
  agreeing([Echo(answer, ["김", "Kim"])], Entry("id", Person { details, generation: 1 }))[0]
}

test "a blank, a name that matches and one in Latin letters that sounds the same all agree" {
  expect is_agreed(none, "영수")
  expect is_agreed(
    each("영수", "김영수", "Yeong-su", "Young-soo", "Yŏng-su", "Kim, Young-soo", "김 Young-soo"),
    each("영수", "Yeong-su"),
  )
  expect not is_agreed(each("Dong-soo", "Park Young-soo", "Young"), "영수")
}

test "a name in Hangul doesn't agree by its sound, even beside a surname in Latin letters" {
  expect not is_agreed(each("용수", "Kim 용수", "Young 수"), "영수")
  expect not is_agreed("영수", "Young-soo")
}

test "hanja still have to match" {
  expect is_agreed(each("Young-soo (永洙)", "永洙 (Kim Young-soo)"), "영수", hanja: "永洙")
  expect not is_agreed("Young-soo (永洙)", "영수", hanja: each("", "英秀"))
  expect not is_agreed("Young-soo", "永洙")
}

test "as in the search, someone's other names have to match" {
  expect is_agreed("Cheong-gye", "영수", other_names: "청계")
  expect not is_agreed("Chung-kye", "영수", other_names: "청계")
}
