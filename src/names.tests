import ./lineage { Clue, Entry }
import ./person { GivenName, Person }

const surnames: List<Text> = ["한", "韓", "Han"]

fn is_called(details: Details, remembered: GivenName) -> Bool {
  Clue.of(remembered, surnames).fits(Entry("id", Person { details, generation: 1 }, surnames))
}

fn called(name: Str) -> Details { Details { name, source: "Vol. 1" } }

test "a name is found in any script, however it's spaced, with or without the surname" {
  yeong_su = Details { ..called("영수"), hanja: "永洙", other_names: "Young-soo, 청계" }
  remembered = each(
    "영수",
    " 영 수 ",
    "한영수",
    "한 영수",
    "永洙",
    "韓永洙",
    "Yeong-su",
    "YEONG SU",
    "yeongsu",
    "Han Yeong-su",
    "Yeong-su Han",
    "Han, Young Soo",
    "청계",
    "Cheong-gye",
    "영수(永洙)",
    "永洙（영수）",
    "Yeong-su Han (韓永洙)",
    "Yeong-su (Han)",
  )
  expect is_called(yeong_su, remembered)
}

test "a name that's only alike isn't a match" {
  yeong_su = Details { ..called("영수"), hanja: "永洙" }
  remembered =
    each("영", "영수진", "용수", "英秀", "Young-soo", "김영수", "Kim Yeong-su", "한", "?")
  expect not is_called(yeong_su, remembered)
  expect readings("", surnames) == []
}

test "a name that's written with its hanja has to match in both" {
  expect not is_called(
    Details { ..called("영수"), hanja: "永洙" },
    each("영수 (英秀)", "영주 (永洙)"),
  )
  expect is_called(called("영수(永洙)"), each("영수", "永洙", "Yeong-su (永洙)"))
}

test "a name and its hanja can be told apart again, however each was punctuated" {
  (spoken, hanja) =
    (each("동수", "Dong-su (Han)", "(동수", "동수)"), each("東秀", "（東秀）", "東(秀"))
  both = each(combined(spoken, hanja), combined(hanja, spoken))
  expect parts(both).map(part => key(part)) == [key(spoken), "東秀"]
}

test combined {
  "", "東秀"                  => "東秀"
  "동수", "동일"              => "동일"
  "동수", "東秀"              => "동수 (東秀)"
  "東秀", "Dong-su"           => "Dong-su (東秀)"
  "동수 (東洙)", "東秀"       => "동수 (東秀)"
  "동수 (東洙)", "(東秀)"     => "동수 (東秀)"
  "동수 (東洙)", "동일(東一)" => "동일(東一)"
}

test "punctuation doesn't hide a surname, or pass for a name" {
  expect is_called(called("영수"), "Han,Yeong-su")
  expect readings(each("Nam Gung Min", "Min Nam Gung"), ["Namgung"]).has("min")
  expect key("´") == "" and listed("Young-soo，청계、淸溪") == ["Young-soo", "청계", "淸溪"]
}

test "a mark sets a surname apart unless it divides syllables, and none is a name" {
  dividers = "-‐‑–'`‘’·\u{AD}"
  for mark in (dividers + " \t\u{3000}!\"(),./:;?[]_~´¨“”…、。「」，．：？￣○□※").chars {
    expect key("{mark}{mark}") == ""
    expect readings("{mark} Han Yeong-su{mark}", surnames).has("yeongsu")
    for written in ["Han{mark}gil", "Gil{mark}Han"] {
      expect readings(written, surnames).has("gil") == not dividers.contains("{mark}")
    }
  }
}

test "a syllable of a given name isn't taken for the surname" {
  expect not is_called(called("수"), each("Han-su", "Hansu", "Su-han", "수한"))
  expect is_called(called("한수"), each("한수", "한한수", "Han-su", "Han Su", "Han Han-su"))
}

test "the ways that a keyboard may encode a name make no difference" {
  expect key("\u{F90A}") == key("金")
  expect key(unicode.nfd("영수")) == key("영수")
  expect is_called(called(unicode.nfd("영수")), "Yeong-su")
  expect key("\u{3164}\u{200B}") == ""
}

// Hangul are compared as Hangul wherever the register has them.
expect not is_called(called("선구"), "성우")
expect not is_called(Details { ..called("영수"), other_names: "Yong-su" }, "용수")

// In the older romanization, ŏ is eo. Dropping its mark would turn 영수 into 용수.
expect not is_called(called("용수"), "Yŏng-su")

test "the usual ways of spelling a name abroad have its sound" {
  (name, abroad) = each(
    ("영수", "Young-soo"),
    ("영수", "Yŏng-su"),
    ("병철", "Byung-chul"),
    ("기우", "Kee Woo"),
    ("승재", "Sung-jai"),
    ("재우", "Jae-woo"),
    ("수우", "Soo-woo"),
  )
  expect sound(key(abroad)) == sound(name) and sound(key(abroad)) != sound("동수")
}

fn with_and_without_surname(given: Str) -> List<Text> {
  // "正浩 (Han)" would be the name Han, with its hanja.
  bracketed = if is_hanja(given) { "韓" } else { "Han" }
  [given, "한{given}", "韓 {given}", "Han {given}", "{given} Han", "{given} ({bracketed})"]
}

test "whether an other name matches doesn't depend on which side wrote the surname" {
  given = ["정호", "正浩", "Peter", "J", "Dong-su", "철수진"]
  for entered in given {
    for other_names in with_and_without_surname(entered) {
      someone = Details { ..called("대근"), other_names }
      for remembered in given {
        for answer in with_and_without_surname(remembered) {
          expect is_called(someone, answer) == (remembered == entered)
        }
      }
    }
  }
}

test "a surname comes off both forms of an other name, but leaves no lone syllable" {
  someone = Details {
    ..called("한대근"),
    other_names: "한정호 (韓正浩), 한 훈, 韓勳, Han 민, Han-su, 김철호",
  }

  expect is_called(someone, each("정호 (正浩)", "한훈", "韓勳"))
  expect not is_called(someone, each("훈", "Hun", "勳", "민", "Su", "철호", "대근"))
}
