// Writes Korean given names in Latin letters, by the Revised Romanization. That system spells a
// name one syllable at a time, without the changes of sound between syllables.

const initials: [Str] = [
  "g", "kk", "n", "d", "tt", "r", "m", "b", "pp", "s", "ss", "", "j", "jj", "ch", "k", "t", "p",
  "h",
]

const vowels: [Str] = [
  "a", "ae", "ya", "yae", "eo", "e", "yeo", "ye", "o", "wa", "wae", "oe", "yo", "u", "wo", "we",
  "wi", "yu", "eu", "ui", "i",
]

const finals: [Str] = [
  "", "k", "k", "k", "n", "n", "n", "t", "l", "k", "m", "l", "l", "l", "p", "l", "m", "p", "p", "t",
  "t", "ng", "t", "t", "k", "t", "p", "t",
]

pub fn is_syllable(c: Char) -> Bool { c is '가'..='힣' }

pub fn has_syllables(text: Str) -> Bool {
  for c in text.chars {
    if is_syllable(c) { return true }
  }

  false
}

// Whatever isn't Hangul is left as it is.
pub fn romanize(name: Str) -> Text {
  var written = "", is_in_word = false
  for c in name.chars {
    if not is_syllable(c) {
      written.push_char(c)
    } else if is_in_word {
      written.add("-{spell(c)}")
    } else {
      written.add(capitalized(spell(c)))
    }

    is_in_word = is_syllable(c)
  }

  written
}

// Unicode lists the syllables by initial, then by vowel, and then by final.
fn spell(syllable: Char) -> Text {
  position = Int(syllable) - 0xAC00
  (opening, final) = (position / finals.size, position % finals.size)
  "{initials[opening / vowels.size]}{vowels[opening % vowels.size]}{finals[final]}"
}

// `word` has to begin with an ASCII character.
pub fn capitalized(word: Str) -> Text { "{word[..1].upper_ascii()}{word[1..]}" }

expect romanize("영수") == "Yeong-su"
expect romanize("병철") == "Byeong-cheol"
expect romanize("복남") == "Bok-nam"
expect romanize("김 의권") == "Gim Ui-gwon"
expect romanize("가힣") == "Ga-hit"
expect romanize("Grace 永洙") == "Grace 永洙"
