// Comparing the names that families remember with those in the register. A match is never a guess:
// two spellings in one script are the same name only if they differ in case, spacing or
// punctuation.
//
// Names are compared by their `key`s. These types make each side ready for that:
// - `Scripts` is a name as it was typed, split into its spoken form and its hanja. It's for showing
//   a name and for filling in forms.
// - `Written` has the keys of the name that someone is entered under, one for each script. An
//   `Entry`, in lineage.stet, holds that and their `spellings`, which take in their other names.
// - An answer has one `Part`, or two if it comes with its hanja. A Part has a `Reading` for each
//   key that it may stand for, with or without a surname. Those are in lineage.stet too.
// - A `Clue` is a blank, or an answer's Parts. It fits an Entry if each Part matches, and that's
//   what makes a line fit.
// - An `Echo`, in agreement.stet, is the same Parts along with their sounds. It says whether the
//   answer agrees with an Entry, which is what makes a line near or a lookalike.
import text_search
import unicode
import ../share/hangul
import ./person { Details }

// ## Keys and forms

// What's left of a name to compare. Normalizing matters for hanja too, since Korean keyboards have
// second copies of characters with two readings, such as 金 and 李.
pub fn key(name: Str) -> Text {
  var letters = "", is_in_word = false
  for c in unicode.fold_full(unicode.nfkc(name)).chars {
    if unicode.is_default_ignorable(c) { continue }

    // An accent with no letter under it, as in ´, is only punctuation.
    is_in_word = unicode.is_word_char(c) and (is_in_word or unicode.mark_category(c) is none)
    if is_in_word { letters.push_char(c) }
  }

  letters
}

pub fn in_latin(name_key: Str) -> Text { key(hangul.romanize(name_key)) }

// Splits a name that's written with its hanja, as in "동수 (東秀)". Any other is all one part.
pub fn parts(name: Str) -> List<Text> {
  claim result == [name] or result.size == 2

  inside = unicode.nfkc(name).trim().strip_suffix(")") else return [name]
  (first, some(second)) = inside.cut_last('(') else return [name]
  has_both = not key(first).is_empty() and not key(second).is_empty()
  if has_both and is_hanja(first) != is_hanja(second) {
    [first.trim(), second.trim()]
  } else {
    [name]
  }
}

pub fn is_hanja(name: Str) -> Bool {
  letters = key(name)
  for c in letters.chars {
    if unicode.script(c) is not :han { return false }
  }

  not letters.is_empty()
}

// A name as it's spoken, in Hangul or Latin letters, and in hanja. Either may be empty.
pub data Scripts { spoken: Text, hanja: Text }

pub fn Scripts.of(name: Str) -> Scripts {
  written = parts(name)
  Scripts {
    spoken: written.first_where(part => not is_hanja(part)) else "",
    hanja: written.first_where(part => is_hanja(part)) else "",
  }
}

// The name itself may be in hanja, as it is in the older books.
pub fn Scripts.of_entry(details: Details) -> Scripts {
  name = Scripts.of(details.name)
  if key(details.hanja).is_empty() { name } else { Scripts { ..name, hanja: details.hanja } }
}

// Gives `later`, along with whichever script of `earlier` it lacks.
pub fn combined(earlier: Str, later: Str) -> Text {
  (was, now) = (Scripts.of(earlier), Scripts.of(later))
  if now.spoken.is_empty() and not was.spoken.is_empty() { return beside(was.spoken, later) }
  if now.hanja.is_empty() and not was.hanja.is_empty() { return beside(later, was.hanja) }
  later
}

// Brackets of the hanja's own would keep `parts` from finding them.
fn beside(spoken: Str, hanja: Str) -> Text {
  "{spoken} ({unicode.nfkc(hanja).replace("(", "").replace(")", "")})"
}

// The keys of someone's name in each script. One is empty if the register doesn't have it.
pub data Written { hangul: Text, latin: Text, hanja: Text }

pub fn Written.of(details: Details) -> Written {
  scripts = Scripts.of_entry(details)
  name = key(scripts.spoken)
  Written {
    hangul: if hangul.has_syllables(name) { name } else { "" },
    latin: in_latin(name),
    hanja: key(scripts.hanja),
  }
}

// Whether the register has this name only in these Latin letters. Where it has the Hangul, they
// decide, since 성우 and 선구 are both "seongu".
pub fn Written.is_only(self, latin: Str) -> Bool {
  @hangul.is_empty() and not latin.is_empty() and @latin == latin
}

// Whether the register has this name just in hanja, or if not `in_hanja`, just as it's spoken.
pub fn Written.has_just(self, in_hanja: Bool) -> Bool {
  @hanja.is_empty() != in_hanja and @latin.is_empty() == in_hanja
}

// They have a script in common, and agree in each one that they both have.
pub fn Written.is_same_as(self, other: Written) -> Bool {
  pairs = [(@hangul, other.hangul), (@latin, other.latin), (@hanja, other.hanja)]
  shared = pairs.filter(((a, b)) => not a.is_empty() and not b.is_empty())
  not shared.is_empty() and shared.all(((a, b)) => a == b)
}

// ## The names that someone goes by

spec fn is_spelling_of(spelling: Str, names: [Text]) -> Bool {
  not spelling.is_empty() and any name in names {
    spelling == key(name) or spelling == key(hangul.romanize(key(name)))
  }
}

// The keys of every name that someone goes by.
pub fn spellings(details: Details, surnames: [Text]) -> List<Text> {
  spec entered = parts(details.name) + parts(details.hanja) + other_names(details)
  spec short = other_names(details).flat_map(name => shortened_to_match(name, surnames))
  claim every spelling: Text {
    result.has(spelling) == is_spelling_of(spelling, entered + short)
  }

  others = other_names(details)
  names = parts(details.name)
    + parts(details.hanja)
    + others
    + others.flat_map(name => shortened_to_match(name, surnames))
  var keys = List<Text>()
  for done, name in names {
    invariant every spelling: Text {
      keys.has(spelling) == is_spelling_of(spelling, names[..done])
    }

    add_spelling(edit keys, key(name))
  }

  keys
}

pub fn other_names(details: Details) -> List<Text> {
  listed(details.other_names).flat_map(name => parts(name))
}

// Adds a key and its romanization, unless they're empty or there already.
pub fn add_spelling(edit keys: List<Text>, name_key: Text) {
  add_new(edit keys, name_key)
  add_new(edit keys, in_latin(name_key))
}

fn add_new(edit keys: List<Text>, spelling: Text) {
  if not spelling.is_empty() and not keys.has(spelling) { keys.push(spelling) }
}

// ## Taking off a surname

spec fn is_reading_of(reading: Str, whole: Str, surname_keys: [Text]) -> Bool {
  reading == whole
    or any surname in surname_keys { surname + reading == whole or reading + surname == whole }
}

// The keys that a remembered name may stand for. The books leave out the surname, and families
// often put it in, so it's read both as it is and without any of `surnames`.
pub fn readings(remembered: Str, surnames: [Text]) -> List<Text> {
  claim key(remembered).is_empty() or result.has(key(remembered))

  // Nothing but a surname is ever left out.
  claim every reading in result {
    is_reading_of(reading, key(remembered), surnames.map(it => key(it)))
  }

  (whole, ends) = (key(remembered), word_ends(remembered))
  var keys = [copy whole].list()
  surname_keys = surnames.map(it => key(it))
  for surname in surname_keys {
    invariant every reading in keys { is_reading_of(reading, whole, surname_keys) }

    // In Latin letters a surname has to be whole words, or Han-su would be read as Su.
    may_be_joined = not is_latin(surname)
    if (may_be_joined or ends.has(surname.size)) and whole.strip_prefix(surname) is some(given) {
      keys.push(given)
    }

    if whole.strip_suffix(surname) is some(given) and ends.has(given.size) { keys.push(given) }
  }

  keys.filter(it => not it.is_empty())
}

// Gives the stretch of `name` that one of its `readings` came from, such as Young-soo for
// "Kim, Young-soo". If the surname and the name share a character, as in a ligature, there's only
// the reading itself.
pub fn as_written(name: Str, reading: Str) -> Text {
  cuts = List.filled_by(name.size + 1, at => at).filter(at => name.is_boundary(at))
  if cuts.last_where(at => key(name[at..]) == reading) is some(start) { return name[start..] }
  if cuts.first_where(at => key(name[..at]) == reading) is some(end) { return name[..end] }
  reading
}

// A surname comes off a name for three purposes. Many given names of two syllables begin like a
// surname, so they differ in when they'll leave just one syllable, as 훈 is left of 김훈:
// - To match an entry's other name, never, since nobody looks the result over.
// - To add a form that the register lacks, only if the entry's own name is that short.
// - To enter someone, always, since a registrar sees the name before it's saved.

// Gives the keys of an other name without its surname, which a legal name is often entered with.
pub fn shortened_to_match(other_name: Str, surnames: [Text]) -> List<Text> {
  claim every reading in result {
    is_reading_of(reading, key(other_name), surnames.map(it => key(it)))
  }

  whole = key(other_name)
  readings(other_name, surnames).filter(it => it != whole and not is_one_syllable(it))
}

// Gives a key. The 金 of 金洙 isn't a surname, for someone who's `entered` as 금수.
pub fn shortened_to_add(form: Str, entered: Written, surnames: [Text]) -> Text {
  fewest = min(2, (entered.hangul + entered.hanja).char_count())
  shortest_reading(form, surnames, fewest) else key(form)
}

// Gives the name as the family wrote it.
pub fn shortened_to_enter(name: Str, surnames: [Text]) -> Text {
  as_written(name, shortest_reading(name, surnames, fewest: 1) else return name)
}

fn shortest_reading(name: Str, surnames: [Text], fewest: Int) -> Text? {
  readings(name, surnames).filter(it => it.char_count() >= fewest).min_by(it => it.size)
}

fn is_one_syllable(name_key: Str) -> Bool {
  name_key.char_count() == 1 and (hangul.has_syllables(name_key) or is_hanja(name_key))
}

// ## Words, scripts and sounds

// These divide the syllables of one word, as in Han-su or Han'gil.
pub fn is_hyphen_or_apostrophe(c: Char) -> Bool {
  c is '-' | '‐' | '‑' | '\'' | '‘' | '’' | '`' | '´'
}

// A dash or a middle dot may divide syllables or set words apart, so each use errs on its safe
// side. In a name it joins, or Han·su would match Su. In a message it doesn't, or "In-su—In-ho"
// would get past the check in slips.stet.
fn may_join_syllables(c: Char) -> Bool {
  is_hyphen_or_apostrophe(c) or c is '‒'..='―' | '−' | '·' or unicode.is_default_ignorable(c)
}

// Gives the places in a name's key where its words end.
fn word_ends(name: Str) -> List<Int> {
  var ends = List<Int>()
  for word in unicode.split_where(
    unicode.nfkc(name),
    c => not (unicode.is_word_char(c) or may_join_syllables(c)),
  ) {
    ends.push((ends.last() else 0) + key(word).size)
  }

  ends
}

fn is_latin(text: Str) -> Bool {
  for c in text.chars {
    if unicode.script(c) is :latin { return true }
  }

  false
}

pub fn is_all_latin(name_key: Str) -> Bool {
  for c in name_key.chars {
    if unicode.script(c) is not (:latin | :common | :inherited) { return false }
  }

  is_latin(name_key)
}

// Families abroad spell 영수 as Young-soo or Yŏng-su, and both have the same sound as Yeong-su
// here. So does 용수, which is another name. So this helps a registrar to search and to find near
// lines, and never makes a match.
pub fn sound(name_key: Str) -> Text {
  var blurred = text_search.fold(in_latin(name_key))
  for (spelling, plain) in alike { blurred = blurred.replace(spelling, plain) }
  blurred
}

const alike: [(Str, Str)] = [
  ("ch", "j"), ("sh", "s"), ("k", "g"), ("p", "b"), ("t", "d"), ("r", "l"), ("ee", "i"),
  ("woo", "u"), ("oo", "u"), ("ai", "ae"), ("ou", "o"), ("eo", "o"), ("eu", "o"), ("u", "o"),
  ("wo", "o"),
]

// Splits a list such as "Young-soo, 청계".
pub fn listed(names: Str) -> List<Text> {
  unicode
    .split_where(names, c => c is ',' | '，' | '、')
    .map(name => Text(unicode.trim(name)))
    .filter(name => not name.is_empty())
}
