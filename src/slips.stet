// Catches a registrar who is about to name a person or a branch from a candidate line in a message
// to the family. Besides giving the line away, that would put the answer in their mouths. It's a
// net for slips, and can't stop a registrar who means to tell.
import unicode
import ./inquiry { Forebears }
import ./lineage { Clue, Entry, Register }
import ./misfits
import ./names

// Gives the stretch of `message` that has a name from a line that fits, is near or is a lookalike,
// unless the family gave that name themselves. Whole words come first, as they read best in a
// quote.
pub fn first_in(message: Str, register: Register, forebears: Forebears) -> Text? {
  words = words_in(message)
  if words.is_empty() { return none }
  secrets = Secrets(register, forebears)
  first_among_words(words, secrets) else first_among_pieces(message, secrets)
}

// ## Reading a message

fn words_in(text: Str) -> List<Str> { unicode.words(text).filter(word => has_letters(word)) }

fn has_letters(text: Str) -> Bool { not names.key(text).is_empty() }

// A name may be anywhere in one word, since Korean joins a surname and particles to it. Two words
// have to be the whole name, or "the man supposed" would have Man-su in it.
fn first_among_words(words: [Str], secrets: Secrets) -> Text? {
  for i, word in words {
    if secrets.is_inside(word) or secrets.is_all_of(word) { return word }
    pair = "{word} {words.get(i + 1) else break}"
    if secrets.is_all_of(pair) { return pair }
    if secrets.long_name_opening(words[i..]) is some(run) { return run }
  }

  none
}

// This has room for a mark after every letter of a name that isn't long. A long one is found in any
// number of pieces, unless it only sounds alike.
const most_pieces = 12

// Punctuation sets a name apart as a space does. It may be inside the name too, as in
// "In·su/In·ho", so this tries each run of pieces that's within two words.
fn first_among_pieces(message: Str, secrets: Secrets) -> Text? {
  pieces = pieces_of(message)
  texts = pieces.map(it => message[it.start..it.end])
  for i, first in pieces {
    for last in pieces[i..min(i + most_pieces, pieces.size)] {
      run = message[first.start..last.end]
      if words_in(run).size > 2 { break }
      if secrets.is_all_of(run) { return run }
    }

    if first.follows_mark and secrets.long_name_opening(texts[i..]) is some(run) { return run }
  }

  none
}

// A stretch of a message that no space or punctuation divides. A long name is read in the units
// that set its start apart: in pieces after a mark or at the start of a line, and in words after a
// space.
data Piece { start: Int, end: Int, follows_mark: Bool }

fn pieces_of(message: Str) -> List<Piece> {
  var pieces = List<Piece>(), start = 0
  for c in message.chars {
    end = start + c.utf8_size()
    if unicode.is_word_char(c) {
      gap = message[(pieces.last()?.end else 0)..start]
      if not pieces.is_empty() and joins_syllables(gap) {
        pieces[pieces.size - 1].end = end
      } else {
        pieces.push(Piece { start, end, follows_mark: not gap.ends_with(" ") })
      }
    }

    start = end
  }

  pieces.filter(it => has_letters(message[it.start..it.end]))
}

// One hyphen or apostrophe does. A dash doesn't, even if it's typed as two hyphens, and
// `names.may_join_syllables` says why that differs from a name on its own.
fn joins_syllables(gap: Str) -> Bool {
  marks = gap.char_list().filter(c => not unicode.is_default_ignorable(c))
  marks.size <= 1 and marks.all(c => names.is_hyphen_or_apostrophe(c))
}

// ## Telling a name from ordinary words

// These sizes are in bytes, of which a Latin letter has one and a syllable of Hangul has three.

// A sentence begins with a capital too, so the shortest are let pass: "In" isn't 인, nor "Your" 열.
const least_with_capital = 3
const least_by_sound = 4  // unless it has a hyphen

// A shorter name, such as In-su or 민, turns up inside ordinary words.
const least_distinctive = 5

// Ordinary words hardly ever run together into this much of a name.
const least_long = 9

fn is_distinctive(key: Str) -> Bool { key.size >= least_distinctive or names.is_hanja(key) }

// The keys of the names that the family mustn't be told, and their `names.sound`s. `distinctive`
// and `long` are those of the keys that are so, and most branches' names are both.
data Secrets { keys: Set<Text>, sounds: Set<Text>, distinctive: List<Text>, long: List<Text> }

fn Secrets.is_inside(self, word: Str) -> Bool {
  key = names.key(word)
  @distinctive.any(name => key.contains(name))
}

// A short name or a mere likeness only counts if it has a capital, since Ga-in is also "gain".
fn Secrets.is_all_of(self, written: Str) -> Bool {
  (key, has_capital) = (names.key(written), unicode.lower(written) != written)
  without_possessive = key.strip_suffix("s") else key
  [key, without_possessive].any(name => {
    if @keys.has(name) and is_distinctive(name) { return true }
    if not has_capital { return false }
    if @keys.has(name) and name.size >= least_with_capital { return true }
    sound = names.sound(name)
    @sounds.has(sound) and (sound.size >= least_by_sound or written.has('-'))
  })
}

// If these words or pieces begin with a long name, gives as many of them as it runs over.
fn Secrets.long_name_opening(self, texts: [Str]) -> Text? {
  var letters = ""
  for i, text in texts {
    letters.add(names.key(text))
    if @long.any(name => letters.starts_with(name)) { return texts[..=i].join(" ") }
    if not @long.any(name => name.starts_with(letters)) { break }
  }

  none
}

// ## Which names are secret

fn Secrets.new(register: Register, forebears: Forebears) -> Secrets {
  clues = register.clues(forebears)
  lines =
    register.fitting_lines(clues) + misfits.all(register, forebears).map(it => copy it.parent_id)
  people = people_in(register, lines)
  spellings = people.flat_map(it => it.spellings + branch_spellings(it.person.details.branch))

  // A name that the family gave is no secret in any script, so these are compared in Latin letters.
  known = known_to_family(clues, people, register.surnames)
  keys = Set.of(spellings).keys().filter(key => not known.has(names.in_latin(key)))

  // A sound that's also that of a name which they gave may just be another spelling of theirs.
  known_sounds = Set.of(known.keys().map(key => names.sound(key)))
  sounds = keys.map(key => names.sound(key)).filter(sound => not known_sounds.has(sound))
  Secrets {
    sounds: Set.of(sounds),
    distinctive: keys.filter(key => is_distinctive(key)),
    long: keys.filter(key => key.size >= least_long),
    keys: Set.of(keys),
  }
}

// Gives the family's answers in Latin letters. A family that gave 정호 knows their own surname too,
// so this adds each other name, such as 김정호, that's one of those in full.
fn known_to_family(clues: [Clue], people: [read Entry], surnames: [Text]) -> Set<Text> {
  given = clues.flat_map(clue => clue.romanized())
  in_full = people.flat_map(it => names.other_names(it.person.details)).filter(name => {
    names.shortened_to_match(name, surnames).any(key => given.has(names.in_latin(key)))
  })

  Set.of(given + in_full.map(name => names.in_latin(names.key(name))))
}

// The keys of a branch's name. It has just one field, so each script in that is a name too, however
// they're set apart.
fn branch_spellings(branch: Str) -> List<Text> {
  var in_hangul = "", in_hanja = "", others = ""
  whole = names.key(branch)
  for c in whole.chars {
    match unicode.script(c) {
      :hangul => in_hangul.push_char(c)
      :han => in_hanja.push_char(c)
      else => others.push_char(c)
    }
  }

  var keys = List<Text>()
  for name in [whole, in_hangul, in_hanja, others] { names.add_spelling(edit keys, name) }
  keys
}

// Lines share most of their ancestors, so this follows each only until it joins another.
fn people_in(register: Register, lines: [Text]) -> List<read Entry> {
  from register

  var visited = Set<Text>(), found = List<read Entry>()
  for youngest in lines {
    var next: Text? = youngest
    while next is some(id) and not visited.has(id) {
      entry = register.entries.get(id) else panic("everyone's parent is in the register")
      found.push(entry)
      visited.add(id)
      next = entry.person.parent_id
    }
  }

  found
}
