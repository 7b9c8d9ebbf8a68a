// Catches a registrar who is about to name a person or a branch from a candidate line in a message
// to the family. Besides giving the line away, that would put the answer in their mouths. It's a
// net for slips, and can't stop a registrar who means to tell.
import unicode
import ./inquiry { Forebears }
import ./lineage { Entry, Register }
import ./misfits
import ./names

// The keys of the names that the family hasn't given, and their `names.sound`s.
data Secrets { keys: Set<Text>, sounds: Set<Text> }

// Returns the first word or run of words in `message` that has a name from a line that fits, is
// near or is a lookalike, unless the family gave that name themselves.
pub fn first_in(message: Str, register: Register, forebears: Forebears) -> Text? {
  words = unicode.words(message).filter(word => not names.key(word).is_empty())
  if words.is_empty() { return none }
  secrets = unknown_to_family(register, forebears)
  distinctive = secrets.keys.keys().filter(key => is_distinctive(key))
  long = distinctive.filter(key => is_long(key))
  for i, word in words {
    // Korean joins a surname and particles to a name.
    key = names.key(word)
    if distinctive.any(name => key.contains(name)) or secrets.has_whole(word) { return word }

    // Two words have to be the whole name, or "the man supposed" would have Man-su in it.
    pair = "{word} {words.get(i + 1) else break}"
    if secrets.has_whole(pair) { return pair }
    if opening_name(words[i..], long) is some(run) { return run }
  }

  first_between_marks(message, secrets, long)
}

// This has room for a mark after every letter of a name that isn't `is_long`. A long one is found
// in any number of pieces, unless it only sounds alike.
const most_pieces = 12

// Punctuation sets a name apart as a space does. It may be inside the name too, as in
// "In·su/In·ho", so this tries each run of pieces that's within two words.
fn first_between_marks(message: Str, secrets: Secrets, long: [Text]) -> Text? {
  pieces = pieces_of(message)
  texts = pieces.map(it => message[it.start..it.end])
  for i, first in pieces {
    for last in pieces[i..min(i + most_pieces, pieces.size)] {
      run = message[first.start..last.end]
      if unicode.words(run).count(word => not names.key(word).is_empty()) > 2 { break }
      if secrets.has_whole(run) { return run }
    }

    if message[..first.start].ends_with(" ") { continue }  // `first_in` has tried it from there.
    if opening_name(texts[i..], long) is some(run) { return run }
  }

  none
}

// A stretch of a message that no space or punctuation divides.
data Piece { start: Int, end: Int }

fn pieces_of(message: Str) -> List<Piece> {
  var pieces = List<Piece>(), start = 0
  for c in message.chars {
    end = start + c.utf8_size()
    if unicode.is_word_char(c) {
      if pieces.last() is some(last) and joins_syllables(message[last.end..start]) {
        pieces[pieces.size - 1].end = end
      } else {
        pieces.push(Piece { start, end })
      }
    }

    start = end
  }

  pieces.filter(it => not names.key(message[it.start..it.end]).is_empty())
}

// One hyphen or apostrophe does. A dash doesn't, even if it's typed as two hyphens.
fn joins_syllables(gap: Str) -> Bool {
  marks = gap.char_list().filter(c => not unicode.is_default_ignorable(c))
  marks is [] | ['-' | '‐' | '‑' | '\'' | '‘' | '’' | '`' | '´']
}

// If `words` begin with one of these names, gives as many of them as it runs over.
fn opening_name(words: [Str], name_keys: [Text]) -> Text? {
  var letters = ""
  for i, word in words {
    letters.add(names.key(word))
    if name_keys.any(name => letters.starts_with(name)) { return words[..=i].join(" ") }
    if not name_keys.any(name => name.starts_with(letters)) { break }
  }

  none
}

// A short name or a mere likeness only counts if it has a capital, since Ga-in is also "gain".
// A sentence begins with one too, so the shortest are let pass: "In" isn't 인, nor "Your" 열.
fn Secrets.has_whole(self, written: Str) -> Bool {
  (key, has_capital) = (names.key(written), unicode.lower(written) != written)
  [key, key.strip_suffix("s") else key].any(name => {
    if @keys.has(name) and (is_distinctive(name) or (has_capital and name.size >= 3)) {
      return true
    }

    sound = names.sound(name)
    has_capital and @sounds.has(sound) and (sound.size >= 4 or written.has('-'))
  })
}

fn unknown_to_family(register: Register, forebears: Forebears) -> Secrets {
  clues = register.clues(forebears)
  lines =
    register.fitting_lines(clues) + misfits.all(register, forebears).map(it => copy it.parent_id)
  given = clues.flat_map(clue => clue.romanized())
  people = people_in(register, lines)
  known = Set.of(given + people.flat_map(it => in_full(given, it, register.surnames)))
  spellings = people.flat_map(it => it.spellings + names.branch_spellings(it.person.details.branch))
  keys = Set.of(spellings).keys().filter(key => not known.has(names.in_latin(key)))
  known_sounds = Set.of(known.keys().map(key => names.sound(key)))
  Secrets {
    keys: Set.of(keys),
    sounds: Set.of(keys.map(key => names.sound(key)).filter(sound => not known_sounds.has(sound))),
  }
}

// Gives, in Latin letters, those of their other names that were `given` without the surname.
fn in_full(given: [Text], entry: Entry, surnames: [Text]) -> List<Text> {
  names.other_names(entry.person.details)
    .filter(name => names.shortened_to_match(name, surnames).any(key => given.has(names.in_latin(key))))
    .map(name => names.in_latin(names.key(name)))
}

// Lines share most of their ancestors, so this follows each only until it joins another.
fn people_in(register: Register, lines: [Text]) -> List<read Entry> {
  from register

  var visited = Set<Text>(), found = List<read Entry>()
  for youngest in lines {
    var next: Text? = youngest
    while next is some(id) and not visited.has(id) {
      entry = register.entries.get(id) else panic("everyone's parent is in the register")
      found.push(entry)
      visited.add(id)
      next = entry.person.parent_id
    }
  }

  found
}

// A shorter name, such as In-su or 민, turns up inside ordinary words. Five bytes are five Latin
// letters, or more than one syllable of Hangul.
fn is_distinctive(key: Str) -> Bool { key.size >= 5 or names.is_hanja(key) }

// Ordinary words hardly ever run together into nine letters of a name, or three syllables. Most
// branches' names are that long.
fn is_long(key: Str) -> Bool { key.size >= 9 }
