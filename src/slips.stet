// Catches a registrar who is about to name someone from a candidate line in a message to the
// family. Besides giving the line away, that would put the answer in their mouths. It's a net for
// slips, and can't stop a registrar who means to tell.
import ../share/kin { most_forebears }
import ./lineage { Clue, Register }
import ./names { in_latin }

// Returns the first word or pair of words in `message` that has a name from a line that fits,
// unless the family gave that name themselves.
pub fn first_in(message: Str, register: Register, clues: [Clue]) -> Text? {
  if message.is_blank() { return none }
  (secrets, words) = (unknown_to_family(register, clues), message.words().list())
  for i, word in words {
    // Korean joins a surname and particles to a name, as English does "'s".
    key = names.key(word)
    if secrets.any(name => key.contains(name)) { return word }

    // Two words have to be the whole name, or "the man supposed" would have Man-su in it.
    pair = "{word} {words.get(i + 1) else break}"
    joined = names.key(pair)
    if secrets.any(name => joined.strip_prefix(name) is some("" | "s")) { return pair }
  }

  none
}

fn unknown_to_family(register: Register, clues: [Clue]) -> List<Text> {
  parts = clues.flat_map(clue => if clue is :name(readings) { readings } else { [] })
  given = parts.flat_map(readings => readings.map(it => copy it.latin))
  var found = Set<Text>()
  for id in register.fitting_lines(clues) {
    for entry in register.line(id, most: most_forebears) {
      for spelling in entry.spellings {
        if is_distinctive(spelling) and not given.has(in_latin(spelling)) { found.add(spelling) }
      }
    }
  }

  found.keys()
}

// A shorter name, such as In-su or 민, turns up inside ordinary words. Five bytes are five Latin
// letters, or more than one syllable of Hangul or hanja.
fn is_distinctive(key: Str) -> Bool { key.size >= 5 }
