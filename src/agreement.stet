// Whether an answer agrees with someone. That's looser than matching, since a name in Latin letters
// only has to sound the same, and the register may lack one of a name's two forms. So it can make a
// line near or a lookalike, and never makes one fit.
import ./lineage { Entry, Reading }
import ./names

spec fn matches_or_sounds_like(entry: Entry, part: Str, surnames: [Text]) -> Bool {
  opaque

  lineage.goes_by(entry, part, surnames) or any reading in names.readings(part, surnames) {
    names.is_all_latin(reading) and names.sound(reading) == entry.sound()
  }
}

// Anyone agrees with a blank. If a name is given with its hanja, both have to agree, unless the
// person is entered under just one of those forms.
pub spec fn agrees(entry: Entry, forebear: Text?, surnames: [Text]) -> Bool {
  opaque

  name = forebear else return true
  (every part in names.parts(name) { matches_or_sounds_like(entry, part, surnames) })
    or any part in names.parts(name) {
      entry.written.has_just(names.is_hanja(part)) and matches_or_sounds_like(entry, part, surnames)
    }
}

// One of an answer's `names.parts`. `sounds` are those of its readings in Latin letters.
data Part { readings: List<Reading>, sounds: List<Text>, is_hanja: Bool }

spec fn Part.admits(self, entry: Entry) -> Bool {
  opaque

  @sounds.has(entry.sound()) or any reading in @readings { reading.fits(entry) }
}

fn Part.new(part: Str, surnames: [Text]) -> Part {
  claim every entry: Entry {
    result.admits(entry) == matches_or_sounds_like(entry, part, surnames)
  }

  sounds = latin_readings(part, surnames).map(reading => names.sound(reading))
  Part { readings: lineage.readings_of(part, surnames), sounds, is_hanja: names.is_hanja(part) }
}

fn Part.agrees(self, entry: Entry, sound: Text) -> Bool {
  claim if sound == entry.sound() { result == @admits(entry) }

  @sounds.has(sound) or @readings.any(reading => reading.fits(entry))
}

fn latin_readings(part: Str, surnames: [Text]) -> List<Text> {
  names.readings(part, surnames).filter(reading => names.is_all_latin(reading))
}

// An answer, made ready to compare with everyone in the register. A blank has no parts.
pub type Echo { parts: List<Part> }

pub spec fn Echo.admits(self, entry: Entry) -> Bool {
  opaque

  (every part in @parts { part.admits(entry) })
    or any part in @parts { entry.written.has_just(part.is_hanja) and part.admits(entry) }
}

pub fn Echo.new(forebear: Text?, surnames: [Text]) -> Echo {
  claim every entry: Entry { result.admits(entry) == agrees(entry, forebear, surnames) }

  name = forebear else return Echo { parts: [] }
  Echo { parts: names.parts(name).map(part => Part(part, surnames)) }
}

// Says of each answer whether it agrees with this person.
pub fn agreeing(echoes: [Echo], entry: Entry) -> List<Bool> {
  claim result.size == echoes.size
  claim every at in 0..echoes.size { result[at] == echoes[at].admits(entry) }

  sound = entry.sound()
  echoes.map(echo => {
    echo.parts.all(part => part.agrees(entry, sound))
      or echo.parts.any(part => entry.written.has_just(part.is_hanja) and part.agrees(entry, sound))
  })
}

// For a name that agrees with this person, gives the other names that would make it match.
pub fn spellings_for(name: Str, entry: Entry, surnames: [Text]) -> List<Text> {
  var spellings = List<Text>()
  for part in names.parts(name) {
    if lineage.readings_of(part, surnames).any(reading => reading.fits(entry)) { continue }
    reading = latin_readings(part, surnames).first_where(it => names.sound(it) == entry.sound())
      else lacking_form(part, entry, surnames)

    // A comma would make it two other names, and so would more hanja in brackets.
    written = names.listed(names.as_written(part, reading)).join(" ")
    spellings.push(names.parts(written).join(" "))
  }

  spellings
}

// Gives its key, less any surname. But the 金 of 金洙 isn't one, for someone who's entered as 금수.
fn lacking_form(part: Str, entry: Entry, surnames: [Text]) -> Text {
  shortest = min(2, (entry.written.hangul + entry.written.hanja).char_count())
  readings = names.readings(part, surnames).filter(it => it.char_count() >= shortest)
  readings.min_by(it => it.size) else names.key(part)
}
