// Whether an answer agrees with someone. That's looser than matching, since a name in Latin letters
// only has to sound the same. So it can make a line near, and never makes one fit.
import ./lineage { Entry, Reading }
import ./names

spec fn matches_or_sounds_like(entry: Entry, part: Str, surnames: [Text]) -> Bool {
  opaque

  lineage.goes_by(entry.person.details, part, surnames)
    or any reading in names.readings(part, surnames) {
      names.is_all_latin(reading) and names.sound(reading) == entry.sound()
    }
}

// Anyone agrees with a blank. If a name is given with its hanja, both have to agree.
pub spec fn agrees(entry: Entry, forebear: Text?, surnames: [Text]) -> Bool {
  opaque

  name = forebear else return true
  every part in names.parts(name) { matches_or_sounds_like(entry, part, surnames) }
}

// One of an answer's `names.parts`. `sounds` are those of its readings in Latin letters.
data Part { readings: List<Reading>, sounds: List<Text> }

spec fn Part.admits(self, entry: Entry) -> Bool {
  opaque

  @sounds.has(entry.sound()) or any reading in @readings { reading.fits(entry) }
}

fn Part.new(part: Str, surnames: [Text]) -> Part {
  claim every entry: Entry {
    result.admits(entry) == matches_or_sounds_like(entry, part, surnames)
  }

  sounds = latin_readings(part, surnames).map(reading => names.sound(reading))
  Part { readings: lineage.readings_of(part, surnames), sounds }
}

fn latin_readings(part: Str, surnames: [Text]) -> List<Text> {
  names.readings(part, surnames).filter(reading => names.is_all_latin(reading))
}

// An answer, made ready to compare with everyone in the register. A blank has no parts.
pub type Echo { parts: List<Part> }

pub spec fn Echo.admits(self, entry: Entry) -> Bool {
  opaque

  every part in @parts { part.admits(entry) }
}

pub fn Echo.new(forebear: Text?, surnames: [Text]) -> Echo {
  claim every entry: Entry { result.admits(entry) == agrees(entry, forebear, surnames) }

  name = forebear else return Echo { parts: [] }
  Echo { parts: names.parts(name).map(part => Part(part, surnames)) }
}

// Says of each answer whether it agrees with this person.
pub fn agreeing(echoes: [Echo], entry: Entry) -> List<Bool> {
  claim result.size == echoes.size
  claim every at in 0..echoes.size { result[at] == echoes[at].admits(entry) }

  sound = entry.sound()
  echoes.map(echo => echo.parts.all(part => {
    part.sounds.has(sound) or part.readings.any(reading => reading.fits(entry))
  }))
}

// If this name only sounds like theirs, gives what would make it match as one of their other names.
pub fn spelling_for(name: Str, entry: Entry, surnames: [Text]) -> Text? {
  for part in names.parts(name) {
    if lineage.readings_of(part, surnames).any(reading => reading.fits(entry)) { continue }
    alike = try latin_readings(part, surnames).first_where(it => names.sound(it) == entry.sound())

    // A comma would make it two other names.
    return names.listed(names.as_written(part, alike)).join(" ")
  }

  none
}
