// Whether an answer agrees with someone. That's looser than matching, since a name in Latin letters
// only has to sound the same. So it can make a line near, and never makes one fit.
import ./lineage { Entry, Reading }
import ./names

// One of an answer's `names.parts`. `sounds` are those of its readings in Latin letters.
data Part { readings: List<Reading>, sounds: List<Text> }

fn Part.new(part: Str, surnames: [Text]) -> Part {
  sounds = latin_readings(part, surnames).map(reading => names.sound(reading))
  Part { readings: lineage.readings_of(part, surnames), sounds }
}

fn latin_readings(part: Str, surnames: [Text]) -> List<Text> {
  names.readings(part, surnames).filter(reading => names.is_all_latin(reading))
}

// An answer, made ready to compare with everyone in the register. A blank has no parts.
pub type Echo { parts: List<Part> }

pub fn Echo.new(forebear: Text?, surnames: [Text]) -> Echo {
  name = forebear else return Echo { parts: [] }
  Echo { parts: names.parts(name).map(part => Part(part, surnames)) }
}

// Says of each answer whether it agrees with this person.
pub fn agreeing(echoes: [Echo], entry: Entry) -> List<Bool> {
  sound = entry.sound()
  echoes.map(echo => echo.parts.all(part => {
    part.sounds.has(sound) or part.readings.any(reading => reading.fits(entry))
  }))
}

// If this name only sounds like theirs, gives what would make it match as one of their other names.
pub fn spelling_for(name: Str, entry: Entry, surnames: [Text]) -> Text? {
  for part in names.parts(name) {
    if lineage.readings_of(part, surnames).any(reading => reading.fits(entry)) { continue }
    alike = try latin_readings(part, surnames).first_where(it => names.sound(it) == entry.sound())

    // A comma would make it two other names.
    return names.listed(names.as_written(part, alike)).join(" ")
  }

  none
}
