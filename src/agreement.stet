// Whether an answer agrees with someone. That's looser than matching, since a name in Latin letters
// only has to sound the same, and the register may lack one of a name's two forms. So it can make a
// line near or a lookalike, and never makes one fit.
import ./lineage { Entry, Part }
import ./names

spec fn matches_or_sounds_like(entry: Entry, part: Str, surnames: [Text]) -> Bool {
  opaque

  lineage.goes_by(entry, part, surnames) or any reading in names.readings(part, surnames) {
    names.is_all_latin(reading) and names.sound(reading) == entry.sound()
  }
}

// Anyone agrees with a blank. If a name is given with its hanja, both have to agree, unless the
// person is entered under just one of those forms.
pub spec fn agrees(entry: Entry, forebear: Text?, surnames: [Text]) -> Bool {
  opaque

  name = forebear else return true
  (every part in names.parts(name) { matches_or_sounds_like(entry, part, surnames) })
    or any part in names.parts(name) {
      entry.written.has_just(names.is_hanja(part)) and matches_or_sounds_like(entry, part, surnames)
    }
}

// How one part of an answer compares with someone.
pub type Likeness = matches | sounds_alike | differs

// A Part, and the sounds of those of its readings that are in Latin letters.
data SoundedPart { written: Text, part: Part, sounds: List<Text>, is_hanja: Bool }

spec fn SoundedPart.admits(self, entry: Entry) -> Bool {
  opaque

  @part.matches(entry) or @sounds.has(entry.sound())
}

fn SoundedPart.new(written: Str, surnames: [Text]) -> SoundedPart {
  claim result.is_hanja == names.is_hanja(written)
  claim every entry: Entry {
    result.admits(entry) == matches_or_sounds_like(entry, written, surnames)
  }

  sounds = latin_readings(written, surnames).map(reading => names.sound(reading))
  SoundedPart { written, part: Part(written, surnames), sounds, is_hanja: names.is_hanja(written) }
}

// `sound` is the entry's. It's slow to work out, so callers do that once for each person.
fn SoundedPart.compare(self, entry: Entry, sound: Text) -> Likeness {
  claim if sound == entry.sound() { (result is not :differs) == @admits(entry) }

  if @part.matches(entry) { return :matches }
  if @sounds.has(sound) { :sounds_alike } else { :differs }
}

fn latin_readings(written: Str, surnames: [Text]) -> List<Text> {
  names.readings(written, surnames).filter(reading => names.is_all_latin(reading))
}

// An answer, made ready to compare with everyone in the register. A blank has no parts.
pub type Echo { parts: List<SoundedPart> }

pub spec fn Echo.admits(self, entry: Entry) -> Bool {
  opaque

  (every part in @parts { part.admits(entry) })
    or any part in @parts { entry.written.has_just(part.is_hanja) and part.admits(entry) }
}

pub fn Echo.new(forebear: Text?, surnames: [Text]) -> Echo {
  claim every entry: Entry { result.admits(entry) == agrees(entry, forebear, surnames) }

  name = forebear else return Echo { parts: [] }
  Echo { parts: names.parts(name).map(part => SoundedPart(part, surnames)) }
}

// `sound` is the entry's.
pub fn Echo.agrees_with(self, entry: Entry, sound: Text) -> Bool {
  claim if sound == entry.sound() { result == @admits(entry) }

  @parts.all(part => part.compare(entry, sound) is not :differs) or @parts.any(part => {
    entry.written.has_just(part.is_hanja) and part.compare(entry, sound) is not :differs
  })
}

// Says of each answer whether it agrees with this person.
pub fn agreeing(echoes: [Echo], entry: Entry) -> List<Bool> {
  claim result.size == echoes.size
  claim every at in 0..echoes.size { result[at] == echoes[at].admits(entry) }

  sound = entry.sound()
  echoes.map(echo => echo.agrees_with(entry, sound))
}

// Compares the answer's hanja with this person, or if not `in_hanja`, its spoken form. It's none if
// the family didn't give that. If the answer agrees, a form that differs is one that the register
// lacks.
pub fn Echo.compare(self, entry: Entry, in_hanja: Bool) -> Likeness? {
  part = try @parts.first_where(it => it.is_hanja == in_hanja)
  part.compare(entry, entry.sound())
}

// For a name that agrees with this person, gives the other names that would make it match.
pub fn spellings_for(name: Str, entry: Entry, surnames: [Text]) -> List<Text> {
  var spellings = List<Text>()
  sound = entry.sound()
  for part in Echo(name, surnames).parts {
    reading = match part.compare(entry, sound) {
      :matches => continue
      :sounds_alike => latin_readings(part.written, surnames)
          .first_where(it => names.sound(it) == sound)
        else panic("one of them has that sound")
      :differs => names.shortened_to_add(part.written, entry.written, surnames)
    }

    // A comma would make it two other names, and so would more hanja in brackets.
    written = names.listed(names.as_written(part.written, reading)).join(" ")
    spellings.push(names.parts(written).join(" "))
  }

  spellings
}
