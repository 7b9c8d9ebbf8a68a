// Working out which further name would tell several lines apart. Each line is listed youngest
// first.
import ../share/kin { Wanted, most_forebears }
import ./lineage { Clue, Entry }
import ./names { Written }
import ./person { GivenName }

// A spelling that the register lacks says nothing either way.
spec fn conflict(a: Str, b: Str) -> Bool { not a.is_empty() and not b.is_empty() and a != b }

spec fn are_named_apart(a: Written, b: Written) -> Bool {
  conflict(a.hangul, b.hangul) or conflict(a.latin, b.latin) or conflict(a.hanja, b.hanja)
}

// Whether two people's names differ in their hanja, or if not `in_hanja`, as they're spoken.
pub spec fn are_apart(a: Written, b: Written, in_hanja: Bool) -> Bool {
  if in_hanja { return conflict(a.hanja, b.hanja) }
  conflict(a.hangul, b.hangul) or conflict(a.latin, b.latin)
}

spec fn differ_in(lines: [List<Entry>], back: Int, in_hanja: Bool) -> Bool {
  any a in lines {
    any b in lines {
      1 <= back <= min(a.size, b.size)
        and are_apart(a[back - 1].written, b[back - 1].written, in_hanja)
    }
  }
}

// Two of the lines reach this far back, and have people with different names there.
spec fn differ_at(lines: [List<Entry>], back: Int) -> Bool {
  any a in lines {
    any b in lines {
      1 <= back <= min(a.size, b.size) and are_named_apart(a[back - 1].written, b[back - 1].written)
    }
  }
}

pub spec fn is_given(forebears: [GivenName?], back: Int) -> Bool {
  forebears.get(back - 1) is some(some(_))
}

// Whether an answer to `wanted` would tell two of the lines apart.
pub spec fn helps(lines: [List<Entry>], forebears: [GivenName?], wanted: Wanted) -> Bool {
  name_helps =
    not is_given(forebears, wanted.back) and differ_in(lines, wanted.back, in_hanja: false)
  if not wanted.in_hanja { return name_helps }
  not name_helps and differ_in(lines, wanted.back, in_hanja: true)
}

// The generations that the family hasn't named come first, and then the nearest.
pub spec fn turn(forebears: [GivenName?], wanted: Wanted) -> Int {
  if is_given(forebears, wanted.back) { most_forebears + wanted.back } else { wanted.back }
}

// Every name that would tell the lines apart, the best to ask for first.
pub fn worth_asking(lines: [List<Entry>], forebears: [GivenName?]) -> List<Wanted> {
  claim every wanted: Wanted { result.has(wanted) == helps(lines, forebears, wanted) }
  claim every i in 0..result.size {
    every j in 0..i { turn(forebears, result[j]) < turn(forebears, result[i]) }
  }

  further_names(lines, forebears) + further_hanja(lines, forebears)
}

pub fn is_named(forebears: [GivenName?], back: Int) -> Bool {
  1 <= back <= forebears.size and forebears[back - 1] is not none
}

// The generations that the family hasn't named and where the lines differ, nearest first.
pub fn further_names(lines: [List<Entry>], forebears: [GivenName?]) -> List<Wanted> {
  claim every back in 1..=most_forebears {
    result.any(it => it.back == back)
      == ((back > forebears.size or forebears[back - 1] is none) and differ_at(lines, back))
  }

  claim every i in 0..result.size {
    every j in 0..i { result[j].back < result[i].back }
  }

  claim every it in result {
    it.in_hanja == not differ_in(lines, it.back, in_hanja: false)
  }

  var wanted = List<Wanted>()
  for back in 1..=most_forebears {
    if is_named(forebears, back) { continue }
    if difference_at(lines, back) is some(difference) {
      wanted.push(Wanted { back, in_hanja: difference is :hanja })
    }
  }

  wanted
}

// The generations that the family has named, but where the books write that name in different
// hanja.
pub fn further_hanja(lines: [List<Entry>], forebears: [GivenName?]) -> List<Wanted> {
  claim every it: Wanted {
    result.has(it)
      == (it.in_hanja
        and is_named(forebears, it.back)
        and differ_in(lines, it.back, in_hanja: true))
  }

  claim every i in 0..result.size {
    every j in 0..i { result[j].back < result[i].back }
  }

  var wanted = List<Wanted>()
  for back in 1..=most_forebears {
    if is_named(forebears, back) and hanja_vary(lines, back) {
      wanted.push(Wanted { back, in_hanja: true })
    }
  }

  wanted
}

type Difference = name | hanja

fn difference_at(lines: [List<Entry>], back: Int) -> Difference? {
  claim (result is not none) == differ_at(lines, back)
  claim (result is some(:name)) == differ_in(lines, back, in_hanja: false)

  if varies(lines, back, :hangul) or varies(lines, back, :latin) { return :name }
  if hanja_vary(lines, back) { :hanja } else { none }
}

fn hanja_vary(lines: [List<Entry>], back: Int) -> Bool {
  claim result == differ_in(lines, back, in_hanja: true)

  varies(lines, back, :hanja)
}

type Script = hangul | latin | hanja

// This is empty if the line doesn't reach that far, or the register lacks that spelling.
fn spelling_at(line: [Entry], back: Int, script: Script) -> Text {
  if not (1 <= back <= line.size) { return "" }
  written = line[back - 1].written
  match script {
    :hangul => written.hangul
    :latin => written.latin
    :hanja => written.hanja
  }
}

// A common name may begin thousands of lines, so this compares each with one, and not every pair.
fn varies(lines: [List<Entry>], back: Int, script: Script) -> Bool {
  claim result == any a in lines {
    any b in lines {
      conflict(spelling_at(a, back, script), spelling_at(b, back, script))
    }
  }

  known =
    lines.first_where(line => not spelling_at(line, back, script).is_empty()) else return false
  first = spelling_at(known, back, script)
  lines.any(line => {
    other = spelling_at(line, back, script)
    not other.is_empty() and other != first
  })
}

// An answer that the family might give, and how many of the lines would still fit.
pub data Outcome { name: Text, lines_left: Int }

// Lists each answer that the lines hold for `wanted`, in the order of the lines.
pub fn outcomes(lines: [List<Entry>], wanted: Wanted, surnames: [Text]) -> List<Outcome> {
  forebears = lines.filter_map(line => line.get(wanted.back - 1))
  var answers = Map<Text, Text>(), bearers = Map<Text, List<Int>>()
  for i, forebear in forebears {
    for spelling in forebear.spellings { bearers.get_or_insert(spelling, []).push(i) }
    scripts = names.Scripts.of_entry(forebear.person.details)
    name = if wanted.in_hanja { scripts.hanja } else { scripts.spoken }
    if not names.key(name).is_empty() { answers[names.key(name)] = name }
  }

  // There may be thousands of answers, so each is only tried on those who share a spelling with it.
  answers.values().map(name => {
    clue = Clue.of(name, surnames)
    keys = clue.keys() else panic("that's a name")
    alike = Set.of(keys.flat_map(key => bearers.get(key) else []))
    Outcome { name, lines_left: alike.keys().count(i => clue.fits(forebears[i])) }
  })
}

// Counts the lines that any answer would rule out, just because the register has nothing there.
pub fn count_silent(lines: [List<Entry>], wanted: Wanted) -> Int {
  script: Script = if wanted.in_hanja { :hanja } else { :latin }
  lines.count(line => spelling_at(line, wanted.back, script).is_empty())
}
