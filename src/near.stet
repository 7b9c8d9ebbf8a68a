// Finding the lines that nearly fit, for when none does. As in lineage.stet, a line is known by the
// id of its youngest person.
import ../share/kin { Back, Doubt, most_forebears }
import ./agreement { Echo }
import ./inquiry { Forebears }
import ./lineage { Register }
import ./person { GivenName }

// How many of the youngest generations the register may lack.
pub type Missing = Int where 1 <= it <= 2

// Why a line doesn't fit, though the rest of it agrees with the answers.
pub type Explanation = spelling | not_entered(Missing) | miscounted(Doubt) | another_name(Back)

pub data Near { parent_id: Text, why: Explanation }

// How many steps above the line's youngest person the answer at `at` stands. It's none if the line
// has nobody for it.
pub fn Explanation.place_of(self, at: Int) -> Int? {
  match self {
    :not_entered(missing) => if at < missing { none } else { at - missing }
    :miscounted(:left_out(back)) if at + 1 >= back => at + 1
    :miscounted(:one_too_many(back)) if at + 1 == back => none
    :miscounted(:one_too_many(back)) if at + 1 > back => at - 1
    else => at
  }
}

// How many of the supplied names agree with a line that this explains.
pub fn Explanation.agreeing_names(self, forebears: Forebears) -> Int {
  lost = match self {
    :spelling | :miscounted(:left_out(_)) => 0
    :not_entered(missing) => count_names(forebears[..min(missing, forebears.size)])
    :miscounted(:one_too_many(back)) | :another_name(back) => if forebears.get(back - 1)
        is some(some(_)) {
      1
    } else {
      0
    }
  }

  count_names(forebears) - lost
}

fn count_names(forebears: [GivenName?]) -> Int { forebears.count(it => it is not none) }

// The lowest is preferred.
fn Explanation.rank(self, forebears: Forebears) -> (Int, Int, Int) {
  (order, generation) = match self {
    :spelling => (1, 0)
    :not_entered(missing) => (2, Int(missing))
    :miscounted(:left_out(back)) => (3, Int(back))
    :miscounted(:one_too_many(back)) => (4, Int(back))
    :another_name(back) => (5, Int(back))
  }

  (-@agreeing_names(forebears), order, generation)
}

// Lists those that could make a line near, the best first.
fn explanations(forebears: Forebears) -> List<Explanation> {
  every_kind = [Explanation.spelling, Explanation.not_entered(1), Explanation.not_entered(2)]
    + kin.doubts_about(forebears).map(doubt => Explanation.miscounted(doubt))
    + List.filled_by(forebears.size, at => Explanation.another_name(at + 1))
  every_kind.filter(why => why.agreeing_names(forebears) >= 2).sorted_by(why => why.rank(forebears))
}

// What's known of one person. Each list has an item for each answer.
data Standing { parent: Int?, agrees: List<Bool>, has_agreeing_child: List<Bool> }

// Compares everyone with each answer just once, since they may be in thousands of lines. They're
// listed by their positions in the register.
fn survey(register: Register, forebears: Forebears) -> List<Standing> {
  echoes = forebears.map(forebear => Echo(forebear, register.surnames))
  var people = register.entries.map((_, entry) => Standing {
    parent: if entry.person.parent_id is some(id) { register.entries.position(id) } else { none },
    agrees: agreement.agreeing(echoes, entry),
    has_agreeing_child: List.filled(forebears.size, false),
  })

  for child in 0..people.size {
    parent = people[child].parent else continue
    for at in 0..forebears.size {
      if people[child].agrees[at] { people[parent].has_agreeing_child[at] = true }
    }
  }

  people
}

// Gives the positions of this person and their ancestors, as far back as answers can go.
fn line_from(people: [Standing], youngest: Int) -> List<Int> {
  var line: List<Int> = [youngest]
  while line.size < most_forebears { line.push(people[line[line.size - 1]].parent else break) }

  line
}

fn Explanation.explains(self, line: [Int], people: [Standing], answer_count: Int) -> Bool {
  if self is :not_entered(missing) and people[line[0]].has_agreeing_child[missing - 1] {
    return false
  }

  for at in 0..answer_count {
    steps = @place_of(at) else continue
    position = line.get(steps) else return false
    should_differ = self is :another_name(back) and back == at + 1
    if people[position].agrees[at] == should_differ { return false }
  }

  true
}

// Lists the best first. There are none while a line fits.
pub fn lines(register: Register, forebears: Forebears) -> List<Near> {
  candidates = explanations(forebears)
  if candidates.is_empty() or not register.lines_for(forebears).is_empty() { return [] }
  people = survey(register, forebears)
  var found = List<Near>()
  for youngest, parent_id in register.entries.keys() {
    line = line_from(people, youngest)
    why = candidates.first_where(it => it.explains(line, people, forebears.size)) else continue
    found.push(Near { parent_id, why })
  }

  found.sorted_by(near => near.why.rank(forebears))
}
