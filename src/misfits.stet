// Finding the misfits, which are the lines that the desk shows though they don't fit. While no line
// fits, they're the near lines, and while some do, they're the lookalikes. As in lineage.stet, a
// line is known by the id of its youngest person.
import ../share/kin { Back, Doubt, most_forebears }
import ./agreement { Echo }
import ./inquiry { Forebears }
import ./lineage { Register }
import ./nearness
import ./person { GivenName }

part misfit_proofs

// How many of the youngest generations the register may lack.
pub type Missing = Int where 1 <= it <= 2

// Why a line doesn't fit, though the rest of it agrees with the answers.
pub type Explanation = spelling | not_entered(Missing) | miscounted(Doubt) | another_name(Back)

pub data Misfit { parent_id: Text, why: Explanation }

// How many steps above the line's youngest person the answer at `at` stands. It's none if the line
// has nobody for it.
pub fn Explanation.place_of(self, at: Int) -> Int? {
  match self {
    :not_entered(missing) => if at < missing { none } else { at - missing }
    :miscounted(:left_out(back)) if at + 1 >= back => at + 1
    :miscounted(:one_too_many(back)) if at + 1 == back => none
    :miscounted(:one_too_many(back)) if at + 1 > back => at - 1
    else => at
  }
}

// How many of the supplied names agree with a line that this explains.
pub fn Explanation.agreeing_names(self, forebears: Forebears) -> Int {
  claim never panics
  claim if self is :not_entered(_) or nearness.is_possible(self, forebears) {
    result == nearness.names_left(forebears, self)
  }

  lost = match self {
    :spelling | :miscounted(:left_out(_)) => 0
    :not_entered(missing) => count_names(forebears[..min(missing, forebears.size)])
    :miscounted(:one_too_many(back)) | :another_name(back) => if forebears.get(back - 1)
        is some(some(_)) {
      1
    } else {
      0
    }
  }

  count_names(forebears) - lost
}

fn count_names(forebears: [GivenName?]) -> Int { forebears.count(it => it is not none) }

// The lowest is preferred.
fn Explanation.rank(self, forebears: Forebears) -> (Int, Int, Int) {
  claim 1 <= result.1 <= 5 and 0 <= result.2 <= most_forebears
  claim if nearness.is_possible(self, forebears) {
    1000 * result.0 + 100 * result.1 + result.2 == nearness.preference(forebears, self)
  }

  (order, generation) = match self {
    :spelling => (1, 0)
    :not_entered(missing) => (2, Int(missing))
    :miscounted(:left_out(back)) => (3, Int(back))
    :miscounted(:one_too_many(back)) => (4, Int(back))
    :another_name(back) => (5, Int(back))
  }

  (-@agreeing_names(forebears), order, generation)
}

// Lists those that could make a line near, the best first.
fn explanations(forebears: Forebears) -> List<Explanation> {
  claim every why: Explanation {
    result.has(why) == (nearness.names_left(forebears, why) >= 2)
  }

  claim every j in 0..result.size {
    every i in 0..j {
      nearness.preference(forebears, result[i]) <= nearness.preference(forebears, result[j])
    }
  }

  every_kind = [Explanation.spelling, Explanation.not_entered(1), Explanation.not_entered(2)]
    + kin.doubts_about(forebears).map(doubt => Explanation.miscounted(doubt))
    + List.filled_by(forebears.size, at => Explanation.another_name(at + 1))
  prove every why: Explanation {
    if nearness.is_possible(why, forebears) { every_kind.has(why) }
  }

  prove every why in every_kind {
    why is :not_entered(_) or nearness.is_possible(why, forebears)
  }

  prove every why: Explanation {
    nearness.is_possible(why, forebears) or nearness.names_left(forebears, why) == 0
  }

  prove every why in every_kind {
    why.agreeing_names(forebears) == nearness.names_left(forebears, why)
  }

  possible = every_kind.filter(why => why.agreeing_names(forebears) >= 2)
  prove every why in possible { nearness.names_left(forebears, why) >= 2 }
  prove every why: Explanation {
    if nearness.names_left(forebears, why) >= 2 { possible.has(why) }
  }

  prove every why in possible { nearness.is_possible(why, forebears) }
  possible.sorted_by(why => why.rank(forebears))
}

// What's known of one person. Each list has an item for each answer.
data Surveyed { parent: Int?, agrees: List<Bool>, has_agreeing_child: List<Bool> }

// Compares everyone with each answer just once, since they may be in thousands of lines. They're
// listed by their positions in the register.
fn survey(register: Register, forebears: Forebears) -> List<Surveyed> {
  claim describes(result, register, forebears)

  echoes = forebears.map(forebear => Echo(forebear, register.surnames))
  var people = register.entries.map((_, entry) => Surveyed {
    parent: if entry.person.parent_id is some(id) { register.entries.position(id) } else { none },
    agrees: agreement.agreeing(echoes, entry),
    has_agreeing_child: List.filled(forebears.size, false),
  })

  spec compared = people
  prove every at in 0..compared.size { is_compared(compared, at, register, forebears) }
  for child in 0..people.size {
    invariant people.size == compared.size and every p in 0..people.size {
      people[p].parent == compared[p].parent
        and people[p].agrees == compared[p].agrees
        and people[p].has_agreeing_child.size == forebears.size
        and every i in 0..forebears.size {
          people[p].has_agreeing_child[i]
            == any c in 0..child { compared[c].parent == p and compared[c].agrees[i] }
        }
    }

    parent = people[child].parent else continue
    people[parent].has_agreeing_child = List.filled_by(
      forebears.size,
      at => people[parent].has_agreeing_child[at] or people[child].agrees[at],
    )
  }

  people
}

// Gives the positions of this person and their ancestors, as far back as answers can go.
fn line_from(people: [Surveyed], youngest: Int) -> List<Int> {
  claim is_line(result, people) and result[0] == youngest

  var line: List<Int> = [youngest]
  while line.size < most_forebears {
    invariant 1 <= line.size <= most_forebears and line[0] == youngest
    invariant every steps in 1..line.size { people.get(line[steps - 1])?.parent == line[steps] }

    line.push(people[line[line.size - 1]].parent else break)
  }

  line
}

fn Explanation.explains(self, line: [Int], people: [Surveyed], answer_count: Int) -> Bool {
  claim result == @holds(line, people, answer_count)

  if self is :not_entered(missing) and people[line[0]].has_agreeing_child[missing - 1] {
    return false
  }

  for at in 0..answer_count {
    steps = @place_of(at) else continue
    position = line.get(steps) else return false
    should_differ = self is :another_name(back) and back == at + 1
    if people[position].agrees[at] == should_differ { return false }
  }

  true
}

// Lists each line that one of `candidates` explains, with the first that does, in the order in
// which the lines were entered.
fn explained_lines(
  register: Register,
  forebears: Forebears,
  candidates: [Explanation],
) -> List<Misfit> {
  proved require every why in candidates { nearness.is_possible(why, forebears) }

  claim every misfit in result { is_first_of(candidates, register, forebears, misfit) }
  claim every id, _ in register.entries {
    is_unexplained(candidates, register, forebears, id)
      or any misfit in result { misfit.parent_id == id }
  }

  claim every j in 0..result.size {
    every i in 0..j { result[i].parent_id != result[j].parent_id }
  }

  people = survey(register, forebears)
  var found = List<Misfit>()
  for youngest, parent_id in register.entries.keys() {
    invariant every misfit in found {
      is_first_of(candidates, register, forebears, misfit)
        and (register.entries.position(misfit.parent_id) else youngest) < youngest
    }

    invariant every j in 0..found.size {
      every i in 0..j { found[i].parent_id != found[j].parent_id }
    }

    invariant every done in 0..youngest {
      is_unexplained(candidates, register, forebears, register.entries.key_at(done))
        or any misfit in found { misfit.parent_id == register.entries.key_at(done) }
    }

    line = line_from(people, youngest)
    prove every why in candidates {
      why.holds(line, people, forebears.size)
        == nearness.explains(register, forebears, parent_id, why)
    } by {
      why.holds_if_it_explains(line, people, register, forebears)
    }

    why = candidates.first_where(it => it.explains(line, people, forebears.size)) else continue
    found.push(Misfit { parent_id, why })
  }

  found
}

// Lists the best first. There are none while a line fits.
pub fn near_lines(register: Register, forebears: Forebears) -> List<Misfit> {
  spec none_fits = register.remembered_lines(forebears).is_empty()

  // Every near line is listed with its best explanation, and no other line is.
  claim every near in result {
    none_fits and nearness.is_near(register, forebears, near.parent_id, near.why)
  }

  claim every id: Text {
    every why: Explanation {
      if none_fits and nearness.is_near(register, forebears, id, why) {
        any near in result {
          near.parent_id == id
            and nearness.preference(forebears, near.why) <= nearness.preference(forebears, why)
        }
      }
    }
  }

  // Each is listed once, and after all that are better.
  claim every j in 0..result.size {
    every i in 0..j {
      result[i].parent_id != result[j].parent_id
        and nearness.preference(forebears, result[i].why)
          <= nearness.preference(forebears, result[j].why)
    }
  }

  // The family's true line is never passed off as one that doesn't fit.
  claim every near in result { not register.is_remembered(near.parent_id, forebears) }

  candidates = explanations(forebears)
  if candidates.is_empty() or not register.lines_for(forebears).is_empty() { return [] }
  found = explained_lines(register, forebears, candidates)
  prove every near in found { is_best(register, forebears, near) }
  prove every near in found { nearness.is_possible(near.why, forebears) }
  found.sorted_by(near => near.why.rank(forebears))
}

// Lists the lines that every answer agrees with, whether or not they fit. One name is enough.
fn agreeing_lines(register: Register, forebears: Forebears) -> List<Text> {
  claim every id: Text {
    result.has(id) == nearness.all_agree(register, forebears, id)
  }

  claim every j in 0..result.size {
    every i in 0..j { result[i] != result[j] }
  }

  explained_lines(register, forebears, [:spelling]).map(it => copy it.parent_id)
}

// Whether the family could as well belong to some line other than this one.
pub fn another_agrees(register: Register, forebears: Forebears, parent_id: Text) -> Bool {
  claim result == any id: Text {
    id != parent_id and nearness.all_agree(register, forebears, id)
  }

  agreeing_lines(register, forebears).any(id => id != parent_id)
}

// Lists the lines that don't fit though every answer agrees. There are none unless a line fits.
pub fn lookalikes(register: Register, forebears: Forebears) -> List<Misfit> {
  claim every misfit in result {
    misfit.why is :spelling and nearness.is_lookalike(register, forebears, misfit.parent_id)
  }

  claim every id: Text {
    if nearness.is_lookalike(register, forebears, id) {
      any misfit in result { misfit.parent_id == id }
    }
  }

  claim every j in 0..result.size {
    every i in 0..j { result[i].parent_id != result[j].parent_id }
  }

  if register.lines_for(forebears).is_empty() { return [] }
  clues = register.clues(forebears)
  unfitting = agreeing_lines(register, forebears).filter(id => not register.fits(id, clues))
  unfitting.map(parent_id => Misfit { parent_id, why: :spelling })
}

// Lists whichever kind there are.
pub fn all(register: Register, forebears: Forebears) -> List<Misfit> {
  near_lines(register, forebears) + lookalikes(register, forebears)
}
