import random
import ./samples { forebears_in, register_of }

// The line 상호, 병철, 동수, 영수, and these people too.
fn register_with(more: [(Str, Str, Str)]) -> Register {
  first: List<(Str, Str, Str)> = [
    ("상호", "상호", ""), ("병철", "병철", "상호"), ("동수", "동수", "병철"),
    ("영수", "영수", "동수"),
  ]
  Register { ..register_of(first + more), surnames: ["김", "Kim"] }
}

fn found(remembered: Str, more: [(Str, Str, Str)] = []) -> List<(Text, Explanation)> {
  near_lines(register_with(more), forebears_in(remembered)).map(it => (copy it.parent_id, it.why))
}

test "each explanation makes a line near" {
  expect found("Kim,Young-soo Dong-soo Byung-chul") == [("영수", :spelling)]
  expect found("김민호 Young-soo 동수") == [("영수", :not_entered(1))]
  expect found("지훈 _ 영수 동수") == [("영수", :not_entered(2))]
  expect found("영수 동수 상호") == [("영수", :miscounted(:left_out(3)))]
  expect found("영수 동수 춘삼 병철") == [("영수", :miscounted(:one_too_many(3)))]
  expect found("영수 동식 병철") == [("영수", :another_name(2))]
}

test "more agreeing names come first, then the earlier explanation, then the nearer generation" {
  more = [
    ("갑돌", "갑돌", ""), ("a", "동수", "갑돌"), ("영식", "영식", "a"),
    ("영식's son", "민호", "영식"),
    ("민수", "민수", "영수"),
    ("규현", "규현", ""), ("b", "동수", "규현"), ("태식", "태식", "b"), ("c", "영수", "태식"),
    ("영수's son", "민호", "c"),
  ]
  expect found("민호 영수 동수", more) == [
    ("영수's son", :miscounted(:left_out(3))),
    ("영수", :not_entered(1)),
    ("민수", :another_name(1)),
    ("영식's son", :another_name(2)),
  ]
  expect found("영수 _ _ 병철") == [("영수", :miscounted(:one_too_many(2)))]
}

test "no line is near on one name, on two slips, or where the register stops short" {
  expect found(
    each(
      "영수 동식",
      "용수 동수",
      "Young-soo",
      "영수 상호",
      "재원 지훈 민호 영수 동수",
      "병철 상호 규현",
    )
  ) == []
}

test "no line is near while one fits" {
  expect found("영수 동식 병철", [("a", "동식", "병철"), ("b", "영수", "a")]) == []
}

test "a child who agrees, as anyone does with a blank, has been entered" {
  son = [("민호", "민호", "영수")]
  expect found("Min-hoo 영수 동수", son) == [("민호", :spelling)]
  expect found("_ Young-soo 동수", son) == [("민호", :spelling)]
  expect found("지훈 _ 영수 동수", son) == [("민호", :not_entered(1))]
}

test "a blank is only put in within 12 generations" {
  ids = List.filled_by(13, i => "{i}")
  rows = List.filled_by(13, i => (ids[i][..], ids[i][..], if i == 0 { "" } else { ids[i - 1][..] }))
  expect found("12 _ _ _ _ _ _ _ _ _ 1", rows) == [("12", :miscounted(:left_out(11)))]
  expect found("12 _ _ _ _ _ _ _ _ _ _ 0", rows) == []
}

// ## A plain version, from the five explanations in NOTES.md

const given: [Str] = ["영수", "동수", "병철", "상호"]
const abroad: [Str] = ["Young-soo", "Dong-soo", "Byung-chul", "Sang-hoo"]

fn plainly_agrees(answer: Text?, name: Str) -> Bool {
  answer is none or answer == name or (given.find(name) is some(i) and answer == abroad[i])
}

fn all_agree(answers: [Text?], line: [Text]) -> Bool {
  answers.size <= line.size
    and List.filled_by(answers.size, i => plainly_agrees(answers[i], line[i])).all(it => it)
}

// Gives each way to explain a line, in their order there, with the answers that then agree.
fn plain_ways(answers: [Text?], line: [Text], sons: [Text]) -> List<(Explanation, List<Text?>)> {
  var ways: List<(Explanation, List<Text?>)> = [(:spelling, answers.list())]
  for missing in 1..=min(2, answers.size) {
    if sons.any(son => plainly_agrees(answers[missing - 1], son)) { continue }
    ways.push((:not_entered(missing), answers[missing..].list()))
  }

  for i in 1..answers.size {
    if answers[i] is none or answers.size == 12 { continue }
    ways.push((:miscounted(:left_out(i + 1)), answers[..i] + [none] + answers[i..]))
  }

  for i in 1..answers.size - 1 {
    ways.push((:miscounted(:one_too_many(i + 1)), answers[..i] + answers[i + 1..]))
  }

  for i in 0..min(answers.size, line.size) {
    if plainly_agrees(answers[i], line[i]) { continue }
    ways.push((:another_name(i + 1), answers[..i] + [none] + answers[i + 1..]))
  }

  ways.filter(((_, rest)) => all_agree(rest, line) and rest.count(it => it is not none) >= 2)
}

fn plain_lines(register: Register, answers: [Text?]) -> List<Misfit> {
  var ranked = List<(Int, Misfit)>()
  for id, _ in register.entries {
    line = register.line(id).map(it => copy it.person.details.name)
    if all_agree(answers, line) and not answers.any(it => abroad.has(it else "")) { return [] }
    sons = register.entries.values().filter(it => it.person.parent_id == id)
    ways = plain_ways(answers, line, sons.map(it => copy it.person.details.name))
    scores = ways.map(((why, rest)) => (plain_score(why, rest), Misfit { parent_id: id, why }))
    if scores.min_by(it => it.0) is some(best) { ranked.push(best) }
  }

  ranked.sorted_by(it => it.0).map(it => copy it.1)
}

fn plain_score(why: Explanation, agreeing: [Text?]) -> Int {
  -1000 * agreeing.count(it => it is not none) + match why {
    :spelling => 100
    :not_entered(missing) => 200 + missing
    :miscounted(:left_out(back)) => 300 + back
    :miscounted(:one_too_many(back)) => 400 + back
    :another_name(back) => 500 + back
  }
}

// Most people are put under one of the last few, so that the lines are long.
fn drawn_tree(edit rng: random.Rng) -> Register {
  ids = List.filled_by(1 + rng.below(40), i => "{i}")
  var rows = List<(Str, Str, Str)>()
  for i, id in ids {
    parent = i - 1 - rng.below(3)
    rows.push((id, given[rng.below(4)], if parent < 0 { "" } else { ids[parent] }))
  }

  register_of(rows)
}

// Copies a true line, with slips of every kind.
fn drawn_answers(edit rng: random.Rng, register: Register) -> List<Text?> {
  var answers = List<Text?>()
  for entry in register.line("{rng.below(register.entries.size)}", most: 2 + rng.below(12)) {
    name = entry.person.details.name
    match rng.below(12) {
      0 => {}
      1 | 2 => answers.push(none)
      3 | 4 => answers.push(Text(abroad[given.find(name) else never]))
      5 => answers.push(Text(given[rng.below(4)]))
      6 => answers.extend([some("태식"), some(copy name)])
      else => answers.push(copy name)
    }
  }

  answers.truncate(12)
  while answers.last() is some(none) { _ = answers.pop() }
  answers
}

test "the near lines are those that a plain search finds, in its order" (seed: Int) {
  var rng = random.new(seed)
  register = drawn_tree(edit rng)
  for _ in 0..10 {
    answers = drawn_answers(edit rng, register)
    forebears = answers.map(it => GivenName.of(it else ""))
    expect near_lines(register, forebears) == plain_lines(register, answers)
  }
}
