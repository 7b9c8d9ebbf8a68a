import ./samples { asking, register_of }

// Sang-ho has six grandsons by two sons, and a great-grandson.
fn compared(remembered: Str, page: Int = 1) -> Comparison {
  register = register_of([
    ("founder", "규현", ""),
    ("top", "상호", "founder"),
    ("a", "동수", "top"),
    ("b", "동일", "top"),
    ("a1", "영수", "a"),
    ("a2", "영호", "a"),
    ("a3", "영철", "a"),
    ("b1", "영수", "b"),
    ("b2", "영민", "b"),
    ("b3", "영준", "b"),
    ("c", "영수", "a2"),
  ])
  compare(register, asking(remembered), page)
}

test "every line is on one page, and a page that isn't there gives the nearest" {
  (first, second) =
    (compared("_ _ 상호", page: each(-1, 1)), compared("_ _ 상호", page: each(2, 9)))
  expect first.line_count == 6 and first.page_count == 2
  expect (first.lines + second.lines).map(it => "{it.number} {it.parent_id}")
    == ["1 a1", "2 a2", "3 a3", "4 b1", "5 b2", "6 b3"]
}

test "the suggestion takes in the lines on every page" {
  suggestion = compared("_ _ 상호").suggestion else never
  expect suggestion.wanted == Wanted { back: 1 }
  expect suggestion.outcomes.map(it => "{it.name} {it.lines_left}")
    == ["영수 2", "영호 1", "영철 1", "영민 1", "영준 1"]
}

test "an answer that may begin with the surname isn't said to settle the match" {
  people = register_of([("a", "한수", ""), ("b", "수", ""), ("x", "영수", "a"), ("y", "영수", "b")])
  inquiry = asking("영수")
  suggestion = compare(Register { ..people, surnames: ["한"] }, inquiry, 1).suggestion else never
  expect suggestion.outcomes.map(it => "{it.name} {it.lines_left}") == ["한수 2", "수 1"]
}

test "the lines are shown to one generation past what's at issue" {
  expect compared("영수").depth == 3 and compared("영수").lines[0].forebears.size == 3
  expect compared("영호").depth == 2 and compared("영호").suggestion is none
  expect compared("영호 동수 상호 규현").depth == 4
}

test "when nothing fits, each name is counted by itself" {
  nothing = compared("영수 태식 상호")
  expect nothing.lines == [] and nothing.suggestion is none and nothing.namesakes == [3, 0, 1]
}
