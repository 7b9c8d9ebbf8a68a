import ./samples { Given, drawn_register }

type Rows = List<(Given, u8)> where it.size <= 30
type Nearer = List<Given?> where it.size <= 3

fn drawn_forebears(nearer: Nearer, oldest: Given) -> List<GivenName?> {
  (nearer + [some(oldest)]).map(it => GivenName.of(Text(it?.name else "")))
}

test "the index counts as a search of the whole register does" (
  rows: Rows,
  nearer: Nearer,
  oldest: Given,
) {
  register = drawn_register(rows)
  forebears = drawn_forebears(nearer, oldest)
  expect Int(Index(register).count_lines(forebears)) == min(2, register.lines_for(forebears).size)
}

test "the index finds a new line just when a search of the whole register does" (
  rows: Rows,
  nearer: Nearer,
  oldest: Given,
) {
  (index, forebears) = (Index(drawn_register(rows)), drawn_forebears(nearer, oldest))
  lines = index.register.lines_for(forebears)
  expect not index.has_line_besides(Set.of(lines), forebears)
  for unseen in lines {
    expect index.has_line_besides(Set.of(lines.filter(it => it != unseen) + ["removed"]), forebears)
  }
}
