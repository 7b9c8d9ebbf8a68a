import ./differences { Given, drawn_register }

type Rows = List<(Given, u8)> where it.size <= 30
type Nearer = List<Given?> where it.size <= 3

test "the index counts as a search of the whole register does" (
  rows: Rows,
  nearer: Nearer,
  oldest: Given,
) {
  register = drawn_register(rows)
  forebears: List<GivenName?> =
    (nearer + [some(oldest)]).map(it => GivenName.of(Text(it?.name else "")))
  expect Int(Index(register).count_lines(forebears)) == min(2, register.lines_for(forebears).size)
}
