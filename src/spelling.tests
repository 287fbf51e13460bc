// Each row has the ways in which an agent might type one objection.
const variants: List<List<Objection>> = [
  ["No pets", "no PETS", " No pets ", "No  pets"],
  ["Damp", "damp", "DAMP\u{A0}", "Damp\u{200B}"],
  ["Café below", "CAFÉ BELOW", "cafe\u{301} below", "Café\u{A0}below"],
  ["Cafe below", "cafe below ", "\tCafe Below", "Cafe\tbelow"],
]

type Row = Int where 0 <= it < 4
type Column = Int where 0 <= it < 4

fn words(picks: [(Row, Column)]) -> List<Objection> {
  picks.map(((row, column)) => variants[row][column])
}

fn row_of(objection: Str) -> Int? {
  variants.find_where(row => row.any(it => it.trim() == objection.trim()))
}

// A lost objection would put a visitor on a list for an offer that doesn't suit them.
test "respelling loses no objection and adds none" (
  typed: List<(Row, Column)>,
  known: List<(Row, Column)>,
) {
  saved = respelled(words(typed), words(known))
  expect saved.size == Set.of(typed.map(it => it.0)).size
  for (row, _) in typed {
    expect saved.any(it => row_of(it) == row)
    if known.first_where(it => it.0 == row) is some((_, column)) {
      expect saved.has(variants[row][column])
    }
  }
}
