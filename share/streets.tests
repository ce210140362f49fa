// Builds streets from a list such as "gate-elm elm-oak", in which each pair is a join. A section's
// id is its name, and the first is the entrance. `spaces` has those that have spare spaces.
pub fn streets_of(joins: Str, spaces: [(Text, Int)] = []) -> Streets {
  var streets = Streets { entrance: joins.cut('-').0 }
  for pair in joins.words() {
    (a, some(b)) = pair.cut('-') else panic("a join has two ends")
    for (from, to) in [(a, b), (b, a)] {
      spare_spaces = spaces.first_where(it => it.0 == from)?.1 else 0
      streets.sections.get_or_insert(from, Section { name: from, spare_spaces }).joins.push(to)
    }
  }

  streets
}
