// Every set of the numbers below `count`, each in rising order. Those of one size come in the order
// of their first numbers, then of their second, and so on.
pub fn smallest_first(count: Int) -> List<List<Int>> {
  starting_from(0, count).sorted_by(picks => picks.size)
}

fn starting_from(first: Int, count: Int) -> List<List<Int>> {
  if first >= count { return [[]] }
  later = starting_from(first + 1, count)
  later.map(picks => [first] + picks) + later
}

expect smallest_first(0) == [[]]
expect smallest_first(3) == [[], [0], [1], [2], [0, 1], [0, 2], [1, 2], [0, 1, 2]]
