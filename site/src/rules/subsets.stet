// Some of the numbers in `first..count`, in rising order.
pub spec fn is_subset(picks: [Int], first: Int, count: Int) -> Bool {
  (every pick in picks { first <= pick < count }) and every later in 0..picks.size {
    every earlier in 0..later { picks[earlier] < picks[later] }
  }
}

// Every set of the numbers below `count`, each in rising order. Those of one size come in the order
// of their first numbers, then of their second, and so on.
pub fn smallest_first(count: Int) -> List<List<Int>> {
  claim every picks: List<Int> { result.has(picks) == is_subset(picks, 0, count) }
  claim every later in 0..result.size {
    every earlier in 0..later { result[earlier].size <= result[later].size }
  }

  starting_from(0, count).sorted_by(picks => picks.size)
}

fn starting_from(first: Int, count: Int) -> List<List<Int>> {
  claim every picks in result { is_subset(picks, first, count) }
  claim every picks: List<Int> {
    if is_subset(picks, first, count) { result.has(picks) }
  }

  if first >= count { return [[]] }
  later = starting_from(first + 1, count)
  with_first = later.map(picks => [first] + picks)
  prove every picks: List<Int> {
    if is_subset(picks, first, count) and picks.first() == first { with_first.has(picks) }
  } by {
    prove is_subset(picks[1..], first + 1, count)
  }

  with_first + later
}

expect smallest_first(0) == [[]]
expect smallest_first(3) == [[], [0], [1], [2], [0, 1], [0, 2], [1, 2], [0, 1, 2]]
