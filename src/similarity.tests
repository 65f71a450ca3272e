// The textbook table for the optimal string alignment distance.
pub fn plain_distance(a: [Char], b: [Char]) -> Int {
  var cost = List.filled_by(a.size + 1, i => List.filled_by(b.size + 1, j => i + j))
  for i in 1..=a.size {
    for j in 1..=b.size {
      replaced = cost[i - 1][j - 1] + Int(a[i - 1] != b[j - 1])
      cost[i][j] = min(replaced, min(cost[i - 1][j], cost[i][j - 1]) + 1)
      if i > 1 and j > 1 and a[i - 1] == b[j - 2] and a[i - 2] == b[j - 1] {
        cost[i][j] = min(cost[i][j], cost[i - 2][j - 2] + 1)
      }
    }
  }

  cost[a.size][b.size]
}

test "the search agrees with the table on all short words" {
  var all: List<List<Char>> = [[]], at = 0
  while all[at].size < 5 {
    for c in "abc".chars { all.push(all[at] + [c]) }
    at += 1
  }

  for a in all {
    for b in all {
      exact = plain_distance(a, b)
      expect edits_between(a, b, 2) == if exact <= 2 { some(exact) } else { none }
    }
  }
}
