import random

test "a row gives up its best column if that's cheaper overall" {
  expect cheapest([[1, 2], [1, 9]]) == [1, 0]
  expect cheapest([[1, 50], [1, none]]) == [1, 0]
}

test "two rows can't share their only column" { expect cheapest([[1, none], [2, none]]) is none }

// Tries every way of giving out the other columns, once the first rows have those in `taken`.
fn least_total(costs: Costs, taken: [Size] = []) -> i128? {
  if taken.size == costs.size { return 0 }

  var totals = List<i128>()
  for column, entry in costs[taken.size] {
    if taken.has(column) { continue }
    if entry is some(cost) and least_total(costs, taken + [column]) is some(rest) {
      totals.push(cost + rest)
    }
  }

  totals.min()
}

test "the total is the least that trying every assignment finds" (seed: u64) {
  var rng = random.new(seed)
  for size in 0..=6 {
    // A small range gives ties, and many missing entries give squares with no answer.
    (range, gaps) = (2 + rng.below(50), rng.below(7))
    var costs = Costs()
    for _ in 0..size {
      var row = List<Cost?>()
      for _ in 0..size {
        row.push(if rng.below(10) < gaps { none } else { Cost(rng.below(range)) })
      }

      costs.push(row)
    }

    columns = cheapest(costs) else {
      expect least_total(costs) is none
      continue
    }

    expect columns.sorted() == List.filled_by(size, at => Size(at))
    var total: i128 = 0
    for row, column in columns { total += costs[row][column] else panic("a forbidden column") }
    expect least_total(costs) == total
  }
}
