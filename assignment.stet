// Solves the assignment problem by the Hungarian method, in time cubic in the number of rows.

// The cost of giving each row each column, or none where that isn't allowed. It's a square.
pub type Costs = List<List<i128?>>

// Returns a different column for each row, at the least total cost, or none if that can't be done.
pub fn cheapest(costs: Costs) -> List<Size>? {
  var seating = Seating {
    column_of: [],
    row_of: List<Size?>.filled(costs.size, none),
    prices: List<i128>.filled(costs.size, 0),
  }

  for _ in costs {
    if not seating.add_row(costs) { return none }
  }

  seating.column_of
}

// The cheapest assignment of the first few rows. Counting a column's price as part of its cost,
// none of those rows would be better off with another column.
type Seating { column_of: List<Size>, row_of: List<Size?>, prices: List<i128> }

// The cheapest chain of moves so far that ends with `row` taking some column.
type Chain { cost: i128, row: Size }

// Gives the next row a column, by the cheapest chain of moves that ends at a free one. The search
// for that is Dijkstra's. Returns false if there's no such chain.
fn Seating.add_row(edit self, costs: Costs) -> Bool {
  new_row = @column_of.size
  var chains = List<Chain?>.filled(costs.size, none), is_settled = List.filled(costs.size, false)
  var row: Size = new_row, cost_so_far: i128 = 0
  loop {
    var nearest: (Size, i128)? = none
    for column, entry in costs[row] {
      if is_settled[column] { continue }

      if entry is some(own_cost) {
        cost = cost_so_far + own_cost + @prices[column]
        if not (chains[column] is some(known) and known.cost <= cost) {
          chains[column] = Chain { cost, row }
        }
      }

      chain = chains[column] else continue
      if not (nearest is some((_, least)) and least <= chain.cost) {
        nearest = (column, chain.cost)
      }
    }

    (column, cost) = nearest else return false
    is_settled[column] = true
    row = @row_of[column] else {
      @raise_prices(chains, is_settled, cost)
      @move_along(chains, column)
      return true
    }

    given_up = costs[row][column] else panic("a row only holds a column that it's allowed")
    cost_so_far = cost - given_up - @prices[column]
  }
}

// Makes the columns that were fought over dearer, so that no row wants to move back.
fn Seating.raise_prices(edit self, chains: [Chain?], is_settled: [Bool], final_cost: i128) {
  for column, entry in chains {
    if is_settled[column] and entry is some(chain) { @prices[column] += final_cost - chain.cost }
  }
}

// Makes the moves of the chain that ends at a free column, from the last back to the new row's.
fn Seating.move_along(edit self, chains: [Chain?], free_column: Size) {
  var column = free_column
  loop {
    chain = chains[column] else panic("each column of a chain has been reached")
    @row_of[column] = chain.row
    if chain.row == @column_of.size { break }
    column = replace(edit @column_of[chain.row], column)
  }

  @column_of.push(column)
}
