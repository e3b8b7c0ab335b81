// Solves the assignment problem by the Hungarian method, in time cubic in the number of rows.

part proofs/assignment

// With these limits, the cost of any chain of moves fits an i128.
pub const max_rows = 1_000_000_000
pub const max_cost: i128 = 1 << 93

pub type Cost = i128 where 0 <= it <= max_cost

// The cost of giving each row each column, or none where that isn't allowed. It's a square.
pub type Costs = List<List<Cost?>>

pub spec fn is_square(costs: Costs) -> Bool {
  costs.size <= max_rows and every row in costs { row.size == costs.size }
}

pub spec fn is_allowed(costs: Costs, row: Int, column: Int) -> Bool {
  0 <= row < costs.size and 0 <= column < costs[row].size and costs[row][column] is not none
}

pub spec fn cost_of(costs: Costs, row: Int, column: Int) -> Int {
  claim 0 <= result <= max_cost

  if 0 <= row < costs.size and 0 <= column < costs[row].size and costs[row][column] is some(cost) {
    cost
  } else {
    0
  }
}

// True if each row has a column that it's allowed, and no two have the same.
pub spec fn is_assignment(costs: Costs, columns: [Size]) -> Bool {
  columns.size == costs.size
    and columns.all_distinct(column => column)
    and every row, column in columns { is_allowed(costs, row, column) }
}

pub spec fn total_cost(costs: Costs, columns: [Size]) -> Int {
  range_list(0, columns.size).sum(row => cost_of(costs, row, columns[row]))
}

pub fn add_up(costs: Costs, columns: [Size]) -> i128 {
  proved require is_square(costs) and is_assignment(costs, columns)

  claim result == total_cost(costs, columns)

  var total: i128 = 0
  for row, column in columns {
    invariant total == total_cost(costs, columns[..row]) and 0 <= total <= row * max_cost

    total += costs[row][column] else panic("a row only holds a column that it's allowed")
  }

  total
}

// True if two rows would cost less with each other's columns.
pub spec fn has_better_swap(costs: Costs, columns: [Size]) -> Bool {
  any a in 0..columns.size {
    any b in 0..a {
      is_allowed(costs, a, columns[b])
        and is_allowed(costs, b, columns[a])
        and cost_of(costs, a, columns[b]) + cost_of(costs, b, columns[a])
          < cost_of(costs, a, columns[a]) + cost_of(costs, b, columns[b])
    }
  }
}

// Returns a different column for each row, at the least total cost, or none if that can't be done.
pub fn cheapest(costs: Costs) -> List<Size>? {
  proved require is_square(costs)

  claim never panics
  claim terminates
  claim if result is some(columns) {
    is_assignment(costs, columns) and not has_better_swap(costs, columns)
  }

  claim every other: List<Size> {
    if is_assignment(costs, other) {
      result is some(columns) and total_cost(costs, columns) <= total_cost(costs, other)
    }
  }

  var seating = Seating {
    column_of: [],
    row_of: List<Size?>.filled(costs.size, none),
    prices: List<i128>.filled(costs.size, 0),
  }

  for row in 0..costs.size {
    invariant seating.is_sound(costs) and seating.column_of.size == row

    if not seating.add_row(costs) { return none }
  }

  prove every other: List<Size> {
    if is_assignment(costs, other) {
      total_cost(costs, seating.column_of) <= total_cost(costs, other)
    }
  } by {
    full_seating_is_cheapest(seating, costs, other)
  }

  seating.column_of
}

// The cheapest assignment of the first few rows. Counting a column's price as part of its cost,
// none of those rows would be better off with another column.
type Seating { column_of: List<Size>, row_of: List<Size?>, prices: List<i128> }

// The cheapest chain of moves so far that ends with `row` taking some column. Counting its moves
// lets the proof limit its cost, and show that it leads back to the new row.
type Chain { cost: i128, row: Size, moves: Size }

// A chain for each column that has been reached. A column is settled once no chain can be cheaper.
type Search { chains: List<Chain?>, is_settled: List<Bool> }

// Gives the next row a column, by the cheapest chain of moves that ends at a free one. The search
// for that is Dijkstra's. Returns false if there's no such chain.
fn Seating.add_row(edit self, costs: Costs) -> Bool {
  proved require @is_sound(costs) and @column_of.size < costs.size

  claim never panics
  claim terminates
  claim if result {
    @is_sound(costs) and @column_of.size == old @column_of.size + 1
  }

  claim result or every columns: List<Size> { not is_assignment(costs, columns) }

  var search = Search {
    chains: List<Chain?>.filled(costs.size, none),
    is_settled: List.filled(costs.size, false),
  }

  // This is the chain so far, which has left its row without a column. The row is tried next.
  var stem = Chain { cost: 0, row: @column_of.size, moves: 0 }

  // This is the cost of the dearest chain that's settled.
  spec var level = 0
  loop {
    // Every chain is real, and every displaced row but the stem's has been tried in each column.
    invariant search.is_sound(self, costs, level) and search.is_next(self, costs, level, stem)
    decreases costs.size - search.settled_count()

    spec before = search
    nearest = search.extend(stem, costs[stem.row], @prices)
    proof extending_is_sound(before, search, self, costs, level, stem)

    column = nearest else {
      prove every columns: List<Size> { not is_assignment(costs, columns) } by {
        stuck_search_has_too_few_columns(search, self, costs, level, columns)
      }

      return false
    }

    chain = search.chains[column] else panic("the nearest column has been reached")
    row = @row_of[column] else {
      spec unraised = self
      @raise_prices(search, chain.cost)
      proof raising_is_sound(search, unraised, self, costs, level, column)
      @move_along(search, column, proof_only(costs))
      return true
    }

    spec unsettled = search
    search.is_settled[column] = true
    given_up = costs[row][column] else panic("a row only holds a column that it's allowed")
    stem = Chain { cost: chain.cost - given_up - @prices[column], row, moves: chain.moves }
    proof settling_is_sound(unsettled, search, self, costs, level, column, stem)
    spec level = chain.cost
  }
}

// Tries the stem's row in each column that isn't settled. Returns the one of those columns that
// then has the cheapest chain, or none if no chain reaches any.
fn Search.extend(edit self, stem: Chain, row_costs: [Cost?], prices: [i128]) -> Size? {
  proved require @chains.size == row_costs.size,
    @is_settled.size == row_costs.size,
    prices.size == row_costs.size
  proved require -max_price <= stem.cost <= max_price, stem.moves <= max_rows
  proved require every price in prices { 0 <= price <= max_price }

  claim never panics
  claim terminates
  claim @is_extension_of(old self, stem, row_costs, prices, row_costs.size)
  claim if result is some(column) {
    @is_nearest(column, row_costs.size)
  } else {
    @is_stuck(row_costs.size)
  }

  var nearest: (Size, i128)? = none
  for column, entry in row_costs {
    invariant if nearest is some((at, least)) {
      @is_nearest(at, column) and @cost(at) == least
    } else {
      @is_stuck(column)
    }

    if @is_settled[column] { continue }

    if entry is some(own_cost) {
      cost = stem.cost + own_cost + prices[column]
      if not (@chains[column] is some(known) and known.cost <= cost) {
        @chains[column] = Chain { cost, row: stem.row, moves: stem.moves + 1 }
      }
    }

    chain = @chains[column] else continue
    if not (nearest is some((_, least)) and least <= chain.cost) { nearest = (column, chain.cost) }
  }

  nearest.map(((column, _)) => column)
}

// Makes the columns that were fought over dearer, so that no row wants to move back.
fn Seating.raise_prices(edit self, search: Search, final_cost: i128) {
  proved require search.chains.size == @prices.size, search.is_settled.size == @prices.size
  proved require 0 <= final_cost <= 2 * max_price
  proved require every column, price in @prices {
    0 <= price <= max_price and -2 * max_price <= search.cost(column) <= 2 * max_price
  }

  claim never panics
  claim terminates
  claim @is_raised_from(old self, search, final_cost, @prices.size)

  for column, entry in search.chains {
    if search.is_settled[column] and entry is some(chain) {
      @prices[column] += final_cost - chain.cost
    }
  }
}

// Makes the moves of the chain that ends at a free column, from the last back to the new row's.
fn Seating.move_along(edit self, search: Search, free_column: Size, costs: ProofOnly<Costs>) {
  proved require @can_move_to(search, costs, free_column)

  claim never panics
  claim terminates
  claim @is_sound(costs) and @column_of.size == old @column_of.size + 1

  var column = free_column
  loop {
    invariant @can_move_to(search, costs, column) and @column_of.size == old @column_of.size
    decreases search.moves(column)

    chain = search.chains[column] else panic("each column of a chain has been reached")
    @row_of[column] = chain.row
    if chain.row == @column_of.size { break }
    column = replace(edit @column_of[chain.row], column)
  }

  @column_of.push(column)
}
