// Why the solver in assignment.stet is right: what its steps keep true, and the lemmas for that.

part of assignment

// A price is the difference between two chains' own costs.
const max_price: i128 = 1 << 124

// True if, counting prices, no column would be cheaper for the row than this one.
spec fn is_best_for(costs: Costs, prices: [i128], row: Int, column: Int) -> Bool {
  prices.size == costs.size
    and 0 <= column < costs.size
    and is_allowed(costs, row, column)
    and every other in 0..costs.size {
      not is_allowed(costs, row, other)
        or cost_of(costs, row, column) + prices[column]
          <= cost_of(costs, row, other) + prices[other]
    }
}

// True if the two lists agree, each row has its best column, and a free column has no price. The
// column `vacant` is left out, and no row holds it.
spec fn Seating.is_sound_but_for(self, costs: Costs, vacant: Int) -> Bool {
  is_square(costs)
    and @column_of.size <= costs.size
    and @row_of.size == costs.size
    and @prices.size == costs.size
    and (every price in @prices { 0 <= price <= max_price })
    and (every row, column in @column_of {
      column < costs.size
        and column != vacant
        and @row_of[column] == row
        and is_best_for(costs, @prices, row, column)
    })
    and every column in 0..costs.size {
      column == vacant
        or if @row_of[column] is some(row) {
          row < @column_of.size and @column_of[row] == column
        } else {
          @prices[column] == 0
        }
    }
}

spec fn Seating.is_sound(self, costs: Costs) -> Bool { @is_sound_but_for(costs, -1) }

spec fn Search.has_chain(self, column: Int) -> Bool {
  0 <= column < @chains.size and @chains[column] is not none
}

spec fn Search.has_settled(self, column: Int) -> Bool {
  0 <= column < @is_settled.size and @is_settled[column]
}

spec fn Search.cost(self, column: Int) -> Int {
  if 0 <= column < @chains.size and @chains[column] is some(chain) { chain.cost } else { 0 }
}

spec fn Search.moves(self, column: Int) -> Int {
  if 0 <= column < @chains.size and @chains[column] is some(chain) { chain.moves } else { 0 }
}

spec fn Search.settled_count(self) -> Int { @is_settled.count(is_settled => is_settled) }

// True if the row is the new one, or holds a settled column.
spec fn Search.displaces(self, seating: Seating, row: Int) -> Bool {
  row == seating.column_of.size
    or (0 <= row < seating.column_of.size and @has_settled(seating.column_of[row]))
}

// The cost of the chain that leaves the row without a column.
spec fn Search.stem_cost(self, seating: Seating, costs: Costs, row: Int) -> Int {
  if not (0 <= row < seating.column_of.size) { return 0 }
  column = seating.column_of[row]
  @cost(column) - cost_of(costs, row, column) - seating.price(column)
}

spec fn Search.stem_moves(self, seating: Seating, row: Int) -> Int {
  if 0 <= row < seating.column_of.size { @moves(seating.column_of[row]) } else { 0 }
}

spec fn Seating.price(self, column: Int) -> Int {
  if 0 <= column < @prices.size { @prices[column] } else { 0 }
}

// The cost of the chain that ends with the row taking the column.
spec fn Search.cost_through(self, seating: Seating, costs: Costs, row: Int, column: Int) -> Int {
  @stem_cost(seating, costs, row) + cost_of(costs, row, column) + seating.price(column)
}

// True if the column's chain is one move longer than a settled chain, and costs what its moves do.
spec fn Search.is_real(self, seating: Seating, costs: Costs, column: Int, chain: Chain) -> Bool {
  @displaces(seating, chain.row)
    and is_allowed(costs, chain.row, column)
    and chain.cost == @cost_through(seating, costs, chain.row, column)
    and chain.moves == @stem_moves(seating, chain.row) + 1
    and -chain.moves * max_cost <= chain.cost - seating.price(column) <= chain.moves * max_cost
}

// True if each chain is real, and `level` is between the settled ones' costs and the others'.
spec fn Search.is_sound(self, seating: Seating, costs: Costs, level: Int) -> Bool {
  @chains.size == costs.size
    and @is_settled.size == costs.size
    and level >= 0
    and every column in 0..costs.size {
      if @chains[column] is some(chain) {
        @is_real(seating, costs, column, chain)
          and if @is_settled[column] {
            chain.cost <= level
              and chain.moves <= @settled_count()
              and seating.row_of.get(column) is some(some(_))
          } else {
            level <= chain.cost
          }
      } else {
        not @is_settled[column]
      }
    }
}

// True if no displaced row, apart from `untried`, gives any column a cheaper chain.
spec fn Search.has_tried_all_but(self, seating: Seating, costs: Costs, untried: Int) -> Bool {
  every row in 0..costs.size {
    every column in 0..costs.size {
      if row != untried and @displaces(seating, row) and is_allowed(costs, row, column) {
        @has_chain(column) and @cost(column) <= @cost_through(seating, costs, row, column)
      }
    }
  }
}

// True if the stem is the one that's left to try, and can't improve on a settled chain.
spec fn Search.is_next(self, seating: Seating, costs: Costs, level: Int, stem: Chain) -> Bool {
  @displaces(seating, stem.row)
    and stem.cost == @stem_cost(seating, costs, stem.row)
    and stem.moves == @stem_moves(seating, stem.row)
    and stem.moves <= @settled_count()
    and -(stem.moves + 1) * max_cost <= stem.cost <= stem.moves * max_cost
    and @has_tried_all_but(seating, costs, stem.row)
    and every column in 0..costs.size {
      if is_allowed(costs, stem.row, column) {
        level <= @cost_through(seating, costs, stem.row, column)
      }
    }
}

// True if the stem has been tried in the first `done` columns, and nothing else has changed.
spec fn Search.is_extension_of(
  self,
  before: Search,
  stem: Chain,
  row_costs: [Cost?],
  prices: [i128],
  done: Int,
) -> Bool {
  @is_settled == before.is_settled
    and @chains.size == before.chains.size
    and @chains.size == row_costs.size
    and @chains.size == prices.size
    and every column in 0..@chains.size {
      if column < done
          and not @has_settled(column)
          and row_costs[column] is some(own_cost)
          and not (before.has_chain(column)
            and before.cost(column) <= stem.cost + own_cost + prices[column]) {
        @chains[column] is some(chain)
          and chain.cost == stem.cost + own_cost + prices[column]
          and chain.row == stem.row
          and chain.moves == stem.moves + 1
      } else {
        @chains[column] == before.chains[column]
      }
    }
}

spec fn Search.is_open(self, column: Int) -> Bool {
  @has_chain(column) and not @has_settled(column)
}

spec fn Search.is_nearest(self, column: Int, done: Int) -> Bool {
  column < done and @is_open(column) and every other in 0..done {
    if @is_open(other) { @cost(column) <= @cost(other) }
  }
}

spec fn Search.is_stuck(self, done: Int) -> Bool {
  every column in 0..done { not @is_open(column) }
}

spec fn Seating.is_raised_from(
  self,
  before: Seating,
  search: Search,
  final_cost: Int,
  done: Int,
) -> Bool {
  @column_of == before.column_of
    and @row_of == before.row_of
    and @prices.size == before.prices.size
    and every column in 0..@prices.size {
      @prices[column]
        == before.prices[column]
          + if column < done and search.has_settled(column) and search.has_chain(column) {
            final_cost - search.cost(column)
          } else {
            0
          }
    }
}

// True if the column's chain gives it to a row that it's best for. That's the new row, or else one
// that leaves a column with a shorter chain.
spec fn Seating.can_fill(self, search: Search, costs: Costs, column: Int) -> Bool {
  0 <= column < search.chains.size
    and search.chains[column] is some(chain)
    and is_best_for(costs, @prices, chain.row, column)
    and search.displaces(self, chain.row)
    and search.stem_moves(self, chain.row) < chain.moves
}

spec fn Seating.can_move_to(self, search: Search, costs: Costs, vacant: Int) -> Bool {
  @is_sound_but_for(costs, vacant)
    and @column_of.size < costs.size
    and search.chains.size == costs.size
    and @can_fill(search, costs, vacant)
    and every column in 0..costs.size {
      if search.has_settled(column) and search.moves(column) < search.moves(vacant) {
        @can_fill(search, costs, column)
      }
    }
}

proof fn extending_is_sound(
  before: Search,
  search: Search,
  seating: Seating,
  costs: Costs,
  level: Int,
  stem: Chain,
) {
  require seating.is_sound(costs), seating.column_of.size < costs.size
  require before.is_sound(seating, costs, level), before.is_next(seating, costs, level, stem)
  require search.is_extension_of(before, stem, costs[stem.row], seating.prices, costs.size)

  claim search.is_sound(seating, costs, level)
  claim search.has_tried_all_but(seating, costs, -1)
}

proof fn settling_is_sound(
  before: Search,
  search: Search,
  seating: Seating,
  costs: Costs,
  level: Int,
  column: Size,
  stem: Chain,
) {
  require seating.is_sound(costs), seating.column_of.size < costs.size
  require before.is_sound(seating, costs, level), before.has_tried_all_but(seating, costs, -1)
  require before.is_nearest(column, costs.size), seating.row_of[column] == stem.row
  require search.chains == before.chains,
    search.is_settled == before.is_settled.with_item_at(column, true)
  require stem.cost == search.stem_cost(seating, costs, stem.row),
    stem.moves == search.moves(column)

  claim search.settled_count() == before.settled_count() + 1
  claim search.is_sound(seating, costs, search.cost(column))
  claim search.is_next(seating, costs, search.cost(column), stem)
}

proof fn raising_is_sound(
  search: Search,
  before: Seating,
  seating: Seating,
  costs: Costs,
  level: Int,
  free_column: Size,
) {
  require before.is_sound(costs), before.column_of.size < costs.size
  require search.is_sound(before, costs, level), search.has_tried_all_but(before, costs, -1)
  require search.is_nearest(free_column, costs.size), before.row_of[free_column] is none
  require seating.is_raised_from(before, search, search.cost(free_column), costs.size)

  claim seating.can_move_to(search, costs, free_column)
}

// The displaced rows outnumber the columns that they're allowed, since the new one doesn't hold
// any.
proof fn stuck_search_has_too_few_columns(
  search: Search,
  seating: Seating,
  costs: Costs,
  level: Int,
  columns: [Size],
) {
  require seating.is_sound(costs), seating.column_of.size < costs.size
  require search.is_sound(seating, costs, level), search.has_tried_all_but(seating, costs, -1)
  require search.is_stuck(costs.size)

  claim not is_assignment(costs, columns)

  if not is_assignment(costs, columns) { return }
  new_row = seating.column_of.size
  seated = range_list(0, new_row).filter(row => search.displaces(seating, row))
  displaced = seated + [new_row]
  prove every row in displaced {
    0 <= row < costs.size and search.displaces(seating, row) and search.has_settled(columns[row])
  }

  prove every row in 0..new_row {
    if search.displaces(seating, row) { seated.has(row) }
  }

  prove every row in displaced { seated.has(seating.holder(columns[row])) }

  pigeonhole(displaced, row => seating.holder(columns.get(row) else 0), seated)
}

spec fn Seating.holder(self, column: Int) -> Int {
  if 0 <= column < @row_of.size and @row_of[column] is some(row) { row } else { -1 }
}

// No row pays less in the other assignment if prices count, and both pay each price once.
proof fn full_seating_is_cheapest(seating: Seating, costs: Costs, other: [Size]) {
  require seating.is_sound(costs), seating.column_of.size == costs.size
  require is_assignment(costs, other)

  claim total_cost(costs, seating.column_of) <= total_cost(costs, other)

  columns = seating.column_of
  rows = range_list(0, costs.size)

  assignments_are_permutations(columns, other)
  permutation_sum(columns, other, column => seating.price(column))
  prove rows.sum(row => cost_of(costs, row, columns[row]) + seating.price(columns[row]))
    <= rows.sum(row => cost_of(costs, row, other[row]) + seating.price(other[row]))
}

pub proof fn assignments_are_permutations(a: [Size], b: [Size]) {
  require a.size == b.size
  require a.all_distinct(column => column), every column in a { column < a.size }
  require b.all_distinct(column => column), every column in b { column < b.size }

  claim is_permutation(a, b)

  pigeonhole_in_range(a, column => column, 0, a.size)
  pigeonhole_in_range(b, column => column, 0, b.size)
}
