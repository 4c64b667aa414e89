// The Hungarian algorithm, which gives each row of a square table its own column at the least total
// cost. Nothing here is proved. It returns prices that let pairing.stet check its answer, which
// the library's `graph.min_cost_assignment` doesn't.

// Once each column's price is added to its costs, every row has a column that's cheapest for it.
pub data Assignment { column_of_row: List<Int>, prices: List<Int> }

pub fn cheapest(costs: [List<Int>]) -> Assignment {
  var market = Market { owners: List.filled(costs.size, none), prices: List.filled(costs.size, 0) }
  for row in 0..costs.size { market.add_row(costs, row) }

  var column_of_row = List.filled(costs.size, 0)
  for column, owner in market.owners {
    column_of_row[owner else panic("each row took one more column")] = column
  }

  Assignment { column_of_row, prices: market.prices }
}

// For each column, the row that has it so far, and its price.
type Market { owners: List<Int?>, prices: List<Int> }

// The cheapest known way to fill a column. The owner of the column `via` moves to it, or the new
// row does if that's none.
type Route { cost: Int, via: Int? = none, is_final: Bool = false }

// Makes room for a row by the cheapest chain of moves, which ends at a column that nobody has.
fn Market.add_row(edit self, costs: [List<Int>], row: Int) {
  (routes, free_column) = @find_routes(costs, row)

  // The columns that were fought over get dearer, so that nobody would rather move back.
  for column, route in routes {
    if route.is_final { @prices[column] += routes[free_column].cost - route.cost }
  }

  var vacant = free_column
  while routes[vacant].via is some(previous) {
    @owners[vacant] = @owners[previous]
    vacant = previous
  }

  @owners[vacant] = row
}

// This is Dijkstra's search. It returns the routes, and the first free column that it reaches.
fn Market.find_routes(self, costs: [List<Int>], row: Int) -> (List<Route>, Int) {
  var routes =
    List.filled_by(costs.size, column => Route { cost: costs[row][column] + @prices[column] })
  loop {
    reached = nearest_open(routes)
    routes[reached].is_final = true
    owner = @owners[reached] else return (routes, reached)

    cost_of_leaving = routes[reached].cost - costs[owner][reached] - @prices[reached]
    for column in 0..routes.size {
      cost = cost_of_leaving + costs[owner][column] + @prices[column]
      if cost < routes[column].cost { routes[column] = Route { cost, via: reached } }
    }
  }
}

fn nearest_open(routes: [Route]) -> Int {
  var nearest: Int? = none, least = Int.max_value()
  for column, route in routes {
    if not route.is_final and route.cost < least { (nearest, least) = (column, route.cost) }
  }

  nearest else panic("a column is free until the last row has one")
}

test "a row gives up its cheapest column to one that needs it more" {
  expect cheapest([[1, 2, 9], [1, 9, 9], [9, 1, 3]]).column_of_row == [1, 0, 2]
}

test "at the prices that come back, no row would rather have another column" (cells: [[u8; 6]; 6]) {
  costs = cells.map(row => row.map(cell => Int(cell)))
  Assignment { column_of_row, prices } = cheapest(costs)
  expect column_of_row.sorted() == [0, 1, 2, 3, 4, 5]
  for row, own in column_of_row {
    for other in 0..6 {
      expect costs[row][own] + prices[own] <= costs[row][other] + prices[other]
    }
  }
}
