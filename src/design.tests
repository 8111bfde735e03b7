import ./plain { grid, grid_with_diagonals, meets_spec }

fn is_accepted(pools: [Pool], tubes: Int, max_positives: Int, max_pool_size: Int) -> Bool {
  accept(Needs { tubes, max_positives, max_pool_size }, copy pools) is not none
}

test "a grid is accepted for one positive, and needs its diagonals for two" {
  expect is_accepted(grid, 9, 1, 3)
  expect not is_accepted(grid, 9, 2, 3)
  expect is_accepted(grid_with_diagonals, 9, 2, 3)
  expect not is_accepted(grid_with_diagonals, 9, 3, 3)
}

test "a pool for each tube finds any number of positives" {
  expect is_accepted([[0], [1], [2]], 3, max_tubes, 1)
}

test "a design is refused if a pool is too large, or a tube is left out" {
  expect not is_accepted(grid, 9, 1, 2)
  expect not is_accepted(grid, 10, each(0, 1), 3)
}

test "a pool can't be empty, repeat a tube or hold one that doesn't exist" {
  expect is_accepted([[0], [1]], 2, 0, 2)
  bad: Pool = each([], [0, 0], [1, 0], [2])
  expect not is_accepted([[0], [1], bad], 2, 0, 2)
}

type SmallCount = Int where 0 <= it <= 3

test "whatever is accepted meets the spec" (rows: [[Bool; 4]; 7], d: SmallCount) {
  all: Pool = [0, 1, 2, 3]
  pools = rows.map(row => all.filter(tube => row[tube])).filter(pool => not pool.is_empty())
  if is_accepted(pools, 4, d, 3) { expect meets_spec(pools, 4, d, 3) }
}
