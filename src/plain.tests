// The spec's rules for a design, tested the slow and obvious way. This calls none of the code.

// Whether up to `d` tubes other than `tube` are, between them, in every pool of `uncovered`.
fn can_cover(uncovered: [List<u16>], tube: u16, d: Int) -> Bool {
  pool = uncovered.first() else return true
  d > 0 and pool.any(other => {
    other != tube and can_cover(uncovered.filter(each => not each.has(other)), tube, d - 1)
  })
}

pub fn meets_spec(pools: [List<u16>], tubes: Int, d: Int, max_pool_size: Int) -> Bool {
  for number in 0..tubes {
    tube = u16(number)
    if can_cover(pools.filter(pool => pool.has(tube)), tube, d) { return false }
  }

  pools.all(pool => pool.size <= max_pool_size and pool.all(tube => tube < tubes))
}

// The rows and then the columns of a square of 9 tubes, which finds one positive.
pub const grid: List<List<u16>> = [[0, 1, 2], [3, 4, 5], [6, 7, 8], [0, 3, 6], [1, 4, 7], [2, 5, 8]]

// With its diagonals too, it finds two.
pub const grid_with_diagonals: List<List<u16>> = grid + [[0, 4, 8], [1, 5, 6], [2, 3, 7]]

expect meets_spec(grid, 9, 1, 3) and meets_spec(grid_with_diagonals, 9, 2, 3)
expect not meets_spec(grid, 9, 2, 3) and not meets_spec(grid, 10, 1, 3)
expect not meets_spec(grid, 9, 1, 2) and not meets_spec(grid, 8, 1, 3)
