// Where each pool goes. Pools fill a plate row by row from A1, and then start on the next plate.

pub type PlateSize = Int where it == 96 or it == 384, "must be 96 or 384"

// Plates are numbered from 1, as people see them, and rows and columns from 0.
pub data Well { plate: Int, row: Int, column: Int }

fn row_length(size: PlateSize) -> Int {
  if size == 96 { 12 } else { 24 }
}

pub fn plate_count(pools: Size, size: PlateSize) -> Int { pools.ceil_div(size) }

pub fn well_of(pool: Size, size: PlateSize) -> Well {
  // It's a well that the plate really has.
  claim if size == 96 {
    0 <= result.row < 8 and 0 <= result.column < 12
  } else {
    0 <= result.row < 16 and 0 <= result.column < 24
  }

  place = pool % size
  Well { plate: pool / size + 1, row: place / row_length(size), column: place % row_length(size) }
}

// Returns the well's place on its plate, such as "B7".
pub fn Well.name(self) -> Text { "{Char(u8('A' + @row))}{@column + 1}" }

// Plate readers also write B7 as "B07" or "b7".
pub fn usual_name(name: Str) -> Text {
  upper = name.upper_ascii()
  if upper.size == 3 and upper[1] == '0' { "{upper[..1]}{upper[2..]}" } else { upper }
}

pub proof fn pools_never_share_a_well(a: Size, b: Size, size: PlateSize) {
  claim if well_of(a, size) == well_of(b, size) { a == b }
}

pub proof fn every_pool_is_on_a_plate(pool: Size, pools: Size, size: PlateSize) {
  require pool < pools
  claim 1 <= well_of(pool, size).plate <= plate_count(pools, size)
}
