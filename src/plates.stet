// Where each pool goes. Pools fill a plate row by row from A1, and then start on the next plate.
import json { Json }

pub type PlateSize = Int where it == 96 or it == 384, "must be 96 or 384"

// A well as sheets, results and reports name it, such as "B7" of plate 1.
pub data NamedWell is Json { plate: Int, well: Text }

pub fn plate_count(pools: Size, size: PlateSize) -> Int {
  // The pools fit, and the last plate isn't empty.
  claim (result - 1) * size < pools <= result * size

  pools.ceil_div(size)
}

pub fn well_of(pool: Size, size: PlateSize) -> NamedWell {
  claim result.plate == plate_of(pool, size) and result.well == name_of(pool, size)

  (place, row_length) = (pool % size, if size == 96 { 12 } else { 24 })
  (row, column) = (place / row_length, place % row_length)
  NamedWell { plate: pool / size + 1, well: "{Char(u8('A' + row))}{column + 1}" }
}

// Plate readers also write B7 as "B07" or "b7".
pub fn usual_name(name: Str) -> Text {
  upper = name.upper_ascii()
  if upper.size == 3 and upper[1] == '0' { "{upper[..1]}{upper[2..]}" } else { upper }
}

// Finds which pool is in a well.
pub type WellIndex {
  pub readonly pool_count: Size,
  pub readonly size: PlateSize,
  pool_in: Map<NamedWell, Size>,
}
  claim every named, pool in @pool_in {
    pool < @pool_count
      and named.plate == plate_of(pool, @size)
      and named.well == name_of(pool, @size)
  }

  claim every pool in 0..@pool_count {
    every named: NamedWell {
      if named.plate == plate_of(pool, @size) and named.well == name_of(pool, @size) {
        @pool_in.get(named) == some(pool)
      }
    }
  }

pub fn WellIndex.new(pool_count: Size, size: PlateSize) -> WellIndex {
  claim result.pool_count == pool_count and result.size == size

  var pool_in = Map<NamedWell, Size>()
  for pool in 0..pool_count { pool_in[well_of(pool, size)] = pool }
  WellIndex { pool_count, size, pool_in }
}

// Returns none if the well has no pool.
pub fn WellIndex.find(self, plate: Int, name: Str) -> Size? {
  claim if result is some(pool) { pool < @pool_count }
  claim every pool in 0..@pool_count {
    (result == some(pool)) == names_pool(plate, name, pool, @size)
  }

  @pool_in.get(NamedWell { plate, well: usual_name(name) })
}

// The claims about sheets, results and reports all say where a pool is by these two.
pub spec fn plate_of(pool: Int, size: PlateSize) -> Int { pool / size + 1 }

pub spec fn name_of(pool: Int, size: PlateSize) -> [u8] {
  if size == 96 { name_at(pool % 96 / 12, pool % 12) } else { name_at(pool % 384 / 24, pool % 24) }
}

// Rows and columns are numbered from 0 here.
spec fn name_at(row: Int, column: Int) -> [u8] {
  if 0 <= row < 26 { [u8('A' + row)] + signed_decimal(column + 1) } else { [] }
}

// Whether `name` is `usual`, but perhaps for a lower-case letter, or a 0 before a single digit.
pub spec fn is_spelling(name: [u8], usual: [u8]) -> Bool {
  name.size >= 2
    and usual.size >= 2
    and (name[0] == usual[0] or name[0] == usual[0] - 'A' + 'a')
    and (name[1..] == usual[1..] or (usual.size == 2 and name[1..] == ['0'] + usual[1..]))
}

// Whether this plate and name, as a reader may write it, stand for the well that holds `pool`.
pub spec fn names_pool(plate: Int, name: [u8], pool: Int, size: PlateSize) -> Bool {
  plate == plate_of(pool, size) and is_spelling(name, name_of(pool, size))
}

pub proof fn pools_never_share_a_well(a: Size, b: Size, size: PlateSize) {
  claim if well_of(a, size) == well_of(b, size) { a == b }
}

pub proof fn every_pool_is_on_a_plate(pool: Size, pools: Size, size: PlateSize) {
  require pool < pools
  claim 1 <= well_of(pool, size).plate <= plate_count(pools, size)
}

// A plate of 96 has wells A1 to H12, and one of 384 has A1 to P24.
pub proof fn every_well_exists(pool: Size, size: PlateSize) {
  claim any row in 0..if size == 96 { 8 } else { 16 } {
    any column in 0..if size == 96 { 12 } else { 24 } {
      well_of(pool, size).well == name_at(row, column)
    }
  }
}

// The name on the sheet stands for its own pool, and however it's spelled, for no other.
pub proof fn a_name_stands_for_one_pool(plate: Int, name: Str, a: Size, b: Size, size: PlateSize) {
  claim names_pool(plate_of(a, size), name_of(a, size), a, size)
  claim if names_pool(plate, name, a, size) and names_pool(plate, name, b, size) { a == b }
}

pub proof fn usual_name_undoes_any_spelling(name: Str, pool: Size, size: PlateSize) {
  claim (usual_name(name) == name_of(pool, size)) == is_spelling(name, name_of(pool, size))
}
