// The lists of wells that batches and runs share: those whose results are posted, and those that a
// report names.
import error
import json { Json }
import ./decoding { Reading }
import ./design { Pool }
import ./plates { NamedWell, PlateSize, well_of }

pub data WellResult is Json { plate: Int = 1, well: Text, result: Reading }

pub spec fn is_for(given: WellResult, pool: Int, size: PlateSize) -> Bool {
  plates.names_pool(given.plate, given.well, pool, size)
}

// Whether these are wells of pools that have tubes, with none given twice. Only a short rack leaves
// a pool empty.
pub spec fn are_distinct_used_wells(wells: [WellResult], pools: [Pool], size: PlateSize) -> Bool {
  (every given in wells {
    any pool in 0..pools.size { pools[pool].size > 0 and is_for(given, pool, size) }
  })
    and every pool in 0..pools.size {
      every j in 0..wells.size {
        every i in 0..j {
          not (is_for(wells[i], pool, size) and is_for(wells[j], pool, size))
        }
      }
    }
}

// Whether these are the wells of the pools that have tubes, each once, and no others.
pub spec fn lists_each_well_once(wells: [WellResult], pools: [Pool], size: PlateSize) -> Bool {
  are_distinct_used_wells(wells, pools, size) and every pool in 0..pools.size {
    pools[pool].is_empty() or any given in wells { is_for(given, pool, size) }
  }
}

// Whether each result that was posted for a pool's well is that pool's reading, and any pool that's
// empty is inconclusive.
pub spec fn are_readings_of(
  readings: [Reading],
  wells: [WellResult],
  pools: [Pool],
  size: PlateSize,
) -> Bool {
  readings.size == pools.size and every pool, reading in readings {
    (pools[pool].size > 0 or reading is :inconclusive) and every given in wells {
      if is_for(given, pool, size) { reading == given.result }
    }
  }
}

// Returns each pool's reading. There has to be exactly one for each, and none for an empty well,
// since anything else suggests that the plate was pipetted from another design.
pub fn readings_by_pool(wells: [WellResult], pools: [Pool], size: PlateSize) -> List<Reading> {
  claim succeeds == lists_each_well_once(wells, pools, size)
  claim if succeeds {
    result.size == pools.size and are_readings_of(result, wells, pools, size)
  }

  positions = positions_by_pool(wells, pools, size)
  List.filled_by(pools.size, pool => {
    if pools[pool].is_empty() { return Reading.inconclusive }
    at = positions[pool] else fail missing_well(well_of(pool, size))
    wells[at].result
  })
}

// Returns where each pool's well is in a request's `wells`, if it's there. Fails if one of those is
// unused, or is there twice.
pub fn positions_by_pool(wells: [WellResult], pools: [Pool], size: PlateSize) -> List<Size?> {
  claim succeeds == are_distinct_used_wells(wells, pools, size)
  claim if succeeds { are_positions_of(result, wells, pools, size) }

  pool_in = plates.WellIndex(pools.size, size)
  var positions: List<Size?> = List.filled(pools.size, none)
  for at, given in wells {
    invariant are_positions_of(positions, wells[..at], pools, size)

    pool = pool_in.find(given.plate, given.well) else fail unused_well(at)
    if pools[pool].is_empty() { fail unused_well(at) }
    if positions[pool] is some(first) {
      prove first < at and is_for(wells[first], pool, size) and is_for(wells[at], pool, size)
      fail about_well(at, error.bad_request("is given twice", code: "repeated_well"))
    }

    positions[pool] = at
  }

  positions
}

pub spec fn are_positions_of(
  positions: [Size?],
  wells: [WellResult],
  pools: [Pool],
  size: PlateSize,
) -> Bool {
  positions.size == pools.size and every pool, position in positions {
    (if position is some(at) { at < wells.size and pools[pool].size > 0 })
      and every at, given in wells { is_for(given, pool, size) == (position == some(at)) }
  }
}

pub fn about_well(at: Int, take refusal: error.Error) -> error.Error {
  error.with_field(refusal, "wells[{at}]")
}

fn unused_well(at: Int) -> error.Error {
  about_well(at, error.bad_request("has no pool", code: "unused_well"))
}

// The name is one that we made, so it's safe to log.
fn missing_well(named: NamedWell) -> error.Error {
  message = error.any_text("Well {named.well} of plate {named.plate} has no result.")
  error.bad_request(message, code: "missing_well")
}

// Whether `wells` are just those of the contradicted pools, each once.
pub spec fn lists_contradicted(wells: [NamedWell], contradicted: [Bool], size: PlateSize) -> Bool {
  wells.size == contradicted.count_of(true) and every named: NamedWell {
    wells.has(named) == any pool, is_contradicted in contradicted {
      is_contradicted
        and named.plate == plates.plate_of(pool, size)
        and named.well == plates.name_of(pool, size)
    }
  }
}

pub fn contradicted_wells(contradicted: [Bool], size: PlateSize) -> List<NamedWell> {
  claim lists_contradicted(result, contradicted, size)

  var wells = List<NamedWell>()
  for pool, is_contradicted in contradicted {
    if is_contradicted { wells.push(well_of(pool, size)) }
  }

  wells
}
