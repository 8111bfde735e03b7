// Why a reread can't be taken for another well.
part of run_results

proof fn a_placed_reread_means_one_well(reread: Reread, readings: [Reading], size: PlateSize) {
  require readings.size <= size or reread.plate is not none
  require any pool, reading in readings {
    results.is_for(reread.as_result(), pool, size) and reading == reread.result
  }

  claim means_one_well(reread, readings, size)

  prove every pool in 0..readings.size {
    could_mean(reread, pool, size) == results.is_for(reread.as_result(), pool, size)
  }

  prove every a in 0..readings.size {
    every b in 0..readings.size {
      if could_mean(reread, a, size) and could_mean(reread, b, size) { a == b }
    }
  } by {
    plates.a_name_stands_for_one_pool(reread.as_result().plate, reread.well, a, b, size)
  }
}
