// Why a reread can't be taken for another well.
part of rereads

proof fn a_placed_reread_means_one_well(reread: Reread, readings: [Reading], size: PlateSize) {
  require readings.size <= size or reread.plate is not none
  require any pool, reading in readings {
    well_lists.is_for(reread.as_result(), pool, size) and reading == reread.result
  }

  claim means_one_well(reread, readings, size)
}
