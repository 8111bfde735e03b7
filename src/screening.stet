// Puts the other proofs together, to say what a lab is told in terms of the wells that it posted.
// `batches.add_batch` claims `is_batch_of`, and `State.rules` proves that a saved design meets its
// needs, so these hold of every post.
import ./batches
import ./decoding
import ./design { Design, Needs, Tube }
import ./plates { PlateSize }
import ./rows { Batch }
import ./well_lists { WellResult }

// Whether each well is positive if its pool has one of `infected`, and otherwise negative.
pub spec fn are_read_right(
  wells: [WellResult],
  layout: Design,
  size: PlateSize,
  infected: [Tube],
) -> Bool {
  every given in wells {
    every number, pool in layout.pools {
      if well_lists.is_for(given, number, size) {
        given.result is not :inconclusive
          and (given.result is :positive) == any tube in infected { pool.has(tube) }
      }
    }
  }
}

// Whatever is posted, a tube is reported negative only if a well that holds it was.
pub proof fn negative_needs_a_negative_well(
  id: Str,
  batch: Batch,
  wells: [WellResult],
  layout: Design,
  size: PlateSize,
  number: Int,
) {
  require batches.is_batch_of(batch, wells, layout, size)
  claim if batches.report(id, batch, size).negative.has(number) {
    any given in wells {
      any at, pool in layout.pools {
        given.result is :negative
          and well_lists.is_for(given, at, size)
          and any tube in pool { tube + 1 == number }
      }
    }
  }
}

// If up to d tubes are positive and the reader gets every well right, the report calls exactly
// those tubes positive, and all the rest negative.
pub proof fn few_positives_are_reported_exactly(
  id: Str,
  batch: Batch,
  wells: [WellResult],
  layout: Design,
  size: PlateSize,
  needs: Needs,
  infected: List<Tube>,
) {
  require batches.is_batch_of(batch, wells, layout, size), design.meets(layout, needs)
  require infected.size <= needs.max_positives, are_read_right(wells, layout, size, infected)

  spec report = batches.report(id, batch, size)
  claim every number: Int {
    report.positive.has(number) == (1 <= number <= needs.tubes and infected.has(Tube(number - 1)))
  }

  claim every number: Int {
    report.negative.has(number)
      == (1 <= number <= needs.tubes and not infected.has(Tube(number - 1)))
  }

  claim report.retest.is_empty() and report.contradicted_wells.is_empty()

  prove every tube: Tube {
    if tube < needs.tubes {
      batch.decoded.verdicts[tube]
        == if infected.has(tube) { decoding.Verdict.positive } else { decoding.Verdict.negative }
    }
  } by {
    decoding.few_positives_decode_exactly(
      needs.max_positives, batch.decoded, layout, batch.readings, infected, tube,
    )
  }

  // So no well is contradicted, and no tube is left to retest.
  decoding.right_readings_contradict_nothing(batch.decoded, layout, batch.readings, infected)
  prove if report.retest.first() is some(number) { report.retest.has(number) }
}
