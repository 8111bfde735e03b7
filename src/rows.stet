// What a lab saves: its requests for designs, and the batches and runs that were tested by them.
import error
import ./answers { Answer }
import ./barcodes { Barcode }
import ./decoding { Decoded, Reading }
import ./design { Design, Needs }
import ./plates { PlateSize }

pub type Label = Text where it.char_count() <= 200

// A search fails only if it runs out of memory or has a bug. A design can take megabytes, so it's
// Frozen, or each read of its row would copy it, even to delete it.
pub type Status = waiting | ready(Frozen<Design>) | failed

// A lab's request for a design, and what came of it.
pub data Plan {
  name: Label,
  needs: Needs,
  plate_size: PlateSize,
  created_at: Moment,
  status: Status = :waiting,
}

pub fn Plan.ready_design(self) -> read Design {
  match @status {
    :ready(layout) => layout
    :waiting => fail error.conflict("The search hasn't finished yet.", code: "not_ready")
    :failed => fail error.conflict("The search failed. Ask for the design again.", code: "failed")
  }
}

// The part of `design.meets` that's quick enough to test in a change.
pub fn Plan.has_fitting_design(self) -> Bool {
  :ready(layout) = @status else return true
  layout.tubes == @needs.tubes and layout.pools.all(pool => pool.size <= @needs.max_pool_size)
}

// One set of tubes that was tested by a design. What they decoded to is saved too, so that a later
// release can't change what the lab was told.
pub data Batch { name: Label, posted_at: Moment, readings: List<Reading>, decoded: Decoded }

// The part of `decoding.is_decoding` that's quick enough to test in a change.
pub fn Batch.fits(self, plan: Plan) -> Bool {
  plan.status is :ready(layout)
    and @readings.size == layout.pools.size
    and @decoded.contradicted.size == layout.pools.size
    and @decoded.verdicts.size == layout.tubes
}

// What a run's wells last read, and what that decoded to by the design for its rack.
pub data Pooled { readings: List<Reading>, decoded: Decoded }

pub fn Pooled.fits(self, layout: Design) -> Bool {
  @readings.size == layout.pools.size and @decoded.contradicted.size == layout.pools.size
}

// One rack of samples, which has a barcode and an answer for each of a design's first tubes. The
// barcodes are Frozen for the same reason that a design is.
pub data Run {
  name: Label,
  barcodes: Frozen<List<Barcode>>,
  answers: List<Answer>,
  pooled: Pooled? = none,
}
  where answers.size == barcodes.value.size
    and (pooled is not none or answers.all(answer => answer is :pending))

pub fn Run.sample_count(self) -> Size { @barcodes.value.size }

pub fn Run.fits(self, plan: Plan) -> Bool {
  plan.status is :ready(_) and 1 <= @sample_count() <= plan.needs.tubes
}

// Whether each sample is still in its tube, and each that was called still has that answer.
pub fn Run.keeps_answers_of(self, earlier: Run) -> Bool {
  @barcodes == earlier.barcodes
    and every tube, answer in earlier.answers { not answer.is_final() or @answers[tube] == answer }
}

// Whether each well that was positive or negative still has that result.
pub fn Run.keeps_readings_of(self, earlier: Run) -> Bool {
  was = earlier.pooled else return true
  @pooled is some(now)
    and now.readings.size == was.readings.size
    and every pool, reading in was.readings {
      reading is :inconclusive or now.readings[pool] == reading
    }
}

// Whether the run fits the plan's design, and its results, if it has any, support its answers.
pub spec fn Run.is_right(self, plan: Plan) -> Bool {
  plan.status is :ready(layout)
    and 1 <= @answers.size <= plan.needs.tubes
    and @is_supported(layout.for_rack(@sample_count()), plan.needs.max_positives)
}

pub spec fn Run.is_supported(self, rack: Design, max_positives: Int) -> Bool {
  pooled = @pooled else return true
  answers.are_supported(@answers, rack, pooled.readings, pooled.decoded, max_positives)
}
