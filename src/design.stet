// What a lab asks of a pooling design.

pub const max_tubes = 10_000

pub type TubeCount = Int where 1 <= it <= max_tubes
pub type PositiveCount = Int where 0 <= it <= max_tubes

// `max_positives` is the spec's d.
pub data Needs { tubes: TubeCount, max_positives: PositiveCount, max_pool_size: TubeCount }
