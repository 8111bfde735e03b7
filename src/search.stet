// Looks for a design with few pools. Nothing here has to be right for a design to be safe, since
// `design.accept` has the last word.
import ./design { Design, Needs, Pool, Tube }
import ./packing
import ./polynomial

// Each overlap gets an equal share of the effort, and larger ones than this didn't repay theirs.
const max_overlap = 5

// A design, and the needs that it was found for.
pub type Found { pub readonly needs: Needs, pub readonly layout: Design }
  claim design.meets(@layout, @needs)

// Always finds a design, if only one that tests each tube by itself. `effort` limits the local
// search, in steps that take about a nanosecond each.
pub fn find_design(needs: Needs, effort: Int) -> Found {
  claim result.needs == needs

  var best = one_pool_for_each_tube(needs)
  if polynomial.best_pools(needs) is some(pools) and pools.size < best.size { best = pools }

  if needs.max_positives > 0 {
    for overlap in 1..=max_overlap {
      if packing.shrink(needs, overlap, best.size - 1, effort / max_overlap) is some(pools) {
        best = pools
      }
    }
  }

  layout =
    design.accept(needs, best) else panic("the search proposed a design that breaks the rules")
  Found { needs, layout }
}

// Tubes that are in just one pool can share it only if no positives are expected.
fn one_pool_for_each_tube(needs: Needs) -> List<Pool> {
  pool_size = if needs.max_positives == 0 { needs.max_pool_size } else { 1 }
  List.filled_by(needs.tubes, tube => Tube(tube)).chunks(pool_size).map(pool => copy pool)
}
