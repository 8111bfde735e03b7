// What a pooling design has to be, and the check that every design passes before it's used.
//
// Tubes and pools are numbered from 0 here. A pool is the list of its tubes, in rising order.
import server/store

part proofs/design

pub const max_tubes = 10_000

pub type TubeCount = Int where 1 <= it <= max_tubes
pub type PositiveCount = Int where 0 <= it <= max_tubes
pub type Tube = u16
pub type Pool = List<Tube>

// `max_positives` is the spec's d.
pub data Needs { tubes: TubeCount, max_positives: PositiveCount, max_pool_size: TubeCount }

// Only `accept` makes one, and `for_rack` cuts it down. The rest of what `accept` claims isn't
// claimed here, since a type's claims are tested on every stored row whenever the server starts.
pub type Design { pub readonly tubes: TubeCount, pub readonly pools: List<Pool> }
  claim every pool in @pools {
    every tube in pool { tube < @tubes }
  }

pub Design is store.Row
pub Design is Equal

// Returns the design for a rack that has only the first `count` tubes. Each pool keeps its number,
// and so its well, even if it's left empty.
pub fn Design.for_rack(self, count: TubeCount) -> Design {
  claim is_rack_of(result, self, count)

  Design { tubes: count, pools: @pools.map(pool => pool.filter(tube => tube < count)) }
}

// Whether each of `rack`'s pools has just those of the same pool's tubes that are under `count`.
pub spec fn is_rack_of(rack: Design, layout: Design, count: Int) -> Bool {
  rack.tubes == count
    and rack.pools.size == layout.pools.size
    and every number, pool in rack.pools {
      every tube: Tube {
        pool.count_of(tube) == if tube < count { layout.pools[number].count_of(tube) } else { 0 }
      }
    }
}

// Whether every pool of `tube` also holds one of `others`.
pub spec fn is_covered(pools: [Pool], tube: Tube, others: [Tube]) -> Bool {
  every pool in pools {
    if pool.has(tube) {
      any other in others { pool.has(other) }
    }
  }
}

// Whether no tube's pools are all covered by those of up to `d` other tubes.
pub spec fn is_disjunct(pools: [Pool], tubes: Int, d: Int) -> Bool {
  every tube: Tube {
    every others: List<Tube> {
      if tube < tubes and others.size <= d and not others.has(tube) {
        not is_covered(pools, tube, others)
      }
    }
  }
}

spec fn is_rising(pool: [Tube]) -> Bool {
  every j in 0..pool.size {
    every i in 0..j { pool[i] < pool[j] }
  }
}

// Whether this design keeps all of the spec's rules for these needs.
pub spec fn meets(layout: Design, needs: Needs) -> Bool {
  opaque
  layout.tubes == needs.tubes
    and is_disjunct(layout.pools, needs.tubes, needs.max_positives)
    and is_every_tube_pooled(layout.pools, needs.tubes)
    and every pool in layout.pools { 1 <= pool.size <= needs.max_pool_size and is_rising(pool) }
}

spec fn is_every_tube_pooled(pools: [Pool], tubes: Int) -> Bool {
  every tube: Tube {
    if tube < tubes {
      any pool in pools { pool.has(tube) }
    }
  }
}

// Returns none unless these pools are sure to meet the lab's needs.
//
// Trying every set of d tubes would take far too long, so this asks for something stronger: a tube
// is in over d times as many pools as it shares with any one other tube. Then d others can't cover
// it. Some disjunct designs are refused by that, but none that the search builds.
pub fn accept(needs: Needs, take pools: List<Pool>) -> Design? {
  claim if result is some(design) { design.pools == old pools and meets(design, needs) }

  if not pools.all(pool => is_valid_pool(pool, needs)) { return none }

  pools_of = pools_by_tube(pools, needs.tubes)
  for tube in 0..needs.tubes {
    // This is what the lemma below turns into disjunctness.
    invariant every done: Tube {
      if done < tube { has_small_overlaps(pools, done, needs.max_positives) }
    }

    if not stands_apart(Tube(tube), pools_of[tube], pools, needs) { return none }
  }

  proof small_overlaps_are_enough(pools, needs.tubes, needs.max_positives)
  Design { tubes: needs.tubes, pools }
}

fn is_valid_pool(pool: [Tube], needs: Needs) -> Bool {
  claim if result {
    1 <= pool.size <= needs.max_pool_size
      and is_rising(pool)
      and every tube in pool { tube < needs.tubes }
  }

  if pool.is_empty() or pool.size > needs.max_pool_size { return false }

  for at in 1..pool.size {
    if pool[at - 1] >= pool[at] { return false }
  }

  pool.all(tube => tube < needs.tubes)
}

// Returns the numbers of each tube's pools.
fn pools_by_tube(pools: [Pool], tubes: TubeCount) -> List<List<Int>> {
  proved require every pool in pools {
    is_rising(pool) and every tube in pool { tube < tubes }
  }

  claim result.size == tubes
  claim every tube: Tube {
    if tube < tubes { result[tube] == pools_with(pools, tube, pools.size) }
  }

  var pools_of = List.filled(tubes, List<Int>())
  for number, pool in pools {
    invariant every tube: Tube {
      if tube < tubes { pools_of[tube] == pools_with(pools, tube, number) }
    }

    for member in pool { pools_of[member].push(number) }
  }

  pools_of
}

// Whether `tube`, whose pools are `own`, is in over d times as many as it shares with any other.
fn stands_apart(tube: Tube, own: [Int], pools: [Pool], needs: Needs) -> Bool {
  proved require own == pools_with(pools, tube, pools.size)
  proved require every pool in pools {
    every member in pool { member < needs.tubes }
  }

  claim if result { has_small_overlaps(pools, tube, needs.max_positives) }

  if own.is_empty() { return false }

  var shared = List.filled(needs.tubes, 0)
  for done, number in own {
    invariant shared.size == needs.tubes
    invariant every other: Tube {
      if other < needs.tubes {
        shared[other] >= count_holding(pools, own[..done], other)
          and (other == tube or shared[other] * needs.max_positives < own.size)
      }
    }

    pool = pools[number]
    for at, member in pool {
      invariant shared.size == needs.tubes
      invariant every other: Tube {
        if other < needs.tubes {
          shared[other] >= count_holding(pools, own[..done], other) + Int(pool[..at].has(other))
            and (other == tube or shared[other] * needs.max_positives < own.size)
        }
      }

      shared[member] += 1
      if member != tube and shared[member] * needs.max_positives >= own.size { return false }
    }
  }

  true
}
