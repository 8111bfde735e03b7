// A local search, which often needs fewer pools than a polynomial design.
//
// Any two tubes may share `overlap` pools, so each has to be in d * overlap + 1. A tube that's
// short of pools joins the one where it displaces the fewest others, and those then move in their
// turn. Whenever every tube has all of its pools, one pool is taken away, and the search goes on.
import random
import ./design { Needs, Pool, Tube }

// How many moves, for each tube in each of its pools, are spent on doing with one pool fewer.
const patience = 300

// One move in this many is to any pool at all, which gets the search out of a rut.
const wander_odds = 500

type Packing {
  max_pool_size: Int,
  overlap: Int,
  members: List<List<Int>>,   // for each pool, its tubes
  pools_of: List<List<Int>>,  // for each tube, its pools
  last_left: List<Int?>,      // for each tube, the pool that it mustn't go straight back to
  unplaced: List<Int>,        // a tube is here once for each pool that it's short of
  shared: List<Int>,          // all 0 between moves
  rng: random.Rng,
  work: Int = 0,  // roughly how many list items have been visited
}

fn pools_per_tube(needs: Needs, overlap: Int) -> Int { needs.max_positives * overlap + 1 }

// Returns the smallest design that it finds with at most `max_pools`, before it has done about
// `max_work`. The same arguments always give the same design.
pub fn shrink(needs: Needs, overlap: Int, max_pools: Int, max_work: Int) -> List<Pool>? {
  require needs.max_positives >= 1, overlap >= 1

  if not could_fit(needs, overlap, max_pools) { return none }

  var packing = Packing(needs, overlap, max_pools), best: List<Pool>? = none
  max_moves = patience * packing.unplaced.size
  while packing.place_all(max_moves, max_work) {
    best = packing.pools()
    if not could_fit(needs, overlap, packing.members.size - 1) { break }
    packing.remove_smallest_pool()
  }

  best
}

// Returns false if counting shows that this many pools are too few.
fn could_fit(needs: Needs, overlap: Int, pools: Int) -> Bool {
  per_tube = pools_per_tube(needs, overlap)
  if per_tube >= pools or needs.tubes * per_tube > pools * needs.max_pool_size { return false }

  // These are Johnson's two bounds on the number of tubes. The first also keeps the search's memory
  // small when d is large. The second only grows as it goes, so it can stop at enough.
  if needs.tubes * (per_tube * per_tube - overlap * pools) > pools * (per_tube - overlap) {
    return false
  }

  var room = 1
  for fixed in reverse 0..=overlap {
    room = room * (pools - fixed) / (per_tube - fixed)
    if room >= needs.tubes { return true }
  }

  false
}

fn Packing.new(needs: Needs, overlap: Int, pools: Int) -> Packing {
  Packing {
    max_pool_size: needs.max_pool_size,
    overlap,
    members: List.filled(pools, List<Int>()),
    pools_of: List.filled(needs.tubes, List<Int>()),
    last_left: List.filled(needs.tubes, none),
    unplaced: List.filled_by(needs.tubes, tube => tube).repeat(pools_per_tube(needs, overlap)),
    shared: List.filled(needs.tubes, 0),
    rng: random.new(0),
  }
}

// Returns whether every tube now has all of its pools.
fn Packing.place_all(edit self, max_moves: Int, max_work: Int) -> Bool {
  for _ in 0..max_moves {
    if @unplaced.is_empty() or @work >= max_work { break }
    @place(@unplaced.swap_remove(@rng.below(@unplaced.size)))
  }

  @unplaced.is_empty()
}

// Puts `tube` in one more pool.
fn Packing.place(edit self, tube: Int) {
  rivals = @rivals_of(tube)
  pool = @cheapest_pool(tube, rivals)
  @join(tube, pool)
  for rival in rivals {
    if not @pools_of[rival].has(pool) { continue }
    common = @pools_of[rival].filter(each => @pools_of[tube].has(each))
    if common.size > @overlap { @leave(rival, common[@rng.below(common.size)]) }
  }

  // The newcomer is last in the pool, so it stays.
  if @members[pool].size > @max_pool_size {
    @leave(@members[pool][@rng.below(@max_pool_size)], pool)
  }
}

// Returns the tubes that already share as many pools with `tube` as they may.
fn Packing.rivals_of(edit self, tube: Int) -> List<Int> {
  var rivals = List<Int>()
  for pool in @pools_of[tube] {
    @work += 2 * @members[pool].size
    for other in @members[pool] {
      @shared[other] += 1
      if @shared[other] == @overlap and other != tube { rivals.push(other) }
    }
  }

  for pool in @pools_of[tube] {
    for other in @members[pool] { @shared[other] = 0 }
  }

  rivals
}

// Returns the pool in which `tube` would displace the fewest others, and breaks ties at random.
fn Packing.cheapest_pool(edit self, tube: Int, rivals: [Int]) -> Int {
  var costs = List.filled(@members.size, 0)
  @work += 4 * costs.size
  if @rng.below(wander_odds) != 0 {
    for rival in rivals {
      @work += 2 * @pools_of[rival].size
      for pool in @pools_of[rival] { costs[pool] += 1 }
    }

    for pool, tubes in @members {
      if tubes.size == @max_pool_size { costs[pool] = max(costs[pool], 1) }
    }
  }

  // A tube's own pools cost the most, and there's always another, so they're never picked.
  if @last_left[tube] is some(pool) { costs[pool] = rivals.size + 2 }
  for pool in @pools_of[tube] { costs[pool] = rivals.size + 3 }

  var cheapest = @rng.below(costs.size)
  start = cheapest
  for pool in start..costs.size {
    if costs[pool] < costs[cheapest] { cheapest = pool }
  }

  for pool in 0..start {
    if costs[pool] < costs[cheapest] { cheapest = pool }
  }

  cheapest
}

fn Packing.join(edit self, tube: Int, pool: Int) {
  @members[pool].push(tube)
  @pools_of[tube].push(pool)
}

fn Packing.leave(edit self, tube: Int, pool: Int) {
  @work += @members[pool].size
  @members[pool].retain(other => other != tube)
  @pools_of[tube].retain(other => other != pool)
  @last_left[tube] = pool
  @unplaced.push(tube)
}

fn Packing.remove_smallest_pool(edit self) {
  smallest = @members.find_min_by(tubes => tubes.size) else panic("there are no pools")
  for tube in copy @members[smallest] { @leave(tube, smallest) }

  // The last pool takes the number of the one that goes.
  last = @members.size - 1
  for tube in @members[last] {
    for edit pool in @pools_of[tube] {
      if pool == last { pool = smallest }
    }
  }

  _ = @members.swap_remove(smallest)
  @last_left.fill(none)
}

fn Packing.pools(edit self) -> List<Pool> {
  @work += 10 * @members.sum(tubes => tubes.size)
  @members
    .filter(tubes => not tubes.is_empty())
    .map(tubes => tubes.map(tube => Tube(tube)).sorted())
}
