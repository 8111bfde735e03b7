import ./plain { meets_spec }

const some_effort = 2_000_000

fn pool_count(
  tubes: Int,
  max_positives: Int,
  max_pool_size: Int,
  effort: Int = some_effort,
) -> Int {
  find_design(Needs { tubes, max_positives, max_pool_size }, effort).layout.pools.size
}

type FewTubes = Int where 1 <= it <= 70
type FewPositives = Int where 0 <= it <= 4

test "a small design meets the spec, by trying every way to cover each tube" (
  tubes: FewTubes,
  max_positives: FewPositives,
  max_pool_size: FewTubes,
) {
  pools = find_design(Needs { tubes, max_positives, max_pool_size }, some_effort).layout.pools
  expect meets_spec(pools, tubes, max_positives, max_pool_size) and pools.size <= tubes
}

test "there's a design for any needs" (needs: Needs) {
  set_time_limit(120s)
  expect find_design(needs, some_effort).layout.pools.size <= needs.tubes
}

test "tubes are tested one by one when pooling can't help" {
  expect pool_count(1, 1, 8) == 1
  expect pool_count(50, 1, 1) == 50
  expect pool_count(50, each(49, 50, 51), 50) == 50
}

test "with no positives expected, each pool is filled" { expect pool_count(100, 0, 16) == 7 }

test "the textbook designs are found with no search" {
  expect pool_count(125, 2, 25, effort: 0) == 25
  expect pool_count(512, 3, 64, effort: 0) == 56
  expect pool_count(729, 4, 81, effort: 0) == 81
  expect pool_count(10_000, 2, 100, effort: 0) == 303
}

// Counting shows that none of these could have fewer pools.
test "the search finds the best designs there are for some small plates" {
  expect pool_count(20, 2, 5) == 12
  expect pool_count(26, 2, 6) == 13
  expect pool_count(96, 1, 8) == 24
  expect pool_count(96, 2, 8) == 36
  expect pool_count(96, 1, 96, effort: 20_000_000) == 9
}

test "the same needs always get the same design" {
  needs = Needs { tubes: 60, max_positives: 2, max_pool_size: 12 }
  expect find_design(needs, some_effort) == find_design(needs, some_effort)
}
