import ./plain { meets_spec }

fn pool_count(tubes: Int, max_positives: Int, max_pool_size: Int) -> Int {
  find_design(Needs { tubes, max_positives, max_pool_size }).pools.size
}

type FewTubes = Int where 1 <= it <= 70
type FewPositives = Int where 0 <= it <= 4

test "a small design meets the spec, by trying every way to cover each tube" (
  tubes: FewTubes,
  max_positives: FewPositives,
  max_pool_size: FewTubes,
) {
  pools = find_design(Needs { tubes, max_positives, max_pool_size }).pools
  expect meets_spec(pools, tubes, max_positives, max_pool_size) and pools.size <= tubes
}

test "there's a design for any needs" (needs: Needs) {
  set_time_limit(120s)
  expect find_design(needs).pools.size <= needs.tubes
}

test "tubes are tested one by one when pooling can't help" {
  expect pool_count(1, 1, 8) == 1
  expect pool_count(50, 1, 1) == 50
  expect pool_count(50, each(49, 50, 51), 50) == 50
}

test "with no positives expected, each pool is filled" { expect pool_count(100, 0, 16) == 7 }

test "the textbook designs are found" {
  expect pool_count(125, 2, 25) == 25
  expect pool_count(512, 3, 64) == 56
  expect pool_count(729, 4, 81) == 81
  expect pool_count(10_000, 2, 100) == 303
}
