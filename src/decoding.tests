import ./plain { grid, grid_with_diagonals }

fn accepted(pools: [Pool], max_positives: Int) -> Design {
  needs = Needs { tubes: 9, max_positives, max_pool_size: 3 }
  design.accept(needs, copy pools) else panic("the design is refused")
}

fn read_pools(layout: Design, infected: [Tube]) -> List<Reading> {
  layout.pools.map(pool => {
    if pool.any(tube => infected.has(tube)) { Reading.positive } else { Reading.negative }
  })
}

// Returns a character for each tube: + for positive, - for negative and ? for a retest.
fn Decoded.marks(self) -> Text {
  var marks = ""
  for verdict in @verdicts {
    marks.add(match verdict {
      :positive => "+"
      :negative => "-"
      :retest => "?"
    })
  }

  marks
}

test "any one or two positives decode to themselves alone" {
  layout = accepted(grid_with_diagonals, 2)
  infected = [Tube(each(0..9)), Tube(each(0..9))]
  for tube, verdict in decode(layout, read_pools(layout, infected)).verdicts {
    expect verdict == if infected.has(Tube(tube)) { Verdict.positive } else { Verdict.negative }
  }
}

test "with no positives, every tube is negative" {
  layout = accepted(grid, 1)
  expect decode(layout, read_pools(layout, [])).marks() == "---------"
}

test "with too many positives, only the tubes in doubt are retested" {
  layout = accepted(grid, 1)
  expect decode(layout, read_pools(layout, [0, 4])).marks() == "??-??----"
  expect decode(layout, read_pools(layout, [0, 1])).marks() == "++-------"
}

test "an inconclusive pool neither clears a tube nor singles one out" {
  layout = accepted(grid, 1)
  var readings = read_pools(layout, [])
  readings[0] = :inconclusive
  expect decode(layout, readings).marks() == "---------"
  readings[3] = :inconclusive
  expect decode(layout, readings).marks() == "?--------"
  readings[3] = :positive
  expect decode(layout, readings).marks() == "+--------"
}

test "a positive whose other pool is misread as negative is retested" {
  layout = accepted(grid, 1)
  var readings = read_pools(layout, [4])
  readings[4] = :negative
  decoded = decode(layout, readings)
  expect decoded.marks() == "---???---"
  expect decoded.contradicted == [false, true, false, false, false, false]
}

test "each contradicted pool is marked, and a positive that's found elsewhere still stands" {
  layout = accepted(grid_with_diagonals, 2)
  var readings = read_pools(layout, [0])
  readings[7] = :positive
  readings[8] = :positive
  decoded = decode(layout, readings)
  expect decoded.marks() == "+???-???-"
  expect decoded.contradicted == [false, false, false, false, false, false, false, true, true]
}
