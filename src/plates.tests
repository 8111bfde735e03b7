fn place_of(pool: Size, size: PlateSize) -> Text {
  well = well_of(pool, size)
  "{well.plate}:{well.well}"
}

expect [0, 11, 12, 95, 96].map(pool => place_of(pool, 96))
  == ["1:A1", "1:A12", "1:B1", "1:H12", "2:A1"]

expect [23, 24, 383, 384].map(pool => place_of(pool, 384)) == ["1:A24", "1:B1", "1:P24", "2:A1"]
expect [1, 96, 97].map(pools => plate_count(pools, 96)) == [1, 1, 2]

expect ["B7", "b07", "B10", "", "é0", "0é"].map(name => usual_name(name))
  == ["B7", "B7", "B10", "", "é0", "0é"]
