type Floor = Int where 0 <= it < 12

test "ranks are the positions in a list without the skipped floors" (skipped: List<Floor>) {
  skips = Skips.of(skipped.map(floor => Size(floor)))
  floors = List.filled_by(12, floor => Size(floor))
  kept = floors.filter(floor => not skipped.has(floor))
  expect floors.filter(floor => not skips.has(floor)) == kept
  expect skips.rank(floors.size) == kept.size
  for rank, floor in kept {
    expect skips.rank(floor) == rank and skips.floor_at(rank) == floor
  }
}
