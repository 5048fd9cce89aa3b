// People's cards depend on these numbers, so a later build has to give the same.
test "a line's seed never changes" {
  lines: List<Line> = [["Ann", "jam"], ["An", "njam"], ["Ann", "jam"]]
  var rewrites: Rewrites = Map()
  expect seed_of(lines, 0, rewrites) == 35_190_842_760_900
  expect seed_of(lines, 1, rewrites) / 100 != seed_of(lines, 0, rewrites) / 100
  expect seed_of(lines, 2, rewrites) == 35_190_842_760_901
  write_again(edit rewrites, lines, 2)
  expect seed_of(lines, 2, rewrites) == 35_190_842_761_001
}

test "a tab in a cell isn't taken for the one between two cells" {
  lines: List<Line> = [["a\nb\tc"], ["a\nb", "c"]]
  expect first_seed(lines, 0) != first_seed(lines, 1)
}
