// A table at these limits wouldn't fit in memory, so only its size is passed.
test "a table is too large only past the search's limits" {
  expect check_size(42_949_671, 1 << 30) succeeds
  expect check_size(42_949_672, 0) fails :too_large
  expect check_size(0, (1 << 30) + 1) fails :too_large
  expect "{Problem.too_large}" == "there are over 42949671 fields or 1073741824 columns"
}
