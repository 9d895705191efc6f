expect groups_by_size(4, 6).map(count => "{count}") == ["1", "4", "6", "4", "1", "0", "0"]

test "nobody is paired with themselves" {
  expect all_groups(1, 2).is_zero()
  expect "{all_groups(2, 2)}" == "1"
}

test "a count may be far larger than an Int" {
  expect "{all_groups(1_400_000_000, 5)}" == "44818666346533334133666665850000000280000000"
}
