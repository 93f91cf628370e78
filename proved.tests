import ./src/core_set { CoreSet, max_cores }

test "a list of 85 two-core ranges can be printed without a heap" {
  var set = CoreSet.all()
  for core in 2..max_cores by 3 { set.remove(core) }
  printed = print_to_stack(set)
  expect printed.starts_with("0-1,3-4,") and printed[..printed.find_or_end(0)] == "{set}".bytes
}
