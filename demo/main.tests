test "the demo finds both bugs, and nothing else" {
  report = explore(store_options(), test: overwrite_test)
  expect report.runs == 36 and report.counts.total.to_u64() == 786_432
  expect report.fails_when.map(condition => "{condition}")
    == ["cache=on and batch_writes=on", "compress=off and encrypt=on and backend=file|cloud"]

  expect report.never_mattered.size == 15 and report.never_read.size == 14
}
