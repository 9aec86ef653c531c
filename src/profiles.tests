import ./samples { example_setup, trace_of }

test "a lone reading from the peak's minimum to its maximum gives way to the next highest" {
  (lone, peak) = each((234, 234), (235, 230), (250, 230), (251, 251))
  trace = trace_of([(0, 30), (1, 230), (2, Amount(lone)), (3, 230), (4, 30)])
  expect choose_peak(trace, example_setup().solder.peak).0
    == Reading { time: if lone == peak { 2 } else { 1 }, temperature: Amount(peak) }
}
