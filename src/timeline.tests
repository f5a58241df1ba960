import ./samples { site_with }

test "the columns fit the widest opening, so two numbers never run together" {
  printer = Printer(site_with([995, 1020, 1000]), shows_movements: false)
  spans = [barrier.exactly(995), barrier.exactly(1020), Span { low: 990, high: 1000 }]
  expect printer.describe(:stage_ended(1, spans)) == "Stage 1 done:    995  1020  1000?"
}
