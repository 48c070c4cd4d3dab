import ./samples { label, plan_of }

test "a full catalog refuses a new screen, but can replace one or make room" {
  sample = plan_of(label("a", 1)).screen
  var screens = Catalog {}
  for i in 0..10_000 { _ = screens.put("screen {i}", sample) }

  expect screens.put("extra", sample) fails Refusal { code: :full, .. }
  expect screens.put("screen 0", sample) == 10_001
  screens.delete("screen 1")
  expect screens.put("extra", sample) == 10_002
}
