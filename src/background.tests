import ./samples { label, phrase, plan_of }

test "64 sweeps at once all finish, and then there's room for another" {
  sweep = Sweep(plan_of(label("a", 0)), 0, 1, none)
  var sweeps = Background(), finished = List<Int>()
  for _ in 0..64 { _ = sweeps.start(1, sweep) }
  expect sweeps.start(1, sweep) fails Refusal { code: :too_many_sweeps, .. }

  while sweeps.next_job() is some(job) {
    [:done(done)] = sweeps.finish(job.run_batch()) else panic("the sweep isn't done")
    finished.push(done.sweep)
  }

  expect finished == List.filled_by(64, i => i + 1)
  expect sweeps.start(1, sweep) == 65
}

test "a sweep of many words takes shorter turns" {
  expect widths_per_batch(plan_of(label("a", 1))) == 40_000
  expect widths_per_batch(plan_of(phrase("a", List.filled(96, 1), 1, 1))) == 10_000
}
