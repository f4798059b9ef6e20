import ./model

test "each row counts the firings up to its time, however many rows there are" {
  sample = model.parse(
    `molecule A(s{u, p}) start 200 A() rule decay: A(s{u}) -> A(s{p}) @ 1 `
      + `shape left: A(s{u}) shape gone: A(s{p})`
  )

  var plain = Simulation(sample, seed: 1), times = List<F64>()
  while plain.fire_by(F64.infinity()) is some(firing) { times.push(firing.time) }

  samples = each(1, 4, 64)
  var expected = "time,left,gone\n"
  for row in 0..=samples {
    time = 2.0 * F64(row) / F64(samples)
    gone = times.count(fired => fired <= time)
    expected.add("{time},{200 - gone},{gone}\n")
  }

  var run = Simulation(sample, seed: 1), written = ""
  write_time_course(edit run, 2.0, samples, line => written.add(line))
  expect written == expected
}
