import ./model

test "each row counts the firings up to its time, however many rows there are" {
  sample = model.parse(
    `molecule A(s{u, p}) start 200 A() rule decay: A(s{u}) -> A(s{p}) @ 1 `
      + `shape left: A(s{u}) shape gone: A(s{p})`
  )

  var plain = Simulation(sample, seed: 1), times = List<F64>()
  while plain.fire_by(F64.infinity()) is some(firing) { times.push(firing.time) }

  samples = each(1, 4, 64)
  var expected = "time,left,gone\n"
  for row in 0..=samples {
    time = 2.0 * F64(row) / F64(samples)
    gone = times.count(fired => fired <= time)
    expected.add("{time},{200 - gone},{gone}\n")
  }

  var run = Simulation(sample, seed: 1), written = ""
  write_time_course(edit run, 2.0, samples, line => written.add(line))
  expect written == expected
}

const lamps = `molecule A(s{u, p}, lamp{off, on}) start 3 A() `
  + `rule flip: A(s{u}) <-> A(s{p}) @ 1, 1 rule flash: A(lamp{off}) -> A(lamp{on}) @ 0 `
  + `shape flipped: A(s{p}) shape lit: A(lamp{on}) `

fn rows_of(statements: Str, until: F64, samples: Int) -> List<Text> {
  var run = Simulation(model.parse(lamps + statements), seed: 1), lines = List<Text>()
  write_time_course(edit run, until, samples, line => lines.push(line.trim()))
  lines[1..]
}

test "a statement first counts in the row that shows its time, however that was rounded" {
  (until, samples) = (each(3.0, 0.7, 1e-300, 0.9999999999999), each(1, 3, 7, 10, 100))
  plain = rows_of("", until, samples)
  for at, row in plain {
    timed = rows_of("at {row.cut(',').0} fire flash", until, samples)
    expect timed[..at] == plain[..at] and timed[at..].all(later => later.ends_with(",3"))
  }
}

test "a statement at --until is in the last row, even if that shows fewer digits" {
  expect rows_of("at 0.1234567890123 fire flash", until: 0.1234567890123, samples: 1)[1]
    .ends_with(",3")
}

test "a statement that's just after a row's time isn't in it" {
  expect rows_of("at 1.0000000000000002 fire flash", until: 1.0, samples: 4)
    == rows_of("", until: 1.0, samples: 4)
}

// Spacing the rows evenly gives times such as 3300.0000000000005, by when these dyes are all spent.
test "the row that shows a flash's time has nothing that came after it, however fast" {
  (until, samples) = (each(6000.0, 86_400.0, 0.7), each(1, 10, 100))
  for at, row in rows_of("", until, samples) {
    time = row.cut(',').0
    sample = model.parse(
      `molecule A(s{dark, lit, spent}) start 3 A() rule flash: A(s{dark}) -> A(s{lit}) @ 0 `
        + `rule fade: A(s{lit}) -> A(s{spent}) @ 1e20 shape lit: A(s{lit}) `
        + "at {time} fire flash"
    )

    var run = Simulation(sample, seed: 1), lines = List<Text>()
    write_time_course(edit run, until, samples, line => lines.push(line))
    expect lines[at + 1] == "{time},3\n"
  }
}
