// Writes out the counts of a run.
import printf
import unicode
import ./simulation { Simulation }

// Twelve digits hide rounding errors, such as the one in 0.30000000000000004.
fn number_text(number: F64) -> Text { printf.format_double(number, 'g', 12) }

// A row's time as even spacing gives it, and as the row shows it.
type RowTime { spaced: F64, shown: F64, is_last: Bool }

// Spacing the rows may give 3300.0000000000005 for 3300. The last row's time is exact.
fn RowTime.is_overshot(self) -> Bool {
  not @is_last and @shown < @spaced <= @shown * (1.0 + 2.0 * F64.epsilon())
}

// Carries out the firings that a row counts.
fn run_to_row(edit run: Simulation, time: RowTime) {
  if time.is_overshot() {
    run.run_until(time.shown)
    if run.is_past_rounding() { return }  // Fast rules could fire even within the overshoot.
  }

  run.run_until(time.spaced)

  // A row for 0.8999999999999999 shows 0.9, so it has to include the statements for 0.9.
  while run.schedule.next_time() is some(next) and next <= time.shown { run.run_until(next) }
}

// Runs the simulation, and passes on each line of a CSV as soon as it's known. No cell needs
// quotes, since a name has only letters, digits and underscores.
pub fn write_time_course<E>(
  edit run: Simulation,
  until: F64,
  samples: Int,
  write: fn(Str) fails E,
) {
  header: List<Text> = ["time"] + run.model.shapes.map(shape => shape.name)
  write("{header.join(",")}\n")

  for sample in 0..=samples {
    spaced = until * (F64(sample) / F64(samples))
    var row = number_text(spaced)
    shown = row.to_float() else panic("a printed number reads back")
    run_to_row(edit run, RowTime { spaced, shown, is_last: sample == samples })
    for shape in 0..run.model.shapes.size { row.add(",{run.shape_count(shape)}") }
    write("{row}\n")
  }
}

pub fn rule_table(run: Simulation) -> Text {
  var rows: List<List<Text>> = [["rule", "symmetry", "matches", "rate", "activity"]]
  for at, rule in run.model.rules {
    rows.push([
      rule.name,
      "{rule.symmetry}",
      "{run.match_count(at)}",
      number_text(rule.rate),
      number_text(run.activity(at)),
    ])
  }

  unicode.format_table(rows, [:left, :right, :right, :right, :right])
}
