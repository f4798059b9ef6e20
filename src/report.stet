// Writes out the counts of a run.
import printf
import unicode
import ./simulation { Simulation }

// Twelve digits hide rounding errors, such as the one in 0.30000000000000004.
fn number_text(number: F64) -> Text { printf.format_double(number, 'g', 12) }

fn shown_value(text: Str) -> F64 { text.to_float() else panic("a printed number reads back") }

// Runs the simulation, and passes on each line of a CSV as soon as it's known. No cell needs
// quotes, since a name has only letters, digits and underscores.
pub fn write_time_course<E>(
  edit run: Simulation,
  until: F64,
  samples: Int,
  write: fn(Str) fails E,
) {
  header: List<Text> = ["time"] + run.model.shapes.map(shape => shape.name)
  write("{header.join(",")}\n")

  for sample in 0..=samples {
    time = until * (F64(sample) / F64(samples))
    var row = number_text(time)
    shown = shown_value(row)

    // Spacing the rows may give 3300.0000000000005 for 3300, and fast rules can fire in between.
    is_overshot = sample < samples and shown < time <= shown * (1.0 + 2.0 * F64.epsilon())
    if is_overshot { run.run_until(shown) }
    if not (is_overshot and run.is_past_rounding()) { run.run_until(time) }

    // A row for 0.8999999999999999 shows 0.9, so it has to include the statements for 0.9.
    while run.schedule.next_time() is some(next) and next <= shown { run.run_until(next) }

    for shape in 0..run.model.shapes.size { row.add(",{run.shape_count(shape)}") }
    write("{row}\n")
  }
}

pub fn rule_table(run: Simulation) -> Text {
  var rows: List<List<Text>> = [["rule", "symmetry", "matches", "rate", "activity"]]
  for at, rule in run.model.rules {
    rows.push([
      rule.name,
      "{rule.symmetry}",
      "{run.match_count(at)}",
      number_text(rule.rate),
      number_text(run.activity(at)),
    ])
  }

  unicode.format_table(rows, [:left, :right, :right, :right, :right])
}
